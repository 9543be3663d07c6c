import ./samples { square }

const small = square(1024)
const large = square(4096)

fn slots_of(properties: [Property], size: Dimensions, tile: Text?) -> Set<Slot> {
  Set.of(properties.map(property => Slot { property, size, tile }))
}

test "color, bumps and a finish make a set complete" {
  bumps = each(Property.normal_dx, Property.bump, Property.height)
  finish = each(Property.roughness, Property.glossiness, Property.orm)
  expect find(slots_of([:color, bumps, finish], small, none), [small], [none]).is_empty()
}

test "other properties don't stand in for those" {
  filled = slots_of([:ao, :metalness, :specular, :cavity], small, none)
  expect find(filled, [small], [none]).map(gap => gap.need) == [:color, :bumps, :finish]
}

test "each resolution and each tile has to be complete" {
  filled = slots_of([:color, :normal, :roughness], small, "1001")
    .union(slots_of([:color, :normal], large, "1001"))
  expect find(filled, [small, large], ["1001"])
    == [Gap { size: large, tile: "1001", need: :finish }]
  expect find(filled, [small], ["1001", "1002"]).map(gap => gap.tile) == ["1002", "1002", "1002"]
}
