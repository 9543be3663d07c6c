// Some materials come in several colors that share all their other images: Oak_COL_VAR1,
// Oak_COL_VAR2 and one Oak_NRM. Each color becomes a whole material, with copies of the rest.
import ./packs { MaterialId, Reading }

fn is_color_of(base: MaterialId, variant: [Reading]?) -> Bool {
  images = variant else return false
  images.all(image => image.is_set_aside or (image.property == :color and image.base == base))
}

// Returns each material's images, including those that it shares. One that's set aside goes where
// it would have gone, but has no say in what's shared.
pub fn by_material(readings: [Reading]) -> Map<MaterialId, List<Reading>> {
  var materials = readings.group_by(reading => reading.material)
  of_variants =
    readings.filter(reading => reading.material != reading.base and not reading.is_set_aside)
  for base, members in of_variants.group_by(reading => reading.base) {
    variants = Set.of(members.map(member => member.material))

    // A variant with a normal map of its own isn't just another color, and nor may the rest be.
    if not variants.all(variant => is_color_of(base, materials.get(variant))) { continue }

    of_base = copy materials.get(base) else continue
    common = of_base.filter(image => image.property != :color)
    for material in variants {
      materials[material] += common.map(image => Reading { ..image, material })
    }

    // With no color of its own, the base is no material.
    if of_base.all(image => image.property != :color or image.is_set_aside) {
      _ = materials.swap_remove(base)
    }
  }

  materials
}
