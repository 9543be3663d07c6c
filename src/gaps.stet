// Finds what an incomplete set lacks.
import ./properties { Property }
import ./sizes { Dimensions }
import ./slots { Slot }

pub table Need | label: Str {
  color        | "color"
  bumps        | "normal (or bump or height)"
  finish       | "roughness (or glossiness)"
}

table meets(property: Property, need: Need) -> Bool {
  :color | :color => true
  :normal or :normal_gl or :normal_dx or :bump or :height or :depth | :bumps => true
  :roughness or :glossiness or :orm or :rma or :mra | :finish => true
  :metallic_roughness or :metallic_smoothness or :specular_glossiness | :finish => true
  _      | _      => false
}

pub data Gap { size: Dimensions, tile: Text?, need: Need }

// README.md's rule, for the claims. It's kept apart from `meets`, so that it can catch a slip
// there.
pub spec fn serves(slot: Slot, gap: Gap) -> Bool {
  is_packed_finish = slot.property is :orm | :rma | :mra | :metallic_roughness
    | :metallic_smoothness | :specular_glossiness
  slot.size == gap.size and slot.tile == gap.tile and match gap.need {
    :color => slot.property is :color
    :bumps => slot.property is :normal | :normal_gl | :normal_dx | :bump | :height | :depth
    :finish => slot.property is :roughness | :glossiness or is_packed_finish
  }
}

fn is_met(filled: Set<Slot>, gap: Gap) -> Bool {
  claim result == any slot in filled { serves(slot, gap) }

  Property.all.any(property => {
    meets(property, gap.need) and filled.has(Slot { property, size: gap.size, tile: gap.tile })
  })
}

fn gaps_at(filled: Set<Slot>, size: Dimensions, tile: Text?) -> List<Gap> {
  claim every gap: Gap {
    result.has(gap)
      == (gap.size == size and gap.tile == tile and every slot in filled { not serves(slot, gap) })
  }

  Need.all.map(need => Gap { size, tile, need }).filter(gap => not is_met(filled, gap))
}

// A renderer loads one resolution, and every tile of it, so each of those has to meet every need.
pub fn find(filled: Set<Slot>, sizes: [Dimensions], tiles: [Text?]) -> List<Gap> {
  // Nothing that's missing goes unreported, and nothing that's reported is there.
  claim every gap: Gap {
    if sizes.has(gap.size) and tiles.has(gap.tile) {
      result.has(gap) or any slot in filled { serves(slot, gap) }
    }
  }

  claim every gap in result {
    sizes.has(gap.size) and tiles.has(gap.tile) and every slot in filled { not serves(slot, gap) }
  }

  // A set that passes as complete never renders without its color.
  claim if result.is_empty() {
    every size in sizes {
      every tile in tiles { filled.has(Slot { property: :color, size, tile }) }
    }
  }

  sizes.flat_map(size => tiles.flat_map(tile => gaps_at(filled, size, tile)))
}
