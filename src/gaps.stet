// Finds what an incomplete set lacks.
import ./properties { Property }
import ./sizes { Dimensions }
import ./slots { Slot }

pub table Need | label: Str {
  color        | "color"
  bumps        | "normal (or bump or height)"
  finish       | "roughness (or glossiness)"
}

table meets(property: Property, need: Need) -> Bool {
  :color | :color => true
  :normal or :normal_gl or :normal_dx or :bump or :height or :depth | :bumps => true
  :roughness or :glossiness or :orm or :rma or :mra | :finish => true
  :metallic_roughness or :metallic_smoothness or :specular_glossiness | :finish => true
  _      | _      => false
}

pub data Gap { size: Dimensions, tile: Text?, need: Need }

fn is_met(filled: Set<Slot>, gap: Gap) -> Bool {
  Property.all.any(property => {
    meets(property, gap.need) and filled.has(Slot { property, size: gap.size, tile: gap.tile })
  })
}

fn gaps_at(filled: Set<Slot>, size: Dimensions, tile: Text?) -> List<Gap> {
  Need.all.map(need => Gap { size, tile, need }).filter(gap => not is_met(filled, gap))
}

// A renderer loads one resolution, and every tile of it, so each of those has to meet every need.
pub fn find(filled: Set<Slot>, sizes: [Dimensions], tiles: [Text?]) -> List<Gap> {
  // Nothing that's missing goes unreported, and nothing that's reported is there.
  claim every size in sizes {
    every tile in tiles {
      every need in Need.all {
        is_met(filled, Gap { size, tile, need }) or result.has(Gap { size, tile, need })
      }
    }
  }

  claim every gap in result { not is_met(filled, gap) }

  // A set that passes as complete never renders without its color.
  claim if result.is_empty() {
    every size in sizes {
      every tile in tiles { filled.has(Slot { property: :color, size, tile }) }
    }
  }

  sizes.flat_map(size => tiles.flat_map(tile => gaps_at(filled, size, tile)))
}
