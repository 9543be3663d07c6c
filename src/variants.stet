// Some materials come in several colors that share all their other images: Oak_COL_VAR1,
// Oak_COL_VAR2 and one Oak_NRM. Each color becomes a whole material, with copies of the rest.
import ./packs { MaterialId, Reading }

// `members` has the images of a material and those of its variants.
fn share_within(base: MaterialId, members: [Reading]) -> List<Reading> {
  of_variants = members.filter(reading => reading.material != base)

  // A variant with a normal map of its own isn't just another color, and nor may the rest be.
  if of_variants.is_empty() or of_variants.any(reading => reading.property != :color) {
    return copy members
  }

  of_base = members.filter(reading => reading.material == base)
  common = of_base.filter(reading => reading.property != :color)
  var readings = of_variants
  for material in Set.of(of_variants.map(reading => reading.material)) {
    readings += common.map(reading => Reading { ..reading, material })
  }

  // With no color of its own, the base is no material.
  if common.size < of_base.size { readings + of_base } else { readings }
}

pub fn share_images(readings: [Reading]) -> List<Reading> {
  readings
    .group_by(reading => reading.base)
    .map((base, members) => share_within(base, members))
    .flat_map(family => family)
}
