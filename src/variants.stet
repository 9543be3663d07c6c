// Some materials come in several colors that share all their other images: Oak_COL_VAR1,
// Oak_COL_VAR2 and one Oak_NRM. Each color becomes a whole material, with copies of the rest.
import ./packs { MaterialId, Reading }
import ./waiting { Waiting }

fn is_color_of(base: MaterialId, variant: [Reading]?) -> Bool {
  images = variant else return false
  images.all(image => image.is_set_aside() or (image.property == :color and image.base == base))
}

pub spec fn is_among(image: Reading, readings: [Reading]) -> Bool {
  any reading in readings { reading.is_same_image(image) }
}

pub spec fn is_kept(image: Reading, materials: Map<MaterialId, List<Reading>>) -> Bool {
  any _, members in materials { is_among(image, members) }
}

pub spec fn are_under_own_names(materials: Map<MaterialId, List<Reading>>) -> Bool {
  every material, images in materials {
    every image in images { image.material == material }
  }
}

spec fn keeps_slots_free(
  materials: Map<MaterialId, List<Reading>>,
  readings: [Reading],
  waiting: Waiting,
  barred: Set<MaterialId>,
) -> Bool {
  every material, images in materials {
    if barred.has(material) or waiting.has_image_for(material.pack, material.name) {
      every image in images { image.material == material and readings.has(image) }
    }
  }
}

// The words after a leading property may name any material, as in Color_Graffiti. Its base is then
// only its pack or its folder, which needn't make it a variant of Normal_Brick.
fn may_be_unrelated(variant: [Reading]) -> Bool {
  variant.any(image => image.wording is not :name_first and image.status is not :skipped)
}

// Gives each variant the base's images, apart from its colors. One that may be unrelated only gets
// those that name no material.
fn share(
  edit materials: Map<MaterialId, List<Reading>>,
  base: MaterialId,
  variants: Set<MaterialId>,
  keeps_folder: Bool,
) {
  proved require not variants.is_empty() and not variants.has(base)
  claim every _, images in materials {
    every image in images { is_kept(image, old materials) }
  }

  claim every _, images in old materials {
    every image in images { image.is_set_aside() or is_kept(image, materials) }
  }

  claim every material, images in materials {
    (old materials).get(material) is some(own) and every image in own { images.has(image) }
  }

  claim if are_under_own_names(old materials) { are_under_own_names(materials) }
  claim every material, images in materials {
    variants.has(material) or (old materials).get(material) == images
  }

  of_base = copy materials.get(base) else return
  common = of_base.filter(image => image.property != :color)
  nameless = common.filter(image => image.wording is :property_alone)
  related = variants.filter(variant => not may_be_unrelated(materials[variant]))
  for material in variants {
    invariant every _, images in materials {
      every image in images { is_kept(image, old materials) }
    }

    invariant every id, images in materials {
      (old materials).get(id) is some(own) and every image in own { images.has(image) }
    }

    invariant every id, _ in old materials { materials.has(id) }
    invariant every done in variants {
      _rest.has(done)
        or (materials.get(done) is some(images) and every image in common {
          if related.has(done) or image.wording is :property_alone { is_among(image, images) }
        })
    }

    lent = if related.has(material) { common } else { nameless }
    materials[material] += lent.map(image => Reading {
      ..image,
      material,
      lender: image.lender else base,
    })
  }

  // With no color of its own, the base is no material once it has lent the rest.
  is_all_lent = not related.is_empty()
    or common.all(image => image.wording is :property_alone or image.status is :skipped)
  if is_all_lent
      and not keeps_folder
      and of_base.all(image => image.property != :color or image.is_set_aside()) {
    _ = materials.swap_remove(base)
    spec heir = if related.is_empty() { variants.keys()[0] } else { related.keys()[0] }
    prove variants.has(heir)
    prove related.has(heir)
      or every image in common { image.wording is :property_alone or image.status is :skipped }
    prove materials.get(heir) is some(images)
      and every image in common { image.status is :skipped or is_among(image, images) }
    prove every image in of_base { image.is_set_aside() or is_kept(image, materials) }
  }
}

// Returns each material's images, including those that it shares. One that's set aside goes where
// it would have gone, and has no say in what other materials get. `barred` variants borrow nothing,
// and `kept` lenders stay materials even if they have no color.
pub fn by_material(
  readings: [Reading],
  waiting: Waiting,
  barred: Set<MaterialId> = Set(),
  kept: Set<MaterialId> = Set(),
) -> Map<MaterialId, List<Reading>> {
  // Sharing changes no image, and loses none that could be filed.
  claim every _, members in result {
    every member in members { is_among(member, readings) }
  }

  claim every reading in readings { reading.is_set_aside() or is_kept(reading, result) }
  claim every reading in readings {
    if result.get(reading.material) is some(own) { own.has(reading) }
  }

  // A material that a waiting image may belong to has only its own images.
  claim keeps_slots_free(result, readings, waiting, barred)
  claim are_under_own_names(result)

  var materials = readings.group_by(reading => reading.material)
  of_variants =
    readings.filter(reading => reading.material != reading.base and not reading.is_set_aside())
  for base, members in of_variants.group_by(reading => reading.base) {
    invariant every _, images in materials {
      every image in images { is_among(image, readings) }
    }

    invariant every reading in readings { reading.is_set_aside() or is_kept(reading, materials) }
    invariant every reading in readings {
      if materials.get(reading.material) is some(own) { own.has(reading) }
    }

    invariant keeps_slots_free(materials, readings, waiting, barred)

    variants = Set.of(members.map(member => member.material))

    // A variant with a normal map of its own isn't just another color, and nor may the rest be.
    if not variants.all(variant => is_color_of(base, materials.get(variant))) { continue }

    // A copy would keep a variant's own map out of its slot, even if that's unfiled for now.
    heirs = variants.filter(variant => {
      not materials[variant].any(image => image.property != :color and image.awaits_slot())
        and not waiting.has_image_for(variant.pack, variant.name)
        and not barred.has(variant)
    })

    if not heirs.is_empty() { share(edit materials, base, heirs, kept.has(base)) }
  }

  materials
}
