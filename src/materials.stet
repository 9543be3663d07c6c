// The images by their material, as variants.stet and renames.stet pass them on to sets.stet.
import ./packs { MaterialId, Reading }

pub type Materials = Map<MaterialId, List<Reading>>

pub spec fn is_among(image: Reading, readings: [Reading]) -> Bool {
  any reading in readings { reading.is_same_image(image) }
}

pub spec fn is_kept(image: Reading, materials: Materials) -> Bool {
  any _, members in materials { is_among(image, members) }
}

pub spec fn are_under_own_names(materials: Materials) -> Bool {
  every material, images in materials {
    every image in images { image.material == material }
  }
}
