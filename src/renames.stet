// Gives materials the names that the answers ask for. That comes after variants have borrowed, and
// before images compete for slots, so materials that end up with one name make one set.
import ./answers { Row }
import ./packs { MaterialId, Reading }
import ./variants { are_under_own_names, is_among, is_kept }
import ./waiting { Waiting }

data Rename { name: Text, line: Int }

pub type Renames { by_material: Map<MaterialId, Rename> }

fn first_rename(rows: [Row], material: MaterialId) -> Rename? {
  folder = "{material.pack}/{material.name}/"
  for row in rows {
    if row.meaning is :rename(name) and row.matches_folder(folder) {
      return Rename { name, line: row.line }
    }
  }

  none
}

pub fn Renames.new(rows: [Row], readings: [Reading]) -> Renames {
  var by_material = Map<MaterialId, Rename>()
  if rows.any(row => row.meaning is :rename(_)) {
    for material in Set.of(readings.map(reading => reading.material)) {
      by_material[material] = first_rename(rows, material) else continue
    }
  }

  Renames { by_material }
}

// The line of the answers that renames the material.
pub fn Renames.line_of(self, material: MaterialId) -> Int? { @by_material.get(material)?.line }

pub fn Renames.folder_of(self, material: MaterialId) -> MaterialId {
  claim result.pack == material.pack
  claim result == material or @leads_to(result)

  rename = @by_material.get(material) else return material
  MaterialId { ..material, name: rename.name }
}

pub spec fn Renames.leads_to(self, folder: MaterialId) -> Bool {
  any material, rename in @by_material {
    material.pack == folder.pack and rename.name == folder.name
  }
}

// Returns the variants that mustn't borrow, since an image in doubt may belong in their new folder.
pub fn Renames.barred_variants(self, readings: [Reading], waiting: Waiting) -> Set<MaterialId> {
  involved = Set.of(@by_material.keys() + @by_material.map((material, _) => @folder_of(material)))
  in_doubt = involved.filter(material => waiting.has_image_for(material.pack, material.name))
  awaited = Set.of(in_doubt.map(material => @folder_of(material)))

  // If the lender's name leads to the same folder, its images are that folder's own.
  barred = readings.filter(reading => {
    folder = @folder_of(reading.material)
    awaited.has(folder) and @folder_of(reading.base) != folder
  })

  Set.of(barred.map(reading => reading.material))
}

fn Renames.moved(self, image: Reading) -> Reading {
  Reading { ..image, material: @folder_of(image.material) }
}

// Moves each material's images to its new name.
pub fn Renames.apply(self, edit materials: Map<MaterialId, List<Reading>>, readings: [Reading]) {
  proved require are_under_own_names(materials)
  claim are_under_own_names(materials)

  // Each image reaches its material's new folder, and none changes on the way.
  claim every material, images in old materials {
    every image in images {
      materials.get(@folder_of(material)) is some(joined) and is_among(image, joined)
    }
  }

  claim every _, images in materials {
    every image in images { is_kept(image, old materials) or is_among(image, readings) }
  }

  claim every folder, images in materials {
    every image in images {
      image.is_set_aside or (old materials).has(folder) or @leads_to(folder)
    }
  }

  if @by_material.is_empty() { return }

  // A lender whose colors are all set aside is no material, but their tiles count in one that takes
  // its place.
  held_back = readings.filter(image => image.is_set_aside and image.property == :color)
  all = materials.values().flat_map(images => images) + held_back
  prove every _, images in materials {
    every image in images { all.has(image) }
  }

  prove every image in all {
    (image.is_set_aside and readings.has(image))
      or (materials.get(image.material) is some(own) and own.has(image))
  }

  // An image that several of the joined materials share mustn't be its own rival.
  moved = Set.of(all.map(image => @moved(image))).keys()
  prove every image in all { moved.has(@moved(image)) }
  prove every image in moved {
    any original in all { image == @moved(original) }
  }

  materials = moved.group_by(image => image.material)
  prove every image in moved {
    materials.get(image.material) is some(joined) and joined.has(image)
  }

  prove every folder, images in materials {
    every image in images { moved.has(image) and image.material == folder }
  }
}
