// Gives materials the names that the answers ask for. That comes after variants have borrowed, and
// before images compete for slots, so materials that end up with one name make one set.
import ./answers { Row }
import ./packs { MaterialId, Reading, Readings }
import ./variants { are_under_own_names, is_among, is_kept }

data Rename { name: Text, line: Int }

pub type Renames {
  by_material: Map<MaterialId, Rename> = Map(),

  // A lender with no color is no material, but the tiles of images that it had set aside count in
  // the one that they'd have joined. This has that material's name, by each image's path.
  leftovers: Map<Text, Text> = Map(),
  pub readonly barred: Set<MaterialId> = Set(),  // The variants that mustn't borrow.
  pub readonly kept: Set<MaterialId> = Set(),    // The lenders that need a folder after all.
}

fn first_rename(rows: [Row], material: MaterialId) -> Rename? {
  folder = "{material.pack}/{material.name}/"
  for row in rows {
    if row.meaning is :rename(name) and row.matches_folder(folder) {
      return Rename { name, line: row.line }
    }
  }

  none
}

// An image in doubt has no material yet, but a row may spell the one that it will have.
fn awaited_materials(rows: [Row], readings: Readings) -> List<MaterialId> {
  known = Set.of(readings.understood.map(image => image.material))
  readings.waiting.find_materials(rows.filter_map(row => row.spelled_material()))
    .map(((pack, name)) => MaterialId { pack, name })
    .filter(material => not known.has(material))
}

pub fn Renames.new(rows: [Row], readings: Readings) -> Renames {
  var renames = Renames {}
  if not rows.any(row => row.meaning is :rename(_)) { return renames }

  // Rows match the materials as they'd be without renames, so a lender with no color takes none.
  materials = variants.by_material(readings.understood, readings.waiting)
  images = materials.values().flat_map(members => members)
  for material in materials.keys() + awaited_materials(rows, readings) {
    renames.by_material[material] = first_rename(rows, material) else continue
  }

  placed = Set.of(images.map(image => image.path))
  for image in readings.understood {
    if placed.has(image.path) { continue }
    renames.leftovers[image.path] =
      first_rename(rows, image.material)?.name else copy image.material.name
  }

  renames.barred =
    renames.variants_beside_doubts(readings).union(renames.variants_beside_held_maps(images))
  renames.kept = renames.lenders_left_with_images(images)
  renames
}

// The line of the answers that renames the material.
pub fn Renames.line_of(self, material: MaterialId) -> Int? { @by_material.get(material)?.line }

pub fn Renames.folder_of(self, material: MaterialId) -> MaterialId {
  claim result.pack == material.pack
  claim result == material or @leads_to(result)

  rename = @by_material.get(material) else return material
  MaterialId { ..material, name: rename.name }
}

pub spec fn Renames.leads_to(self, folder: MaterialId) -> Bool {
  any material, rename in @by_material {
    material.pack == folder.pack and rename.name == folder.name
  }
}

// Returns the variants in whose new folder an image in doubt may belong.
fn Renames.variants_beside_doubts(self, readings: Readings) -> Set<MaterialId> {
  involved = Set.of(@by_material.keys() + @by_material.map((material, _) => @folder_of(material)))
  in_doubt =
    involved.filter(material => readings.waiting.has_image_for(material.pack, material.name))
  awaited = Set.of(in_doubt.map(material => @folder_of(material)))

  // If the lender's name leads to the same folder, its images are that folder's own.
  barred = readings.understood.filter(reading => {
    folder = @folder_of(reading.material)
    awaited.has(folder) and @folder_of(reading.base) != folder
  })

  Set.of(barred.map(reading => reading.material))
}

// Returns the variants that are joined to a map which waits for the list or is a link, and isn't
// their lender's. Takes each material's images, borrowed ones too.
fn Renames.variants_beside_held_maps(self, images: [Reading]) -> Set<MaterialId> {
  var owners = Map<MaterialId, Set<MaterialId>>()   // of such maps, by their new folder
  var lenders = Map<MaterialId, Set<MaterialId>>()  // by variant
  for image in images {
    if image.lender is some(lender) { lenders.get_or_insert(image.material, Set()).add(lender) }
    if image.property != :color and image.awaits_slot() {
      owners.get_or_insert(@folder_of(image.material), Set()).add(image.lender else image.material)
    }
  }

  Set.of(lenders.keys().filter(variant => {
    owners.get(@folder_of(variant)) is some(held) and not lenders[variant].has_all(held)
  }))
}

// Returns the lenders of the images that lose their slot to a set's own wherever they're borrowed.
// One whose name is another material's folder is left out, since its images would be own ones
// there.
fn Renames.lenders_left_with_images(self, images: [Reading]) -> Set<MaterialId> {
  own = images.filter(image => image.lender is none)
  taken = Set.of(own.map(image => (@folder_of(image.material), image.slot())))
  borrowed = images.filter(image => image.lender is not none and image.slot() is not none)
  wanted = borrowed.filter(image => {
    not @barred.has(image.material) and not taken.has((@folder_of(image.material), image.slot()))
  })

  wanted_paths = Set.of(wanted.map(image => image.path))
  left = borrowed.filter(image => not wanted_paths.has(image.path))
  Set.of(left.filter_map(image => image.lender))
    .difference(Set.of(own.map(image => @folder_of(image.material))))
}

fn Renames.moved(self, image: Reading) -> Reading {
  Reading { ..image, material: @folder_of(image.material) }
}

// Moves each material's images to its new name.
pub fn Renames.apply(self, edit materials: Map<MaterialId, List<Reading>>, readings: [Reading]) {
  proved require are_under_own_names(materials)
  claim are_under_own_names(materials)

  // Each image reaches its material's new folder, and none changes on the way.
  claim every material, images in old materials {
    every image in images {
      materials.get(@folder_of(material)) is some(joined) and is_among(image, joined)
    }
  }

  claim every _, images in materials {
    every image in images { is_kept(image, old materials) or is_among(image, readings) }
  }

  claim every folder, images in materials {
    every image in images {
      image.is_set_aside() or (old materials).has(folder) or @leads_to(folder)
    }
  }

  if @by_material.is_empty() and @leftovers.is_empty() { return }

  held_back = readings.filter(image => image.is_set_aside()).filter_map(image => {
    Reading {
      ..image,
      material: MaterialId { ..image.material, name: try @leftovers.get(image.path) },
    }
  })

  all = materials.values().flat_map(images => images)
  prove every _, images in materials {
    every image in images { all.has(image) }
  }

  prove every image in all {
    materials.get(image.material) is some(own) and own.has(image)
  }

  spec unlent = held_back
  prove every image in unlent { image.is_set_aside() and is_among(image, readings) }

  // An image that several of the joined materials share mustn't be its own rival.
  moved = Set.of(all.map(image => @moved(image)) + held_back).keys()
  prove every image in all { moved.has(@moved(image)) }
  prove every image in moved {
    unlent.has(image) or any original in all { image == @moved(original) }
  }

  materials = moved.group_by(image => image.material)
  prove every image in moved {
    materials.get(image.material) is some(joined) and joined.has(image)
  }

  prove every folder, images in materials {
    every image in images { moved.has(image) and image.material == folder }
  }
}
