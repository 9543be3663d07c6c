// Gives materials the names that the answers ask for. That comes after variants have borrowed, and
// before images compete for slots, so materials that end up with one name make one set.
import ./answers { Row }
import ./packs { MaterialId, Reading }
import ./waiting { Waiting }

data Rename { name: Text, line: Int }

pub type Renames { by_material: Map<MaterialId, Rename> }

fn first_rename(rows: [Row], material: MaterialId) -> Rename? {
  folder = "{material.pack}/{material.name}/"
  for row in rows {
    if row.meaning is :rename(name) and row.matches_folder(folder) {
      return Rename { name, line: row.line }
    }
  }

  none
}

pub fn Renames.new(rows: [Row], readings: [Reading]) -> Renames {
  var by_material = Map<MaterialId, Rename>()
  if rows.any(row => row.meaning is :rename(_)) {
    for material in Set.of(readings.map(reading => reading.material)) {
      by_material[material] = first_rename(rows, material) else continue
    }
  }

  Renames { by_material }
}

// The line of the answers that renames the material.
pub fn Renames.line_of(self, material: MaterialId) -> Int? { @by_material.get(material)?.line }

pub fn Renames.folder_of(self, material: MaterialId) -> MaterialId {
  rename = @by_material.get(material) else return material
  MaterialId { ..material, name: rename.name }
}

// Returns the variants that mustn't borrow, since an image in doubt may belong in their new folder.
pub fn Renames.barred_variants(self, readings: [Reading], waiting: Waiting) -> Set<MaterialId> {
  involved = Set.of(@by_material.keys() + @by_material.map((material, _) => @folder_of(material)))
  in_doubt = involved.filter(material => waiting.has_image_for(material.pack, material.name))
  awaited = Set.of(in_doubt.map(material => @folder_of(material)))

  // If the lender's name leads to the same folder, its images are that folder's own.
  barred = readings.filter(reading => {
    folder = @folder_of(reading.material)
    awaited.has(folder) and @folder_of(reading.base) != folder
  })

  Set.of(barred.map(reading => reading.material))
}

// Moves each material's images to its new name.
pub fn Renames.apply(self, edit materials: Map<MaterialId, List<Reading>>, readings: [Reading]) {
  if @by_material.is_empty() { return }

  // An image that several of the joined materials share mustn't be its own rival.
  var moved = Set<Reading>()
  for material, images in materials {
    folder = @folder_of(material)
    moved.extend(images.map(image => Reading { ..image, material: folder }))
  }

  // A lender whose colors are all set aside is no material, but their tiles count in one that takes
  // its place.
  for image in readings {
    if image.is_set_aside and image.property == :color {
      moved.add(Reading { ..image, material: @folder_of(image.material) })
    }
  }

  materials = moved.keys().group_by(image => image.material)
}
