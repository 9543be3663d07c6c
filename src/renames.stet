// Gives materials the names that the answers ask for. Their images move before they compete for
// slots, so materials that end up with one name make one set. What that means for borrowing is in
// variants.stet.
import ./answers { Row }
import ./materials { Materials, are_under_own_names, is_among, is_kept }
import ./packs { MaterialId, Reading }
import ./waiting { Waiting }

data Rename { name: Text, line: Int }

pub type Renames { by_material: Map<MaterialId, Rename> = Map() }

fn first_rename(rows: [Row], material: MaterialId) -> Rename? {
  folder = "{material.pack}/{material.name}/"
  for row in rows {
    if row.meaning is :rename(name) and row.matches_folder(folder) {
      return Rename { name, line: row.line }
    }
  }

  none
}

// The folder that the rows would give a material, even one that takes no row.
pub fn folder_by_rows(rows: [Row], material: MaterialId) -> MaterialId {
  rename = first_rename(rows, material) else return material
  MaterialId { ..material, name: rename.name }
}

// An image in doubt has no material yet, but a row may spell the one that it will have.
fn awaited_materials(rows: [Row], waiting: Waiting) -> List<MaterialId> {
  waiting.find_materials(rows.filter_map(row => row.spelled_material()))
    .map(((pack, name)) => MaterialId { pack, name })
}

// Rows match the folders as they'd be without renames, so a lender that's `emptied` takes none.
pub fn Renames.new(
  rows: [Row],
  known: Materials,
  emptied: Set<MaterialId>,
  waiting: Waiting,
) -> Renames {
  var renames = Renames {}
  if not rows.any(row => row.meaning is :rename(_)) { return renames }

  awaited = awaited_materials(rows, waiting).filter(material => not known.has(material))
  for material in known.keys() + awaited {
    if emptied.has(material) { continue }
    renames.by_material[material] = first_rename(rows, material) else continue
  }

  renames
}

pub fn Renames.is_empty(self) -> Bool { @by_material.is_empty() }

// The line of the answers that renames the material.
pub fn Renames.line_of(self, material: MaterialId) -> Int? { @by_material.get(material)?.line }

pub fn Renames.folder_of(self, material: MaterialId) -> MaterialId {
  claim result.pack == material.pack
  claim result == material or @leads_to(result)

  rename = @by_material.get(material) else return material
  MaterialId { ..material, name: rename.name }
}

pub fn Renames.old_and_new_names(self) -> Set<MaterialId> {
  Set.of(@by_material.keys() + @by_material.map((material, _) => @folder_of(material)))
}

pub spec fn Renames.leads_to(self, folder: MaterialId) -> Bool {
  any material, rename in @by_material {
    material.pack == folder.pack and rename.name == folder.name
  }
}

fn Renames.moved(self, image: Reading) -> Reading {
  Reading { ..image, material: @folder_of(image.material) }
}

// Moves each material's images to its new name.
pub fn Renames.apply(self, edit materials: Materials) {
  proved require are_under_own_names(materials)
  claim are_under_own_names(materials)

  // Each image reaches its material's new folder, and none changes on the way.
  claim every material, images in old materials {
    every image in images {
      materials.get(@folder_of(material)) is some(joined) and is_among(image, joined)
    }
  }

  claim every _, images in materials {
    every image in images { is_kept(image, old materials) }
  }

  claim every folder, _ in materials { (old materials).has(folder) or @leads_to(folder) }

  if @is_empty() { return }

  all = materials.values().flat_map(images => images)
  prove every _, images in materials {
    every image in images { all.has(image) }
  }

  prove every image in all {
    materials.get(image.material) is some(own) and own.has(image)
  }

  // An image that several of the joined materials share mustn't be its own rival.
  moved = Set.of(all.map(image => @moved(image))).keys()
  prove every image in all { moved.has(@moved(image)) }
  prove every image in moved {
    any original in all { image == @moved(original) }
  }

  materials = moved.group_by(image => image.material)
  prove every image in moved {
    materials.get(image.material) is some(joined) and joined.has(image)
  }

  prove every folder, images in materials {
    every image in images { moved.has(image) and image.material == folder }
  }
}
