// Groups the images into sets, with at most one in each slot.
import ./answers { Row }
import ./doubts { Doubt }
import ./materials { Materials, is_among, is_kept }
import ./packs { MaterialId, Reading, Readings }
import ./renames { Renames }
import ./slots { Extension, Slot }
import ./variants

pub data Source { path: Text, extension: Extension }

fn source_of(image: Reading) -> Source { Source { path: image.path, extension: image.extension } }

pub data TextureSet {
  material: MaterialId,
  images: Map<Slot, Source>,
  tiles: Set<Text?>,  // All that the material is known to have, even if their images are unfiled.
}

pub data Grouping {
  sets: List<TextureSet>,
  doubts: Map<Text, Doubt>,
  skipped: Map<Text, Int>,
  unused_lines: List<Int>,
}

// The image is in the slot for its own property, resolution and tile.
pub spec fn is_placed(reading: Reading, slot: Slot, path: Text) -> Bool {
  path == reading.path
    and slot.property == reading.property
    and reading.status == :ready(slot.size)
    and slot.tile == reading.tile
}

// If one of the set's own images fits the slot, then this is one of them, and not a borrowed one.
spec fn respects_own(readings: [Reading], slot: Slot, path: Text) -> Bool {
  (any own in readings { own.lender is none and is_placed(own, slot, path) })
    or every own in readings { own.lender is not none or not is_placed(own, slot, own.path) }
}

pub spec fn is_counted(reading: Reading, tiles: Set<Text?>) -> Bool {
  tiles.has(reading.tile) or (reading.is_set_aside() and reading.tile is none)
}

pub spec fn TextureSet.has_path(self, path: Text) -> Bool {
  any _, source in @images { source.path == path }
}

pub spec fn TextureSet.is_made_of(self, readings: [Reading]) -> Bool {
  every slot, source in @images {
    @tiles.has(slot.tile) and any reading in readings {
      reading.material.pack == @material.pack and is_placed(reading, slot, source.path)
    }
  }
}

pub spec fn Grouping.accounts_for(self, path: Text) -> Bool {
  @doubts.has(path) or @skipped.has(path) or any set in @sets { set.has_path(path) }
}

// A lender that's no longer among the materials doesn't join a set that a rename leads to.
pub spec fn TextureSet.has_tiles_of(
  self,
  readings: [Reading],
  renames: Renames,
  materials: Materials,
) -> Bool {
  every reading in readings {
    if renames.folder_of(reading.material) == @material {
      is_counted(reading, @tiles)
        or (renames.leads_to(@material) and not materials.has(reading.material))
    }
  }
}

// Lower is better, and all the formats that weren't asked for are equally bad.
fn rank(source: Source, preferred: [Text]) -> Int {
  preferred.find(source.extension) else preferred.size
}

// Of the images that belong in one slot, returns the one to file, unless that would be a guess.
fn choose(rivals: [Source], preferred: [Text]) -> Size? {
  claim if rivals.size == 1 { result == 0 }
  claim if rivals.size > 1 and result is some(chosen) {
    preferred.has(rivals[chosen].extension)
      and every at, other in rivals { at == chosen or other.extension != rivals[chosen].extension }
  }

  best = try rivals.find_min_by(source => rank(source, preferred))
  for at, other in rivals {
    if at != best and rank(other, preferred) == rank(rivals[best], preferred) { return none }
  }

  best
}

const max_name_bytes = 255  // The longest name that common file systems allow.

fn fits_on_disk(material: MaterialId, slot: Slot, source: Source) -> Bool {
  max(material.pack.size, slot.file_name(material.name, source.extension).size) <= max_name_bytes
}

// A borrowed image doesn't compete with the set's own, and its path goes into `outranked`.
fn find_contenders(readings: [Reading], edit outranked: Set<Text>) -> Map<Slot, List<Source>> {
  claim every slot, rivals in result {
    every source in rivals { respects_own(readings, slot, source.path) }
  }

  claim every slot, rivals in result {
    every source in rivals {
      any reading in readings { is_placed(reading, slot, source.path) }
    }
  }

  claim every reading in readings {
    not reading.is_ready() or outranked.has(reading.path) or any _, rivals in result {
      any source in rivals { source.path == reading.path }
    }
  }

  claim every path in old outranked { outranked.has(path) }

  var contenders = Map<Slot, List<Source>>()
  own_slots = Set.of(readings.filter_map(reading => if reading.lender is none {
    reading.slot()
  } else {
    none
  }))

  for reading in readings {
    slot = reading.slot() else continue
    if reading.lender is not none and own_slots.has(slot) {
      outranked.add(reading.path)
      continue
    }

    contenders.get_or_insert(slot, []).push(source_of(reading))
  }

  contenders
}

// Returns the image to file in a slot, and gives each of the others a doubt.
fn pick_winner(
  material: MaterialId,
  slot: Slot,
  rivals: [Source],
  preferred: [Text],
  edit doubts: Map<Text, Doubt>,
) -> Source? {
  claim if result is some(source) { rivals.has(source) }
  claim every source in rivals { result == source or doubts.has(source.path) }
  claim every path, _ in old doubts { doubts.has(path) }

  chosen = choose(rivals, preferred)
  for at, source in rivals {
    if at != chosen {
      doubts[source.path] = if chosen is none { :has_rival } else { :not_preferred }
    }
  }

  winner = rivals[try chosen]
  if fits_on_disk(material, slot, winner) { return winner }
  doubts[winner.path] = :name_too_long
  none
}

// An image that's set aside adds a tile if it names one, but never asks for untiled images.
fn known_tiles(readings: [Reading]) -> Set<Text?> {
  claim every reading in readings { is_counted(reading, result) }

  counted = readings.filter(reading => not reading.is_set_aside() or reading.tile is not none)
  Set.of(counted.map(reading => reading.tile))
}

fn build_set(
  material: MaterialId,
  readings: [Reading],
  more_tiles: [Text?],
  preferred: [Text],
  edit doubts: Map<Text, Doubt>,
  edit outranked: Set<Text>,
) -> TextureSet {
  claim result.material == material
  claim every slot, source in result.images { respects_own(readings, slot, source.path) }
  claim if readings.all(reading => reading.material == material) { result.is_made_of(readings) }
  claim every reading in readings { is_counted(reading, result.tiles) }
  claim every reading in readings {
    not reading.is_ready()
      or doubts.has(reading.path)
      or outranked.has(reading.path)
      or result.has_path(reading.path)
  }

  claim every path, _ in old doubts { doubts.has(path) }
  claim every path in old outranked { outranked.has(path) }

  contenders = find_contenders(readings, edit outranked)
  var images = Map<Slot, Source>()
  for slot, rivals in contenders {
    invariant every done, all in contenders {
      _rest.has(done)
        or every source in all { doubts.has(source.path) or images.get(done) == source }
    }

    images[slot] = pick_winner(material, slot, rivals, preferred, edit doubts) else continue
  }

  var tiles = known_tiles(readings)
  tiles.extend(more_tiles)
  TextureSet { material, images, tiles }
}

// An image that gave way to a set's own is only listed as unfiled if no other set has it.
fn report_unplaced(outranked: Set<Text>, sets: [TextureSet], edit doubts: Map<Text, Doubt>) {
  claim every path in outranked {
    doubts.has(path) or any set in sets { set.has_path(path) }
  }

  claim every path, _ in old doubts { doubts.has(path) }

  if outranked.is_empty() { return }
  filed = Set.of(sets.flat_map(set => set.images.values()).map(source => source.path))
  for path in outranked {
    if not filed.has(path) and not doubts.has(path) { doubts[path] = :has_rival }
  }
}

// Takes a material that's joined to no other, so that no borrowed image gives way to one of its
// own.
fn has_image_to_file(material: MaterialId, images: [Reading], preferred: [Text]) -> Bool {
  images.group_by(image => image.slot()).any((place, members) => {
    slot = place else return false
    rivals = members.map(source_of)
    choose(rivals, preferred) is some(chosen) and fits_on_disk(material, slot, rivals[chosen])
  })
}

// A rename row is used if its material has a folder in the report, or would have without renames.
fn used_lines(
  renames: Renames,
  renamed: Materials,
  sets: [TextureSet],
  preferred: [Text],
) -> Set<Int> {
  folders = Set.of(sets.map(set => set.material))
  shown = renamed.keys().filter(material => {
    folders.has(renames.folder_of(material))
      or has_image_to_file(material, renamed[material], preferred)
  })

  Set.of(shown.filter_map(material => renames.line_of(material)))
}

// `preferred` lists file extensions, best first. The sets are in order of their names.
pub fn group(readings: Readings, preferred: [Text], rows: [Row]) -> Grouping {
  // Each image is in a set, has a doubt or is skipped.
  claim identical(result.skipped, readings.skipped)
  claim every path, _ in readings.doubts { result.doubts.has(path) }
  claim every reading in readings.understood {
    not reading.is_ready() or result.accounts_for(reading.path)
  }

  // A folder has one set. Whatever is renamed, each slot has an image of that pack, which fits it.
  claim result.sets.all_distinct(set => set.material)
  claim every set in result.sets { set.is_made_of(readings.understood) }

  // A set has the tiles of all its images.
  claim any variants.share(_, _) returned shares {
    every set in result.sets {
      set.has_tiles_of(readings.understood, shares.renames, shares.materials)
    }
  }

  var doubts = readings.doubts, sets = List<TextureSet>()
  var outranked = Set<Text>()
  shares = variants.share(readings, rows)
  renames = shares.renames
  var materials = take shares.materials
  renamed = materials.filter((material, _) => renames.line_of(material) is not none)
  spec lent = materials
  renames.apply(edit materials)
  prove every reading in readings.understood {
    if lent.has(reading.material) {
      materials.get(renames.folder_of(reading.material)) is some(joined)
        and is_among(reading, joined)
    }
  }

  prove every reading in readings.understood {
    reading.is_set_aside() or is_kept(reading, materials)
  }

  for material, members in materials {
    invariant every set in sets { not _rest.has(set.material) }
    invariant sets.all_distinct(set => set.material)
    invariant every set in sets { set.is_made_of(readings.understood) }
    invariant every set in sets { set.has_tiles_of(readings.understood, renames, lent) }
    invariant every done, images in materials {
      _rest.has(done) or every image in images {
        not image.is_ready()
          or doubts.has(image.path)
          or outranked.has(image.path)
          or any set in sets { set.has_path(image.path) }
      }
    }

    more_tiles = shares.unlent_tiles.get(material) else []
    set = build_set(material, members, more_tiles, preferred, edit doubts, edit outranked)
    prove set.is_made_of(readings.understood)
    prove set.is_made_of(members)
    prove set.images.is_empty() or set.images.has(set.images.keys()[0])
    prove set.images.is_empty() or any member in members { not member.is_set_aside() }
    prove set.images.is_empty() or lent.has(material) or renames.leads_to(material)
    prove every reading in readings.understood {
      if lent.has(reading.material) and renames.folder_of(reading.material) == material {
        is_counted(reading, set.tiles)
      }
    }

    prove set.images.is_empty() or set.has_tiles_of(readings.understood, renames, lent)
    if not set.images.is_empty() { sets.push(set) }
  }

  report_unplaced(outranked, sets, edit doubts)
  prove every image in readings.understood {
    not image.is_ready() or doubts.has(image.path) or any set in sets { set.has_path(image.path) }
  }

  sets.sort_by(set => (set.material.pack[..], set.material.name[..]))
  used = used_lines(renames, renamed, sets, preferred)
  unused_lines = readings.unused_lines.filter(line => not used.has(line))
  Grouping { sets, doubts, skipped: readings.skipped, unused_lines }
}
