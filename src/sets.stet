// Groups the images into sets, with at most one in each slot.
import ./doubts { Doubt }
import ./packs { MaterialId, Reading, Readings }
import ./slots { Extension, Slot }
import ./variants

pub data Source { path: Text, extension: Extension }

pub data TextureSet {
  material: MaterialId,
  images: Map<Slot, Source>,
  tiles: Set<Text?>,  // All that the material is known to have, even if their images are unfiled.
}

pub data Grouping { sets: List<TextureSet>, doubts: Map<Text, Doubt> }

// Lower is better, and all the formats that weren't asked for are equally bad.
fn rank(source: Source, preferred: [Text]) -> Int {
  preferred.find(source.extension) else preferred.size
}

// Of the images that belong in one slot, returns the one to file, unless that would be a guess.
fn choose(rivals: [Source], preferred: [Text]) -> Size? {
  claim if rivals.size == 1 { result == 0 }
  claim if rivals.size > 1 and result is some(chosen) {
    preferred.has(rivals[chosen].extension)
      and every at, other in rivals { at == chosen or other.extension != rivals[chosen].extension }
  }

  best = try rivals.find_min_by(source => rank(source, preferred))
  for at, other in rivals {
    if at != best and rank(other, preferred) == rank(rivals[best], preferred) { return none }
  }

  best
}

const max_name_bytes = 255  // The longest name that common file systems allow.

fn fits_on_disk(material: MaterialId, slot: Slot, source: Source) -> Bool {
  max(material.pack.size, slot.file_name(material.name, source.extension).size) <= max_name_bytes
}

fn build_set(
  material: MaterialId,
  readings: [Reading],
  preferred: [Text],
  edit doubts: Map<Text, Doubt>,
) -> TextureSet {
  var contenders = Map<Slot, List<Source>>()
  for reading in readings {
    if reading.is_set_aside { continue }
    size = reading.size else {
      doubts[reading.path] = :not_listed
      continue
    }

    slot = Slot { property: reading.property, size, tile: reading.tile }
    source = Source { path: reading.path, extension: reading.extension }
    contenders.get_or_insert(slot, []).push(source)
  }

  var images = Map<Slot, Source>()
  for slot, rivals in contenders {
    chosen = choose(rivals, preferred)
    for at, source in rivals {
      if at != chosen {
        doubts[source.path] = if chosen is none { :has_rival } else { :not_preferred }
      } else if fits_on_disk(material, slot, source) {
        images[slot] = source
      } else {
        doubts[source.path] = :name_too_long
      }
    }
  }

  TextureSet { material, images, tiles: Set.of(readings.map(reading => reading.tile)) }
}

// `preferred` lists file extensions, best first. The sets are in order of their names.
pub fn group(readings: Readings, preferred: [Text]) -> Grouping {
  var doubts = readings.doubts, sets = List<TextureSet>()
  for material, members in variants.by_material(readings.understood) {
    set = build_set(material, members, preferred, edit doubts)
    if not set.images.is_empty() { sets.push(set) }
  }

  sets.sort_by(set => (set.material.pack[..], set.material.name[..]))
  Grouping { sets, doubts }
}
