// Decides what goes into each material's folder, given what the library already has there.
import ./doubts { Doubt }
import ./gaps { Gap }
import ./names
import ./packs { MaterialId }
import ./sets { Grouping, TextureSet }
import ./sizes { Dimensions }
import ./slots { Extension, Slot }

pub type State =
  | to_copy
  | copied
  | failed(reason: Text)
  | already_filed
  | taken(by: Text)  // The library has a different image in this slot.

pub data Entry { source: Text, name: Text, slot: Slot, state: State }

// A name in the library. A folder or a broken link keeps its slot, but gives the set no image.
pub data Existing { name: Text, is_file: Bool = true }

pub data Folder {
  material: MaterialId,
  entries: List<Entry>,
  held: Map<Slot, Existing>,  // What was in the folder before this run.
  tiles: Set<Text?>,
}

pub data Plan {
  folders: List<Folder>,
  doubts: Map<Text, Doubt>,
  skipped: Map<Text, Int>,
  unused_lines: List<Int>,
  other_files: Int,
}

// Case is ignored, as it is on many disks.
fn held_slots(material: Str, existing: [Existing]) -> Map<Slot, Existing> {
  var held = Map<Slot, Existing>()
  for found in existing {
    if not names.is_image(found.name) { continue }
    slot = Slot.from_file_name(found.name.lower_ascii(), material) else continue
    if found.is_file or not held.has(slot) { held[slot] = found }
  }

  held
}

fn state_of(slot: Slot, held: Map<Slot, Existing>, is_filed: Bool) -> State {
  // An image in another format fills the slot too, so a free name isn't enough.
  claim (result is :to_copy) == (not is_filed and not held.has(slot))

  if is_filed { return :already_filed }
  if held.get(slot) is some(found) { :taken(found.name) } else { :to_copy }
}

pub spec fn Entry.is_from(self, set: TextureSet) -> Bool {
  set.images.get(@slot) is some(source)
    and @source == source.path
    and @name == @slot.uniform_name(set.material.name, source.extension)
}

proof fn names_differ(set: TextureSet, a: Entry, b: Entry) {
  require a.is_from(set), b.is_from(set)
  claim if a.name == b.name { a.slot == b.slot }

  (first, second) = (set.images[a.slot], set.images[b.slot])
  slots.names_differ(set.material.name, a.slot, first.extension, b.slot, second.extension)
}

// The entries are the set's images, each under the name of its slot.
pub spec fn Folder.is_plan_for(self, set: TextureSet) -> Bool {
  @material == set.material
    and @tiles == set.tiles
    and (every slot, source in set.images {
      any entry in @entries { entry.slot == slot and entry.source == source.path }
    })
    and every entry in @entries { entry.is_from(set) }
}

// No two entries share a slot or a name, and none is copied into a slot that was held.
pub spec fn Folder.has_no_clash(self) -> Bool {
  @entries.all_distinct(entry => entry.slot)
    and @entries.all_distinct(entry => entry.name)
    and every entry in @entries {
      entry.state is not :to_copy | :copied or not @held.has(entry.slot)
    }
}

// `existing` has the names in the material's folder. `is_copy_of` takes one of those and a source's
// path, and compares their contents.
pub fn Folder.plan<E>(
  set: TextureSet,
  existing: [Existing],
  is_copy_of: fn(Str, Str) -> Bool fails E,
) -> Folder {
  claim if succeeds { result.is_plan_for(set) }
  claim if succeeds { result.has_no_clash() }

  held = held_slots(set.material.name, existing)
  existing_names = Set.of(existing.map(found => found.name))
  var entries = List<Entry>()
  for slot, source in set.images {
    invariant every entry in entries { not _rest.has(entry.slot) }
    invariant entries.all_distinct(entry => entry.slot)
    invariant every entry in entries { entry.is_from(set) }
    invariant every entry in entries {
      entry.state is not :to_copy | :copied or not held.has(entry.slot)
    }

    name = slot.file_name(set.material.name, source.extension)
    is_filed = existing_names.has(name) and is_copy_of(name, source.path)
    entries.push(Entry { source: source.path, name, slot, state: state_of(slot, held, is_filed) })
  }

  entries.sort_by(entry => (entry.slot.size.width, entry.name[..]))
  prove entries.all_distinct(entry => entry.slot)
  prove every entry in entries { entry.is_from(set) }
  prove every a in entries {
    every b in entries {
      if a.name == b.name { a.slot == b.slot }
    }
  } by {
    names_differ(set, a, b)
  }

  Folder { material: set.material, entries, held, tiles: set.tiles }
}

pub fn Entry.is_filed(self) -> Bool { @state is :to_copy | :copied | :already_filed }

pub fn Plan.count(self, is_counted: fn(State) -> Bool) -> Int {
  @folders.sum(folder => folder.entries.count(entry => is_counted(entry.state)))
}

pub spec fn Folder.has_size(self, size: Dimensions) -> Bool {
  (any entry in @entries { entry.slot.size == size }) or any slot, _ in @held { slot.size == size }
}

pub spec fn Folder.has_tile(self, tile: Text?) -> Bool {
  @tiles.has(tile) or any slot, _ in @held { slot.tile == tile }
}

// In a preview, an image that would be copied counts too.
pub spec fn Folder.has_image(self, slot: Slot) -> Bool {
  (@held.get(slot) is some(found) and found.is_file) or any entry in @entries {
    entry.slot == slot and entry.state is not :taken(_) | :failed(_)
  }
}

pub spec fn Folder.lacks(self, gap: Gap) -> Bool {
  @has_size(gap.size)
    and @has_tile(gap.tile)
    and every slot: Slot { not (@has_image(slot) and gaps.serves(slot, gap)) }
}

pub spec fn Folder.is_complete(self) -> Bool {
  every gap: Gap { not @lacks(gap) }
}

// Returns what the folder lacks once this run's images have joined those that it held.
pub fn Folder.gaps(self) -> List<Gap> {
  claim every gap: Gap { result.has(gap) == @lacks(gap) }
  claim result.is_empty() == @is_complete()

  held = @held.keys()
  intact = held.filter(slot => @held[slot].is_file)
  filled = Set.of(intact + @entries.filter(entry => entry.is_filed()).map(entry => entry.slot))
  sizes = Set.of((@entries.map(entry => entry.slot) + held).map(slot => slot.size))
  tiles = @tiles.union(Set.of(held.map(slot => slot.tile)))
  prove every size: Dimensions { sizes.keys().has(size) == @has_size(size) }
  prove every tile: Text? { tiles.keys().has(tile) == @has_tile(tile) }
  prove every slot: Slot { filled.has(slot) == @has_image(slot) }
  missing = gaps.find(filled, sizes.keys(), tiles.keys())
  prove missing.is_empty() or @lacks(missing[0])
  missing
}

pub spec fn Plan.files_everything(self) -> Bool {
  @doubts.is_empty() and every folder in @folders {
    every entry in folder.entries { entry.state is :to_copy | :copied | :already_filed }
  }
}

pub spec fn Plan.is_all_well(self) -> Bool {
  @files_everything() and every folder in @folders { folder.is_complete() }
}

// The image has a place in a folder or a doubt, or is skipped.
pub spec fn Plan.accounts_for(self, path: Text) -> Bool {
  @doubts.has(path) or @skipped.has(path) or any folder in @folders {
    any entry in folder.entries { entry.source == path }
  }
}

// The new name has the slot's property and resolution, and its tile digit for digit. That tile also
// counts when the set is judged.
pub spec fn Folder.names_rightly(self, entry: Entry) -> Bool {
  @tiles.has(entry.slot.tile) and any extension: Extension {
    entry.name == entry.slot.uniform_name(@material.name, extension)
  }
}

// A copy may be made or fail, and a sync may fail. Nothing else changes.
pub spec fn Entry.is_outcome_of(self, planned: Entry) -> Bool {
  @source == planned.source
    and @name == planned.name
    and @slot == planned.slot
    and (@state is :failed(_)
      or @state == if planned.state is :to_copy { :copied } else { planned.state })
}

pub spec fn Folder.is_outcome_of(self, planned: Folder) -> Bool {
  @material == planned.material
    and identical(@held, planned.held)
    and identical(@tiles, planned.tiles)
    and @entries.size == planned.entries.size
    and every at, entry in @entries { entry.is_outcome_of(planned.entries[at]) }
}

pub spec fn Plan.is_plan_for(self, grouping: Grouping) -> Bool {
  identical(@doubts, grouping.doubts)
    and identical(@skipped, grouping.skipped)
    and @folders.size == grouping.sets.size
    and every at, folder in @folders {
      folder.is_plan_for(grouping.sets[at]) and folder.has_no_clash()
    }
}

pub proof fn outcome_fits(done: Folder, planned: Folder, set: TextureSet) {
  require done.is_outcome_of(planned), planned.is_plan_for(set), planned.has_no_clash()
  claim done.is_plan_for(set) and done.has_no_clash()
}
