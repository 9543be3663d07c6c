// Reads all the images, one pack at a time, since each seller has a scheme of their own.
import ./doubts { Doubt }
import ./families
import ./meanings { Described, Habits }
import ./names { Answer, Name }
import ./naming { Wording }
import ./numbers { Numbering, Stripped }
import ./phrases
import ./properties { Property }
import ./sizes { Dimensions }
import ./slots { Extension, Slot }
import ./tags
import ./waiting { Waiting }
import ./words { Word }

// Two packs may each have an "oak", and their images must not be mixed.
pub data MaterialId { pack: Text, name: Text }

// Whether an image may be filed. One that may not still shows what its material has.
pub type Status =
  | ready(size: Dimensions)
  | unlisted  // It only lacks its entry in the list, which its name doesn't depend on.
  | suspect   // The list doesn't confirm its name, or it's a link, or its answer is refused.
  | skipped

// What an image turned out to be.
pub data Reading {
  path: Text,
  extension: Extension,
  material: MaterialId,
  base: MaterialId,  // The material without the words after the property, such as VAR2.
  wording: Wording,
  property: Property,
  tile: Text?,
  status: Status,
  lender: MaterialId? = none,  // Whose image it is, if the material only borrowed it.
} where base.pack == material.pack

// The slot that the image competes for.
pub fn Reading.slot(self) -> Slot? {
  :ready(size) = @status else return none
  Slot { property: @property, size, tile: @tile }
}

// Whether it may compete in a later run, so that a borrowed copy mustn't take its place.
pub fn Reading.awaits_slot(self) -> Bool { @status is :unlisted | :suspect }

// Such an image has no say in which materials exist. It makes no variant, isn't a lender's color,
// and doesn't show that its set has untiled images. An unlisted one does all of that.
pub fn Reading.is_set_aside(self) -> Bool { @status is :suspect | :skipped }

pub spec fn Reading.is_ready(self) -> Bool { @status is :ready(_) }

pub spec fn Reading.size(self) -> Dimensions? {
  if @status is :ready(size) { size } else { none }
}

// A shared image has a reading in each variant.
pub spec fn Reading.is_same_image(self, other: Reading) -> Bool {
  @path == other.path
    and @material.pack == other.material.pack
    and @extension == other.extension
    and @property == other.property
    and @tile == other.tile
    and @status == other.status
}

// `understood` has each image whose name could be read, whatever its status. `doubts` and `skipped`
// have what the report says of each image that isn't ready, whether or not it's understood.
pub data Readings {
  understood: List<Reading> = [],
  doubts: Map<Text, Doubt> = Map(),
  waiting: Waiting = Waiting(),
  unnumbered: Map<Text, Property> = Map(),  // The images whose numbers keep them from being read.
  skipped: Map<Text, Int> = Map(),          // The line of the answers that skips each image.
  unused_lines: List<Int> = [],             // The answers that no image took.
}

// Returns the property of each image whose name gives one, by its path.
pub fn Readings.properties(self) -> Map<Text, Property> {
  claim every reading in @understood {
    any same in @understood {
      same.path == reading.path and result.get(reading.path) == same.property
    }
  }

  var properties = @unnumbered
  for reading in @understood { properties[reading.path] = reading.property }
  properties
}

pub spec fn Readings.accounts_for(self, path: Text) -> Bool {
  @doubts.has(path)
    or @skipped.has(path)
    or any reading in @understood { reading.path == path and reading.is_ready() }
}

// The claims of `describe` and `strip` say what their answers guarantee.
pub spec fn was_described_as(path: Text, property: Property) -> Bool {
  any Habits.describe(_, name) returned image { name.path == path and image.property == property }
}

pub spec fn was_numbered_as(path: Text, size: Dimensions?, tile: Text?) -> Bool {
  any Numbering.strip(_, image, basis) returned stripped {
    basis == :own_entry
      and image.name.path == path
      and image.name.size == size
      and stripped.tile == tile
  }
}

pub spec fn Reading.is_as_read(self) -> Bool {
  @is_set_aside() or (was_described_as(@path, @property) and was_numbered_as(@path, @size(), @tile))
}

fn reading_of(image: Described, stripped: Stripped, status: Status) -> Reading {
  claim result.path == image.name.path and result.status == status
  claim result.property == image.property and result.tile == stripped.tile

  pack = words.hyphenate(image.name.pack)
  Reading {
    path: image.name.path,
    extension: image.name.extension,
    material: MaterialId { pack, name: naming.material_name(pack, stripped) },
    base: MaterialId { pack, name: naming.base_name(pack, stripped) },
    wording: naming.wording(stripped),
    property: image.property,
    tile: stripped.tile,
    status,
  }
}

// Returns the images whose property is clear, and gives each of the others a doubt.
fn describe_pack(
  pack: [Name],
  habits: Habits,
  edit doubts: Map<Text, Doubt>,
  edit waiting: Waiting,
) -> List<Described> {
  claim every name in pack {
    doubts.has(name.path) or any image in result { image.name.path == name.path }
  }

  claim every path, _ in old doubts { doubts.has(path) }
  claim every image in result { was_described_as(image.name.path, image.property) }

  var images = List<Described>()
  for name in pack {
    images.push(habits.describe(name) catch doubt {
      doubts[name.path] = doubt
      waiting.note(name, doubt)
      continue
    })
  }

  images
}

fn Readings.add_image(edit self, image: Described, numbering: Numbering) {
  claim @accounts_for(image.name.path)
  claim every path: Text {
    if (old self).accounts_for(path) { @accounts_for(path) }
  }

  claim every reading in @understood {
    reading.is_set_aside()
      or (old @understood).has(reading)
      or (reading.path == image.name.path
        and reading.property == image.property
        and was_numbered_as(reading.path, reading.size(), reading.tile))
  }

  // Whatever else is in doubt, numbers can't be judged without dimensions, so those come first.
  if image.name.size is none { @doubts[image.name.path] = :not_listed }

  stripped = numbering.strip(image) catch doubt {
    if image.name.size is not none {
      @doubts[image.name.path] = doubt
      @waiting.note(image.name, doubt)
    }

    // If only the list is at fault, the image's material still has that map and its tile.
    as_named = numbering.strip(image, :names) catch name_doubt {
      @waiting.note(image.name, name_doubt)
      @unnumbered[image.name.path] = image.property
      return
    }

    @understood.push(reading_of(image, as_named, :suspect))
    return
  }

  status: Status = if image.name.size is some(size) { :ready(size) } else { :unlisted }
  @understood.push(reading_of(image, stripped, status))
}

// Deals with the words that have to be read before a pack's scheme is learned. Takes out the ID
// maps, and returns them.
fn prepare(edit pack: List<Name>) -> List<Name> {
  claim every name in old pack {
    (any id in result { id.path == name.path }) or any kept in pack { kept.path == name.path }
  }

  tags.hide_beside_letters(edit pack)
  id_maps = phrases.find_id_maps(pack)
  id_names = pack.filter(name => id_maps.has(name.path))
  pack.retain(name => not id_maps.has(name.path))
  phrases.respell(edit pack)

  id_names
}

fn Readings.add_pack(edit self, take pack: List<Name>) {
  claim every name in old pack { @accounts_for(name.path) }
  claim every path: Text {
    if (old self).accounts_for(path) { @accounts_for(path) }
  }

  claim every reading in @understood { (old @understood).has(reading) or reading.is_as_read() }

  id_names = prepare(edit pack)
  habits = Habits.learn(pack)

  // Even with an answer, an ID map mustn't show its siblings a color.
  spec others = pack
  for at, name in id_names {
    invariant every other in others { pack.has(other) }
    invariant every done in id_names[..at] { @doubts.has(done.path) or pack.has(done) }

    if name.answer is none { @doubts[name.path] = :no_property } else { pack.push(name) }
  }

  prove every name in old pack {
    @doubts.has(name.path) or any kept in pack { kept.path == name.path }
  }

  images = describe_pack(pack, habits, edit @doubts, edit @waiting)
  numbering = Numbering.learn(images)
  spec described = self
  for at, image in images {
    invariant every done in images[..at] { @accounts_for(done.name.path) }
    invariant every path: Text {
      if described.accounts_for(path) { @accounts_for(path) }
    }

    invariant every reading in @understood {
      (old @understood).has(reading) or reading.is_as_read()
    }

    @add_image(image, numbering)
  }

  prove every name in old pack {
    described.accounts_for(name.path) or any image in images { image.name.path == name.path }
  }
}

pub fn Readings.set_aside(edit self, paths: [Text], doubt: Doubt) {
  claim identical(@skipped, old @skipped)
  claim every path in paths { @doubts.has(path) or @skipped.has(path) }
  claim every path: Text {
    if (old self).accounts_for(path) { @accounts_for(path) }
  }

  claim every reading in @understood {
    reading.is_set_aside() or ((old @understood).has(reading) and not paths.has(reading.path))
  }

  for path in paths {
    if not @skipped.has(path) { @doubts[path] = doubt }
  }

  unfiled = Set.of(paths)
  for edit reading in @understood {
    if unfiled.has(reading.path) and not reading.is_set_aside() { reading.status = :suspect }
  }
}

// Takes the line of the answers that skips each image.
pub fn Readings.skip(edit self, lines: Map<Text, Int>) {
  claim every path: Text {
    @skipped.has(path) == ((old @skipped).has(path) or lines.has(path))
  }

  claim every path: Text {
    if (old self).accounts_for(path) { @accounts_for(path) }
  }

  // Just those images are set aside, and none is read as anything else.
  claim @understood.size == old @understood.size
  claim every at, reading in old @understood {
    @understood[at]
      == if lines.has(reading.path) { Reading { ..reading, status: :skipped } } else { reading }
  }

  for path, line in lines { @skipped[path] = line }
  @doubts.retain((path, _) => not lines.has(path))
  @waiting.forget(path => lines.has(path))
  for edit reading in @understood {
    if lines.has(reading.path) { reading.status = :skipped }
  }
}

pub fn read_all(
  paths: [Text],
  dimensions: Map<Text, Dimensions>,
  source_name: Str,
  answers: Map<Text, Answer> = Map(),
) -> Readings {
  claim every path in paths { result.accounts_for(path) }
  claim result.skipped.is_empty()
  claim every reading in result.understood { reading.is_as_read() }

  read_names(families.parse_all(paths, dimensions, source_name, answers))
}

pub fn read_names(all_names: [Name]) -> Readings {
  claim every name in all_names { result.accounts_for(name.path) }
  claim result.skipped.is_empty()
  claim every reading in result.understood { reading.is_as_read() }

  var readings = Readings {}
  by_pack = all_names.group_by(name => words.hyphenate(name.pack)).into_list()
  spec groups = by_pack
  prove every name in all_names {
    any group in groups { group.1.has(name) }
  }

  for at, (_, pack) in take by_pack {
    invariant every done in groups[..at] {
      every name in done.1 { readings.accounts_for(name.path) }
    }

    invariant every reading in readings.understood { reading.is_as_read() }

    readings.add_pack(pack)
  }

  readings
}
