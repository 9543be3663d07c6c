// Reads all the images, one pack at a time, since each seller has a scheme of their own.
import ./doubts { Doubt }
import ./meanings { Described, Habits }
import ./names { Name }
import ./numbers { Numbering, Stripped }
import ./properties { Property }
import ./sizes { Dimensions }
import ./words { Word }

// Two packs may each have an "oak", and their images must not be mixed.
pub data MaterialId { pack: Text, name: Text }

// What an image turned out to be.
pub data Reading {
  path: Text,
  extension: Text,
  material: MaterialId,
  base: MaterialId,  // The material without the words after the property, such as VAR2.
  property: Property,
  tile: Text?,
  size: Dimensions?,
  is_set_aside: Bool = false,  // It already has a doubt, and only shows that its tile exists.
}

pub data Readings { understood: List<Reading> = [], doubts: Map<Text, Doubt> = Map() }

// Exporters put these after the property, where they don't name a variant.
const filler_words: List<Text> = ["raw", "linear", "tile", "udim"]

fn repeats(name: Str, folder: Str) -> Bool { "-{name}-".contains("-{folder}-") }

// Puts the folders before a name, apart from those that it or the pack's name already gives.
fn with_folders(pack: Str, folders: [List<Word>], stem: Str) -> Text {
  var name = copy stem
  for _, folder_words in reverse folders {
    folder = words.hyphenate(folder_words)
    if folder.is_empty() or folder == pack or repeats(name, folder) { continue }
    name = if name.is_empty() { folder } else { "{folder}-{name}" }
  }

  name
}

fn base_name(pack: Str, stripped: Stripped) -> Text {
  name = with_folders(pack, stripped.folders, words.hyphenate(stripped.before))
  if name.is_empty() { copy pack } else { name }
}

fn material_name(pack: Str, stripped: Stripped) -> Text {
  after = stripped.after.filter(word => not filler_words.has(word.text))
  if after.is_empty() { return base_name(pack, stripped) }

  // Where the property comes first, as in albedo_oak, the name follows it.
  if stripped.before.is_empty() and not after[0].is_number() {
    return with_folders(pack, stripped.folders, words.hyphenate(after))
  }

  "{base_name(pack, stripped)}-{words.hyphenate(after)}"
}

fn reading_of(image: Described, stripped: Stripped) -> Reading {
  pack = words.hyphenate(image.name.pack)
  Reading {
    path: image.name.path,
    extension: image.name.extension,
    material: MaterialId { pack, name: material_name(pack, stripped) },
    base: MaterialId { pack, name: base_name(pack, stripped) },
    property: image.property,
    tile: stripped.tile,
    size: image.name.size,
  }
}

fn Readings.add_pack(edit self, pack: [Name]) {
  habits = Habits.learn(pack)
  var images = List<Described>()
  for name in pack {
    images.push(habits.describe(name) catch doubt {
      @doubts[name.path] = doubt
      continue
    })
  }

  numbering = Numbering.learn(images)
  for image in images {
    stripped = numbering.strip(image) catch doubt {
      // Without the dimensions its numbers couldn't be judged, so that's the thing to mend.
      @doubts[image.name.path] = if image.name.size is none { :not_listed } else { doubt }

      // If only the list is at fault, the image's material still has its tile.
      as_named = numbering.strip(image, :names) catch _ { continue }
      if as_named.tile is not none {
        @understood.push(Reading { ..reading_of(image, as_named), is_set_aside: true })
      }

      continue
    }

    @understood.push(reading_of(image, stripped))
  }
}

pub fn read_all(paths: [Text], dimensions: Map<Text, Dimensions>, source_name: Str) -> Readings {
  all_names = names.parse_all(paths, dimensions, source_name)
  var readings = Readings {}
  for _, pack in all_names.group_by(name => words.hyphenate(name.pack)) { readings.add_pack(pack) }
  readings
}
