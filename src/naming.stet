// Names a material, by what is left of a path without its property, its resolution and its tile.
import ./numbers { Stripped }
import ./words { Word }

// Exporters put these after the property, where they don't name a variant.
pub const filler_words: List<Text> = ["raw", "linear", "tile", "udim"]

fn repeats(name: Str, folder: Str) -> Bool { "-{name}-".contains("-{folder}-") }

// Puts the folders before a name, apart from those that it or the pack's name already gives.
fn with_folders(pack: Str, folders: [List<Word>], stem: Str) -> Text {
  var name = copy stem
  for _, folder_words in reverse folders {
    folder = words.hyphenate(folder_words)
    if folder.is_empty() or folder == pack or repeats(name, folder) { continue }
    name = if name.is_empty() { folder } else { "{folder}-{name}" }
  }

  name
}

pub fn base_name(pack: Str, stripped: Stripped) -> Text {
  name = with_folders(pack, stripped.folders, words.hyphenate(stripped.before))
  if name.is_empty() { copy pack } else { name }
}

fn without_fillers(stripped: Stripped) -> List<Word> {
  after = stripped.after
  only_marks_tile = stripped.tile is not none and words.glue(after) == "tile"
  if only_marks_tile or not stripped.before.is_empty() {
    return after.filter(word => not filler_words.has(word.text))
  }

  // These words are the name, as in Color_Raw_Concrete and Color_Floor_Tile.
  last = after.find_last_where(word => word.text == "tile" or not filler_words.has(word.text))
  if last is some(at) { after[..at + 1] } else { [] }
}

// Where a file's own name has its property. Resolutions, tiles and fillers don't count as words.
pub type Wording = name_first | property_first | property_alone

pub fn wording(stripped: Stripped) -> Wording {
  if not stripped.before.is_empty() { return :name_first }
  if without_fillers(stripped).is_empty() { :property_alone } else { :property_first }
}

pub fn material_name(pack: Str, stripped: Stripped) -> Text {
  after = without_fillers(stripped)
  if after.is_empty() { return base_name(pack, stripped) }

  // Where the property comes first, as in albedo_oak, the name follows it.
  if stripped.before.is_empty() and not after[0].is_number() {
    return with_folders(pack, stripped.folders, words.hyphenate(after))
  }

  "{base_name(pack, stripped)}-{words.hyphenate(after)}"
}
