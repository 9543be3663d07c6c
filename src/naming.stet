// Names a material, by what is left of a path without its property, its resolution and its tile.
import ./numbers { Stripped }
import ./tags
import ./words { Word }

fn repeats(name: Str, folder: Str) -> Bool { "-{name}-".contains("-{folder}-") }

// Puts the folders before a name, apart from those that it or the pack's name already gives.
fn with_folders(pack: Str, folders: [List<Word>], stem: Str) -> Text {
  var name = copy stem
  for _, folder_words in reverse folders {
    folder = words.hyphenate(folder_words)
    if folder.is_empty() or folder == pack or repeats(name, folder) { continue }
    name = if name.is_empty() { folder } else { "{folder}-{name}" }
  }

  name
}

pub fn base_name(pack: Str, stripped: Stripped) -> Text {
  name = with_folders(pack, stripped.folders, words.hyphenate(stripped.before))
  if name.is_empty() { copy pack } else { name }
}

// Where a file's own name has its property. Resolutions, tiles, tags and fillers don't count.
pub type Wording = name_first | property_first | property_alone

pub fn wording(stripped: Stripped) -> Wording {
  if not stripped.before.is_empty() { return :name_first }
  if tags.name_after_property(stripped).is_empty() { :property_alone } else { :property_first }
}

pub fn material_name(pack: Str, stripped: Stripped) -> Text {
  after = tags.name_after_property(stripped)
  if after.is_empty() { return base_name(pack, stripped) }

  // Where the property comes first, as in albedo_oak, the name follows it.
  if stripped.before.is_empty() and not after[0].is_number() {
    return with_folders(pack, stripped.folders, words.hyphenate(after))
  }

  "{base_name(pack, stripped)}-{words.hyphenate(after)}"
}
