// Some sellers tag their data maps Raw or Linear, as in Rock_C_sRGB, Rock_D_Raw and Rock_N_Raw. A
// letter is only read among siblings whose names are otherwise alike, so in a material with letters
// those tags are taken for color spaces before the pack's scheme is learned.
import ./frames
import ./names { Name }
import ./roles
import ./vocabulary
import ./words { Word }

fn is_tag(word: Word) -> Bool { word.is_raw_or_linear() and not word.is_in_color_space }

// Whether the word may come after the last of a material's name.
fn is_ending(name: Name, word: Word) -> Bool {
  value = word.text.to_int() else return word.is_in_color_space or is_tag(word)
  roles.is_tile_number(value) or roles.is_usual_size(value) or name.size?.has_side(value) == true
}

// The start and the end of each run of words that may be the property.
fn blanks(name: Name) -> List<(Size, Size)> {
  var found = vocabulary.find_terms(name.stem).map(term => (term.start, term.end))
  for at, word in name.stem {
    if word.is_letter() { found.push((at, at + 1)) }
  }

  found
}

// Returns the stem without the tags that would follow a property in this blank. One is only marked
// if it could still be part of the name, as in Wall_N_Raw_Color and Color/Wall_N_Raw.
fn untagged(name: Name, start: Size, end: Size) -> List<Word> {
  var stem = name.stem
  if name.folder_properties.is_empty() and name.answer is none {
    while stem.size > end and is_tag(stem[stem.size - 1]) { _ = stem.pop() }
  }

  // If the property comes first, the name follows it, as in D_Raw_Concrete.
  name_follows = stem[..start].all(word => word.is_number())
  for _, edit word in reverse stem[end..] {
    if name_follows and not is_ending(name, word) { break }
    if is_tag(word) { word.is_in_color_space = true }
  }

  stem
}

fn frame_key(name: Name, start: Size, end: Size) -> Text {
  frames.frame_key(name, name.stem[..start], untagged(name, start, end)[end..])
}

// Takes the names of one pack.
pub fn drop(edit pack: [Name]) {
  claim every at, name in pack { name == Name { ..(old pack)[at], stem: name.stem } }

  if not pack.any(name => name.stem.any(is_tag)) { return }

  // Letters only count where the material has an N.
  var lettered = Set<Text>()
  for name in pack {
    for at, word in name.stem {
      if word.text == "n" and word.is_letter() { lettered.add(frame_key(name, at, at + 1)) }
    }
  }

  for edit name in pack {
    if lettered.is_empty() or not name.stem.any(is_tag) { continue }
    for (start, end) in blanks(name) {
      if lettered.has(frame_key(name, start, end)) { name.stem = untagged(name, start, end) }
    }
  }
}
