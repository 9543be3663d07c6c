// Exporters add four kinds of word that say nothing about a material:
// - A label, such as 2K or sRGB, explains itself. labels.stet takes it out wherever it stands.
// - A color space, such as Utility - Raw or Non-Color, has several words. labels.stet marks them.
// - A tag is Raw or Linear by itself, which is put on a data map.
// - A filler is Tile or UDIM, which is put before a tile.
//
// Tags and fillers also name materials, as in Raw_Concrete and Floor_Tile. This file has all the
// rules on where they don't, in the order in which a name meets them.
import ./frames
import ./names { Name }
import ./numbers { Stripped }
import ./roles
import ./vocabulary
import ./words { Word }

fn is_tag(word: Word) -> Bool {
  word.text is "raw" | "linear" and not word.is_in_color_space()
}

pub fn is_tag_or_filler(word: Word) -> Bool { is_tag(word) or word.text is "tile" | "udim" }

// Whether this word is a tag that comes after a single letter. Such a one is overlooked even before
// packs are read, so that Rock_D_5K_Raw shares the resolution of Rock_D_5K.
pub fn follows_letter(part: [Word], at: Size) -> Bool {
  is_tag(part[at]) and part[..at].any(earlier => earlier.is_letter())
}

// Whether the word may come after the last of a material's name.
fn is_ending(name: Name, word: Word) -> Bool {
  value = word.text.to_int() else return word.is_in_color_space() or is_tag(word)
  roles.is_tile_number(value) or roles.is_usual_size(value) or name.size?.has_side(value) == true
}

// The start and the end of each run of words that may be the property.
fn blanks(name: Name) -> List<(Size, Size)> {
  var found = vocabulary.find_terms(name.stem).map(term => (term.start, term.end))
  for at, word in name.stem {
    if word.is_letter() { found.push((at, at + 1)) }
  }

  found
}

// Returns the stem, with a mark on each tag that would name nothing if the property were here.
fn marked_stem(name: Name, start: Size, end: Size) -> List<Word> {
  var stem = name.stem

  // If the property comes first, the name follows it, as in D_Raw_Concrete.
  name_follows = stem[..start].all(word => word.is_number())
  for _, edit word in reverse stem[end..] {
    if name_follows and not is_ending(name, word) { break }
    if is_tag(word) { word.mark = :tag }
  }

  stem
}

fn frame_key(name: Name, start: Size, end: Size) -> Text {
  frames.frame_key(name, name.stem[..start], marked_stem(name, start, end)[end..])
}

// Previews and tiles are told by how a name ends, so a marked tag mustn't stay there. But if a
// folder or an answer gives the property, it may still be part of the name, as in Color/Wall_N_Raw.
fn trim_marked_tags(edit name: Name) {
  if not name.folder_properties.is_empty() or name.answer is not none { return }
  while name.stem.last()?.mark == :tag { _ = name.stem.pop() }
}

// Takes the names of one pack, before its scheme is learned. A letter is only read among siblings
// whose names are otherwise alike, so tags would keep Rock_D_Raw and Rock_N_Raw from Rock_C.
pub fn hide_beside_letters(edit pack: [Name]) {
  claim every at, name in pack { name == Name { ..(old pack)[at], stem: name.stem } }

  if not pack.any(name => name.stem.any(is_tag)) { return }

  // Letters only count where the material has an N.
  var lettered = Set<Text>()
  for name in pack {
    for at, word in name.stem {
      if word.text == "n" and word.is_letter() { lettered.add(frame_key(name, at, at + 1)) }
    }
  }

  for edit name in pack {
    if lettered.is_empty() or not name.stem.any(is_tag) { continue }
    for (start, end) in blanks(name) {
      if lettered.has(frame_key(name, start, end)) { name.stem = marked_stem(name, start, end) }
    }

    trim_marked_tags(edit name)
  }
}

// Once the property and the tile are known, returns the words after the property that belong in the
// material's name.
pub fn name_after_property(stripped: Stripped) -> List<Word> {
  after = stripped.after
  only_marks_tile = stripped.tile is not none and words.glue(after) == "tile"
  if only_marks_tile or not stripped.before.is_empty() {
    return after.filter(word => not is_tag_or_filler(word))
  }

  // These words are the name, as in Color_Raw_Concrete and Color_Floor_Tile.
  last = after.find_last_where(word => word.text == "tile" or not is_tag_or_filler(word))
  if last is some(at) { after[..at + 1] } else { [] }
}
