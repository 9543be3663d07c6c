// A frame is a name with a blank in it, such as rough_metal_*. A word is a property when siblings
// put other properties in the same blank. That tells the last word of Rough_Metal_Gloss from the
// first two, and works just as well for a seller who puts the property first.
import ./letters { Letter }
import ./names { Name }
import ./properties { Property }
import ./vocabulary { Meaning, Term }
import ./words { Word }

// What the siblings put in one frame's blank.
pub data Frame {
  properties: Set<Property> = Set(),
  has_technical_word: Bool = false,
  letters: Set<Letter> = Set(),
  has_other_letter: Bool = false,
}

// Every such seller has an N. A letter that's no property's shows a series, such as Leaf_A to
// Leaf_Z or Sky_N, Sky_E, Sky_S and Sky_W.
pub fn Frame.uses_letters(self) -> Bool {
  @letters.has(:n) and @letters.size + @properties.size >= 2 and not @has_other_letter
}

// Everyday words alone don't show a material, or Rough_Plaster and Smooth_Plaster would be one.
pub fn Frame.spells_several_maps(self) -> Bool { @has_technical_word and @properties.size >= 2 }

// Rock01_Color shows that the last word of Rock02_Gloss is its property. But a letter is read by
// what its own material lacks, and there Rock01 says nothing about Rock02.
pub type Scope = series | material

// Such a number is no tile, and seldom a resolution.
fn is_serial(word: Word) -> Bool {
  word.is_number() and (word.text.starts_with("0") or word.text.size <= 2)
}

fn glue_without_numbers(part: [Word]) -> Text {
  var text = ""
  for word in part {
    if not word.is_number() { text.add(word.text) }
  }

  text
}

// Numbers are left out, since they differ between tiles and between resolutions. So is a color
// space or a marked tag after the blank, which differs between properties.
pub fn frame_key(name: Name, before: [Word], after: [Word], scope: Scope = :series) -> Text {
  rest = words.unmarked(after)
  around = [glue_without_numbers(before), glue_without_numbers(rest)]
  key = (name.folders.map(folder => glue_without_numbers(folder)) + around).join("/")
  if scope is :series { return key }

  // The 2 of Rock_D_2 is a variant's, and that of D_Rock_2 is the material's.
  name_follows = before.is_empty() and after.first()?.is_number() == false
  named = name.folders + [copy before, if name_follows { rest } else { [] }]
  serials = named.flat_map(part => part.filter(is_serial))
  "{key}/{serials.map(word => word.text).join("-")}"
}

pub fn frame_key_around(name: Name, start: Size, end: Size, scope: Scope = :series) -> Text {
  frame_key(name, name.stem[..start], name.stem[end..], scope)
}

// Returns the frame that a term would fill without the words after it, if those look like a
// variant's. So Oak_COL_VAR2 and Oak_NRM back each other.
pub fn plain_frame_key(name: Name, term: Term, terms: [Term], scope: Scope = :series) -> Text? {
  is_last = terms.all(other => other.end <= term.end)
  if not (is_last and term.meaning.is_technical and term.start > 0) { return none }
  frame_key(name, name.stem[..term.start], [], scope)
}

fn Frame.add(edit self, meaning: Meaning) {
  @properties.add(meaning.property)
  if meaning.is_technical { @has_technical_word = true }
}

pub fn find_frames(pack: [Name], scope: Scope) -> Map<Text, Frame> {
  var frames = Map<Text, Frame>()
  for name in pack {
    terms = vocabulary.find_terms(name.stem)
    for term in terms {
      frames.get_or_insert(frame_key_around(name, term.start, term.end, scope), Frame {})
        .add(term.meaning)
      if plain_frame_key(name, term, terms, scope) is some(key) {
        frames.get_or_insert(key, Frame {}).add(term.meaning)
      }
    }

    for at, word in name.stem {
      if not word.is_letter() { continue }
      edit frame = frames.get_or_insert(frame_key_around(name, at, at + 1, scope), Frame {})
      match Letter.from_name(word.text) {
        some(letter) => { _ = frame.letters.add(letter) }
        none => frame.has_other_letter = true
      }
    }
  }

  frames
}
