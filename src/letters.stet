// Sellers who abbreviate to one letter, as in Rock_D, Rock_N and Rock_S. Most letters have several
// customary meanings, which are told apart by what the material's other images already cover.
import ./properties { Property, are_opposites }

pub type Letter = a | b | c | d | e | g | h | m | n | o | r | s

// The other images of a material: the letters and the spelled-out properties.
pub data Siblings { letters: Set<Letter>, spelled: Set<Property> }

fn Siblings.has_color(self) -> Bool { @spelled.has(:color) or @letters.has(:c) }
fn Siblings.has_height(self) -> Bool { @spelled.has(:height) or @letters.has(:h) }
fn Siblings.has_glossiness(self) -> Bool { @spelled.has(:glossiness) or @letters.has(:g) }
fn Siblings.has_roughness(self) -> Bool { @spelled.has(:roughness) or @letters.has(:r) }
fn Siblings.has_finish(self) -> Bool { @has_glossiness() or @has_roughness() }

// D is diffuse or displacement.
fn meaning_of_d(siblings: Siblings) -> Property? {
  if siblings.has_color() {
    return if siblings.has_height() { none } else { :height }
  }

  has_rival_color = siblings.letters.has(:a) or siblings.letters.has(:b)
  if siblings.has_height() or not has_rival_color { :color } else { none }
}

// S is specular or smoothness.
fn meaning_of_s(siblings: Siblings) -> Property? {
  if siblings.spelled.has(:specular) {
    return if siblings.has_finish() { none } else { :glossiness }
  }

  if siblings.has_finish() { :specular } else { none }
}

// Returns none if the siblings leave more than one meaning open.
pub fn meaning_among(letter: Letter, siblings: Siblings) -> Property? {
  claim if result == :roughness { letter == :r and not siblings.letters.has(:g) }
  claim if result == :glossiness { letter is :g | :s }

  match letter {
    :n => :normal
    :h => :height
    :e => :emission
    :g => :glossiness
    :d => meaning_of_d(siblings)
    :s => meaning_of_s(siblings)
    :c => if siblings.spelled.has(:color) { none } else { :color }  // or cavity
    :r => if siblings.has_glossiness() { none } else { :roughness }  // or reflection
    :m => if siblings.has_finish() { :metalness } else { none }  // or mask
    :a => if siblings.has_color() or siblings.letters.has(:d) { none } else { :color }  // or alpha
    :b | :o => none  // bump or base color, and opacity or occlusion
  }
}

// Whether a meaning that the pack's other materials give a letter still makes sense in this one.
pub fn leaves_room_for(property: Property, siblings: Siblings) -> Bool {
  taken =
    siblings.spelled.keys() + siblings.letters.filter_map(letter => meaning_among(letter, siblings))
  taken.all(other => other != property and not are_opposites(other, property))
}
