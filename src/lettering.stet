// Reads the single letters in a pack's names: first by each material's other images, and then by
// what the letter means in the rest of the pack.
import ./doubts { Doubt }
import ./frames { Frame, find_frames, frame_key_around }
import ./letters { Letter, Siblings }
import ./names { Name }
import ./properties { Property }
import ./vocabulary { Meaning, Term }

pub type Lettering {
  frames: Map<Text, Frame> = Map(),                    // by material
  clear_meanings: Map<Letter, Set<Property>> = Map(),  // in the materials that leave no doubt
}

fn siblings_in(frame: Frame) -> Siblings {
  Siblings { letters: frame.letters, spelled: frame.properties }
}

// Takes the names of one pack.
pub fn Lettering.learn(pack: [Name]) -> Lettering {
  if not pack.any(name => name.stem.any(word => word.is_letter())) { return Lettering {} }

  by_material = find_frames(pack, :material)
  var clear_meanings = Map<Letter, Set<Property>>()
  for _, frame in by_material {
    if not frame.uses_letters() { continue }
    for letter in frame.letters {
      property = letters.meaning_among(letter, siblings_in(frame)) else continue
      clear_meanings.get_or_insert(letter, Set()).add(property)
    }
  }

  Lettering { frames: by_material, clear_meanings }
}

fn Lettering.meaning(self, letter: Letter, siblings: Siblings) -> Property? {
  if letters.meaning_among(letter, siblings) is some(property) { return property }
  [usual] = (try @clear_meanings.get(letter)).keys() else return none
  if letters.leaves_room_for(usual, siblings) { usual } else { none }
}

// Returns a term for each letter that stands for a property.
pub fn Lettering.terms(self, name: Name) -> List<Term> {
  claim if succeeds {
    every term in result { term.agrees_with(name.stem) }
  }

  var terms = List<Term>()
  for at, word in name.stem {
    if not word.is_letter() { continue }
    letter = Letter.from_name(word.text) else continue
    key = frame_key_around(name, at, at + 1, :material)
    frame = @frames.get(key) else panic("the name is from this pack")
    if not frame.uses_letters() { continue }
    property = @meaning(letter, siblings_in(frame)) else fail Doubt.ambiguous_letter
    terms.push(Term { start: at, end: at + 1, meaning: Meaning { property, is_technical: false } })
  }

  terms
}
