// Notices that a name says its image is inverted, and so may mean the opposite of its property.
import ./names { Name }
import ./vocabulary
import ./words { Word }

const plainly_inverting: List<Text> = ["inv", "invert", "inverted", "inverse"]

const inverting_words: List<Text> =
  plainly_inverting + ["flip", "flipped", "reversed", "negative", "minus"]

// Finds both "inv" and the one in "invroughness", but not the one in "inventory".
fn is_inverting(word: Word, counted: [Text]) -> Bool {
  counted.any(inverting => {
    (before, some(after)) = word.text.cut_text(inverting) else return false
    beside = if after.is_empty() { before } else { after }
    beside.is_empty()
      or vocabulary.meaning_of(beside) is not none
      or vocabulary.begins_phrase(beside)
  })
}

// A pack is often named after its seller, who may well be called Flipped or Negative. But no
// seller's folder is inside a property's.
pub fn says_inverted(name: Name) -> Bool {
  in_pack = if name.is_pack_below_property { inverting_words } else { plainly_inverting }
  name.pack.any(word => is_inverting(word, in_pack))
    or (name.folders + [name.stem, name.replaced]).any(
      part => part.any(word => is_inverting(word, inverting_words))
    )
}
