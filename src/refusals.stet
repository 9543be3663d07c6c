// Refuses an answer that would file an image as the opposite of what its name says.
import ./names { Answer, Name }
import ./opposites { conventions, finishes_from, properties_of, with_convention }
import ./properties { Property, are_opposites }
import ./vocabulary
import ./words { Word }

// Every property that the words from `start` on give, or end a spelling of.
fn properties_from(stem: [Word], start: Size) -> List<Property> {
  properties_of(vocabulary.find_terms(stem).filter(term => term.end > start))
    + finishes_from(stem, start)
}

// Takes the name and its property as they're read without answers, and the answer's words as its
// row splits them.
pub fn is_refused(name: Name, answer: Answer, written: [Word], unanswered: Property?) -> Bool {
  spelling = answer.spelling else ""
  (start, end) = name.find_last(spelling, is_property: true) else (0, 0)  // All follow a folder.
  around = name.folder_properties + conventions(name) + properties_from(name.stem, end)
  var own = properties_from(name.stem[..end], start)
    + properties_from(written, 0)
    + properties_from(words.split(spelling), 0)
  if unanswered is some(property) { own.push(property) }
  around.any(other => are_opposites(answer.property, other))
    or own.any(other => are_opposites(with_convention(answer.property, around), other))
}
