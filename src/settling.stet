// Settles doubts by the artist's answers. The images are read without them first, since that shows
// which rows apply, and which would turn an image into its opposite.
import ./answers { Row }
import ./families
import ./meanings
import ./names { Answer, Name }
import ./packs { Reading, Readings }
import ./properties { Property, are_opposites }
import ./refusals
import ./sizes { Dimensions }

// What the rows say about the images, by path.
data Rulings {
  accepted: Map<Text, Answer> = Map(),
  refused: Set<Text> = Set(),
  skipped: Map<Text, Int> = Map(),
  used_lines: Set<Int> = Set(),
}

// `unanswered` is the property that the image has without answers.
fn Rulings.add(edit self, name: Name, rows: [Row], lacks_property: Bool, unanswered: Property?) {
  first = rows.find_where(row => row.applies_to(name, lacks_property)) else return
  @used_lines.add(rows[first].line)
  if rows[first].meaning is :skip { @skipped[name.path] = rows[first].line }

  // A skipped image informs its siblings with the answer that it would otherwise have taken.
  for row in rows[first..] {
    :property(property) = row.meaning else continue
    if not row.applies_to(name, lacks_property) { continue }
    answer = Answer { property, spelling: row.spelling }
    if refusals.is_refused(name, answer, row.words, unanswered) {
      @refused.add(name.path)
    } else {
      @accepted[name.path] = answer
    }

    return
  }
}

spec fn turns_none(readings: Readings, unanswered: Map<Text, Property>) -> Bool {
  every reading in readings.understood {
    if unanswered.get(reading.path) is some(property) {
      reading.is_set_aside() or not are_opposites(property, reading.property)
    }
  }
}

fn find_turned(readings: [Reading], unanswered: Map<Text, Property>) -> List<Text> {
  claim every reading in readings {
    if unanswered.get(reading.path) is some(property) {
      result.has(reading.path) or not are_opposites(property, reading.property)
    }
  }

  turned = readings.filter(reading => {
    unanswered.get(reading.path) is some(property) and are_opposites(property, reading.property)
  })

  turned.map(reading => reading.path)
}

pub fn read_all(
  paths: [Text],
  dimensions: Map<Text, Dimensions>,
  source_name: Str,
  rows: [Row],
) -> Readings {
  claim every path in paths { result.accounts_for(path) }
  claim every reading in result.understood { reading.is_as_read() }
  claim every reading in result.understood {
    reading.is_set_aside() or not result.skipped.has(reading.path)
  }

  claim if rows.is_empty() { result.skipped.is_empty() }

  // No answer files an image as the opposite of what it's read as without answers.
  claim rows.is_empty()
    or turns_none(result, packs.read_all(paths, dimensions, source_name).properties())

  if rows.is_empty() { return packs.read_all(paths, dimensions, source_name) }
  all_names = families.parse_all(paths, dimensions, source_name)
  plain = packs.read_names(all_names)
  unanswered = plain.properties()
  var rulings = Rulings {}
  for name in all_names {
    lacks_property = plain.doubts.get(name.path) is some(:no_property | :preview)
    rulings.add(name, rows, lacks_property, unanswered.get(name.path))
  }

  var readings = packs.read_all(paths, dimensions, source_name, rulings.accepted)

  // An answer informs its siblings, so it could also turn one of them.
  rulings.refused.extend(find_turned(readings.understood, unanswered))
  for name in all_names {
    if rulings.refused.has(name.path) and not meanings.says_preview(name) {
      readings.waiting.note(name, :opposite_answer)
    }
  }

  readings.set_aside(rulings.refused.keys(), :opposite_answer)
  prove turns_none(readings, unanswered)
  readings.skip(rulings.skipped)
  readings.unused_lines = rows.map(row => row.line).filter(line => not rulings.used_lines.has(line))
  readings
}
