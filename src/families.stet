// Parses all the paths together, so that a material's images agree on an unusual resolution.
import ./names { Answer, Name, is_tile_word, parse }
import ./sizes { Dimensions }
import ./tags
import ./vocabulary
import ./words

// What the images of one material have in common: all but the property, the color space, the tile
// and a tag after a letter.
fn family(name: Name) -> Text {
  var rest = List<Text>()
  for part in name.parts() {
    terms = vocabulary.find_terms(part)
    for at, word in part {
      is_in_term =
        terms.any(term => term.start <= at < term.end) or vocabulary.begins_phrase(word.text)
      is_extra = tags.follows_letter(part, at) or word.is_in_color_space() or is_tile_word(word)
      if not (is_in_term or is_extra) { rest.push(word.text) }
    }
  }

  rest.join("-")
}

// 5K and 64x64 are only known for resolutions by an image's size. Once the list confirms that for
// one of a material's images it holds for the rest, or they'd be split off under another name.
pub fn parse_all(
  paths: [Text],
  dimensions: Map<Text, Dimensions>,
  source_name: Str,
  answers: Map<Text, Answer> = Map(),
) -> List<Name> {
  claim result.size == paths.size
  claim every at, name in result {
    name.path == paths[at] and name.size == dimensions.get(name.path)
  }

  var all = paths.map(path => parse(path, dimensions.get(path), source_name, answers.get(path)))
  if not all.any(name => name.parts().any(part => words.has_any(part, ["k", "x", "px"]))) {
    return all
  }

  var confirmed = Map<Text, Dimensions>()  // By the family of a name that still has those words.
  for name in all {
    size = name.size else continue
    unconfirmed = parse(name.path, none, source_name, answers.get(name.path))
    if unconfirmed.parts() == name.parts() { continue }
    confirmed[family(unconfirmed)] = size
  }

  if confirmed.is_empty() { return all }
  for edit name in all {
    size = confirmed.get(family(name)) else continue
    reread = parse(name.path, size, source_name, answers.get(name.path))
    if reread.stem != name.stem {
      if name.labels.has(:size(true)) { continue }
      name.labels.push(:size(false))
    }

    name = Name { ..reread, size: name.size, labels: name.labels }
  }

  all
}
