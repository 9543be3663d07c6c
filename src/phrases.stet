// Two words that mean something else together, and have to be read before a pack's scheme is
// learned.
//
// Reflection Color is one property in Oak_Reflection_Color, but Water_Reflection_Color may be the
// color of a material called Water_Reflection. The pack's normal maps show which materials exist.
// And Color ID is no property at all, but the flat colors by which an artist selects parts.
import ./meanings { Described }
import ./names { Name }
import ./naming
import ./numbers { Numbering, Stripped }
import ./tags
import ./vocabulary
import ./words { Word }

// An image as it would be if the phrase were its property, and the phrase's first word.
data Phrase { image: Described, qualifier: Word }

const max_phrase_words = 3  // As in Reflection_Color_Map.

fn find_phrase(name: Name) -> Phrase? {
  for start, word in reverse name.stem {
    qualifier = vocabulary.leading_qualifier(word.text) else continue
    for end in reverse start + 1..=min(start + max_phrase_words, name.stem.size) {
      property = vocabulary.phrase_meaning(words.glue(name.stem[start..end])) else continue

      // An answer can only be part of a phrase that means the same.
      is_answer = name.answer == property and name.stem[start..end].any(part => part.is_answer)
      if name.answer is not none and not is_answer { continue }

      // In Oak_Reflection_Color_Normal it's all part of the name.
      later = vocabulary.find_terms(name.stem[end..])
      if later.any(term => term.meaning.is_technical) { return none }
      image = Described.around(name, property, start, end)
      return Phrase { image, qualifier: Word { ..word, text: qualifier, is_answer } }
    }
  }

  none
}

// Reads a name by itself, since its siblings may not back it until their phrases are read. That's
// enough to find the normal maps, even those that will stay unfiled, and to judge numbers by.
fn sketch(name: Name) -> Described? {
  if meanings.says_preview(name) { return none }
  if name.answer is some(answer) {
    term = name.answer_terms().first()
      else return Described.around(name, answer, name.stem.size, name.stem.size)
    return Described.around(name, answer, term.start, term.end)
  }

  terms = vocabulary.find_terms(name.stem).filter(term => term.meaning.is_technical)
  last = terms.max_by(term => (term.end, -term.start))
  last_n = name.stem.find_last_where(word => word.text == "n" and word.is_letter())
  if last_n is some(at) and at >= (last?.end else 0) {
    return Described.around(name, :normal, at, at + 1)
  }

  if last is some(term) {
    return Described.around(name, term.meaning.property, term.start, term.end)
  }

  Described.around(name, try name.folder_properties.first(), name.stem.size, name.stem.size)
}

// The name of an image's material, and that of the material that it's a variant of.
fn owners(image: Described, stripped: Stripped) -> [Text; 2] {
  pack = words.hyphenate(image.name.pack)
  [naming.material_name(pack, stripped), naming.base_name(pack, stripped)]
}

fn materials_with_normals(images: [Described], numbering: Numbering) -> Set<Text> {
  var materials = Set<Text>()
  for image in images {
    if not meanings.is_normal(image.property) { continue }
    stripped = numbering.strip(image, :names) catch _ { continue }
    [material, base] = owners(image, stripped)
    materials.add(material)

    // Where the property comes first, the words after it are a name and not a variant.
    if not image.before.is_empty() { materials.add(base) }
  }

  materials
}

// Takes the names of one pack, and puts a plain word, such as "specular", in place of each phrase
// that's a property. That's where the shorter name has a normal map, and the longer one has none.
pub fn respell(edit pack: [Name]) {
  claim every at, name in pack { name == Name { ..(old pack)[at], stem: name.stem } }

  var phrases = Map<Int, Phrase>()
  for at, name in pack {
    if find_phrase(name) is some(phrase) { phrases[at] = phrase }
  }

  if phrases.is_empty() { return }
  sketches = pack.filter_map(sketch)
  numbering = Numbering.learn(sketches + phrases.map((_, phrase) => phrase.image))
  with_normals = materials_with_normals(sketches, numbering)
  for at, phrase in phrases {
    Phrase { image, qualifier } = phrase
    shorter = numbering.strip(image, :names) catch _ { continue }
    longer = Stripped { ..shorter, before: shorter.before + [qualifier] }
    if owners(image, longer).any(name => with_normals.has(name)) { continue }
    if not owners(image, shorter).any(name => with_normals.has(name)) { continue }
    pack[at].stem = image.before + [Word { ..qualifier, text: image.property.name }] + image.after
  }
}

// Takes a spelling such as "basecolorid" or "colid".
fn is_color_id(spelling: Str) -> Bool {
  color = spelling.trim_suffix("map").strip_suffix("id") else return false
  if vocabulary.meaning_of(color)?.property == :color { return true }
  if vocabulary.phrase_meaning(color) == :specular { return true }
  (color.ends_with("color") or color.ends_with("colour"))
    and vocabulary.meaning_of(color) is not none
}

// If the name ends in Color ID apart from some numbers, returns it with just those after the color.
fn find_color_id(name: Name) -> Described? {
  if not name.replaced.is_empty() { return none }
  if not name.stem.any(word => word.text.trim_suffix("map").ends_with("id")) { return none }
  for start in reverse 0..name.stem.size {
    rest = words.unmarked(name.stem[start..])
    said = rest.filter(word => not word.is_number() and not tags.is_tag_or_filler(word))
    if not is_color_id(words.glue(said)) { continue }
    after = rest.filter(word => word.is_number())
    return Described { name, property: :color, before: name.stem[..start], after }
  }

  none
}

// Takes the names of one pack, and returns the paths of its ID maps.
pub fn find_id_maps(pack: [Name]) -> Set<Text> {
  candidates = pack.filter_map(find_color_id)
  if candidates.is_empty() { return Set() }
  numbering = Numbering.learn(pack.filter_map(sketch) + candidates)

  // Only a number that's known for a variant's, and not a resolution or a tile, ends the name.
  id_maps =
    candidates.filter(image => numbering.strip(image, :names).after.is_empty() catch _ { true })
  Set.of(id_maps.map(image => image.name.path))
}
