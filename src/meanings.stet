// Works out which words of each name give its property, by comparing it with its siblings.
//
// A frame is a name with a blank in it, such as rough_metal_*. A word is a property when siblings
// put other properties in the same blank. That tells the last word of Rough_Metal_Gloss from the
// first two, and works just as well for a seller who puts the property first.
import ./doubts { Doubt }
import ./inversion
import ./letters { Letter, Siblings }
import ./names { Name }
import ./opposites { conventions, finishes_from, properties_of }
import ./properties { Property, are_opposites }
import ./vocabulary { Meaning, Term }
import ./words { Word }

// An image's property, and the words of its stem on either side of it.
pub data Described { name: Name, property: Property, before: List<Word>, after: List<Word> }

// Takes the words from start up to end for the image's property. A color space after it is dropped.
pub fn Described.around(name: Name, property: Property, start: Size, end: Size) -> Described {
  after = words.without_color_spaces(name.stem[end..])
  Described { name, property, before: name.stem[..start], after }
}

// What the siblings put in one frame's blank.
data Frame {
  properties: Set<Property> = Set(),
  has_technical_word: Bool = false,
  letters: Set<Letter> = Set(),
  has_other_letter: Bool = false,
}

pub type Habits {
  frames: Map<Text, Frame>,
  letter_frames: Map<Text, Frame>,  // By material, and empty if the pack has no letters.
  letter_meanings: Map<Letter, Set<Property>>,
}

// Rock01_Color shows that the last word of Rock02_Gloss is its property. But a letter is read by
// what its own material lacks, and there Rock01 says nothing about Rock02.
pub type Scope = series | material

// Every such seller has an N. A letter that's no property's shows a series, such as Leaf_A to
// Leaf_Z or Sky_N, Sky_E, Sky_S and Sky_W.
fn Frame.uses_letters(self) -> Bool {
  @letters.has(:n) and @letters.size + @properties.size >= 2 and not @has_other_letter
}

fn Frame.siblings(self) -> Siblings { Siblings { letters: @letters, spelled: @properties } }

// Such a number is no tile, and seldom a resolution.
fn is_serial(word: Word) -> Bool {
  word.is_number() and (word.text.starts_with("0") or word.text.size <= 2)
}

// Numbers are left out, since they differ between tiles and between resolutions. So is a color
// space after the blank, which differs between properties.
pub fn frame_key(name: Name, before: [Word], after: [Word], scope: Scope = :series) -> Text {
  parts = name.folders + [copy before, words.without_color_spaces(after)]
  key = parts.map(part => words.glue(part.filter(word => not word.is_number()))).join("/")
  if scope is :series { return key }

  // The 2 of Rock_D_2 is a variant's, and that of D_Rock_2 is the material's.
  name_follows = before.is_empty() and after.first()?.is_number() == false
  named = parts[..if name_follows { parts.size } else { parts.size - 1 }]
  serials = named.flat_map(part => part.filter(is_serial))
  "{key}/{serials.map(word => word.text).join("-")}"
}

fn frame_key_around(name: Name, start: Size, end: Size, scope: Scope = :series) -> Text {
  frame_key(name, name.stem[..start], name.stem[end..], scope)
}

// Returns the frame that a term would fill without the words after it, if those look like a
// variant's. So Oak_COL_VAR2 and Oak_NRM back each other.
fn plain_frame_key(name: Name, term: Term, terms: [Term], scope: Scope = :series) -> Text? {
  is_last = terms.all(other => other.end <= term.end)
  if not (is_last and term.meaning.is_technical and term.start > 0) { return none }
  frame_key(name, name.stem[..term.start], [], scope)
}

fn Frame.add(edit self, meaning: Meaning) {
  @properties.add(meaning.property)
  if meaning.is_technical { @has_technical_word = true }
}

fn find_frames(pack: [Name], scope: Scope) -> Map<Text, Frame> {
  var frames = Map<Text, Frame>()
  for name in pack {
    terms = vocabulary.find_terms(name.stem)
    for term in terms {
      frames.get_or_insert(frame_key_around(name, term.start, term.end, scope), Frame {})
        .add(term.meaning)
      if plain_frame_key(name, term, terms, scope) is some(key) {
        frames.get_or_insert(key, Frame {}).add(term.meaning)
      }
    }

    for at, word in name.stem {
      if not word.is_letter() { continue }
      edit frame = frames.get_or_insert(frame_key_around(name, at, at + 1, scope), Frame {})
      match Letter.from_name(word.text) {
        some(letter) => { _ = frame.letters.add(letter) }
        none => frame.has_other_letter = true
      }
    }
  }

  frames
}

// Takes the names of one pack.
pub fn Habits.learn(pack: [Name]) -> Habits {
  has_letters = pack.any(name => name.stem.any(word => word.is_letter()))
  letter_frames = if has_letters { find_frames(pack, :material) } else { Map<Text, Frame>() }
  Habits {
    frames: find_frames(pack, :series),
    letter_meanings: settled_letters(letter_frames),
    letter_frames,
  }
}

// Returns what each letter means in the materials that settle it.
fn settled_letters(frames: Map<Text, Frame>) -> Map<Letter, Set<Property>> {
  var settled = Map<Letter, Set<Property>>()
  for _, frame in frames {
    if not frame.uses_letters() { continue }
    for letter in frame.letters {
      property = letters.meaning_among(letter, frame.siblings()) else continue
      settled.get_or_insert(letter, Set()).add(property)
    }
  }

  settled
}

fn Habits.letter_meaning(self, letter: Letter, siblings: Siblings) -> Property? {
  if letters.meaning_among(letter, siblings) is some(property) { return property }
  [usual] = (try @letter_meanings.get(letter)).keys() else return none
  if letters.leaves_room_for(usual, siblings) { usual } else { none }
}

// Returns a term for each letter that stands for a property.
fn Habits.letter_terms(self, name: Name) -> List<Term> {
  claim if succeeds {
    every term in result { term.agrees_with(name.stem) }
  }

  var terms = List<Term>()
  for at, word in name.stem {
    if not word.is_letter() { continue }
    letter = Letter.from_name(word.text) else continue
    key = frame_key_around(name, at, at + 1, :material)
    frame = @letter_frames.get(key) else panic("the name is from this pack")
    if not frame.uses_letters() { continue }
    property = @letter_meaning(letter, frame.siblings()) else fail Doubt.ambiguous_letter
    terms.push(Term { start: at, end: at + 1, meaning: Meaning { property, is_technical: false } })
  }

  terms
}

// Everyday words alone don't show a material, or Rough_Plaster and Smooth_Plaster would be one.
fn Habits.has_several_maps(self, key: Str, counts_letters: Bool = true) -> Bool {
  frame = @frames.get(key) else return false
  (counts_letters and frame.uses_letters())
    or (frame.has_technical_word and frame.properties.size >= 2)
}

// How good the case is that a term is the property, weakest first.
type Support = unbacked | by_itself | as_variant | by_siblings

// Whether `other` makes a term doubtful when no sibling backs it, as in Oak_Metal_Roughness.
fn clashes(term: Term, other: Term) -> Bool {
  is_part = term.start <= other.start and other.end <= term.end
  touches = other.start <= term.end and term.start <= other.end
  not is_part and (touches or are_opposites(term.meaning.property, other.meaning.property))
}

fn Habits.support(
  self,
  name: Name,
  term: Term,
  terms: [Term],
  counts_letters: Bool = true,
) -> Support {
  if @has_several_maps(frame_key_around(name, term.start, term.end), counts_letters) {
    return :by_siblings
  }

  if plain_frame_key(name, term, terms) is some(key) and @has_several_maps(key, counts_letters) {
    return :as_variant
  }

  stands_alone = term.meaning.is_technical and not terms.any(other => clashes(term, other))
  if stands_alone { :by_itself } else { :unbacked }
}

// Whether siblings show the term to be part of a material's name, as Body_MTL_Color and
// Body_MTL_Normal do for the MTL of Body_MTL_Thickness.
fn Habits.is_in_material_name(self, name: Name, term: Term) -> Bool {
  if @has_several_maps(frame_key_around(name, term.start, term.end)) { return false }
  for end in term.end..name.stem.size {
    if @has_several_maps(frame_key_around(name, end, name.stem.size)) { return true }
  }

  for start in 1..=term.start {
    if @has_several_maps(frame_key_around(name, 0, start)) { return true }
  }

  false
}

// Returns the one term that has the best support, or none if no term has any.
fn Habits.best_term(self, name: Name, terms: [Term]) -> Term? {
  claim if succeeds and result is some(term) { terms.has(term) }

  ranks = terms.map(term => Int(@support(name, term, terms)))
  best = try ranks.max()
  if best == Int(Support.unbacked) { return none }
  if ranks.count(rank => rank == best) > 1 { fail Doubt.several_properties }
  terms[try ranks.find(best)]
}

// Whether the term would only beat a technical word on the strength of a letter. It may be one, as
// in Gear_N_Color, or a finish that only letters back, as Dial_Glossiness_N backs the Rough of
// Dial_Glossiness_Rough.
fn Habits.is_overruled(self, name: Name, term: Term, terms: [Term]) -> Bool {
  if name.stem[term.start..term.end] is [word] and word.is_letter() {
    return not vocabulary.technical_properties(name.stem).is_empty()
  }

  property = term.meaning.property
  property is :roughness | :glossiness
    and @support(name, term, terms, counts_letters: false) is :unbacked
    and vocabulary.technical_properties(name.stem).any(other => are_opposites(property, other))
}

pub fn is_normal(property: Property) -> Bool { property is :normal | :normal_gl | :normal_dx }

fn agree(first: Property, second: Property) -> Bool {
  first == second or (is_normal(first) and is_normal(second))
}

// Neither a folder nor a word after the property says that the image is the opposite.
pub spec fn Described.is_uncontradicted(self) -> Bool {
  (every folder in @name.folder_properties { not are_opposites(@property, folder) })
    and every word in @after { not vocabulary.contradicts(word.text, @property) }
}

fn describe_as(name: Name, said: Property, start: Size, end: Size, later: [Term]) -> Described {
  claim if succeeds { result.name == name and result.is_uncontradicted() }
  claim if succeeds {
    result.property == said or result.property is :normal_gl | :normal_dx
  }

  claim if succeeds {
    every at, word in name.stem {
      if start == end or at >= end { not vocabulary.contradicts(word.text, result.property) }
    }
  }

  is_inferred = name.answer is none
  if is_inferred and name.folder_properties.any(folder => not agree(folder, said)) {
    fail Doubt.several_properties
  }

  // A phrase that's run into one word, and wasn't taken for the property, has no term.
  run_together = name.stem.filter_map(word => if is_inferred {
    vocabulary.phrase_meaning(word.text)
  } else {
    none
  })

  finishes = finishes_from(name.stem, if start == end { 0 } else { end })  // All follow a folder.
  others =
    name.folder_properties + conventions(name) + run_together + properties_of(later) + finishes
  property = opposites.confirm(said, others, inversion.says_inverted(name))
  Described.around(name, property, start, end)
}

// An answer needs no support. Siblings only show whether the words before it are part of its term.
fn Habits.describe_answered(self, name: Name, answer: Property) -> Described {
  terms = vocabulary.find_terms(name.stem)
  best = name.answer_terms().max_by(term => (Int(@support(name, term, terms)), term.start))
    else return describe_as(name, answer, name.stem.size, name.stem.size, terms)
  describe_as(name, answer, best.start, best.end, terms.filter(term => term.start >= best.end))
}

pub fn says_preview(name: Name) -> Bool {
  (name.folders + [name.stem, name.replaced]).any(
    part => words.has_any(part, vocabulary.preview_words)
  )
}

pub fn Habits.describe(self, name: Name) -> Described {
  claim if succeeds { result.name == name and result.is_uncontradicted() }

  // Whatever its siblings, a name that ends in one finish never comes out as the other.
  claim if succeeds and name.stem.last() is some(word) {
    not vocabulary.contradicts(word.text, result.property)
  }

  if says_preview(name) { fail Doubt.preview }
  if name.answer is some(answer) { return @describe_answered(name, answer) }

  // A picture that's named after a material, such as Paint_Gloss beside Paint_Gloss_Normal.
  if name.folder_properties.is_empty() and @has_several_maps(frame_key(name, name.stem, [])) {
    fail Doubt.preview
  }

  terms = vocabulary.find_terms(name.stem) + @letter_terms(name)
  if @best_term(name, terms) is some(term) {
    if @is_in_material_name(name, term) { fail Doubt.no_property }
    if @is_overruled(name, term, terms) { fail Doubt.several_properties }
    later = terms.filter(other => other.start >= term.end)
    return describe_as(name, term.meaning.property, term.start, term.end, later)
  }

  if name.folder_properties.first() is some(property) {
    if terms.any(term => term.meaning.is_technical) { fail Doubt.several_properties }
    return describe_as(name, property, name.stem.size, name.stem.size, terms)
  }

  if terms.is_empty() { fail Doubt.no_property }
  fail if terms.size == 1 { Doubt.unbacked_word } else { Doubt.several_properties }
}
