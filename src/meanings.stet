// Works out which words of each name give its property. Of the terms that could, it takes the one
// that the name's siblings support best.
import ./doubts { Doubt }
import ./frames { Frame, find_frames, frame_key, frame_key_around, plain_frame_key }
import ./inversion
import ./lettering { Lettering }
import ./names { Name }
import ./opposites { conventions, finishes_from, properties_of }
import ./properties { Property, are_opposites }
import ./vocabulary { Term }
import ./words { Word }

// An image's property, and the words of its stem on either side of it.
pub data Described { name: Name, property: Property, before: List<Word>, after: List<Word> }

// Takes the words from start up to end for the image's property, and drops marked words after it.
pub fn Described.around(name: Name, property: Property, start: Size, end: Size) -> Described {
  after = words.unmarked(name.stem[end..])
  Described { name, property, before: name.stem[..start], after }
}

pub type Habits { frames: Map<Text, Frame>, lettering: Lettering }

// Takes the names of one pack.
pub fn Habits.learn(pack: [Name]) -> Habits {
  Habits { frames: find_frames(pack, :series), lettering: Lettering.learn(pack) }
}

fn Habits.has_several_maps(self, key: Str) -> Bool {
  frame = @frames.get(key) else return false
  frame.spells_several_maps() or frame.uses_letters()
}

// How good the case is that a term is the property, weakest first.
type Support = unbacked | by_itself | as_variant | by_siblings

// Whether `other` makes a term doubtful when no sibling backs it, as in Oak_Metal_Roughness.
fn clashes(term: Term, other: Term) -> Bool {
  is_part = term.start <= other.start and other.end <= term.end
  touches = other.start <= term.end and term.start <= other.end
  not is_part and (touches or are_opposites(term.meaning.property, other.meaning.property))
}

fn stands_alone(term: Term, terms: [Term]) -> Bool {
  term.meaning.is_technical and not terms.any(other => clashes(term, other))
}

fn Habits.support(self, name: Name, term: Term, terms: [Term]) -> Support {
  if @has_several_maps(frame_key_around(name, term.start, term.end)) { return :by_siblings }
  if plain_frame_key(name, term, terms) is some(key) and @has_several_maps(key) {
    return :as_variant
  }

  if stands_alone(term, terms) { :by_itself } else { :unbacked }
}

// Whether the term would have any support if no sibling used letters.
fn Habits.is_backed_by_words(self, name: Name, term: Term, terms: [Term]) -> Bool {
  if stands_alone(term, terms) { return true }
  keys = [some(frame_key_around(name, term.start, term.end)), plain_frame_key(name, term, terms)]
  keys.any(key => key is some(known) and @frames.get(known)?.spells_several_maps() == true)
}

// Whether siblings show the term to be part of a material's name, as Body_MTL_Color and
// Body_MTL_Normal do for the MTL of Body_MTL_Thickness.
fn Habits.is_in_material_name(self, name: Name, term: Term) -> Bool {
  if @has_several_maps(frame_key_around(name, term.start, term.end)) { return false }
  for end in term.end..name.stem.size {
    if @has_several_maps(frame_key_around(name, end, name.stem.size)) { return true }
  }

  for start in 1..=term.start {
    if @has_several_maps(frame_key_around(name, 0, start)) { return true }
  }

  false
}

// Returns the one term that has the best support, or none if no term has any.
fn Habits.best_term(self, name: Name, terms: [Term]) -> Term? {
  claim if succeeds and result is some(term) { terms.has(term) }

  ranks = terms.map(term => Int(@support(name, term, terms)))
  best = try ranks.max()
  if best == Int(Support.unbacked) { return none }
  if ranks.count(rank => rank == best) > 1 { fail Doubt.several_properties }
  terms[try ranks.find(best)]
}

// Whether the term would only beat a technical word on the strength of a letter. It may be one, as
// in Gear_N_Color, or a finish that only letters back, as Dial_Glossiness_N backs the Rough of
// Dial_Glossiness_Rough.
fn Habits.is_overruled(self, name: Name, term: Term, terms: [Term]) -> Bool {
  if name.stem[term.start..term.end] is [word] and word.is_letter() {
    return not vocabulary.technical_properties(name.stem).is_empty()
  }

  property = term.meaning.property
  property is :roughness | :glossiness
    and not @is_backed_by_words(name, term, terms)
    and vocabulary.technical_properties(name.stem).any(other => are_opposites(property, other))
}

pub fn is_normal(property: Property) -> Bool { property is :normal | :normal_gl | :normal_dx }

fn agree(first: Property, second: Property) -> Bool {
  first == second or (is_normal(first) and is_normal(second))
}

// Neither a folder nor a word after the property says that the image is the opposite.
pub spec fn Described.is_uncontradicted(self) -> Bool {
  (every folder in @name.folder_properties { not are_opposites(@property, folder) })
    and every word in @after { not vocabulary.contradicts(word.text, @property) }
}

fn describe_as(name: Name, said: Property, start: Size, end: Size, later: [Term]) -> Described {
  claim if succeeds { result.name == name and result.is_uncontradicted() }
  claim if succeeds {
    result.property == said or result.property is :normal_gl | :normal_dx
  }

  claim if succeeds {
    every at, word in name.stem {
      if start == end or at >= end { not vocabulary.contradicts(word.text, result.property) }
    }
  }

  is_inferred = name.answer is none
  if is_inferred and name.folder_properties.any(folder => not agree(folder, said)) {
    fail Doubt.several_properties
  }

  // A phrase that's run into one word, and wasn't taken for the property, has no term.
  run_together = name.stem.filter_map(word => if is_inferred {
    vocabulary.phrase_meaning(word.text)
  } else {
    none
  })

  finishes = finishes_from(name.stem, if start == end { 0 } else { end })  // All follow a folder.
  others =
    name.folder_properties + conventions(name) + run_together + properties_of(later) + finishes
  property = opposites.confirm(said, others, inversion.says_inverted(name))
  Described.around(name, property, start, end)
}

// An answer needs no support. Siblings only show whether the words before it are part of its term.
fn Habits.describe_answered(self, name: Name, answer: Property) -> Described {
  terms = vocabulary.find_terms(name.stem)
  best = name.answer_terms().max_by(term => (Int(@support(name, term, terms)), term.start))
    else return describe_as(name, answer, name.stem.size, name.stem.size, terms)
  describe_as(name, answer, best.start, best.end, terms.filter(term => term.start >= best.end))
}

pub fn says_preview(name: Name) -> Bool {
  (name.folders + [name.stem, name.replaced]).any(
    part => words.has_any(part, vocabulary.preview_words)
  )
}

pub fn Habits.describe(self, name: Name) -> Described {
  claim if succeeds { result.name == name and result.is_uncontradicted() }

  // Whatever its siblings, a name that ends in one finish never comes out as the other.
  claim if succeeds and name.stem.last() is some(word) {
    not vocabulary.contradicts(word.text, result.property)
  }

  if says_preview(name) { fail Doubt.preview }
  if name.answer is some(answer) { return @describe_answered(name, answer) }

  // A picture that's named after a material, such as Paint_Gloss beside Paint_Gloss_Normal.
  if name.folder_properties.is_empty() and @has_several_maps(frame_key(name, name.stem, [])) {
    fail Doubt.preview
  }

  terms = vocabulary.find_terms(name.stem) + @lettering.terms(name)
  if @best_term(name, terms) is some(term) {
    if @is_in_material_name(name, term) { fail Doubt.no_property }
    if @is_overruled(name, term, terms) { fail Doubt.several_properties }
    later = terms.filter(other => other.start >= term.end)
    return describe_as(name, term.meaning.property, term.start, term.end, later)
  }

  if name.folder_properties.first() is some(property) {
    if terms.any(term => term.meaning.is_technical) { fail Doubt.several_properties }
    return describe_as(name, property, name.stem.size, name.stem.size, terms)
  }

  if terms.is_empty() { fail Doubt.no_property }
  fail if terms.size == 1 { Doubt.unbacked_word } else { Doubt.several_properties }
}
