// The ways in which sellers spell each property.
import ./properties { Property }
import ./words { Word }

// These are seldom part of a material's name.
table technical_meaning(spelling: Str) -> Property? {
  "color" or "colour" or "col" or "clr" or "basecolor" or "basecolour" or "basecol" => :color
  "albedo" or "alb" or "diffuse" or "diff" or "dif" or "diffusecolor" => :color
  "roughness" or "rgh" or "specularroughness" => :roughness
  "glossiness" or "smoothness" or "gls"       => :glossiness
  "metalness" or "metallness" or "mtl"        => :metalness
  "specular" or "specularity" or "specularcolor" or "specularlevel" => :specular
  "reflection" or "reflectivity" or "refl"    => :specular
  "normal" or "normals" or "nrm" or "nrml" or "nor" or "norm" or "nrm16" or "normal16" => :normal
  "normalgl" or "norgl" or "normalogl" or "normalopengl" => :normal_gl
  "normaldx" or "nordx" or "normaldirectx"    => :normal_dx
  "bump16"                                    => :bump
  "height" or "hgt" or "displacement" or "displace" or "disp" or "disp16" or "height16" => :height
  "ao" or "occlusion" or "occ" or "ambientocclusion" or "mixedao" => :ao
  "cavity"                                    => :cavity
  "curvature"                                 => :curvature
  "opacity" or "opac"                         => :opacity
  "transparency"                              => :transparency
  "emission" or "emissive" or "emit" or "emissioncolor" or "emissivecolor" => :emission
  "translucency"                              => :translucency
  "transmission"                              => :transmission
  "subsurface" or "sss" or "subsurfacecolor"  => :subsurface
  "orm" or "occlusionroughnessmetallic" or "aoroughnessmetallic" => :orm
  "metallicsmoothness" or "metalsmoothness"   => :metallic_smoothness
  "specularglossiness" or "specularsmoothness" or "specgloss" => :specular_glossiness
  else                                        => none
}

// These also name materials, as in Rough_Metal and Robot_Arm, so they need siblings to back them.
table everyday_meaning(spelling: Str) -> Property? {
  "bc"                            => :color
  "rough"                         => :roughness
  "gloss" or "glossy" or "smooth" => :glossiness
  "metal" or "metallic" or "met"  => :metalness
  "spec"                          => :specular
  "bump"                          => :bump
  "depth"                         => :depth
  "alpha"                         => :opacity
  "glow"                          => :emission
  "mask"                          => :mask
  "arm"                           => :orm
  "rma"                           => :rma
  "mra"                           => :mra
  "metallicroughness"             => :metallic_roughness
  else                            => none
}

pub const preview_words: List<Text> = ["preview", "previews", "thumbnail", "thumbnails", "thumbs"]

pub data Meaning { property: Property, is_technical: Bool }

spec fn may_mean(spelling: [u8], property: Property) -> Bool {
  match property {
    :roughness =>
      spelling.ends_with("roughness") or spelling.ends_with("rough") or spelling == "rgh"
    :glossiness =>
      spelling.contains("gloss") or spelling.contains("gls") or spelling.contains("smooth")
    :opacity => spelling.contains("opac") or spelling.contains("alpha")
    :transparency => spelling.contains("transp")
    :height => spelling.contains("height") or spelling.contains("hgt") or spelling.contains("disp")
    :depth => spelling.contains("depth")
    :normal_gl => spelling.ends_with("gl")
    :normal_dx => spelling.ends_with("dx") or spelling.ends_with("directx")
    :metallic_roughness => spelling.ends_with("roughness") or spelling.ends_with("rough")
    :metallic_smoothness => spelling.ends_with("smoothness") or spelling.contains("gloss")
    else => true
  }
}

// Takes a spelling in lower case, with no separators.
pub fn meaning_of(spelling: Str) -> Meaning? {
  claim if result is some(meaning) {
    if spelling.contains("gloss") or spelling.contains("smooth") { meaning.property != :roughness }
  }

  claim if result is some(meaning) and spelling.contains("rough") {
    meaning.property != :glossiness
  }

  // A property that has an opposite is only read from a spelling that names it.
  claim if result is some(meaning) { may_mean(spelling.trim_suffix("map"), meaning.property) }

  bare = spelling.trim_suffix("map")
  if technical_meaning(bare) is some(property) { return Meaning { property, is_technical: true } }
  Meaning { property: try everyday_meaning(bare), is_technical: bare != spelling }
}

// The first word of a phrase such as Reflection Color. Each comes before its own shorter forms.
const qualifiers: List<Text> = ["reflection", "reflect", "refl", "specular", "spec"]

pub fn leading_qualifier(spelling: Str) -> Text? {
  qualifiers.first_where(qualifier => spelling.starts_with(qualifier))
}

// These are only properties in some packs, which src/phrases.stet decides.
pub fn phrase_meaning(spelling: Str) -> Property? {
  claim if spelling.contains("gloss") or spelling.contains("smooth") { result != :roughness }
  claim if spelling.contains("rough") { result != :glossiness }

  qualifier = try leading_qualifier(spelling)
  match spelling.trim_prefix(qualifier).trim_suffix("map") {
    "color" | "colour" | "col" => :specular
    "roughness" | "rough" => :roughness
    "glossiness" | "gloss" if qualifier.starts_with("refl") => :glossiness  // Spec Gloss is packed.
    else => none
  }
}

// Whether it's a whole phrase, or the first word of one.
pub fn begins_phrase(spelling: Str) -> Bool {
  leading_qualifier(spelling) == spelling or phrase_meaning(spelling) is not none
}

// The plainest words for each finish, for the claims.
pub spec fn says_glossiness(word: Str) -> Bool {
  word == "gloss"
    or word == "smooth"
    or word.ends_with("glossiness")
    or word.ends_with("smoothness")
}

pub spec fn says_roughness(word: Str) -> Bool { word == "rough" or word.ends_with("roughness") }

pub spec fn contradicts(word: Str, property: Property) -> Bool {
  (property == :roughness and says_glossiness(word))
    or (property == :glossiness and says_roughness(word))
}

const finish_words: List<Text> = [
  "glossiness", "smoothness", "roughness", "gloss", "smooth", "rough",
]

// Returns the finish that an unknown spelling ends in, such as coatglossiness. An everyday word
// only counts after a known one or in a phrase, so reflrough has a finish and scarborough has none.
pub fn final_finish(spelling: Str) -> Property? {
  claim if says_glossiness(spelling) { result == :glossiness }
  claim if says_roughness(spelling) { result == :roughness }

  bare = spelling.trim_suffix("map")
  ending = try finish_words.first_where(word => bare.ends_with(word))
  meaning = try meaning_of(ending)
  is_known = meaning.is_technical
    or bare == ending
    or meaning_of(bare.trim_suffix(ending)) is not none
    or phrase_meaning(bare) is not none
  if is_known { meaning.property } else { none }
}

// The words from start up to end, which may spell the image's property.
pub data Term { start: Size, end: Size, meaning: Meaning }

// The term is inside the stem, and doesn't end in its own opposite.
pub spec fn Term.agrees_with(self, stem: [Word]) -> Bool {
  @start < @end <= stem.size and not contradicts(stem[@end - 1].text, @meaning.property)
}

proof fn ending_shows(spelling: Str, word: Str) {
  require spelling.ends_with(word)
  claim if says_glossiness(word) { spelling.contains("gloss") or spelling.contains("smooth") }
  claim if says_roughness(word) { spelling.contains("rough") }
}

const max_term_words = 4  // As in Occlusion_Roughness_Metallic_Map.

// Returns every reading of the words, even those that overlap.
pub fn find_terms(stem: [Word]) -> List<Term> {
  claim every term in result { term.agrees_with(stem) }

  var terms = List<Term>()
  for start in 0..stem.size {
    for end in start + 1..=min(start + max_term_words, stem.size) {
      if stem[end - 1].is_in_color_space() { break }  // The Color of Non-Color is no property.

      // The 16 in DISP16 is a bit depth, but the one in Disp_16 may be anything.
      if stem[end - 1].is_number() and stem[end - 1].gap is not :attached { break }
      spelling = words.glue(stem[start..end])
      var meaning = meaning_of(spelling) else continue
      if stem[start].is_answer { meaning.is_technical = true }
      proof ending_shows(spelling, stem[end - 1].text)

      // "Normal_Map" is one term, and not "Normal" with a word after it.
      terms.retain(term => term.start != start or term.meaning.property != meaning.property)
      terms.push(Term { start, end, meaning })
    }
  }

  terms
}

// Returns the properties that the stem spells in technical words. A phrase or a finish counts even
// if it's run into one word that has no term, such as coatglossiness.
pub fn technical_properties(stem: [Word]) -> List<Property> {
  var meanings = find_terms(stem).map(term => term.meaning)
  for word in stem {
    meanings += finish_words.filter(finish => word.text.contains(finish)).filter_map(meaning_of)
  }

  meanings.filter(meaning => meaning.is_technical).map(meaning => meaning.property)
    + stem.filter_map(word => phrase_meaning(word.text))
}
