// Opposites are never swapped. A swap takes a rare mix of words, which generated names can miss, so
// the first test tries every mix of its words on every run. phrases.tests and letters.tests do the
// same for theirs, and refusals.tests covers answers.
import ./samples { Spelling, landing, landings, read_properties }

// Some ways to spell a property, and how its opposite is spelled and filed.
table Side      | spellings: Str                                    | opposite: Str          | uniform_opposite: Str {
  gloss         | "Glossiness,Gloss,Smoothness,Gloss Map,GLS"       | "Roughness"            | "roughness"
  gloss_phrase  | "Reflection Glossiness,Refl Gloss,Specular Gloss" | "Roughness"            | "roughness"
  packed_gloss  | "Specular Glossiness,Spec Gloss,Metal Smoothness" | "Roughness"            | "roughness"
  unknown_gloss | "Metallic Glossiness,Coat Glossiness Map"         | "Roughness"            | "roughness"
  rough         | "Roughness,Rough,Rough Map,RGH"                   | "Glossiness"           | "glossiness"
  rough_phrase  | "Reflection Roughness,Specular Roughness"         | "Glossiness"           | "glossiness"
  other_rough   | "Metallic Roughness,Refl Rough,Coat Roughness"    | "Glossiness"           | "glossiness"
  opacity       | "Opacity,Alpha,Opac Map"                          | "Transparency"         | "transparency"
  transparency  | "Transparency"                                    | "Opacity"              | "opacity"
  height        | "Height,Displacement,Disp16"                      | "DepthMap"             | "depth"
  depth         | "Depth,Depth Map"                                 | "Height"               | "height"
  open_gl       | "Normal GL,Nor GL,Normal Open GL"                 | "NormalDX"             | "normal-dx"
  direct_x      | "Normal DX,Nor DX,Normal Direct X"                | "normalgl"             | "normal-gl"
  metal_rough   | "Metallic Roughness"                              | "MetalSmoothness"      | "metallic-smoothness"
  metal_smooth  | "Metallic Smoothness"                             | "MetallicRoughnessMap" | "metallic-roughness"
}

const layouts: List<Text> = [
  "Oak_<map>",
  "Oak_<map>_2K.1001",
  "<map>_Oak",
  "<map>/Oak",
  "<opposite>/Oak_<map>",
  "<opposite>/<map>_Oak",
  "<opposite>/<map>/Oak",
  "<opposite>_<map>",
  "Oak_<opposite>_<map>",
  "<opposite>_Oak_<map>",
  "Metal_<map>",
  "N_<map>",
  "S_<map>",
  "<opposite>/N_<map>",
  "<opposite>/<map> Maps/Oak",
  "<opposite>/<map>textures/Oak",
  "<opposite>/<map>_Images_2K/Oak",
]

// Each of these takes the image's word's place in a sibling.
const sibling_words: List<Text> = ["", "Color", "Color Normal", "N D", "N R", "N G"]

// Returns the paths in this layout that are filed as their opposite.
fn swaps(side: Side, layout: Str) -> List<Text> {
  pattern = "Pack/{layout}.png".replace("<opposite>", side.opposite)
  var swapped = List<Text>()
  for written in side.spellings.split(',') {
    for spelling in Spelling.all {
      path = pattern.replace("<map>", spelling.write(written))
      for words in sibling_words {
        landed = landings([path] + words.words().map(word => pattern.replace("<map>", word)))
        if landed[path].ends_with(" {side.uniform_opposite}") { swapped.push_unique(path) }
      }
    }
  }

  swapped
}

test "no spelling of a property is filed as its opposite, whatever is around it" {
  expect swaps(each(Side.all), each(layouts)) == []
}

test landing {
  "Roughness/Oak_reflgloss"      => "?several_properties"
  "Oak_Glossiness_coatroughness" => "?several_properties"
  "Roughness/Gloss/Oak"          => "?several_properties"
  "Roughness/GLStextures/Oak"    => "?several_properties"
  "Height/Depth/Oak"             => "?several_properties"
  "Gloss/Roughness/Oak"          => "gloss-oak roughness"
  "Roughness/Paint_Gloss/Red"    => "paint-gloss-red roughness"
  "Glossiness/Scarborough"       => "scarborough glossiness"
  "Roughness/Oak_reflrough"      => "oak-reflrough roughness"
  "coatglossiness_Roughness"     => "coatglossiness roughness"
}

test "each spelling of a convention is kept, in a name or as a folder" {
  (written, uniform) =
    each(("GL", "gl"), ("OGL", "gl"), ("OpenGL", "gl"), ("DX", "dx"), ("DirectX", "dx"))
  stem = each("a_Normal_{written}", "{written}/a_Normal", "a_normal{written.lower_ascii()}")
  expect landing(stem) == "a normal-{uniform}"
}

test "a glossiness map in a Roughness folder isn't filed as roughness" {
  expect landing("Roughness/Glossiness Maps/Oak") == "?several_properties"
  expect landing("Roughness/oak_invroughness") == "?inverted"
}

test "an image that may be its own opposite stays unfiled" {
  expect read_properties("a_color a_roughness_inverted a_InvGloss")
    == "color ?inverted ?unbacked_word"
  expect read_properties("a_color a_roughness_gloss") == "color ?several_properties"
  expect read_properties("Roughness/a_gloss Roughness/a_glossiness")
    == "?several_properties ?several_properties"
}

table Tricky | word: Str {
  oak        | "Oak"
  rough      | "Rough"
  roughness  | "Roughness"
  gloss      | "Gloss"
  glossiness | "Glossiness"
  smooth     | "Smooth"
  normal     | "Normal"
  n          | "N"
  r          | "R"
  g          | "G"
  metal      | "Metal"
}

test "whatever its siblings, a name that ends in one of the pair isn't given the other" (
  stems: List<(Tricky, Tricky, Tricky)>,
) {
  answers = read_properties(stems.map(((a, b, c)) => "{a.word}_{b.word}_{c.word}").join(" "))
  for at, answer in answers.words().list() {
    if stems[at].2 is :rough | :roughness { expect answer != "glossiness" }
    if stems[at].2 is :gloss | :glossiness | :smooth { expect answer != "roughness" }
  }
}

test "a packed image that's spelled as one word isn't filed as the opposite of what it holds" {
  expect read_properties("Roughness_specularglossiness Color_Specular_Glossiness")
    == "?several_properties color"
  expect read_properties("Roughness_metalsmoothness Color_metalsmoothness")
    == "?several_properties color"
  expect read_properties("Glossiness/oak_metallicroughness") == "?several_properties"
}
