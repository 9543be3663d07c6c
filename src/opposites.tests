// Opposites are never swapped. A swap takes a rare mix of words, which generated names can miss, so
// these tests try every mix of theirs on every run.
import ./doubts { Doubt }
import ./packs
import ./properties
import ./samples { Spelling, landing, landings }

// Some ways to spell a property, and how its opposite is spelled and filed.
table Side      | spellings: Str                                    | opposite: Str          | uniform_opposite: Str {
  gloss         | "Glossiness,Gloss,Smoothness,Gloss Map,GLS"       | "Roughness"            | "roughness"
  gloss_phrase  | "Reflection Glossiness,Refl Gloss,Specular Gloss" | "Roughness"            | "roughness"
  packed_gloss  | "Specular Glossiness,Spec Gloss,Metal Smoothness" | "Roughness"            | "roughness"
  unknown_gloss | "Metallic Glossiness,Coat Glossiness Map"         | "Roughness"            | "roughness"
  rough         | "Roughness,Rough,Rough Map,RGH"                   | "Glossiness"           | "glossiness"
  rough_phrase  | "Reflection Roughness,Specular Roughness"         | "Glossiness"           | "glossiness"
  other_rough   | "Metallic Roughness,Refl Rough,Coat Roughness"    | "Glossiness"           | "glossiness"
  opacity       | "Opacity,Alpha,Opac Map"                          | "Transparency"         | "transparency"
  transparency  | "Transparency"                                    | "Opacity"              | "opacity"
  height        | "Height,Displacement,Disp16"                      | "DepthMap"             | "depth"
  depth         | "Depth,Depth Map"                                 | "Height"               | "height"
  open_gl       | "Normal GL,Nor GL,Normal Open GL"                 | "NormalDX"             | "normal-dx"
  direct_x      | "Normal DX,Nor DX,Normal Direct X"                | "normalgl"             | "normal-gl"
  metal_rough   | "Metallic Roughness"                              | "MetalSmoothness"      | "metallic-smoothness"
  metal_smooth  | "Metallic Smoothness"                             | "MetallicRoughnessMap" | "metallic-roughness"
}

const layouts: List<Text> = [
  "Oak_<map>",
  "Oak_<map>_2K.1001",
  "<map>_Oak",
  "<map>/Oak",
  "<opposite>/Oak_<map>",
  "<opposite>/<map>_Oak",
  "<opposite>/<map>/Oak",
  "<opposite>_<map>",
  "Oak_<opposite>_<map>",
  "<opposite>_Oak_<map>",
  "Metal_<map>",
  "N_<map>",
  "S_<map>",
  "<opposite>/N_<map>",
  "<opposite>/<map> Maps/Oak",
  "<opposite>/<map>textures/Oak",
  "<opposite>/<map>_Images_2K/Oak",
]

// Each of these takes the image's word's place in a sibling.
const sibling_words: List<Text> = ["", "Color", "Color Normal", "N D", "N R", "N G"]

// Returns the paths in this layout that are filed as their opposite.
fn swaps(side: Side, layout: Str) -> List<Text> {
  pattern = "Pack/{layout}.png".replace("<opposite>", side.opposite)
  var swapped = List<Text>()
  for written in side.spellings.split(',') {
    for spelling in Spelling.all {
      path = pattern.replace("<map>", spelling.write(written))
      for words in sibling_words {
        landed = landings([path] + words.words().map(word => pattern.replace("<map>", word)))
        if landed[path].ends_with(" {side.uniform_opposite}") { swapped.push_unique(path) }
      }
    }
  }

  swapped
}

test "no spelling of a property is filed as its opposite, whatever is around it" {
  expect swaps(each(Side.all), each(layouts)) == []
}

test landing {
  "Roughness/Oak_reflgloss"      => "?several_properties"
  "Oak_Glossiness_coatroughness" => "?several_properties"
  "Roughness/Gloss/Oak"          => "?several_properties"
  "Roughness/GLStextures/Oak"    => "?several_properties"
  "Height/Depth/Oak"             => "?several_properties"
  "Gloss/Roughness/Oak"          => "gloss-oak roughness"
  "Roughness/Paint_Gloss/Red"    => "paint-gloss-red roughness"
  "Glossiness/Scarborough"       => "scarborough glossiness"
  "Roughness/Oak_reflrough"      => "oak-reflrough roughness"
  "coatglossiness_Roughness"     => "coatglossiness roughness"
}

test "each spelling of a convention is kept, in a name or as a folder" {
  (written, uniform) =
    each(("GL", "gl"), ("OGL", "gl"), ("OpenGL", "gl"), ("DX", "dx"), ("DirectX", "dx"))
  stem = each("a_Normal_{written}", "{written}/a_Normal", "a_normal{written.lower_ascii()}")
  expect landing(stem) == "a normal-{uniform}"
}

test "an image that says it's inverted stays unfiled, unless it's a color" {
  word =
    each("Inv", "Invert", "Inverted", "Inverse", "Flip", "Flipped", "Reversed", "Negative", "Minus")
  for property in properties.Property.all {
    map = "{property.name.replace("_", "")}map"
    for stem in ["a_{map}_{word}", "a_{word}_{map}", "{word}/a_{map}"] {
      expect (landing(stem) == "?inverted") == (property != :color)
    }
  }
}

test "a glossiness map in a Roughness folder isn't filed as roughness" {
  expect landing("Roughness/Glossiness Maps/Oak") == "?several_properties"
  expect landing("Roughness/oak_invroughness") == "?inverted"
}

test "an image stays unfiled however its inverting word is joined to its property" {
  word = each("Inv", "Inverted", "Inverse", "Flipped", "Reversed", "One Minus")
  spelling = each(Spelling.all)
  for property in ["Roughness", "Glossiness", "Height", "Opacity", "Normal"] {
    for pattern in ["<inverted> <map>", "Oak <inverted> <map>", "<map> <inverted>"] {
      if word == "One Minus" and pattern == "<map> <inverted>" { continue }
      written = spelling.write(pattern.replace("<inverted>", word).replace("<map>", property))
      for stem in ["{property}/Oak_{written}", "{property}/{written}/Oak", "Oak_{written}"] {
        expect landing(stem).starts_with("?")
      }
    }
  }
}

test "a word that only contains an inverting one is an ordinary name" {
  word = each("inventory", "flipper", "terminus", "invar")
  expect landing("Roughness/{word}") == "{word} roughness"
}

// Returns the image's doubt, in a source of this name.
fn doubt_in(source_name: Str, stem: Str) -> Doubt? {
  packs.read_all(["{stem}.png"], Map(), source_name).doubts.values().first()
}

const plainly_inverting: List<Text> = ["Inv", "Invert", "Inverted", "Inverse"]
const like_sellers: List<Text> = ["Flip", "Flipped", "Reversed", "Negative", "Minus"]

test "below a property's folder, an image is as inverted at the top of the source as in a pack" {
  word = each(plainly_inverting + like_sellers)
  layout = each(
    "<map>/<inverted>/Oak",
    "<map>/Textures/2K/<inverted>/Oak",
    "2K/<map>/<inverted> Maps/Red/Oak",
    "<map>/1001/<inverted>/Oak",
    "<map>/<inverted><map>/Oak",
  )
  for property in ["Roughness", "Glossiness", "Normal", "Height", "Opacity", "Color"] {
    for spelling in Spelling.all {
      stem = spelling.write(layout.replace("<inverted>", word).replace("<map>", property))
      expect doubt_in("Cast", stem) == doubt_in("Downloads", "Cast/{stem}")
    }
  }
}

test "a pack's name makes its maps inverted, unless the word may be a seller's" {
  word = each(plainly_inverting + like_sellers)
  written = each("<inverted>", "<inverted> Roughness", "Roughness <inverted>", "Acme_<inverted>_2K")
    .replace("<inverted>", word)
  expected: Doubt? = if plainly_inverting.has(word) { :inverted } else { none }
  for pack in Spelling.all.map(spelling => spelling.write(written)) {
    expect doubt_in("", "{pack}/Oak_Roughness") == expected
    expect doubt_in("", "{pack}/Roughness/Oak") == expected
    expect doubt_in(pack, "Roughness/Oak") == expected
    expect doubt_in("", "{pack}/Oak_Color") is none
  }
}

expect doubt_in("", "Inventory/Oak_Roughness") is none
