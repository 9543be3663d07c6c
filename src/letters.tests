// These tests invent a seller who abbreviates to single letters, so each letter's meaning is known.
import ./packs
import ./samples { Ending, Spelling, Stuff, landing, landings, pack_paths, square }
import ./sizes { Dimensions }

// What the seller calls each image. It's spelled out unless it's a letter.
type ColorWord = d | c | a | b | albedo
type FinishWord = r | g | s | roughness | glossiness
type HeightWord = h | d | height
type SpecularWord = s | r | specular

data Scheme { color: ColorWord, finish: FinishWord, height: HeightWord?, specular: SpecularWord? }

// `is_clear` says whether the material's other images rule out the word's other meanings.
data Image { word: Text, truth: Property, is_clear: Bool = true }

fn Scheme.images(self) -> List<Image> {
  var images: List<Image> = [
    Image { word: "n", truth: :normal },
    Image { word: "e", truth: :emission },
    Image { word: "o", truth: :ao, is_clear: false },
    Image { word: "m", truth: :metalness, is_clear: @finish != :s },
    Image {
      word: @color.name,
      truth: :color,
      is_clear: @color != :b and not (@color == :a and @height == :d),
    },
    Image {
      word: @finish.name,
      truth: if @finish is :r | :roughness { :roughness } else { :glossiness },
      is_clear: @finish != :s or @specular == :specular,
    },
  ]

  // No seller gives one letter two meanings.
  if @height is some(word) and word.name != @color.name {
    is_clear = word != :d or @color is :c | :albedo
    images.push(Image { word: word.name, truth: :height, is_clear })
  }

  if @specular is some(word) and word.name != @finish.name {
    // R is only known for reflection beside a plain glossiness map (see NOTES.md).
    if word != :r or @finish is :g | :glossiness {
      images.push(Image { word: word.name, truth: :specular, is_clear: word != :r })
    }
  }

  images
}

fn Image.landing(self, stuff: Stuff) -> Text {
  if @is_clear { "{stuff.uniform} {@truth.label()}" } else { "?ambiguous_letter" }
}

test "in every scheme, a letter is filed as what it means if that's clear, and otherwise not" {
  scheme = Scheme {
    color: each(ColorWord.all),
    finish: each(FinishWord.all),
    height: HeightWord.all.get(each(0..=3)),
    specular: SpecularWord.all.get(each(0..=3)),
  }

  expected = Map.of(scheme.images(), image => ("Pack/Oak_{image.word}.png", image.landing(:oak)))
  expect landings(expected.keys()) == expected
}

test "letters mean the same whatever the materials, and wherever they stand" (
  scheme: Scheme,
  stuffs: Set<Stuff>,
  ending: Ending,
  uses_capitals: Bool,
  comes_first: Bool,
) {
  var expected = Map<Text, Text>()
  for stuff in stuffs {
    for image in scheme.images() {
      word = if uses_capitals { image.word.upper_ascii() } else { image.word }
      stem = if comes_first { "{word}_{stuff.written}" } else { "{stuff.written}_{word}" }

      // G_RoughMetal and R_Gloss_Paint have the opposite word after their property.
      clashes = comes_first and (stuff, image.truth) is (:metal, :glossiness) | (:paint, :roughness)
      expected["Pack/{stem}{ending.written}.png"] = if clashes and image.is_clear {
        "?several_properties"
      } else {
        image.landing(stuff)
      }
    }
  }

  expect landings(expected.keys()) == expected
}

// Takes each material's words, and returns where the S of the first one lands.
fn landing_of_s(materials: [Str]) -> Text {
  var paths = List<Text>()
  for at, written in materials {
    paths += written.words().map(word => "Pack/{["Oak", "Elm", "Ash"][at]}_{word}.png")
  }

  landings(paths)["Pack/Oak_S.png"]
}

test landing_of_s {
  ["N S", "N S Specular"]            => "oak glossiness"
  ["N S", "N S R"]                   => "oak specular"
  ["N S", "N S R", "N S Specular"]   => "?ambiguous_letter"
  ["N S R Specular", "N S Specular"] => "?ambiguous_letter"
  ["N S G Specular", "N S R"]        => "?ambiguous_letter"
}

test "a letter stays unfiled if its usual meanings are spelled out beside it" {
  expect landing("Oak_{each("A", "C", "D")}", "Oak_N Oak_Albedo Oak_Height") == "?ambiguous_letter"
}

test "one numbered material's letters aren't read by another's" {
  expect landing("Rock01_D", "Rock01_N Rock02_C Rock02_N") == "rock01 color"
}

// Ways to tell two materials apart.
table Pair  | first: Str      | second: Str {
  words     | "Oak_<map>"     | "Elm_<map>"
  attached  | "Rock01_<map>"  | "Rock02_<map>"
  bare      | "Rock_2_<map>"  | "Rock_37_<map>"
  one_plain | "Rock_<map>"    | "Rock_001_<map>"
  folders   | "01/Rock_<map>" | "02/Rock_<map>"
  leading   | "<map>_Rock_01" | "<map>_Rock_02"
}

// Returns each image's property or doubt.
fn Pair.read(self, first: Scheme, second: Scheme, ending: Ending) -> List<Text> {
  paths: List<Text> = [(@first, first), (@second, second)].flat_map(((layout, scheme)) => {
    scheme.images().map(image => "Pack/{layout.replace("<map>", image.word)}{ending.written}.png")
  })

  landed = landings(paths)
  paths.map(path => landed[path].cut(' ').1 else landed[path])
}

test "letters are read the same whether materials differ by a word or by a number" (
  pair: Pair,
  first: Scheme,
  second: Scheme,
  ending: Ending,
) {
  expect pair.read(first, second, ending) == Pair.words.read(first, second, ending)
}

test "a material's letters hold in all its resolutions, tiles and color variants" {
  ending = each("_4", "_64", "_4096", ".1002", "_02")
  side = match ending {
    "_64" => 64
    "_4" | "_4096" => 4096
    else => 2048
  }

  var dimensions = Map<Text, Dimensions>()
  for word in ["C", "N"] { dimensions["P/Rock01_{word}.png"] = square(8) }

  dimensions["P/Rock01_D{ending}.png"] = square(side)
  readings = packs.read_all(dimensions.keys(), dimensions, "")
  expect readings.understood.map(image => image.property) == [:color, :normal, :height]
}

table Technical | written: Str            | uniform: Str {
  color         | "Base Color"            | "color"
  short         | "NRM"                   | "normal"
  roughness     | "Roughness"             | "roughness"
  glossiness    | "Glossiness"            | "glossiness"
  with_map      | "Gloss Map"             | "glossiness"
  phrase        | "Reflection Color"      | "color"
  finish        | "Reflection Glossiness" | "glossiness"
  unknown       | "Coat Smoothness"       | "glossiness"
  emission      | "Emissive"              | "emission"
}

// Names that have another word for a property, beside the map's letter.
const mixed_layouts: List<Text> = [
  "Dial_<word>_<map>", "Dial_<map>_<word>", "<word>_Dial_<map>", "<map>_Dial_<word>",
  "Dial/<word>_<map>",
]

test "a name with a technical word is filed as what that spells, or not at all" (
  scheme: Scheme,
  technical: Technical,
  spelling: Spelling,
  ending: Ending,
) {
  layout = each(mixed_layouts).replace("<word>", spelling.write(technical.written))
  used = scheme.images().map(image => image.word).filter(word => word.size == 1)
  paths: List<Text> = used.map(word => "Pack/{layout.replace("<map>", word)}{ending.written}.png")
  for _, landed in landings(paths) {
    expect landed.starts_with("?") or landed.ends_with(" {technical.uniform}")
  }
}

test "an everyday word doesn't keep a letter from being the property" {
  layout = each(mixed_layouts).replace("<word>", each("Metal", "Smooth", "Gloss", "Glow", "Spec"))
  paths: List<Text> = ["D", "N", "H"].map(word => "Pack/{layout.replace("<map>", word)}.png")
  landed = landings(paths)
  expect paths.map(path => landed[path].cut(' ').1 else "") == ["color", "normal", "height"]
}

table Finish | written: Str     | opposite: Str {
  glossiness | "Glossiness"     | "roughness"
  coated     | "coatglossiness" | "roughness"
  leading    | "GLOSSINESSDIAL" | "roughness"
  roughness  | "Roughness"      | "glossiness"
}

const neighbor_words: List<Text> = [
  "R", "G", "S", "D", "Rough", "Gloss", "Roughness", "Glossiness", "Specular", "Color",
]

// Replacing a letter by a word that means nothing shows whether a reading rests on it.
test "no letter, its own or a sibling's, gets an image filed as the opposite of a finish it names" {
  finish = each(Finish.all)
  layout = each(mixed_layouts + ["Dial_<word>_<map>_Wet"]).replace("<word>", finish.written)
  for first in neighbor_words {
    for second in neighbor_words {
      used = Set.of([first, second, "N"]).keys()
      paths: List<Text> = used.map(word => "Pack/{layout.replace("<map>", word)}.png")
      unlettered: List<Text> = used.map(word => {
        "Pack/{layout.replace("<map>", if word.size == 1 { "{word}xx" } else { word })}.png"
      })

      if landings(paths)[paths[0]].ends_with(" {finish.opposite}") {
        expect landings(unlettered)[unlettered[0]].ends_with(" {finish.opposite}")
      }
    }
  }
}

table Tag | written: Str {
  bare    | ""
  raw     | "_Raw"
  linear  | "_Linear"
  both    | "_linear-RAW"
}

const tagged_layouts: List<Text> = [
  "Rock_<map><tag>", "T_Rock01_<map><tag>_2K", "Rock/<map><tag>", "<map>_Rock<tag>",
  "<map>_Rock<tag>.<tile>", "<map>_Metal_Plate<tag>_2048_Non-Color", "Rock_<map><tag>_Wet",
  "Rock_<map>_Wet<tag>", "Rock_<map><tag>_Metal", "Rock_<map><tag>_<tile>",
  "Rock_<map>.<tile><tag>", "Rock_<map>_2048<tag>",
]

// One more image, with an everyday word, a term of two words or a letter that's no property's.
type ExtraWord = n | gloss | rough | metal | base_color | w

test "Raw or Linear changes nothing in a material with letters, whichever images have it" (
  scheme: Scheme,
  extra: ExtraWord,
  tags: [Tag; 9],
) {
  layout = each(tagged_layouts)
  used = Set.of(scheme.images().map(image => image.word) + [extra.name]).keys()
  var plain_paths = Map<Text, Text>()
  for at, word in used {
    path = "Pack/{layout.replace("<map>", word).replace("<tile>", "{1011 + at % 2}")}.png"

    // Where W stops letters counting, any word between Roughness and Metal keeps them from
    // clashing.
    separates_terms = extra is :w and word.size > 1 and layout.ends_with("<tag>_Metal")
    plain_paths[path.replace("<tag>", if separates_terms { "" } else { tags[at].written })] =
      path.replace("<tag>", "")
  }

  landed = landings(plain_paths.keys())
  expected = landings(plain_paths.values())
  for path, plain_path in plain_paths { expect landed[path] == expected[plain_path] }
}

test "Raw doesn't hide that a letter's name is a preview's, or has the wrong resolution" {
  tag = each(Tag.all).written
  expect landing("Rock_D{tag}", "Rock_N Rock_D_Color Rock_D_Normal") == "?preview"

  var dimensions = Map<Text, Dimensions>()
  for word in ["D", "N"] {
    dimensions["P/Rock_{word}_5K.1001.png"] = square(5120)
    dimensions["P/Rock_{word}_5K{tag}.1002.png"] = square(64)
  }

  expect packs.read_all(dimensions.keys(), dimensions, "").doubts.values()
    == [:wrong_size, :wrong_size]
}

test "Raw stays in a name where it's one of the material's words" {
  expect landings(pack_paths("D_Raw_Tin N_Raw_Tin C_Tin N_Tin")).values()
    == ["raw-tin color", "raw-tin normal", "tin color", "tin normal"]
  expect landings(pack_paths("D_Tin_Raw_01 N_Tin_Raw_01")).values()
    == ["tin-raw-01 color", "tin-raw-01 normal"]
  expect landings(pack_paths("T_Raw_Tin_D T_Raw_Tin_N")).values()
    == ["t-raw-tin color", "t-raw-tin normal"]
  expect landings(pack_paths("Wall_N_Raw_Color Color/Type_A_Raw")).values()
    == ["wall-n-raw color", "type-a-raw color"]
}
