// Single letters, as in Rock_D and Rock_N.
import server/scenarios
import ./letter_samples { ColorWord, FinishWord, HeightWord, Image, Scheme, SpecularWord }
import ./packs
import ./runs { Setup }
import ./samples { Ending, Spelling, Stuff, landing, landings, read_properties, square }
import ./sizes { Dimensions }

test "letters are read by elimination" {
  expect read_properties("T_Rock_D T_Rock_N T_Rock_R T_Rock_M")
    == "color normal roughness metalness"
  expect read_properties("Rock_BC Rock_N Rock_D") == "color normal height"
  expect read_properties("Rock_N Rock_G Rock_S") == "normal glossiness specular"
  expect read_properties("Rock_N Rock_Spec Rock_S") == "normal specular glossiness"
}

test "a letter that the siblings don't settle stays unfiled" {
  expect read_properties("Rock_D Rock_N Rock_S") == "color normal ?ambiguous_letter"
  expect read_properties("Rock_A Rock_N Rock_D") == "?ambiguous_letter normal ?ambiguous_letter"
}

test "one material can settle a letter for the rest of its pack" {
  expect read_properties("Rock_N Rock_S Moss_N Moss_G Moss_S")
    == "normal specular normal glossiness specular"
  expect read_properties("Rock_N Rock_R Moss_N Moss_G Moss_R")
    == "normal roughness normal glossiness ?ambiguous_letter"
}

test "a series of letters isn't a material" {
  expect read_properties(each("Sky_N Sky_E Sky_W", "Leaf_C Leaf_D Leaf_E"))
    == "?no_property ?no_property ?no_property"
  expect read_properties("Bricks076C_Color Bricks076D_Color") == "color color"
}

fn expected_landing(image: Image, stuff: Stuff) -> Text {
  if image.is_clear { "{stuff.uniform} {image.truth.label()}" } else { "?ambiguous_letter" }
}

test "in every scheme, a letter is filed as what it means if that's clear, and otherwise not" {
  scheme = Scheme {
    color: each(ColorWord.all),
    finish: each(FinishWord.all),
    height: HeightWord.all.get(each(0..=3)),
    specular: SpecularWord.all.get(each(0..=3)),
  }

  expected =
    Map.of(scheme.images(), image => ("Pack/Oak_{image.word}.png", expected_landing(image, :oak)))
  expect landings(expected.keys()) == expected
}

test "letters mean the same whatever the materials, and wherever they stand" (
  scheme: Scheme,
  stuffs: Set<Stuff>,
  ending: Ending,
  uses_capitals: Bool,
  comes_first: Bool,
) {
  var expected = Map<Text, Text>()
  for stuff in stuffs {
    for image in scheme.images() {
      word = if uses_capitals { image.word.upper_ascii() } else { image.word }
      stem = if comes_first { "{word}_{stuff.written}" } else { "{stuff.written}_{word}" }

      // G_RoughMetal and R_Gloss_Paint have the opposite word after their property.
      clashes = comes_first and (stuff, image.truth) is (:metal, :glossiness) | (:paint, :roughness)
      expected["Pack/{stem}{ending.written}.png"] = if clashes and image.is_clear {
        "?several_properties"
      } else {
        expected_landing(image, stuff)
      }
    }
  }

  expect landings(expected.keys()) == expected
}

// Takes each material's words, and returns where the S of the first one lands.
fn landing_of_s(materials: [Str]) -> Text {
  var paths = List<Text>()
  for at, written in materials {
    paths += written.words().map(word => "Pack/{["Oak", "Elm", "Ash"][at]}_{word}.png")
  }

  landings(paths)["Pack/Oak_S.png"]
}

test landing_of_s {
  ["N S", "N S Specular"]            => "oak glossiness"
  ["N S", "N S R"]                   => "oak specular"
  ["N S", "N S R", "N S Specular"]   => "?ambiguous_letter"
  ["N S R Specular", "N S Specular"] => "?ambiguous_letter"
  ["N S G Specular", "N S R"]        => "?ambiguous_letter"
}

test "a letter stays unfiled if its usual meanings are spelled out beside it" {
  expect landing("Oak_{each("A", "C", "D")}", "Oak_N Oak_Albedo Oak_Height") == "?ambiguous_letter"
}

test "one numbered material's letters aren't read by another's" {
  expect landing("Rock01_D", "Rock01_N Rock02_C Rock02_N") == "rock01 color"
}

// Ways to tell two materials apart.
table Pair  | first: Str      | second: Str {
  words     | "Oak_<map>"     | "Elm_<map>"
  attached  | "Rock01_<map>"  | "Rock02_<map>"
  bare      | "Rock_2_<map>"  | "Rock_37_<map>"
  one_plain | "Rock_<map>"    | "Rock_001_<map>"
  folders   | "01/Rock_<map>" | "02/Rock_<map>"
  leading   | "<map>_Rock_01" | "<map>_Rock_02"
}

// Returns each image's property or doubt.
fn Pair.read(self, first: Scheme, second: Scheme, ending: Ending) -> List<Text> {
  paths: List<Text> = [(@first, first), (@second, second)].flat_map(((layout, scheme)) => {
    scheme.images().map(image => "Pack/{layout.replace("<map>", image.word)}{ending.written}.png")
  })

  landed = landings(paths)
  paths.map(path => landed[path].cut(' ').1 else landed[path])
}

test "letters are read the same whether materials differ by a word or by a number" (
  pair: Pair,
  first: Scheme,
  second: Scheme,
  ending: Ending,
) {
  expect pair.read(first, second, ending) == Pair.words.read(first, second, ending)
}

test "a material's letters hold in all its resolutions, tiles and color variants" {
  ending = each("_4", "_64", "_4096", ".1002", "_02")
  side = match ending {
    "_64" => 64
    "_4" | "_4096" => 4096
    else => 2048
  }

  var dimensions = Map<Text, Dimensions>()
  for word in ["C", "N"] { dimensions["P/Rock01_{word}.png"] = square(8) }

  dimensions["P/Rock01_D{ending}.png"] = square(side)
  readings = packs.read_all(dimensions.keys(), dimensions, "")
  expect readings.understood.map(image => image.property) == [:color, :normal, :height]
}

table Technical | written: Str            | uniform: Str {
  color         | "Base Color"            | "color"
  short         | "NRM"                   | "normal"
  roughness     | "Roughness"             | "roughness"
  glossiness    | "Glossiness"            | "glossiness"
  with_map      | "Gloss Map"             | "glossiness"
  phrase        | "Reflection Color"      | "color"
  finish        | "Reflection Glossiness" | "glossiness"
  unknown       | "Coat Smoothness"       | "glossiness"
  emission      | "Emissive"              | "emission"
}

// Names that have another word for a property, beside the map's letter.
const mixed_layouts: List<Text> = [
  "Dial_<word>_<map>", "Dial_<map>_<word>", "<word>_Dial_<map>", "<map>_Dial_<word>",
  "Dial/<word>_<map>",
]

test "a name with a technical word is filed as what that spells, or not at all" (
  scheme: Scheme,
  technical: Technical,
  spelling: Spelling,
  ending: Ending,
) {
  layout = each(mixed_layouts).replace("<word>", spelling.write(technical.written))
  used = scheme.images().map(image => image.word).filter(word => word.size == 1)
  paths: List<Text> = used.map(word => "Pack/{layout.replace("<map>", word)}{ending.written}.png")
  for _, landed in landings(paths) {
    expect landed.starts_with("?") or landed.ends_with(" {technical.uniform}")
  }
}

test "an everyday word doesn't keep a letter from being the property" {
  layout = each(mixed_layouts).replace("<word>", each("Metal", "Smooth", "Gloss", "Glow", "Spec"))
  paths: List<Text> = ["D", "N", "H"].map(word => "Pack/{layout.replace("<map>", word)}.png")
  landed = landings(paths)
  expect paths.map(path => landed[path].cut(' ').1 else "") == ["color", "normal", "height"]
}

table Finish | written: Str     | opposite: Str {
  glossiness | "Glossiness"     | "roughness"
  coated     | "coatglossiness" | "roughness"
  leading    | "GLOSSINESSDIAL" | "roughness"
  roughness  | "Roughness"      | "glossiness"
}

const neighbor_words: List<Text> = [
  "R", "G", "S", "D", "Rough", "Gloss", "Roughness", "Glossiness", "Specular", "Color",
]

// Replacing a letter by a word that means nothing shows whether a reading rests on it.
test "no letter, its own or a sibling's, gets an image filed as the opposite of a finish it names" {
  finish = each(Finish.all)
  layout = each(mixed_layouts + ["Dial_<word>_<map>_Wet"]).replace("<word>", finish.written)
  for first in neighbor_words {
    for second in neighbor_words {
      used = Set.of([first, second, "N"]).keys()
      paths: List<Text> = used.map(word => "Pack/{layout.replace("<map>", word)}.png")
      unlettered: List<Text> = used.map(word => {
        "Pack/{layout.replace("<map>", if word.size == 1 { "{word}xx" } else { word })}.png"
      })

      if landings(paths)[paths[0]].ends_with(" {finish.opposite}") {
        expect landings(unlettered)[unlettered[0]].ends_with(" {finish.opposite}")
      }
    }
  }
}

test "a letter doesn't beat a technical word, but does beat an everyday one" with scenarios {
  setup = Setup {
    images: [
      "W/Gear_D_Color.png", "W/Gear_N_Color.png", "W/Gear_R_Color.png", "W/Rusty_Metal_D.png",
      "W/Rusty_Metal_N.png", "W/Rusty_Metal_R.png",
    ],
  }

  setup.expect_preview(1, """
    w/rusty-metal/  complete
      rusty-metal_color_2k.png      <- W/Rusty_Metal_D.png
      rusty-metal_normal_2k.png     <- W/Rusty_Metal_N.png
      rusty-metal_roughness_2k.png  <- W/Rusty_Metal_R.png

    Unfiled
      W/Gear_D_Color.png: its name could mean more than one property
      W/Gear_N_Color.png: its name could mean more than one property
      W/Gear_R_Color.png: its name could mean more than one property

    Materials: 1 complete, 0 incomplete.
    Images: 3 to copy, 0 already filed, 3 unfiled.
    This is a preview. Add --copy to file them.

    """)
}

test "a letter doesn't turn glossiness into roughness" with scenarios {
  setup = Setup {
    images: [
      "W/Dial_Color.png", "W/Dial_Normal.png", "W/Dial_Glossiness_N.png", "W/Dial_Glossiness_R.png",
      "X/Emissive_Panel_D.png", "X/Emissive_Panel_N.png", "X/Emissive_Panel_R.png",
    ],
  }

  setup.expect_preview(1, """
    w/dial/  INCOMPLETE
      dial_color_2k.png   <- W/Dial_Color.png
      dial_normal_2k.png  <- W/Dial_Normal.png
      missing at 2k: roughness (or glossiness)

    Unfiled
      W/Dial_Glossiness_N.png: its name could mean more than one property
      W/Dial_Glossiness_R.png: its name could mean more than one property
      X/Emissive_Panel_D.png: its name could mean more than one property
      X/Emissive_Panel_N.png: its name could mean more than one property
      X/Emissive_Panel_R.png: its name could mean more than one property

    Materials: 0 complete, 1 incomplete.
    Images: 2 to copy, 0 already filed, 5 unfiled.
    This is a preview. Add --copy to file them.

    """)
}

test "an answer settles a name that has both a letter and a technical word" with scenarios {
  setup = Setup {
    images: [
      "W/Dial_Color.png", "W/Dial_Normal.png", "W/Dial_Glossiness_N.png", "W/Dial_Glossiness_R.png",
      "X/Emissive_Panel_D.png", "X/Emissive_Panel_N.png", "X/Emissive_Panel_R.png",
    ],
    answers: """
      W/*,Glossiness,glossiness
      X/*,D,color
      X/*,N,normal
      X/*,R,roughness
      """,
  }

  setup.expect_preview(1, """
    w/dial/  INCOMPLETE
      dial_color_2k.png   <- W/Dial_Color.png
      dial_normal_2k.png  <- W/Dial_Normal.png
      missing at 2k: roughness (or glossiness)

    w/dial-n/  INCOMPLETE
      dial-n_glossiness_2k.png  <- W/Dial_Glossiness_N.png
      missing at 2k: color, normal (or bump or height)

    w/dial-r/  INCOMPLETE
      dial-r_glossiness_2k.png  <- W/Dial_Glossiness_R.png
      missing at 2k: color, normal (or bump or height)

    x/emissive-panel/  complete
      emissive-panel_color_2k.png      <- X/Emissive_Panel_D.png
      emissive-panel_normal_2k.png     <- X/Emissive_Panel_N.png
      emissive-panel_roughness_2k.png  <- X/Emissive_Panel_R.png

    Materials: 1 complete, 3 incomplete.
    Images: 7 to copy, 0 already filed, 0 unfiled.
    This is a preview. Add --copy to file them.

    """)
}
