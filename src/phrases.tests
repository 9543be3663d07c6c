import server/scenarios
import ./packs
import ./runs { Setup }
import ./samples {
  Ending, JumbleWord, Kind, Spelling, Stuff, jumble_words, landing, landings, pack_path, square,
}

// The five phrases, with each way to write their two words.
table Sheen            | firsts: Str               | seconds: Str       | uniform: Str {
  reflection_color     | "Reflection Reflect Refl" | "Color Colour Col" | "specular"
  specular_color       | "Specular Spec"           | "Color Colour Col" | "specular"
  reflection_roughness | "Reflection Reflect Refl" | "Roughness Rough"  | "roughness"
  specular_roughness   | "Specular Spec"           | "Roughness Rough"  | "roughness"
  reflection_gloss     | "Reflection Reflect Refl" | "Glossiness Gloss" | "glossiness"
}

data Wording { first: Text, second: Text, uniform: Text }

fn wordings() -> List<Wording> {
  var all = List<Wording>()
  for sheen in Sheen.all {
    for first in sheen.firsts.words() {
      all += sheen.seconds.words().map(second => Wording { first, second, uniform: sheen.uniform })
    }
  }

  all
}

fn Wording.write(self, spelling: Spelling) -> Text { spelling.write("{@first} {@second}") }

test "each wording of a phrase is a property of the shorter name, if that has the normal map" {
  wording = each(wordings())
  phrase = wording.write(each(Spelling.all))
  for stuff in Stuff.all {
    for ending in Ending.all {
      maps: List<Text> = [phrase, "Diffuse", "Normal"]
      paths = maps.map(map => pack_path("{stuff.written}_{map}{ending.written}"))
      expect landings(paths)[paths[0]] == "{stuff.uniform} {wording.uniform}"
    }
  }
}

test "a phrase's first word stays in the name if that has a normal map, or the shorter has none" {
  Wording { first, second, uniform } = each(wordings())
  others = each("Oak_{first}_Normal Oak_Normal", "Oak_{first}_Normal", "Oak_{first}_AO Elm_Normal")
  property = if uniform == "specular" { "color" } else { uniform }

  // These two are properties in their own right, so they tie with the longer name's.
  is_tie = first == "Specular" and (second == "Color" or second == "Roughness")
  has_shorter = others.contains("Oak_Normal")
  expect landing("Oak_{first}_{second}", others)
    == if is_tie and has_shorter {
      "?several_properties"
    } else {
      "oak-{first.lower_ascii()} {property}"
    }
}

test "Spec Gloss is a packed image beside any phrase" {
  spelling = each(Spelling.all)
  maps: List<Text> = [spelling.write("Spec Gloss"), each(wordings()).write(spelling), "Normal"]
  paths = maps.map(map => pack_path("Oak_{map}"))
  expect landings(paths)[paths[0]] == "oak specular-glossiness"
}

test "no wording of a finish is filed as its opposite, or at all if it's inverted" {
  wording = each(wordings().filter(wording => wording.uniform != "specular"))
  phrase = wording.write(each(Spelling.all))
  opposite = if wording.uniform == "roughness" { "glossiness" } else { "roughness" }
  for layout in [
    "<opposite>/Oak_<map>",
    "<opposite>/<map>_Oak",
    "<opposite>/<map>/Oak",
    "<opposite>/<map> Maps/Oak",
    "Oak_<opposite>_<map>",
    "<opposite>_Oak_<map>",
  ] {
    stem = layout.replace("<opposite>", opposite).replace("<map>", phrase)
    expect not landing(stem).ends_with(" {opposite}")
    expect not landing(stem, "Oak_Normal").ends_with(" {opposite}")
  }

  expect landing("{wording.uniform}/Oak_inv{phrase}", "Oak_Normal").starts_with("?")
}

test "an unusual resolution that a sibling confirms holds for each wording of a phrase" {
  path = "Pack/Oak_{each(wordings()).write(each(Spelling.all))}_5K.png"
  dimensions = Map.of_pairs([(path, square(2048)), ("Pack/Oak_Normal_5K.png", square(5120))])

  expect packs.read_all(dimensions.keys(), dimensions, "").doubts.get(path) == :wrong_size
}

// The phrases in their long words, and the packed image that looks like one.
table LongSheen        | written: Str            | uniform: Str {
  reflection_color     | "Reflection Color"      | "specular"
  specular_color       | "Specular Color"        | "specular"
  reflection_roughness | "Reflection Roughness"  | "roughness"
  specular_roughness   | "Specular Roughness"    | "roughness"
  reflection_gloss     | "Reflection Glossiness" | "glossiness"
  specular_gloss       | "Specular Glossiness"   | "specular-glossiness"
}

test "a property of two words stays with its material, and a name with one of them is kept" (
  sheens: List<(Stuff, LongSheen, Spelling)>,
  ending: Ending,
  has_reflections: Set<Stuff>,
) {
  var expected = Map<Text, Text>()
  for stuff in Stuff.all {
    for kind in [Kind.color, :normal] {
      expected["Pack/{stuff.written}_{kind.long}{ending.written}.png"] =
        "{stuff.uniform} {kind.uniform}"
    }
  }

  for (stuff, sheen, spelling) in sheens {
    landing = "{stuff.uniform} {sheen.uniform}"
    if has_reflections.has(stuff) or expected.values().has(landing) { continue }
    expected["Pack/{stuff.written}_{spelling.write(sheen.written)}{ending.written}.png"] = landing
  }

  for stuff in has_reflections {
    for property in ["Color", "Normal", "Roughness", "Glossiness"] {
      expected["Pack/{stuff.written}_Reflection_{property}{ending.written}.png"] =
        "{stuff.uniform}-reflection {property.lower_ascii()}"
    }
  }

  expect landings(expected.keys()) == expected
}

fn expect_no_swap(folder: Str, names: [(JumbleWord, LongSheen, Spelling)], normals: [JumbleWord]) {
  var sheens = Map<Text, LongSheen>()
  for (word, sheen, spelling) in names {
    sheens["Pack/{folder}{jumble_words[word]}_{spelling.write(sheen.written)}.png"] = sheen
  }

  normal_paths = Set.of(normals.map(word => "Pack/{jumble_words[word]}_Normal.png"))
  landed = landings(sheens.keys() + normal_paths.keys())
  for path, sheen in sheens {
    if sheen.written.ends_with("Glossiness") { expect not landed[path].ends_with(" roughness") }
    if sheen.written.ends_with("Roughness") { expect not landed[path].ends_with(" glossiness") }
  }
}

test "glossiness and roughness never swap, however many words spell them" (
  names: List<(JumbleWord, LongSheen, Spelling)>,
  normals: List<JumbleWord>,
) {
  expect_no_swap(each("", "Roughness/", "Glossiness/"), names, normals)
}

// The generated test may not draw the one or two names that a swap needs, so this tries them all.
test "glossiness and roughness never swap in any two images of one material" {
  folder = each("", "Roughness/", "Glossiness/")
  word = JumbleWord(each(0..=15))
  spelling = each(Spelling.all)
  for at, first in LongSheen.all {
    for second in LongSheen.all[at..] {
      names = [(word, first, spelling), (word, second, spelling)]
      expect_no_swap(folder, names, [])
      expect_no_swap(folder, names, [word])
    }
  }
}

test "any kind of normal map shows which of two names is the material" {
  normal = each("_nor_gl", "_N", "_Normal_4K", "_Normal_Raw", "/Normal", "/Normals/2K")
  phrase = each("ReflectionColor", "Reflection_Colour_Map")
  expect landing("Oak_{phrase}", "Oak_Diffuse Oak{normal}") == "oak specular"

  others = "Oak_Reflection_Roughness Oak_Normal Oak_Reflection{normal}"
  expect landing("Oak_{phrase}", "{others}") == "oak-reflection color"
}

test "without a normal map of its own, the shorter name isn't known for a material" {
  other = each("Oak_2_Bump", "Oak_3_Normal", "Red/Oak_2_Normal", "Oak_2_Normal_Preview")
  expect landing("Oak_2_ReflectionColor", "Oak_2_ReflectionGlossiness {other}")
    == "oak-2-reflection color"
}

test landing {
  "ReflectionColor_Oak", "Normal_Oak"                                    => "oak specular"
  "Oak_ReflectionColor_1013", "Oak_Normal_1013 Oak_Color_1001"           => "oak specular"
  "Oak/ReflectionColor", "Oak/Normal"                                    => "oak specular"
  "Rough_Metal_Normal", "Rough_Metal_ReflectionColor"                    => "rough-metal normal"
  "Oak_Reflection_Color_AO", "Oak_Reflection_Color_Normal Oak_Normal"    => "oak-reflection-color ao"
  "Oak_Specular", "Oak_Specular_Color Oak_Specular_Roughness Oak_Normal" => "?has_rival"
  "Oak_R", "Oak_N Oak_D Oak_ReflectionGlossiness"                        => "?ambiguous_letter"
  "Oak_ReflectionGlossiness_Inverted", "Oak_Normal"                      => "?inverted"
}

test "a reflection map isn't the color of another material" with scenarios {
  setup = Setup {
    images: [
      "Woods/Oak_Diffuse.png", "Woods/Oak_ReflectionGlossiness.png", "Woods/Oak_Normal.png",
      "Woods/Oak_ReflectionColor.png",
    ],
  }

  setup.expect_preview(0, """
    woods/oak/  complete
      oak_color_2k.png       <- Woods/Oak_Diffuse.png
      oak_glossiness_2k.png  <- Woods/Oak_ReflectionGlossiness.png
      oak_normal_2k.png      <- Woods/Oak_Normal.png
      oak_specular_2k.png    <- Woods/Oak_ReflectionColor.png

    Materials: 1 complete, 0 incomplete.
    Images: 4 to copy, 0 already filed, 0 unfiled.
    This is a preview. Add --copy to file them.

    """)
}

test "Specular Color is one property, but Water_Reflection is a material" with scenarios {
  setup = Setup {
    images: [
      "Park/Elm_Base_Color.png", "Park/Elm_Normal.png", "Park/Elm_Specular_Roughness.png",
      "Park/Elm_Specular_Color.png", "Park/Water_Reflection_Color.png",
      "Park/Water_Reflection_Normal.png", "Park/Water_Reflection_Roughness.png",
    ],
  }

  setup.expect_preview(0, """
    park/elm/  complete
      elm_color_2k.png      <- Park/Elm_Base_Color.png
      elm_normal_2k.png     <- Park/Elm_Normal.png
      elm_roughness_2k.png  <- Park/Elm_Specular_Roughness.png
      elm_specular_2k.png   <- Park/Elm_Specular_Color.png

    park/water-reflection/  complete
      water-reflection_color_2k.png      <- Park/Water_Reflection_Color.png
      water-reflection_normal_2k.png     <- Park/Water_Reflection_Normal.png
      water-reflection_roughness_2k.png  <- Park/Water_Reflection_Roughness.png

    Materials: 2 complete, 0 incomplete.
    Images: 7 to copy, 0 already filed, 0 unfiled.
    This is a preview. Add --copy to file them.

    """)
}

test "Refl Color is one property, but Water_Refl is a material" with scenarios {
  setup = Setup {
    images: [
      "Woods/Oak_Diffuse.png", "Woods/Oak_Refl_Gloss.png", "Woods/Oak_Normal.png",
      "Woods/Oak_Refl_Color.png", "Woods/Water_Refl_Color.png", "Woods/Water_Refl_Gloss.png",
      "Woods/Water_Refl_Normal.png",
    ],
  }

  setup.expect_preview(0, """
    woods/oak/  complete
      oak_color_2k.png       <- Woods/Oak_Diffuse.png
      oak_glossiness_2k.png  <- Woods/Oak_Refl_Gloss.png
      oak_normal_2k.png      <- Woods/Oak_Normal.png
      oak_specular_2k.png    <- Woods/Oak_Refl_Color.png

    woods/water-refl/  complete
      water-refl_color_2k.png       <- Woods/Water_Refl_Color.png
      water-refl_glossiness_2k.png  <- Woods/Water_Refl_Gloss.png
      water-refl_normal_2k.png      <- Woods/Water_Refl_Normal.png

    Materials: 2 complete, 0 incomplete.
    Images: 7 to copy, 0 already filed, 0 unfiled.
    This is a preview. Add --copy to file them.

    """)
}

test "short spellings mix, and Spec Gloss is still a packed image" with scenarios {
  setup = Setup {
    images: [
      "Park/Ash_Diffuse.png", "Park/Ash_Normal.png", "Park/Ash_SpecGloss.png",
      "Park/Elm_Diffuse.png", "Park/Elm_Normal.png", "Park/Elm_Spec_Rough.png",
      "Park/Elm_Spec_Col.png", "Park/fir_diffuse.png", "Park/fir_reflectiongloss.png",
      "Park/fir_normal.png", "Park/fir_reflectcolor.png",
    ],
  }

  setup.expect_preview(0, """
    park/ash/  complete
      ash_color_2k.png                <- Park/Ash_Diffuse.png
      ash_normal_2k.png               <- Park/Ash_Normal.png
      ash_specular-glossiness_2k.png  <- Park/Ash_SpecGloss.png

    park/elm/  complete
      elm_color_2k.png      <- Park/Elm_Diffuse.png
      elm_normal_2k.png     <- Park/Elm_Normal.png
      elm_roughness_2k.png  <- Park/Elm_Spec_Rough.png
      elm_specular_2k.png   <- Park/Elm_Spec_Col.png

    park/fir/  complete
      fir_color_2k.png       <- Park/fir_diffuse.png
      fir_glossiness_2k.png  <- Park/fir_reflectiongloss.png
      fir_normal_2k.png      <- Park/fir_normal.png
      fir_specular_2k.png    <- Park/fir_reflectcolor.png

    Materials: 3 complete, 0 incomplete.
    Images: 11 to copy, 0 already filed, 0 unfiled.
    This is a preview. Add --copy to file them.

    """)
}
