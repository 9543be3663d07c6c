// After the property, a color space such as Utility - Raw or Non-Color is no part of the name.
import server/scenarios
import ./runs { Setup }
import ./samples { ColorSpace, Ending, Kind, Spelling, Stuff, landing, landings }

test "a color space after the property never changes where an image lands" (
  images: List<(Stuff, Kind, ColorSpace, Spelling)>,
  abbreviates: Bool,
  ending: Ending,
) {
  variant = each("", "_VAR2", "_B")
  var plain_paths = Map<Text, Text>()
  for (stuff, kind, space, spelling) in images {
    start = "Pack/{stuff.written}_{if abbreviates { kind.short } else { kind.long }}"
    end = "{if kind is :color { variant } else { "" }}{ending.written}.exr"
    if plain_paths.values().has("{start}{end}") { continue }
    plain_paths["{start}_{spelling.write(space.written)}{end}"] = "{start}{end}"
  }

  landed = landings(plain_paths.keys())
  expected = landings(plain_paths.values())
  for path, plain_path in plain_paths { expect landed[path] == expected[plain_path] }
}

test "a color space only counts whole, and after the property" {
  expect landing("Utility_Raw_Color_aCeS.AcEsCg") == "utility-raw color"
  expect landing("Metal_Utility_Raw_Color", "Metal_Albedo") == "metal-utility-raw color"
  expect landing("Color_Utility_Pole_Utility-Raw") == "utility-pole color"
  expect landing("a_Color_ACES") == "a-aces color"
  expect landing("a_Color_Utility_Linear") == "a-utility color"
  expect landing("a_Color_Utility_Rawhide") == "a-utility-rawhide color"
}

test "a color space doesn't hide an image from its siblings" {
  expect landing("a_Color_ACES-ACEScg", "a_Color_Utility-Raw") == "?has_rival"
  expect landing("a_D_ACES-ACEScg", "a_N_Utility-Raw") == "a color"
  expect landing("a_Color_ACES-ACEScg_1011", "a_Normal_Utility-Raw_1012") == "a color"
  expect landing("a_ReflectionColor_ACES-ACEScg", "a_Normal_Utility-Raw") == "a specular"
}

// A map of each kind that its words could disturb, and where it lands.
const spaced_maps: List<(Text, Text)> = [
  ("Oak_Color", "oak color"),
  ("Oak_Normal", "oak normal"),
  ("Oak_Metal", "oak metalness"),
  ("Oak_Refl", "oak specular"),
  ("Oak_Refl_Gloss", "oak glossiness"),
  ("Oak_Thickness", "?no_property"),
  ("Oak", "?no_property"),
  ("Elm_D", "elm color"),
  ("Elm_N", "elm normal"),
  ("Elm", "?no_property"),
  ("Normal_Fir", "fir normal"),
]

fn expect_no_effect(space: Str, ending: Ending) {
  expected =
    Map.of(spaced_maps, ((stem, landing)) => ("Pack/{stem}_{space}{ending.written}.png", landing))
  expect landings(expected.keys()) == expected
}

test "no word of a color space is a property, however it's separated" {
  written = each(ColorSpace.all[1..]).written.replace(" ", each("-", "_", " ", ".", " - ", ""))
  for ending in Ending.all { expect_no_effect(written, ending) }
}

test "no letter of a color space is a property, in any capitals" (
  capitals: [Bool; 20],
  ending: Ending,
) {
  written = each(ColorSpace.all[1..]).written.replace(" ", each("-", ""))
  var mixed = ""
  for at in 0..written.size {
    letter = written[at..at + 1]
    mixed.add(if capitals[at] { letter.upper_ascii() } else { letter.lower_ascii() })
  }

  expect_no_effect(mixed, ending)
}

test "the N and the R that odd capitals split off aren't letters for properties" {
  expect_no_effect(each("NoN-Color", "nOnCoLoR"), :bare)
}

test "Non-Color stays in the name unless it follows the property's word" {
  expect landing("Non_Color_Primer_Albedo") == "non-color-primer color"
  expect landing("Oak_Non-Color_Normal") == "oak-non-color normal"
  expect landing("Normal/Oak_Non-Color") == "oak-non-color normal"
  expect landing("Non_Color_Primer_Thickness") == "?no_property"
  expect landing("Cannon_Color") == "cannon color"
}

test "a color space doesn't split a material in two" with scenarios {
  setup = Setup {
    images: [
      "Bots/Robot_BaseColor_ACES - ACEScg.1001.exr",
      "Bots/Robot_Normal_Utility - Raw.1001.exr",
      "Bots/Robot_Roughness_Utility - Raw.1001.exr",
      "Bots/Utility_Pole_BaseColor_Utility - sRGB - Texture.1001.exr",
      "Bots/Utility_Pole_Normal_Utility - Raw.1001.exr",
      "Bots/Utility_Pole_Roughness_Utility - Raw.1001.exr",
    ],
  }

  setup.expect_preview(0, """
    bots/robot/  complete
      robot_color_2k.1001.exr      <- Bots/Robot_BaseColor_ACES - ACEScg.1001.exr
      robot_normal_2k.1001.exr     <- Bots/Robot_Normal_Utility - Raw.1001.exr
      robot_roughness_2k.1001.exr  <- Bots/Robot_Roughness_Utility - Raw.1001.exr

    bots/utility-pole/  complete
      utility-pole_color_2k.1001.exr      <- Bots/Utility_Pole_BaseColor_Utility - sRGB - Texture.1001.exr
      utility-pole_normal_2k.1001.exr     <- Bots/Utility_Pole_Normal_Utility - Raw.1001.exr
      utility-pole_roughness_2k.1001.exr  <- Bots/Utility_Pole_Roughness_Utility - Raw.1001.exr

    Materials: 2 complete, 0 incomplete.
    Images: 6 to copy, 0 already filed, 0 unfiled.
    This is a preview. Add --copy to file them.

    """)
}

test "Non-Color is a color space, and no property" with scenarios {
  setup = Setup {
    images: [
      "Paints/Non_Color_Primer_BaseColor_sRGB.png", "Paints/Non_Color_Primer_Normal_NonColor.png",
      "Paints/Non_Color_Primer_Roughness_noncolor.png", "Paints/Oak_Color_sRGB.png",
      "Paints/Oak_Normal_Non-Color.png", "Paints/Oak_Roughness_Non-Color.png",
      "Paints/Oak_Thickness_Non-Color.png",
    ],
  }

  setup.expect_preview(1, """
    paints/non-color-primer/  complete
      non-color-primer_color_2k.png      <- Paints/Non_Color_Primer_BaseColor_sRGB.png
      non-color-primer_normal_2k.png     <- Paints/Non_Color_Primer_Normal_NonColor.png
      non-color-primer_roughness_2k.png  <- Paints/Non_Color_Primer_Roughness_noncolor.png

    paints/oak/  complete
      oak_color_2k.png      <- Paints/Oak_Color_sRGB.png
      oak_normal_2k.png     <- Paints/Oak_Normal_Non-Color.png
      oak_roughness_2k.png  <- Paints/Oak_Roughness_Non-Color.png

    Unfiled
      Paints/Oak_Thickness_Non-Color.png: its name gives no known property

    Materials: 2 complete, 0 incomplete.
    Images: 6 to copy, 0 already filed, 1 unfiled.
    This is a preview. Add --copy to file them.

    """)
}
