// Raw, Linear, Tile and UDIM, and where they're part of a material's name.
import server/scenarios
import ./letter_samples { Scheme }
import ./packs
import ./runs { Setup }
import ./samples { landing, landings, materials_of, pack_paths, square }
import ./sizes { Dimensions }

test "a name that follows its property keeps words such as Raw and Tile" {
  expect materials_of("A/Color_Raw_Concrete A/Normal_Concrete") == "a/raw-concrete a/concrete"
  expect materials_of("A/Color_Floor_Tile A/Color_Floor A/Color_Tile")
    == "a/floor-tile a/floor a/tile"
}

const name_words: List<Text> = ["oak", "raw", "linear", "tile", "udim"]

test "a material has the same name whether its property comes first or last" {
  name = "{each(name_words)}-{each(name_words)}-{each("slab", "tile", "01")}"
  ending = each("", "_2K", ".1001", "_Raw", "_Linear.1001", "_Raw_UDIM_u1_v1")
  expect materials_of("A/{name}_Color{ending} A/Normal_{name}{ending}") == "a/{name} a/{name}"
}

test "what exporters add names no material, even in a file with no other name" {
  ending = each("Raw", "Linear_2K", "Tile_1001", "Tile_u1_v1", "UDIM_u1_v1")
  expect materials_of("A/Oak/Color_{ending} A/Oak_Normal_{ending}") == "a/oak a/oak"
}

table Tag | written: Str {
  bare    | ""
  raw     | "_Raw"
  linear  | "_Linear"
  both    | "_linear-RAW"
}

const tagged_layouts: List<Text> = [
  "Rock_<map><tag>", "T_Rock01_<map><tag>_2K", "Rock/<map><tag>", "<map>_Rock<tag>",
  "<map>_Rock<tag>.<tile>", "<map>_Metal_Plate<tag>_2048_Non-Color", "Rock_<map><tag>_Wet",
  "Rock_<map>_Wet<tag>", "Rock_<map><tag>_Metal", "Rock_<map><tag>_<tile>",
  "Rock_<map>.<tile><tag>", "Rock_<map>_2048<tag>",
]

// One more image, with an everyday word, a term of two words or a letter that's no property's.
type ExtraWord = n | gloss | rough | metal | base_color | w

test "Raw or Linear changes nothing in a material with letters, whichever images have it" (
  scheme: Scheme,
  extra: ExtraWord,
  tags: [Tag; 9],
) {
  layout = each(tagged_layouts)
  used = Set.of(scheme.images().map(image => image.word) + [extra.name]).keys()
  var plain_paths = Map<Text, Text>()
  for at, word in used {
    path = "Pack/{layout.replace("<map>", word).replace("<tile>", "{1011 + at % 2}")}.png"

    // Where W stops letters counting, any word between Roughness and Metal keeps them from
    // clashing.
    separates_terms = extra is :w and word.size > 1 and layout.ends_with("<tag>_Metal")
    plain_paths[path.replace("<tag>", if separates_terms { "" } else { tags[at].written })] =
      path.replace("<tag>", "")
  }

  landed = landings(plain_paths.keys())
  expected = landings(plain_paths.values())
  for path, plain_path in plain_paths { expect landed[path] == expected[plain_path] }
}

test "Raw doesn't hide that a letter's name is a preview's, or has the wrong resolution" {
  tag = each(Tag.all).written
  expect landing("Rock_D{tag}", "Rock_N Rock_D_Color Rock_D_Normal") == "?preview"

  var dimensions = Map<Text, Dimensions>()
  for word in ["D", "N"] {
    dimensions["P/Rock_{word}_5K.1001.png"] = square(5120)
    dimensions["P/Rock_{word}_5K{tag}.1002.png"] = square(64)
  }

  expect packs.read_all(dimensions.keys(), dimensions, "").doubts.values()
    == [:wrong_size, :wrong_size]
}

test "Raw stays in a name where it's one of the material's words" {
  expect landings(pack_paths("D_Raw_Tin N_Raw_Tin C_Tin N_Tin")).values()
    == ["raw-tin color", "raw-tin normal", "tin color", "tin normal"]
  expect landings(pack_paths("D_Tin_Raw_01 N_Tin_Raw_01")).values()
    == ["tin-raw-01 color", "tin-raw-01 normal"]
  expect landings(pack_paths("T_Raw_Tin_D T_Raw_Tin_N")).values()
    == ["t-raw-tin color", "t-raw-tin normal"]
  expect landings(pack_paths("Wall_N_Raw_Color Color/Type_A_Raw")).values()
    == ["wall-n-raw color", "type-a-raw color"]
}

test "Raw and Linear don't hide a letter from its siblings" with scenarios {
  setup = Setup {
    images: [
      "W/Rock_C_sRGB.png", "W/Rock_D_Raw.png", "W/Rock_N_Raw.png", "W/Rock_R_Raw.png",
      "W/Slate_D_sRGB.png", "W/Slate_N_Linear.png", "W/Slate_R.png",
    ],
  }

  setup.expect_preview(0, """
    w/rock/  complete
      rock_color_2k.png      <- W/Rock_C_sRGB.png
      rock_height_2k.png     <- W/Rock_D_Raw.png
      rock_normal_2k.png     <- W/Rock_N_Raw.png
      rock_roughness_2k.png  <- W/Rock_R_Raw.png

    w/slate/  complete
      slate_color_2k.png      <- W/Slate_D_sRGB.png
      slate_normal_2k.png     <- W/Slate_N_Linear.png
      slate_roughness_2k.png  <- W/Slate_R.png

    Materials: 2 complete, 0 incomplete.
    Images: 7 to copy, 0 already filed, 0 unfiled.
    This is a preview. Add --copy to file them.

    """)
}

test "where the property comes first, Raw is only dropped from the end" with scenarios {
  setup = Setup {
    images: [
      "W/D_Raw_Tin.png", "W/N_Raw_Tin.png", "W/R_Raw_Tin.png", "W/C_Tin.png", "W/D_Tin_Raw.png",
      "W/N_Tin_Linear.png", "W/R_Tin.png", "X/Color_Raw_Concrete.png",
      "X/Normal_Raw_Concrete_Raw.png", "X/Roughness_Raw_Concrete_Linear.png",
      "X/Color_Floor_Tile.png",
    ],
  }

  setup.expect_preview(1, """
    w/raw-tin/  complete
      raw-tin_color_2k.png      <- W/D_Raw_Tin.png
      raw-tin_normal_2k.png     <- W/N_Raw_Tin.png
      raw-tin_roughness_2k.png  <- W/R_Raw_Tin.png

    w/tin/  complete
      tin_color_2k.png      <- W/C_Tin.png
      tin_height_2k.png     <- W/D_Tin_Raw.png
      tin_normal_2k.png     <- W/N_Tin_Linear.png
      tin_roughness_2k.png  <- W/R_Tin.png

    x/floor-tile/  INCOMPLETE
      floor-tile_color_2k.png  <- X/Color_Floor_Tile.png
      missing at 2k: normal (or bump or height), roughness (or glossiness)

    x/raw-concrete/  complete
      raw-concrete_color_2k.png      <- X/Color_Raw_Concrete.png
      raw-concrete_normal_2k.png     <- X/Normal_Raw_Concrete_Raw.png
      raw-concrete_roughness_2k.png  <- X/Roughness_Raw_Concrete_Linear.png

    Materials: 3 complete, 1 incomplete.
    Images: 11 to copy, 0 already filed, 0 unfiled.
    This is a preview. Add --copy to file them.

    """)
}
