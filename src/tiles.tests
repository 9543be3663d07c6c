// A set needs each tile that its images name, even if they stay unfiled. Reading a name's tile is
// tested in numbers.tests, labels.tests and sellers.tests.
import server/scenarios { run_command }
import ./runs { Setup, file, write_link }
import ./samples {
  Kind, Listed, Resolution, Stuff, group_files, group_listed, new_names, square, tiles_of,
}
import ./sizes { Dimensions }

test "an image without dimensions stays unfiled, but its tile is remembered" {
  grouping = group_files("a_color.1001.png a_color.1002.bmp")
  expect grouping.sets[0].tiles.keys() == [some("1001"), some("1002")]
  expect grouping.doubts.values() == [:not_listed]
}

const two_colors = "a_COL_VAR1.1001.png a_COL_VAR2.1001.png a_NRM.1001.png"

test "an image that the list holds back adds its tile to just the sets that it would have joined" {
  ending = each("4K.1002.png", "4096.1002.png", "4096.1002.bmp")
  expect tiles_of("{two_colors} a_NRM_{ending}") == "a-var1@1001,1002 a-var2@1001,1002"
  expect tiles_of("{two_colors} a_COL_VAR2_{ending}") == "a-var1@1001 a-var2@1001,1002"
  expect tiles_of("{two_colors} a_NRM_VAR2_{ending}") == "a-var1@1001 a-var2@1001,1002"
  for other in ["a_COL", "a_COL_VAR3", "a_NRM_VAR3", "b_NRM"] {
    expect tiles_of("{two_colors} {other}_{ending}") == "a-var1@1001 a-var2@1001"
  }

  expect tiles_of("a_COL.1001.png a_NRM.1001.png a_COL_VAR2_{ending}") == "a@1001"
}

test "an image that the list holds back changes nothing but what its own variant borrows" {
  other = each("a_COL", "a_NRM", "a_NRM_VAR2", "a_COL_VAR3")
  grouping = group_files("{two_colors} {other}_4K.1001.png")
  its_slot = if other == "a_NRM_VAR2" { "a-var2_normal_2k.1001.png" } else { "" }
  expect new_names(grouping) == new_names(group_files(two_colors)).filter(name => name != its_slot)
  expect grouping.doubts.values() == [:wrong_size]
}

test "nothing is counted for a name that leaves its tile or its material in doubt" {
  other = each(
    "a_color_4K.png",
    "a_color_4K_1002.1003.png",
    "a_color_1002.1003.bmp",
    "a_1013_color_4K.1002.png",
    "a_color_3000.1002.bmp",
    "a_5K_color.1002.bmp",
    "a_4K.1002.png",
    "a_normal_inverted_4K.1002.png",
  )
  expect tiles_of("a_color.1001.png {other}") == "a@1001"
}

type LaterTile = Int where 1002 <= it <= 1004
data TileImage { stuff: Stuff, kind: Kind, tile: LaterTile, listed: Listed }

test "a set has the tiles that its images name, whatever the list says" (
  resolution: Resolution,
  later_images: List<TileImage>,
) {
  var images = later_images.map(image => (image.stuff, image.kind, Int(image.tile), image.listed))
  for stuff in Stuff.all {
    for kind in [Kind.color, :normal, :roughness] { images.push((stuff, kind, 1001, :rightly)) }
  }

  var stuffs = Map<Text, Stuff>(), tiles = Map<Stuff, Set<Text?>>()
  var dimensions = Map<Text, Dimensions>()
  for (stuff, kind, tile, listed) in images {
    path = "Pack/{stuff.written}_a{resolution.before}_{kind.long}{resolution.after}.{tile}.png"
    stuffs[path] = stuff
    tiles.get_or_insert(stuff, Set()).add("{tile}")
    side = if listed is :rightly { resolution.side } else { resolution.side * 2 }
    if listed is not :not_at_all { dimensions[path] = square(side) }
  }

  grouping = group_listed(stuffs.keys(), dimensions)
  expect grouping.sets.size == Stuff.all.size
  for set in grouping.sets {
    for _, source in set.images { expect set.tiles == tiles[stuffs[source.path]] }
  }
}

test "a tile is missing if the list disagrees with its images" with scenarios {
  setup = Setup {
    images: [
      "Cast/Hero_BaseColor_4K.1001.png", "Cast/Hero_Normal_4K.1001.png",
      "Cast/Hero_Roughness_4K.1001.png",
    ],
    size: square(4096),
    other_sizes: [
      ("Cast/Hero_BaseColor_4K.1002.png", square(2048)),
      ("Cast/Hero_Normal_4K.1002.png", square(2048)),
      ("Cast/Hero_Roughness_4K.1002.png", square(2048)),
    ],
  }

  setup.expect_preview(1, """
    cast/hero/  INCOMPLETE
      hero_color_4k.1001.png      <- Cast/Hero_BaseColor_4K.1001.png
      hero_normal_4k.1001.png     <- Cast/Hero_Normal_4K.1001.png
      hero_roughness_4k.1001.png  <- Cast/Hero_Roughness_4K.1001.png
      missing at 4k, tile 1002: color, normal (or bump or height), roughness (or glossiness)

    Unfiled
      Cast/Hero_BaseColor_4K.1002.png: the resolution in its name disagrees with the list of dimensions
      Cast/Hero_Normal_4K.1002.png: the resolution in its name disagrees with the list of dimensions
      Cast/Hero_Roughness_4K.1002.png: the resolution in its name disagrees with the list of dimensions

    Materials: 0 complete, 1 incomplete.
    Images: 3 to copy, 0 already filed, 3 unfiled.
    This is a preview. Add --copy to file them.

    """)
}

test "a tile is missing if the list leaves its images out" with scenarios {
  setup = Setup {
    images: [
      "Cast/Hero_BaseColor_4096.1001.png", "Cast/Hero_Normal_4096.1001.png",
      "Cast/Hero_Roughness_4096.1001.png",
    ],
    size: square(4096),
    unlisted: [
      "Cast/Hero_BaseColor_4096.1002.png", "Cast/Hero_Normal_4096.1002.png",
      "Cast/Hero_Roughness_4096.1002.png",
    ],
  }

  setup.expect_preview(1, """
    cast/hero/  INCOMPLETE
      hero_color_4k.1001.png      <- Cast/Hero_BaseColor_4096.1001.png
      hero_normal_4k.1001.png     <- Cast/Hero_Normal_4096.1001.png
      hero_roughness_4k.1001.png  <- Cast/Hero_Roughness_4096.1001.png
      missing at 4k, tile 1002: color, normal (or bump or height), roughness (or glossiness)

    Unfiled
      Cast/Hero_BaseColor_4096.1002.png: the list of dimensions leaves it out
      Cast/Hero_Normal_4096.1002.png: the list of dimensions leaves it out
      Cast/Hero_Roughness_4096.1002.png: the list of dimensions leaves it out

    Materials: 0 complete, 1 incomplete.
    Images: 3 to copy, 0 already filed, 3 unfiled.
    This is a preview. Add --copy to file them.

    """)
}

test "an unfiled image adds its tile to its own set, and no resolution" with scenarios {
  setup = Setup {
    images: [
      "Cast/Hero_BaseColor_4K.1001.png", "Cast/Hero_Normal_4K.1001.png",
      "Cast/Hero_Roughness_4K.1001.png", "Cast/Sword_BaseColor_4K.1001.png",
      "Cast/Sword_Normal_4K.1001.png", "Cast/Sword_Roughness_4K.1001.png",
    ],
    size: square(4096),
    other_sizes: [
      ("Cast/Hero_AO_4K.1001.png", square(2048)),
      ("Cast/Sword_Normal_4K.1011.png", square(1024)),
    ],
  }

  setup.expect_preview(1, """
    cast/hero/  complete
      hero_color_4k.1001.png      <- Cast/Hero_BaseColor_4K.1001.png
      hero_normal_4k.1001.png     <- Cast/Hero_Normal_4K.1001.png
      hero_roughness_4k.1001.png  <- Cast/Hero_Roughness_4K.1001.png

    cast/sword/  INCOMPLETE
      sword_color_4k.1001.png      <- Cast/Sword_BaseColor_4K.1001.png
      sword_normal_4k.1001.png     <- Cast/Sword_Normal_4K.1001.png
      sword_roughness_4k.1001.png  <- Cast/Sword_Roughness_4K.1001.png
      missing at 4k, tile 1011: color, normal (or bump or height), roughness (or glossiness)

    Unfiled
      Cast/Hero_AO_4K.1001.png: the resolution in its name disagrees with the list of dimensions
      Cast/Sword_Normal_4K.1011.png: the resolution in its name disagrees with the list of dimensions

    Materials: 1 complete, 1 incomplete.
    Images: 6 to copy, 0 already filed, 2 unfiled.
    This is a preview. Add --copy to file them.

    """)
}

const hero: List<Text> = ["A/Hero_COL.1001.png", "A/Hero_NRM.1001.png", "A/Hero_GLOSS.1001.png"]

test "a tile is missing if its images are links" with scenarios {
  Setup { images: hero }.play(() => {
    for path in hero { write_link("in/{path.replace("1001", "1002")}", path[2..]) }
    result = run_command(file)
    expect result.stdout.starts_with("a/hero/  INCOMPLETE")
    expect result.stdout.contains("missing at 2k, tile 1002: color, normal")
    expect result.stdout.ends_with("Images: 3 copied, 0 already filed, 3 unfiled.\n")
  })
}

test "a tile counts at an unusual resolution, and one in doubt stays unfiled" with scenarios {
  setup = Setup {
    images: [
      "W/Hero_Color_5K.1001.png", "W/Hero_Normal_5K.1001.png", "W/Hero_Roughness_5K.1001.png",
    ],
    size: square(5120),
    other_sizes: [
      ("W/Hero_Height_5K_Raw.1002.png", square(2048)),
      ("X/Bot_Color_U0-V01.png", square(2048)),
      ("X/Bot_Normal_U0-V01.png", square(2048)),
      ("X/Bot_Roughness_U0-V01.png", square(2048)),
      ("X/Cart_Color_u-1_v0.png", square(2048)),
      ("X/Drone_Color_u1_v1_u2_v1.png", square(2048)),
      ("X/Legs_Color_1013.png", square(2048)),
    ],
  }

  setup.expect_preview(1, """
    w/hero/  INCOMPLETE
      hero_color_5k.1001.png      <- W/Hero_Color_5K.1001.png
      hero_normal_5k.1001.png     <- W/Hero_Normal_5K.1001.png
      hero_roughness_5k.1001.png  <- W/Hero_Roughness_5K.1001.png
      missing at 5k, tile 1002: color, normal (or bump or height), roughness (or glossiness)

    x/bot/  complete
      bot_color_2k.u0_v01.png      <- X/Bot_Color_U0-V01.png
      bot_normal_2k.u0_v01.png     <- X/Bot_Normal_U0-V01.png
      bot_roughness_2k.u0_v01.png  <- X/Bot_Roughness_U0-V01.png

    Unfiled
      W/Hero_Height_5K_Raw.1002.png: the resolution in its name disagrees with the list of dimensions
      X/Cart_Color_u-1_v0.png: a hyphen in its tile could be a minus sign
      X/Drone_Color_u1_v1_u2_v1.png: its name gives more than one tile
      X/Legs_Color_1013.png: a number in its name could be a resolution, a tile or a variant

    Materials: 1 complete, 1 incomplete.
    Images: 6 to copy, 0 already filed, 4 unfiled.
    This is a preview. Add --copy to file them.

    """)
}
