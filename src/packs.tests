import system
import server/scenarios
import ./runs { Setup }
import ./samples { materials_of, outcomes, square }

test "a material is named by its files, its folders or its pack" {
  expect materials_of("A/WoodFloor01_COL_2K A/wood_floor01_normal")
    == "a/wood-floor01 a/wood-floor01"
  expect materials_of("A/Oak/albedo A/Oak/2K/Oak_normal A/A/Oak/ao_oak") == "a/oak a/oak a/oak"
  expect materials_of("Oak/color Oak/color_2 Elm_Color_Raw") == "oak/oak oak/oak-2 downloads/elm"
}

test "files of the same name in different folders or packs are different materials" {
  expect materials_of("A/Red/Brick_color A/Blue/Brick_normal") == "a/red-brick a/blue-brick"
  expect materials_of("A/Oak_color B/Oak_normal") == "a/oak b/oak"
}

test "downloads of one pack at two resolutions come together" {
  expect materials_of("Oak_1K-JPG/Oak_1K-JPG_Color Oak_2K-PNG/Oak_2K-PNG_Color")
    == "oak/oak oak/oak"
}

test "one pack's scheme says nothing about another's" {
  paths: List<Text> = ["A/x_color_1001.png", "A/y_color_1012.png", "B/y_color_1012.png"]
  dimensions = Map.of(paths, path => (path, square(64)))
  readings = read_all(paths, dimensions, "")
  expect readings.understood.filter_map(image => image.tile) == ["1001", "1012"]
  expect readings.doubts == Map.of_pairs([("B/y_color_1012.png", Doubt.ambiguous_number)])
}

test "names from an old archive, which aren't UTF-8, are still different materials" {
  oak = system.decode_file_name([0xc4, 0xf3, 0xe1])  // These are Russian, in Windows-1251.
  wool = system.decode_file_name([0xd8, 0xe5, 0xf0, 0xf1, 0xf2, 0xfc])
  expect materials_of("A/{oak}_Color A/{wool}_Normal") == "a/{oak} a/{wool}"
}

// An old encoding's letters. No run of them is valid UTF-8.
type OldLetter = u8 where it >= 0xc0
type OldWord = List<OldLetter> where 1 <= it.size <= 8

test "two words in an old encoding name one material only if they're the same" (
  first: OldWord,
  second: OldWord,
) {
  layout = each(
    "<word>/Oak_<map>",
    "A/<word>/Oak_<map>",
    "A/<word>_<map>",
    "A/Oak<word>2_<map>",
    "A/<map>_<word>",
    "A/Oak_<map>_<word>",
  )
  stems = [(first, "Color"), (second, "Normal")].map(((word, property)) => {
    layout
      .replace("<map>", property)
      .replace("<word>", system.decode_file_name(word.map(byte => u8(byte))))
  })

  materials = Set.of(materials_of(stems.join(" ")).words().list())
  expect (materials.size == 1) == (first == second)
}

test "every tile's folder gives that tile, in a pack or directly inside the source" {
  outer = each("", "Cast/", "Textures/2K/")
  rest = each("Hero_Color.png", "Hero/Color.png")
  tiles = List.filled_by(999, at => 1001 + at)
  expect outcomes(tiles.map(tile => "{outer}{tile}/{rest}"), "Cast")
    == tiles.map(tile => "cast/hero color {tile}")
}

const inner_folders: List<Text> = [
  "1001", "1002", "1024", "1500", "1999", "256", "512", "2048", "4096", "8192", "16384",
  "Preview", "_previews", "THUMBS", "Thumbnail", "Thumbnails",
]

test "a source that's itself one pack is read as that pack would be" {
  layout = each(
    "<folder>/Hero_Color",
    "<folder>/Hero/Color",
    "Normal/<folder>/Hero",
    "4K/<folder>/Red/Hero_AO",
    "<folder>/1001/AO",
  )
  first = each(inner_folders)
  for second in inner_folders {
    paths = Set.of([first, second].map(folder => "{layout.replace("<folder>", folder)}.png")).keys()
      + ["Hero_Roughness.png"]
    expect outcomes(paths, "Cast") == outcomes(paths.map(path => "Cast/{path}"), "Downloads")
  }
}

test "any other number is a pack, and so is a longer name" {
  pack = each(
    "128",
    "1000",
    "2000",
    "8320",
    "01001",
    "0512",
    "1001-1002",
    "1001-nights",
    "hero1001",
    "free-preview-pack",
    "previews-2048",
    "thumb",
  )

  expect materials_of("{pack}/Oak_Color") == "{pack}/oak"
  expect materials_of("1042_2K-JPG/Oak_Color") == "1042/oak"
}

test "tiles' folders at the top are tiles of one material" with scenarios {
  setup = Setup {
    images: [
      "1001/Hero_Color.png", "1002/Hero_Color.png", "1001/Hero_Normal.png", "1002/Hero_Normal.png",
      "1001/Hero_Roughness.png",
    ],
  }

  setup.expect_preview(1, """
    in/hero/  INCOMPLETE
      hero_color_2k.1001.png      <- 1001/Hero_Color.png
      hero_color_2k.1002.png      <- 1002/Hero_Color.png
      hero_normal_2k.1001.png     <- 1001/Hero_Normal.png
      hero_normal_2k.1002.png     <- 1002/Hero_Normal.png
      hero_roughness_2k.1001.png  <- 1001/Hero_Roughness.png
      missing at 2k, tile 1002: roughness (or glossiness)

    Materials: 0 complete, 1 incomplete.
    Images: 5 to copy, 0 already filed, 0 unfiled.
    This is a preview. Add --copy to file them.

    """)
}

test "a resolution or Previews is no pack, but 8320 and Free Preview Pack are" with scenarios {
  setup = Setup {
    images: [
      "8320/Brick_Color.png",
      "8320/Brick_Normal.png",
      "8320/Brick_Roughness.png",
      "Free Preview Pack/Oak_Color.png",
      "Free Preview Pack/Oak_Normal.png",
      "Free Preview Pack/Oak_Roughness.png",
      "2048/Hero_Color.png",
      "2048/Hero_Normal.png",
      "2048/Hero_Roughness.png",
    ],
    other_sizes: [
      ("1024/Hero_Color.png", square(1024)),
      ("1024/Hero_Normal.png", square(1024)),
      ("1024/Hero_Roughness.png", square(1024)),
      ("Previews/Hero_Color.png", square(512)),
    ],
  }

  setup.expect_preview(1, """
    8320/brick/  complete
      brick_color_2k.png      <- 8320/Brick_Color.png
      brick_normal_2k.png     <- 8320/Brick_Normal.png
      brick_roughness_2k.png  <- 8320/Brick_Roughness.png

    free-preview-pack/oak/  complete
      oak_color_2k.png      <- Free Preview Pack/Oak_Color.png
      oak_normal_2k.png     <- Free Preview Pack/Oak_Normal.png
      oak_roughness_2k.png  <- Free Preview Pack/Oak_Roughness.png

    in/hero/  complete
      hero_color_1k.png      <- 1024/Hero_Color.png
      hero_normal_1k.png     <- 1024/Hero_Normal.png
      hero_roughness_1k.png  <- 1024/Hero_Roughness.png
      hero_color_2k.png      <- 2048/Hero_Color.png
      hero_normal_2k.png     <- 2048/Hero_Normal.png
      hero_roughness_2k.png  <- 2048/Hero_Roughness.png

    Unfiled
      Previews/Hero_Color.png: it looks like a preview

    Materials: 3 complete, 0 incomplete.
    Images: 12 to copy, 0 already filed, 1 unfiled.
    This is a preview. Add --copy to file them.

    """)
}
