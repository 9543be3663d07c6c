// Renaming and joining materials. renamed_variants.tests covers what that does to borrowing.
import server/scenarios { CommandResult, run_command, write_file }
import ./runs { Setup, file, library_files, refusal }
import ./samples { group_files, outline, square }

fn outline_of_woods(rows: Str) -> Text { outline("Elm_AO Oak_AO Oak_Color", rows) }

test outline_of_woods {
  "pack/oak,Ash,rename"                      => "ash 2, elm 1"
  "pack/oak/,Ash,rename"                     => "ash 2, elm 1"
  "*k,Ash,rename"                            => "ash 2, elm 1"
  "pack/Oak,Ash,rename"                      => "elm 1, oak 2"
  "oak,Ash,rename"                           => "elm 1, oak 2"
  "pack/oa?,Ash,rename"                      => "elm 1, oak 2"
  "*,Ash,rename"                             => "ash 1"
  "pack/oak,Oak,rename\n*,Yew,rename"        => "oak 2, yew 1"
  "pack/oak,Ash,rename\npack/ash,Yew,rename" => "ash 2, elm 1"
  "pack/oak,Elm,rename\npack/elm,Oak,rename" => "elm 2, oak 1"
}

test "joined materials compete for their slots" {
  files = "Oak_Color Oak_AO Oka_AO.exr"
  expect group_files(files, "pack/oka,oak,rename").doubts.values() == [:has_rival, :has_rival]
  expect group_files(files, "pack/oka,oak,rename", ["exr"]).doubts.keys() == ["Pack/Oak_AO.png"]
}

test "it's the new name that has to fit on a disk" {
  long = "x".repeat(246)
  expect outline("{long}_AO", "*,Ash,rename") == "ash 1"
  expect group_files("Oak_AO", "*,{long},rename").doubts.values() == [:name_too_long]
}

fn unused(files: Str, rows: Str) -> List<Int> { group_files(files, rows).unused_lines }

test unused {
  "Oak_AO", "other/*,Ash,rename\n*,Oak,rename\n*,Yew,rename"                => [1, 3]
  "Oak_Zed", "*,Zed,rename\n*,Elm,skip\n*,Zed,ao"                           => [2]
  "Oak_AO Oka_AO", "pack/oka,oak,rename"                                    => []
  "Oak_Color Oka_AO.bmp", "pack/oka,oak,rename"                             => []
  "Oka_AO.bmp", "pack/oka,oak,rename"                                       => [1]
  "Oak_AO", "*,Ash,rename\n*,,skip"                                         => [1]
  "Oak_AO Oak_Color_Wet", "pack/oak,Ash,rename\n*,Ash,rename"               => [1]
  "Oak_AO Oak_Color Oak_Color_Wet", "pack/oak,Ash,rename\n*Color.png,,skip" => [1]
}

test "an image that's held back adds its tile to the set that it would have joined" {
  held = "{each("Oak", "Oka")}_{each("AO", "Color")}_{each("u2_v1.bmp", "u2_v1_4K", "u2_v1.tga")}"
  filed = each("Oak_Color_u1_v1", "Oka_Color_u1_v1", "Oak_Color_Wet_u1_v1 Oak_AO_u1_v1")
  grouping = group_files("{filed} {held}", "pack/oka,oak,rename\n*wet,oak,rename\n*.tga,,skip")
  expect grouping.sets.size == 1 and grouping.sets[0].tiles.has("u2_v1")
}

test "renamed materials are reported in the order of their new names" with scenarios {
  setup = Setup {
    images: [
      "Scans/vl4kbfjn_4K_Albedo.jpg", "Scans/vl4kbfjn_4K_Normal.jpg",
      "Scans/vl4kbfjn_4K_Roughness.jpg", "Scans/Sand_4K_Albedo.jpg", "Scans/Sand_4K_Normal.jpg",
      "Scans/Sand_4K_Roughness.jpg", "Scans/ujzhahdfa_4K_Albedo.jpg",
      "Scans/ujzhahdfa_4K_Normal.jpg", "Scans/ujzhahdfa_4K_Roughness.jpg",
    ],
    size: square(4096),
    answers: """
      images,words,meaning
      */vl4kbfjn,RockCliff,rename
      scans/ujzhahdfa/,Tree_Stump 02,rename
      """,
  }

  setup.expect_preview(0, """
    scans/rock-cliff/  complete
      rock-cliff_color_4k.jpg      <- Scans/vl4kbfjn_4K_Albedo.jpg
      rock-cliff_normal_4k.jpg     <- Scans/vl4kbfjn_4K_Normal.jpg
      rock-cliff_roughness_4k.jpg  <- Scans/vl4kbfjn_4K_Roughness.jpg

    scans/sand/  complete
      sand_color_4k.jpg      <- Scans/Sand_4K_Albedo.jpg
      sand_normal_4k.jpg     <- Scans/Sand_4K_Normal.jpg
      sand_roughness_4k.jpg  <- Scans/Sand_4K_Roughness.jpg

    scans/tree-stump-02/  complete
      tree-stump-02_color_4k.jpg      <- Scans/ujzhahdfa_4K_Albedo.jpg
      tree-stump-02_normal_4k.jpg     <- Scans/ujzhahdfa_4K_Normal.jpg
      tree-stump-02_roughness_4k.jpg  <- Scans/ujzhahdfa_4K_Roughness.jpg

    Materials: 3 complete, 0 incomplete.
    Images: 9 to copy, 0 already filed, 0 unfiled.
    This is a preview. Add --copy to file them.

    """)
}

test "a rename joins materials, but only within a pack" with scenarios {
  setup = Setup {
    images: [
      "Floors/Oka_Albedo.png", "Floors/Oka_Normal.png", "Floors/Oka_Roughness.png",
      "Woods/Oak_Color.png", "Woods/Oak_Normal.png", "Woods/Oka_Roughness.png",
    ],
    answers: "*/oka,oak,rename",
  }

  setup.expect_preview(0, """
    floors/oak/  complete
      oak_color_2k.png      <- Floors/Oka_Albedo.png
      oak_normal_2k.png     <- Floors/Oka_Normal.png
      oak_roughness_2k.png  <- Floors/Oka_Roughness.png

    woods/oak/  complete
      oak_color_2k.png      <- Woods/Oak_Color.png
      oak_normal_2k.png     <- Woods/Oak_Normal.png
      oak_roughness_2k.png  <- Woods/Oka_Roughness.png

    Materials: 2 complete, 0 incomplete.
    Images: 6 to copy, 0 already filed, 0 unfiled.
    This is a preview. Add --copy to file them.

    """)
}

test "a material takes its first rename row once, and an image takes none" with scenarios {
  setup = Setup {
    images: ["Props/Box_BaseMap.png", "Props/Box_Normal.png", "Props/Box_Roughness.png"],
    unlisted: ["Props/Previews/Box.png"],
    answers: """
      images,words,meaning
      Props/*,Barrel,rename
      *,Wooden Crate,rename
      props/box,Chest,rename
      props/wooden-crate,Trunk,rename
      */Previews/*,,skip
      Props/*,BaseMap,color
      """,
  }

  setup.expect_preview(0, """
    props/wooden-crate/  complete
      wooden-crate_color_2k.png      <- Props/Box_BaseMap.png
      wooden-crate_normal_2k.png     <- Props/Box_Normal.png
      wooden-crate_roughness_2k.png  <- Props/Box_Roughness.png

    Skipped
      Props/Previews/Box.png: line 6 of the answers

    Materials: 1 complete, 0 incomplete.
    Images: 3 to copy, 0 already filed, 0 unfiled, 1 skipped.
    Unused answers, by line: 2, 4, 5.
    This is a preview. Add --copy to file them.

    """)
}

test "a renamed set keeps its tiles, and Preview is only a name" with scenarios {
  setup = Setup {
    images: [
      "Bots/lambert_Albedo.1001.png", "Bots/lambert_Albedo.1002.png",
      "Bots/lambert_Normal.1001.png", "Bots/lambert_Normal.1002.png",
      "Bots/lambert_Roughness.1001.png",
    ],
    answers: "bots/lambert,Preview Robot,rename",
  }

  setup.expect_preview(1, """
    bots/preview-robot/  INCOMPLETE
      preview-robot_color_2k.1001.png      <- Bots/lambert_Albedo.1001.png
      preview-robot_color_2k.1002.png      <- Bots/lambert_Albedo.1002.png
      preview-robot_normal_2k.1001.png     <- Bots/lambert_Normal.1001.png
      preview-robot_normal_2k.1002.png     <- Bots/lambert_Normal.1002.png
      preview-robot_roughness_2k.1001.png  <- Bots/lambert_Roughness.1001.png
      missing at 2k, tile 1002: roughness (or glossiness)

    Materials: 0 complete, 1 incomplete.
    Images: 5 to copy, 0 already filed, 0 unfiled.
    This is a preview. Add --copy to file them.

    """)
}

const cliff_copies: List<(Text, Text)> = [
  ("lib/scans/rock-cliff/rock-cliff_color_4k.jpg", "Scans/vl4kbfjn_4K_Albedo.jpg"),
  ("lib/scans/rock-cliff/rock-cliff_normal_4k.jpg", "Scans/vl4kbfjn_4K_Normal.jpg"),
  ("lib/scans/rock-cliff/rock-cliff_roughness_4k.jpg", "Scans/vl4kbfjn_4K_Roughness.jpg"),
]

const cliff = Setup {
  images: cliff_copies.map(((_, path)) => path),
  size: square(4096),
  answers: "*/vl4kbfjn,Rock Cliff,rename\n",
}

test "a new name needs a letter or a digit" with scenarios {
  rows = "images,words,meaning\n*/vl4kbfjn,Rock Cliff,rename\n*/sand,--,rename\n"
  Setup { ..cliff, answers: rows }.play(() => {
    expect run_command("{file} --answers answers.csv")
      == refusal("the answers, line 3: expected a new name in the words, with a letter or a digit")
    expect library_files().is_empty()
  })
}

test "images are copied under the new name, and a second run has nothing to do" with scenarios {
  first = """
    scans/rock-cliff/  complete
      rock-cliff_color_4k.jpg      <- Scans/vl4kbfjn_4K_Albedo.jpg
      rock-cliff_normal_4k.jpg     <- Scans/vl4kbfjn_4K_Normal.jpg
      rock-cliff_roughness_4k.jpg  <- Scans/vl4kbfjn_4K_Roughness.jpg

    Materials: 1 complete, 0 incomplete.
    Images: 3 copied, 0 already filed, 0 unfiled.

    """
  second = """
    scans/rock-cliff/  complete
      rock-cliff_color_4k.jpg      <- Scans/vl4kbfjn_4K_Albedo.jpg  (already filed)
      rock-cliff_normal_4k.jpg     <- Scans/vl4kbfjn_4K_Normal.jpg  (already filed)
      rock-cliff_roughness_4k.jpg  <- Scans/vl4kbfjn_4K_Roughness.jpg  (already filed)

    Materials: 1 complete, 0 incomplete.
    Images: 0 copied, 3 already filed, 0 unfiled.

    """
  cliff.play(() => {
    for stdout in [first, second] {
      expect run_command("{file} --answers answers.csv") == CommandResult { exit_code: 0, stdout }
      expect library_files() == Map.of_pairs(cliff_copies)
    }
  })
}

test "what was filed under the old name stays, and is copied again" with scenarios {
  cliff.play(() => {
    expect run_command(file).exit_code == 0
    before = library_files().map((path, contents) => (path, contents))
    expect before.size == 3 and run_command("{file} --answers answers.csv").exit_code == 0
    expect library_files() == Map.of_pairs(before + cliff_copies)
  })
}

test "an image that's filed under the new name keeps its slot" with scenarios {
  cliff.play(() => {
    other: (Text, Text) = ("lib/scans/rock-cliff/rock-cliff_color_4k.png", "another cliff")
    write_file(other.0, other.1)
    expect run_command("{file} --answers answers.csv").exit_code == 1
    expect library_files() == Map.of_pairs([other] + cliff_copies[1..])
  })
}
