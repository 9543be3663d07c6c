// The report, the exit code and bad input. Other whole runs are tested under their subjects.
import server/scenarios { CommandResult, read_file, run_command, write_file }
import ./runs { Setup, file, library_files, oak, preview, refusal, write_link, write_list }
import ./samples { square }

test "the preview shows a folder for each material, and what needs attention" with scenarios {
  setup = Setup {
    images: oak
      + ["B/bot_color.1001.png", "B/bot_normal.1001.png", "B/bot_color.1002.png", "B/bot.png"],
  }

  setup.play(() => {
    write_file("in/A/license.txt", "")
    write_file("in/A/._Oak_COL_2K.jpg", "")
    write_file("in/A/Oak_AO.png", "")
    expect run_command(preview) == CommandResult {
      exit_code: 1,
      stdout: """
        a/oak/  complete
          oak_color_2k.jpg       <- A/Oak_COL_2K.jpg
          oak_glossiness_2k.jpg  <- A/Oak_GLOSS_2K.jpg
          oak_normal_2k.png      <- A/Oak_NRM_2K.png

        b/bot/  INCOMPLETE
          bot_color_2k.1001.png   <- B/bot_color.1001.png
          bot_color_2k.1002.png   <- B/bot_color.1002.png
          bot_normal_2k.1001.png  <- B/bot_normal.1001.png
          missing at 2k, tile 1001: roughness (or glossiness)
          missing at 2k, tile 1002: normal (or bump or height), roughness (or glossiness)

        Unfiled
          A/Oak_AO.png: the list of dimensions leaves it out
          B/bot.png: it looks like a preview

        Materials: 1 complete, 1 incomplete.
        Images: 6 to copy, 0 already filed, 2 unfiled.
        Other files, ignored: 2.
        This is a preview. Add --copy to file them.

        """,
    }
  })
}

test "it exits with 0 only when nothing needs attention" with scenarios {
  Setup { images: oak + ["A/Oak_NRM_2K.tiff"] }.play(() => {
    expect run_command(preview).exit_code == 1
    expect run_command("{preview} --prefer TIFF").stdout.contains("a/oak/  complete")
    loose: List<Text> = oak.map(path => path[2..])
    for path in loose { write_file("more/{path}", "") }
    write_list(loose.map(path => (path, square(2048))))
    result = run_command("more lib --sizes sizes.csv")
    expect result.exit_code == 0 and result.stdout.starts_with("more/oak/  complete")
  })
}

test "bad input is refused" with scenarios {
  Setup { images: oak }.play(() => {
    expect run_command("x lib --sizes sizes.csv") == refusal(`"x": no such file or folder`)
    expect run_command("in lib --sizes x") == refusal(`"x": no such file or folder`)
    expect run_command("{preview} --prefer doc").exit_code == 2
    for library in ["in", "in/lib", "."] {
      expect run_command("in {library} --sizes sizes.csv")
        == refusal("SOURCE and LIBRARY must be apart, with neither inside the other")
    }

    write_file("sizes.csv", "a.png,1,1\nb.png\n")
    expect run_command(preview)
      == refusal("the list of dimensions, line 2: expected a path, a width and a height")
  })
}

test "a variant borrows nothing while its own map is inverted" with scenarios {
  setup = Setup {
    images: [
      "Woods/Oak_Color.png", "Woods/Oak_Normal.png", "Woods/Oak_Roughness.png",
      "Woods/Oak_Color_Dry.png", "Woods/Oak_Color_Wet.png", "Woods/Oak_Roughness_Wet_Inverted.png",
    ],
  }

  setup.expect_preview(1, """
    woods/oak/  complete
      oak_color_2k.png      <- Woods/Oak_Color.png
      oak_normal_2k.png     <- Woods/Oak_Normal.png
      oak_roughness_2k.png  <- Woods/Oak_Roughness.png

    woods/oak-dry/  complete
      oak-dry_color_2k.png      <- Woods/Oak_Color_Dry.png
      oak-dry_normal_2k.png     <- Woods/Oak_Normal.png
      oak-dry_roughness_2k.png  <- Woods/Oak_Roughness.png

    woods/oak-wet/  INCOMPLETE
      oak-wet_color_2k.png  <- Woods/Oak_Color_Wet.png
      missing at 2k: normal (or bump or height), roughness (or glossiness)

    Unfiled
      Woods/Oak_Roughness_Wet_Inverted.png: its name says that it's inverted, so it may mean the opposite

    Materials: 2 complete, 1 incomplete.
    Images: 7 to copy, 0 already filed, 1 unfiled.
    This is a preview. Add --copy to file them.

    """)
}

test "only a doubt that may be a variant's own stops it borrowing" with scenarios {
  setup = Setup {
    images: [
      "Woods/Oak_Color.png", "Woods/Oak_Normal.png", "Woods/Oak_Roughness.png",
      "Woods/Oak_Color_Dry.png", "Woods/Oak_Color_Wet.png", "Woods/Oak_Roughness_Dry_Gloss.png",
      "Woods/Elm_Roughness_Wet_Inverted.png", "Woods/Oak_Preview_Wet.png",
      "Woods/Oak_Thickness_Wet.png", "Yard/Oak_Roughness_Wet_Inverted.png",
    ],
  }

  setup.expect_preview(1, """
    woods/oak/  complete
      oak_color_2k.png      <- Woods/Oak_Color.png
      oak_normal_2k.png     <- Woods/Oak_Normal.png
      oak_roughness_2k.png  <- Woods/Oak_Roughness.png

    woods/oak-dry/  INCOMPLETE
      oak-dry_color_2k.png  <- Woods/Oak_Color_Dry.png
      missing at 2k: normal (or bump or height), roughness (or glossiness)

    woods/oak-wet/  complete
      oak-wet_color_2k.png      <- Woods/Oak_Color_Wet.png
      oak-wet_normal_2k.png     <- Woods/Oak_Normal.png
      oak-wet_roughness_2k.png  <- Woods/Oak_Roughness.png

    Unfiled
      Woods/Elm_Roughness_Wet_Inverted.png: its name says that it's inverted, so it may mean the opposite
      Woods/Oak_Preview_Wet.png: it looks like a preview
      Woods/Oak_Roughness_Dry_Gloss.png: its name could mean more than one property
      Woods/Oak_Thickness_Wet.png: its name gives no known property
      Yard/Oak_Roughness_Wet_Inverted.png: its name says that it's inverted, so it may mean the opposite

    Materials: 2 complete, 1 incomplete.
    Images: 7 to copy, 0 already filed, 5 unfiled.
    This is a preview. Add --copy to file them.

    """)
}

test "a variant's own image is filed once the list is mended" with scenarios {
  setup = Setup {
    images: [
      "A/Oak_COL_2K.png", "A/Oak_NRM_2K.png", "A/Oak_COL_Wet_2K.png", "A/Oak_NRM_Wet_2K.png",
    ],
  }

  setup.play(() => {
    list = read_file("sizes.csv") else panic("it was just written")
    write_file("sizes.csv", list.replace("NRM_Wet_2K.png,2048,2048", "NRM_Wet_2K.png,512,512"))
    _ = run_command(file)
    write_file("sizes.csv", list)
    _ = run_command(file)
    expect read_file("lib/a/oak-wet/oak-wet_normal_2k.png") == "A/Oak_NRM_Wet_2K.png"
  })
}

test "a variant's own image is filed once its name is mended" with scenarios {
  oaks: List<Text> = ["A/Oak_COL.png", "A/Oak_RGH.png", "A/Oak_COL_Wet.png"]
  Setup { images: oaks + ["A/Oak_RGH_Wet_Inverted.png"] }.play(() => {
    _ = run_command(file)
    mended = oaks + ["A/Oak_RGH_Wet.png"]
    for path in mended { write_file("mended/{path}", path) }
    write_list(mended.map(path => (path, square(2048))))
    _ = run_command("mended lib --sizes sizes.csv --copy")
    expect read_file("lib/a/oak-wet/oak-wet_roughness_2k.png") == "A/Oak_RGH_Wet.png"
  })
}

test "a variant whose own map is a link isn't given another in its place" with scenarios {
  Setup { images: ["A/Oak_COL.png", "A/Oak_NRM.png", "A/Oak_COL_Wet.png"] }.play(() => {
    write_link("in/A/Oak_NRM_Wet.png", "elsewhere.png")
    expect run_command(file).stdout.contains("A/Oak_NRM_Wet.png: it's a link")
    expect read_file("lib/a/oak-wet/oak-wet_normal_2k.png") is none
  })
}

test "renamed materials are reported in the order of their new names" with scenarios {
  setup = Setup {
    images: [
      "Scans/vl4kbfjn_4K_Albedo.jpg", "Scans/vl4kbfjn_4K_Normal.jpg",
      "Scans/vl4kbfjn_4K_Roughness.jpg", "Scans/Sand_4K_Albedo.jpg", "Scans/Sand_4K_Normal.jpg",
      "Scans/Sand_4K_Roughness.jpg", "Scans/ujzhahdfa_4K_Albedo.jpg",
      "Scans/ujzhahdfa_4K_Normal.jpg", "Scans/ujzhahdfa_4K_Roughness.jpg",
    ],
    size: square(4096),
    answers: """
      images,words,meaning
      */vl4kbfjn,RockCliff,rename
      scans/ujzhahdfa/,Tree_Stump 02,rename
      """,
  }

  setup.expect_preview(0, """
    scans/rock-cliff/  complete
      rock-cliff_color_4k.jpg      <- Scans/vl4kbfjn_4K_Albedo.jpg
      rock-cliff_normal_4k.jpg     <- Scans/vl4kbfjn_4K_Normal.jpg
      rock-cliff_roughness_4k.jpg  <- Scans/vl4kbfjn_4K_Roughness.jpg

    scans/sand/  complete
      sand_color_4k.jpg      <- Scans/Sand_4K_Albedo.jpg
      sand_normal_4k.jpg     <- Scans/Sand_4K_Normal.jpg
      sand_roughness_4k.jpg  <- Scans/Sand_4K_Roughness.jpg

    scans/tree-stump-02/  complete
      tree-stump-02_color_4k.jpg      <- Scans/ujzhahdfa_4K_Albedo.jpg
      tree-stump-02_normal_4k.jpg     <- Scans/ujzhahdfa_4K_Normal.jpg
      tree-stump-02_roughness_4k.jpg  <- Scans/ujzhahdfa_4K_Roughness.jpg

    Materials: 3 complete, 0 incomplete.
    Images: 9 to copy, 0 already filed, 0 unfiled.
    This is a preview. Add --copy to file them.

    """)
}

test "a rename joins materials, but only within a pack" with scenarios {
  setup = Setup {
    images: [
      "Floors/Oka_Albedo.png", "Floors/Oka_Normal.png", "Floors/Oka_Roughness.png",
      "Woods/Oak_Color.png", "Woods/Oak_Normal.png", "Woods/Oka_Roughness.png",
    ],
    answers: "*/oka,oak,rename",
  }

  setup.expect_preview(0, """
    floors/oak/  complete
      oak_color_2k.png      <- Floors/Oka_Albedo.png
      oak_normal_2k.png     <- Floors/Oka_Normal.png
      oak_roughness_2k.png  <- Floors/Oka_Roughness.png

    woods/oak/  complete
      oak_color_2k.png      <- Woods/Oak_Color.png
      oak_normal_2k.png     <- Woods/Oak_Normal.png
      oak_roughness_2k.png  <- Woods/Oka_Roughness.png

    Materials: 2 complete, 0 incomplete.
    Images: 6 to copy, 0 already filed, 0 unfiled.
    This is a preview. Add --copy to file them.

    """)
}

test "a material takes its first rename row once, and an image takes none" with scenarios {
  setup = Setup {
    images: ["Props/Box_BaseMap.png", "Props/Box_Normal.png", "Props/Box_Roughness.png"],
    unlisted: ["Props/Previews/Box.png"],
    answers: """
      images,words,meaning
      Props/*,Barrel,rename
      *,Wooden Crate,rename
      props/box,Chest,rename
      props/wooden-crate,Trunk,rename
      */Previews/*,,skip
      Props/*,BaseMap,color
      """,
  }

  setup.expect_preview(0, """
    props/wooden-crate/  complete
      wooden-crate_color_2k.png      <- Props/Box_BaseMap.png
      wooden-crate_normal_2k.png     <- Props/Box_Normal.png
      wooden-crate_roughness_2k.png  <- Props/Box_Roughness.png

    Skipped
      Props/Previews/Box.png: line 6 of the answers

    Materials: 1 complete, 0 incomplete.
    Images: 3 to copy, 0 already filed, 0 unfiled, 1 skipped.
    Unused answers, by line: 2, 4, 5.
    This is a preview. Add --copy to file them.

    """)
}

test "a variant is renamed by itself, with what it borrowed" with scenarios {
  setup = Setup {
    images: [
      "Acme/Oak_COL_VAR1_1K.png", "Acme/Oak_NRM_1K.png", "Acme/Oak_ROUGH_1K.png",
      "Acme/Oak_COL_VAR2_1K.png", "Acme/Oak_COL_1K.png",
    ],
    size: square(1024),
    answers: """
      acme/oak,Pale Oak,rename
      acme/oak-var1,Dark Gloss,rename
      """,
  }

  setup.expect_preview(0, """
    acme/dark-gloss/  complete
      dark-gloss_color_1k.png      <- Acme/Oak_COL_VAR1_1K.png
      dark-gloss_normal_1k.png     <- Acme/Oak_NRM_1K.png
      dark-gloss_roughness_1k.png  <- Acme/Oak_ROUGH_1K.png

    acme/oak-var2/  complete
      oak-var2_color_1k.png      <- Acme/Oak_COL_VAR2_1K.png
      oak-var2_normal_1k.png     <- Acme/Oak_NRM_1K.png
      oak-var2_roughness_1k.png  <- Acme/Oak_ROUGH_1K.png

    acme/pale-oak/  complete
      pale-oak_color_1k.png      <- Acme/Oak_COL_1K.png
      pale-oak_normal_1k.png     <- Acme/Oak_NRM_1K.png
      pale-oak_roughness_1k.png  <- Acme/Oak_ROUGH_1K.png

    Materials: 3 complete, 0 incomplete.
    Images: 9 to copy, 0 already filed, 0 unfiled.
    This is a preview. Add --copy to file them.

    """)
}

test "a renamed set keeps its tiles, and Preview is only a name" with scenarios {
  setup = Setup {
    images: [
      "Bots/lambert_Albedo.1001.png", "Bots/lambert_Albedo.1002.png",
      "Bots/lambert_Normal.1001.png", "Bots/lambert_Normal.1002.png",
      "Bots/lambert_Roughness.1001.png",
    ],
    answers: "bots/lambert,Preview Robot,rename",
  }

  setup.expect_preview(1, """
    bots/preview-robot/  INCOMPLETE
      preview-robot_color_2k.1001.png      <- Bots/lambert_Albedo.1001.png
      preview-robot_color_2k.1002.png      <- Bots/lambert_Albedo.1002.png
      preview-robot_normal_2k.1001.png     <- Bots/lambert_Normal.1001.png
      preview-robot_normal_2k.1002.png     <- Bots/lambert_Normal.1002.png
      preview-robot_roughness_2k.1001.png  <- Bots/lambert_Roughness.1001.png
      missing at 2k, tile 1002: roughness (or glossiness)

    Materials: 0 complete, 1 incomplete.
    Images: 5 to copy, 0 already filed, 0 unfiled.
    This is a preview. Add --copy to file them.

    """)
}

const cliff_copies: List<(Text, Text)> = [
  ("lib/scans/rock-cliff/rock-cliff_color_4k.jpg", "Scans/vl4kbfjn_4K_Albedo.jpg"),
  ("lib/scans/rock-cliff/rock-cliff_normal_4k.jpg", "Scans/vl4kbfjn_4K_Normal.jpg"),
  ("lib/scans/rock-cliff/rock-cliff_roughness_4k.jpg", "Scans/vl4kbfjn_4K_Roughness.jpg"),
]

const cliff = Setup {
  images: cliff_copies.map(((_, path)) => path),
  size: square(4096),
  answers: "*/vl4kbfjn,Rock Cliff,rename\n",
}

test "a new name needs a letter or a digit" with scenarios {
  rows = "images,words,meaning\n*/vl4kbfjn,Rock Cliff,rename\n*/sand,--,rename\n"
  Setup { ..cliff, answers: rows }.play(() => {
    expect run_command("{file} --answers answers.csv")
      == refusal("the answers, line 3: expected a new name in the words, with a letter or a digit")
    expect library_files().is_empty()
  })
}

test "images are copied under the new name, and a second run has nothing to do" with scenarios {
  first = """
    scans/rock-cliff/  complete
      rock-cliff_color_4k.jpg      <- Scans/vl4kbfjn_4K_Albedo.jpg
      rock-cliff_normal_4k.jpg     <- Scans/vl4kbfjn_4K_Normal.jpg
      rock-cliff_roughness_4k.jpg  <- Scans/vl4kbfjn_4K_Roughness.jpg

    Materials: 1 complete, 0 incomplete.
    Images: 3 copied, 0 already filed, 0 unfiled.

    """
  second = """
    scans/rock-cliff/  complete
      rock-cliff_color_4k.jpg      <- Scans/vl4kbfjn_4K_Albedo.jpg  (already filed)
      rock-cliff_normal_4k.jpg     <- Scans/vl4kbfjn_4K_Normal.jpg  (already filed)
      rock-cliff_roughness_4k.jpg  <- Scans/vl4kbfjn_4K_Roughness.jpg  (already filed)

    Materials: 1 complete, 0 incomplete.
    Images: 0 copied, 3 already filed, 0 unfiled.

    """
  cliff.play(() => {
    for stdout in [first, second] {
      expect run_command("{file} --answers answers.csv") == CommandResult { exit_code: 0, stdout }
      expect library_files() == Map.of_pairs(cliff_copies)
    }
  })
}

test "what was filed under the old name stays, and is copied again" with scenarios {
  cliff.play(() => {
    expect run_command(file).exit_code == 0
    before = library_files().map((path, contents) => (path, contents))
    expect before.size == 3 and run_command("{file} --answers answers.csv").exit_code == 0
    expect library_files() == Map.of_pairs(before + cliff_copies)
  })
}

test "an image that's filed under the new name keeps its slot" with scenarios {
  cliff.play(() => {
    other: (Text, Text) = ("lib/scans/rock-cliff/rock-cliff_color_4k.png", "another cliff")
    write_file(other.0, other.1)
    expect run_command("{file} --answers answers.csv").exit_code == 1
    expect library_files() == Map.of_pairs([other] + cliff_copies[1..])
  })
}

test "a material isn't lent the maps of one that's named like its pack" with scenarios {
  setup = Setup {
    images: [
      "Brick/Color_Brick.png", "Brick/Normal_Brick.png", "Brick/Roughness_Brick.png",
      "Brick/Color_Graffiti.png", "Woods/Oak/COL_VAR1.png", "Woods/Oak/COL_VAR2.png",
      "Woods/Oak/Normal.png", "Woods/Oak/Roughness.png",
    ],
  }

  setup.expect_preview(1, """
    brick/brick/  complete
      brick_color_2k.png      <- Brick/Color_Brick.png
      brick_normal_2k.png     <- Brick/Normal_Brick.png
      brick_roughness_2k.png  <- Brick/Roughness_Brick.png

    brick/graffiti/  INCOMPLETE
      graffiti_color_2k.png  <- Brick/Color_Graffiti.png
      missing at 2k: normal (or bump or height), roughness (or glossiness)

    woods/oak-var1/  complete
      oak-var1_color_2k.png      <- Woods/Oak/COL_VAR1.png
      oak-var1_normal_2k.png     <- Woods/Oak/Normal.png
      oak-var1_roughness_2k.png  <- Woods/Oak/Roughness.png

    woods/oak-var2/  complete
      oak-var2_color_2k.png      <- Woods/Oak/COL_VAR2.png
      oak-var2_normal_2k.png     <- Woods/Oak/Normal.png
      oak-var2_roughness_2k.png  <- Woods/Oak/Roughness.png

    Materials: 3 complete, 1 incomplete.
    Images: 10 to copy, 0 already filed, 0 unfiled.
    This is a preview. Add --copy to file them.

    """)
}

test "a variant doesn't borrow if a rename joins it to a map that the list leaves out"
    with scenarios {
  setup = Setup {
    images: ["W/Oak_Color.png", "W/Oak_Normal.png", "W/Oak_Roughness.png", "W/Oak_Color_Wet.png"],
    unlisted: ["W/Oka_Roughness_Wet.png"],
    answers: "w/oka-wet,Oak Wet,rename",
  }

  setup.expect_preview(1, """
    w/oak/  complete
      oak_color_2k.png      <- W/Oak_Color.png
      oak_normal_2k.png     <- W/Oak_Normal.png
      oak_roughness_2k.png  <- W/Oak_Roughness.png

    w/oak-wet/  INCOMPLETE
      oak-wet_color_2k.png  <- W/Oak_Color_Wet.png
      missing at 2k: normal (or bump or height), roughness (or glossiness)

    Unfiled
      W/Oka_Roughness_Wet.png: the list of dimensions leaves it out

    Materials: 1 complete, 1 incomplete.
    Images: 4 to copy, 0 already filed, 1 unfiled.
    This is a preview. Add --copy to file them.

    """)
}

test "a joined set's own image beats a borrowed one in a preferred format" with scenarios {
  setup = Setup {
    images: [
      "W/Oak_Color.png", "W/Oak_Normal.png", "W/Oak_Roughness.png", "W/Oak_Color_Wet.png",
      "W/Oka_Roughness_Wet.jpg",
    ],
    answers: "w/oka-wet,Oak Wet,rename",
  }

  setup.expect_preview(
    0,
    """
      w/oak/  complete
        oak_color_2k.png      <- W/Oak_Color.png
        oak_normal_2k.png     <- W/Oak_Normal.png
        oak_roughness_2k.png  <- W/Oak_Roughness.png

      w/oak-wet/  complete
        oak-wet_color_2k.png      <- W/Oak_Color_Wet.png
        oak-wet_normal_2k.png     <- W/Oak_Normal.png
        oak-wet_roughness_2k.jpg  <- W/Oka_Roughness_Wet.jpg

      Materials: 2 complete, 0 incomplete.
      Images: 6 to copy, 0 already filed, 0 unfiled.
      This is a preview. Add --copy to file them.

      """,
    options: "--prefer png",
  )
}
