// The report, the exit code and bad input. Other whole runs are tested under their subjects.
import server/scenarios { CommandResult, read_file, run_command, write_file }
import ./runs {
  Setup, file, library_files, oak, oak_copies, preview, refusal, write_link, write_list,
}
import ./samples { square }

test "the preview shows a folder for each material, and what needs attention" with scenarios {
  setup = Setup {
    images: oak
      + ["B/bot_color.1001.png", "B/bot_normal.1001.png", "B/bot_color.1002.png", "B/bot.png"],
  }

  setup.play(() => {
    write_file("in/A/license.txt", "")
    write_file("in/A/._Oak_COL_2K.jpg", "")
    write_file("in/A/Oak_AO.png", "")
    expect run_command(preview) == CommandResult {
      exit_code: 1,
      stdout: """
        a/oak/  complete
          oak_color_2k.jpg       <- A/Oak_COL_2K.jpg
          oak_glossiness_2k.jpg  <- A/Oak_GLOSS_2K.jpg
          oak_normal_2k.png      <- A/Oak_NRM_2K.png

        b/bot/  INCOMPLETE
          bot_color_2k.1001.png   <- B/bot_color.1001.png
          bot_color_2k.1002.png   <- B/bot_color.1002.png
          bot_normal_2k.1001.png  <- B/bot_normal.1001.png
          missing at 2k, tile 1001: roughness (or glossiness)
          missing at 2k, tile 1002: normal (or bump or height), roughness (or glossiness)

        Unfiled
          A/Oak_AO.png: the list of dimensions leaves it out
          B/bot.png: it looks like a preview

        Materials: 1 complete, 1 incomplete.
        Images: 6 to copy, 0 already filed, 2 unfiled.
        Other files, ignored: 2.
        This is a preview. Add --copy to file them.

        """,
    }
  })
}

test "it exits with 0 only when nothing needs attention" with scenarios {
  Setup { images: oak + ["A/Oak_NRM_2K.tiff"] }.play(() => {
    expect run_command(preview).exit_code == 1
    expect run_command("{preview} --prefer TIFF").stdout.contains("a/oak/  complete")
    loose: List<Text> = oak.map(path => path[2..])
    for path in loose { write_file("more/{path}", "") }
    write_list(loose.map(path => (path, square(2048))))
    result = run_command("more lib --sizes sizes.csv")
    expect result.exit_code == 0 and result.stdout.starts_with("more/oak/  complete")
  })
}

test "bad input is refused" with scenarios {
  Setup { images: oak }.play(() => {
    expect run_command("x lib --sizes sizes.csv") == refusal(`"x": no such file or folder`)
    expect run_command("in lib --sizes x") == refusal(`"x": no such file or folder`)
    expect run_command("{preview} --prefer doc").exit_code == 2
    for library in ["in", "in/lib", "."] {
      expect run_command("in {library} --sizes sizes.csv")
        == refusal("SOURCE and LIBRARY must be apart, with neither inside the other")
    }

    write_file("sizes.csv", "a.png,1,1\nb.png\n")
    expect run_command(preview)
      == refusal("the list of dimensions, line 2: expected a path, a width and a height")
  })
}

test "a variant borrows nothing while its own map is inverted" with scenarios {
  setup = Setup {
    images: [
      "Woods/Oak_Color.png", "Woods/Oak_Normal.png", "Woods/Oak_Roughness.png",
      "Woods/Oak_Color_Dry.png", "Woods/Oak_Color_Wet.png", "Woods/Oak_Roughness_Wet_Inverted.png",
    ],
  }

  setup.expect_preview(1, """
    woods/oak/  complete
      oak_color_2k.png      <- Woods/Oak_Color.png
      oak_normal_2k.png     <- Woods/Oak_Normal.png
      oak_roughness_2k.png  <- Woods/Oak_Roughness.png

    woods/oak-dry/  complete
      oak-dry_color_2k.png      <- Woods/Oak_Color_Dry.png
      oak-dry_normal_2k.png     <- Woods/Oak_Normal.png
      oak-dry_roughness_2k.png  <- Woods/Oak_Roughness.png

    woods/oak-wet/  INCOMPLETE
      oak-wet_color_2k.png  <- Woods/Oak_Color_Wet.png
      missing at 2k: normal (or bump or height), roughness (or glossiness)

    Unfiled
      Woods/Oak_Roughness_Wet_Inverted.png: its name says that it's inverted, so it may mean the opposite

    Materials: 2 complete, 1 incomplete.
    Images: 7 to copy, 0 already filed, 1 unfiled.
    This is a preview. Add --copy to file them.

    """)
}

test "only a doubt that may be a variant's own stops it borrowing" with scenarios {
  setup = Setup {
    images: [
      "Woods/Oak_Color.png", "Woods/Oak_Normal.png", "Woods/Oak_Roughness.png",
      "Woods/Oak_Color_Dry.png", "Woods/Oak_Color_Wet.png", "Woods/Oak_Roughness_Dry_Gloss.png",
      "Woods/Elm_Roughness_Wet_Inverted.png", "Woods/Oak_Preview_Wet.png",
      "Woods/Oak_Thickness_Wet.png", "Yard/Oak_Roughness_Wet_Inverted.png",
    ],
  }

  setup.expect_preview(1, """
    woods/oak/  complete
      oak_color_2k.png      <- Woods/Oak_Color.png
      oak_normal_2k.png     <- Woods/Oak_Normal.png
      oak_roughness_2k.png  <- Woods/Oak_Roughness.png

    woods/oak-dry/  INCOMPLETE
      oak-dry_color_2k.png  <- Woods/Oak_Color_Dry.png
      missing at 2k: normal (or bump or height), roughness (or glossiness)

    woods/oak-wet/  complete
      oak-wet_color_2k.png      <- Woods/Oak_Color_Wet.png
      oak-wet_normal_2k.png     <- Woods/Oak_Normal.png
      oak-wet_roughness_2k.png  <- Woods/Oak_Roughness.png

    Unfiled
      Woods/Elm_Roughness_Wet_Inverted.png: its name says that it's inverted, so it may mean the opposite
      Woods/Oak_Preview_Wet.png: it looks like a preview
      Woods/Oak_Roughness_Dry_Gloss.png: its name could mean more than one property
      Woods/Oak_Thickness_Wet.png: its name gives no known property
      Yard/Oak_Roughness_Wet_Inverted.png: its name says that it's inverted, so it may mean the opposite

    Materials: 2 complete, 1 incomplete.
    Images: 7 to copy, 0 already filed, 5 unfiled.
    This is a preview. Add --copy to file them.

    """)
}

test "a variant's own image is filed once the list is mended" with scenarios {
  setup = Setup {
    images: [
      "A/Oak_COL_2K.png", "A/Oak_NRM_2K.png", "A/Oak_COL_Wet_2K.png", "A/Oak_NRM_Wet_2K.png",
    ],
  }

  setup.play(() => {
    list = read_file("sizes.csv") else panic("it was just written")
    write_file("sizes.csv", list.replace("NRM_Wet_2K.png,2048,2048", "NRM_Wet_2K.png,512,512"))
    _ = run_command(file)
    write_file("sizes.csv", list)
    _ = run_command(file)
    expect read_file("lib/a/oak-wet/oak-wet_normal_2k.png") == "A/Oak_NRM_Wet_2K.png"
  })
}

test "a variant's own image is filed once its name is mended" with scenarios {
  oaks: List<Text> = ["A/Oak_COL.png", "A/Oak_RGH.png", "A/Oak_COL_Wet.png"]
  Setup { images: oaks + ["A/Oak_RGH_Wet_Inverted.png"] }.play(() => {
    _ = run_command(file)
    mended = oaks + ["A/Oak_RGH_Wet.png"]
    for path in mended { write_file("mended/{path}", path) }
    write_list(mended.map(path => (path, square(2048))))
    _ = run_command("mended lib --sizes sizes.csv --copy")
    expect read_file("lib/a/oak-wet/oak-wet_roughness_2k.png") == "A/Oak_RGH_Wet.png"
  })
}

test "a variant whose own map is a link isn't given another in its place" with scenarios {
  Setup { images: ["A/Oak_COL.png", "A/Oak_NRM.png", "A/Oak_COL_Wet.png"] }.play(() => {
    write_link("in/A/Oak_NRM_Wet.png", "elsewhere.png")
    expect run_command(file).stdout.contains("A/Oak_NRM_Wet.png: it's a link")
    expect read_file("lib/a/oak-wet/oak-wet_normal_2k.png") is none
  })
}

test "answered images are copied, and skipped ones never are" with scenarios {
  Setup { images: oak + ["A/Oak_Relief.png", "A/Oak_AO.png"] }.play(() => {
    write_link("in/A/Elm_AO.png", "Oak_AO.png")
    write_file("in/A/license.txt", "")
    write_file("answers.csv", "*,Relief,height\n*,AO,skip\nB/*,,skip\n")
    result = run_command("{file} --answers answers.csv")
    expect result.exit_code == 0 and result.stdout.ends_with("""
      Skipped
        A/Elm_AO.png: line 2 of the answers
        A/Oak_AO.png: line 2 of the answers

      Materials: 1 complete, 0 incomplete.
      Images: 4 copied, 0 already filed, 0 unfiled, 2 skipped.
      Unused answers, by line: 3.
      Other files, ignored: 1.

      """)
    copies = Map.of_pairs(oak_copies + [("lib/a/oak/oak_height_2k.png", "A/Oak_Relief.png")])
    expect library_files() == copies

    // Changing an answer moves and removes nothing.
    write_file("answers.csv", "*,Relief,bump\n*,,skip\n")
    expect run_command("{file} --answers answers.csv").exit_code == 0
    expect read_file("lib/a/oak/oak_bump_2k.png") == "A/Oak_Relief.png"
    for path, contents in copies { expect read_file(path) == contents }
  })
}

test "bad answers are refused before anything is written" with scenarios {
  Setup { images: oak }.play(() => {
    command = "{file} --answers answers.csv"
    expect run_command(command) == refusal(`"answers.csv": no such file or folder`)
    write_file("answers.csv", "*,AO,skip\n\n,,color\n")
    expect run_command(command)
      == refusal("the answers, line 3: expected a pattern for the images, such as *")
    write_file("answers.csv", "*,AO,skip\n\"*,,color\n*,,skip\n")
    result = run_command(command)
    expect result.exit_code == 2 and result.stderr.contains("line 2")
    expect library_files().is_empty()
  })
}

test "words settle a property in the images that a row names" with scenarios {
  setup = Setup {
    images: [
      "Other/Keg_BaseMap.png", "Other/Keg_Normal.png", "Other/Keg_Roughness.png",
      "Props/Barrel_Normal_2K.png", "Props/Barrel_Roughness_2K.png", "Props/Barrel_base_map_2K.png",
      "Props/textures/Crate_AlbedoTransparency.1001.png",
      "Props/textures/Crate_AlbedoTransparency.1002.png",
      "Props/textures/Crate_MetallicSmoothness.1001.png",
      "Props/textures/Crate_MetallicSmoothness.1002.png", "Props/textures/Crate_Normal.1001.png",
      "Props/textures/Crate_Normal.1002.png",
    ],
    answers: """
      images,words,meaning
      Props/*,BaseMap,color
      Props/*,Albedo Transparency,color
      """,
  }

  setup.expect_preview(1, """
    other/keg/  INCOMPLETE
      keg_normal_2k.png     <- Other/Keg_Normal.png
      keg_roughness_2k.png  <- Other/Keg_Roughness.png
      missing at 2k: color

    props/barrel/  complete
      barrel_color_2k.png      <- Props/Barrel_base_map_2K.png
      barrel_normal_2k.png     <- Props/Barrel_Normal_2K.png
      barrel_roughness_2k.png  <- Props/Barrel_Roughness_2K.png

    props/crate/  complete
      crate_color_2k.1001.png                <- Props/textures/Crate_AlbedoTransparency.1001.png
      crate_color_2k.1002.png                <- Props/textures/Crate_AlbedoTransparency.1002.png
      crate_metallic-smoothness_2k.1001.png  <- Props/textures/Crate_MetallicSmoothness.1001.png
      crate_metallic-smoothness_2k.1002.png  <- Props/textures/Crate_MetallicSmoothness.1002.png
      crate_normal_2k.1001.png               <- Props/textures/Crate_Normal.1001.png
      crate_normal_2k.1002.png               <- Props/textures/Crate_Normal.1002.png

    Unfiled
      Other/Keg_BaseMap.png: its name gives no known property

    Materials: 2 complete, 1 incomplete.
    Images: 11 to copy, 0 already filed, 1 unfiled.
    This is a preview. Add --copy to file them.

    """)
}

test "a row with no words settles names that give no property" with scenarios {
  setup = Setup {
    images: [
      "Walls/Previews/brick.png", "Walls/brick.png", "Walls/brick_4K.png", "Walls/brick_normal.png",
      "Walls/brick_roughness.png", "Walls/tower_2K.1001.png", "Walls/tower_2K.1002.png",
      "Walls/tower_normal_2K.1001.png", "Walls/tower_normal_2K.1002.png",
      "Walls/tower_roughness_2K.1001.png", "Walls/tower_roughness_2K.1002.png",
    ],
    answers: "Walls/*,,color",
  }

  setup.expect_preview(1, """
    walls/brick/  complete
      brick_color_2k.png      <- Walls/brick.png
      brick_normal_2k.png     <- Walls/brick_normal.png
      brick_roughness_2k.png  <- Walls/brick_roughness.png

    walls/tower/  complete
      tower_color_2k.1001.png      <- Walls/tower_2K.1001.png
      tower_color_2k.1002.png      <- Walls/tower_2K.1002.png
      tower_normal_2k.1001.png     <- Walls/tower_normal_2K.1001.png
      tower_normal_2k.1002.png     <- Walls/tower_normal_2K.1002.png
      tower_roughness_2k.1001.png  <- Walls/tower_roughness_2K.1001.png
      tower_roughness_2k.1002.png  <- Walls/tower_roughness_2K.1002.png

    Unfiled
      Walls/Previews/brick.png: it looks like a preview
      Walls/brick_4K.png: the resolution in its name disagrees with the list of dimensions

    Materials: 2 complete, 0 incomplete.
    Images: 9 to copy, 0 already filed, 2 unfiled.
    This is a preview. Add --copy to file them.

    """)
}

test "answers settle codes and letters, and inform their siblings" with scenarios {
  setup = Setup {
    images: [
      "Floors/concrete-019_b030.png", "Floors/concrete-019_d100.png",
      "Floors/concrete-019_g100.png", "Rocks/Rock_D.png", "Rocks/Rock_N.png", "Rocks/Rock_R.png",
      "Rocks/Rock_S.png",
    ],
    answers: """
      Rocks/*,R,specular
      *,d100,color
      *,b030,bump
      *,g100,glossiness
      """,
  }

  setup.expect_preview(0, """
    floors/concrete-019/  complete
      concrete-019_bump_2k.png        <- Floors/concrete-019_b030.png
      concrete-019_color_2k.png       <- Floors/concrete-019_d100.png
      concrete-019_glossiness_2k.png  <- Floors/concrete-019_g100.png

    rocks/rock/  complete
      rock_color_2k.png       <- Rocks/Rock_D.png
      rock_glossiness_2k.png  <- Rocks/Rock_S.png
      rock_normal_2k.png      <- Rocks/Rock_N.png
      rock_specular_2k.png    <- Rocks/Rock_R.png

    Materials: 2 complete, 0 incomplete.
    Images: 7 to copy, 0 already filed, 0 unfiled.
    This is a preview. Add --copy to file them.

    """)
}

test "skipped images and unused rows are reported, and need no attention" with scenarios {
  setup = Setup {
    images: [
      "Stump/Bark_4K_Albedo.jpg", "Stump/Bark_4K_Displacement.exr",
      "Stump/Bark_4K_Displacement.jpg", "Stump/Bark_4K_Normal_LOD1.jpg",
      "Stump/Bark_4K_Normal_LOD10.jpg", "Stump/Bark_4K_Roughness.jpg",
    ],
    size: square(4096),
    unlisted: ["Stump/Thumbs/Bark.png"],
    answers: """
      images,words,meaning
      stump/*,,skip
      *,Normal_LOD1,normal

      *,LOD,skip
      *Displacement.jpg,,skip
      */Thumbs/*,,skip
      *LOD10*,,skip
      """,
  }

  setup.expect_preview(0, """
    stump/bark/  complete
      bark_color_4k.jpg      <- Stump/Bark_4K_Albedo.jpg
      bark_height_4k.exr     <- Stump/Bark_4K_Displacement.exr
      bark_normal_4k.jpg     <- Stump/Bark_4K_Normal_LOD1.jpg
      bark_roughness_4k.jpg  <- Stump/Bark_4K_Roughness.jpg

    Skipped
      Stump/Bark_4K_Displacement.jpg: line 6 of the answers
      Stump/Bark_4K_Normal_LOD10.jpg: line 5 of the answers
      Stump/Thumbs/Bark.png: line 7 of the answers

    Materials: 1 complete, 0 incomplete.
    Images: 4 to copy, 0 already filed, 0 unfiled, 3 skipped.
    Unused answers, by line: 2, 8.
    This is a preview. Add --copy to file them.

    """)
}

test "no answer files an opposite or an inverted image" with scenarios {
  setup = Setup {
    images: [
      "Rocks/Rock_D.png", "Rocks/Rock_G.png", "Rocks/Rock_N.png", "Woods/Oak_Color.png",
      "Woods/Oak_Gloss.png", "Woods/Oak_Height_Inverted.png", "Woods/Oak_Normal.png",
      "Woods/Oak_Normal_DX.png",
    ],
    answers: """
      *,Gloss,roughness
      *,Normal,normal-gl
      *,G,roughness
      *,Height_Inverted,bump
      """,
  }

  setup.expect_preview(1, """
    rocks/rock/  INCOMPLETE
      rock_color_2k.png   <- Rocks/Rock_D.png
      rock_normal_2k.png  <- Rocks/Rock_N.png
      missing at 2k: roughness (or glossiness)

    woods/oak/  INCOMPLETE
      oak_color_2k.png      <- Woods/Oak_Color.png
      oak_normal-gl_2k.png  <- Woods/Oak_Normal.png
      missing at 2k: roughness (or glossiness)

    Unfiled
      Rocks/Rock_G.png: its answer is the opposite of what its name says
      Woods/Oak_Gloss.png: its answer is the opposite of what its name says
      Woods/Oak_Height_Inverted.png: its name says that it's inverted, so it may mean the opposite
      Woods/Oak_Normal_DX.png: its answer is the opposite of what its name says

    Materials: 0 complete, 2 incomplete.
    Images: 4 to copy, 0 already filed, 4 unfiled.
    This is a preview. Add --copy to file them.

    """)
}

test "a skipped image still informs its siblings, and its tile counts" with scenarios {
  setup = Setup {
    images: [
      "Bots/Hero_Color_1023.png", "Bots/Hero_Color_1024.png", "Bots/Hero_Normal_1023.png",
      "Bots/Hero_Normal_1024.png", "Bots/Hero_Roughness_1023.png", "Bots/Hero_Roughness_1024.png",
      "Rocks/Rock_C.png", "Rocks/Rock_D.png", "Rocks/Rock_N.png", "Rocks/Rock_R.png",
    ],
    size: square(1024),
    answers: """
      *_1023.png,,skip
      Rocks/Rock_C.png,,skip
      """,
  }

  setup.expect_preview(1, """
    bots/hero/  INCOMPLETE
      hero_color_1k.1024.png      <- Bots/Hero_Color_1024.png
      hero_normal_1k.1024.png     <- Bots/Hero_Normal_1024.png
      hero_roughness_1k.1024.png  <- Bots/Hero_Roughness_1024.png
      missing at 1k, tile 1023: color, normal (or bump or height), roughness (or glossiness)

    rocks/rock/  INCOMPLETE
      rock_height_1k.png     <- Rocks/Rock_D.png
      rock_normal_1k.png     <- Rocks/Rock_N.png
      rock_roughness_1k.png  <- Rocks/Rock_R.png
      missing at 1k: color

    Skipped
      Bots/Hero_Color_1023.png: line 1 of the answers
      Bots/Hero_Normal_1023.png: line 1 of the answers
      Bots/Hero_Roughness_1023.png: line 1 of the answers
      Rocks/Rock_C.png: line 2 of the answers

    Materials: 0 complete, 2 incomplete.
    Images: 6 to copy, 0 already filed, 0 unfiled, 4 skipped.
    This is a preview. Add --copy to file them.

    """)
}

test "an answered image is lent, and has rivals, like any other" with scenarios {
  setup = Setup {
    images: [
      "Woods/Elm_BaseMap.png", "Woods/Elm_Color.png", "Woods/Elm_Relief.png",
      "Woods/Elm_Roughness.png", "Woods/Oak_BaseMap.png", "Woods/Oak_BaseMap_Wet.png",
      "Woods/Oak_Relief.png", "Woods/Oak_Roughness.png", "Woods/Oak_Roughness_Wet_Inverted.png",
    ],
    answers: """
      *,Inverted,skip
      *,Relief,height
      *,BaseMap,color
      """,
  }

  setup.expect_preview(1, """
    woods/elm/  INCOMPLETE
      elm_height_2k.png     <- Woods/Elm_Relief.png
      elm_roughness_2k.png  <- Woods/Elm_Roughness.png
      missing at 2k: color

    woods/oak/  complete
      oak_color_2k.png      <- Woods/Oak_BaseMap.png
      oak_height_2k.png     <- Woods/Oak_Relief.png
      oak_roughness_2k.png  <- Woods/Oak_Roughness.png

    woods/oak-wet/  complete
      oak-wet_color_2k.png      <- Woods/Oak_BaseMap_Wet.png
      oak-wet_height_2k.png     <- Woods/Oak_Relief.png
      oak-wet_roughness_2k.png  <- Woods/Oak_Roughness.png

    Unfiled
      Woods/Elm_BaseMap.png: another image has the same property, tile and resolution
      Woods/Elm_Color.png: another image has the same property, tile and resolution

    Skipped
      Woods/Oak_Roughness_Wet_Inverted.png: line 1 of the answers

    Materials: 2 complete, 1 incomplete.
    Images: 8 to copy, 0 already filed, 2 unfiled, 1 skipped.
    This is a preview. Add --copy to file them.

    """)
}

test "an answer can't swallow a tile" with scenarios {
  setup = Setup {
    images: [
      "Woods/Oak_BaseMap.1001.png", "Woods/Oak_Normal.1001.png", "Woods/Oak_Roughness.1001.png",
    ],
  }

  setup.play(() => {
    write_file("answers.csv", "images,words,meaning\n*,Relief,height\n*,BaseMap.1001,color\n")
    expect run_command("{file} --answers answers.csv")
      == refusal("the answers, line 3: the words can't hold a number from 1001 to 1999")
    expect library_files().is_empty()
  })
}

test "renamed materials are reported in the order of their new names" with scenarios {
  setup = Setup {
    images: [
      "Scans/vl4kbfjn_4K_Albedo.jpg", "Scans/vl4kbfjn_4K_Normal.jpg",
      "Scans/vl4kbfjn_4K_Roughness.jpg", "Scans/Sand_4K_Albedo.jpg", "Scans/Sand_4K_Normal.jpg",
      "Scans/Sand_4K_Roughness.jpg", "Scans/ujzhahdfa_4K_Albedo.jpg",
      "Scans/ujzhahdfa_4K_Normal.jpg", "Scans/ujzhahdfa_4K_Roughness.jpg",
    ],
    size: square(4096),
    answers: """
      images,words,meaning
      */vl4kbfjn,RockCliff,rename
      scans/ujzhahdfa/,Tree_Stump 02,rename
      """,
  }

  setup.expect_preview(0, """
    scans/rock-cliff/  complete
      rock-cliff_color_4k.jpg      <- Scans/vl4kbfjn_4K_Albedo.jpg
      rock-cliff_normal_4k.jpg     <- Scans/vl4kbfjn_4K_Normal.jpg
      rock-cliff_roughness_4k.jpg  <- Scans/vl4kbfjn_4K_Roughness.jpg

    scans/sand/  complete
      sand_color_4k.jpg      <- Scans/Sand_4K_Albedo.jpg
      sand_normal_4k.jpg     <- Scans/Sand_4K_Normal.jpg
      sand_roughness_4k.jpg  <- Scans/Sand_4K_Roughness.jpg

    scans/tree-stump-02/  complete
      tree-stump-02_color_4k.jpg      <- Scans/ujzhahdfa_4K_Albedo.jpg
      tree-stump-02_normal_4k.jpg     <- Scans/ujzhahdfa_4K_Normal.jpg
      tree-stump-02_roughness_4k.jpg  <- Scans/ujzhahdfa_4K_Roughness.jpg

    Materials: 3 complete, 0 incomplete.
    Images: 9 to copy, 0 already filed, 0 unfiled.
    This is a preview. Add --copy to file them.

    """)
}

test "a rename joins materials, but only within a pack" with scenarios {
  setup = Setup {
    images: [
      "Floors/Oka_Albedo.png", "Floors/Oka_Normal.png", "Floors/Oka_Roughness.png",
      "Woods/Oak_Color.png", "Woods/Oak_Normal.png", "Woods/Oka_Roughness.png",
    ],
    answers: "*/oka,oak,rename",
  }

  setup.expect_preview(0, """
    floors/oak/  complete
      oak_color_2k.png      <- Floors/Oka_Albedo.png
      oak_normal_2k.png     <- Floors/Oka_Normal.png
      oak_roughness_2k.png  <- Floors/Oka_Roughness.png

    woods/oak/  complete
      oak_color_2k.png      <- Woods/Oak_Color.png
      oak_normal_2k.png     <- Woods/Oak_Normal.png
      oak_roughness_2k.png  <- Woods/Oka_Roughness.png

    Materials: 2 complete, 0 incomplete.
    Images: 6 to copy, 0 already filed, 0 unfiled.
    This is a preview. Add --copy to file them.

    """)
}

test "a material takes its first rename row once, and an image takes none" with scenarios {
  setup = Setup {
    images: ["Props/Box_BaseMap.png", "Props/Box_Normal.png", "Props/Box_Roughness.png"],
    unlisted: ["Props/Previews/Box.png"],
    answers: """
      images,words,meaning
      Props/*,Barrel,rename
      *,Wooden Crate,rename
      props/box,Chest,rename
      props/wooden-crate,Trunk,rename
      */Previews/*,,skip
      Props/*,BaseMap,color
      """,
  }

  setup.expect_preview(0, """
    props/wooden-crate/  complete
      wooden-crate_color_2k.png      <- Props/Box_BaseMap.png
      wooden-crate_normal_2k.png     <- Props/Box_Normal.png
      wooden-crate_roughness_2k.png  <- Props/Box_Roughness.png

    Skipped
      Props/Previews/Box.png: line 6 of the answers

    Materials: 1 complete, 0 incomplete.
    Images: 3 to copy, 0 already filed, 0 unfiled, 1 skipped.
    Unused answers, by line: 2, 4, 5.
    This is a preview. Add --copy to file them.

    """)
}

test "a variant is renamed by itself, with what it borrowed" with scenarios {
  setup = Setup {
    images: [
      "Acme/Oak_COL_VAR1_1K.png", "Acme/Oak_NRM_1K.png", "Acme/Oak_ROUGH_1K.png",
      "Acme/Oak_COL_VAR2_1K.png", "Acme/Oak_COL_1K.png",
    ],
    size: square(1024),
    answers: """
      acme/oak,Pale Oak,rename
      acme/oak-var1,Dark Gloss,rename
      """,
  }

  setup.expect_preview(0, """
    acme/dark-gloss/  complete
      dark-gloss_color_1k.png      <- Acme/Oak_COL_VAR1_1K.png
      dark-gloss_normal_1k.png     <- Acme/Oak_NRM_1K.png
      dark-gloss_roughness_1k.png  <- Acme/Oak_ROUGH_1K.png

    acme/oak-var2/  complete
      oak-var2_color_1k.png      <- Acme/Oak_COL_VAR2_1K.png
      oak-var2_normal_1k.png     <- Acme/Oak_NRM_1K.png
      oak-var2_roughness_1k.png  <- Acme/Oak_ROUGH_1K.png

    acme/pale-oak/  complete
      pale-oak_color_1k.png      <- Acme/Oak_COL_1K.png
      pale-oak_normal_1k.png     <- Acme/Oak_NRM_1K.png
      pale-oak_roughness_1k.png  <- Acme/Oak_ROUGH_1K.png

    Materials: 3 complete, 0 incomplete.
    Images: 9 to copy, 0 already filed, 0 unfiled.
    This is a preview. Add --copy to file them.

    """)
}

test "a renamed set keeps its tiles, and Preview is only a name" with scenarios {
  setup = Setup {
    images: [
      "Bots/lambert_Albedo.1001.png", "Bots/lambert_Albedo.1002.png",
      "Bots/lambert_Normal.1001.png", "Bots/lambert_Normal.1002.png",
      "Bots/lambert_Roughness.1001.png",
    ],
    answers: "bots/lambert,Preview Robot,rename",
  }

  setup.expect_preview(1, """
    bots/preview-robot/  INCOMPLETE
      preview-robot_color_2k.1001.png      <- Bots/lambert_Albedo.1001.png
      preview-robot_color_2k.1002.png      <- Bots/lambert_Albedo.1002.png
      preview-robot_normal_2k.1001.png     <- Bots/lambert_Normal.1001.png
      preview-robot_normal_2k.1002.png     <- Bots/lambert_Normal.1002.png
      preview-robot_roughness_2k.1001.png  <- Bots/lambert_Roughness.1001.png
      missing at 2k, tile 1002: roughness (or glossiness)

    Materials: 0 complete, 1 incomplete.
    Images: 5 to copy, 0 already filed, 0 unfiled.
    This is a preview. Add --copy to file them.

    """)
}

const cliff_copies: List<(Text, Text)> = [
  ("lib/scans/rock-cliff/rock-cliff_color_4k.jpg", "Scans/vl4kbfjn_4K_Albedo.jpg"),
  ("lib/scans/rock-cliff/rock-cliff_normal_4k.jpg", "Scans/vl4kbfjn_4K_Normal.jpg"),
  ("lib/scans/rock-cliff/rock-cliff_roughness_4k.jpg", "Scans/vl4kbfjn_4K_Roughness.jpg"),
]

const cliff = Setup {
  images: cliff_copies.map(((_, path)) => path),
  size: square(4096),
  answers: "*/vl4kbfjn,Rock Cliff,rename\n",
}

test "a new name needs a letter or a digit" with scenarios {
  rows = "images,words,meaning\n*/vl4kbfjn,Rock Cliff,rename\n*/sand,--,rename\n"
  Setup { ..cliff, answers: rows }.play(() => {
    expect run_command("{file} --answers answers.csv")
      == refusal("the answers, line 3: expected a new name in the words, with a letter or a digit")
    expect library_files().is_empty()
  })
}

test "images are copied under the new name, and a second run has nothing to do" with scenarios {
  first = """
    scans/rock-cliff/  complete
      rock-cliff_color_4k.jpg      <- Scans/vl4kbfjn_4K_Albedo.jpg
      rock-cliff_normal_4k.jpg     <- Scans/vl4kbfjn_4K_Normal.jpg
      rock-cliff_roughness_4k.jpg  <- Scans/vl4kbfjn_4K_Roughness.jpg

    Materials: 1 complete, 0 incomplete.
    Images: 3 copied, 0 already filed, 0 unfiled.

    """
  second = """
    scans/rock-cliff/  complete
      rock-cliff_color_4k.jpg      <- Scans/vl4kbfjn_4K_Albedo.jpg  (already filed)
      rock-cliff_normal_4k.jpg     <- Scans/vl4kbfjn_4K_Normal.jpg  (already filed)
      rock-cliff_roughness_4k.jpg  <- Scans/vl4kbfjn_4K_Roughness.jpg  (already filed)

    Materials: 1 complete, 0 incomplete.
    Images: 0 copied, 3 already filed, 0 unfiled.

    """
  cliff.play(() => {
    for stdout in [first, second] {
      expect run_command("{file} --answers answers.csv") == CommandResult { exit_code: 0, stdout }
      expect library_files() == Map.of_pairs(cliff_copies)
    }
  })
}

test "what was filed under the old name stays, and is copied again" with scenarios {
  cliff.play(() => {
    expect run_command(file).exit_code == 0
    before = library_files().map((path, contents) => (path, contents))
    expect before.size == 3 and run_command("{file} --answers answers.csv").exit_code == 0
    expect library_files() == Map.of_pairs(before + cliff_copies)
  })
}

test "an image that's filed under the new name keeps its slot" with scenarios {
  cliff.play(() => {
    other: (Text, Text) = ("lib/scans/rock-cliff/rock-cliff_color_4k.png", "another cliff")
    write_file(other.0, other.1)
    expect run_command("{file} --answers answers.csv").exit_code == 1
    expect library_files() == Map.of_pairs([other] + cliff_copies[1..])
  })
}

test "a material isn't lent the maps of one that's named like its pack" with scenarios {
  setup = Setup {
    images: [
      "Brick/Color_Brick.png", "Brick/Normal_Brick.png", "Brick/Roughness_Brick.png",
      "Brick/Color_Graffiti.png", "Woods/Oak/COL_VAR1.png", "Woods/Oak/COL_VAR2.png",
      "Woods/Oak/Normal.png", "Woods/Oak/Roughness.png",
    ],
  }

  setup.expect_preview(1, """
    brick/brick/  complete
      brick_color_2k.png      <- Brick/Color_Brick.png
      brick_normal_2k.png     <- Brick/Normal_Brick.png
      brick_roughness_2k.png  <- Brick/Roughness_Brick.png

    brick/graffiti/  INCOMPLETE
      graffiti_color_2k.png  <- Brick/Color_Graffiti.png
      missing at 2k: normal (or bump or height), roughness (or glossiness)

    woods/oak-var1/  complete
      oak-var1_color_2k.png      <- Woods/Oak/COL_VAR1.png
      oak-var1_normal_2k.png     <- Woods/Oak/Normal.png
      oak-var1_roughness_2k.png  <- Woods/Oak/Roughness.png

    woods/oak-var2/  complete
      oak-var2_color_2k.png      <- Woods/Oak/COL_VAR2.png
      oak-var2_normal_2k.png     <- Woods/Oak/Normal.png
      oak-var2_roughness_2k.png  <- Woods/Oak/Roughness.png

    Materials: 3 complete, 1 incomplete.
    Images: 10 to copy, 0 already filed, 0 unfiled.
    This is a preview. Add --copy to file them.

    """)
}

test "a variant doesn't borrow if a rename joins it to a map that the list leaves out"
    with scenarios {
  setup = Setup {
    images: ["W/Oak_Color.png", "W/Oak_Normal.png", "W/Oak_Roughness.png", "W/Oak_Color_Wet.png"],
    unlisted: ["W/Oka_Roughness_Wet.png"],
    answers: "w/oka-wet,Oak Wet,rename",
  }

  setup.expect_preview(1, """
    w/oak/  complete
      oak_color_2k.png      <- W/Oak_Color.png
      oak_normal_2k.png     <- W/Oak_Normal.png
      oak_roughness_2k.png  <- W/Oak_Roughness.png

    w/oak-wet/  INCOMPLETE
      oak-wet_color_2k.png  <- W/Oak_Color_Wet.png
      missing at 2k: normal (or bump or height), roughness (or glossiness)

    Unfiled
      W/Oka_Roughness_Wet.png: the list of dimensions leaves it out

    Materials: 1 complete, 1 incomplete.
    Images: 4 to copy, 0 already filed, 1 unfiled.
    This is a preview. Add --copy to file them.

    """)
}

test "a joined set's own image beats a borrowed one in a preferred format" with scenarios {
  setup = Setup {
    images: [
      "W/Oak_Color.png", "W/Oak_Normal.png", "W/Oak_Roughness.png", "W/Oak_Color_Wet.png",
      "W/Oka_Roughness_Wet.jpg",
    ],
    answers: "w/oka-wet,Oak Wet,rename",
  }

  setup.expect_preview(
    0,
    """
      w/oak/  complete
        oak_color_2k.png      <- W/Oak_Color.png
        oak_normal_2k.png     <- W/Oak_Normal.png
        oak_roughness_2k.png  <- W/Oak_Roughness.png

      w/oak-wet/  complete
        oak-wet_color_2k.png      <- W/Oak_Color_Wet.png
        oak-wet_normal_2k.png     <- W/Oak_Normal.png
        oak-wet_roughness_2k.jpg  <- W/Oka_Roughness_Wet.jpg

      Materials: 2 complete, 0 incomplete.
      Images: 6 to copy, 0 already filed, 0 unfiled.
      This is a preview. Add --copy to file them.

      """,
    options: "--prefer png",
  )
}
