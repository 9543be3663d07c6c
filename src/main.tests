// These tests run the real main on a simulated machine.
import server/scenarios {
  CommandResult, check_concurrent, main_host, read_file, run_command, write_file,
}

const preview = "in lib --sizes sizes.csv"
const file = "in lib --sizes sizes.csv --copy"

// Starts with these 2K images in the folder "in". Each holds its own path, to tell copies apart.
fn with_images(images: Str, scene: fn()) {
  scenarios.run(main, autostart: false, () => {
    for path in images.words() { write_file("in/{path}", path) }
    write_file("sizes.csv", images.words().map(path => "{path},2048,2048\n").join(""))
    scene()
  })
}

const oak = "A/Oak_COL_2K.jpg A/Oak_GLOSS_2K.jpg A/Oak_NRM_2K.png"

test "the preview shows a folder for each material, and what needs attention" with scenarios {
  with_images(
    "{oak} B/bot_color.1001.png B/bot_normal.1001.png B/bot_color.1002.png B/bot.png",
    () => {
      write_file("in/A/license.txt", "")
      write_file("in/A/._Oak_COL_2K.jpg", "")
      write_file("in/A/Oak_AO.png", "")
      expect run_command(preview) == CommandResult {
        exit_code: 1,
        stdout: """
          a/oak/  complete
            oak_color_2k.jpg       <- A/Oak_COL_2K.jpg
            oak_glossiness_2k.jpg  <- A/Oak_GLOSS_2K.jpg
            oak_normal_2k.png      <- A/Oak_NRM_2K.png

          b/bot/  INCOMPLETE
            bot_color_2k.1001.png   <- B/bot_color.1001.png
            bot_color_2k.1002.png   <- B/bot_color.1002.png
            bot_normal_2k.1001.png  <- B/bot_normal.1001.png
            missing at 2k, tile 1001: roughness (or glossiness)
            missing at 2k, tile 1002: normal (or bump or height), roughness (or glossiness)

          Unfiled
            A/Oak_AO.png: the list of dimensions leaves it out
            B/bot.png: it looks like a preview

          Materials: 1 complete, 1 incomplete.
          Images: 6 to copy, 0 already filed, 2 unfiled.
          Other files, ignored: 2.
          This is a preview. Add --copy to file them.

          """,
      }
    },
  )
}

test "it exits with 0 only when nothing needs attention" with scenarios {
  with_images("{oak} A/Oak_NRM_2K.tiff", () => {
    expect run_command(preview).exit_code == 1
    expect run_command("{preview} --prefer TIFF").stdout.contains("a/oak/  complete")
    write_file("more/Oak_COL_2K.jpg", "")
    write_file("more/Oak_GLOSS_2K.jpg", "")
    write_file("more/Oak_NRM_2K.png", "")
    write_file("more.csv", oak.words().map(path => "{path[2..]},2048,2048\n").join(""))
    result = run_command("more lib --sizes more.csv")
    expect result.exit_code == 0 and result.stdout.starts_with("more/oak/  complete")
  })
}

fn refusal(message: Str) -> CommandResult {
  CommandResult { exit_code: 2, stderr: "texlib: {message}\n" }
}

test "bad input is refused" with scenarios {
  with_images(oak, () => {
    expect run_command("x lib --sizes sizes.csv") == refusal(`"x": no such file or folder`)
    expect run_command("in lib --sizes x") == refusal(`"x": no such file or folder`)
    expect run_command("{preview} --prefer doc").exit_code == 2
    for library in ["in", "in/lib", "."] {
      expect run_command("in {library} --sizes sizes.csv")
        == refusal("SOURCE and LIBRARY must be apart, with neither inside the other")
    }

    write_file("sizes.csv", "a.png,1,1\nb.png\n")
    expect run_command(preview)
      == refusal("the list of dimensions, line 2: expected a path, a width and a height")
  })
}

const oak_copies: List<(Text, Text)> = [
  ("lib/a/oak/oak_color_2k.jpg", "A/Oak_COL_2K.jpg"),
  ("lib/a/oak/oak_glossiness_2k.jpg", "A/Oak_GLOSS_2K.jpg"),
  ("lib/a/oak/oak_normal_2k.png", "A/Oak_NRM_2K.png"),
]

test "only --copy writes, and a second run has nothing to do" with scenarios {
  with_images(oak, () => {
    expect run_command(preview).exit_code == 0
    for (path, _) in oak_copies { expect read_file(path) is none }

    expect run_command(file).stdout.ends_with("Images: 3 copied, 0 already filed, 0 unfiled.\n")
    for (path, original) in oak_copies {
      expect read_file(path) == original and read_file("in/{original}") == original
    }

    again = run_command(file)
    expect again.exit_code == 0
    expect again.stdout.ends_with("Images: 0 copied, 3 already filed, 0 unfiled.\n")
  })
}

test "an image in the library keeps its slot, whatever its format" with scenarios {
  with_images(oak, () => {
    write_file("lib/a/oak/oak_color_2k.jpg", "A/Oak_COL_2K.JPG")  // The size is the original's.
    write_file("lib/a/oak/oak_normal_2k.exr", "mine")
    result = run_command(file)
    expect result.exit_code == 1
    expect result.stdout.contains("(UNFILED: the library has a different image, oak_normal_2k.exr)")
    expect result.stdout.ends_with("Images: 1 copied, 0 already filed, 2 unfiled.\n")
    expect read_file("lib/a/oak/oak_color_2k.jpg") == "A/Oak_COL_2K.JPG"
    expect read_file("lib/a/oak/oak_normal_2k.png") is none
  })
}

test "an image that can't be copied leaves its set incomplete" with scenarios {
  with_images(oak, () => {
    main_host().edit_disk(disk => { disk.denied = ["lib/a/oak/oak_color_2k.jpg"] })
    result = run_command(file)
    expect result.exit_code == 3 and result.stderr == "texlib: 1 image couldn't be copied\n"
    expect result.stdout.contains("NOT COPIED") and result.stdout.contains("missing at 2k: color")
    expect read_file("lib/a/oak/oak_normal_2k.png") == "A/Oak_NRM_2K.png"
  })
}

test "two runs at once don't fill one slot twice" with scenarios {
  with_images("A/oak_color.png A/oak_color.jpg", () => {
    check_concurrent("{file} --prefer png", "{file} --prefer jpg")
  })
}

test "whatever fails, no copy is partial, and another run finishes the job" with scenarios {
  with_images(oak, () => {
    simulate(() => { _ = run_command(file) })
    for (path, original) in oak_copies { expect (read_file(path) else original) == original }

    expect run_command(file).exit_code == 0
    for (path, original) in oak_copies {
      expect read_file(path) == original and read_file("in/{original}") == original
    }
  })
}

// Each image comes with the side that the list gives it, or none if the list leaves it out.
fn expect_preview(images: [(Text, Int?)], exit_code: u8, stdout: Str) {
  scenarios.run(main, autostart: false, () => {
    var list = ""
    for (path, listed) in images {
      write_file("in/{path}", path)
      if listed is some(side) { list.add("{path},{side},{side}\n") }
    }

    write_file("sizes.csv", list)
    expect run_command(preview) == CommandResult { exit_code, stdout }
  })
}

test "a tile is missing if the list disagrees with its images" with scenarios {
  images: List<(Text, Int?)> = [
    ("Cast/Hero_BaseColor_4K.1001.png", 4096),
    ("Cast/Hero_BaseColor_4K.1002.png", 2048),
    ("Cast/Hero_Normal_4K.1001.png", 4096),
    ("Cast/Hero_Normal_4K.1002.png", 2048),
    ("Cast/Hero_Roughness_4K.1001.png", 4096),
    ("Cast/Hero_Roughness_4K.1002.png", 2048),
  ]

  expect_preview(images, 1, """
    cast/hero/  INCOMPLETE
      hero_color_4k.1001.png      <- Cast/Hero_BaseColor_4K.1001.png
      hero_normal_4k.1001.png     <- Cast/Hero_Normal_4K.1001.png
      hero_roughness_4k.1001.png  <- Cast/Hero_Roughness_4K.1001.png
      missing at 4k, tile 1002: color, normal (or bump or height), roughness (or glossiness)

    Unfiled
      Cast/Hero_BaseColor_4K.1002.png: the resolution in its name disagrees with the list of dimensions
      Cast/Hero_Normal_4K.1002.png: the resolution in its name disagrees with the list of dimensions
      Cast/Hero_Roughness_4K.1002.png: the resolution in its name disagrees with the list of dimensions

    Materials: 0 complete, 1 incomplete.
    Images: 3 to copy, 0 already filed, 3 unfiled.
    This is a preview. Add --copy to file them.

    """)
}

test "a tile is missing if the list leaves its images out" with scenarios {
  images: List<(Text, Int?)> = [
    ("Cast/Hero_BaseColor_4096.1001.png", 4096),
    ("Cast/Hero_BaseColor_4096.1002.png", none),
    ("Cast/Hero_Normal_4096.1001.png", 4096),
    ("Cast/Hero_Normal_4096.1002.png", none),
    ("Cast/Hero_Roughness_4096.1001.png", 4096),
    ("Cast/Hero_Roughness_4096.1002.png", none),
  ]

  expect_preview(images, 1, """
    cast/hero/  INCOMPLETE
      hero_color_4k.1001.png      <- Cast/Hero_BaseColor_4096.1001.png
      hero_normal_4k.1001.png     <- Cast/Hero_Normal_4096.1001.png
      hero_roughness_4k.1001.png  <- Cast/Hero_Roughness_4096.1001.png
      missing at 4k, tile 1002: color, normal (or bump or height), roughness (or glossiness)

    Unfiled
      Cast/Hero_BaseColor_4096.1002.png: the list of dimensions leaves it out
      Cast/Hero_Normal_4096.1002.png: the list of dimensions leaves it out
      Cast/Hero_Roughness_4096.1002.png: the list of dimensions leaves it out

    Materials: 0 complete, 1 incomplete.
    Images: 3 to copy, 0 already filed, 3 unfiled.
    This is a preview. Add --copy to file them.

    """)
}

test "an unfiled image adds its tile to its own set, and no resolution" with scenarios {
  images: List<(Text, Int?)> = [
    ("Cast/Hero_BaseColor_4K.1001.png", 4096),
    ("Cast/Hero_Normal_4K.1001.png", 4096),
    ("Cast/Hero_Roughness_4K.1001.png", 4096),
    ("Cast/Hero_AO_4K.1001.png", 2048),
    ("Cast/Sword_BaseColor_4K.1001.png", 4096),
    ("Cast/Sword_Normal_4K.1001.png", 4096),
    ("Cast/Sword_Roughness_4K.1001.png", 4096),
    ("Cast/Sword_Normal_4K.1011.png", 1024),
  ]

  expect_preview(images, 1, """
    cast/hero/  complete
      hero_color_4k.1001.png      <- Cast/Hero_BaseColor_4K.1001.png
      hero_normal_4k.1001.png     <- Cast/Hero_Normal_4K.1001.png
      hero_roughness_4k.1001.png  <- Cast/Hero_Roughness_4K.1001.png

    cast/sword/  INCOMPLETE
      sword_color_4k.1001.png      <- Cast/Sword_BaseColor_4K.1001.png
      sword_normal_4k.1001.png     <- Cast/Sword_Normal_4K.1001.png
      sword_roughness_4k.1001.png  <- Cast/Sword_Roughness_4K.1001.png
      missing at 4k, tile 1011: color, normal (or bump or height), roughness (or glossiness)

    Unfiled
      Cast/Hero_AO_4K.1001.png: the resolution in its name disagrees with the list of dimensions
      Cast/Sword_Normal_4K.1011.png: the resolution in its name disagrees with the list of dimensions

    Materials: 1 complete, 1 incomplete.
    Images: 6 to copy, 0 already filed, 2 unfiled.
    This is a preview. Add --copy to file them.

    """)
}

test "a reflection map isn't the color of another material" with scenarios {
  images: List<(Text, Int?)> = [
    ("Woods/Oak_Diffuse.png", 2048),
    ("Woods/Oak_ReflectionGlossiness.png", 2048),
    ("Woods/Oak_Normal.png", 2048),
    ("Woods/Oak_ReflectionColor.png", 2048),
  ]

  expect_preview(images, 0, """
    woods/oak/  complete
      oak_color_2k.png       <- Woods/Oak_Diffuse.png
      oak_glossiness_2k.png  <- Woods/Oak_ReflectionGlossiness.png
      oak_normal_2k.png      <- Woods/Oak_Normal.png
      oak_specular_2k.png    <- Woods/Oak_ReflectionColor.png

    Materials: 1 complete, 0 incomplete.
    Images: 4 to copy, 0 already filed, 0 unfiled.
    This is a preview. Add --copy to file them.

    """)
}

test "Specular Color is one property, but Water_Reflection is a material" with scenarios {
  images: List<(Text, Int?)> = [
    ("Park/Elm_Base_Color.png", 2048),
    ("Park/Elm_Normal.png", 2048),
    ("Park/Elm_Specular_Roughness.png", 2048),
    ("Park/Elm_Specular_Color.png", 2048),
    ("Park/Water_Reflection_Color.png", 2048),
    ("Park/Water_Reflection_Normal.png", 2048),
    ("Park/Water_Reflection_Roughness.png", 2048),
  ]

  expect_preview(images, 0, """
    park/elm/  complete
      elm_color_2k.png      <- Park/Elm_Base_Color.png
      elm_normal_2k.png     <- Park/Elm_Normal.png
      elm_roughness_2k.png  <- Park/Elm_Specular_Roughness.png
      elm_specular_2k.png   <- Park/Elm_Specular_Color.png

    park/water-reflection/  complete
      water-reflection_color_2k.png      <- Park/Water_Reflection_Color.png
      water-reflection_normal_2k.png     <- Park/Water_Reflection_Normal.png
      water-reflection_roughness_2k.png  <- Park/Water_Reflection_Roughness.png

    Materials: 2 complete, 0 incomplete.
    Images: 7 to copy, 0 already filed, 0 unfiled.
    This is a preview. Add --copy to file them.

    """)
}

test "a color space doesn't split a material in two" with scenarios {
  images: List<(Text, Int?)> = [
    ("Bots/Robot_BaseColor_ACES - ACEScg.1001.exr", 2048),
    ("Bots/Robot_Normal_Utility - Raw.1001.exr", 2048),
    ("Bots/Robot_Roughness_Utility - Raw.1001.exr", 2048),
    ("Bots/Utility_Pole_BaseColor_Utility - sRGB - Texture.1001.exr", 2048),
    ("Bots/Utility_Pole_Normal_Utility - Raw.1001.exr", 2048),
    ("Bots/Utility_Pole_Roughness_Utility - Raw.1001.exr", 2048),
  ]

  expect_preview(images, 0, """
    bots/robot/  complete
      robot_color_2k.1001.exr      <- Bots/Robot_BaseColor_ACES - ACEScg.1001.exr
      robot_normal_2k.1001.exr     <- Bots/Robot_Normal_Utility - Raw.1001.exr
      robot_roughness_2k.1001.exr  <- Bots/Robot_Roughness_Utility - Raw.1001.exr

    bots/utility-pole/  complete
      utility-pole_color_2k.1001.exr      <- Bots/Utility_Pole_BaseColor_Utility - sRGB - Texture.1001.exr
      utility-pole_normal_2k.1001.exr     <- Bots/Utility_Pole_Normal_Utility - Raw.1001.exr
      utility-pole_roughness_2k.1001.exr  <- Bots/Utility_Pole_Roughness_Utility - Raw.1001.exr

    Materials: 2 complete, 0 incomplete.
    Images: 6 to copy, 0 already filed, 0 unfiled.
    This is a preview. Add --copy to file them.

    """)
}

test "an ID map isn't a color variant" with scenarios {
  images: List<(Text, Int?)> = [
    ("Cars/Coupe_BaseColor.png", 2048),
    ("Cars/Coupe_Normal.png", 2048),
    ("Cars/Coupe_Roughness.png", 2048),
    ("Cars/Van_BaseColor.png", 2048),
    ("Cars/Van_Normal.png", 2048),
    ("Cars/Van_Roughness.png", 2048),
    ("Cars/Coupe_ColorID.png", 2048),
    ("Cars/Van_Color_ID.png", 2048),
  ]

  expect_preview(images, 1, """
    cars/coupe/  complete
      coupe_color_2k.png      <- Cars/Coupe_BaseColor.png
      coupe_normal_2k.png     <- Cars/Coupe_Normal.png
      coupe_roughness_2k.png  <- Cars/Coupe_Roughness.png

    cars/van/  complete
      van_color_2k.png      <- Cars/Van_BaseColor.png
      van_normal_2k.png     <- Cars/Van_Normal.png
      van_roughness_2k.png  <- Cars/Van_Roughness.png

    Unfiled
      Cars/Coupe_ColorID.png: its name gives no known property
      Cars/Van_Color_ID.png: its name gives no known property

    Materials: 2 complete, 0 incomplete.
    Images: 6 to copy, 0 already filed, 2 unfiled.
    This is a preview. Add --copy to file them.

    """)
}
