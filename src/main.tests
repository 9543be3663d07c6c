// These tests run the real main on a simulated machine.
import server/scenarios { CommandResult, run_command, write_file }

const preview = "in lib --sizes sizes.csv"

// Starts with these 2K images in the folder "in". Each holds its own path, to tell copies apart.
fn with_images(images: Str, scene: fn()) {
  scenarios.run(main, autostart: false, () => {
    for path in images.words() { write_file("in/{path}", path) }
    write_file("sizes.csv", images.words().map(path => "{path},2048,2048\n").join(""))
    scene()
  })
}

const oak = "A/Oak_COL_2K.jpg A/Oak_GLOSS_2K.jpg A/Oak_NRM_2K.png"

test "the preview shows a folder for each material, and what needs attention" with scenarios {
  with_images(
    "{oak} B/bot_color.1001.png B/bot_normal.1001.png B/bot_color.1002.png B/bot.png",
    () => {
      write_file("in/A/license.txt", "")
      write_file("in/A/._Oak_COL_2K.jpg", "")
      write_file("in/A/Oak_AO.png", "")
      expect run_command(preview) == CommandResult {
        exit_code: 1,
        stdout: """
          a/oak/  complete
            oak_color_2k.jpg       <- A/Oak_COL_2K.jpg
            oak_glossiness_2k.jpg  <- A/Oak_GLOSS_2K.jpg
            oak_normal_2k.png      <- A/Oak_NRM_2K.png

          b/bot/  INCOMPLETE
            bot_color_2k.1001.png   <- B/bot_color.1001.png
            bot_color_2k.1002.png   <- B/bot_color.1002.png
            bot_normal_2k.1001.png  <- B/bot_normal.1001.png
            missing at 2k, tile 1001: roughness (or glossiness)
            missing at 2k, tile 1002: normal (or bump or height), roughness (or glossiness)

          Unfiled
            A/Oak_AO.png: the list of dimensions leaves it out
            B/bot.png: it looks like a preview

          Materials: 1 complete, 1 incomplete.
          Images: 6 to copy, 0 already filed, 2 unfiled.
          Other files, ignored: 2.

          """,
      }
    },
  )
}

test "it exits with 0 only when nothing needs attention" with scenarios {
  with_images("{oak} A/Oak_NRM_2K.tiff", () => {
    expect run_command(preview).exit_code == 1
    expect run_command("{preview} --prefer TIFF").stdout.contains("a/oak/  complete")
    write_file("more/Oak_COL_2K.jpg", "")
    write_file("more/Oak_GLOSS_2K.jpg", "")
    write_file("more/Oak_NRM_2K.png", "")
    write_file("more.csv", oak.words().map(path => "{path[2..]},2048,2048\n").join(""))
    result = run_command("more lib --sizes more.csv")
    expect result.exit_code == 0 and result.stdout.starts_with("more/oak/  complete")
  })
}

fn refusal(message: Str) -> CommandResult {
  CommandResult { exit_code: 2, stderr: "texlib: {message}\n" }
}

test "bad input is refused" with scenarios {
  with_images(oak, () => {
    expect run_command("x lib --sizes sizes.csv") == refusal(`"x": no such file or folder`)
    expect run_command("in lib --sizes x") == refusal(`"x": no such file or folder`)
    expect run_command("{preview} --prefer doc").exit_code == 2
    for library in ["in", "in/lib", "."] {
      expect run_command("in {library} --sizes sizes.csv")
        == refusal("SOURCE and LIBRARY must be apart, with neither inside the other")
    }

    write_file("sizes.csv", "a.png,1,1\nb.png\n")
    expect run_command(preview)
      == refusal("the list of dimensions, line 2: expected a path, a width and a height")
  })
}
