// The report, the exit code and bad input. Other whole runs are tested under their subjects.
import server/scenarios { CommandResult, run_command, write_file }
import ./runs { Setup, oak, preview, refusal, write_list }
import ./samples { square }

test "the preview shows a folder for each material, and what needs attention" with scenarios {
  setup = Setup {
    images: oak
      + ["B/bot_color.1001.png", "B/bot_normal.1001.png", "B/bot_color.1002.png", "B/bot.png"],
  }

  setup.play(() => {
    write_file("in/A/license.txt", "")
    write_file("in/A/._Oak_COL_2K.jpg", "")
    write_file("in/A/Oak_AO.png", "")
    expect run_command(preview) == CommandResult {
      exit_code: 1,
      stdout: """
        a/oak/  complete
          oak_color_2k.jpg       <- A/Oak_COL_2K.jpg
          oak_glossiness_2k.jpg  <- A/Oak_GLOSS_2K.jpg
          oak_normal_2k.png      <- A/Oak_NRM_2K.png

        b/bot/  INCOMPLETE
          bot_color_2k.1001.png   <- B/bot_color.1001.png
          bot_color_2k.1002.png   <- B/bot_color.1002.png
          bot_normal_2k.1001.png  <- B/bot_normal.1001.png
          missing at 2k, tile 1001: roughness (or glossiness)
          missing at 2k, tile 1002: normal (or bump or height), roughness (or glossiness)

        Unfiled
          A/Oak_AO.png: the list of dimensions leaves it out
          B/bot.png: it looks like a preview

        Materials: 1 complete, 1 incomplete.
        Images: 6 to copy, 0 already filed, 2 unfiled.
        Other files, ignored: 2.
        This is a preview. Add --copy to file them.

        """,
    }
  })
}

test "it exits with 0 only when nothing needs attention" with scenarios {
  Setup { images: oak + ["A/Oak_NRM_2K.tiff"] }.play(() => {
    expect run_command(preview).exit_code == 1
    expect run_command("{preview} --prefer TIFF").stdout.contains("a/oak/  complete")
    loose: List<Text> = oak.map(path => path[2..])
    for path in loose { write_file("more/{path}", "") }
    write_list(loose.map(path => (path, square(2048))))
    result = run_command("more lib --sizes sizes.csv")
    expect result.exit_code == 0 and result.stdout.starts_with("more/oak/  complete")
  })
}

test "bad input is refused" with scenarios {
  Setup { images: oak }.play(() => {
    expect run_command("x lib --sizes sizes.csv") == refusal(`"x": no such file or folder`)
    expect run_command("in lib --sizes x") == refusal(`"x": no such file or folder`)
    expect run_command("{preview} --prefer doc").exit_code == 2
    for library in ["in", "in/lib", "."] {
      expect run_command("in {library} --sizes sizes.csv")
        == refusal("SOURCE and LIBRARY must be apart, with neither inside the other")
    }

    write_file("sizes.csv", "a.png,1,1\nb.png\n")
    expect run_command(preview)
      == refusal("the list of dimensions, line 2: expected a path, a width and a height")
  })
}
