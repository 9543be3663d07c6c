// Copying, and what the library already has in a slot.
import server/scenarios {
  CommandResult, check_concurrent, main_host, read_file, run_command, write_file,
}
import ./runs { Setup, file, library_files, oak, oak_copies, preview, write_link }

test "only --copy writes, and a second run has nothing to do" with scenarios {
  Setup { images: oak }.play(() => {
    expect run_command(preview).exit_code == 0
    for (path, _) in oak_copies { expect read_file(path) is none }

    expect run_command(file).stdout.ends_with("Images: 3 copied, 0 already filed, 0 unfiled.\n")
    for (path, original) in oak_copies {
      expect read_file(path) == original and read_file("in/{original}") == original
    }

    again = run_command(file)
    expect again.exit_code == 0
    expect again.stdout.ends_with("Images: 0 copied, 3 already filed, 0 unfiled.\n")
  })
}

test "an image that can't be copied leaves its set incomplete" with scenarios {
  Setup { images: oak }.play(() => {
    main_host().edit_disk(disk => { disk.denied = ["lib/a/oak/oak_color_2k.jpg"] })
    result = run_command(file)
    expect result.exit_code == 3 and result.stderr == "texlib: 1 image couldn't be copied\n"
    expect result.stdout.contains("NOT COPIED") and result.stdout.contains("missing at 2k: color")
    expect read_file("lib/a/oak/oak_normal_2k.png") == "A/Oak_NRM_2K.png"
  })
}

test "two runs at once don't fill one slot twice" with scenarios {
  Setup { images: ["A/oak_color.png", "A/oak_color.jpg"] }.play(() => {
    check_concurrent("{file} --prefer png", "{file} --prefer jpg")
  })
}

test "whatever fails, no copy is partial, and another run finishes the job" with scenarios {
  Setup { images: oak }.play(() => {
    simulate(() => { _ = run_command(file) })
    for (path, original) in oak_copies { expect (read_file(path) else original) == original }

    expect run_command(file).exit_code == 0
    for (path, original) in oak_copies {
      expect read_file(path) == original and read_file("in/{original}") == original
    }
  })
}

test "an image in the library keeps its slot, whatever its format" with scenarios {
  Setup { images: oak }.play(() => {
    write_file("lib/a/oak/oak_color_2k.jpg", "A/Oak_COL_2K.JPG")  // The size is the original's.
    write_file("lib/a/oak/oak_normal_2k.exr", "mine")
    result = run_command(file)
    expect result.exit_code == 1
    expect result.stdout.contains("(UNFILED: the library has a different image, oak_normal_2k.exr)")
    expect result.stdout.ends_with("Images: 1 copied, 0 already filed, 2 unfiled.\n")
    expect read_file("lib/a/oak/oak_color_2k.jpg") == "A/Oak_COL_2K.JPG"
    expect read_file("lib/a/oak/oak_normal_2k.png") is none
  })
}

test "the library's own images complete a set, and stay as they are" with scenarios {
  mine: List<(Text, Text)> = [
    ("lib/w/oak/oak_normal_2k.exr", "mine"),
    ("lib/w/oak/oak_roughness_2k.exr", "mine too"),
  ]

  stdout = """
    w/oak/  complete
      oak_color_2k.png   <- W/Oak_Color.png
      oak_normal_2k.png  <- W/Oak_Normal.png  (UNFILED: the library has a different image, oak_normal_2k.exr)

    Materials: 1 complete, 0 incomplete.
    Images: 1 copied, 0 already filed, 1 unfiled.
    Other files, ignored: 1.

    """
  Setup { images: ["W/Oak_Color.png", "W/Oak_Normal.png"] }.play(() => {
    for (path, contents) in mine { write_file(path, contents) }
    write_file("in/W/license.txt", "terms")
    expect run_command(file) == CommandResult { exit_code: 1, stdout }
    expect library_files()
      == Map.of_pairs(mine + [("lib/w/oak/oak_color_2k.png", "W/Oak_Color.png")])
  })
}

test "a shorter or a longer file in the library isn't taken for the copy" with scenarios {
  Setup { images: oak }.play(() => {
    write_file("lib/a/oak/oak_color_2k.jpg", each("", "A/Oak_COL", "A/Oak_COL_2K.jpg and more"))
    result = run_command(file)
    expect result.exit_code == 1
    expect result.stdout.ends_with("Images: 2 copied, 0 already filed, 1 unfiled.\n")
  })
}

test "a folder that's named like an image doesn't complete a set" with scenarios {
  Setup { images: ["A/Oak_COL_2K.jpg", "A/Oak_NRM_2K.png"] }.play(() => {
    write_file("lib/a/oak/oak_roughness_2k.png/notes.txt", "")
    result = run_command(preview)
    expect result.exit_code == 1 and result.stdout.starts_with("a/oak/  INCOMPLETE")
    write_file("lib/a/oak/oak_roughness_2k.{each("exr", "tif")}", "mine")
    expect run_command(preview).exit_code == 0
  })
}

test "a broken link to another disk doesn't complete a set" with scenarios {
  Setup { images: ["A/Oak_COL.png", "A/Oak_NRM.png"] }.play(() => {
    write_file("lib/a/oak/notes.txt", "")
    write_link("lib/a/oak/oak_roughness_2k.png", "/unplugged/oak.png")
    result = run_command(preview)
    expect result.exit_code == 1 and result.stdout.starts_with("a/oak/  INCOMPLETE")
  })
}

// Where a link in lib/a/oak may lead, and whether that's an image in the library.
table Target   | path: Str             | is_image: Bool {
  beside       | "mine.png"            | true
  in_library   | "../../mine.png"      | true
  by_link      | "link.png"            | true
  gone         | "gone.png"            | false
  under_a_file | "mine.png/gone.png"   | false
  itself       | "oak_color_2k.jpg"    | false
  folder       | ".."                  | false
  gone_outside | "../../../gone.png"   | false
  other_disk   | "/unplugged/gone.png" | false
  source       | "../../../in"         | false
  link_outside | "outward.png"         | false
  unchecked    | "../../../sizes.csv"  | false
}

test "a link keeps its slot, and only counts if it's seen to lead to a file" with scenarios {
  target = each(Target.all)
  Setup { images: oak }.play(() => {
    for path in ["lib/mine.png", "lib/a/oak/mine.png"] { write_file(path, "mine") }
    write_link("lib/a/oak/link.png", "mine.png")
    write_link("lib/a/oak/outward.png", "../../../gone.png")
    write_link("lib/a/oak/oak_color_2k.jpg", target.path)
    result = run_command(file)
    expect result.stdout.contains("a/oak/  complete") == target.is_image
    expect result.stdout.contains("missing at 2k: color") == not target.is_image
    expect result.stdout.ends_with("Images: 2 copied, 0 already filed, 1 unfiled.\n")
  })
}
