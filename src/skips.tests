// A skipped image is never filed, but it still informs its siblings.
import server/scenarios { read_file, run_command, write_file }
import ./answer_samples { DrawnImage, DrawnRow, Part, read_generated }
import ./runs { Setup, file, library_files, oak, oak_copies, write_link }
import ./samples { group_files, landing, pack_paths, read_paths, square }

test "a skipped image informs its siblings with its later answer, which is still unused" {
  rows = "*Zed*,,skip\n*,Zed,color"
  expect landing("Oak_D", "Oak_N Oak_Zed", rows) == "oak height"
  expect read_paths(pack_paths("Oak_D Oak_N Oak_Zed"), rows).unused_lines == [2]
}

test "a skipped image isn't lent, has no rival and stops no variant borrowing" {
  stems = "Oak_Color Oak_Color_Wet Oak_Normal"
  skipped = each(
    "Oak_AO",
    "Oak_NRM",
    "Oak_Normal_Wet",
    "Oak_Normal_Wet_4K",
    "Oak_Normal_Wet_Flipped",
    "Oak_Normal_Wet_1013",
    "Oak_Glossiness_Wet",
    "Oak_Color_Dry",
  )
  grouping = group_files("{stems} {skipped}", "Pack/{skipped}.png,,skip\n*,Glossiness,roughness")
  expect grouping.doubts.is_empty() and grouping.sets == group_files(stems).sets
}

test "a material whose own color is skipped leaves only its variants" {
  grouping = group_files("Oak_Color Oak_Color_Wet Oak_Normal", "*Color.png,,skip")
  expect grouping.sets.map(set => set.material.name) == ["oak-wet"]
}

test "skipping changes nothing that an image is read as" (
  images: List<DrawnImage>,
  lines: List<DrawnRow>,
  skipped: Part,
) {
  with_skips =
    read_generated(images, [DrawnRow { layout: none, part: skipped, said: :skip }] + lines)
  without_skips = read_generated(images, lines.filter(line => line.said != :skip))
  expect with_skips.understood.map(
    image => (image.path, image.property, image.material, image.tile)
  )
    == without_skips.understood.map(
      image => (image.path, image.property, image.material, image.tile)
    )
}

test "a skipped image still informs its siblings, and its tile counts" with scenarios {
  setup = Setup {
    images: [
      "Bots/Hero_Color_1023.png", "Bots/Hero_Color_1024.png", "Bots/Hero_Normal_1023.png",
      "Bots/Hero_Normal_1024.png", "Bots/Hero_Roughness_1023.png", "Bots/Hero_Roughness_1024.png",
      "Rocks/Rock_C.png", "Rocks/Rock_D.png", "Rocks/Rock_N.png", "Rocks/Rock_R.png",
    ],
    size: square(1024),
    answers: """
      *_1023.png,,skip
      Rocks/Rock_C.png,,skip
      """,
  }

  setup.expect_preview(1, """
    bots/hero/  INCOMPLETE
      hero_color_1k.1024.png      <- Bots/Hero_Color_1024.png
      hero_normal_1k.1024.png     <- Bots/Hero_Normal_1024.png
      hero_roughness_1k.1024.png  <- Bots/Hero_Roughness_1024.png
      missing at 1k, tile 1023: color, normal (or bump or height), roughness (or glossiness)

    rocks/rock/  INCOMPLETE
      rock_height_1k.png     <- Rocks/Rock_D.png
      rock_normal_1k.png     <- Rocks/Rock_N.png
      rock_roughness_1k.png  <- Rocks/Rock_R.png
      missing at 1k: color

    Skipped
      Bots/Hero_Color_1023.png: line 1 of the answers
      Bots/Hero_Normal_1023.png: line 1 of the answers
      Bots/Hero_Roughness_1023.png: line 1 of the answers
      Rocks/Rock_C.png: line 2 of the answers

    Materials: 0 complete, 2 incomplete.
    Images: 6 to copy, 0 already filed, 0 unfiled, 4 skipped.
    This is a preview. Add --copy to file them.

    """)
}

test "skipped images and unused rows are reported, and need no attention" with scenarios {
  setup = Setup {
    images: [
      "Stump/Bark_4K_Albedo.jpg", "Stump/Bark_4K_Displacement.exr",
      "Stump/Bark_4K_Displacement.jpg", "Stump/Bark_4K_Normal_LOD1.jpg",
      "Stump/Bark_4K_Normal_LOD10.jpg", "Stump/Bark_4K_Roughness.jpg",
    ],
    size: square(4096),
    unlisted: ["Stump/Thumbs/Bark.png"],
    answers: """
      images,words,meaning
      stump/*,,skip
      *,Normal_LOD1,normal

      *,LOD,skip
      *Displacement.jpg,,skip
      */Thumbs/*,,skip
      *LOD10*,,skip
      """,
  }

  setup.expect_preview(0, """
    stump/bark/  complete
      bark_color_4k.jpg      <- Stump/Bark_4K_Albedo.jpg
      bark_height_4k.exr     <- Stump/Bark_4K_Displacement.exr
      bark_normal_4k.jpg     <- Stump/Bark_4K_Normal_LOD1.jpg
      bark_roughness_4k.jpg  <- Stump/Bark_4K_Roughness.jpg

    Skipped
      Stump/Bark_4K_Displacement.jpg: line 6 of the answers
      Stump/Bark_4K_Normal_LOD10.jpg: line 5 of the answers
      Stump/Thumbs/Bark.png: line 7 of the answers

    Materials: 1 complete, 0 incomplete.
    Images: 4 to copy, 0 already filed, 0 unfiled, 3 skipped.
    Unused answers, by line: 2, 8.
    This is a preview. Add --copy to file them.

    """)
}

test "answered images are copied, and skipped ones never are" with scenarios {
  Setup { images: oak + ["A/Oak_Relief.png", "A/Oak_AO.png"] }.play(() => {
    write_link("in/A/Elm_AO.png", "Oak_AO.png")
    write_file("in/A/license.txt", "")
    write_file("answers.csv", "*,Relief,height\n*,AO,skip\nB/*,,skip\n")
    result = run_command("{file} --answers answers.csv")
    expect result.exit_code == 0 and result.stdout.ends_with("""
      Skipped
        A/Elm_AO.png: line 2 of the answers
        A/Oak_AO.png: line 2 of the answers

      Materials: 1 complete, 0 incomplete.
      Images: 4 copied, 0 already filed, 0 unfiled, 2 skipped.
      Unused answers, by line: 3.
      Other files, ignored: 1.

      """)
    copies = Map.of_pairs(oak_copies + [("lib/a/oak/oak_height_2k.png", "A/Oak_Relief.png")])
    expect library_files() == copies

    // Changing an answer moves and removes nothing.
    write_file("answers.csv", "*,Relief,bump\n*,,skip\n")
    expect run_command("{file} --answers answers.csv").exit_code == 0
    expect read_file("lib/a/oak/oak_bump_2k.png") == "A/Oak_Relief.png"
    for path, contents in copies { expect read_file(path) == contents }
  })
}
