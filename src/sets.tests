import server/scenarios
import ./runs { Setup }
import ./samples { group_files, new_names }
import ./sizes { Dimensions }

test "images for one slot all stay unfiled" {
  grouping = group_files("oak_albedo.png oak_diffuse.png oak_ao.png oak_ao.jpg oak_nrm.png")
  expect new_names(grouping) == ["oak_normal_2k.png"]
  expect grouping.doubts.values() == [:has_rival, :has_rival, :has_rival, :has_rival]
}

test "a preferred format settles a rivalry, but not within that format" {
  grouping =
    group_files("a_col.png a_diff.png a_col.jpg a_DISP.png a_DISP16.tif", preferred: ["tif", "png"])
  expect new_names(grouping) == ["a_height_2k.tif"]
  expect grouping.doubts["Pack/a_DISP.png"] == :not_preferred
  expect grouping.doubts["Pack/a_col.jpg"] == :has_rival
}

test "the first preferred format that a rival has wins its slot" with scenarios {
  setup = Setup {
    images: [
      "W/Plank_COL.jpeg", "W/Plank_COL.png", "W/Plank_NRM.tiff", "W/Plank_NRM.jpg",
      "W/Plank_GLOSS.png", "W/Plank_AO.png", "W/Plank_AO.exr",
    ],
    size: Dimensions { width: 2048, height: 1024 },
  }

  setup.expect_preview(
    1,
    """
      w/plank/  complete
        plank_color_2048x1024.jpg       <- W/Plank_COL.jpeg
        plank_glossiness_2048x1024.png  <- W/Plank_GLOSS.png
        plank_normal_2048x1024.tif      <- W/Plank_NRM.tiff

      Unfiled
        W/Plank_AO.exr: another image has the same property, tile and resolution
        W/Plank_AO.png: another image has the same property, tile and resolution
        W/Plank_COL.png: another image in a preferred format takes its place
        W/Plank_NRM.jpg: another image in a preferred format takes its place

      Materials: 1 complete, 0 incomplete.
      Images: 3 to copy, 0 already filed, 4 unfiled.
      This is a preview. Add --copy to file them.

      """,
    options: "--prefer tif --prefer jpg",
  )
}

test "opposites aren't rivals" {
  expect new_names(group_files("a_gloss.png a_roughness.png a_normal_gl.png a_normal_dx.png"))
    == ["a_glossiness_2k.png", "a_roughness_2k.png", "a_normal-gl_2k.png", "a_normal-dx_2k.png"]
}

test "a name that no disk could hold stays unfiled" {
  expect group_files("{"a".repeat(245)}_ao.png").doubts.is_empty()
  expect group_files("{"a".repeat(246)}_ao.png").doubts.values() == [:name_too_long]
}
