import ./samples { group_files, new_names }

test "images for one slot all stay unfiled" {
  grouping = group_files("oak_albedo.png oak_diffuse.png oak_ao.png oak_ao.jpg oak_nrm.png")
  expect new_names(grouping) == ["oak_normal_2k.png"]
  expect grouping.doubts.values() == [:has_rival, :has_rival, :has_rival, :has_rival]
}

test "a preferred format settles a rivalry, but not within that format" {
  grouping =
    group_files("a_col.png a_diff.png a_col.jpg a_DISP.png a_DISP16.tif", preferred: ["tif", "png"])
  expect new_names(grouping) == ["a_height_2k.tif"]
  expect grouping.doubts["Pack/a_DISP.png"] == :not_preferred
  expect grouping.doubts["Pack/a_col.jpg"] == :has_rival
}

test "opposites aren't rivals" {
  expect new_names(group_files("a_gloss.png a_roughness.png a_normal_gl.png a_normal_dx.png"))
    == ["a_glossiness_2k.png", "a_roughness_2k.png", "a_normal-gl_2k.png", "a_normal-dx_2k.png"]
}

test "a name that no disk could hold stays unfiled" {
  expect group_files("{"a".repeat(245)}_ao.png").doubts.is_empty()
  expect group_files("{"a".repeat(246)}_ao.png").doubts.values() == [:name_too_long]
}
