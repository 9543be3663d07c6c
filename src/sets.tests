import ./sizes { Dimensions }

// Every image is 2K, apart from the BMP files, which are left out of the list.
fn group_files(files: Str, preferred: [Text] = []) -> Grouping {
  paths: List<Text> = files.words().map(file => "Pack/{file}")
  listed = paths.filter(path => not path.ends_with(".bmp"))
  dimensions = Map.of(listed, path => (path, Dimensions { width: 2048, height: 2048 }))
  group(packs.read_all(paths, dimensions, ""), preferred)
}

fn filed(grouping: Grouping) -> List<Text> {
  grouping.sets.flat_map(set => {
    set.images.map((slot, source) => slot.file_name(set.material.name, source.extension))
  })
}

test "images for one slot all stay unfiled" {
  grouping = group_files("oak_albedo.png oak_diffuse.png oak_ao.png oak_ao.jpg oak_nrm.png")
  expect filed(grouping) == ["oak_normal_2k.png"]
  expect grouping.doubts.values() == [:has_rival, :has_rival, :has_rival, :has_rival]
}

test "a preferred format settles a rivalry, but not within that format" {
  grouping = group_files("a_col.png a_diff.png a_col.jpg a_DISP.png a_DISP16.tif", ["tif", "png"])
  expect filed(grouping) == ["a_height_2k.tif"]
  expect grouping.doubts["Pack/a_DISP.png"] == :not_preferred
  expect grouping.doubts["Pack/a_col.jpg"] == :has_rival
}

test "opposites aren't rivals" {
  expect filed(group_files("a_gloss.png a_roughness.png a_normal_gl.png a_normal_dx.png"))
    == ["a_glossiness_2k.png", "a_roughness_2k.png", "a_normal-gl_2k.png", "a_normal-dx_2k.png"]
}

test "an image without dimensions stays unfiled, but its tile is remembered" {
  grouping = group_files("a_color.1001.png a_color.1002.bmp")
  expect grouping.sets[0].tiles.keys() == [some("1001"), some("1002")]
  expect grouping.doubts.values() == [:not_listed]
}

test "a name that no disk could hold stays unfiled" {
  expect group_files("{"a".repeat(245)}_ao.png").doubts.is_empty()
  expect group_files("{"a".repeat(246)}_ao.png").doubts.values() == [:name_too_long]
}

test "each color variant gets the shared images" {
  expect filed(group_files("Oak_COL_VAR1.png Oak_COL_VAR2.png Oak_NRM.png")) == [
    "oak-var1_color_2k.png", "oak-var1_normal_2k.png",
    "oak-var2_color_2k.png", "oak-var2_normal_2k.png",
  ]
  expect filed(group_files("a_color.png a_color_2.png a_normal.png"))
    == ["a_color_2k.png", "a_normal_2k.png", "a-2_color_2k.png", "a-2_normal_2k.png"]
}

test "other variants borrow nothing" {
  expect filed(group_files("a_ao.png a_color_1.png a_color_2.png a_normal_2.png"))
    == ["a_ao_2k.png", "a-1_color_2k.png", "a-2_color_2k.png", "a-2_normal_2k.png"]
  expect filed(group_files("a_normal.png a_2_color.png")) == ["a_normal_2k.png", "a-2_color_2k.png"]
}
