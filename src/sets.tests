import ./samples { Kind, Listed, Resolution, Stuff, group_files, group_listed, new_names, square }
import ./sizes { Dimensions }

test "images for one slot all stay unfiled" {
  grouping = group_files("oak_albedo.png oak_diffuse.png oak_ao.png oak_ao.jpg oak_nrm.png")
  expect new_names(grouping) == ["oak_normal_2k.png"]
  expect grouping.doubts.values() == [:has_rival, :has_rival, :has_rival, :has_rival]
}

test "a preferred format settles a rivalry, but not within that format" {
  grouping =
    group_files("a_col.png a_diff.png a_col.jpg a_DISP.png a_DISP16.tif", preferred: ["tif", "png"])
  expect new_names(grouping) == ["a_height_2k.tif"]
  expect grouping.doubts["Pack/a_DISP.png"] == :not_preferred
  expect grouping.doubts["Pack/a_col.jpg"] == :has_rival
}

test "opposites aren't rivals" {
  expect new_names(group_files("a_gloss.png a_roughness.png a_normal_gl.png a_normal_dx.png"))
    == ["a_glossiness_2k.png", "a_roughness_2k.png", "a_normal-gl_2k.png", "a_normal-dx_2k.png"]
}

test "a name that no disk could hold stays unfiled" {
  expect group_files("{"a".repeat(245)}_ao.png").doubts.is_empty()
  expect group_files("{"a".repeat(246)}_ao.png").doubts.values() == [:name_too_long]
}

test "each color variant gets the shared images" {
  expect new_names(group_files("Oak_COL_VAR1.png Oak_COL_VAR2.png Oak_NRM.png")) == [
    "oak-var1_color_2k.png", "oak-var1_normal_2k.png",
    "oak-var2_color_2k.png", "oak-var2_normal_2k.png",
  ]
  expect new_names(group_files("a_color.png a_color_2.png a_normal.png"))
    == ["a_color_2k.png", "a_normal_2k.png", "a-2_color_2k.png", "a-2_normal_2k.png"]
}

test "a variant doesn't borrow what it has under another kind of name" {
  grouping = group_files("a_color.png a_normal.png a_color_2.png a_2_normal.png")
  expect grouping.doubts.is_empty() and new_names(grouping).size == 4
  files = "oak_Color_oak.png oak_DX_Roughness.png u1_v1_oak_Color.png Roughness_oak_oak.png"
  expect group_files(files).doubts.is_empty()
}

test "other variants borrow nothing" {
  expect new_names(group_files("a_ao.png a_color_1.png a_color_2.png a_normal_2.png"))
    == ["a_ao_2k.png", "a-1_color_2k.png", "a-2_color_2k.png", "a-2_normal_2k.png"]
  expect new_names(group_files("a_normal.png a_2_color.png"))
    == ["a_normal_2k.png", "a-2_color_2k.png"]
}

test "a variant with a map of its own gets nobody else's, whatever the list says" (
  resolution: Resolution,
  is_tiled: Bool,
  own_maps: Map<(Stuff, Kind), Listed>,
) {
  var dimensions = Map<Text, Dimensions>(), paths = List<Text>()
  for stuff in Stuff.all {
    var images: List<(Kind, Text, Listed)> = [(:color, "_Wet", :rightly)]
    for kind in Kind.all {
      images.push((kind, "", :rightly))
      if kind != :color and own_maps.get((stuff, kind)) is some(listed) {
        images.push((kind, "_Wet", listed))
      }
    }

    for (kind, variant, listed) in images {
      stem = "{stuff.written}_a{resolution.before}_{kind.long}{variant}{resolution.after}"
      path = "Pack/{stem}{if is_tiled { ".1001" } else { "" }}.png"
      paths.push(path)
      side = if listed is :rightly { resolution.side } else { resolution.side * 2 }
      if listed is not :not_at_all { dimensions[path] = square(side) }
    }
  }

  grouping = group_listed(paths, dimensions)
  for stuff in Stuff.all {
    wet_color =
      paths.first_where(path => path.contains(stuff.written) and path.contains("Color_Wet"))
    wet = grouping.sets.first_where(set => set.images.any((_, source) => source.path == wet_color))
      else panic("it's rightly listed")
    has_own = own_maps.keys().any(((owner, kind)) => owner == stuff and kind != :color)
    borrowed = wet.images.count((_, source) => not source.path.contains("_Wet"))
    expect borrowed == if has_own { 0 } else { Kind.all.size - 1 }
  }
}
