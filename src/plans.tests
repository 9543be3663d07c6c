import ./samples { group_files }

// Plans a folder for these 2K images. An existing file is a copy if it's the color map.
fn plan_for(files: Str, existing: [Text]) -> Folder {
  set = group_files(files).sets[0]
  Folder.plan(set, existing.map(name => Existing { name }), (name, _) => name.contains("color"))
}

test "an image is only copied into a free slot" {
  folder = plan_for("oak_ao.png oak_col.png oak_disp.png oak_nrm.png", [
    "oak_ao_2k.png", "oak_color_2k.png", "oak_height_4k.png", "Oak_Normal_2K.JPG",
  ])
  expect folder.entries.map(entry => entry.state)
    == [:taken("oak_ao_2k.png"), :already_filed, :to_copy, :taken("Oak_Normal_2K.JPG")]
}

test "a renderer's or an editor's files beside an image are left out of account" {
  folder = plan_for("oak_ao.png", ["oak_ao_2k.xmp", "oak_ao_2k.png.tx", "oak_ao_2k.png.bak"])
  expect folder.held.is_empty() and folder.entries[0].state == :to_copy
}

test "such files add no tile to a set" {
  images = "oak_col.1001.png oak_nrm.1001.png oak_rgh.1001.png"
  beside = each("1001.png.tx", "1001 copy.png", "v2.png", "u1_v1.png.tx", "u1.png")
  expect plan_for(images, ["oak_color_2k.{beside}"]).gaps() == []
}

test "what the library holds counts towards a complete set" {
  expect plan_for("oak_col.png oak_nrm.png", []).gaps().map(gap => gap.need) == [:finish]
  expect plan_for("oak_col.png oak_nrm.png", ["oak_roughness_2k.exr"]).gaps().is_empty()
  expect plan_for("oak_col.png oak_nrm.png oak_rgh.png", ["oak_color_4k.png"]).gaps().size == 2
}
