import ./samples { square }

fn outline(path: Str) -> Text {
  name = parse(path, none, "My Downloads")
  ([name.pack] + name.folders + [name.stem]).map(part => words.hyphenate(part)).join("/")
}

test "the first folder with a name of its own is the pack" {
  expect outline("Acme/Wood/Oak_COL.png") == "acme/wood/oak-col"
  expect outline("Bricks076_2K-JPG/Textures/4K/Color.jpg") == "bricks076/color"
  expect outline("{each("", "2K/", "textures/")}Oak.png") == "my-downloads/oak"
  expect words.hyphenate(parse("Oak.png", none, "4K").pack) == "loose"
}

test "a folder can give a property or a convention, but not a resolution" {
  name = parse("Acme_4K/DirectX/Normals/Oak.JPEG", none, "")
  expect name.folder_properties == [:normal] and name.folders.is_empty()
  expect name.labels == [:convention(:normal_dx)] and name.extension == "jpg"
}

expect is_image("a/b.EXR") and not is_image("a.png/readme") and not is_image("png")

// Any other file is only counted, so losing a format would leave its images unmentioned.
test "every format is taken for an image" {
  for format in "png jpg jpeg tif tiff exr tga bmp webp hdr dds psd tx".words() {
    expect is_image("a.{format}")
  }
}

test "a resolution that one image's size confirms holds for the material's other images" {
  paths: List<Text> = [
    "P/a_Color_5K.u1_v1.png", "P/a_AO_5K.u2_v1.png", "P/a_AO_5K.u3_v1.png", "P/a_AO_5K.png",
    "P/b_AO_5K.u1_v1.png", "Q_5K/a_Color.1001.png", "Q_5K/a_AO.1002.png",
  ]
  large = square(5120)
  small = square(2048)
  dimensions = Map.of_pairs([(paths[0], large), (paths[1], small), (paths[5], large)])
  all = parse_all(paths, dimensions, "")
  expect all.map(name => words.hyphenate(name.pack + name.stem)).join(" ")
    == "p-a-color p-a-ao p-a-ao p-a-ao p-b-ao-5k q-a-color-1001 q-a-ao-1002"
  expect all[1].labels.has(:size(false)) and all[1].size == small and all[2].size is none
}
