fn parts_of(path: Str) -> Text {
  name = parse(path, none, "My Downloads")
  ([name.pack] + name.folders + [name.stem]).map(part => words.hyphenate(part)).join("/")
}

test "the first folder with a name of its own is the pack" {
  expect parts_of("Acme/Wood/Oak_COL.png") == "acme/wood/oak-col"
  expect parts_of("Bricks076_2K-JPG/Textures/4K/Color.jpg") == "bricks076/color"
  expect parts_of("{each("", "2K/", "textures/")}Oak.png") == "my-downloads/oak"
  expect words.hyphenate(parse("Oak.png", none, "4K").pack) == "loose"
}

test "a folder can give a property or a convention, but not a resolution" {
  name = parse("Acme_4K/DirectX/Normals/Oak.JPEG", none, "")
  expect name.folder_properties == [:normal] and name.folders.is_empty()
  expect name.labels == [:convention(:normal_dx)] and name.extension == "jpg"
}

expect is_image("a/b.EXR") and not is_image("a.png/readme") and not is_image("png")

// Any other file is only counted, so losing a format would leave its images unmentioned.
test "every format is taken for an image" {
  for format in "png jpg jpeg tif tiff exr tga bmp webp hdr dds psd tx".words() {
    expect is_image("a.{format}")
  }
}
