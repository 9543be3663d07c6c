import ./samples { group_files, new_names, square }

fn of_2k(name: Str) -> (Text, List<Label>) {
  labeled = separate(name, square(2048))
  (words.hyphenate(labeled.words), labeled.labels)
}

test "a resolution is checked against the dimensions" {
  expect of_2k("Oak{each("_2K", "2k", "-2048px", " 2048x2048")}") == ("oak", [:size(true)])
  expect of_2k("Oak_{each("4K", "512px", "2048x1024")}") == ("oak", [:size(false)])
  expect separate("5K", square(5120)).labels == [:size(true)]
  expect separate("2K", Dimensions { width: 1000, height: 2000 }).labels == [:size(true)]
}

test "what only looks like a resolution stays in the name" {
  name = each("24k-gold", "tiles-30x60", "ab4k7", "bricks076k")
  expect of_2k(name) == (name, [])
}

test "a tile keeps its digits" {
  expect of_2k("Robot_U0_V01") == ("robot", [:tile("u0_v01")])
  expect of_2k("Robot_u1v1") == ("robot", [:tile("u1_v1")])
  expect of_2k("Robot_UDIM1024") == ("robot", [:tile("1024")])
  expect of_2k("Robot_UDIM_2K") == ("robot-udim", [:size(true)])
}

expect new_names(group_files("u1_v14_color.png")) == ["pack_color_2k.u1_v14.png"]

test "a tile that may be negative isn't filed as a positive one" {
  grouping =
    group_files("a_color_{each("u-1_v1", "u1_v-1", "u-1_v-1", "U1-V-1", "u\u{2212}1v1")}.png")
  expect new_names(grouping) == [] and grouping.doubts.values() == [:signed_tile]
}

test "hyphens that only separate a tile's words aren't minus signs" {
  expect new_names(group_files("a-color-{each("u1-v1", "u-1-v-1")}.png"))
    == ["a_color_2k.u1_v1.png"]
}

test "a tile isn't dropped as a bit depth" {
  expect new_names(group_files("1001_Bit_Color.png 1002_Bit_Normal_16bit.png"))
    == ["bit_color_2k.1001.png", "bit_normal_2k.1002.png"]
}

test "conventions and encodings are taken out" {
  expect of_2k("Oak_NormalDX") == ("oak-normal", [:convention(:normal_dx)])
  expect of_2k("Oak-JPG_OpenGL_16bit") == ("oak", [:encoding, :convention(:normal_gl), :encoding])
}
