import ./samples { square }

test "a name gives the material, property, resolution and tile" {
  wide = Dimensions { width: 2048, height: 1024 }
  expect Slot { property: :color, size: square(2048), tile: none }.file_name("oak", "png")
    == "oak_color_2k.png"
  expect Slot { property: :normal_gl, size: wide, tile: "1002" }.file_name("oak", "exr")
    == "oak_normal-gl_2048x1024.1002.exr"
}

// If it reads back, no other slot can have that name.
test "a name reads back as its slot" (property: Property, size: Dimensions, is_square: Bool) {
  tile = each("", "1001", "01001", "u0_v01", "u10_v2")
  slot = Slot {
    property,
    size: if is_square { Dimensions { ..size, height: size.width } } else { size },
    tile: if tile.is_empty() { none } else { tile },
  }

  expect Slot.from_file_name(slot.file_name("oak-2", "png"), "oak-2") == slot
}

test "other names fill no slot" {
  name = each("notes.txt", "oak_color.png", "oak_shine_2k.png", "oak_ao_0k.png", "elm_ao_2k.png")
  expect Slot.from_file_name(name, "oak") is none
}
