// The places in a set, and the uniform file name of each.
import ./properties { Property }
import ./sizes { Dimensions, Pixels }

// A set has at most one image in each slot. The tile is kept as text, such as "1002" or "u0_v01",
// so that no arithmetic can renumber it.
pub data Slot { property: Property, size: Dimensions, tile: Text? }

// Only an exact square is called 2k, so that different dimensions never share a label.
pub fn resolution_label(size: Dimensions) -> Text {
  if size.width == size.height and size.width % 1024 == 0 { return "{size.width / 1024}k" }
  "{size.width}x{size.height}"
}

fn parse_resolution(label: Str) -> Dimensions? {
  if label.strip_suffix("k") is some(thousands) {
    side = try Pixels.of(try (try thousands.to_int()).checked_mul(1024))
    return Dimensions { width: side, height: side }
  }

  (width, height) = label.cut('x')
  Dimensions {
    width: try Pixels.of(try width.to_int()),
    height: try Pixels.of(try (try height).to_int()),
  }
}

// Returns a name such as oak_color_2k.png or robot_normal-gl_4k.1002.exr.
pub fn Slot.file_name(self, material: Str, extension: Str) -> Text {
  stem = "{material}_{@property.label()}_{resolution_label(@size)}"
  if @tile is some(tile) { "{stem}.{tile}.{extension}" } else { "{stem}.{extension}" }
}

fn is_digits(text: Str) -> Bool {
  not text.is_empty() and text.bytes.all(byte => byte.is_digit())
}

// A renderer's oak_ao_2k.1001.png.tx has no tile called 1001.png.
fn is_tile(text: Str) -> Bool {
  grid = text.strip_prefix("u") else return is_digits(text)
  (u, v) = grid.cut_text("_v")
  is_digits(u) and is_digits(v else "")
}

// Returns the slot that a file in a material's folder fills, or none if its name isn't uniform.
pub fn Slot.from_file_name(name: Str, material: Str) -> Slot? {
  (stem, _) = (try name.strip_prefix("{material}_")).cut_last('.')
  (label, rest) = stem.cut('_')
  (resolution, tile) = (try rest).cut('.')
  if tile is some(text) and not is_tile(text) { return none }
  Slot { property: try Property.from_label(label), size: try parse_resolution(resolution), tile }
}
