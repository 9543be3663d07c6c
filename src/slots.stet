// The places in a set, and the uniform file name of each.
import ./properties { Property }
import ./sizes { Dimensions, Pixels }

// A set has at most one image in each slot. The tile is kept as text, such as "1002" or "u0_v01",
// so that no arithmetic can renumber it.
pub data Slot { property: Property, size: Dimensions, tile: Text? }

// With a dot in it, an extension could pass for a tile.
pub type Extension = Text where not it.has('.')

// README.md's MATERIAL_PROPERTY_RESOLUTION[.TILE].EXTENSION, for the claims.
pub spec fn Slot.uniform_name(self, material: Str, extension: Str) -> [u8] {
  material.bytes
    + ['_']
    + (@property.word() + ['_'] + (size_text(@size) + ['.'] + ending(@tile, extension)))
}

spec fn size_text(size: Dimensions) -> [u8] {
  if size.width == size.height and size.width % 1024 == 0 {
    signed_decimal(size.width / 1024) + ['k']
  } else {
    signed_decimal(size.width) + ['x'] + signed_decimal(size.height)
  }
}

spec fn ending(tile: Text?, extension: Str) -> [u8] {
  if tile is some(digits) { digits.bytes + ['.'] + extension.bytes } else { extension.bytes }
}

proof fn sizes_differ(a: Dimensions, b: Dimensions) {
  claim not size_text(a).has('.') and not size_text(b).has('.')
  claim if size_text(a) == size_text(b) { a == b }
}

// Two slots never share a name, whatever their images' formats.
pub proof fn names_differ(
  material: Str,
  a: Slot,
  a_format: Extension,
  b: Slot,
  b_format: Extension,
) {
  claim if a.uniform_name(material, a_format) == b.uniform_name(material, b_format) { a == b }

  (a_end, b_end) = (ending(a.tile, a_format), ending(b.tile, b_format))
  (a_rest, b_rest) = (size_text(a.size) + ['.'] + a_end, size_text(b.size) + ['.'] + b_end)
  properties.words_differ(a.property, b.property)
  sizes_differ(a.size, b.size)
  joined_parts_match(a.property.word(), a_rest, '_', b.property.word(), b_rest)
}

// Only an exact square is called 2k, so that different dimensions never share a label.
pub fn resolution_label(size: Dimensions) -> Text {
  claim result == size_text(size)

  if size.width == size.height and size.width % 1024 == 0 { return "{size.width / 1024}k" }
  "{size.width}x{size.height}"
}

fn parse_resolution(label: Str) -> Dimensions? {
  if label.strip_suffix("k") is some(thousands) {
    side = try Pixels.of(try (try thousands.to_int()).checked_mul(1024))
    return Dimensions { width: side, height: side }
  }

  (width, height) = label.cut('x')
  Dimensions {
    width: try Pixels.of(try width.to_int()),
    height: try Pixels.of(try (try height).to_int()),
  }
}

// Returns a name such as oak_color_2k.png or robot_normal-gl_4k.1002.exr.
pub fn Slot.file_name(self, material: Str, extension: Str) -> Text {
  claim result == @uniform_name(material, extension)

  stem = "{material}_{@property.label()}_{resolution_label(@size)}"
  if @tile is some(tile) { "{stem}.{tile}.{extension}" } else { "{stem}.{extension}" }
}

fn is_digits(text: Str) -> Bool {
  not text.is_empty() and text.bytes.all(byte => byte.is_digit())
}

// A renderer's oak_ao_2k.1001.png.tx has no tile called 1001.png.
fn is_tile(text: Str) -> Bool {
  grid = text.strip_prefix("u") else return is_digits(text)
  (u, v) = grid.cut_text("_v")
  is_digits(u) and is_digits(v else "")
}

// Returns the slot that a file in a material's folder fills, or none if its name isn't uniform.
pub fn Slot.from_file_name(name: Str, material: Str) -> Slot? {
  (stem, _) = (try name.strip_prefix("{material}_")).cut_last('.')
  (label, rest) = stem.cut('_')
  (resolution, tile) = (try rest).cut('.')
  if tile is some(text) and not is_tile(text) { return none }
  Slot { property: try Property.from_label(label), size: try parse_resolution(resolution), tile }
}
