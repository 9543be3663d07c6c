// What an image can describe.

// Each case's name, with hyphens, is what a filed image is called.
pub type Property =
  | color
  | roughness
  | glossiness
  | metalness
  | specular
  | normal  // The seller doesn't say which way green points.
  | normal_gl
  | normal_dx
  | bump
  | height
  | depth
  | ao
  | cavity
  | curvature
  | opacity
  | transparency
  | emission
  | translucency
  | transmission
  | subsurface
  | mask
  | orm  // This and the rest pack several properties into one image's channels.
  | rma
  | mra
  | metallic_roughness
  | metallic_smoothness
  | specular_glossiness

pub fn Property.label(self) -> Text {
  claim result == @word()

  @name.replace("_", "-")
}

// The label, for the claims.
pub spec fn Property.word(self) -> [u8] {
  match self {
    :normal_gl => "normal-gl"
    :normal_dx => "normal-dx"
    :metallic_roughness => "metallic-roughness"
    :metallic_smoothness => "metallic-smoothness"
    :specular_glossiness => "specular-glossiness"
    else => @name.bytes
  }
}

pub proof fn words_differ(a: Property, b: Property) {
  claim not a.word().has('_') and not b.word().has('_')
  claim if a.word() == b.word() { a == b }
}

pub fn Property.from_label(label: Str) -> Property? {
  Property.all.first_where(property => property.label() == label)
}

table is_inverse_of(first: Property, second: Property) -> Bool {
  :roughness          | :glossiness          => true
  :opacity            | :transparency        => true
  :height             | :depth               => true
  :normal_gl          | :normal_dx           => true
  :metallic_roughness | :metallic_smoothness => true
  _                   | _                    => false
}

spec fn is_pair(a: Property, b: Property, one: Property, other: Property) -> Bool {
  (a == one and b == other) or (a == other and b == one)
}

// Whether a renderer that was given one in place of the other would show the material inside out.
pub fn are_opposites(first: Property, second: Property) -> Bool {
  // Other claims rely on this function, so here are the pairs again, from NOTES.md.
  claim result
    == (is_pair(first, second, :glossiness, :roughness)
      or is_pair(first, second, :opacity, :transparency)
      or is_pair(first, second, :height, :depth)
      or is_pair(first, second, :normal_gl, :normal_dx)
      or is_pair(first, second, :metallic_roughness, :metallic_smoothness))

  is_inverse_of(first, second) or is_inverse_of(second, first)
}

expect are_opposites(:glossiness, :roughness) and not are_opposites(:bump, :height)

test "a label names one property" {
  property = each(Property.all)
  expect Property.from_label(property.label()) == property
}
