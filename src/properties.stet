// What an image can describe.

// Each case's name, with hyphens, is what a filed image is called.
pub type Property =
  | color
  | roughness
  | glossiness
  | metalness
  | specular
  | normal  // The seller doesn't say which way green points.
  | normal_gl
  | normal_dx
  | bump
  | height
  | depth
  | ao
  | cavity
  | curvature
  | opacity
  | transparency
  | emission
  | translucency
  | transmission
  | subsurface
  | mask
  | orm  // This and the rest pack several properties into one image's channels.
  | rma
  | mra
  | metallic_roughness
  | metallic_smoothness
  | specular_glossiness

pub fn Property.label(self) -> Text { @name.replace("_", "-") }

pub fn Property.from_label(label: Str) -> Property? {
  Property.all.first_where(property => property.label() == label)
}

table is_inverse_of(first: Property, second: Property) -> Bool {
  :roughness          | :glossiness          => true
  :opacity            | :transparency        => true
  :height             | :depth               => true
  :normal_gl          | :normal_dx           => true
  :metallic_roughness | :metallic_smoothness => true
  _                   | _                    => false
}

// Whether a renderer that was given one in place of the other would show the material inside out.
pub fn are_opposites(first: Property, second: Property) -> Bool {
  is_inverse_of(first, second) or is_inverse_of(second, first)
}

expect are_opposites(:glossiness, :roughness) and not are_opposites(:bump, :height)

test "a label names one property" {
  property = each(Property.all)
  expect Property.from_label(property.label()) == property
}
