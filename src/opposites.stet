// Keeps an image from being read as its opposite, by gathering all else that its path says.
import ./doubts { Doubt }
import ./names { Name }
import ./properties { Property, are_opposites }
import ./vocabulary { Term }
import ./words { Word }

// These name their finish, but have no term for it when they're run into one word.
table named_finish(packed: Property) -> Property? {
  :specular_glossiness or :metallic_smoothness => :glossiness
  :metallic_roughness                          => :roughness
  else                                         => none
}

pub fn properties_of(terms: [Term]) -> List<Property> {
  spelled = terms.map(term => term.meaning.property)
  spelled + spelled.filter_map(named_finish)
}

pub fn finishes_from(stem: [Word], start: Size) -> List<Property> {
  claim every at in start..stem.size {
    (result.has(:glossiness) or not vocabulary.says_glossiness(stem[at].text))
      and (result.has(:roughness) or not vocabulary.says_roughness(stem[at].text))
  }

  stem[start..].filter_map(word => vocabulary.final_finish(word.text))
}

pub fn conventions(name: Name) -> List<Property> {
  name.labels.filter_map(label => if label is :convention(c) { c } else { none })
}

pub fn with_convention(said: Property, others: [Property]) -> Property {
  convention = others.first_where(other => other is :normal_gl | :normal_dx)
  if said == :normal { convention else said } else { said }
}

// The last check on a property. `others` has the rest of what the path says about this image: its
// folders' properties, the words after the property's, and any label such as DirectX.
pub fn confirm(said: Property, others: [Property], is_inverted: Bool) -> Property {
  // The property is the one that the seller gave, though a normal map may gain its convention.
  claim if succeeds {
    result == said or (said == :normal and result is :normal_gl | :normal_dx and others.has(result))
  }

  claim if succeeds {
    every other in others { not are_opposites(result, other) }
  }

  claim if succeeds and result == :roughness { not others.has(:glossiness) and not is_inverted }
  claim if succeeds and result == :glossiness { not others.has(:roughness) and not is_inverted }
  claim if succeeds and is_inverted { result == :color }
  claim if others.is_empty() and not is_inverted { succeeds }

  if is_inverted and said != :color { fail Doubt.inverted }
  property = with_convention(said, others)
  if others.any(other => are_opposites(property, other)) { fail Doubt.several_properties }
  property
}
