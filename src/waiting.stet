// The images that will need a slot once their names are mended. Their materials aren't known until
// then, so they're looked up by their words.
import ./doubts { Doubt }
import ./names { Name }
import ./words

// The images' paths, by their pack and each of their words.
pub type Waiting { paths: Map<(Text, Text), Set<Text>> }

pub fn Waiting.new() -> Waiting { Waiting { paths: Map() } }

table waits_for_name(doubt: Doubt) -> Bool {
  :inverted or :unbacked_word or :several_properties => true
  :ambiguous_letter or :ambiguous_number             => true
  :several_tiles or :signed_tile or :opposite_answer => true
  :no_property or :preview                           => false
  :wrong_size or :not_listed or :not_a_file          => false
  :has_rival or :not_preferred or :name_too_long     => false
}

// Adds the image, if that's a doubt about a map's name.
pub fn Waiting.note(edit self, name: Name, doubt: Doubt) {
  if not waits_for_name(doubt) { return }
  pack = words.hyphenate(name.pack)

  // A few capitals have no lower case, and split a uniform name where the seller's wasn't split.
  for word in words.split(words.hyphenate(name.all_words())) {
    @paths.get_or_insert((pack, word.text), Set()).add(name.path)
  }
}

pub fn Waiting.forget(edit self, is_forgotten: fn(Str) -> Bool) {
  for _, edit paths in @paths { paths.retain(path => not is_forgotten(path)) }
}

// Whether one image of the pack has every word of the material's name.
pub fn Waiting.has_image_for(self, pack: Text, material: Str) -> Bool {
  keys = words.split(material).map(word => (pack, word.text))
  if not keys.all(key => @paths.has(key)) { return false }
  rarest = keys.min_by(key => @paths[key].size) else panic("a material's name has a word")
  @paths[rarest].any(path => keys.all(key => @paths[key].has(path)))
}

// Returns each pack that has an image for one of these materials, with that material.
pub fn Waiting.find_materials(self, materials: [Text]) -> List<(Text, Text)> {
  by_first_word = materials.group_by(material => copy words.split(material)[0].text)
  var found = List<(Text, Text)>()
  for (pack, word), _ in @paths {
    candidates = by_first_word.get(word) else continue
    for material in candidates {
      if @has_image_for(pack, material) { found.push((pack, material)) }
    }
  }

  found
}
