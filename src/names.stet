// Takes an image's path apart, before anything is known about its siblings.
import ./labels { Label }
import ./properties { Property, are_opposites }
import ./roles
import ./sizes { Dimensions }
import ./slots { Extension }
import ./vocabulary { Term }
import ./words { Word }

// What the artist says an image is, and the words of its name that stand for that, if any do.
pub data Answer { property: Property, spelling: Text? }

pub data Name {
  path: Text,         // relative to the source folder
  size: Dimensions?,  // none if the list of dimensions leaves it out
  pack: List<Word>,
  is_pack_below_property: Bool,       // as in Roughness/Inverse/
  folders: List<List<Word>>,          // those below the pack's that say something about a material
  folder_properties: List<Property>,  // of folders such as Roughness/
  stem: List<Word>,
  labels: List<Label>,
  extension: Extension,
  answer: Property? = none,
  replaced: List<Word> = [],  // the seller's words, where the stem now has the answer
}

const generic_folders: List<Text> = ["", "textures", "texture", "tex", "maps", "images", "regular"]

pub fn uniform_extension(extension: Str) -> Text {
  lower = extension.lower_ascii()
  match lower {
    "jpeg" => "jpg"
    "tiff" => "tif"
    else => lower
  }
}

fn extension_of(path: Str) -> Text { uniform_extension(path.cut_last('.').1 else "") }

pub fn is_image(path: Str) -> Bool { labels.image_extensions.has(extension_of(path)) }

// A folder's resolution, as in Mega_4K_Pack, often holds for just some of its images.
fn folder_labels(found: [Label]) -> List<Label> { found.filter(label => label is not :size(_)) }

// The DX of NormalDX/ is a label, so that folder only gives a plain normal.
fn may_be_opposites(outer: Property, hint: Property) -> Bool {
  are_opposites(outer, hint) or (outer == :normal and hint is :normal_gl | :normal_dx)
}

// Gloss/ may be a material's folder, but inside Roughness/ it leaves the property in doubt.
fn contradictions(folder: Str, outer: [Property]) -> List<Property> {
  if outer.is_empty() { return [] }
  ending = generic_folders.filter(word => folder.ends_with(word)).max_by(word => word.size) else ""
  spelling = folder.trim_suffix(ending)  // Gloss Maps/ says as much as Gloss/.
  [vocabulary.meaning_of(spelling)?.property, vocabulary.final_finish(spelling)]
    .filter_map(hint => hint)
    .filter(hint => outer.any(property => may_be_opposites(property, hint)))
}

// Whether the whole name is a tile, a usual resolution or a word for previews. Such a folder is
// only ever part of a pack.
fn is_inner_folder(name: Str) -> Bool {
  [word] = words.split(name) else return false
  number = word.text.to_int() else return vocabulary.preview_words.has(word.text)
  not word.is_padded() and (roles.is_tile_number(number) or roles.is_usual_size(number))
}

// The first folder with a name of its own is the pack, unless it's an inner one. Other images
// belong to a pack that's named after the source folder.
pub fn parse(path: Str, size: Dimensions?, source_name: Str, answer: Answer? = none) -> Name {
  claim result.path == path and result.size == size

  parts = path.split('/').list()
  file = labels.separate(parts[parts.size - 1].cut_last('.').0, size)
  var folders = List<List<Word>>(), folder_properties = List<Property>(), all_labels = file.labels
  var has_pack_folder = false, is_pack_below_property = false
  for part in parts[..parts.size - 1] {
    folder = labels.separate(part, size, :folder)
    all_labels += folder_labels(folder.labels)
    spelling = words.glue(folder.words)
    if vocabulary.meaning_of(spelling) is some(meaning) and meaning.is_technical {
      folder_properties.push(meaning.property)
    } else if not generic_folders.has(spelling) {
      if folders.is_empty() and not is_inner_folder(part) {
        has_pack_folder = true
        is_pack_below_property = not folder_properties.is_empty()
      }

      folders.push(folder.words)
      folder_properties += contradictions(spelling, folder_properties)

      // The GL of GLSmaps/ only looks like a label.
      if not folder.labels.is_empty() {
        folder_properties += contradictions(words.glue(words.split(part)), folder_properties)
      }
    }
  }

  pack = if has_pack_folder { folders.remove(0) } else { source_pack(source_name) }
  var name = Name {
    path,
    size,
    pack,
    is_pack_below_property,
    folders,
    folder_properties,
    stem: file.words,
    labels: all_labels,
    extension: Extension(extension_of(path)),
  }

  if answer is some(given) { name.apply(given) }
  name
}

fn source_pack(source_name: Str) -> List<Word> {
  pack = labels.separate(source_name, none, :folder).words
  if pack.is_empty() { words.split("loose") } else { pack }
}

// The pack's words and all of the path's, as the seller wrote them. Labels have none.
pub fn Name.all_words(self) -> List<Word> {
  @pack + @path.split('/').list().flat_map(part => labels.separate(part, @size, :folder).words)
}

pub fn Name.parts(self) -> List<List<Word>> { [@pack] + @folders + [@stem] }

pub fn is_tile_word(word: Word) -> Bool {
  word.text.to_int() is some(value) and roles.is_tile_number(value)
}

fn Name.splits_color_space(self, at: Size) -> Bool {
  0 < at < @stem.size and @stem[at - 1].is_in_color_space() and @stem[at].is_in_color_space()
}

// Returns the start and the end of the stem's last run of words that has this spelling. A property
// can't be just part of a color space, such as the Color of Non-Color.
pub fn Name.find_last(self, spelling: Str, is_property: Bool) -> (Size, Size)? {
  for start in reverse 0..@stem.size {
    count = words.count_spelling(@stem[start..], spelling) else continue
    end = start + count
    if @stem[start..end].any(is_tile_word) { continue }  // A row could spell one as "10 01".
    if is_property and (@splits_color_space(start) or @splits_color_space(end)) { continue }
    return (start, end)
  }

  none
}

// Spells the property out in place of the answer's words, if the stem has them.
fn Name.apply(edit self, answer: Answer) {
  if answer.spelling is some(spelling) {
    (start, end) = @find_last(spelling, is_property: true) else return
    text = answer.property.name.replace("_", "")
    @replaced = @stem[start..end]
    @stem = @stem[..start] + [Word { text, gap: @stem[start].gap, is_answer: true }] + @stem[end..]
  }

  @answer = answer.property
}

// The terms that give the answer with its own word, longest first. Base_Color has two.
pub fn Name.answer_terms(self) -> List<Term> {
  vocabulary.find_terms(@stem).filter(term => {
    term.meaning.property == @answer and @stem[term.start..term.end].any(word => word.is_answer)
  })
}
