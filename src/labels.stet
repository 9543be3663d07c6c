// Finds the parts of a name that explain themselves, such as 2K, u1_v2 and DirectX.
import ./properties { Property }
import ./roles
import ./sizes { Dimensions }
import ./words { Word }

pub const image_extensions: List<Text> = [
  "png", "jpg", "jpeg", "tif", "tiff", "exr", "tga", "bmp", "webp", "hdr", "dds", "psd", "tx",
]

// These are resolutions even when the dimensions disagree. 14K and 24K may be kinds of gold.
const thousands: List<Text> = ["1", "2", "3", "4", "6", "8", "12", "16", "32"]

pub type Label =
  | size(is_right: Bool)  // whether the list of dimensions agrees
  | tile(Text)
  | signed_tile           // such as u-1_v0, which no uniform name could keep
  | convention(Property)  // normal_gl or normal_dx
  | encoding              // a file format, a bit depth, sRGB or ACEScg

pub data Labeled { words: List<Word>, labels: List<Label> }

// Sellers call both 2000 and 2048 pixels 2K, and measure either side.
fn is_about(count: Int, size: Dimensions) -> Bool {
  [size.width, size.height].any(side => side.ceil_div(1024) <= count <= side / 1000)
}

// A file whose resolution is wrong stays unfiled, but a folder's is dropped unchecked. So that has
// to be a usual one, or Slate_300x600/ and Slate_600x600/ would be one material.
pub type Owner = file | folder

// Reads exactly these words as a label that begins with a number.
fn measure_label(words: [Word], size: Dimensions?, owner: Owner) -> Label? {
  number = try words[0].text.to_int()
  match words[1..].map(word => word.text) {
    ["k"] if thousands.has(words[0].text) => :size(size is some(known) and is_about(number, known))
    ["k"] if size is some(known) and is_about(number, known) => :size(true)
    ["px"] if size is some(known) and known.has_side(number) => :size(true)
    ["px"] if owner is :file or roles.is_usual_size(number) => :size(false)
    ["bit"] | ["bits"] if not roles.is_tile_number(number) => :encoding
    ["x", digits] if digits.to_int() is some(height) => {
      is_right = size is some(known) and known.width == number and known.height == height

      // Small numbers, as in Tiles_30x60, measure the real thing.
      is_likely = match owner {
        :file => min(number, height) >= 256
        :folder => roles.is_usual_size(number) and roles.is_usual_size(height)
      }

      if is_right or is_likely { :size(is_right) } else { none }
    }
    else => none
  }
}

// Takes the four words of a tile. Its hyphens only separate them if they're between all four.
fn may_be_signed(tile: [Word]) -> Bool {
  (tile[1].gap is :hyphen or tile[3].gap is :hyphen) and tile[1..].any(word => word.gap != :hyphen)
}

fn tile_label(words: [Word]) -> Label? {
  match words.map(word => word.text) {
    ["udim", number] if number.to_int() is some(1001..=1999) => :tile(number)
    ["u", u, "v", v] if words[1].is_number() and words[3].is_number() => if may_be_signed(words) {
      :signed_tile
    } else {
      :tile("u{u}_v{v}")
    }
    else => none
  }
}

fn word_label(text: Str) -> Label? {
  match text {
    "gl" | "ogl" | "opengl" => :convention(:normal_gl)
    "dx" | "directx" => :convention(:normal_dx)
    "srgb" | "acescg" => :encoding
    else => if image_extensions.has(text) { :encoding } else { none }
  }
}

// Returns the label that the words begin with, and how many of them it takes.
fn leading_label(rest: [Word], size: Dimensions?, owner: Owner) -> (Label, Size)? {
  for count in reverse 1..=min(rest.size, 4) {
    // The 4k in a code such as ab4k7 is no label.
    if rest.get(count)?.gap == :attached
        and not rest[count - 1].is_number()
        and rest[0].gap is :attached {
      continue
    }

    span = rest[..count]
    label = measure_label(span, size, owner) else tile_label(span) else word_label(words.glue(span))
    if label is some(found) { return (found, count) }
  }

  none
}

// These are part of a material's name except after the property, which isn't known yet. So they're
// only marked.
const color_spaces: List<Text> = [
  "acesacescg", "utilityraw", "utilitysrgbtexture", "utilitylinearsrgb", "noncolor", "noncolour",
]

fn mark_color_spaces(edit all_words: [Word]) {
  for start in 0..all_words.size {
    for spelling in color_spaces {
      count = words.count_spelling(all_words[start..], spelling) else continue
      for edit word in all_words[start..start + count] { word.mark = :color_space }
    }
  }
}

// Separates a file's or a folder's name into its labels and its other words.
pub fn separate(name: Str, size: Dimensions?, owner: Owner = :file) -> Labeled {
  var all_words = words.split(name)
  mark_color_spaces(edit all_words)
  var labeled = Labeled { words: [], labels: [] }, at = 0
  while at < all_words.size {
    if leading_label(all_words[at..], size, owner) is some((label, count)) {
      labeled.labels.push(label)
      at += count
    } else {
      labeled.words.push(all_words[at])
      at += 1
    }
  }

  labeled
}
