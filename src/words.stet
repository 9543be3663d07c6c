// Splits a seller's name into words, whatever its separators and capitals.
import unicode

// What came before a word. A number after a dot is the usual way to write a tile.
pub type Gap = attached | dot | hyphen | other

// A marked word is dropped if it turns out to follow the property, and is otherwise part of the
// material's name. labels.stet marks color spaces, and tags.stet marks tags.
pub type Mark = color_space | tag

// The text is in lower case, and is either all digits or has none.
pub data Word {
  text: Text,
  gap: Gap,
  mark: Mark? = none,
  is_answer: Bool = false,  // It's the artist's property, in place of the seller's words.
}

pub fn Word.is_number(self) -> Bool { @text.bytes.all(byte => byte.is_digit()) }

// Neither a resolution nor a tile is ever written with a leading zero.
pub fn Word.is_padded(self) -> Bool { @text.starts_with("0") }

pub fn Word.is_in_color_space(self) -> Bool { @mark == :color_space }

// Odd capitals can split a letter off a color space, as in NoN-Color.
pub fn Word.is_letter(self) -> Bool {
  @text.size == 1 and not @is_number() and not @is_in_color_space()
}

// A listing has one of these for each byte that isn't UTF-8, which is a letter in some old
// encoding.
fn is_raw_byte(char: Char) -> Bool { char is '\u{10fe80}'..='\u{10feff}' }

fn is_separator(char: Char) -> Bool {
  if is_raw_byte(char) { return false }
  char.is_space() or char.is_unsafe_to_print() or unicode.is_punctuation_or_symbol(char)
}

table gap_of(separator: Char) -> Gap {
  '.'               => :dot
  '-' or '\u{2212}' => :hyphen  // The second is a typeset minus sign.
  else              => :other
}

// Finds the second word of both "BaseColor" and "AOMap".
fn starts_camel_word(previous: Char, char: Char, next: Char?) -> Bool {
  unicode.is_upper(char)
    and (unicode.is_lower(previous) or (next is some(after) and unicode.is_lower(after)))
}

pub fn split(name: Str) -> List<Word> {
  chars = name.char_list()
  var words = List<Word>()
  for at, char in chars {
    if is_separator(char) { continue }
    previous = if at == 0 { ' ' } else { chars[at - 1] }
    if is_separator(previous) {
      words.push(Word { text: "", gap: gap_of(previous) })
    } else if previous.is_digit() != char.is_digit() {
      words.push(Word { text: "", gap: :attached })
    } else if starts_camel_word(previous, char, chars.get(at + 1)) {
      words.push(Word { text: "", gap: :other })
    }

    words[words.size - 1].text.push_char(char)
  }

  // Names that one disk would take for the same file have to be the same here.
  words
    .map(word => Word { ..word, text: unicode.name_key(word.text) })
    .filter(word => not word.text.is_empty())
}

// Returns the words as part of a uniform name, such as "wood-floor01".
pub fn hyphenate(words: [Word]) -> Text {
  var name = ""
  for at, word in words {
    stays_attached =
      at > 0 and word.gap is :attached and word.is_number() != words[at - 1].is_number()
    if at > 0 and not stays_attached { name.push('-') }
    name.add(word.text)
  }

  name
}

// Returns the words with nothing between them, so that "Base_Color" and "basecolor" are alike.
pub fn glue(words: [Word]) -> Text {
  claim if words.last() is some(last) { result.ends_with(last.text) }

  words.map(word => word.text).join("")
}

// Returns how many of the first words make up the spelling, wherever they were split.
pub fn count_spelling(rest: [Word], spelling: Str) -> Size? {
  var left = spelling
  for at, word in rest {
    left = try left.strip_prefix(word.text)
    if left.is_empty() { return at + 1 }
  }

  none
}

pub fn unmarked(words: [Word]) -> List<Word> { words.filter(word => word.mark is none) }

pub fn has_any(words: [Word], wanted: [Text]) -> Bool { words.any(word => wanted.has(word.text)) }

expect hyphenate(split("WoodFloor01_AOMap (2).v3")) == "wood-floor01-ao-map-2-v3"
expect split("CHÊNE") == split("chêne") and split("Che\u{302}ne") == split("chêne")
expect hyphenate(split("Oak\u{2013}Color\u{a0}2\u{37e}")) == "oak-color-2"
expect split("a.1001").map(word => word.gap) == [:other, :dot]

test "a uniform name has no separator but the hyphen" (name: Text) {
  expect hyphenate(split(name))
    .char_list()
    .all(char => char is '-' | 'a'..='z' | '0'..='9' or Int(char) > 127)
}
