// The artist's answers: a CSV file with a pattern, some words and a meaning in each row.
import csv
import glob
import unicode
import ./labels
import ./names { Name }
import ./properties { Property }
import ./words { Word }

pub type Meaning = skip | property(Property) | rename(name: Text)

pub data Row {
  line: Int,
  pattern: Text,  // escaped, so that only * is special
  words: List<Word>,
  spelling: Text?,  // the words with nothing between them, if any were given
  meaning: Meaning,
}

pub data BadRow { line: Int, problem: RowProblem }

pub table RowProblem | message: Str {
  wrong_cell_count   | "expected three cells: images, words and a meaning"
  no_pattern         | "expected a pattern for the images, such as *"
  unknown_meaning    | "the meaning must be skip, rename or a property, such as color or normal-gl"
  label_in_words     | "the words can't hold a label, such as 2K, DX, u1_v1 or PNG"
  tile_in_words      | "the words can't hold a number from 1001 to 1999"
  no_new_name        | "expected a new name in the words, with a letter or a digit"
}

fn is_header(cells: [Text]) -> Bool {
  cells.map(cell => cell.trim().lower_ascii()) == ["images", "words", "meaning"]
}

fn parse_new_name(given: [Word]) -> Text {
  name = words.hyphenate(given)
  if not name.chars.any(char => unicode.is_letter(char) or unicode.is_digit(char)) {
    fail RowProblem.no_new_name
  }

  name
}

fn parse_meaning(cell: Str, given: [Word]) -> Meaning {
  match cell {
    "skip" => :skip
    "rename" => :rename(parse_new_name(given))
    else => :property(Property.from_label(cell) else fail RowProblem.unknown_meaning)
  }
}

fn parse_row(cells: [Text], line: Int) -> Row {
  [images, written, meaning] = cells else fail RowProblem.wrong_cell_count
  if images.is_blank() { fail RowProblem.no_pattern }
  labeled = labels.separate(written, none)
  if not labeled.labels.is_empty() { fail RowProblem.label_in_words }
  if labeled.words.any(names.is_tile_word) { fail RowProblem.tile_in_words }
  Row {
    line,
    pattern: images.replace(`\`, `\\`).replace("?", `\?`),
    words: labeled.words,
    spelling: if written.is_blank() { none } else { words.glue(labeled.words) },
    meaning: parse_meaning(meaning.trim(), labeled.words),
  }
}

// The header row is optional.
pub fn parse(text: Str) -> List<Row> {
  var rows = List<Row>(), reader = csv.reader(text, ','), is_first = true
  while reader.next() {
    if reader.row is [cell] and cell.is_blank() { continue }
    if replace(edit is_first, false) and is_header(reader.row) { continue }
    line = reader.line
    rows.push(parse_row(reader.row, line) catch problem { fail BadRow { line, problem } })
  }

  rows
}

// `lacks_property` is whether the name, without answers, gives no known property or looks like a
// preview.
pub fn Row.applies_to(self, name: Name, lacks_property: Bool) -> Bool {
  if @meaning is :rename(_) or not glob.matches_wildcard(@pattern, name.path) { return false }
  spelling = @spelling else return @meaning is :skip or lacks_property
  name.find_last(spelling, is_property: @meaning is :property(_)) is not none
}

// The pattern may leave out the folder's last slash.
pub fn Row.matches_folder(self, folder: Str) -> Bool {
  glob.matches_wildcard(@pattern, folder)
    or glob.matches_wildcard(@pattern, folder.trim_suffix("/"))
}

// Returns what a rename's pattern spells of a material's name, unless that has no word.
pub fn Row.spelled_material(self) -> Text? {
  if @meaning is not :rename(_) { return none }
  name = (try @pattern.trim_suffix("/").split('/').last()).replace("*", "")
  if words.split(name).is_empty() { none } else { name }
}
