// The list of image dimensions: a CSV file with a path, a width and a height in each row.
import csv

pub type Pixels = Int where it >= 1

pub data Dimensions { width: Pixels, height: Pixels }

pub fn Dimensions.has_side(self, pixels: Int) -> Bool { @width == pixels or @height == pixels }

pub data BadRow { line: Int, problem: RowProblem }

pub table RowProblem | message: Str {
  wrong_cell_count   | "expected a path, a width and a height"
  bad_number         | "a width or a height must be a whole number above 0"
  contradiction      | "this image was listed before with other dimensions"
}

// The order matters, so a header with the height first is refused like any other bad row.
fn is_header(width: Str, height: Str) -> Bool {
  width.lower_ascii().contains("width") and height.lower_ascii().contains("height")
}

fn parse_pixels(cell: Str) -> Pixels? { Pixels.of(try cell.trim().to_int()) }

// Returns each image's dimensions by its path. The header row is optional.
pub fn parse(text: Str) -> Map<Text, Dimensions> {
  var sizes = Map<Text, Dimensions>(), rows = csv.reader(text, ',')
  while rows.next() {
    line = rows.line
    [listed_path, width, height] = rows.row else fail BadRow { line, problem: :wrong_cell_count }
    if sizes.is_empty() and is_header(width, height) { continue }

    size = Dimensions {
      width: parse_pixels(width) else fail BadRow { line, problem: :bad_number },
      height: parse_pixels(height) else fail BadRow { line, problem: :bad_number },
    }

    if sizes.get_or_insert(listed_path.trim_prefix("./"), size) != size {
      fail BadRow { line, problem: :contradiction }
    }
  }

  sizes
}
