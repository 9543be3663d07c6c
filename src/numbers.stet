// Gathers the evidence about each number in a pack's names, and takes out resolutions and tiles.
import ./doubts { Doubt }
import ./meanings { Described }
import ./roles { Evidence, Role }
import ./words { Word }

// One number in a name. `part` and `at` find it among the name's parts.
data Number { part: Size, at: Size, word: Word, value: Int, column: Text }

spec fn Number.is_in(self, parts: [List<Word>]) -> Bool {
  @part < parts.size and @at < parts[@part].size and parts[@part][@at] == @word
}

spec fn Number.precedes(self, other: Number) -> Bool {
  @part < other.part or (@part == other.part and @at < other.at)
}

// What siblings have in one place of the same pattern, such as the # of robot_*_#.
data Column {
  tile_numbers: Set<Int> = Set(),
  sides: Set<Int> = Set(),  // The values that are their image's width or height.
  has_sizes: Bool = false,
  has_run: Bool = false,
  serial_lengths: Set<Int> = Set(),
  has_neighbors: Bool = false,         // Two of its tile numbers are side by side on the grid.
  thousands: Set<Int>? = some(Set()),  // The values, as long as each is its image's size in K.
}

// Where a pack puts its tile numbers.
type Place = in_folder | before_property | after_property

pub type Numbering { columns: Map<Text, Column>, tile_places: Set<Place> }

// The name's folders, the words before its property and the words after it.
fn parts_of(image: Described) -> List<List<Word>> {
  image.name.folders + [image.before, image.after]
}

fn place_of(image: Described, number: Number) -> Place {
  if number.part < image.name.folders.size { return :in_folder }
  if number.part == image.name.folders.size { :before_property } else { :after_property }
}

// A number with a letter after it, as in 076C, or too long for an Int, can only be part of a name.
fn find_numbers(parts: [List<Word>]) -> List<Number> {
  claim every number in result {
    number.is_in(parts) and number.word.text.to_int() == number.value
  }

  claim every j in 0..result.size {
    every i in 0..j { result[i].precedes(result[j]) }
  }

  pattern = parts
    .map(part => part.map(word => if word.is_number() { "#" } else { word.text }).join("-"))
    .join("/")

  var found = List<Number>()
  for part, part_words in parts {
    for at, word in part_words {
      if not word.is_number() or part_words.get(at + 1)?.gap == :attached { continue }
      value = word.text.to_int() else continue
      found.push(Number { part, at, word, value, column: "{pattern} {found.size}" })
    }
  }

  found
}

const smallest_resolution = 16

// As in Wood1042. The number in Color1042 is the first word of its part, so it doesn't count.
fn is_in_word(number: Number) -> Bool { number.at > 0 and number.word.gap is :attached }

fn fits(image: Described, number: Number) -> Bool {
  size = image.name.size else return false
  not number.word.is_padded()
    and number.value >= smallest_resolution
    and size.has_side(number.value)
}

fn Column.add(edit self, image: Described, number: Number) {
  Number { word, value, .. } = number
  is_fit = fits(image, number)
  if is_fit and not image.name.labels.has(:size(false)) { @sides.add(value) }
  if roles.is_tile_number(value) and not word.is_padded() {
    @tile_numbers.add(value)
    if [-10, -1, 1, 10].any(step => @tile_numbers.has(value + step)) { @has_neighbors = true }
    if not is_fit and not roles.is_usual_size(value) { @has_run = true }
  } else if is_fit {
    @has_sizes = true
  } else if image.name.size is not none and not roles.is_usual_size(value) {
    @serial_lengths.add(word.text.size)
  }

  size = image.name.size else return
  is_thousands = not word.is_padded() and value.checked_mul(1024) == max(size.width, size.height)
  if not is_thousands { @thousands = none }
  if edit @thousands is some(values) { values.add(value) }
}

// Takes the images of one pack.
pub fn Numbering.learn(pack: [Described]) -> Numbering {
  var columns = Map<Text, Column>(), first_tiles = Map<Text, Place>()
  for image in pack {
    for number in find_numbers(parts_of(image)) {
      columns.get_or_insert(number.column, Column {}).add(image, number)
      if number.word.text == "1001" and not is_in_word(number) {
        first_tiles[number.column] = place_of(image, number)
      }
    }
  }

  // A 1001 that follows 1000 shows nothing about the rest of the pack.
  first_tiles.retain((column, _) => not columns[column].serial_lengths.has(4))
  tile_places = Set.of(first_tiles.values())
  Numbering { columns, tile_places }
}

fn Numbering.has_tile_signs(self, image: Described, number: Number) -> Bool {
  place = place_of(image, number)
  column = @columns[number.column]
  if column.tile_numbers.has(1001) or @tile_places.has(place) { return true }
  if number.word.gap is :dot and image.name.stem.last() == number.word { return true }

  // Color_1011 and Color_1012 are neighbors on the grid, but Fabric_1011_Color may be a product.
  place is :after_property
    and image.after[..number.at].all(other => other.is_number())
    and column.has_neighbors
}

// The 512 of Wood_511 and Wood_512 is a serial number, whatever the image's dimensions.
fn Numbering.is_in_series(self, number: Number) -> Bool {
  @columns[number.column].serial_lengths.has(number.word.text.size)
}

// What a name's resolution is judged by: the image's own entry in the list of dimensions, or the
// name itself and those of its siblings, as if that entry agreed with them.
pub type Basis = own_entry | names

fn Numbering.is_side(self, image: Described, number: Number, basis: Basis) -> Bool {
  match basis {
    :own_entry => fits(image, number)
    :names => @columns[number.column].sides.has(number.value)
  }
}

fn Numbering.role(self, image: Described, number: Number, basis: Basis) -> Role {
  claim if result == :resolution and basis == :own_entry and 1001 <= number.value <= 1999 {
    image.name.size is some(size) and size.has_side(number.value)
  }

  if number.word.is_padded() { return :variant }
  column = @columns[number.column]

  // Oak_1, Oak_2 and Oak_4 may count in K. With just the first two, that could be chance.
  if column.thousands is some(values)
      and values.size >= 2
      and not roles.is_tile_number(number.value) {
    return if values.all(value => value <= 2) { :unsure } else { :resolution }
  }

  roles.role_of(Evidence {
    value: number.value,
    fits: @is_side(image, number, basis) and not @is_in_series(number),
    has_size_label: image.name.labels.any(label => label is :size(_)),
    is_serial: @is_in_series(number) or is_in_word(number),
    has_tile_signs: @has_tile_signs(image, number),
    column_has_sizes: column.has_sizes,
    column_has_run: column.has_run,
  })
}

// What's left of a name's parts without its resolution and its tile.
pub data Stripped { folders: List<List<Word>>, before: List<Word>, after: List<Word>, tile: Text? }

// Once a name's tile is known, a number that was in doubt may be a serial number, a repeat of that
// tile, or the resolution after all.
fn Numbering.role_beside_tile(
  self,
  image: Described,
  number: Number,
  tile: Text?,
  basis: Basis,
) -> Role {
  role = @role(image, number, basis)
  if role is not :unsure or tile is none { return role }
  if @is_in_series(number) or is_in_word(number) { return :variant }
  if number.word.text == tile { return :tile }
  if @is_side(image, number, basis) { :resolution } else { :unsure }
}

// A number that's the resolution of a material's other images, such as 3000, doesn't split this
// one off as a variant.
fn Numbering.final_role(self, image: Described, number: Number, tile: Text?, basis: Basis) -> Role {
  role = @role_beside_tile(image, number, tile, basis)
  if role is not :variant or image.name.labels.has(:size(true)) { return role }
  if @role_beside_tile(image, number, tile, :names) is :resolution { :wrong_size } else { role }
}

fn labeled_tiles(image: Described) -> List<Text> {
  image.name.labels.filter_map(label => if label is :tile(tile) { tile } else { none })
}

// A word may only leave a name as its tile, or as a number that's the image's size or can't be a
// tile.
pub spec fn may_drop(word: Word, image: Described, tile: Text?) -> Bool {
  tile == word.text
    or (word.text.to_int() is some(value)
      and (not (1001 <= value <= 1999)
        or (image.name.size is some(size) and (size.width == value or size.height == value))))
}

pub spec fn keeps_words(kept: [Word], part: [Word], image: Described, tile: Text?) -> Bool {
  every word in part { kept.has(word) or may_drop(word, image, tile) }
}

pub spec fn Stripped.loses_no_tile(self, image: Described) -> Bool {
  keeps_words(@before, image.before, image, @tile)
    and keeps_words(@after, image.after, image, @tile)
    and @folders.size == image.name.folders.size
    and every at, folder in image.name.folders { keeps_words(@folders[at], folder, image, @tile) }
}

pub fn Numbering.strip(self, image: Described, basis: Basis = :own_entry) -> Stripped {
  // The tile is one that the name has, digit for digit.
  claim if succeeds and result.tile is some(tile) {
    image.name.labels.has(:tile(tile))
      or any part in image.name.folders + [image.before, image.after] {
        any word in part { word.text == tile }
      }
  }

  // No tile is dropped, whether it's labeled or a bare number.
  claim if succeeds {
    every label in image.name.labels {
      if label is :tile(tile) { result.tile == tile }
    }
  }

  claim if succeeds and basis == :own_entry { result.loses_no_tile(image) }

  if basis is :own_entry and image.name.labels.has(:size(false)) and image.name.size is not none {
    fail Doubt.wrong_size
  }

  if image.name.labels.has(:signed_tile) { fail Doubt.signed_tile }

  var parts = parts_of(image)
  found = find_numbers(parts)
  tiles = labeled_tiles(image)
    + found.filter(number => @role(image, number, basis) is :tile).map(number => number.word.text)
  if tiles.any(tile => tile != tiles[0]) { fail Doubt.several_tiles }

  spec whole = parts
  for left, number in reverse found {
    invariant every earlier in found[..left] { earlier.is_in(parts) }
    invariant basis != :own_entry
      or every at, part in whole { keeps_words(parts[at], part, image, tiles.first()) }

    match @final_role(image, number, tiles.first(), basis) {
      :variant => {}
      :unsure => fail Doubt.ambiguous_number
      :wrong_size if basis is :own_entry => fail Doubt.wrong_size
      :resolution | :wrong_size | :tile => { _ = parts[number.part].remove(number.at) }
    }
  }

  count = image.name.folders.size
  Stripped {
    folders: parts[..count],
    before: parts[count],
    after: parts[count + 1],
    tile: tiles.first(),
  }
}
