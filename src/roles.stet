// Decides what one number in a name means, from the evidence about it.

pub type Role =
  | resolution
  | tile
  | variant     // It stays in the material's name.
  | wrong_size  // It looks like a resolution, but the image has other dimensions.
  | unsure

// A column is the numbers that siblings have in the same place. Tiles are numbered from 1001, ten
// to a row, and the trouble is that 1024 is one of them.
pub data Evidence {
  value: Int,
  fits: Bool,              // It's the image's width or height.
  has_size_label: Bool,    // The name gives its resolution elsewhere, as in 2K.
  is_serial: Bool,         // It's part of a word, or its column has plain serial numbers like it.
  has_tile_signs: Bool,    // It's written as tiles are, or its column or its pack has tiles.
  column_has_sizes: Bool,  // Some number in its column can only be a resolution.
  column_has_run: Bool,    // Some number in its column could be a tile, but not a resolution.
}

pub fn is_tile_number(value: Int) -> Bool { 1001 <= value <= 1999 }

pub fn is_usual_size(value: Int) -> Bool { [256, 512, 1024, 2048, 4096, 8192, 16384].has(value) }

// Few models use more than ten rows of tiles, so a number beyond those is likelier a year or a
// code.
const last_usual_tile = 1100

fn role_in_tile_range(number: Evidence) -> Role {
  if number.fits and number.column_has_sizes and not number.column_has_run { return :resolution }
  if number.is_serial {
    return if number.has_tile_signs { :unsure } else { :variant }
  }

  if number.fits and number.column_has_run {
    return if number.has_tile_signs and not number.column_has_sizes { :tile } else { :unsure }
  }

  if number.fits {
    return if number.has_tile_signs or number.has_size_label { :unsure } else { :resolution }
  }

  if number.value == 1024 and number.column_has_sizes { return :wrong_size }
  if number.has_tile_signs { return :tile }
  if number.value > last_usual_tile { :variant } else { :unsure }
}

pub fn role_of(number: Evidence) -> Role {
  // A resolution is dropped from the name, so that needs the list of dimensions to agree.
  claim if result == :resolution { number.fits }
  claim if result == :tile { 1001 <= number.value <= 1999 and number.has_tile_signs }

  // One tile of a run is never lost as a resolution, nor split off as a material of its own.
  claim if 1001 <= number.value <= 1999 and number.column_has_run { result != :resolution }
  claim if 1001 <= number.value <= 1999 and number.has_tile_signs { result != :variant }

  // The clear cases are decided, even where a tile's number is also the image's resolution.
  claim if 1001 <= number.value <= 1999 and number.has_tile_signs and number.column_has_run {
    result == :tile or number.is_serial or number.column_has_sizes
  }

  claim if number.fits and number.column_has_sizes and not number.column_has_run {
    result == :resolution
  }

  if is_tile_number(number.value) { return role_in_tile_range(number) }
  if number.is_serial and not number.fits { return :variant }
  if number.fits { return :resolution }
  if is_usual_size(number.value) and not number.has_size_label { :wrong_size } else { :variant }
}
