import ./names
import ./samples { square }
import ./sizes { Pixels }

// Takes entries such as oak_color_1024:1024, which give a stem and the side of its square. Returns
// the rest of each name and its tile, or the doubt about it.
fn read_numbers(entries: Str) -> Text {
  pack = entries.words().map(entry => {
    (stem, digits) = entry.cut(':')
    side = Pixels((digits else "2048").to_int() else panic("a side is a number"))
    names.parse("Pack/{stem}.png", square(side), "")
  })

  habits = meanings.Habits.learn(pack)
  images = pack.map(name => habits.describe(name) catch _ { panic("each name has a property") })
  numbering = Numbering.learn(images)
  images.map(image => show(numbering.strip(image)) catch doubt { "?{doubt.name}" }).join(" ")
}

fn show(stripped: Stripped) -> Text {
  name = words.hyphenate(stripped.folders.flat_map(part => part) + stripped.before + stripped.after)
  if stripped.tile is some(tile) { "{name}@{tile}" } else { name }
}

test "1024 is a resolution among resolutions" {
  expect read_numbers("a_color_1024:1024 a_color_2048:2048 a_color_512:512") == "a a a"
  expect read_numbers("a_color.1024:1024 a_color.2048:2048") == "a a"
  expect read_numbers("a_color_1024:1024 a_normal_1024:1024") == "a a"
  expect read_numbers("a1024_color:1024 a2048_color:2048") == "a a"
  expect read_numbers("1024/a_color:1024 2048/a_color:2048") == "a a"
}

test "1024 is a tile among tiles, even if it's the resolution too" {
  expect read_numbers("a_color_1023:1024 a_color_1024:1024 a_normal_1024:1024")
    == "a@1023 a@1024 a@1024"
  expect read_numbers("a_1001_color:1024 a_1024_color:1024") == "a@1001 a@1024"
  expect read_numbers("a_color_1024.1001:1024 a_color_1024.1024:1024") == "a@1001 a@1024"
  expect read_numbers("a_color.1024:4096") == "a@1024"
}

test "1024 is left alone when it could be either" {
  expect read_numbers(each("a_color.1024:1024", "a_color_1024:4096", "a_1k_color_1024:1024"))
    == "?ambiguous_number"
  expect read_numbers("a_color_1001:1024 a_color_1024:1024 a_color_2048:2048")
    == "a@1001 ?ambiguous_number a"
}

test "a pack that has tiles has them throughout" {
  expect read_numbers("head_color_1001 legs_color_1013") == "head@1001 legs@1013"
  expect read_numbers("legs_color_1013") == "?ambiguous_number"
}

test "tiles that touch on the grid show each other" {
  expect read_numbers("a_color_1012 a_color_1013") == "a@1012 a@1013"
  expect read_numbers("a_color_1012 a_color_1022") == "a@1012 a@1022"
  expect read_numbers("a_color_1022 a_color_1012") == "a@1022 a@1012"
  expect read_numbers("a_color_1012 a_color_1023") == "?ambiguous_number ?ambiguous_number"
}

test "with no sign of tiles, a number is in doubt up to 1100" {
  expect read_numbers("a_color_1100") == "?ambiguous_number"
  expect read_numbers("a_color_1101") == "a-1101"
}

test "other numbers stay in the name" {
  expect read_numbers("wood_01_color wood_02_color car_1957_color") == "wood-01 wood-02 car-1957"
  expect read_numbers("wood_511_color:512 wood_512_color:512") == "wood-511 wood-512"
  expect read_numbers("silk_1042_color silk_2310_color Wood1043_color")
    == "silk-1042 silk-2310 wood1043"
  expect read_numbers("a_99999999999999999999_color") == "a-99999999999999999999"
}

test "a product number that could be a tile is left alone" {
  expect read_numbers("silk_1042_color silk_1043_color") == "?ambiguous_number ?ambiguous_number"
  expect read_numbers("silk_1000_color silk_1001_color car_1957_color")
    == "silk-1000 ?ambiguous_number car-1957"
}

test "a serial number isn't taken for the tile that follows it" {
  expect read_numbers("silk_1000_color.1001 silk_1001_color.1001 silk_1002_color.1001")
    == "silk-1000@1001 silk-1001@1001 silk-1002@1001"
}

test "small numbers are resolutions if they follow the dimensions" {
  expect read_numbers("a_color_1:1024 a_color_4:4096") == "a a"
  expect read_numbers("a_color_1:4096 a_color_4:4096") == "a-1 a-4"
  expect read_numbers("a_color_1:1024 a_color_2:2048") == "?ambiguous_number ?ambiguous_number"
}

test "a tile is never dropped as a size in K" {
  expect read_numbers("a_color_1001:1025024 a_color_1002:1026048") == "a@1001 a@1002"
}

test "a name has to agree with the list, and with itself" {
  expect read_numbers("a_color_4k b_color_4096") == "?wrong_size ?wrong_size"
  expect read_numbers("a_u1_v1_color.1001 1002/b_color.1002") == "?several_tiles b@1002"
}

type TileNumber = Int where 1001 <= it <= 1999

test "tiles come out as they went in" (others: List<TileNumber>) {
  tiles = others + [1001, 1024]
  separator = each("_", ".")
  side = each(1024, 2048)
  expect read_numbers(tiles.map(tile => "a_color{separator}{tile}:{side}").join(" "))
    == tiles.map(tile => "a@{tile}").join(" ")
}
