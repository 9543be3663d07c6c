// These tests invent a seller, name some known images that seller's way, and expect to get the
// images back. Where the names are only jumbled words, they expect that nothing is lost.
import ./samples {
  JumbleWord, Kind, Stuff, group_files, group_listed, group_paths, jumble_words, square,
}
import ./sizes { Dimensions }
import ./slots { Slot }
import ./words

type SizeStyle = thousands | pixels | both_sides | folder
type TileStyle = untiled | bare | udim | grid | padded_grid
type TilePlace = after_dot | last | after_property | before_property | first | folder

data Seller {
  abbreviates: Bool,
  uses_hyphens: Bool,
  size_style: SizeStyle,
  tile_style: TileStyle,
  tile_place: TilePlace,
}

type TileNumber = Int where 1001 <= it <= 1999

// Returns the tile as the seller writes it, and as its new name has to.
fn TileStyle.spell(self, tile: Int) -> (Text, Text)? {
  (u, v) = ((tile - 1001) % 10, (tile - 1001) / 10)
  match self {
    :untiled => none
    :bare => ("{tile}", "{tile}")
    :udim => ("UDIM{tile}", "{tile}")
    :grid => ("u{u}v{v}", "u{u}_v{v}")
    :padded_grid => ("U0{u}-V0{v}", "u0{u}_v0{v}")
  }
}

fn Seller.path(self, stuff: Stuff, kind: Kind, side: Int, tile: Int) -> Text {
  var parts: List<Text> = [stuff.written, if @abbreviates { kind.short } else { kind.long }]
  var folders = "Pack", suffix = ""
  match @size_style {
    :thousands => parts.push("{side / 1024}K")
    :pixels => parts.push("{side}")
    :both_sides => parts.push("{side}x{side}")
    :folder => folders += "/{side}"
  }

  if @tile_style.spell(tile) is some((written, _)) {
    match @tile_place {
      :after_dot => suffix = ".{written}"
      :last => parts.push(written)
      :after_property => parts.insert(2, written)
      :before_property => parts.insert(1, written)
      :first => parts.insert(0, written)
      :folder => folders += "/{written}"
    }
  }

  "{folders}/{parts.join(if @uses_hyphens { "-" } else { "_" })}{suffix}.png"
}

fn Seller.expect_filed(self, stuffs: [Stuff], kinds: [Kind], later_tile: Int) {
  var dimensions = Map<Text, Dimensions>(), expected = Map<Text, Text>()
  for stuff in stuffs {
    for kind in kinds {
      for (side, tile) in [(1024, 1001), (1024, 1024), (4096, 1001), (4096, later_tile)] {
        path = @path(stuff, kind, side, tile)
        dimensions[path] = square(side)
        suffix = if @tile_style.spell(tile) is some((_, uniform)) { ".{uniform}" } else { "" }
        expected[path] = "{stuff.uniform}_{kind.uniform}_{side / 1024}k{suffix}.png"
      }
    }
  }

  grouping = group_listed(dimensions.keys(), dimensions)
  var actual = Map<Text, Text>()
  for set in grouping.sets {
    for slot, source in set.images {
      actual[source.path] = slot.file_name(set.material.name, "png")
    }
  }

  expect grouping.doubts == Map() and actual == expected
}

test "any seller's pack is filed as what it is" (
  seller: Seller,
  stuffs: Set<Stuff>,
  extras: Set<Kind>,
  later_tile: TileNumber,
) {
  seller.expect_filed(stuffs.keys(), [Kind.color, Kind.normal] + extras.keys(), later_tile)
}

test "a tile is kept however it's written, in every place and beside every kind of resolution" {
  seller = Seller {
    abbreviates: each(false, true),
    uses_hyphens: false,
    size_style: each(SizeStyle.all),
    tile_style: each(TileStyle.all),
    tile_place: each(TilePlace.all),
  }

  seller.expect_filed([:oak, :paint], [:color, :normal, :glossiness], 1101)
}

// A tile's digits are kept, but u1v1 and U1-V1 both become u1_v1.
fn without_separators(text: Str) -> Text { words.glue(words.split(text)) }

// A tile's word has to come out as the tile, unless it's a serial number in the material's name.
// No image here is 1024 pixels wide, so that can't be dropped as a resolution.
fn expect_tiles_kept(path: Str, material: Str, tile: Text?) {
  spaced = path.replace("/", "_").replace(".", "_")
  for written in ["1001", "1002", "1024", "u1_v1"] {
    if spaced.contains("_{written}_") and tile != written {
      expect without_separators(material).contains(without_separators(written))
    }

    if path.ends_with(".{written}.png") { expect tile == written }
  }
}

test "of any two words beside a property, none that's a tile is dropped" {
  first = each(jumble_words)
  for second in jumble_words {
    for stem in ["{first}_{second}_AO", "{first}_AO_{second}", "AO_{first}.{second}"] {
      for set in group_files("{stem}.png elm_AO_1001.png 1001_ash_AO.png").sets {
        for slot, source in set.images {
          written = ["1001", "u1_v1"].first_where(tile => source.path.contains(tile))
          if written is some(tile) { expect slot.tile == tile }
          expect_tiles_kept(source.path, set.material.name, slot.tile)
        }
      }
    }
  }
}

test "however jumbled the names, each image is filed or explained, and no name is used twice" (
  jumbles: List<(JumbleWord, JumbleWord, JumbleWord)>,
  stray: Text,
) {
  stems = jumbles.map(((a, b, c)) => [a, b, c].map(at => jumble_words[at]).join("_"))
  paths: List<Text> = Set.of((stems + ["{stray}_color"]).map(stem => "Pack/{stem}.png")).keys()
  grouping = group_paths(paths)

  var sources = Set<Text>(), destinations = Set<Text>()
  for set in grouping.sets {
    for slot, source in set.images {
      sources.add(source.path)
      name = slot.file_name(set.material.name, "png")
      expect destinations.add("{set.material.pack}/{name}")
      expect Slot.from_file_name(name, set.material.name) == slot
      expect without_separators(source.path).contains(without_separators(slot.tile else ""))
      expect_tiles_kept(source.path, set.material.name, slot.tile)
      if source.path.ends_with("Gloss.png") { expect slot.property != :roughness }
      if source.path.ends_with("Roughness.png") { expect slot.property != :glossiness }
    }
  }

  expect paths.all(path => sources.has(path) != grouping.doubts.has(path))
}
