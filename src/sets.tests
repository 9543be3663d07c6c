import ./samples { Ending, Spelling, Stuff, group_files, group_paths, landing, landings, square }
import ./sizes { Dimensions }
import ./words

fn filed(grouping: Grouping) -> List<Text> {
  grouping.sets.flat_map(set => {
    set.images.map((slot, source) => slot.file_name(set.material.name, source.extension))
  })
}

test "images for one slot all stay unfiled" {
  grouping = group_files("oak_albedo.png oak_diffuse.png oak_ao.png oak_ao.jpg oak_nrm.png")
  expect filed(grouping) == ["oak_normal_2k.png"]
  expect grouping.doubts.values() == [:has_rival, :has_rival, :has_rival, :has_rival]
}

test "a preferred format settles a rivalry, but not within that format" {
  grouping =
    group_files("a_col.png a_diff.png a_col.jpg a_DISP.png a_DISP16.tif", preferred: ["tif", "png"])
  expect filed(grouping) == ["a_height_2k.tif"]
  expect grouping.doubts["Pack/a_DISP.png"] == :not_preferred
  expect grouping.doubts["Pack/a_col.jpg"] == :has_rival
}

test "opposites aren't rivals" {
  expect filed(group_files("a_gloss.png a_roughness.png a_normal_gl.png a_normal_dx.png"))
    == ["a_glossiness_2k.png", "a_roughness_2k.png", "a_normal-gl_2k.png", "a_normal-dx_2k.png"]
}

test "an image without dimensions stays unfiled, but its tile is remembered" {
  grouping = group_files("a_color.1001.png a_color.1002.bmp")
  expect grouping.sets[0].tiles.keys() == [some("1001"), some("1002")]
  expect grouping.doubts.values() == [:not_listed]
}

test "a name that no disk could hold stays unfiled" {
  expect group_files("{"a".repeat(245)}_ao.png").doubts.is_empty()
  expect group_files("{"a".repeat(246)}_ao.png").doubts.values() == [:name_too_long]
}

test "each color variant gets the shared images" {
  expect filed(group_files("Oak_COL_VAR1.png Oak_COL_VAR2.png Oak_NRM.png")) == [
    "oak-var1_color_2k.png", "oak-var1_normal_2k.png",
    "oak-var2_color_2k.png", "oak-var2_normal_2k.png",
  ]
  expect filed(group_files("a_color.png a_color_2.png a_normal.png"))
    == ["a_color_2k.png", "a_normal_2k.png", "a-2_color_2k.png", "a-2_normal_2k.png"]
}

test "a variant doesn't borrow what it has under another kind of name" {
  grouping = group_files("a_color.png a_normal.png a_color_2.png a_2_normal.png")
  expect grouping.doubts.is_empty() and filed(grouping).size == 4
  files = "oak_Color_oak.png oak_DX_Roughness.png u1_v1_oak_Color.png Roughness_oak_oak.png"
  expect group_files(files).doubts.is_empty()
}

test "other variants borrow nothing" {
  expect filed(group_files("a_ao.png a_color_1.png a_color_2.png a_normal_2.png"))
    == ["a_ao_2k.png", "a-1_color_2k.png", "a-2_color_2k.png", "a-2_normal_2k.png"]
  expect filed(group_files("a_normal.png a_2_color.png")) == ["a_normal_2k.png", "a-2_color_2k.png"]
}

// Returns each set's name and tiles, as in oak@1001,1002.
fn tiles_of(files: Str) -> Text {
  group_files(files).sets
    .map(set => "{set.material.name}@{set.tiles.map(tile => tile else "none").sorted().join(",")}")
    .join(" ")
}

const two_colors = "a_COL_VAR1.1001.png a_COL_VAR2.1001.png a_NRM.1001.png"

test "an image that the list holds back adds its tile to just the sets that it would have joined" {
  ending = each("4K.1002.png", "4096.1002.png", "4096.1002.bmp")
  expect tiles_of("{two_colors} a_NRM_{ending}") == "a-var1@1001,1002 a-var2@1001,1002"
  expect tiles_of("{two_colors} a_COL_VAR2_{ending}") == "a-var1@1001 a-var2@1001,1002"
  expect tiles_of("{two_colors} a_NRM_VAR2_{ending}") == "a-var1@1001 a-var2@1001,1002"
  for other in ["a_COL", "a_COL_VAR3", "a_NRM_VAR3", "b_NRM"] {
    expect tiles_of("{two_colors} {other}_{ending}") == "a-var1@1001 a-var2@1001"
  }

  expect tiles_of("a_COL.1001.png a_NRM.1001.png a_COL_VAR2_{ending}") == "a@1001"
}

test "an image that the list holds back changes nothing but what its own variant borrows" {
  other = each("a_COL", "a_NRM", "a_NRM_VAR2", "a_COL_VAR3")
  grouping = group_files("{two_colors} {other}_4K.1001.png")
  its_slot = if other == "a_NRM_VAR2" { "a-var2_normal_2k.1001.png" } else { "" }
  expect filed(grouping) == filed(group_files(two_colors)).filter(name => name != its_slot)
  expect grouping.doubts.values() == [:wrong_size]
}

test "nothing is counted for a name that leaves its tile or its material in doubt" {
  other = each(
    "a_color_4K.png",
    "a_color_4K_1002.1003.png",
    "a_color_1002.1003.bmp",
    "a_1013_color_4K.1002.png",
    "a_color_3000.1002.bmp",
    "a_5K_color.1002.bmp",
    "a_4K.1002.png",
    "a_normal_inverted_4K.1002.png",
  )
  expect tiles_of("a_color.1001.png {other}") == "a@1001"
}

test "a tile that may be negative isn't filed as a positive one" {
  grouping =
    group_files("a_color_{each("u-1_v1", "u1_v-1", "u-1_v-1", "U1-V-1", "u\u{2212}1v1")}.png")
  expect filed(grouping) == [] and grouping.doubts.values() == [:signed_tile]
}

test "hyphens that only separate a tile's words aren't minus signs" {
  expect filed(group_files("a-color-{each("u1-v1", "u-1-v-1")}.png")) == ["a_color_2k.u1_v1.png"]
}

test "a tile isn't dropped as a bit depth" {
  expect filed(group_files("1001_Bit_Color.png 1002_Bit_Normal_16bit.png"))
    == ["bit_color_2k.1001.png", "bit_normal_2k.1002.png"]
}

// The tests below invent a seller, name some known images that seller's way, and expect to get the
// images back.
table Kind   | long: Str        | short: Str | uniform: Str {
  color      | "BaseColor"      | "COL"      | "color"
  normal     | "Normal_DirectX" | "nor_dx"   | "normal-dx"
  roughness  | "Roughness"      | "rough"    | "roughness"
  glossiness | "Smoothness"     | "GLOSS"    | "glossiness"
  metalness  | "Metallic"       | "metal"    | "metalness"
}

type SizeStyle = thousands | pixels | both_sides | folder
type TileStyle = untiled | bare | udim | grid | padded_grid
type TilePlace = after_dot | last | after_property | before_property | first | folder

data Seller {
  abbreviates: Bool,
  uses_hyphens: Bool,
  size_style: SizeStyle,
  tile_style: TileStyle,
  tile_place: TilePlace,
}

type TileNumber = Int where 1001 <= it <= 1999

// Returns the tile as the seller writes it, and as its new name has to.
fn TileStyle.spell(self, tile: Int) -> (Text, Text)? {
  (u, v) = ((tile - 1001) % 10, (tile - 1001) / 10)
  match self {
    :untiled => none
    :bare => ("{tile}", "{tile}")
    :udim => ("UDIM{tile}", "{tile}")
    :grid => ("u{u}v{v}", "u{u}_v{v}")
    :padded_grid => ("U0{u}-V0{v}", "u0{u}_v0{v}")
  }
}

fn Seller.path(self, stuff: Stuff, kind: Kind, side: Int, tile: Int) -> Text {
  var parts: List<Text> = [stuff.written, if @abbreviates { kind.short } else { kind.long }]
  var folders = "Pack", suffix = ""
  match @size_style {
    :thousands => parts.push("{side / 1024}K")
    :pixels => parts.push("{side}")
    :both_sides => parts.push("{side}x{side}")
    :folder => folders += "/{side}"
  }

  if @tile_style.spell(tile) is some((written, _)) {
    match @tile_place {
      :after_dot => suffix = ".{written}"
      :last => parts.push(written)
      :after_property => parts.insert(2, written)
      :before_property => parts.insert(1, written)
      :first => parts.insert(0, written)
      :folder => folders += "/{written}"
    }
  }

  "{folders}/{parts.join(if @uses_hyphens { "-" } else { "_" })}{suffix}.png"
}

fn Seller.expect_filed(self, stuffs: [Stuff], kinds: [Kind], later_tile: Int) {
  var dimensions = Map<Text, Dimensions>(), expected = Map<Text, Text>()
  for stuff in stuffs {
    for kind in kinds {
      for (side, tile) in [(1024, 1001), (1024, 1024), (4096, 1001), (4096, later_tile)] {
        path = @path(stuff, kind, side, tile)
        dimensions[path] = square(side)
        suffix = if @tile_style.spell(tile) is some((_, uniform)) { ".{uniform}" } else { "" }
        expected[path] = "{stuff.uniform}_{kind.uniform}_{side / 1024}k{suffix}.png"
      }
    }
  }

  grouping = group(packs.read_all(dimensions.keys(), dimensions, ""), [])
  var actual = Map<Text, Text>()
  for set in grouping.sets {
    for slot, source in set.images {
      actual[source.path] = slot.file_name(set.material.name, "png")
    }
  }

  expect grouping.doubts == Map() and actual == expected
}

test "any seller's pack is filed as what it is" (
  seller: Seller,
  stuffs: Set<Stuff>,
  extras: Set<Kind>,
  later_tile: TileNumber,
) {
  seller.expect_filed(stuffs.keys(), [Kind.color, Kind.normal] + extras.keys(), later_tile)
}

test "a tile is kept however it's written, in every place and beside every kind of resolution" {
  seller = Seller {
    abbreviates: each(false, true),
    uses_hyphens: false,
    size_style: each(SizeStyle.all),
    tile_style: each(TileStyle.all),
    tile_place: each(TilePlace.all),
  }

  seller.expect_filed([:oak, :paint], [:color, :normal, :glossiness], 1101)
}

const jumble_words: List<Text> = [
  "oak", "Color", "Gloss", "Roughness", "Normal", "N", "S", "DX", "2K", "2", "1001", "1002", "1024",
  "u1_v1", "x/", "é",
]

// A tile's digits are kept, but u1v1 and U1-V1 both become u1_v1.
fn without_separators(text: Str) -> Text { words.glue(words.split(text)) }

type JumbleWord = Int where 0 <= it <= 15

// A tile's word has to come out as the tile, unless it's a serial number in the material's name.
// No image here is 1024 pixels wide, so that can't be dropped as a resolution.
fn expect_tiles_kept(path: Str, material: Str, tile: Text?) {
  spaced = path.replace("/", "_").replace(".", "_")
  for written in ["1001", "1002", "1024", "u1_v1"] {
    if spaced.contains("_{written}_") and tile != written {
      expect without_separators(material).contains(without_separators(written))
    }

    if path.ends_with(".{written}.png") { expect tile == written }
  }
}

expect filed(group_files("u1_v14_color.png")) == ["pack_color_2k.u1_v14.png"]

test "of any two words beside a property, none that's a tile is dropped" {
  first = each(jumble_words)
  for second in jumble_words {
    for stem in ["{first}_{second}_AO", "{first}_AO_{second}", "AO_{first}.{second}"] {
      for set in group_files("{stem}.png elm_AO_1001.png 1001_ash_AO.png").sets {
        for slot, source in set.images {
          written = ["1001", "u1_v1"].first_where(tile => source.path.contains(tile))
          if written is some(tile) { expect slot.tile == tile }
          expect_tiles_kept(source.path, set.material.name, slot.tile)
        }
      }
    }
  }
}

test "however jumbled the names, each image is filed or explained, and no name is used twice" (
  jumbles: List<(JumbleWord, JumbleWord, JumbleWord)>,
  stray: Text,
) {
  stems = jumbles.map(((a, b, c)) => [a, b, c].map(at => jumble_words[at]).join("_"))
  paths: List<Text> = Set.of((stems + ["{stray}_color"]).map(stem => "Pack/{stem}.png")).keys()
  grouping = group_paths(paths)

  var sources = Set<Text>(), destinations = Set<Text>()
  for set in grouping.sets {
    for slot, source in set.images {
      sources.add(source.path)
      name = slot.file_name(set.material.name, "png")
      expect destinations.add("{set.material.pack}/{name}")
      expect Slot.from_file_name(name, set.material.name) == slot
      expect without_separators(source.path).contains(without_separators(slot.tile else ""))
      expect_tiles_kept(source.path, set.material.name, slot.tile)
      if source.path.ends_with("Gloss.png") { expect slot.property != :roughness }
      if source.path.ends_with("Roughness.png") { expect slot.property != :glossiness }
    }
  }

  expect paths.all(path => sources.has(path) != grouping.doubts.has(path))
}

// A way to write a resolution, before or after the property, and the side that it stands for.
table Resolution | before: Str | after: Str | side: Int {
  unstated       | ""          | ""         | 2048
  thousands      | ""          | "_4K"      | 4096
  odd_thousands  | "_5K"       | ""         | 5120
  pixels         | ""          | "_4096"    | 4096
  like_a_tile    | ""          | "_1024"    | 1024
  early          | "_1024"     | ""         | 1024
  odd_pixels     | ""          | "_3000"    | 3000
  attached       | "2048"      | ""         | 2048
  twice          | "_4K"       | "_4096"    | 4096
  both_sides     | ""          | "_512x512" | 512
  small_sides    | ""          | "_64x64"   | 64
}

type Listed = rightly | wrongly | not_at_all
type LaterTile = Int where 1002 <= it <= 1004
data TileImage { stuff: Stuff, kind: Kind, tile: LaterTile, listed: Listed }

test "a set has the tiles that its images name, whatever the list says" (
  resolution: Resolution,
  later_images: List<TileImage>,
) {
  var images = later_images.map(image => (image.stuff, image.kind, Int(image.tile), image.listed))
  for stuff in Stuff.all {
    for kind in [Kind.color, :normal, :roughness] { images.push((stuff, kind, 1001, :rightly)) }
  }

  var stuffs = Map<Text, Stuff>(), tiles = Map<Stuff, Set<Text?>>()
  var dimensions = Map<Text, Dimensions>()
  for (stuff, kind, tile, listed) in images {
    path = "Pack/{stuff.written}_a{resolution.before}_{kind.long}{resolution.after}.{tile}.png"
    stuffs[path] = stuff
    tiles.get_or_insert(stuff, Set()).add("{tile}")
    side = if listed is :rightly { resolution.side } else { resolution.side * 2 }
    if listed is not :not_at_all { dimensions[path] = square(side) }
  }

  grouping = group(packs.read_all(stuffs.keys(), dimensions, ""), [])
  expect grouping.sets.size == Stuff.all.size
  for set in grouping.sets {
    for _, source in set.images { expect set.tiles == tiles[stuffs[source.path]] }
  }
}

test "a variant with a map of its own gets nobody else's, whatever the list says" (
  resolution: Resolution,
  is_tiled: Bool,
  own_maps: Map<(Stuff, Kind), Listed>,
) {
  var dimensions = Map<Text, Dimensions>(), paths = List<Text>()
  for stuff in Stuff.all {
    var images: List<(Kind, Text, Listed)> = [(:color, "_Wet", :rightly)]
    for kind in Kind.all {
      images.push((kind, "", :rightly))
      if kind != :color and own_maps.get((stuff, kind)) is some(listed) {
        images.push((kind, "_Wet", listed))
      }
    }

    for (kind, variant, listed) in images {
      stem = "{stuff.written}_a{resolution.before}_{kind.long}{variant}{resolution.after}"
      path = "Pack/{stem}{if is_tiled { ".1001" } else { "" }}.png"
      paths.push(path)
      side = if listed is :rightly { resolution.side } else { resolution.side * 2 }
      if listed is not :not_at_all { dimensions[path] = square(side) }
    }
  }

  grouping = group(packs.read_all(paths, dimensions, ""), [])
  for stuff in Stuff.all {
    wet_color =
      paths.first_where(path => path.contains(stuff.written) and path.contains("Color_Wet"))
    wet = grouping.sets.first_where(set => set.images.any((_, source) => source.path == wet_color))
      else panic("it's rightly listed")
    has_own = own_maps.keys().any(((owner, kind)) => owner == stuff and kind != :color)
    borrowed = wet.images.count((_, source) => not source.path.contains("_Wet"))
    expect borrowed == if has_own { 0 } else { Kind.all.size - 1 }
  }
}

table Sheen            | written: Str            | uniform: Str {
  reflection_color     | "Reflection Color"      | "specular"
  specular_color       | "Specular Color"        | "specular"
  reflection_roughness | "Reflection Roughness"  | "roughness"
  specular_roughness   | "Specular Roughness"    | "roughness"
  reflection_gloss     | "Reflection Glossiness" | "glossiness"
  specular_gloss       | "Specular Glossiness"   | "specular-glossiness"
}

test "a property of two words stays with its material, and a name with one of them is kept" (
  sheens: List<(Stuff, Sheen, Spelling)>,
  ending: Ending,
  has_reflections: Set<Stuff>,
) {
  var expected = Map<Text, Text>()
  for stuff in Stuff.all {
    for kind in [Kind.color, :normal] {
      expected["Pack/{stuff.written}_{kind.long}{ending.written}.png"] =
        "{stuff.uniform} {kind.uniform}"
    }
  }

  for (stuff, sheen, spelling) in sheens {
    landing = "{stuff.uniform} {sheen.uniform}"
    if has_reflections.has(stuff) or expected.values().has(landing) { continue }
    expected["Pack/{stuff.written}_{spelling.write(sheen.written)}{ending.written}.png"] = landing
  }

  for stuff in has_reflections {
    for property in ["Color", "Normal", "Roughness", "Glossiness"] {
      expected["Pack/{stuff.written}_Reflection_{property}{ending.written}.png"] =
        "{stuff.uniform}-reflection {property.lower_ascii()}"
    }
  }

  expect landings(expected.keys()) == expected
}

fn expect_no_swap(folder: Str, names: [(JumbleWord, Sheen, Spelling)], normals: [JumbleWord]) {
  var sheens = Map<Text, Sheen>()
  for (word, sheen, spelling) in names {
    sheens["Pack/{folder}{jumble_words[word]}_{spelling.write(sheen.written)}.png"] = sheen
  }

  normal_paths = Set.of(normals.map(word => "Pack/{jumble_words[word]}_Normal.png"))
  landed = landings(sheens.keys() + normal_paths.keys())
  for path, sheen in sheens {
    if sheen.written.ends_with("Glossiness") { expect not landed[path].ends_with(" roughness") }
    if sheen.written.ends_with("Roughness") { expect not landed[path].ends_with(" glossiness") }
  }
}

test "glossiness and roughness never swap, however many words spell them" (
  names: List<(JumbleWord, Sheen, Spelling)>,
  normals: List<JumbleWord>,
) {
  expect_no_swap(each("", "Roughness/", "Glossiness/"), names, normals)
}

// The generated test may not draw the one or two names that a swap needs, so this tries them all.
test "glossiness and roughness never swap in any two images of one material" {
  folder = each("", "Roughness/", "Glossiness/")
  word = JumbleWord(each(0..=15))
  spelling = each(Spelling.all)
  for at, first in Sheen.all {
    for second in Sheen.all[at..] {
      names = [(word, first, spelling), (word, second, spelling)]
      expect_no_swap(folder, names, [])
      expect_no_swap(folder, names, [word])
    }
  }
}

test "any kind of normal map shows which of two names is the material" {
  normal = each("_nor_gl", "_N", "_Normal_4K", "_Normal_Raw", "/Normal", "/Normals/2K")
  phrase = each("ReflectionColor", "Reflection_Colour_Map")
  expect landing("Oak_{phrase}", "Oak_Diffuse Oak{normal}") == "oak specular"

  others = "Oak_Reflection_Roughness Oak_Normal Oak_Reflection{normal}"
  expect landing("Oak_{phrase}", "{others}") == "oak-reflection color"
}

test "without a normal map of its own, the shorter name isn't known for a material" {
  other = each("Oak_2_Bump", "Oak_3_Normal", "Red/Oak_2_Normal", "Oak_2_Normal_Preview")
  expect landing("Oak_2_ReflectionColor", "Oak_2_ReflectionGlossiness {other}")
    == "oak-2-reflection color"
}

test landing {
  "ReflectionColor_Oak", "Normal_Oak"                                    => "oak specular"
  "Oak_ReflectionColor_1013", "Oak_Normal_1013 Oak_Color_1001"           => "oak specular"
  "Oak/ReflectionColor", "Oak/Normal"                                    => "oak specular"
  "Rough_Metal_Normal", "Rough_Metal_ReflectionColor"                    => "rough-metal normal"
  "Oak_Reflection_Color_AO", "Oak_Reflection_Color_Normal Oak_Normal"    => "oak-reflection-color ao"
  "Oak_Specular", "Oak_Specular_Color Oak_Specular_Roughness Oak_Normal" => "?has_rival"
  "Oak_R", "Oak_N Oak_D Oak_ReflectionGlossiness"                        => "?ambiguous_letter"
  "Oak_ReflectionGlossiness_Inverted", "Oak_Normal"                      => "?inverted"
}

table ColorSpace | written: Str {
  unstated       | ""
  aces           | "ACES ACEScg"
  raw            | "Utility Raw"
  texture        | "Utility sRGB Texture"
  linear         | "Utility Linear sRGB"
  non_color      | "Non Color"
  non_colour     | "Non Colour"
}

test "a color space after the property never changes where an image lands" (
  images: List<(Stuff, Kind, ColorSpace, Spelling)>,
  abbreviates: Bool,
  ending: Ending,
) {
  variant = each("", "_VAR2", "_B")
  var plain_paths = Map<Text, Text>()
  for (stuff, kind, space, spelling) in images {
    start = "Pack/{stuff.written}_{if abbreviates { kind.short } else { kind.long }}"
    end = "{if kind is :color { variant } else { "" }}{ending.written}.exr"
    if plain_paths.values().has("{start}{end}") { continue }
    plain_paths["{start}_{spelling.write(space.written)}{end}"] = "{start}{end}"
  }

  landed = landings(plain_paths.keys())
  expected = landings(plain_paths.values())
  for path, plain_path in plain_paths { expect landed[path] == expected[plain_path] }
}

test "a color space only counts whole, and after the property" {
  expect landing("Utility_Raw_Color_aCeS.AcEsCg") == "utility-raw color"
  expect landing("Metal_Utility_Raw_Color", "Metal_Albedo") == "metal-utility-raw color"
  expect landing("Color_Utility_Pole_Utility-Raw") == "utility-pole color"
  expect landing("a_Color_ACES") == "a-aces color"
  expect landing("a_Color_Utility_Linear") == "a-utility color"
  expect landing("a_Color_Utility_Rawhide") == "a-utility-rawhide color"
}

test "a color space doesn't hide an image from its siblings" {
  expect landing("a_Color_ACES-ACEScg", "a_Color_Utility-Raw") == "?has_rival"
  expect landing("a_D_ACES-ACEScg", "a_N_Utility-Raw") == "a color"
  expect landing("a_Color_ACES-ACEScg_1011", "a_Normal_Utility-Raw_1012") == "a color"
  expect landing("a_ReflectionColor_ACES-ACEScg", "a_Normal_Utility-Raw") == "a specular"
}

// A map of each kind that its words could disturb, and where it lands.
const spaced_maps: List<(Text, Text)> = [
  ("Oak_Color", "oak color"),
  ("Oak_Normal", "oak normal"),
  ("Oak_Metal", "oak metalness"),
  ("Oak_Refl", "oak specular"),
  ("Oak_Refl_Gloss", "oak glossiness"),
  ("Oak_Thickness", "?no_property"),
  ("Oak", "?no_property"),
  ("Elm_D", "elm color"),
  ("Elm_N", "elm normal"),
  ("Elm", "?no_property"),
  ("Normal_Fir", "fir normal"),
]

fn expect_no_effect(space: Str, ending: Ending) {
  expected =
    Map.of(spaced_maps, ((stem, landing)) => ("Pack/{stem}_{space}{ending.written}.png", landing))
  expect landings(expected.keys()) == expected
}

test "no word of a color space is a property, however it's separated" {
  written = each(ColorSpace.all[1..]).written.replace(" ", each("-", "_", " ", ".", " - ", ""))
  for ending in Ending.all { expect_no_effect(written, ending) }
}

test "no letter of a color space is a property, in any capitals" (
  capitals: [Bool; 20],
  ending: Ending,
) {
  written = each(ColorSpace.all[1..]).written.replace(" ", each("-", ""))
  var mixed = ""
  for at in 0..written.size {
    letter = written[at..at + 1]
    mixed.add(if capitals[at] { letter.upper_ascii() } else { letter.lower_ascii() })
  }

  expect_no_effect(mixed, ending)
}

test "the N and the R that odd capitals split off aren't letters for properties" {
  expect_no_effect(each("NoN-Color", "nOnCoLoR"), :bare)
}

test "Non-Color stays in the name unless it follows the property's word" {
  expect landing("Non_Color_Primer_Albedo") == "non-color-primer color"
  expect landing("Oak_Non-Color_Normal") == "oak-non-color normal"
  expect landing("Normal/Oak_Non-Color") == "oak-non-color normal"
  expect landing("Non_Color_Primer_Thickness") == "?no_property"
  expect landing("Cannon_Color") == "cannon color"
}

table IdMap  | written: Str {
  color      | "Color ID"
  colour     | "Colour Id"
  base_color | "Base Color ID"
  reflection | "Reflection Color ID"
  map        | "Color ID Map"
}

test "an ID map stays unfiled, and changes nothing for the rest of its pack" (
  images: Set<(Stuff, Kind)>,
  id_maps: List<(Stuff, IdMap, Spelling, ColorSpace, Ending)>,
  abbreviates: Bool,
  ending: Ending,
) {
  var paths: List<Text> = ["Pack/Oak_D{ending.written}.png", "Pack/Oak_N{ending.written}.png"]
  for (stuff, kind) in images {
    property = if abbreviates { kind.short } else { kind.long }
    paths.push("Pack/{stuff.written}_{property}{ending.written}.png")
  }

  var expected = landings(paths)
  for (stuff, id_map, spelling, space, id_ending) in id_maps {
    stem = "{stuff.written}_{spelling.write(id_map.written)}_{space.written}{id_ending.written}"
    expected["Pack/{stem}.png"] = "?no_property"
  }

  expect landings(expected.keys()) == expected
}

test "a name has to end in Color ID, apart from its resolution and its tile" {
  id_map =
    each("a_ColorID_4K", "a_ColorID_4096", "a_Color_2048_ID", "a_ColorID_1013", "Color/a_ColorID")
  expect landing("{id_map}", "a_Normal") == "?no_property"
  expect landing("a_Color_ID_2", "a_Normal") == "a-id-2 color"
  expect landing("a_Color_Orchid", "a_Normal") == "a-orchid color"
  expect landing("Color_ID_Card_Albedo", "Color_ID_Card_Normal") == "color-id-card color"
  expect tiles_of("a_Color.1001.png a_ColorID_4K.1002.png") == "a@1001"
}

test "folders for two sizes of floor tile are two materials" {
  expect filed(group_files("Slate_300x600/Color.png Slate_600x600/Normal.png"))
    == ["slate-300x600_color_2k.png", "slate-600x600_normal_2k.png"]
}

// NOTES.md's unusual resolutions, and the dimensions with which the list would agree.
table Measure | written: Str | width: Int | height: Int {
  thousands   | "5k"         | 5120       | 5120
  small       | "30x60"      | 30         | 60
  oblong      | "300x600"    | 300        | 600
  square      | "600x600"    | 600        | 600
  half_usual  | "512x768"    | 512        | 768
  few_pixels  | "16px"       | 16         | 16
  many_pixels | "3000px"     | 3000       | 3000
}

test "an unusual measure in a folder's name is only dropped if the list agrees with it" {
  measure = each(Measure.all)
  is_agreed = each(false, true)
  (outer, label) = (each("", "Pack/"), each("", "_2K"))
  color = "{outer}Slate_{measure.written}/Color.png"
  normal = "{outer}Slate_{measure.written}/Normal{label}.png"
  usual = square(2048)
  agreed = Dimensions { width: measure.width, height: measure.height }
  dimensions = Map.of_pairs([(color, if is_agreed { agreed } else { usual }), (normal, usual)])

  grouping = group(packs.read_all([color, normal], dimensions, ""), [])
  expect grouping.sets.map(set => (set.material.name, set.images.size))
    == [(if is_agreed { "slate" } else { "slate-{measure.written}" }, 2)]
}

test "a usual resolution in a folder's name is dropped, whatever the list says" {
  expect filed(group_files("Slate_{each("4K", "512px", "4096x1024")}/Color.png"))
    == ["slate_color_2k.png"]
}

test "an ID map isn't a color variant where the seller abbreviates" {
  expect landing("Oak_COL_ID", "Oak_COL Oak_NRM Oak_GLOSS") == "?no_property"
}

const color_words = "Color,Col,Clr,Base Col,Albedo,Alb,Diffuse,Diff,Dif,Diffuse Color"

test "any word for color makes an ID map with ID, and a variant with VAR2" {
  color = each(color_words.split(',').list())
  written = each(Spelling.all).write("{color} {each("ID", "ID Map")}")
  id_map = "Pack/Oak_{written}{each(Ending.all).written}.png"
  variant = "Pack/Oak_{color}_VAR2.png"
  others: List<Text> = [variant, "Pack/Oak_{color}.png", "Pack/Oak_NRM.png"]
  var expected = landings(others)
  expect expected[variant] == "oak-var2 color"
  expected[id_map] = "?no_property"
  expect landings(others + [id_map]) == expected
}
