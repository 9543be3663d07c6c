// What the tests that invent a pack have in common. They read names, and never touch a disk.
//
// A layout is a name with blanks, such as Oak_<map>_<variant>. In every test, <map> stands for the
// words or the letter that give the image's own property.
import ./answers
import ./meanings { Habits }
import ./names { Answer }
import ./packs { MaterialId, Readings }
import ./sets { Grouping }
import ./settling
import ./sizes { Dimensions, Pixels }

pub fn square(side: Pixels) -> Dimensions { Dimensions { width: side, height: side } }

// The list gives 2K for each image, apart from the BMP files, which it leaves out.
pub fn list_of(paths: [Text]) -> Map<Text, Dimensions> {
  Map.of(paths.filter(path => not path.ends_with(".bmp")), path => (path, square(2048)))
}

// Puts a file in the pack called Pack. One with no extension is a PNG.
pub fn pack_path(file: Str) -> Text {
  has_extension = file.cut_last('.').1 is some("png" | "jpg" | "tif" | "exr" | "tga" | "bmp")
  if has_extension { "Pack/{file}" } else { "Pack/{file}.png" }
}

// Takes files with spaces between them.
pub fn pack_paths(files: Str) -> List<Text> { files.words().map(pack_path) }

// `rows` is the text of the answers.
pub fn read_paths(paths: [Text], rows: Str = "") -> Readings {
  settling.read_all(paths, list_of(paths), "Downloads", answers.parse(rows))
}

// Returns each image's property, or the doubt about it, with spaces between them.
pub fn read_properties(stems: Str) -> Text {
  pack = stems.words().map(stem => names.parse("Pack/{stem}.png", none, ""))
  habits = Habits.learn(pack)
  pack.map(name => habits.describe(name).property.label() catch doubt { "?{doubt.name}" }).join(" ")
}

// Takes paths with no extension, and returns each one's folder in the library. Their names have to
// be clear without the list.
pub fn materials_of(stems: Str) -> Text {
  paths: List<Text> = stems.words().map(stem => "{stem}.png")
  readings = packs.read_all(paths, Map(), "Downloads")
  expect readings.understood.count(image => image.status is :unlisted) == paths.size
  readings.understood.map(image => "{image.material.pack}/{image.material.name}").join(" ")
}

// Reads 2K images, and returns each one's pack, material, property and tile, or its doubt.
pub fn outcomes(paths: [Text], source_name: Str, answers: Map<Text, Answer> = Map()) -> List<Text> {
  readings = packs.read_all(paths, list_of(paths), source_name, answers)
  var found = Map.of(readings.understood, image => {
    MaterialId { pack, name } = image.material
    (image.path, "{pack}/{name} {image.property.label()} {image.tile else "untiled"}")
  })

  for path, doubt in readings.doubts { found[path] = "?{doubt.name}" }
  paths.map(path => found[path])
}

pub fn group_paths(
  paths: [Text],
  rows: Str = "",
  preferred: [Text] = [],
  links: [Text] = [],
) -> Grouping {
  var readings = read_paths(paths, rows)
  readings.set_aside(links, :not_a_file)
  sets.group(readings, preferred, answers.parse(rows))
}

pub fn group_files(files: Str, rows: Str = "", preferred: [Text] = []) -> Grouping {
  group_paths(pack_paths(files), rows, preferred)
}

// For a test that has its own list of dimensions.
pub fn group_listed(paths: [Text], dimensions: Map<Text, Dimensions>) -> Grouping {
  sets.group(packs.read_all(paths, dimensions, "Downloads"), [], [])
}

pub fn new_names(grouping: Grouping) -> List<Text> {
  grouping.sets.flat_map(set => {
    set.images.map((slot, source) => slot.file_name(set.material.name, source.extension))
  })
}

// Returns each set's name, and how many images it has.
pub fn outline(files: Str, rows: Str = "") -> Text {
  group_files(files, rows).sets.map(set => "{set.material.name} {set.images.size}").join(", ")
}

// Returns each set's name and tiles, as in oak@1001,1002.
pub fn tiles_of(files: Str) -> Text {
  group_files(files).sets
    .map(set => "{set.material.name}@{set.tiles.map(tile => tile else "none").sorted().join(",")}")
    .join(" ")
}

// Returns where each image lands, in order: its material and property, its doubt, or "skipped".
pub fn landings(paths: [Text], rows: Str = "") -> Map<Text, Text> {
  grouping = group_paths(paths, rows)
  var landed = Map.of(grouping.doubts.keys(), path => (path, "?{grouping.doubts[path].name}"))
  for path, _ in grouping.skipped { landed[path] = "skipped" }
  for set in grouping.sets {
    for slot, source in set.images {
      landed[source.path] = "{set.material.name} {slot.property.label()}"
    }
  }

  Map.of(paths, path => (path, landed[path]))
}

// Returns where one file lands. Its name may have spaces, unlike its siblings'.
pub fn landing(file: Str, siblings: Str = "", rows: Str = "") -> Text {
  path = pack_path(file)
  landings([path] + pack_paths(siblings), rows)[path]
}

pub table Stuff | written: Str     | uniform: Str {
  oak           | "Oak"            | "oak"
  metal         | "RoughMetal"     | "rough-metal"
  paint         | "Gloss_Paint_02" | "gloss-paint-02"
  arm           | "robot arm"      | "robot-arm"
}

pub table Kind | long: Str        | short: Str | uniform: Str {
  color        | "BaseColor"      | "COL"      | "color"
  normal       | "Normal_DirectX" | "nor_dx"   | "normal-dx"
  roughness    | "Roughness"      | "rough"    | "roughness"
  glossiness   | "Smoothness"     | "GLOSS"    | "glossiness"
  metalness    | "Metallic"       | "metal"    | "metalness"
}

pub type Spelling = underscores | spaces | camel | lower | upper

// Takes words with spaces between them.
pub fn Spelling.write(self, text: Str) -> Text {
  match self {
    :underscores => text.replace(" ", "_")
    :spaces => text.lower_ascii().replace(" ", " - ")
    :camel => text.replace(" ", "")
    :lower => text.replace(" ", "").lower_ascii()
    :upper => text.replace(" ", "").upper_ascii()
  }
}

pub table Ending | written: Str {
  bare           | ""
  label          | "_2K"
  pixels         | "_2048"
  tile           | ".1001"
  both           | "_2048_1001"
  grid           | "_u1_v1"
}

pub table ColorSpace | written: Str {
  unstated           | ""
  aces               | "ACES ACEScg"
  raw                | "Utility Raw"
  texture            | "Utility sRGB Texture"
  linear             | "Utility Linear sRGB"
  non_color          | "Non Color"
  non_colour         | "Non Colour"
}

// A way to write a resolution, before or after the property, and the side that it stands for.
pub table Resolution | before: Str | after: Str | side: Int {
  unstated           | ""          | ""         | 2048
  thousands          | ""          | "_4K"      | 4096
  odd_thousands      | "_5K"       | ""         | 5120
  pixels             | ""          | "_4096"    | 4096
  like_a_tile        | ""          | "_1024"    | 1024
  early              | "_1024"     | ""         | 1024
  odd_pixels         | ""          | "_3000"    | 3000
  attached           | "2048"      | ""         | 2048
  twice              | "_4K"       | "_4096"    | 4096
  both_sides         | ""          | "_512x512" | 512
  small_sides        | ""          | "_64x64"   | 64
}

pub type Listed = rightly | wrongly | not_at_all

pub const jumble_words: List<Text> = [
  "oak", "Color", "Gloss", "Roughness", "Normal", "N", "S", "DX", "2K", "2", "1001", "1002", "1024",
  "u1_v1", "x/", "é",
]

pub type JumbleWord = Int where 0 <= it <= 15
