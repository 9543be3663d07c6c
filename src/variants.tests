import ./doubts { Doubt }
import ./samples { Stuff, group_files, group_paths, square }
import ./sets { Grouping }

// Whether the set that has this color has any other image.
fn has_borrowed(grouping: Grouping, color: Str) -> Bool {
  set = grouping.sets.first_where(set => set.images.any((_, source) => source.path == color))
    else panic("the color is filed")
  set.images.size > 1
}

// Names that leave an image unfiled.
table Flaw    | stem: Str                                  | doubt: Doubt        | holds_slot: Bool {
  inverted    | "<material>_Roughness_<variant>_Inverted"  | :inverted           | true
  in_folders  | "<variant>/<material>/Flipped/Normal"      | :inverted           | true
  unbacked    | "<variant>/<material>/Glow"                | :unbacked_word      | true
  two_maps    | "<material>_Roughness_<variant>_Gloss"     | :several_properties | true
  letter      | "<variant>/<material>/Old_S"               | :ambiguous_letter   | true
  number      | "<material>_Roughness_<variant>_1013"      | :ambiguous_number   | true
  two_tiles   | "<material>_Roughness_<variant>_u1v1_u2v1" | :several_tiles      | true
  signed_tile | "<material>_Roughness_<variant>_u-1_v0"    | :signed_tile        | true
  preview     | "<material>_Roughness_<variant>_Preview"   | :preview            | false
  unknown_map | "<variant>/<material>/Thickness"           | :no_property        | false
}

// A second fault, which the report may give in place of the name's.
table Cover  | ending: Str {
  uncovered  | ".png"
  wrong_size | "_4K.png"
  not_listed | ".bmp"
  link       | ".tga"
}

table Look | written: Str {
  wet      | "Wet"
  dry      | "DRY"
  numbered | "VAR2"
  long     | "SunBleached"
}

data Flawed { stuff: Stuff, look: Look, flaw: Flaw, cover: Cover, is_in_pack: Bool }

fn expect_slots_held(images: [Flawed]) {
  var paths = List<Text>(), links = List<Text>(), reasons = Map<Text, Doubt>()
  for stuff in Stuff.all {
    for map in ["Color", "Normal", "Roughness"] { paths.push("Pack/{stuff.written}_{map}.png") }
    for look in Look.all { paths.push("Pack/{stuff.written}_Color_{look.written}.png") }
  }

  for image in images {
    stem = image.flaw.stem
      .replace("<material>", image.stuff.written)
      .replace("<variant>", image.look.written)
    start = "{if image.is_in_pack { "Pack" } else { "Other" }}/{stem}"
    path = "{start}{image.cover.ending}"
    paths.push_unique(path)
    if image.flaw is :letter { paths.push_unique("{start.trim_suffix("S")}N.png") }
    if image.cover is :link { links.push(path) }
    if image.cover is :uncovered and image.is_in_pack { reasons[path] = image.flaw.doubt }
  }

  grouping = group_paths(paths, links: links)
  for path, doubt in reasons { expect grouping.doubts[path] == doubt }
  holders = images.filter(image => image.is_in_pack and image.flaw.holds_slot)
  for stuff in Stuff.all {
    for look in Look.all {
      expect has_borrowed(grouping, "Pack/{stuff.written}_Color_{look.written}.png")
        != holders.any(image => image.stuff == stuff and image.look == look)
    }
  }
}

test "a variant borrows unless an image that may be its own is in doubt" (images: List<Flawed>) {
  expect_slots_held(images)
}

test "each doubt about a name holds the slot, whichever reason the report gives" {
  flaw = each(Flaw.all)
  cover = each(Cover.all)
  expect_slots_held([Flawed { stuff: :oak, look: each(Look.all), flaw, cover, is_in_pack: true }])
}

test "a variant's own image holds its slot, wherever the words of its name come from" {
  layout = each(
    "Pack/Oak/<map>_2",
    "Oak/<map>_2",
    "<map>_2",
    "Pack/Oak_<map>2",
    "Pack/Red/Oak2048_<map>_Wet",
    "Pack/Oak_2K_01_<map>_Wet_Raw",
    "Pack/CHÊNE_<map>_Mouillé",
    "Pack/OAKℝ_<map>_Wet",
  )

  shared = "{layout.cut_text("<map>").0}Normal.png"
  color = "{layout.replace("<map>", "Color")}.png"
  own = "{layout.replace("<map>", "Normal")}_Inverted.png"
  expect has_borrowed(group_paths([shared, color]), color)
  expect not has_borrowed(group_paths([shared, color, own]), color)
}

test "a name in doubt leaves the same sets as a list that disagrees" {
  base = each("Oak_NRM", "Oak_NRM Oak_COL")
  stems = "{base} {each("Oak_COL_Wet", "Oak_COL_Wet Oak_COL_Dry")}"
  expect group_files("{stems} Oak_NRM_Wet_Inverted").sets
    == group_files("{stems} Oak_NRM_Wet_4K").sets
}

test "one image has to have every word of the variant's name, and a label has none" {
  stems = each(
    "Oak_AO_Inverted Elm_AO_VAR2_Inverted",
    "Oaken_AO_VAR2_Inverted",
    "Oak_AO_VAR22_Inverted",
    "Oak_AO_VAR1_Inverted_2K_u2_v2",
  )

  expect has_borrowed(group_files("Oak_COL_VAR2 Oak_NRM {stems}"), "Pack/Oak_COL_VAR2.png")
}

// `is_bare` is whether the name has no word but its property.
table Lent    | stem: Str              | is_bare: Bool {
  plain       | "<map>"                | true
  labeled     | "2K_<map>_Map_Raw"     | true
  in_pixels   | "<map>_2048_Non-Color" | true
  name_after  | "<map>_Brick"          | false
  name_before | "Brick_<map>"          | false
  in_folder   | "<map>/Brick"          | false
}

type LentMap = normal | roughness | height

table Place | folders: Str {
  loose     | ""
  own_pack  | "Brick/"
  walls     | "Walls/"
  subfolder | "Walls/Brick/"
  repeated  | "Brick/Brick/Textures/"
}

table Leading | stem: Str {
  unrelated   | "Color_Graffiti"
  longer      | "Color_Brick_Wet"
  variant     | "COL_VAR1"
  numbered    | "Color_2"
  after_size  | "2048_BaseColor_Moss"
}

test "in any folder, a name that begins with its property borrows just those with no other word" (
  place: Place,
  maps: Map<LentMap, Lent>,
  lender_color: Lent?,
  colors: Set<Leading>,
) {
  lent = Map.of(maps.keys(), map => {
    ("{place.folders}{maps[map].stem.replace("<map>", map.name)}.png", maps[map].is_bare)
  })

  borrowers: List<Text> = colors.map(color => "{place.folders}{color.stem}.png")
  var paths = lent.keys() + borrowers
  if lender_color is some(color) {
    paths.push(
      "{place.folders}{color.stem.replace("<map>", "Color").replace("_Non-Color", "")}.png"
    )
  }

  grouping = group_paths(paths)
  filed = grouping.sets.map(set => Set.of(set.images.map((_, source) => source.path)))
  expect paths.all(path => filed.any(images => images.has(path)))

  // Outside Brick/, a name such as Color_Brick makes brick one of the variants. If it has a map of
  // its own, none of them borrows.
  is_variant =
    place is :loose | :walls and (lender_color == :name_after or maps.values().has(:name_after))
  has_own_map = is_variant and lent.values().has(false)
  borrowed = lent.keys().filter(path => lent[path] and not has_own_map)
  for color in borrowers {
    expect filed.filter(images => images.has(color)) == [Set.of([color] + borrowed)]
  }
}

test "a lender with no color keeps its folder for a map that it can't lend" {
  paths: List<Text> = [
    "Oak/COL_VAR1.png",
    "Oak/Normal.png",
    "Oak/Oak_AO{each("", "_4K", "_2048")}.png",
  ]
  var readings = packs.read_all(paths, Map.of(paths[..2], path => (path, square(8))), "")
  expect sets.group(readings, []).sets.map(set => set.material.name) == ["oak", "var1"]
  readings.skip(Map.of_pairs([(paths[2], 1)]))
  expect sets.group(readings, []).sets.map(set => set.material.name) == ["var1"]
}
