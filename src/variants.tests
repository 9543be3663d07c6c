// Borrowing without renames. renamed_variants.tests has the rest.
import server/scenarios { read_file, run_command, write_file }
import ./doubts { Doubt }
import ./runs { Setup, file, write_link, write_list }
import ./samples {
  Kind, Listed, Resolution, Stuff, group_files, group_listed, group_paths, new_names, outline,
  square,
}
import ./sets { Grouping }
import ./sizes { Dimensions }

test "each color variant gets the shared images" {
  expect new_names(group_files("Oak_COL_VAR1.png Oak_COL_VAR2.png Oak_NRM.png")) == [
    "oak-var1_color_2k.png", "oak-var1_normal_2k.png",
    "oak-var2_color_2k.png", "oak-var2_normal_2k.png",
  ]
  expect new_names(group_files("a_color.png a_color_2.png a_normal.png"))
    == ["a_color_2k.png", "a_normal_2k.png", "a-2_color_2k.png", "a-2_normal_2k.png"]
}

test "a variant passes on what it borrowed to its own variants" {
  expect outline("Oak_AO Oak_Color_Wet Oak_Wet_Color_Old") == "oak-wet 2, oak-wet-old 2"
}

test "a variant doesn't borrow what it has under another kind of name" {
  grouping = group_files("a_color.png a_normal.png a_color_2.png a_2_normal.png")
  expect grouping.doubts.is_empty() and new_names(grouping).size == 4
  files = "oak_Color_oak.png oak_DX_Roughness.png u1_v1_oak_Color.png Roughness_oak_oak.png"
  expect group_files(files).doubts.is_empty()
}

test "other variants borrow nothing" {
  expect new_names(group_files("a_ao.png a_color_1.png a_color_2.png a_normal_2.png"))
    == ["a_ao_2k.png", "a-1_color_2k.png", "a-2_color_2k.png", "a-2_normal_2k.png"]
  expect new_names(group_files("a_normal.png a_2_color.png"))
    == ["a_normal_2k.png", "a-2_color_2k.png"]
}

test "a variant with a map of its own gets nobody else's, whatever the list says" (
  resolution: Resolution,
  is_tiled: Bool,
  own_maps: Map<(Stuff, Kind), Listed>,
) {
  var dimensions = Map<Text, Dimensions>(), paths = List<Text>()
  for stuff in Stuff.all {
    var images: List<(Kind, Text, Listed)> = [(:color, "_Wet", :rightly)]
    for kind in Kind.all {
      images.push((kind, "", :rightly))
      if kind != :color and own_maps.get((stuff, kind)) is some(listed) {
        images.push((kind, "_Wet", listed))
      }
    }

    for (kind, variant, listed) in images {
      stem = "{stuff.written}_a{resolution.before}_{kind.long}{variant}{resolution.after}"
      path = "Pack/{stem}{if is_tiled { ".1001" } else { "" }}.png"
      paths.push(path)
      side = if listed is :rightly { resolution.side } else { resolution.side * 2 }
      if listed is not :not_at_all { dimensions[path] = square(side) }
    }
  }

  grouping = group_listed(paths, dimensions)
  for stuff in Stuff.all {
    wet_color =
      paths.first_where(path => path.contains(stuff.written) and path.contains("Color_Wet"))
    wet = grouping.sets.first_where(set => set.images.any((_, source) => source.path == wet_color))
      else panic("it's rightly listed")
    has_own = own_maps.keys().any(((owner, kind)) => owner == stuff and kind != :color)
    borrowed = wet.images.count((_, source) => not source.path.contains("_Wet"))
    expect borrowed == if has_own { 0 } else { Kind.all.size - 1 }
  }
}

// Whether the set that has this color has any other image.
fn has_borrowed(grouping: Grouping, color: Str) -> Bool {
  set = grouping.sets.first_where(set => set.images.any((_, source) => source.path == color))
    else panic("the color is filed")
  set.images.size > 1
}

// Names that leave an image unfiled.
table Flaw    | stem: Str                                  | doubt: Doubt        | holds_slot: Bool {
  inverted    | "<material>_Roughness_<variant>_Inverted"  | :inverted           | true
  in_folders  | "<variant>/<material>/Flipped/Normal"      | :inverted           | true
  unbacked    | "<variant>/<material>/Glow"                | :unbacked_word      | true
  two_maps    | "<material>_Roughness_<variant>_Gloss"     | :several_properties | true
  letter      | "<variant>/<material>/Old_S"               | :ambiguous_letter   | true
  number      | "<material>_Roughness_<variant>_1013"      | :ambiguous_number   | true
  two_tiles   | "<material>_Roughness_<variant>_u1v1_u2v1" | :several_tiles      | true
  signed_tile | "<material>_Roughness_<variant>_u-1_v0"    | :signed_tile        | true
  preview     | "<material>_Roughness_<variant>_Preview"   | :preview            | false
  unknown_map | "<variant>/<material>/Thickness"           | :no_property        | false
}

// A second fault, which the report may give in place of the name's.
table Cover  | ending: Str {
  uncovered  | ".png"
  wrong_size | "_4K.png"
  not_listed | ".bmp"
  link       | ".tga"
}

table Look | written: Str {
  wet      | "Wet"
  dry      | "DRY"
  numbered | "VAR2"
  long     | "SunBleached"
}

data Flawed { stuff: Stuff, look: Look, flaw: Flaw, cover: Cover, is_in_pack: Bool }

fn expect_slots_held(images: [Flawed]) {
  var paths = List<Text>(), links = List<Text>(), reasons = Map<Text, Doubt>()
  for stuff in Stuff.all {
    for map in ["Color", "Normal", "Roughness"] { paths.push("Pack/{stuff.written}_{map}.png") }
    for look in Look.all { paths.push("Pack/{stuff.written}_Color_{look.written}.png") }
  }

  for image in images {
    stem = image.flaw.stem
      .replace("<material>", image.stuff.written)
      .replace("<variant>", image.look.written)
    start = "{if image.is_in_pack { "Pack" } else { "Other" }}/{stem}"
    path = "{start}{image.cover.ending}"
    paths.push_unique(path)
    if image.flaw is :letter { paths.push_unique("{start.trim_suffix("S")}N.png") }
    if image.cover is :link { links.push(path) }
    if image.cover is :uncovered and image.is_in_pack { reasons[path] = image.flaw.doubt }
  }

  grouping = group_paths(paths, links: links)
  for path, doubt in reasons { expect grouping.doubts[path] == doubt }
  holders = images.filter(image => image.is_in_pack and image.flaw.holds_slot)
  for stuff in Stuff.all {
    for look in Look.all {
      expect has_borrowed(grouping, "Pack/{stuff.written}_Color_{look.written}.png")
        != holders.any(image => image.stuff == stuff and image.look == look)
    }
  }
}

test "a variant borrows unless an image that may be its own is in doubt" (images: List<Flawed>) {
  expect_slots_held(images)
}

test "each doubt about a name holds the slot, whichever reason the report gives" {
  flaw = each(Flaw.all)
  cover = each(Cover.all)
  expect_slots_held([Flawed { stuff: :oak, look: each(Look.all), flaw, cover, is_in_pack: true }])
}

test "a variant's own image holds its slot, wherever the words of its name come from" {
  layout = each(
    "Pack/Oak/<map>_2",
    "Oak/<map>_2",
    "<map>_2",
    "Pack/Oak_<map>2",
    "Pack/Red/Oak2048_<map>_Wet",
    "Pack/Oak_2K_01_<map>_Wet_Raw",
    "Pack/CHÊNE_<map>_Mouillé",
    "Pack/OAKℝ_<map>_Wet",
  )

  shared = "{layout.cut_text("<map>").0}Normal.png"
  color = "{layout.replace("<map>", "Color")}.png"
  own = "{layout.replace("<map>", "Normal")}_Inverted.png"
  expect has_borrowed(group_paths([shared, color]), color)
  expect not has_borrowed(group_paths([shared, color, own]), color)
}

test "a name in doubt leaves the same sets as a list that disagrees" {
  base = each("Oak_NRM", "Oak_NRM Oak_COL")
  stems = "{base} {each("Oak_COL_Wet", "Oak_COL_Wet Oak_COL_Dry")}"
  expect group_files("{stems} Oak_NRM_Wet_Inverted").sets
    == group_files("{stems} Oak_NRM_Wet_4K").sets
}

test "one image has to have every word of the variant's name, and a label has none" {
  stems = each(
    "Oak_AO_Inverted Elm_AO_VAR2_Inverted",
    "Oaken_AO_VAR2_Inverted",
    "Oak_AO_VAR22_Inverted",
    "Oak_AO_VAR1_Inverted_2K_u2_v2",
  )

  expect has_borrowed(group_files("Oak_COL_VAR2 Oak_NRM {stems}"), "Pack/Oak_COL_VAR2.png")
}

test "a variant borrows nothing while its own map is inverted" with scenarios {
  setup = Setup {
    images: [
      "Woods/Oak_Color.png", "Woods/Oak_Normal.png", "Woods/Oak_Roughness.png",
      "Woods/Oak_Color_Dry.png", "Woods/Oak_Color_Wet.png", "Woods/Oak_Roughness_Wet_Inverted.png",
    ],
  }

  setup.expect_preview(1, """
    woods/oak/  complete
      oak_color_2k.png      <- Woods/Oak_Color.png
      oak_normal_2k.png     <- Woods/Oak_Normal.png
      oak_roughness_2k.png  <- Woods/Oak_Roughness.png

    woods/oak-dry/  complete
      oak-dry_color_2k.png      <- Woods/Oak_Color_Dry.png
      oak-dry_normal_2k.png     <- Woods/Oak_Normal.png
      oak-dry_roughness_2k.png  <- Woods/Oak_Roughness.png

    woods/oak-wet/  INCOMPLETE
      oak-wet_color_2k.png  <- Woods/Oak_Color_Wet.png
      missing at 2k: normal (or bump or height), roughness (or glossiness)

    Unfiled
      Woods/Oak_Roughness_Wet_Inverted.png: its name says that it's inverted, so it may mean the opposite

    Materials: 2 complete, 1 incomplete.
    Images: 7 to copy, 0 already filed, 1 unfiled.
    This is a preview. Add --copy to file them.

    """)
}

test "only a doubt that may be a variant's own stops it borrowing" with scenarios {
  setup = Setup {
    images: [
      "Woods/Oak_Color.png", "Woods/Oak_Normal.png", "Woods/Oak_Roughness.png",
      "Woods/Oak_Color_Dry.png", "Woods/Oak_Color_Wet.png", "Woods/Oak_Roughness_Dry_Gloss.png",
      "Woods/Elm_Roughness_Wet_Inverted.png", "Woods/Oak_Preview_Wet.png",
      "Woods/Oak_Thickness_Wet.png", "Yard/Oak_Roughness_Wet_Inverted.png",
    ],
  }

  setup.expect_preview(1, """
    woods/oak/  complete
      oak_color_2k.png      <- Woods/Oak_Color.png
      oak_normal_2k.png     <- Woods/Oak_Normal.png
      oak_roughness_2k.png  <- Woods/Oak_Roughness.png

    woods/oak-dry/  INCOMPLETE
      oak-dry_color_2k.png  <- Woods/Oak_Color_Dry.png
      missing at 2k: normal (or bump or height), roughness (or glossiness)

    woods/oak-wet/  complete
      oak-wet_color_2k.png      <- Woods/Oak_Color_Wet.png
      oak-wet_normal_2k.png     <- Woods/Oak_Normal.png
      oak-wet_roughness_2k.png  <- Woods/Oak_Roughness.png

    Unfiled
      Woods/Elm_Roughness_Wet_Inverted.png: its name says that it's inverted, so it may mean the opposite
      Woods/Oak_Preview_Wet.png: it looks like a preview
      Woods/Oak_Roughness_Dry_Gloss.png: its name could mean more than one property
      Woods/Oak_Thickness_Wet.png: its name gives no known property
      Yard/Oak_Roughness_Wet_Inverted.png: its name says that it's inverted, so it may mean the opposite

    Materials: 2 complete, 1 incomplete.
    Images: 7 to copy, 0 already filed, 5 unfiled.
    This is a preview. Add --copy to file them.

    """)
}

test "a variant's own image is filed once the list is mended" with scenarios {
  setup = Setup {
    images: [
      "A/Oak_COL_2K.png", "A/Oak_NRM_2K.png", "A/Oak_COL_Wet_2K.png", "A/Oak_NRM_Wet_2K.png",
    ],
  }

  setup.play(() => {
    list = read_file("sizes.csv") else panic("it was just written")
    write_file("sizes.csv", list.replace("NRM_Wet_2K.png,2048,2048", "NRM_Wet_2K.png,512,512"))
    _ = run_command(file)
    write_file("sizes.csv", list)
    _ = run_command(file)
    expect read_file("lib/a/oak-wet/oak-wet_normal_2k.png") == "A/Oak_NRM_Wet_2K.png"
  })
}

test "a variant's own image is filed once its name is mended" with scenarios {
  oaks: List<Text> = ["A/Oak_COL.png", "A/Oak_RGH.png", "A/Oak_COL_Wet.png"]
  Setup { images: oaks + ["A/Oak_RGH_Wet_Inverted.png"] }.play(() => {
    _ = run_command(file)
    mended = oaks + ["A/Oak_RGH_Wet.png"]
    for path in mended { write_file("mended/{path}", path) }
    write_list(mended.map(path => (path, square(2048))))
    _ = run_command("mended lib --sizes sizes.csv --copy")
    expect read_file("lib/a/oak-wet/oak-wet_roughness_2k.png") == "A/Oak_RGH_Wet.png"
  })
}

test "a variant whose own map is a link isn't given another in its place" with scenarios {
  Setup { images: ["A/Oak_COL.png", "A/Oak_NRM.png", "A/Oak_COL_Wet.png"] }.play(() => {
    write_link("in/A/Oak_NRM_Wet.png", "elsewhere.png")
    expect run_command(file).stdout.contains("A/Oak_NRM_Wet.png: it's a link")
    expect read_file("lib/a/oak-wet/oak-wet_normal_2k.png") is none
  })
}

// `is_bare` is whether the name has no word but its property.
table Lent    | stem: Str              | is_bare: Bool {
  plain       | "<map>"                | true
  labeled     | "2K_<map>_Map_Raw"     | true
  in_pixels   | "<map>_2048_Non-Color" | true
  name_after  | "<map>_Brick"          | false
  name_before | "Brick_<map>"          | false
  in_folder   | "<map>/Brick"          | false
}

type LentMap = normal | roughness | height

table Place | folders: Str {
  loose     | ""
  own_pack  | "Brick/"
  walls     | "Walls/"
  subfolder | "Walls/Brick/"
  repeated  | "Brick/Brick/Textures/"
}

table Leading | stem: Str {
  unrelated   | "Color_Graffiti"
  longer      | "Color_Brick_Wet"
  variant     | "COL_VAR1"
  numbered    | "Color_2"
  after_size  | "2048_BaseColor_Moss"
}

test "in any folder, a name that begins with its property borrows just those with no other word" (
  place: Place,
  maps: Map<LentMap, Lent>,
  lender_color: Lent?,
  colors: Set<Leading>,
) {
  lent = Map.of(maps.keys(), map => {
    ("{place.folders}{maps[map].stem.replace("<map>", map.name)}.png", maps[map].is_bare)
  })

  borrowers: List<Text> = colors.map(color => "{place.folders}{color.stem}.png")
  var paths = lent.keys() + borrowers
  if lender_color is some(color) {
    paths.push(
      "{place.folders}{color.stem.replace("<map>", "Color").replace("_Non-Color", "")}.png"
    )
  }

  grouping = group_paths(paths)
  filed = grouping.sets.map(set => Set.of(set.images.map((_, source) => source.path)))
  expect paths.all(path => filed.any(images => images.has(path)))

  // Outside Brick/, a name such as Color_Brick makes brick one of the variants. If it has a map of
  // its own, none of them borrows.
  is_variant =
    place is :loose | :walls and (lender_color == :name_after or maps.values().has(:name_after))
  has_own_map = is_variant and lent.values().has(false)
  borrowed = lent.keys().filter(path => lent[path] and not has_own_map)
  for color in borrowers {
    expect filed.filter(images => images.has(color)) == [Set.of([color] + borrowed)]
  }
}

test "a lender with no color keeps its folder for a map that it can't lend" {
  paths: List<Text> = [
    "Oak/COL_VAR1.png",
    "Oak/Normal.png",
    "Oak/Oak_AO{each("", "_4K", "_2048")}.png",
  ]
  var readings = packs.read_all(paths, Map.of(paths[..2], path => (path, square(8))), "")
  expect sets.group(readings, [], []).sets.map(set => set.material.name) == ["oak", "var1"]
  readings.skip(Map.of_pairs([(paths[2], 1)]))
  expect sets.group(readings, [], []).sets.map(set => set.material.name) == ["var1"]
}

test "a material isn't lent the maps of one that's named like its pack" with scenarios {
  setup = Setup {
    images: [
      "Brick/Color_Brick.png", "Brick/Normal_Brick.png", "Brick/Roughness_Brick.png",
      "Brick/Color_Graffiti.png", "Woods/Oak/COL_VAR1.png", "Woods/Oak/COL_VAR2.png",
      "Woods/Oak/Normal.png", "Woods/Oak/Roughness.png",
    ],
  }

  setup.expect_preview(1, """
    brick/brick/  complete
      brick_color_2k.png      <- Brick/Color_Brick.png
      brick_normal_2k.png     <- Brick/Normal_Brick.png
      brick_roughness_2k.png  <- Brick/Roughness_Brick.png

    brick/graffiti/  INCOMPLETE
      graffiti_color_2k.png  <- Brick/Color_Graffiti.png
      missing at 2k: normal (or bump or height), roughness (or glossiness)

    woods/oak-var1/  complete
      oak-var1_color_2k.png      <- Woods/Oak/COL_VAR1.png
      oak-var1_normal_2k.png     <- Woods/Oak/Normal.png
      oak-var1_roughness_2k.png  <- Woods/Oak/Roughness.png

    woods/oak-var2/  complete
      oak-var2_color_2k.png      <- Woods/Oak/COL_VAR2.png
      oak-var2_normal_2k.png     <- Woods/Oak/Normal.png
      oak-var2_roughness_2k.png  <- Woods/Oak/Roughness.png

    Materials: 3 complete, 1 incomplete.
    Images: 10 to copy, 0 already filed, 0 unfiled.
    This is a preview. Add --copy to file them.

    """)
}
