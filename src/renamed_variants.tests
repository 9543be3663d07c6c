// What a variant borrows, and whether its lender has a folder, once materials are renamed.
import server/scenarios
import ./packs { MaterialId }
import ./properties
import ./runs { Setup }
import ./samples { group_files, group_paths, outline, square }
import ./sets { Grouping }
import ./slots { Slot }

test "a variant is renamed by itself, with what it borrowed" with scenarios {
  setup = Setup {
    images: [
      "Acme/Oak_COL_VAR1_1K.png", "Acme/Oak_NRM_1K.png", "Acme/Oak_ROUGH_1K.png",
      "Acme/Oak_COL_VAR2_1K.png", "Acme/Oak_COL_1K.png",
    ],
    size: square(1024),
    answers: """
      acme/oak,Pale Oak,rename
      acme/oak-var1,Dark Gloss,rename
      """,
  }

  setup.expect_preview(0, """
    acme/dark-gloss/  complete
      dark-gloss_color_1k.png      <- Acme/Oak_COL_VAR1_1K.png
      dark-gloss_normal_1k.png     <- Acme/Oak_NRM_1K.png
      dark-gloss_roughness_1k.png  <- Acme/Oak_ROUGH_1K.png

    acme/oak-var2/  complete
      oak-var2_color_1k.png      <- Acme/Oak_COL_VAR2_1K.png
      oak-var2_normal_1k.png     <- Acme/Oak_NRM_1K.png
      oak-var2_roughness_1k.png  <- Acme/Oak_ROUGH_1K.png

    acme/pale-oak/  complete
      pale-oak_color_1k.png      <- Acme/Oak_COL_1K.png
      pale-oak_normal_1k.png     <- Acme/Oak_NRM_1K.png
      pale-oak_roughness_1k.png  <- Acme/Oak_ROUGH_1K.png

    Materials: 3 complete, 0 incomplete.
    Images: 9 to copy, 0 already filed, 0 unfiled.
    This is a preview. Add --copy to file them.

    """)
}

test "variants borrow by their old names" {
  expect outline("Oak_Color Oak_Color_Wet Oka_AO", "pack/oka,oak,rename") == "oak 2, oak-wet 1"
  expect outline("Oka_Color Oak_Color_Wet Oak_AO", "pack/oka,oak,rename") == "oak 1, oak-wet 2"
  expect outline("Oak_Color_Wet Oak_AO Oak_AO_Wet_Inverted", "*wet,Ash,rename") == "ash 1, oak 1"
}

test "an image that joined materials share isn't its own rival" {
  files = "Oak_Color_{each("", "Dry_")}u1_v1 Oak_Color_Wet_u2_v1 Oak_Normal_u1_v1"
  expect outline(files, "*,Ash,rename") == "ash 3"
}

// Returns each set's name and its images, and then the unfiled ones.
fn contents(files: Str, rows: Str) -> Text {
  grouping = group_files(files, rows, ["png"])
  var parts = grouping.sets.map(set => {
    "{set.material.name}: {set.images.values().map(source => source.path).sorted().join(" ")}"
  })

  parts += grouping.doubts.map((path, doubt) => "{path} {doubt.name}")
  parts.join(", ").replace("Pack/", "").replace(".png", "")
}

test "a joined set's own image beats a borrowed one, which goes back to a lender with no color" {
  files = "Oak_Color_Wet Oak_AO Oak_Normal Elm_AO.jpg"
  expect contents(files, "pack/elm,Oak Wet,rename")
    == "oak: Oak_AO Oak_Normal, oak-wet: Elm_AO.jpg Oak_Color_Wet Oak_Normal"
  expect contents("{files} Oak_Color_Dry", "pack/elm,Oak Wet,rename")
    == "oak-dry: Oak_AO Oak_Color_Dry Oak_Normal, oak-wet: Elm_AO.jpg Oak_Color_Wet Oak_Normal"
  expect contents(files, "*,Oak,rename")
    == "oak: Elm_AO.jpg Oak_Color_Wet Oak_Normal, Oak_AO has_rival"
}

test "a borrowed image doesn't fill a slot whose own images are rivals" {
  expect contents("Oak_Color Oak_AO Oak_Color_Wet Elm_AO.jpg Elm_AO.tif", "pack/elm,Oak Wet,rename")
    == "oak: Oak_AO Oak_Color, oak-wet: Oak_Color_Wet, Elm_AO.jpg has_rival, Elm_AO.tif has_rival"
}

test "a joined set's own image beats a borrowed one in a preferred format" with scenarios {
  setup = Setup {
    images: [
      "W/Oak_Color.png", "W/Oak_Normal.png", "W/Oak_Roughness.png", "W/Oak_Color_Wet.png",
      "W/Oka_Roughness_Wet.jpg",
    ],
    answers: "w/oka-wet,Oak Wet,rename",
  }

  setup.expect_preview(
    0,
    """
      w/oak/  complete
        oak_color_2k.png      <- W/Oak_Color.png
        oak_normal_2k.png     <- W/Oak_Normal.png
        oak_roughness_2k.png  <- W/Oak_Roughness.png

      w/oak-wet/  complete
        oak-wet_color_2k.png      <- W/Oak_Color_Wet.png
        oak-wet_normal_2k.png     <- W/Oak_Normal.png
        oak-wet_roughness_2k.jpg  <- W/Oka_Roughness_Wet.jpg

      Materials: 2 complete, 0 incomplete.
      Images: 6 to copy, 0 already filed, 0 unfiled.
      This is a preview. Add --copy to file them.

      """,
    options: "--prefer png",
  )
}

fn outline_with_held_map(held: Str, rows: Str) -> Text {
  outline("Oak_AO Oak_Color Oak_Color_Wet {held}", rows)
}

test outline_with_held_map {
  "Elm_Normal.bmp", "pack/elm,Oak Wet,rename"           => "oak 2, oak-wet 1"
  "Elm_Normal_4K", "*wet,Elm,rename"                    => "elm 1, oak 2"
  "Elm_Normal.bmp", "*.bmp,,skip\n*elm,Oak Wet,rename"  => "oak 2, oak-wet 2"
  "Elm_Color.bmp", "pack/elm,Oak Wet,rename"            => "oak 2, oak-wet 2"
  "Oak_Normal.bmp Oak_Color_Dry", "*oak-*,Ash,rename"   => "ash 1, oak 2"
  "Elm_AO.bmp Elm_Color_Dry.jpg", "*-*,Ash,rename"      => "oak 2"
  "Oka_AO_Wet_Inverted", "pack/oka-wet,Oak Wet,rename"  => "oak 2, oak-wet 1"
  "Oka_AO_Wet_Inverted", "other/oka-wet,Oak Wet,rename" => "oak 2, oak-wet 2"
}

test "a variant that can't borrow has nothing to pass on" {
  files = "Oak_AO Oak_Color_Wet Oak_Wet_Color_Old Elm_AO.bmp"
  expect outline(files, "pack/elm,Oak Wet,rename") == "oak 1, oak-wet 1, oak-wet-old 1"
}

test "a variant doesn't borrow if a rename joins it to a map that the list leaves out"
    with scenarios {
  setup = Setup {
    images: ["W/Oak_Color.png", "W/Oak_Normal.png", "W/Oak_Roughness.png", "W/Oak_Color_Wet.png"],
    unlisted: ["W/Oka_Roughness_Wet.png"],
    answers: "w/oka-wet,Oak Wet,rename",
  }

  setup.expect_preview(1, """
    w/oak/  complete
      oak_color_2k.png      <- W/Oak_Color.png
      oak_normal_2k.png     <- W/Oak_Normal.png
      oak_roughness_2k.png  <- W/Oak_Roughness.png

    w/oak-wet/  INCOMPLETE
      oak-wet_color_2k.png  <- W/Oak_Color_Wet.png
      missing at 2k: normal (or bump or height), roughness (or glossiness)

    Unfiled
      W/Oka_Roughness_Wet.png: the list of dimensions leaves it out

    Materials: 1 complete, 1 incomplete.
    Images: 4 to copy, 0 already filed, 1 unfiled.
    This is a preview. Add --copy to file them.

    """)
}

fn outline_with_doubt(inverted: Str, rows: Str) -> Text {
  outline("Elm_Normal Oak_AO Oak_Color_Dry Oak_Color_Wte {inverted}_Inverted", rows)
}

test outline_with_doubt {
  "Oak_AO_Wet", "*wte,Oak Wet,rename"          => "elm 1, oak-dry 2, oak-wet 1"
  "Oak_AO_Wet", "*wte,Ash,rename"              => "ash 2, elm 1, oak-dry 2"
  "Oak_AO_Wet", "*wte,Oak,rename"              => "elm 1, oak 2, oak-dry 2"
  "Elm_AO", "*elm,Oak Dry,rename"              => "oak-dry 2, oak-wte 2"
  "Elm_AO", "*wte,Elm,rename"                  => "elm 2, oak-dry 2"
  "Elm_AO", "*wte,Ash,rename\n*elm,Ash,rename" => "ash 2, oak-dry 2"
  "Elm_AO", "*wte,Elm,rename\n*elm,Ash,rename" => "ash 1, elm 2, oak-dry 2"
}

test "a lender with no color takes no row, even once a rename keeps its variant from borrowing" {
  files = "Oak_Color_Wte Oak_Normal Oak_AO Oak_AO_Wet_Inverted"
  rows = each("pack/oak*,Oak Wet,rename", "*wte,Oak Wet,rename\npack/oak,Elm,rename")
  expect outline(files, rows) == "oak 2, oak-wet 1"
  expect group_files(files, rows).unused_lines == if rows.contains("Elm") { [2] } else { [] }
}

test "a lender's color that's held back adds its tile to the set that its row leads to" {
  files = "Oak_Color_4K_u2_v1 Oak_Color_Wet_u1_v1 Oak_AO_u1_v1 Elm_AO_u1_v1"
  expect group_files(files, "pack/oak,Elm,rename").sets.map(set => set.tiles.size) == [2, 1]
}

test "a lender gets its folder back for an image with no slot, if its name is free" with scenarios {
  setup = Setup {
    images: [
      "W/Oak_Color_Wet.png", "W/Oak_Normal.png", "W/Oak_Roughness.png", "W/Oka_Roughness_Wet.png",
      "X/Oak_Color_Wet.png", "X/Oak_Normal.png", "X/Oak_Roughness.png", "X/Oka_Roughness_Wet.png",
      "X/Elm_Color.png",
    ],
    answers: "*/oka-wet,Oak Wet,rename\nx/elm,Oak,rename\n",
  }

  setup.expect_preview(1, """
    w/oak/  INCOMPLETE
      oak_normal_2k.png     <- W/Oak_Normal.png
      oak_roughness_2k.png  <- W/Oak_Roughness.png
      missing at 2k: color

    w/oak-wet/  complete
      oak-wet_color_2k.png      <- W/Oak_Color_Wet.png
      oak-wet_normal_2k.png     <- W/Oak_Normal.png
      oak-wet_roughness_2k.png  <- W/Oka_Roughness_Wet.png

    x/oak/  INCOMPLETE
      oak_color_2k.png  <- X/Elm_Color.png
      missing at 2k: normal (or bump or height), roughness (or glossiness)

    x/oak-wet/  complete
      oak-wet_color_2k.png      <- X/Oak_Color_Wet.png
      oak-wet_normal_2k.png     <- X/Oak_Normal.png
      oak-wet_roughness_2k.png  <- X/Oka_Roughness_Wet.png

    Unfiled
      X/Oak_Roughness.png: another image has the same property, tile and resolution

    Materials: 2 complete, 2 incomplete.
    Images: 9 to copy, 0 already filed, 1 unfiled.
    This is a preview. Add --copy to file them.

    """)
}

test "a lender keeps its images if its variant can't borrow, even under its name" with scenarios {
  setup = Setup {
    images: [
      "W/Oak_Color_Wte.png", "W/Oak_Normal.png", "W/Oak_Roughness.png",
      "W/Oak_Roughness_Wet_Inverted.png", "X/Elm_Color_Wet.png", "X/Elm_Normal.png",
      "X/Elm_Roughness.png",
    ],
    unlisted: ["X/Eml_Roughness_Wet.png"],
    answers: "w/oak*,Oak Wet,rename\nx/*-wet,Elm,rename\n",
  }

  setup.expect_preview(1, """
    w/oak/  INCOMPLETE
      oak_normal_2k.png     <- W/Oak_Normal.png
      oak_roughness_2k.png  <- W/Oak_Roughness.png
      missing at 2k: color

    w/oak-wet/  INCOMPLETE
      oak-wet_color_2k.png  <- W/Oak_Color_Wte.png
      missing at 2k: normal (or bump or height), roughness (or glossiness)

    x/elm/  complete
      elm_color_2k.png      <- X/Elm_Color_Wet.png
      elm_normal_2k.png     <- X/Elm_Normal.png
      elm_roughness_2k.png  <- X/Elm_Roughness.png

    Unfiled
      W/Oak_Roughness_Wet_Inverted.png: its name says that it's inverted, so it may mean the opposite
      X/Eml_Roughness_Wet.png: the list of dimensions leaves it out

    Materials: 1 complete, 2 incomplete.
    Images: 6 to copy, 0 already filed, 2 unfiled.
    This is a preview. Add --copy to file them.

    """)
}

// There are few of these, so that materials often meet.
type Pack = a | b
type Wood = oak | elm
type Kind = color | normal | roughness | glossiness

table Ending | written: Str {
  plain      | ".png"
  tile       | ".1002.png"
  wrong_size | "_4K.1001.png"
  unlisted   | ".bmp"
}

data Material { wood: Wood, is_wet: Bool }
data Image { pack: Pack, material: Material, kind: Kind, ending: Ending }
data Line { pack: Pack?, from: Material?, to: Material }

fn Material.name(self) -> Text { "{@wood.name}{if @is_wet { "-wet" } else { "" }}" }

fn Image.path(self) -> Text {
  variant = if @material.is_wet { "_wet" } else { "" }
  "{@pack.name}/{@material.wood.name}_{@kind.name}{variant}{@ending.written}"
}

fn Line.row(self) -> Text {
  "{@pack?.name else "*"}/{@from?.name() else "*"},{@to.name()},rename\n"
}

fn Line.fits(self, material: MaterialId) -> Bool {
  (@pack is none or @pack?.name == material.pack)
    and (@from is none or @from?.name() == material.name)
}

data Place { folder: MaterialId, slot: Slot }

fn placements(grouping: Grouping) -> List<(Place, Text)> {
  grouping.sets.flat_map(set => {
    set.images.map((slot, source) => (Place { folder: set.material, slot }, source.path))
  })
}

// The model: where each image competes, and whether it's borrowed there.
data Entry { folder: MaterialId, image: Image, is_borrowed: Bool }

fn Image.is_listed(self) -> Bool { @ending is :plain | :tile }

fn Entry.place(self) -> Place {
  property = properties.Property.from_label(@image.kind.name) else panic("each kind is a property")
  tile: Text? = if @image.ending is :tile { "1002" } else { none }
  Place { folder: @folder, slot: Slot { property, size: square(2048), tile } }
}

fn Entry.gives_way(self, entries: [Entry]) -> Bool {
  @is_borrowed
    and entries.any(
      own => not own.is_borrowed and own.image.is_listed() and own.place() == @place()
    )
}

// Takes the images of one pack.
fn model_entries(pack: Pack, images: [Image], lines: [Line]) -> List<Entry> {
  var entries = List<Entry>(), colorless = Set<Wood>()
  for image in images {
    wood = image.material.wood
    (dry, wet) = (Material { wood, is_wet: false }, Material { wood, is_wet: true })
    colored = images
      .filter(other => other.kind is :color and other.ending is not :wrong_size)
      .map(other => other.material)
    lends = colored.has(wet) and images.all(other => other.material != wet or other.kind is :color)
    if lends and image.material == dry and image.kind is not :color {
      entries.push(Entry { folder: wet.folder(pack, lines), image, is_borrowed: true })
    }

    if lends and image.material == dry and not colored.has(dry) {
      colorless.add(wood)
    } else {
      entries.push(Entry { folder: image.material.folder(pack, lines), image, is_borrowed: false })
    }
  }

  held = entries.filter(entry => entry.image.kind is not :color and not entry.image.is_listed())
  barred = entries.filter(entry => {
    entry.is_borrowed
      and held.any(map => map.folder == entry.folder and map.image.material != entry.image.material)
  })

  // A lender with no color gets a folder if its variant can't take its images.
  var lenders = List<Entry>()
  for wood in colorless {
    dry = Material { wood, is_wet: false }
    folder = dry.folder(pack, [])
    loses_slot = entries.any(
      entry => entry.image.material == dry and entry.image.is_listed() and entry.gives_way(entries)
    )
    if barred.any(entry => entry.image.material == dry)
        or (loses_slot and entries.all(entry => entry.folder != folder)) {
      lenders += images
        .filter(image => image.material == dry)
        .map(image => Entry { folder, image, is_borrowed: false })
    }
  }

  entries.filter(entry => not barred.has(entry)) + lenders
}

fn Material.folder(self, pack: Pack, lines: [Line]) -> MaterialId {
  id = MaterialId { pack: pack.name, name: @name() }
  MaterialId { ..id, name: lines.first_where(line => line.fits(id))?.to.name() else @name() }
}

test "renaming moves each image to its pack's new folder, unless two then share a slot" (
  images: Set<Image>,
  lines: List<Line>,
) {
  entries = Pack.all.flat_map(
    pack => model_entries(pack, images.keys().filter(image => image.pack == pack), lines)
  )
  var moved = Map<Place, Set<Text>>()
  for entry in entries {
    if not entry.image.is_listed() or entry.gives_way(entries) { continue }
    moved.get_or_insert(entry.place(), Set()).add(entry.image.path())
  }

  grouping = group_paths(images.map(image => image.path()), lines.map(line => line.row()).join(""))
  filed = Map.of_pairs(placements(grouping))
  expect filed.size == moved.count((_, rivals) => rivals.size == 1)
  for place, rivals in moved {
    for path in rivals {
      expect if rivals.size == 1 {
        filed.get(place) == path
      } else {
        grouping.doubts.get(path) == :has_rival
      }
    }
  }

  // An image that's alone wherever it competes isn't listed as unfiled.
  for path, _ in grouping.doubts {
    contests = moved.values().filter(rivals => rivals.has(path))
    expect contests.is_empty() or contests.any(rivals => rivals.size > 1)
  }
}

// What becomes of an image. The first two are filed, and PNG is preferred.
table Fate   | ending: Str {
  preferred  | ".png"
  other      | ".jpg"
  unlisted   | ".bmp"
  wrong_size | "_4K.png"
  link       | ".tga"
  inverted   | "_Inverted.png"
  skipped    | ".exr"
}

type Finish = normal | roughness
data Surface { material: Material, finish: Finish, fate: Fate }

fn Surface.path(self) -> Text {
  "a/{@material.wood.name}_{@finish.name}{if @material.is_wet { "_wet" } else { "" }}{@fate.ending}"
}

fn group_fates(paths: [Text], written_rows: Str) -> Grouping {
  links = paths.filter(path => path.ends_with(Fate.link.ending))
  group_paths(paths, "*.exr,,skip\n{written_rows}", ["png"], links)
}

// Oak's wet variant would borrow both maps, unless the other images or the lines keep it from that.
fn expect_own_slots_kept(colors: Set<Material>, others: [Surface], lines: [Line]) {
  dry = Material { wood: :oak, is_wet: false }
  maps = Map.of(
    Finish.all.map(finish => Surface { material: dry, finish, fate: :preferred }) + others,
    map => (map.path(), map),
  )

  colored = colors.union(Set.of([Material { ..dry, is_wet: true }]))
  paths = maps.keys() + colored.map(material => {
    Image { pack: :a, material, kind: :color, ending: :plain }.path()
  })

  // A lender with no color has no folder in the report, and takes no row.
  shown = group_fates(paths, "").sets.map(set => set.material.name)
  homes = Map.of(maps.keys(), path => {
    material = maps[path].material
    name = material.name()
    line = lines.first_where(line => line.fits(MaterialId { pack: "a", name }))

    // A name in doubt only leads to a folder by a row that spells it, or with a known material.
    is_known = colored.has(material)
      or maps.any((_, map) => map.material == material and map.fate != :inverted)
    takes_row = (material.is_wet or shown.has(name)) and (is_known or line?.from is not none)
    (path, if takes_row { line?.to.name() else name } else { name })
  })

  grouping = group_fates(paths, lines.map(line => line.row()).join(""))
  filed = placements(grouping)
  for (place, path) in filed {
    if not maps.has(path) or homes[path] == place.folder.name { continue }
    for own, map in maps {
      is_rival = map.finish == maps[path].finish and map.fate != :skipped
      expect not (is_rival and map.material.is_wet and homes[own] == place.folder.name)
    }
  }

  for path in paths {
    expect grouping.doubts.has(path)
      or grouping.skipped.has(path)
      or filed.any(((_, other)) => other == path)
  }
}

test "whatever is renamed, a borrowed copy never takes the slot of a variant's own image" (
  colors: Set<Material>,
  others: List<Surface>,
  lines: List<Line>,
) {
  expect_own_slots_kept(colors, others, lines)
}

// A generated test seldom draws a source that's quiet enough to lend, so this tries the small ones.
test "no two rows let a borrowed copy take the slot of one more image" {
  materials = Wood.all.flat_map(wood => [false, true].map(is_wet => Material { wood, is_wet }))
  own = Surface { material: each(materials), finish: :roughness, fate: each(Fate.all) }
  colors = Set.of(materials[..each(0, 1, 4)])
  for to in materials {
    for from in 0..=materials.size {
      line = Line { pack: none, from: materials.get(from), to }
      expect_own_slots_kept(colors, [own], [line])
      expect_own_slots_kept(colors, [own], [line, Line { ..line, from: own.material }])
    }
  }
}
