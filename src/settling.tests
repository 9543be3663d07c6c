import ./samples { Spelling, group_files, landing, pack_path, pack_paths, read_paths }
import ./sets

test "an image takes the first row that applies, and the last run of its words" {
  expect landing("Oak_Zed", rows: "B/*,Zed,ao\n*,Elm,ao\n*,Zed,mask\n*,Zed,ao") == "oak mask"
  expect landing("Zed_Oak_Zed", rows: "*,Zed,mask") == "zed-oak mask"
  expect landing("Oak_Gloss", rows: "*,Gloss,roughness\n*,Gloss,glossiness") == "?opposite_answer"
}

test "a property with no words is only for a name that gives none" {
  expect landing("Oak", each("", "Oak_AO Oak_Normal"), "*,,color") == "oak color"
  expect landing("Oak_S", "Oak_N", "*,,color") == landing("Oak_S", "Oak_N")
  file = each("Oak_AO", "Oak_Metal", "Oak_AO_1013", "Oak_Metal_Roughness")
  expect landing(file, rows: "*,,color") == landing(file)
}

test landing {
  "Oak_coatgloss", "", "*,Coat Gloss,roughness"                   => "?opposite_answer"
  "Oak_Coat_Gloss", "", "*,coatgloss,roughness"                   => "?opposite_answer"
  "Oak_specgloss", "", "*,specgloss,roughness"                    => "?opposite_answer"
  "Oak_Zed_reflgloss", "", "*,Zed,roughness"                      => "?opposite_answer"
  "Oak_Glossiness_Zed", "", "*,Zed,roughness"                     => "?opposite_answer"
  "Oak_G_1013", "Oak_N_1013", "*,G,roughness"                     => "?opposite_answer"
  "Paint_Gloss", "Paint_Gloss_AO Paint_Gloss_NRM", "*,,roughness" => "?opposite_answer"
  "GL/Oak_normaldx", "", "*,normaldx,normal"                      => "?opposite_answer"
  "GL/Oak_Zed_DX", "", "*,Zed,normal"                             => "?several_properties"
  "Gloss_Paint_Zed", "", "*,Zed,roughness"                        => "gloss-paint roughness"
  "Oak_R", "", "*,R,glossiness"                                   => "oak glossiness"
}

test "an answer is refused wherever the path gives its opposite" {
  answer = each(Property.all)
  opposite = Property.all.first_where(other => are_opposites(answer, other)) else return
  written = each(Spelling.all).write("{opposite.label().replace("-", " ")} map")
  for stem in ["Oak_Zed_{written}", "Zed_Oak_{written}_2K", "{written}/Oak_Zed"] {
    expect landing(stem, rows: "*,Zed,{answer.label()}") == "?opposite_answer"
  }

  word = opposite.label().replace("-", "")
  expect landing("Oak_{word}_AO", rows: "*,{word} AO,{answer.label()}") == "?opposite_answer"
}

test "siblings ignore a refused answer" {
  expect landing("Oak_S", "Oak_N Oak_G", "*,G,roughness") == "oak specular"
  expect landing("Oak_R", "Oak_N Oak_G", "*,G,roughness") == "?ambiguous_letter"
  expect group_files("Oak_AO.1001 Oak_Gloss.1002", "*,Gloss,roughness").sets[0].tiles.size == 2
}

test "a variant doesn't borrow into the slot of an image whose answer is refused" {
  stems = "Oak_Color_Wet Oak_Normal_DX Oak_{each("Normal", "Zed")}_Wet_DX"
  grouping = group_files(stems, "*Wet*,Normal,normal-gl\n*,Zed,normal-gl")
  expect grouping.sets.map(set => (set.material.name, Int(set.images.size)))
    == [("oak", 1), ("oak-wet", 1)]
}

test "answers don't turn a sibling into its opposite" {
  siblings = "Glossiness_Oak_N Glossiness_Oak_X"
  expect landing("Glossiness_Oak_R", siblings) == "oak-r glossiness"
  expect landing("Glossiness_Oak_R", siblings, "*,X,color") == "?several_properties"

  // One answer takes away what backed the everyday word, and the other backs the letter.
  everyday = "Color_Oak_R Gloss_Oak_N Gloss_Oak_X"
  expect landing("Gloss_Oak_R", everyday) == "oak-r glossiness"
  expect landing("Gloss_Oak_R", everyday, "*,Color Oak,color\n*,X,color") == "?opposite_answer"
}

test "a skipped image informs its siblings with its later answer, which is still unused" {
  rows = "*Zed*,,skip\n*,Zed,color"
  expect landing("Oak_D", "Oak_N Oak_Zed", rows) == "oak height"
  expect read_paths(pack_paths("Oak_D Oak_N Oak_Zed"), rows).unused_lines == [2]
}

test "a skipped image isn't lent, has no rival and stops no variant borrowing" {
  stems = "Oak_Color Oak_Color_Wet Oak_Normal"
  skipped = each(
    "Oak_AO",
    "Oak_NRM",
    "Oak_Normal_Wet",
    "Oak_Normal_Wet_4K",
    "Oak_Normal_Wet_Flipped",
    "Oak_Normal_Wet_1013",
    "Oak_Glossiness_Wet",
    "Oak_Color_Dry",
  )
  grouping = group_files("{stems} {skipped}", "Pack/{skipped}.png,,skip\n*,Glossiness,roughness")
  expect grouping.doubts.is_empty() and grouping.sets == group_files(stems).sets
}

test "a material whose own color is skipped leaves only its variants" {
  grouping = group_files("Oak_Color Oak_Color_Wet Oak_Normal", "*Color.png,,skip")
  expect grouping.sets.map(set => set.material.name) == ["oak-wet"]
}

// There are few of these, so that names and rows often meet.
type Part =
  | zed
  | color
  | normal
  | gloss
  | glossiness
  | roughness
  | height
  | depth
  | refl
  | n
  | d
  | r
  | s
  | g

table Layout   | written: Str {
  plain        | "Oak_<map>"
  variant      | "Oak_<map>_Wet"
  after_finish | "Glossiness_Oak_<map>"
  in_folder    | "Height/Oak_<map>"
  convention   | "Oak_<map>_DX"
  first_tile   | "Oak_<map>_1001"
  later_tile   | "Oak_<map>_1013"
}

type Said = skip | color | normal | normal_gl | roughness | glossiness | specular | depth

data Image { layout: Layout, part: Part }
data Line { layout: Layout?, part: Part?, said: Said }

fn read_generated(images: [Image], lines: [Line]) -> Readings {
  stems = images.map(image => image.layout.written.replace("<map>", image.part.name)) + ["Oak"]
  rows = lines.map(line => {
    pattern = line.layout?.written.replace("<map>", "*") else "*"
    "Pack/{pattern}.png,{line.part?.name else ""},{line.said.name.replace("_", "-")}"
  })

  read_paths(Set.of(stems).map(pack_path), rows.join("\n"))
}

test "no answers file an image as its opposite, or lose one" (
  images: List<Image>,
  lines: List<Line>,
) {
  plain = read_generated(images, [])
  readings = read_generated(images, lines)
  grouping = sets.group(readings, [])
  filed = Map.of_pairs(
    grouping.sets.flat_map(set => set.images.map((slot, source) => (source.path, slot.property)))
  )
  for path, property in plain.properties() {
    expect not (filed.get(path) is some(other) and are_opposites(property, other))
  }

  for path in plain.doubts.keys() + plain.properties().keys() {
    expect readings.skipped.has(path) != (filed.has(path) or grouping.doubts.has(path))
  }
}

test "skipping changes nothing that an image is read as" (
  images: List<Image>,
  lines: List<Line>,
  skipped: Part,
) {
  with_skips = read_generated(images, [Line { layout: none, part: skipped, said: :skip }] + lines)
  without_skips = read_generated(images, lines.filter(line => line.said != :skip))
  expect with_skips.understood.map(
    image => (image.path, image.property, image.material, image.tile)
  )
    == without_skips.understood.map(
      image => (image.path, image.property, image.material, image.tile)
    )
}
