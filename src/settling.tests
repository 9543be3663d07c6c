import ./samples { Spelling }
import ./sets { Grouping }

// Reads one pack of 2K images.
fn read_stems(stems: Str, rows: Str) -> Readings {
  paths: List<Text> = Set.of(stems.split(',').map(stem => "A/{stem.trim()}.png")).keys()
  dimensions = Map.of(paths, path => (path, Dimensions { width: 2048, height: 2048 }))
  read_all(paths, dimensions, "", answers.parse(rows))
}

fn group_stems(stems: Str, rows: Str) -> Grouping { sets.group(read_stems(stems, rows), []) }

// Returns the first image's material and property, or its doubt.
fn outcome(stems: Str, rows: Str) -> Text {
  path = "A/{stems.cut(',').0}.png"
  readings = read_stems(stems, rows)
  if readings.doubts.get(path) is some(doubt) { return "?{doubt.name}" }
  image = readings.understood.first_where(image => image.path == path) else panic("it has no doubt")
  "{image.material.name} {image.property.label()}"
}

test "an image takes the first row that applies, and the last run of its words" {
  expect outcome("Oak_Zed", "B/*,Zed,ao\n*,Elm,ao\n*,Zed,mask\n*,Zed,ao") == "oak mask"
  expect outcome("Zed_Oak_Zed", "*,Zed,mask") == "zed-oak mask"
  expect outcome("Oak_Gloss", "*,Gloss,roughness\n*,Gloss,glossiness") == "?opposite_answer"
}

test "a property with no words is only for a name that gives none" {
  expect outcome(each("Oak", "Oak, Oak_AO, Oak_Normal"), "*,,color") == "oak color"
  stems = each("Oak_AO", "Oak_Metal", "Oak_S, Oak_N", "Oak_AO_1013", "Oak_Metal_Roughness")
  expect outcome(stems, "*,,color") == outcome(stems, "")
}

test outcome {
  "Oak_coatgloss", "*,Coat Gloss,roughness"                      => "?opposite_answer"
  "Oak_Coat_Gloss", "*,coatgloss,roughness"                      => "?opposite_answer"
  "Oak_specgloss", "*,specgloss,roughness"                       => "?opposite_answer"
  "Oak_Zed_reflgloss", "*,Zed,roughness"                         => "?opposite_answer"
  "Oak_Glossiness_Zed", "*,Zed,roughness"                        => "?opposite_answer"
  "Oak_G_1013, Oak_N_1013", "*,G,roughness"                      => "?opposite_answer"
  "Paint_Gloss, Paint_Gloss_AO, Paint_Gloss_NRM", "*,,roughness" => "?opposite_answer"
  "GL/Oak_normaldx", "*,normaldx,normal"                         => "?opposite_answer"
  "GL/Oak_Zed_DX", "*,Zed,normal"                                => "?several_properties"
  "Gloss_Paint_Zed", "*,Zed,roughness"                           => "gloss-paint roughness"
  "Oak_R", "*,R,glossiness"                                      => "oak glossiness"
}

test "an answer is refused wherever the path gives its opposite" {
  answer = each(Property.all)
  opposite = Property.all.first_where(other => are_opposites(answer, other)) else return
  written = each(Spelling.all).write("{opposite.label().replace("-", " ")} map")
  for stem in ["Oak_Zed_{written}", "Zed_Oak_{written}_2K", "{written}/Oak_Zed"] {
    expect outcome(stem, "*,Zed,{answer.label()}") == "?opposite_answer"
  }

  word = opposite.label().replace("-", "")
  expect outcome("Oak_{word}_AO", "*,{word} AO,{answer.label()}") == "?opposite_answer"
}

test "siblings ignore a refused answer" {
  expect outcome("Oak_S, Oak_N, Oak_G", "*,G,roughness") == "oak specular"
  expect outcome("Oak_R, Oak_N, Oak_G", "*,G,roughness") == "?ambiguous_letter"
  expect group_stems("Oak_AO.1001, Oak_Gloss.1002", "*,Gloss,roughness").sets[0].tiles.size == 2
}

test "a variant doesn't borrow into the slot of an image whose answer is refused" {
  stems = "Oak_Color_Wet, Oak_Normal_DX, Oak_{each("Normal", "Zed")}_Wet_DX"
  grouping = group_stems(stems, "*Wet*,Normal,normal-gl\n*,Zed,normal-gl")
  expect grouping.sets.map(set => (set.material.name, Int(set.images.size)))
    == [("oak", 1), ("oak-wet", 1)]
}

test "answers don't turn a sibling into its opposite" {
  stems = "Glossiness_Oak_R, Glossiness_Oak_N, Glossiness_Oak_X"
  expect outcome(stems, "") == "oak-r glossiness"
  expect outcome(stems, "*,X,color") == "?opposite_answer"
}
