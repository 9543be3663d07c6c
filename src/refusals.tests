// An answer is refused if it would file an image as the opposite of what its name says.
import server/scenarios
import ./answer_samples { DrawnImage, DrawnRow, read_generated }
import ./runs { Setup }
import ./samples { Spelling, group_files, landing }
import ./sets

test landing {
  "Oak_coatgloss", "", "*,Coat Gloss,roughness"                   => "?opposite_answer"
  "Oak_Coat_Gloss", "", "*,coatgloss,roughness"                   => "?opposite_answer"
  "Oak_specgloss", "", "*,specgloss,roughness"                    => "?opposite_answer"
  "Oak_Zed_reflgloss", "", "*,Zed,roughness"                      => "?opposite_answer"
  "Oak_Glossiness_Zed", "", "*,Zed,roughness"                     => "?opposite_answer"
  "Oak_G_1013", "Oak_N_1013", "*,G,roughness"                     => "?opposite_answer"
  "Paint_Gloss", "Paint_Gloss_AO Paint_Gloss_NRM", "*,,roughness" => "?opposite_answer"
  "GL/Oak_normaldx", "", "*,normaldx,normal"                      => "?opposite_answer"
  "GL/Oak_Zed_DX", "", "*,Zed,normal"                             => "?several_properties"
  "Gloss_Paint_Zed", "", "*,Zed,roughness"                        => "gloss-paint roughness"
  "Oak_R", "", "*,R,glossiness"                                   => "oak glossiness"
}

test "an answer is refused wherever the path gives its opposite" {
  answer = each(Property.all)
  opposite = Property.all.first_where(other => are_opposites(answer, other)) else return
  written = each(Spelling.all).write("{opposite.label().replace("-", " ")} map")
  for stem in ["Oak_Zed_{written}", "Zed_Oak_{written}_2K", "{written}/Oak_Zed"] {
    expect landing(stem, rows: "*,Zed,{answer.label()}") == "?opposite_answer"
  }

  word = opposite.label().replace("-", "")
  expect landing("Oak_{word}_AO", rows: "*,{word} AO,{answer.label()}") == "?opposite_answer"
}

test "siblings ignore a refused answer" {
  expect landing("Oak_S", "Oak_N Oak_G", "*,G,roughness") == "oak specular"
  expect landing("Oak_R", "Oak_N Oak_G", "*,G,roughness") == "?ambiguous_letter"
  expect group_files("Oak_AO.1001 Oak_Gloss.1002", "*,Gloss,roughness").sets[0].tiles.size == 2
}

test "a variant doesn't borrow into the slot of an image whose answer is refused" {
  stems = "Oak_Color_Wet Oak_Normal_DX Oak_{each("Normal", "Zed")}_Wet_DX"
  grouping = group_files(stems, "*Wet*,Normal,normal-gl\n*,Zed,normal-gl")
  expect grouping.sets.map(set => (set.material.name, Int(set.images.size)))
    == [("oak", 1), ("oak-wet", 1)]
}

test "answers don't turn a sibling into its opposite" {
  siblings = "Glossiness_Oak_N Glossiness_Oak_X"
  expect landing("Glossiness_Oak_R", siblings) == "oak-r glossiness"
  expect landing("Glossiness_Oak_R", siblings, "*,X,color") == "?several_properties"

  // One answer takes away what backed the everyday word, and the other backs the letter.
  everyday = "Color_Oak_R Gloss_Oak_N Gloss_Oak_X"
  expect landing("Gloss_Oak_R", everyday) == "oak-r glossiness"
  expect landing("Gloss_Oak_R", everyday, "*,Color Oak,color\n*,X,color") == "?opposite_answer"
}

test "no answers file an image as its opposite, or lose one" (
  images: List<DrawnImage>,
  lines: List<DrawnRow>,
) {
  plain = read_generated(images, [])
  readings = read_generated(images, lines)
  grouping = sets.group(readings, [], [])
  filed = Map.of_pairs(
    grouping.sets.flat_map(set => set.images.map((slot, source) => (source.path, slot.property)))
  )
  for path, property in plain.properties() {
    expect not (filed.get(path) is some(other) and are_opposites(property, other))
  }

  for path in plain.doubts.keys() + plain.properties().keys() {
    expect readings.skipped.has(path) != (filed.has(path) or grouping.doubts.has(path))
  }
}

test "no answer files an opposite or an inverted image" with scenarios {
  setup = Setup {
    images: [
      "Rocks/Rock_D.png", "Rocks/Rock_G.png", "Rocks/Rock_N.png", "Woods/Oak_Color.png",
      "Woods/Oak_Gloss.png", "Woods/Oak_Height_Inverted.png", "Woods/Oak_Normal.png",
      "Woods/Oak_Normal_DX.png",
    ],
    answers: """
      *,Gloss,roughness
      *,Normal,normal-gl
      *,G,roughness
      *,Height_Inverted,bump
      """,
  }

  setup.expect_preview(1, """
    rocks/rock/  INCOMPLETE
      rock_color_2k.png   <- Rocks/Rock_D.png
      rock_normal_2k.png  <- Rocks/Rock_N.png
      missing at 2k: roughness (or glossiness)

    woods/oak/  INCOMPLETE
      oak_color_2k.png      <- Woods/Oak_Color.png
      oak_normal-gl_2k.png  <- Woods/Oak_Normal.png
      missing at 2k: roughness (or glossiness)

    Unfiled
      Rocks/Rock_G.png: its answer is the opposite of what its name says
      Woods/Oak_Gloss.png: its answer is the opposite of what its name says
      Woods/Oak_Height_Inverted.png: its name says that it's inverted, so it may mean the opposite
      Woods/Oak_Normal_DX.png: its answer is the opposite of what its name says

    Materials: 0 complete, 2 incomplete.
    Images: 4 to copy, 0 already filed, 4 unfiled.
    This is a preview. Add --copy to file them.

    """)
}
