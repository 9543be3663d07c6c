// Answers that give a property. refusals.tests and skips.tests have the other rules on answers.
import server/scenarios
import ./runs { Setup }
import ./samples { landing, outcomes }
import ./vocabulary

test "an image takes the first row that applies, and the last run of its words" {
  expect landing("Oak_Zed", rows: "B/*,Zed,ao\n*,Elm,ao\n*,Zed,mask\n*,Zed,ao") == "oak mask"
  expect landing("Zed_Oak_Zed", rows: "*,Zed,mask") == "zed-oak mask"
  expect landing("Oak_Gloss", rows: "*,Gloss,roughness\n*,Gloss,glossiness") == "?opposite_answer"
}

test "a property with no words is only for a name that gives none" {
  expect landing("Oak", each("", "Oak_AO Oak_Normal"), "*,,color") == "oak color"
  expect landing("Oak_S", "Oak_N", "*,,color") == landing("Oak_S", "Oak_N")
  file = each("Oak_AO", "Oak_Metal", "Oak_AO_1013", "Oak_Metal_Roughness")
  expect landing(file, rows: "*,,color") == landing(file)
}

// The answer is for the first of the stems.
fn outcomes_with(stems: Str, answer: Answer?) -> List<Text> {
  paths: List<Text> = stems.words().map(stem => "A/{stem}.png")
  var answers = Map<Text, Answer>()
  if answer is some(given) { answers[paths[0]] = given }
  outcomes(paths, "", answers)
}

// An everyday word, such as bump, needs Map after it to be a property by itself.
fn spelled_out(property: Property) -> Text {
  word = property.label().replace("-", "")
  if vocabulary.meaning_of(word)?.is_technical == true { word } else { "{word}map" }
}

// In each of these, the first image is the one with an answer.
const answered_packs: List<Text> = [
  "Oak_<map>",
  "<map>_Oak Rough_Oak",
  "Oak_<map>_Wet Oak_Gloss Oak",
  "Rough_Metal_<map> Rough_Metal_Metal Rough_Metal_Gloss",
  "Oak_<map> Oak_N Oak_D Oak_S Oak_R",
  "Oak_<map> Oak_Refl_Color",
  "Oak_<map>_Non-Color",
  "Oak_<map>_Inverted",
  "Oak_<map>_1023 Oak_AO_1024",
  "Oak_<map>_1013",
  "Oak_<map>_4K",
  "Oak_<map>_u1_v1",
  "Previews/Oak_<map>",
  "Zed9_Oak_<map>",
  "Sky_W_<map> Sky_N_AO Sky_S_AO",
]

test "an image and its siblings are read as if its answered words spelled the property" {
  property = each(Property.all)
  for pack in answered_packs {
    expect outcomes_with(pack.replace("<map>", "Zed_9"), Answer { property, spelling: "zed9" })
      == outcomes_with(pack.replace("<map>", spelled_out(property)), none)
  }
}

test "an answer with no words is read as a folder would be" {
  property = each(Property.all)
  for pack in [
    "Oak Oak_AO Oak_NRM", "Oak Oak_D Oak_N", "Oak_2K.1001", "2K", "Oak_4K", "Oak_Flipped",
    "Oak_Preview",
  ] {
    expect outcomes_with(pack, Answer { property, spelling: none })
      == outcomes_with("{spelled_out(property)}/{pack}", none)
  }
}

fn answered(stems: Str, spelling: Text?, property: Property) -> Text {
  outcomes_with(stems, Answer { property, spelling })[0].trim_prefix("a/").trim_suffix(" untiled")
}

test answered {
  "Rough_Metal_Zed Rough_Metal_Metal", "zed", :metalness => "rough-metal metalness"
  "Roughness/Oak_Zed", "zed", :color                     => "oak color"
  "Oak_Height", "height", :bump                          => "oak bump"
  "Oak_COL_METALNESS Oak_COL_AO", "col", :color          => "oak-metalness color"
  "Oak_Zed_Map", "zed", :bump                            => "oak bump"
  "Oak_Base_Zed", "zed", :color                          => "oak color"
  "Moon_Base_Zed Moon_Base_AO", "zed", :color            => "moon-base color"
  "Oak_Refl_Zed Oak_NRM", "zed", :glossiness             => "oak glossiness"
  "Oak_Refl_Zed Oak_NRM", "zed", :color                  => "oak-refl color"
  "Oak_Zed_DX", "zed", :normal                           => "oak normal-dx"
  "Oak_Color_ID", "colorid", :mask                       => "oak mask"
  "Oak_Preview", "preview", :color                       => "?preview"
  "Oak_Zed_Inverted", "zedinverted", :height             => "?inverted"
}

test "an ID map with an answer still shows its siblings no color" {
  expect outcomes_with("Oak_Color_ID Oak_D Oak_N", Answer { property: :mask, spelling: none })[..2]
    == ["a/oak-color-id mask untiled", "a/oak color untiled"]
}

test "words settle a property in the images that a row names" with scenarios {
  setup = Setup {
    images: [
      "Other/Keg_BaseMap.png", "Other/Keg_Normal.png", "Other/Keg_Roughness.png",
      "Props/Barrel_Normal_2K.png", "Props/Barrel_Roughness_2K.png", "Props/Barrel_base_map_2K.png",
      "Props/textures/Crate_AlbedoTransparency.1001.png",
      "Props/textures/Crate_AlbedoTransparency.1002.png",
      "Props/textures/Crate_MetallicSmoothness.1001.png",
      "Props/textures/Crate_MetallicSmoothness.1002.png", "Props/textures/Crate_Normal.1001.png",
      "Props/textures/Crate_Normal.1002.png",
    ],
    answers: """
      images,words,meaning
      Props/*,BaseMap,color
      Props/*,Albedo Transparency,color
      """,
  }

  setup.expect_preview(1, """
    other/keg/  INCOMPLETE
      keg_normal_2k.png     <- Other/Keg_Normal.png
      keg_roughness_2k.png  <- Other/Keg_Roughness.png
      missing at 2k: color

    props/barrel/  complete
      barrel_color_2k.png      <- Props/Barrel_base_map_2K.png
      barrel_normal_2k.png     <- Props/Barrel_Normal_2K.png
      barrel_roughness_2k.png  <- Props/Barrel_Roughness_2K.png

    props/crate/  complete
      crate_color_2k.1001.png                <- Props/textures/Crate_AlbedoTransparency.1001.png
      crate_color_2k.1002.png                <- Props/textures/Crate_AlbedoTransparency.1002.png
      crate_metallic-smoothness_2k.1001.png  <- Props/textures/Crate_MetallicSmoothness.1001.png
      crate_metallic-smoothness_2k.1002.png  <- Props/textures/Crate_MetallicSmoothness.1002.png
      crate_normal_2k.1001.png               <- Props/textures/Crate_Normal.1001.png
      crate_normal_2k.1002.png               <- Props/textures/Crate_Normal.1002.png

    Unfiled
      Other/Keg_BaseMap.png: its name gives no known property

    Materials: 2 complete, 1 incomplete.
    Images: 11 to copy, 0 already filed, 1 unfiled.
    This is a preview. Add --copy to file them.

    """)
}

test "a row with no words settles names that give no property" with scenarios {
  setup = Setup {
    images: [
      "Walls/Previews/brick.png", "Walls/brick.png", "Walls/brick_4K.png", "Walls/brick_normal.png",
      "Walls/brick_roughness.png", "Walls/tower_2K.1001.png", "Walls/tower_2K.1002.png",
      "Walls/tower_normal_2K.1001.png", "Walls/tower_normal_2K.1002.png",
      "Walls/tower_roughness_2K.1001.png", "Walls/tower_roughness_2K.1002.png",
    ],
    answers: "Walls/*,,color",
  }

  setup.expect_preview(1, """
    walls/brick/  complete
      brick_color_2k.png      <- Walls/brick.png
      brick_normal_2k.png     <- Walls/brick_normal.png
      brick_roughness_2k.png  <- Walls/brick_roughness.png

    walls/tower/  complete
      tower_color_2k.1001.png      <- Walls/tower_2K.1001.png
      tower_color_2k.1002.png      <- Walls/tower_2K.1002.png
      tower_normal_2k.1001.png     <- Walls/tower_normal_2K.1001.png
      tower_normal_2k.1002.png     <- Walls/tower_normal_2K.1002.png
      tower_roughness_2k.1001.png  <- Walls/tower_roughness_2K.1001.png
      tower_roughness_2k.1002.png  <- Walls/tower_roughness_2K.1002.png

    Unfiled
      Walls/Previews/brick.png: it looks like a preview
      Walls/brick_4K.png: the resolution in its name disagrees with the list of dimensions

    Materials: 2 complete, 0 incomplete.
    Images: 9 to copy, 0 already filed, 2 unfiled.
    This is a preview. Add --copy to file them.

    """)
}

test "answers settle codes and letters, and inform their siblings" with scenarios {
  setup = Setup {
    images: [
      "Floors/concrete-019_b030.png", "Floors/concrete-019_d100.png",
      "Floors/concrete-019_g100.png", "Rocks/Rock_D.png", "Rocks/Rock_N.png", "Rocks/Rock_R.png",
      "Rocks/Rock_S.png",
    ],
    answers: """
      Rocks/*,R,specular
      *,d100,color
      *,b030,bump
      *,g100,glossiness
      """,
  }

  setup.expect_preview(0, """
    floors/concrete-019/  complete
      concrete-019_bump_2k.png        <- Floors/concrete-019_b030.png
      concrete-019_color_2k.png       <- Floors/concrete-019_d100.png
      concrete-019_glossiness_2k.png  <- Floors/concrete-019_g100.png

    rocks/rock/  complete
      rock_color_2k.png       <- Rocks/Rock_D.png
      rock_glossiness_2k.png  <- Rocks/Rock_S.png
      rock_normal_2k.png      <- Rocks/Rock_N.png
      rock_specular_2k.png    <- Rocks/Rock_R.png

    Materials: 2 complete, 0 incomplete.
    Images: 7 to copy, 0 already filed, 0 unfiled.
    This is a preview. Add --copy to file them.

    """)
}

test "an answered image is lent, and has rivals, like any other" with scenarios {
  setup = Setup {
    images: [
      "Woods/Elm_BaseMap.png", "Woods/Elm_Color.png", "Woods/Elm_Relief.png",
      "Woods/Elm_Roughness.png", "Woods/Oak_BaseMap.png", "Woods/Oak_BaseMap_Wet.png",
      "Woods/Oak_Relief.png", "Woods/Oak_Roughness.png", "Woods/Oak_Roughness_Wet_Inverted.png",
    ],
    answers: """
      *,Inverted,skip
      *,Relief,height
      *,BaseMap,color
      """,
  }

  setup.expect_preview(1, """
    woods/elm/  INCOMPLETE
      elm_height_2k.png     <- Woods/Elm_Relief.png
      elm_roughness_2k.png  <- Woods/Elm_Roughness.png
      missing at 2k: color

    woods/oak/  complete
      oak_color_2k.png      <- Woods/Oak_BaseMap.png
      oak_height_2k.png     <- Woods/Oak_Relief.png
      oak_roughness_2k.png  <- Woods/Oak_Roughness.png

    woods/oak-wet/  complete
      oak-wet_color_2k.png      <- Woods/Oak_BaseMap_Wet.png
      oak-wet_height_2k.png     <- Woods/Oak_Relief.png
      oak-wet_roughness_2k.png  <- Woods/Oak_Roughness.png

    Unfiled
      Woods/Elm_BaseMap.png: another image has the same property, tile and resolution
      Woods/Elm_Color.png: another image has the same property, tile and resolution

    Skipped
      Woods/Oak_Roughness_Wet_Inverted.png: line 1 of the answers

    Materials: 2 complete, 1 incomplete.
    Images: 8 to copy, 0 already filed, 2 unfiled, 1 skipped.
    This is a preview. Add --copy to file them.

    """)
}
