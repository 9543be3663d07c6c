import server/scenarios
import ./runs { Setup }
import ./samples { read_properties }

test "siblings tell a property from a material's name" {
  expect read_properties("Rough_Metal_COL Rough_Metal_GLOSS Rough_Metal_Metal")
    == "color glossiness metalness"
  expect read_properties("Rusty_Metal_Roughness Rusty_Metal_Color") == "roughness color"
  expect read_properties("Robot_Arm_Color Robot_Arm_ARM") == "color orm"
  expect read_properties("RustyMetal_COL_VAR1 RustyMetal_NRM") == "color normal"
}

test "the property may come first, or from a folder" {
  expect read_properties("albedo_metal_plate rough_metal_plate") == "color roughness"
  expect read_properties("Color/oak Roughness/oak Normals/oak_nrm") == "color roughness normal"
}

test "a word that may be part of the name isn't guessed at" {
  expect read_properties("Rough_Plaster Smooth_Plaster Oak")
    == "?unbacked_word ?unbacked_word ?no_property"
  expect read_properties("Oak_Metal_Roughness") == "?several_properties"
  expect read_properties("Metal_Plate_Color Oak_BaseColor") == "color color"
}

test "two words that are backed equally well leave the image unfiled" {
  expect read_properties("Height_Oak_Color") == "?several_properties"
  expect read_properties("Height_Oak_Color Height_Oak_Rough Metal_Oak_Color").words().first()
    == "?several_properties"
}

test "a preview isn't a map" {
  expect read_properties("Paint_Gloss Paint_Gloss_Color Paint_Gloss_Normal Paint_Color")
    == "?preview color normal color"
  expect read_properties("Oak_Color_Preview Thumbs/Oak_Color") == "?preview ?preview"
}

test "a packed image isn't filed as one of its channels" {
  expect read_properties("a_BaseColor a_MetallicSmoothness a_OcclusionRoughnessMetallic")
    == "color metallic-smoothness orm"
}

test "a normal map keeps its convention" {
  expect read_properties("a_NormalDX a_nor_gl DirectX/a_normal a_normal a_normalgl_dx")
    == "normal-dx normal-gl normal-dx normal ?several_properties"
}

test "an unknown map isn't filed under a word of its material's name" {
  expect read_properties("Body_MTL_BaseColor Body_MTL_Normal Body_MTL_Thickness")
    == "color normal ?no_property"
}

test "whatever its material is called, a map of an unknown kind stays unfiled" {
  word = each("Oak", "MTL", "Color", "Transmission", "Roughness", "Gloss", "Height", "Metal")
  material = each("{word}_Case", "Gear_{word}", "Gear_{word}_Case_02")
  layout = each("<material>_<map>", "<material>_<map>_2K.1001", "<map>_<material>")
    .replace("<material>", material)
  for unknown in ["Fuzz", "ID", "Flow_Direction"] {
    stems = [unknown, "Cavity", "Normal"].map(property => layout.replace("<map>", property))
    answers = read_properties(stems.join(" ")).words().list()
    expect answers[0].starts_with("?")
    expect answers[1..].join(" ") == read_properties(stems[1..].join(" "))
  }
}

test "a lone map is still filed beside a material with part of its name" {
  expect read_properties("Oak_Color Oak_Normal Oak_Bark_Color Oak_AO_Wet")
    == "color normal color ao"
  expect read_properties("Color_Oak Normal_Oak Color_Red_Oak") == "color normal color"
}

test "each kind of doubt about a property has its own reason in the report" with scenarios {
  setup = Setup {
    images: [
      "W/Dial_Glossiness_Rough.png", "W/Dial_Glossiness_N.png", "W/Rough_Plaster.png",
      "W/Body_MTL_Color.png", "W/Body_MTL_Normal.png", "W/Body_MTL_Gloss.png",
      "W/Body_MTL_Thickness.png", "W/Roughness/oak_invroughness.png", "W/Roughness/inventory.png",
    ],
  }

  setup.expect_preview(1, """
    w/body-mtl/  complete
      body-mtl_color_2k.png       <- W/Body_MTL_Color.png
      body-mtl_glossiness_2k.png  <- W/Body_MTL_Gloss.png
      body-mtl_normal_2k.png      <- W/Body_MTL_Normal.png

    w/inventory/  INCOMPLETE
      inventory_roughness_2k.png  <- W/Roughness/inventory.png
      missing at 2k: color, normal (or bump or height)

    Unfiled
      W/Body_MTL_Thickness.png: its name gives no known property
      W/Dial_Glossiness_N.png: its name could mean more than one property
      W/Dial_Glossiness_Rough.png: its name could mean more than one property
      W/Rough_Plaster.png: no sibling shows whether a word is its property or part of its name
      W/Roughness/oak_invroughness.png: its name says that it's inverted, so it may mean the opposite

    Materials: 1 complete, 1 incomplete.
    Images: 4 to copy, 0 already filed, 5 unfiled.
    This is a preview. Add --copy to file them.

    """)
}
