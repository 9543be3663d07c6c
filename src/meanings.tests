// Returns each image's property, or the doubt about it, with spaces between them.
fn read_pack(stems: Str) -> Text {
  pack = stems.words().map(stem => names.parse("Pack/{stem}.png", none, ""))
  habits = Habits.learn(pack)
  pack.map(name => habits.describe(name).property.label() catch doubt { "?{doubt.name}" }).join(" ")
}

test "siblings tell a property from a material's name" {
  expect read_pack("Rough_Metal_COL Rough_Metal_GLOSS Rough_Metal_Metal")
    == "color glossiness metalness"
  expect read_pack("Rusty_Metal_Roughness Rusty_Metal_Color") == "roughness color"
  expect read_pack("Robot_Arm_Color Robot_Arm_ARM") == "color orm"
  expect read_pack("RustyMetal_COL_VAR1 RustyMetal_NRM") == "color normal"
}

test "the property may come first, or from a folder" {
  expect read_pack("albedo_metal_plate rough_metal_plate") == "color roughness"
  expect read_pack("Color/oak Roughness/oak Normals/oak_nrm") == "color roughness normal"
}

test "a word that may be part of the name isn't guessed at" {
  expect read_pack("Rough_Plaster Smooth_Plaster Oak")
    == "?unbacked_word ?unbacked_word ?no_property"
  expect read_pack("Oak_Metal_Roughness") == "?several_properties"
  expect read_pack("Metal_Plate_Color Oak_BaseColor") == "color color"
}

test "two words that are backed equally well leave the image unfiled" {
  expect read_pack("Height_Oak_Color") == "?several_properties"
  expect read_pack("Height_Oak_Color Height_Oak_Rough Metal_Oak_Color").words().first()
    == "?several_properties"
}

test "a preview isn't a map" {
  expect read_pack("Paint_Gloss Paint_Gloss_Color Paint_Gloss_Normal Paint_Color")
    == "?preview color normal color"
  expect read_pack("Oak_Color_Preview Thumbs/Oak_Color") == "?preview ?preview"
}

test "a packed image isn't filed as one of its channels" {
  expect read_pack("a_BaseColor a_MetallicSmoothness a_OcclusionRoughnessMetallic")
    == "color metallic-smoothness orm"
}

test "a normal map keeps its convention" {
  expect read_pack("a_NormalDX a_nor_gl DirectX/a_normal a_normal a_normalgl_dx")
    == "normal-dx normal-gl normal-dx normal ?several_properties"
}

test "an image that may be its own opposite stays unfiled" {
  expect read_pack("a_color a_roughness_inverted a_InvGloss") == "color ?inverted ?unbacked_word"
  expect read_pack("a_color a_roughness_gloss") == "color ?several_properties"
  expect read_pack("Roughness/a_gloss Roughness/a_glossiness")
    == "?several_properties ?several_properties"
}

test "letters are read by elimination" {
  expect read_pack("T_Rock_D T_Rock_N T_Rock_R T_Rock_M") == "color normal roughness metalness"
  expect read_pack("Rock_BC Rock_N Rock_D") == "color normal height"
  expect read_pack("Rock_N Rock_G Rock_S") == "normal glossiness specular"
  expect read_pack("Rock_N Rock_Spec Rock_S") == "normal specular glossiness"
}

test "a letter that the siblings don't settle stays unfiled" {
  expect read_pack("Rock_D Rock_N Rock_S") == "color normal ?ambiguous_letter"
  expect read_pack("Rock_A Rock_N Rock_D") == "?ambiguous_letter normal ?ambiguous_letter"
}

test "one material can settle a letter for the rest of its pack" {
  expect read_pack("Rock_N Rock_S Moss_N Moss_G Moss_S")
    == "normal specular normal glossiness specular"
  expect read_pack("Rock_N Rock_R Moss_N Moss_G Moss_R")
    == "normal roughness normal glossiness ?ambiguous_letter"
}

test "a series of letters isn't a material" {
  expect read_pack(each("Sky_N Sky_E Sky_W", "Leaf_C Leaf_D Leaf_E"))
    == "?no_property ?no_property ?no_property"
  expect read_pack("Bricks076C_Color Bricks076D_Color") == "color color"
}

table Tricky | word: Str {
  oak        | "Oak"
  rough      | "Rough"
  roughness  | "Roughness"
  gloss      | "Gloss"
  glossiness | "Glossiness"
  smooth     | "Smooth"
  normal     | "Normal"
  n          | "N"
  r          | "R"
  g          | "G"
  metal      | "Metal"
}

test "whatever its siblings, a name that ends in one of the pair isn't given the other" (
  stems: List<(Tricky, Tricky, Tricky)>,
) {
  answers = read_pack(stems.map(((a, b, c)) => "{a.word}_{b.word}_{c.word}").join(" "))
  for at, answer in answers.words().list() {
    if stems[at].2 is :rough | :roughness { expect answer != "glossiness" }
    if stems[at].2 is :gloss | :glossiness | :smooth { expect answer != "roughness" }
  }
}

test "a packed image that's spelled as one word isn't filed as the opposite of what it holds" {
  expect read_pack("Roughness_specularglossiness Color_Specular_Glossiness")
    == "?several_properties color"
  expect read_pack("Roughness_metalsmoothness Color_metalsmoothness") == "?several_properties color"
  expect read_pack("Glossiness/oak_metallicroughness") == "?several_properties"
}

test "an unknown map isn't filed under a word of its material's name" {
  expect read_pack("Body_MTL_BaseColor Body_MTL_Normal Body_MTL_Thickness")
    == "color normal ?no_property"
}

test "whatever its material is called, a map of an unknown kind stays unfiled" {
  word = each("Oak", "MTL", "Color", "Transmission", "Roughness", "Gloss", "Height", "Metal")
  material = each("{word}_Case", "Gear_{word}", "Gear_{word}_Case_02")
  layout = each("<material>_<map>", "<material>_<map>_2K.1001", "<map>_<material>")
    .replace("<material>", material)
  for unknown in ["Fuzz", "ID", "Flow_Direction"] {
    stems = [unknown, "Cavity", "Normal"].map(property => layout.replace("<map>", property))
    answers = read_pack(stems.join(" ")).words().list()
    expect answers[0].starts_with("?")
    expect answers[1..].join(" ") == read_pack(stems[1..].join(" "))
  }
}

test "a lone map is still filed beside a material with part of its name" {
  expect read_pack("Oak_Color Oak_Normal Oak_Bark_Color Oak_AO_Wet") == "color normal color ao"
  expect read_pack("Color_Oak Normal_Oak Color_Red_Oak") == "color normal color"
}
