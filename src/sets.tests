import ./samples {
  Ending, JumbleWord, Kind, Listed, Resolution, Spelling, Stuff, group_files, group_listed,
  jumble_words, landing, landings, new_names, square, tiles_of,
}
import ./sizes { Dimensions }

test "images for one slot all stay unfiled" {
  grouping = group_files("oak_albedo.png oak_diffuse.png oak_ao.png oak_ao.jpg oak_nrm.png")
  expect new_names(grouping) == ["oak_normal_2k.png"]
  expect grouping.doubts.values() == [:has_rival, :has_rival, :has_rival, :has_rival]
}

test "a preferred format settles a rivalry, but not within that format" {
  grouping =
    group_files("a_col.png a_diff.png a_col.jpg a_DISP.png a_DISP16.tif", preferred: ["tif", "png"])
  expect new_names(grouping) == ["a_height_2k.tif"]
  expect grouping.doubts["Pack/a_DISP.png"] == :not_preferred
  expect grouping.doubts["Pack/a_col.jpg"] == :has_rival
}

test "opposites aren't rivals" {
  expect new_names(group_files("a_gloss.png a_roughness.png a_normal_gl.png a_normal_dx.png"))
    == ["a_glossiness_2k.png", "a_roughness_2k.png", "a_normal-gl_2k.png", "a_normal-dx_2k.png"]
}

test "a name that no disk could hold stays unfiled" {
  expect group_files("{"a".repeat(245)}_ao.png").doubts.is_empty()
  expect group_files("{"a".repeat(246)}_ao.png").doubts.values() == [:name_too_long]
}

test "each color variant gets the shared images" {
  expect new_names(group_files("Oak_COL_VAR1.png Oak_COL_VAR2.png Oak_NRM.png")) == [
    "oak-var1_color_2k.png", "oak-var1_normal_2k.png",
    "oak-var2_color_2k.png", "oak-var2_normal_2k.png",
  ]
  expect new_names(group_files("a_color.png a_color_2.png a_normal.png"))
    == ["a_color_2k.png", "a_normal_2k.png", "a-2_color_2k.png", "a-2_normal_2k.png"]
}

test "a variant doesn't borrow what it has under another kind of name" {
  grouping = group_files("a_color.png a_normal.png a_color_2.png a_2_normal.png")
  expect grouping.doubts.is_empty() and new_names(grouping).size == 4
  files = "oak_Color_oak.png oak_DX_Roughness.png u1_v1_oak_Color.png Roughness_oak_oak.png"
  expect group_files(files).doubts.is_empty()
}

test "other variants borrow nothing" {
  expect new_names(group_files("a_ao.png a_color_1.png a_color_2.png a_normal_2.png"))
    == ["a_ao_2k.png", "a-1_color_2k.png", "a-2_color_2k.png", "a-2_normal_2k.png"]
  expect new_names(group_files("a_normal.png a_2_color.png"))
    == ["a_normal_2k.png", "a-2_color_2k.png"]
}

test "a variant with a map of its own gets nobody else's, whatever the list says" (
  resolution: Resolution,
  is_tiled: Bool,
  own_maps: Map<(Stuff, Kind), Listed>,
) {
  var dimensions = Map<Text, Dimensions>(), paths = List<Text>()
  for stuff in Stuff.all {
    var images: List<(Kind, Text, Listed)> = [(:color, "_Wet", :rightly)]
    for kind in Kind.all {
      images.push((kind, "", :rightly))
      if kind != :color and own_maps.get((stuff, kind)) is some(listed) {
        images.push((kind, "_Wet", listed))
      }
    }

    for (kind, variant, listed) in images {
      stem = "{stuff.written}_a{resolution.before}_{kind.long}{variant}{resolution.after}"
      path = "Pack/{stem}{if is_tiled { ".1001" } else { "" }}.png"
      paths.push(path)
      side = if listed is :rightly { resolution.side } else { resolution.side * 2 }
      if listed is not :not_at_all { dimensions[path] = square(side) }
    }
  }

  grouping = group_listed(paths, dimensions)
  for stuff in Stuff.all {
    wet_color =
      paths.first_where(path => path.contains(stuff.written) and path.contains("Color_Wet"))
    wet = grouping.sets.first_where(set => set.images.any((_, source) => source.path == wet_color))
      else panic("it's rightly listed")
    has_own = own_maps.keys().any(((owner, kind)) => owner == stuff and kind != :color)
    borrowed = wet.images.count((_, source) => not source.path.contains("_Wet"))
    expect borrowed == if has_own { 0 } else { Kind.all.size - 1 }
  }
}

table Sheen            | written: Str            | uniform: Str {
  reflection_color     | "Reflection Color"      | "specular"
  specular_color       | "Specular Color"        | "specular"
  reflection_roughness | "Reflection Roughness"  | "roughness"
  specular_roughness   | "Specular Roughness"    | "roughness"
  reflection_gloss     | "Reflection Glossiness" | "glossiness"
  specular_gloss       | "Specular Glossiness"   | "specular-glossiness"
}

test "a property of two words stays with its material, and a name with one of them is kept" (
  sheens: List<(Stuff, Sheen, Spelling)>,
  ending: Ending,
  has_reflections: Set<Stuff>,
) {
  var expected = Map<Text, Text>()
  for stuff in Stuff.all {
    for kind in [Kind.color, :normal] {
      expected["Pack/{stuff.written}_{kind.long}{ending.written}.png"] =
        "{stuff.uniform} {kind.uniform}"
    }
  }

  for (stuff, sheen, spelling) in sheens {
    landing = "{stuff.uniform} {sheen.uniform}"
    if has_reflections.has(stuff) or expected.values().has(landing) { continue }
    expected["Pack/{stuff.written}_{spelling.write(sheen.written)}{ending.written}.png"] = landing
  }

  for stuff in has_reflections {
    for property in ["Color", "Normal", "Roughness", "Glossiness"] {
      expected["Pack/{stuff.written}_Reflection_{property}{ending.written}.png"] =
        "{stuff.uniform}-reflection {property.lower_ascii()}"
    }
  }

  expect landings(expected.keys()) == expected
}

fn expect_no_swap(folder: Str, names: [(JumbleWord, Sheen, Spelling)], normals: [JumbleWord]) {
  var sheens = Map<Text, Sheen>()
  for (word, sheen, spelling) in names {
    sheens["Pack/{folder}{jumble_words[word]}_{spelling.write(sheen.written)}.png"] = sheen
  }

  normal_paths = Set.of(normals.map(word => "Pack/{jumble_words[word]}_Normal.png"))
  landed = landings(sheens.keys() + normal_paths.keys())
  for path, sheen in sheens {
    if sheen.written.ends_with("Glossiness") { expect not landed[path].ends_with(" roughness") }
    if sheen.written.ends_with("Roughness") { expect not landed[path].ends_with(" glossiness") }
  }
}

test "glossiness and roughness never swap, however many words spell them" (
  names: List<(JumbleWord, Sheen, Spelling)>,
  normals: List<JumbleWord>,
) {
  expect_no_swap(each("", "Roughness/", "Glossiness/"), names, normals)
}

// The generated test may not draw the one or two names that a swap needs, so this tries them all.
test "glossiness and roughness never swap in any two images of one material" {
  folder = each("", "Roughness/", "Glossiness/")
  word = JumbleWord(each(0..=15))
  spelling = each(Spelling.all)
  for at, first in Sheen.all {
    for second in Sheen.all[at..] {
      names = [(word, first, spelling), (word, second, spelling)]
      expect_no_swap(folder, names, [])
      expect_no_swap(folder, names, [word])
    }
  }
}

test "any kind of normal map shows which of two names is the material" {
  normal = each("_nor_gl", "_N", "_Normal_4K", "_Normal_Raw", "/Normal", "/Normals/2K")
  phrase = each("ReflectionColor", "Reflection_Colour_Map")
  expect landing("Oak_{phrase}", "Oak_Diffuse Oak{normal}") == "oak specular"

  others = "Oak_Reflection_Roughness Oak_Normal Oak_Reflection{normal}"
  expect landing("Oak_{phrase}", "{others}") == "oak-reflection color"
}

test "without a normal map of its own, the shorter name isn't known for a material" {
  other = each("Oak_2_Bump", "Oak_3_Normal", "Red/Oak_2_Normal", "Oak_2_Normal_Preview")
  expect landing("Oak_2_ReflectionColor", "Oak_2_ReflectionGlossiness {other}")
    == "oak-2-reflection color"
}

test landing {
  "ReflectionColor_Oak", "Normal_Oak"                                    => "oak specular"
  "Oak_ReflectionColor_1013", "Oak_Normal_1013 Oak_Color_1001"           => "oak specular"
  "Oak/ReflectionColor", "Oak/Normal"                                    => "oak specular"
  "Rough_Metal_Normal", "Rough_Metal_ReflectionColor"                    => "rough-metal normal"
  "Oak_Reflection_Color_AO", "Oak_Reflection_Color_Normal Oak_Normal"    => "oak-reflection-color ao"
  "Oak_Specular", "Oak_Specular_Color Oak_Specular_Roughness Oak_Normal" => "?has_rival"
  "Oak_R", "Oak_N Oak_D Oak_ReflectionGlossiness"                        => "?ambiguous_letter"
  "Oak_ReflectionGlossiness_Inverted", "Oak_Normal"                      => "?inverted"
}

table ColorSpace | written: Str {
  unstated       | ""
  aces           | "ACES ACEScg"
  raw            | "Utility Raw"
  texture        | "Utility sRGB Texture"
  linear         | "Utility Linear sRGB"
  non_color      | "Non Color"
  non_colour     | "Non Colour"
}

test "a color space after the property never changes where an image lands" (
  images: List<(Stuff, Kind, ColorSpace, Spelling)>,
  abbreviates: Bool,
  ending: Ending,
) {
  variant = each("", "_VAR2", "_B")
  var plain_paths = Map<Text, Text>()
  for (stuff, kind, space, spelling) in images {
    start = "Pack/{stuff.written}_{if abbreviates { kind.short } else { kind.long }}"
    end = "{if kind is :color { variant } else { "" }}{ending.written}.exr"
    if plain_paths.values().has("{start}{end}") { continue }
    plain_paths["{start}_{spelling.write(space.written)}{end}"] = "{start}{end}"
  }

  landed = landings(plain_paths.keys())
  expected = landings(plain_paths.values())
  for path, plain_path in plain_paths { expect landed[path] == expected[plain_path] }
}

test "a color space only counts whole, and after the property" {
  expect landing("Utility_Raw_Color_aCeS.AcEsCg") == "utility-raw color"
  expect landing("Metal_Utility_Raw_Color", "Metal_Albedo") == "metal-utility-raw color"
  expect landing("Color_Utility_Pole_Utility-Raw") == "utility-pole color"
  expect landing("a_Color_ACES") == "a-aces color"
  expect landing("a_Color_Utility_Linear") == "a-utility color"
  expect landing("a_Color_Utility_Rawhide") == "a-utility-rawhide color"
}

test "a color space doesn't hide an image from its siblings" {
  expect landing("a_Color_ACES-ACEScg", "a_Color_Utility-Raw") == "?has_rival"
  expect landing("a_D_ACES-ACEScg", "a_N_Utility-Raw") == "a color"
  expect landing("a_Color_ACES-ACEScg_1011", "a_Normal_Utility-Raw_1012") == "a color"
  expect landing("a_ReflectionColor_ACES-ACEScg", "a_Normal_Utility-Raw") == "a specular"
}

// A map of each kind that its words could disturb, and where it lands.
const spaced_maps: List<(Text, Text)> = [
  ("Oak_Color", "oak color"),
  ("Oak_Normal", "oak normal"),
  ("Oak_Metal", "oak metalness"),
  ("Oak_Refl", "oak specular"),
  ("Oak_Refl_Gloss", "oak glossiness"),
  ("Oak_Thickness", "?no_property"),
  ("Oak", "?no_property"),
  ("Elm_D", "elm color"),
  ("Elm_N", "elm normal"),
  ("Elm", "?no_property"),
  ("Normal_Fir", "fir normal"),
]

fn expect_no_effect(space: Str, ending: Ending) {
  expected =
    Map.of(spaced_maps, ((stem, landing)) => ("Pack/{stem}_{space}{ending.written}.png", landing))
  expect landings(expected.keys()) == expected
}

test "no word of a color space is a property, however it's separated" {
  written = each(ColorSpace.all[1..]).written.replace(" ", each("-", "_", " ", ".", " - ", ""))
  for ending in Ending.all { expect_no_effect(written, ending) }
}

test "no letter of a color space is a property, in any capitals" (
  capitals: [Bool; 20],
  ending: Ending,
) {
  written = each(ColorSpace.all[1..]).written.replace(" ", each("-", ""))
  var mixed = ""
  for at in 0..written.size {
    letter = written[at..at + 1]
    mixed.add(if capitals[at] { letter.upper_ascii() } else { letter.lower_ascii() })
  }

  expect_no_effect(mixed, ending)
}

test "the N and the R that odd capitals split off aren't letters for properties" {
  expect_no_effect(each("NoN-Color", "nOnCoLoR"), :bare)
}

test "Non-Color stays in the name unless it follows the property's word" {
  expect landing("Non_Color_Primer_Albedo") == "non-color-primer color"
  expect landing("Oak_Non-Color_Normal") == "oak-non-color normal"
  expect landing("Normal/Oak_Non-Color") == "oak-non-color normal"
  expect landing("Non_Color_Primer_Thickness") == "?no_property"
  expect landing("Cannon_Color") == "cannon color"
}

table IdMap  | written: Str {
  color      | "Color ID"
  colour     | "Colour Id"
  base_color | "Base Color ID"
  reflection | "Reflection Color ID"
  map        | "Color ID Map"
}

test "an ID map stays unfiled, and changes nothing for the rest of its pack" (
  images: Set<(Stuff, Kind)>,
  id_maps: List<(Stuff, IdMap, Spelling, ColorSpace, Ending)>,
  abbreviates: Bool,
  ending: Ending,
) {
  var paths: List<Text> = ["Pack/Oak_D{ending.written}.png", "Pack/Oak_N{ending.written}.png"]
  for (stuff, kind) in images {
    property = if abbreviates { kind.short } else { kind.long }
    paths.push("Pack/{stuff.written}_{property}{ending.written}.png")
  }

  var expected = landings(paths)
  for (stuff, id_map, spelling, space, id_ending) in id_maps {
    stem = "{stuff.written}_{spelling.write(id_map.written)}_{space.written}{id_ending.written}"
    expected["Pack/{stem}.png"] = "?no_property"
  }

  expect landings(expected.keys()) == expected
}

test "a name has to end in Color ID, apart from its resolution and its tile" {
  id_map =
    each("a_ColorID_4K", "a_ColorID_4096", "a_Color_2048_ID", "a_ColorID_1013", "Color/a_ColorID")
  expect landing("{id_map}", "a_Normal") == "?no_property"
  expect landing("a_Color_ID_2", "a_Normal") == "a-id-2 color"
  expect landing("a_Color_Orchid", "a_Normal") == "a-orchid color"
  expect landing("Color_ID_Card_Albedo", "Color_ID_Card_Normal") == "color-id-card color"
  expect tiles_of("a_Color.1001.png a_ColorID_4K.1002.png") == "a@1001"
}

test "an ID map isn't a color variant where the seller abbreviates" {
  expect landing("Oak_COL_ID", "Oak_COL Oak_NRM Oak_GLOSS") == "?no_property"
}

const color_words = "Color,Col,Clr,Base Col,Albedo,Alb,Diffuse,Diff,Dif,Diffuse Color"

test "any word for color makes an ID map with ID, and a variant with VAR2" {
  color = each(color_words.split(',').list())
  written = each(Spelling.all).write("{color} {each("ID", "ID Map")}")
  id_map = "Pack/Oak_{written}{each(Ending.all).written}.png"
  variant = "Pack/Oak_{color}_VAR2.png"
  others: List<Text> = [variant, "Pack/Oak_{color}.png", "Pack/Oak_NRM.png"]
  var expected = landings(others)
  expect expected[variant] == "oak-var2 color"
  expected[id_map] = "?no_property"
  expect landings(others + [id_map]) == expected
}
