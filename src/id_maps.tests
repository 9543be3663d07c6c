// A name that ends in Color ID gives no property, and says nothing about its siblings.
import server/scenarios
import ./runs { Setup }
import ./samples { ColorSpace, Ending, Kind, Spelling, Stuff, landing, landings, tiles_of }

table IdMap  | written: Str {
  color      | "Color ID"
  colour     | "Colour Id"
  base_color | "Base Color ID"
  reflection | "Reflection Color ID"
  map        | "Color ID Map"
}

test "an ID map stays unfiled, and changes nothing for the rest of its pack" (
  images: Set<(Stuff, Kind)>,
  id_maps: List<(Stuff, IdMap, Spelling, ColorSpace, Ending)>,
  abbreviates: Bool,
  ending: Ending,
) {
  var paths: List<Text> = ["Pack/Oak_D{ending.written}.png", "Pack/Oak_N{ending.written}.png"]
  for (stuff, kind) in images {
    property = if abbreviates { kind.short } else { kind.long }
    paths.push("Pack/{stuff.written}_{property}{ending.written}.png")
  }

  var expected = landings(paths)
  for (stuff, id_map, spelling, space, id_ending) in id_maps {
    stem = "{stuff.written}_{spelling.write(id_map.written)}_{space.written}{id_ending.written}"
    expected["Pack/{stem}.png"] = "?no_property"
  }

  expect landings(expected.keys()) == expected
}

test "a name has to end in Color ID, apart from its resolution and its tile" {
  id_map =
    each("a_ColorID_4K", "a_ColorID_4096", "a_Color_2048_ID", "a_ColorID_1013", "Color/a_ColorID")
  expect landing("{id_map}", "a_Normal") == "?no_property"
  expect landing("a_Color_ID_2", "a_Normal") == "a-id-2 color"
  expect landing("a_Color_Orchid", "a_Normal") == "a-orchid color"
  expect landing("Color_ID_Card_Albedo", "Color_ID_Card_Normal") == "color-id-card color"
  expect tiles_of("a_Color.1001.png a_ColorID_4K.1002.png") == "a@1001"
}

test "an ID map isn't a color variant where the seller abbreviates" {
  expect landing("Oak_COL_ID", "Oak_COL Oak_NRM Oak_GLOSS") == "?no_property"
}

const color_words = "Color,Col,Clr,Base Col,Albedo,Alb,Diffuse,Diff,Dif,Diffuse Color"

test "any word for color makes an ID map with ID, and a variant with VAR2" {
  color = each(color_words.split(',').list())
  written = each(Spelling.all).write("{color} {each("ID", "ID Map")}")
  id_map = "Pack/Oak_{written}{each(Ending.all).written}.png"
  variant = "Pack/Oak_{color}_VAR2.png"
  others: List<Text> = [variant, "Pack/Oak_{color}.png", "Pack/Oak_NRM.png"]
  var expected = landings(others)
  expect expected[variant] == "oak-var2 color"
  expected[id_map] = "?no_property"
  expect landings(others + [id_map]) == expected
}

test "any wording of Reflection Color makes an ID map with ID" {
  first = each("Reflection", "Reflect", "Refl", "Specular", "Spec")
  phrase = each(Spelling.all).write("{first} {each("Color", "Colour", "Col")}")
  expect landing("Oak_{phrase}_ID", "Oak_Normal") == "?no_property"
}

test "an ID map isn't a color variant" with scenarios {
  setup = Setup {
    images: [
      "Cars/Coupe_BaseColor.png", "Cars/Coupe_Normal.png", "Cars/Coupe_Roughness.png",
      "Cars/Van_BaseColor.png", "Cars/Van_Normal.png", "Cars/Van_Roughness.png",
      "Cars/Coupe_ColorID.png", "Cars/Van_Color_ID.png",
    ],
  }

  setup.expect_preview(1, """
    cars/coupe/  complete
      coupe_color_2k.png      <- Cars/Coupe_BaseColor.png
      coupe_normal_2k.png     <- Cars/Coupe_Normal.png
      coupe_roughness_2k.png  <- Cars/Coupe_Roughness.png

    cars/van/  complete
      van_color_2k.png      <- Cars/Van_BaseColor.png
      van_normal_2k.png     <- Cars/Van_Normal.png
      van_roughness_2k.png  <- Cars/Van_Roughness.png

    Unfiled
      Cars/Coupe_ColorID.png: its name gives no known property
      Cars/Van_Color_ID.png: its name gives no known property

    Materials: 2 complete, 0 incomplete.
    Images: 6 to copy, 0 already filed, 2 unfiled.
    This is a preview. Add --copy to file them.

    """)
}
