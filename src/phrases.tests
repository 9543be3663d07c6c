import ./packs
import ./samples { Ending, Spelling, Stuff, landing, landings, pack_path, square }

// The five phrases, with each way to write their two words.
table Sheen            | firsts: Str               | seconds: Str       | uniform: Str {
  reflection_color     | "Reflection Reflect Refl" | "Color Colour Col" | "specular"
  specular_color       | "Specular Spec"           | "Color Colour Col" | "specular"
  reflection_roughness | "Reflection Reflect Refl" | "Roughness Rough"  | "roughness"
  specular_roughness   | "Specular Spec"           | "Roughness Rough"  | "roughness"
  reflection_gloss     | "Reflection Reflect Refl" | "Glossiness Gloss" | "glossiness"
}

data Wording { first: Text, second: Text, uniform: Text }

fn wordings() -> List<Wording> {
  var all = List<Wording>()
  for sheen in Sheen.all {
    for first in sheen.firsts.words() {
      all += sheen.seconds.words().map(second => Wording { first, second, uniform: sheen.uniform })
    }
  }

  all
}

fn Wording.write(self, spelling: Spelling) -> Text { spelling.write("{@first} {@second}") }

test "each wording of a phrase is a property of the shorter name, if that has the normal map" {
  wording = each(wordings())
  phrase = wording.write(each(Spelling.all))
  for stuff in Stuff.all {
    for ending in Ending.all {
      maps: List<Text> = [phrase, "Diffuse", "Normal"]
      paths = maps.map(map => pack_path("{stuff.written}_{map}{ending.written}"))
      expect landings(paths)[paths[0]] == "{stuff.uniform} {wording.uniform}"
    }
  }
}

test "a phrase's first word stays in the name if that has a normal map, or the shorter has none" {
  Wording { first, second, uniform } = each(wordings())
  others = each("Oak_{first}_Normal Oak_Normal", "Oak_{first}_Normal", "Oak_{first}_AO Elm_Normal")
  property = if uniform == "specular" { "color" } else { uniform }

  // These two are properties in their own right, so they tie with the longer name's.
  is_tie = first == "Specular" and (second == "Color" or second == "Roughness")
  has_shorter = others.contains("Oak_Normal")
  expect landing("Oak_{first}_{second}", others)
    == if is_tie and has_shorter {
      "?several_properties"
    } else {
      "oak-{first.lower_ascii()} {property}"
    }
}

test "Spec Gloss is a packed image beside any phrase" {
  spelling = each(Spelling.all)
  maps: List<Text> = [spelling.write("Spec Gloss"), each(wordings()).write(spelling), "Normal"]
  paths = maps.map(map => pack_path("Oak_{map}"))
  expect landings(paths)[paths[0]] == "oak specular-glossiness"
}

test "no wording of a finish is filed as its opposite, or at all if it's inverted" {
  wording = each(wordings().filter(wording => wording.uniform != "specular"))
  phrase = wording.write(each(Spelling.all))
  opposite = if wording.uniform == "roughness" { "glossiness" } else { "roughness" }
  for layout in [
    "<opposite>/Oak_<map>",
    "<opposite>/<map>_Oak",
    "<opposite>/<map>/Oak",
    "<opposite>/<map> Maps/Oak",
    "Oak_<opposite>_<map>",
    "<opposite>_Oak_<map>",
  ] {
    stem = layout.replace("<opposite>", opposite).replace("<map>", phrase)
    expect not landing(stem).ends_with(" {opposite}")
    expect not landing(stem, "Oak_Normal").ends_with(" {opposite}")
  }

  expect landing("{wording.uniform}/Oak_inv{phrase}", "Oak_Normal").starts_with("?")
}

test "any wording of Reflection Color makes an ID map with ID" {
  wording = each(wordings().filter(wording => wording.uniform == "specular"))
  expect landing("Oak_{wording.write(each(Spelling.all))}_ID", "Oak_Normal") == "?no_property"
}

test "an unusual resolution that a sibling confirms holds for each wording of a phrase" {
  path = "Pack/Oak_{each(wordings()).write(each(Spelling.all))}_5K.png"
  dimensions = Map.of_pairs([(path, square(2048)), ("Pack/Oak_Normal_5K.png", square(5120))])

  expect packs.read_all(dimensions.keys(), dimensions, "").doubts.get(path) == :wrong_size
}
