// An image whose name says that it's inverted stays unfiled, unless it's a color.
import server/scenarios
import ./doubts { Doubt }
import ./packs
import ./properties
import ./runs { Setup }
import ./samples { Spelling, landing, list_of, materials_of }

test "an image that says it's inverted stays unfiled, unless it's a color" {
  word =
    each("Inv", "Invert", "Inverted", "Inverse", "Flip", "Flipped", "Reversed", "Negative", "Minus")
  for property in properties.Property.all {
    map = "{property.name.replace("_", "")}map"
    for stem in ["a_{map}_{word}", "a_{word}_{map}", "{word}/a_{map}"] {
      expect (landing(stem) == "?inverted") == (property != :color)
    }
  }
}

test "an image stays unfiled however its inverting word is joined to its property" {
  word = each("Inv", "Inverted", "Inverse", "Flipped", "Reversed", "One Minus")
  spelling = each(Spelling.all)
  for property in ["Roughness", "Glossiness", "Height", "Opacity", "Normal"] {
    for pattern in ["<inverted> <map>", "Oak <inverted> <map>", "<map> <inverted>"] {
      if word == "One Minus" and pattern == "<map> <inverted>" { continue }
      written = spelling.write(pattern.replace("<inverted>", word).replace("<map>", property))
      for stem in ["{property}/Oak_{written}", "{property}/{written}/Oak", "Oak_{written}"] {
        expect landing(stem).starts_with("?")
      }
    }
  }
}

test "a word that only contains an inverting one is an ordinary name" {
  word = each("inventory", "flipper", "terminus", "invar")
  expect landing("Roughness/{word}") == "{word} roughness"
}

// Returns the image's doubt, in a source of this name.
fn doubt_in(source_name: Str, stem: Str) -> Doubt? {
  paths: List<Text> = ["{stem}.png"]
  packs.read_all(paths, list_of(paths), source_name).doubts.values().first()
}

const plain_words: List<Text> = ["Inv", "Invert", "Inverted", "Inverse"]
const like_sellers: List<Text> = ["Flip", "Flipped", "Reversed", "Negative", "Minus"]

test "below a property's folder, an image is as inverted at the top of the source as in a pack" {
  word = each(plain_words + like_sellers)
  layout = each(
    "<map>/<inverted>/Oak",
    "<map>/Textures/2K/<inverted>/Oak",
    "2K/<map>/<inverted> Maps/Red/Oak",
    "<map>/1001/<inverted>/Oak",
    "<map>/<inverted><map>/Oak",
  )
  for property in ["Roughness", "Glossiness", "Normal", "Height", "Opacity", "Color"] {
    for spelling in Spelling.all {
      stem = spelling.write(layout.replace("<inverted>", word).replace("<map>", property))
      expect doubt_in("Cast", stem) == doubt_in("Downloads", "Cast/{stem}")
    }
  }
}

test "a pack's name makes its maps inverted, unless the word may be a seller's" {
  word = each(plain_words + like_sellers)
  written = each("<inverted>", "<inverted> Roughness", "Roughness <inverted>", "Acme_<inverted>_2K")
    .replace("<inverted>", word)
  expected: Doubt? = if plain_words.has(word) { :inverted } else { none }
  for pack in Spelling.all.map(spelling => spelling.write(written)) {
    expect doubt_in("", "{pack}/Oak_Roughness") == expected
    expect doubt_in("", "{pack}/Roughness/Oak") == expected
    expect doubt_in(pack, "Roughness/Oak") == expected
    expect doubt_in("", "{pack}/Oak_Color") is none
  }
}

expect doubt_in("", "Inventory/Oak_Roughness") is none

test "a seller's name doesn't make its images inverted" {
  expect materials_of("FlippedPixels/oak_roughness") == "flipped-pixels/oak"
  expect packs.read_all(["Inverted/oak_roughness.png"], Map(), "").doubts.values() == [:inverted]
}

test "a folder for inverted maps isn't an ordinary pack, but Flipped Normals is" with scenarios {
  setup = Setup {
    images: [
      "Color/Oak.png",
      "Normal/Oak.png",
      "Roughness/Inverse/Oak.png",
      "Normal/Flipped/Elm.png",
      "InvRoughness/Ash_Roughness.png",
      "Flipped Normals/Rock_Color.png",
      "Flipped Normals/Rock_Normal.png",
      "Flipped Normals/Rock_Roughness.png",
    ],
  }

  setup.expect_preview(1, """
    flipped-normals/rock/  complete
      rock_color_2k.png      <- Flipped Normals/Rock_Color.png
      rock_normal_2k.png     <- Flipped Normals/Rock_Normal.png
      rock_roughness_2k.png  <- Flipped Normals/Rock_Roughness.png

    in/oak/  INCOMPLETE
      oak_color_2k.png   <- Color/Oak.png
      oak_normal_2k.png  <- Normal/Oak.png
      missing at 2k: roughness (or glossiness)

    Unfiled
      InvRoughness/Ash_Roughness.png: its name says that it's inverted, so it may mean the opposite
      Normal/Flipped/Elm.png: its name says that it's inverted, so it may mean the opposite
      Roughness/Inverse/Oak.png: its name says that it's inverted, so it may mean the opposite

    Materials: 1 complete, 1 incomplete.
    Images: 5 to copy, 0 already filed, 3 unfiled.
    This is a preview. Add --copy to file them.

    """)
}
