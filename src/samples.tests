// What the tests that invent a pack have in common.
import ./packs
import ./sets
import ./sizes { Dimensions }

pub table Stuff | written: Str     | uniform: Str {
  oak           | "Oak"            | "oak"
  metal         | "RoughMetal"     | "rough-metal"
  paint         | "Gloss_Paint_02" | "gloss-paint-02"
  arm           | "robot arm"      | "robot-arm"
}

// Returns where each image lands, as its material and its property.
pub fn landings(paths: [Text]) -> Map<Text, Text> {
  dimensions = Map.of(paths, path => (path, Dimensions { width: 2048, height: 2048 }))
  grouping = sets.group(packs.read_all(paths, dimensions, ""), [])
  var landed = Map.of(grouping.doubts.keys(), path => (path, "?{grouping.doubts[path].name}"))
  for set in grouping.sets {
    for slot, source in set.images {
      landed[source.path] = "{set.material.name} {slot.property.label()}"
    }
  }

  landed
}

pub type Spelling = underscores | spaces | camel | lower | upper

// Takes words with spaces between them.
pub fn Spelling.write(self, text: Str) -> Text {
  match self {
    :underscores => text.replace(" ", "_")
    :spaces => text.lower_ascii().replace(" ", " - ")
    :camel => text.replace(" ", "")
    :lower => text.replace(" ", "").lower_ascii()
    :upper => text.replace(" ", "").upper_ascii()
  }
}

pub table Ending | written: Str {
  bare           | ""
  label          | "_2K"
  pixels         | "_2048"
  tile           | ".1001"
  both           | "_2048_1001"
  grid           | "_u1_v1"
}
