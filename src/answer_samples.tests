// Generated names, and answers for them.
import ./packs { Readings }
import ./samples { pack_path, read_paths }

// There are few of these, so that names and rows often meet.
pub type Part =
  | zed
  | color
  | normal
  | gloss
  | glossiness
  | roughness
  | height
  | depth
  | refl
  | n
  | d
  | r
  | s
  | g

pub table Layout | written: Str {
  plain          | "Oak_<map>"
  variant        | "Oak_<map>_Wet"
  after_finish   | "Glossiness_Oak_<map>"
  in_folder      | "Height/Oak_<map>"
  convention     | "Oak_<map>_DX"
  first_tile     | "Oak_<map>_1001"
  later_tile     | "Oak_<map>_1013"
}

pub type Said = skip | color | normal | normal_gl | roughness | glossiness | specular | depth

pub data DrawnImage { layout: Layout, part: Part }
pub data DrawnRow { layout: Layout?, part: Part?, said: Said }

pub fn read_generated(images: [DrawnImage], lines: [DrawnRow]) -> Readings {
  stems = images.map(image => image.layout.written.replace("<map>", image.part.name)) + ["Oak"]
  rows = lines.map(line => {
    pattern = line.layout?.written.replace("<map>", "*") else "*"
    "Pack/{pattern}.png,{line.part?.name else ""},{line.said.name.replace("_", "-")}"
  })

  read_paths(Set.of(stems).map(pack_path), rows.join("\n"))
}
