// An unusual resolution, such as 5K, counts once the list confirms it for one of a material's
// images.
import ./doubts { Doubt }
import ./packs
import ./samples { group_files, group_listed, new_names, square }

test "a resolution that one image's size confirms holds for the material's other images" {
  paths: List<Text> = [
    "P/a_Color_5K.u1_v1.png", "P/a_AO_5K.u2_v1.png", "P/a_AO_5K.u3_v1.png", "P/a_AO_5K.png",
    "P/b_AO_5K.u1_v1.png", "Q_5K/a_Color.1001.png", "Q_5K/a_AO.1002.png",
  ]
  large = square(5120)
  small = square(2048)
  dimensions = Map.of_pairs([(paths[0], large), (paths[1], small), (paths[5], large)])
  all = parse_all(paths, dimensions, "")
  expect all.map(name => words.hyphenate(name.pack + name.stem)).join(" ")
    == "p-a-color p-a-ao p-a-ao p-a-ao p-b-ao-5k q-a-color-1001 q-a-ao-1002"
  expect all[1].labels.has(:size(false)) and all[1].size == small and all[2].size is none
}

test "an answered image and its siblings share an unusual resolution" {
  paths: List<Text> = ["A/Oak_Zed_5K.png", "A/Oak_Normal_5K.png"]
  small = each(paths)
  dimensions = Map.of(
    paths,
    path => (path, Dimensions { width: if path == small { 64 } else { 5120 }, height: 64 }),
  )
  answers = Map.of_pairs([(paths[0], Answer { property: :color, spelling: "zed" })])
  expect packs.read_all(paths, dimensions, "", answers).doubts
    == Map.of_pairs([(small, Doubt.wrong_size)])
}

test "folders for two sizes of floor tile are two materials" {
  expect new_names(group_files("Slate_300x600/Color.png Slate_600x600/Normal.png"))
    == ["slate-300x600_color_2k.png", "slate-600x600_normal_2k.png"]
}

// NOTES.md's unusual resolutions, and the dimensions with which the list would agree.
table Measure | written: Str | width: Int | height: Int {
  thousands   | "5k"         | 5120       | 5120
  small       | "30x60"      | 30         | 60
  oblong      | "300x600"    | 300        | 600
  square      | "600x600"    | 600        | 600
  half_usual  | "512x768"    | 512        | 768
  few_pixels  | "16px"       | 16         | 16
  many_pixels | "3000px"     | 3000       | 3000
}

test "an unusual measure in a folder's name is only dropped if the list agrees with it" {
  measure = each(Measure.all)
  is_agreed = each(false, true)
  (outer, label) = (each("", "Pack/"), each("", "_2K"))
  color = "{outer}Slate_{measure.written}/Color.png"
  normal = "{outer}Slate_{measure.written}/Normal{label}.png"
  usual = square(2048)
  agreed = Dimensions { width: measure.width, height: measure.height }
  dimensions = Map.of_pairs([(color, if is_agreed { agreed } else { usual }), (normal, usual)])

  grouping = group_listed([color, normal], dimensions)
  expect grouping.sets.map(set => (set.material.name, set.images.size))
    == [(if is_agreed { "slate" } else { "slate-{measure.written}" }, 2)]
}

test "a usual resolution in a folder's name is dropped, whatever the list says" {
  expect new_names(group_files("Slate_{each("4K", "512px", "4096x1024")}/Color.png"))
    == ["slate_color_2k.png"]
}
