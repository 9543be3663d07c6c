import server/scenarios { run_command, write_file }
import ./runs { Setup, file, library_files, oak, refusal }

test "reads rows, and counts the header and blank lines" {
  header = each("", "images,words,meaning", "\u{feff}Images, Words, Meaning\r")
  expect parse("{header}\nA/*,Base_Map, color\n\n \t\n\"*,*\",,skip") == [
    Row {
      line: 2,
      pattern: "A/*",
      words: words.split("Base_Map"),
      spelling: "basemap",
      meaning: :property(:color),
    },
    Row { line: 5, pattern: "*,*", words: [], spelling: none, meaning: :skip },
  ]
}

test "a meaning is spelled as in uniform names" {
  property = each(Property.all)
  expect parse("*,,{property.label()}")[0].meaning == :property(property)
}

fn problem_of(row: Str) -> RowProblem? {
  _ = parse("images,words,meaning\n\n{row}\n") catch BadRow(bad) {
    expect bad.line == 3
    return bad.problem
  }

  none
}

test problem_of {
  "*,color"              => :wrong_cell_count
  "*,,color,"            => :wrong_cell_count
  ",Base,color"          => :no_pattern
  ",,"                   => :no_pattern
  "*,Base,"              => :unknown_meaning
  "*,Base,albedo"        => :unknown_meaning
  "*,Base,Color"         => :unknown_meaning
  "*,Base,normal_gl"     => :unknown_meaning
  "images,words,meaning" => :unknown_meaning
  "*,Base_2K,color"      => :label_in_words
  "*,NormalDX,skip"      => :label_in_words
  "*,u1_v1,skip"         => :label_in_words
  "*,Base.png,color"     => :label_in_words
  "*,Base.1001,color"    => :tile_in_words
  "*,Base1999,skip"      => :tile_in_words
  "*,1000 2000,skip"     => none
  "*,,rename"            => :no_new_name
  "*, -/. ,rename"       => :no_new_name
  "*,♥\u{fe0f},rename"   => :no_new_name
  ",Oak,rename"          => :no_pattern
  "*,Oak 2K,rename"      => :label_in_words
  "*,Oak 1001,rename"    => :tile_in_words
}

test "bad answers are refused before anything is written" with scenarios {
  Setup { images: oak }.play(() => {
    command = "{file} --answers answers.csv"
    expect run_command(command) == refusal(`"answers.csv": no such file or folder`)
    write_file("answers.csv", "*,AO,skip\n\n,,color\n")
    expect run_command(command)
      == refusal("the answers, line 3: expected a pattern for the images, such as *")
    write_file("answers.csv", "*,AO,skip\n\"*,,color\n*,,skip\n")
    result = run_command(command)
    expect result.exit_code == 2 and result.stderr.contains("line 2")
    expect library_files().is_empty()
  })
}

test "an answer can't swallow a tile" with scenarios {
  setup = Setup {
    images: [
      "Woods/Oak_BaseMap.1001.png", "Woods/Oak_Normal.1001.png", "Woods/Oak_Roughness.1001.png",
    ],
  }

  setup.play(() => {
    write_file("answers.csv", "images,words,meaning\n*,Relief,height\n*,BaseMap.1001,color\n")
    expect run_command("{file} --answers answers.csv")
      == refusal("the answers, line 3: the words can't hold a number from 1001 to 1999")
    expect library_files().is_empty()
  })
}

fn renaming_to(written: Str) -> Meaning { parse("*,{written}, rename")[0].meaning }

test renaming_to {
  "Rock Cliff"        => :rename("rock-cliff")
  "RockCliff"         => :rename("rock-cliff")
  "rock_cliff"        => :rename("rock-cliff")
  "../Rock/Cliff01"   => :rename("rock-cliff01")
  "Raw Gloss Preview" => :rename("raw-gloss-preview")
  "2048"              => :rename("2048")
  "ДУБ"               => :rename("дуб")
}

fn applies(row: Str, path: Str, lacks_property: Bool = false) -> Bool {
  parse(row)[0].applies_to(names.parse(path, none, ""), lacks_property)
}

test applies {
  "A/*,,skip", "A/B/Oak.png"                 => true
  "a/*,,skip", "A/Oak.png"                   => false
  "Oak.png,,skip", "A/Oak.png"               => false
  "*,,color", "Oak.png"                      => false
  "*,,color", "Oak.png", true                => true
  "*,base map,color", "Oak_BASEMAP.png"      => true
  "*,BASEMAP,color", "Oak-base.map.png"      => true
  "*,BaseMap,color", "Oak_Base_2K_Map.png"   => true
  "*,Base,color", "Oak_basemap.png"          => false
  "*,Base,skip", "A/Base/Oak.png"            => false
  "*,LOD1,skip", "Oak_LOD10.png"             => false
  "*,2,skip", "Oak_2K_u2_v2.png"             => false
  "*,Base 10 01,color", "Oak_Base.1001.png"  => false
  "*,Oak,rename", "Oak.png", true            => false
  "*,♥,skip", "Oak.png"                      => false
  "*,Color,mask", "Oak_Normal_Non-Color.png" => false
  "*,Non-Color,mask", "Oak_Non-Color.png"    => true
  "*,Raw,skip", "Oak_AO_Utility - Raw.png"   => true
}

// README.md's rule for a pattern, a character at a time.
fn fits_slowly(pattern: [Char], path: [Char]) -> Bool {
  first = pattern.first() else return path.is_empty()
  if first != '*' {
    return path.first() == first and fits_slowly(pattern[1..], path[1..])
  }

  fits_slowly(pattern[1..], path) or (not path.is_empty() and fits_slowly(pattern, path[1..]))
}

test "only a star is special in a pattern" {
  pieces: List<Text> = ["", "a", "é", "/", "*", "?", `\`, "[a]"]
  pattern = "{each(pieces)}{each(pieces)}{each(pieces)}.png"
  for path in pieces.flat_map(first => pieces.map(second => "{first}{second}.png")) {
    expect applies("{pattern},,skip", path) == fits_slowly(pattern.char_list(), path.char_list())
  }
}
