import server/scenarios { run_command, write_file }
import ./runs { Setup, file, library_files, refusal }

test "reads rows, with or without a header" {
  header = each("", "path,width,height\n", "\u{feff}SourceFile,ImageWidth,ImageHeight\r\n")
  sizes = parse("{header}./a/oak.png,2048, 1024\n\n\"b,c.png\",8,8\na/oak.png,2048,1024\n")
  expect sizes.keys() == ["a/oak.png", "b,c.png"]
  expect sizes["a/oak.png"] == Dimensions { width: 2048, height: 1024 }
}

test "refuses a bad row, and says which" {
  expect parse("a.png,1,1\nb.png,1") fails BadRow { line: 2, problem: :wrong_cell_count }
  expect parse("a.png,1,1\na.png,2,2") fails BadRow { line: 2, problem: :contradiction }
  expect parse("path,height,width\n") fails BadRow { line: 1, problem: :bad_number }
  number = each("0", "-4", "2k", "", "99999999999999999999")
  expect parse("a.png,{number},1") fails BadRow { line: 1, problem: :bad_number }
}

test "a list that contradicts itself is refused before anything is written" with scenarios {
  Setup { images: ["W/Oak_Color.png"] }.play(() => {
    rows = "path,width,height\nW/Oak_Color.png,2048,2048\nW/Oak_Color.png,1024,1024\n"
    write_file("sizes.csv", rows)
    problem = "this image was listed before with other dimensions"
    expect run_command(file) == refusal("the list of dimensions, line 3: {problem}")
    expect library_files().is_empty()
  })
}
