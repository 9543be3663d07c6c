// What the tests of whole runs have in common. They run the real main on a simulated machine.
import file_details
import system
import server/scenarios { CommandResult, main_host, run_command, write_file }
import ./main
import ./samples { square }
import ./sizes { Dimensions }

// What the machine starts with. The images are in the folder "in", and each holds its own path, to
// tell copies apart.
pub data Setup {
  images: List<Text>,
  size: Dimensions = square(2048),             // what the list gives for those
  other_sizes: List<(Text, Dimensions)> = [],  // more images, and what it gives for them
  unlisted: List<Text> = [],                   // more images, which it leaves out
  answers: Text? = none,
}

pub fn Setup.play(self, scene: fn()) {
  listed = @images.map(path => (path, @size)) + @other_sizes
  scenarios.run(main.main, autostart: false, () => {
    for path in listed.map(((path, _)) => path) + @unlisted { write_file("in/{path}", path) }
    write_list(listed)
    if @answers is some(rows) { write_file("answers.csv", rows) }
    scene()
  })
}

pub const preview = "in lib --sizes sizes.csv"
pub const file = "in lib --sizes sizes.csv --copy"

pub fn Setup.expect_preview(self, exit_code: u8, stdout: Str, options: Str = "") {
  answers = if @answers is none { "" } else { "--answers answers.csv" }
  @play(() => {
    expect run_command("{preview} {answers} {options}") == CommandResult { exit_code, stdout }
  })
}

pub fn write_list(listed: [(Text, Dimensions)]) {
  rows = listed.map(((path, size)) => "{path},{size.width},{size.height}\n")
  write_file("sizes.csv", rows.join(""))
}

pub fn write_link(path: Str, target: Str) {
  main_host().edit_disk(disk => with Fs, Disk, FileInfo, FileControl = edit disk {
    file_details.make_symlink(system.any_path(target), system.any_path(path)) catch e {
      panic("{e}")
    }
  })
}

pub fn library_files() -> Map<Text, Text> {
  var files = Map<Text, Text>()
  main_host().edit_disk(
    disk => for path, contents in disk.files {
      if path.starts_with("lib/") { files[path] = contents.utf8_lossy() }
    }
  )
  files
}

pub fn refusal(message: Str) -> CommandResult {
  CommandResult { exit_code: 2, stderr: "texlib: {message}\n" }
}

pub const oak: List<Text> = ["A/Oak_COL_2K.jpg", "A/Oak_GLOSS_2K.jpg", "A/Oak_NRM_2K.png"]

// Where each of those is filed, and what the copy holds.
pub const oak_copies: List<(Text, Text)> = [
  ("lib/a/oak/oak_color_2k.jpg", "A/Oak_COL_2K.jpg"),
  ("lib/a/oak/oak_glossiness_2k.jpg", "A/Oak_GLOSS_2K.jpg"),
  ("lib/a/oak/oak_normal_2k.png", "A/Oak_NRM_2K.png"),
]
