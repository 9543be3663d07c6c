// texlib SOURCE LIBRARY --sizes FILE [--answers FILE] [--prefer FORMAT]... [--copy]
import cli
import csv
import file_details
import io
import system
import ./answers { Row }
import ./disk
import ./labels
import ./names
import ./packs
import ./plans { Plan }
import ./report
import ./sets { Grouping }
import ./settling
import ./sizes { Dimensions }
import ./slots { Slot }

// Nothing is ever changed, replaced or removed. All that the program adds is folders and new files.
claim never uses files except [files.read, io.make_folders, io.lock, io.sync, file_details.copy_new]

type Format = Text
  where labels.image_extensions.has(it.lower_ascii()), "isn't an image format, such as png"

// Groups the texture images in SOURCE into materials, and shows how they'd be filed in LIBRARY.
// Each folder directly inside SOURCE is taken for one seller's pack, unless its whole name is a
// tile, a resolution or a word for previews.
data Options {
  source: cli.File,
  library: cli.File,
  sizes: cli.File,       // a CSV file with each image's path in SOURCE, width and height
  answers: cli.File?,    // a CSV file of images, words and meanings, to settle doubts or rename
  prefer: List<Format>,  // the format to file when an image comes in several; repeat, best first
  should_copy: Bool,     // copy the images; without this, nothing is written
}

Options is cli.Cli {
  source as "SOURCE",
  library as "LIBRARY",
  sizes as "--sizes FILE",
  answers as "--answers FILE",
  prefer as "--prefer FORMAT",
  should_copy as "--copy"
}

const attention_code: u8 = 1
const bad_input_code: u8 = 2
const write_failed_code: u8 = 3

type BadInput { message: Text }

fn read_sizes(path: Path) -> Map<Text, Dimensions> {
  // Its paths have to be spelled as a listing's are, even where they aren't UTF-8.
  text = system.decode_file_name(io.read(path))
  sizes.parse(text) catch e {
    problem = match e {
      sizes.BadRow(row) => "line {row.line}: {row.problem.message}"
      csv.ParseError(error) => "{error}"
    }

    fail BadInput { message: "the list of dimensions, {problem}" }
  }
}

fn read_answers(file: cli.File?) -> List<Row> {
  path = file?.path() else return []
  text = system.decode_file_name(io.read(path))
  answers.parse(text) catch e {
    problem = match e {
      answers.BadRow(row) => "line {row.line}: {row.problem.message}"
      csv.ParseError(error) => "{error}"
    }

    fail BadInput { message: "the answers, {problem}" }
  }
}

spec fn was_read_as(path: Text, slot: Slot) -> Bool {
  packs.was_described_as(path, slot.property) and packs.was_numbered_as(path, slot.size, slot.tile)
}

fn group_source(options: Options, listing: disk.Listing) -> Grouping {
  claim if succeeds {
    every path in listing.images + listing.specials { result.accounts_for(path) }
  }

  claim if succeeds { result.sets.all_distinct(set => set.material) }
  claim if succeeds {
    every set in result.sets {
      every slot, source in set.images {
        set.tiles.has(slot.tile) and was_read_as(source.path, slot)
      }
    }
  }

  // A link or a device is never planned, so it's never opened.
  claim if succeeds {
    every set in result.sets {
      every _, source in set.images { not listing.specials.has(source.path) }
    }
  }

  claim if succeeds {
    every set in result.sets {
      every _, source in set.images { not result.skipped.has(source.path) }
    }
  }

  dimensions = read_sizes(options.sizes.path())
  rows = read_answers(options.answers)

  // A link's name still shows what its material has.
  paths = listing.images + listing.specials.filter(path => names.is_image(path))
  var readings = settling.read_all(paths, dimensions, disk.folder_name(options.source.path()), rows)
  readings.set_aside(listing.specials, :not_a_file)
  preferred = options.prefer.map(format => names.uniform_extension(format))
  sets.group(readings, preferred, rows)
}

fn file_sets(options: Options, grouping: Grouping, other_files: Int) -> Plan {
  claim if succeeds { result.is_plan_for(grouping) }

  // A run that copies only looks for free slots once it has locked the library.
  claim before disk.plan_folder(_, _, _) { not options.should_copy or io.lock returned _ }

  source = options.source.path()
  library = options.library.path()
  _lock = if options.should_copy { some(disk.lock_library(library)) } else { none }
  var plan = Plan {
    folders: grouping.sets.map(set => disk.plan_folder(set, source, library)),
    doubts: grouping.doubts,
    skipped: grouping.skipped,
    unused_lines: grouping.unused_lines,
    other_files,
  }

  if options.should_copy {
    spec planned = plan.folders
    disk.carry_out(edit plan, source, library)
    prove every at, folder in plan.folders {
      folder.is_plan_for(grouping.sets[at]) and folder.has_no_clash()
    } by {
      plans.outcome_fits(folder, planned[at], grouping.sets[at])
    }
  }

  plan
}

fn run(options: Options) -> Plan {
  // A preview writes nothing.
  claim if not options.should_copy {
    io.make_folders never called and io.lock never called and file_details.copy_new never called
  }

  // Each image that was found is filed, explained or skipped.
  claim if succeeds {
    any disk.list_source(_) returned found {
      every path in found.images + found.specials { result.accounts_for(path) }
    }
  }

  // A skipped image is never planned, for its own material or for a variant.
  claim if succeeds {
    every folder in result.folders {
      every entry in folder.entries { not result.skipped.has(entry.source) }
    }
  }

  // A material has one folder, in which no two images share a slot or a name.
  claim if succeeds { result.folders.all_distinct(folder => folder.material) }
  claim if succeeds {
    every folder in result.folders { folder.has_no_clash() }
  }

  // Each new name has the property and the tile that were read from the old one.
  claim if succeeds {
    every folder in result.folders {
      every entry in folder.entries {
        was_read_as(entry.source, entry.slot) and folder.names_rightly(entry)
      }
    }
  }

  source = options.source.path()
  library = options.library.path()
  listing = disk.list_source(source)
  if disk.overlap(source, library) {
    fail BadInput { message: "SOURCE and LIBRARY must be apart, with neither inside the other" }
  }

  file_sets(options, group_source(options, listing), listing.other_files)
}

fn complain(code: u8, message: Str) -> u8 {
  io.report(code, "texlib: {system.unquoted_line(message)}")
}

pub fn main() -> u8 {
  // Given a job, it exits with 0 just if all is well and the report was printed.
  claim after cli.read(_, _, _, _, _) returned _ { run called }
  claim if run called {
    (result == 0)
      == (report.Report.print returned _ and any run(_) returned plan { plan.is_all_well() })
  }

  // The report is the one for this run's plan.
  claim before report.describe(described, _) {
    any run(_) returned plan { identical(plan, described) }
  }

  claim before report.Report.print(printed) {
    any report.describe(_, _) returned summary { summary == printed }
  }

  options = cli.read<Options>("texlib") catch e { return cli.report(e) }
  plan = run(options) catch e {
    return match e {
      BadInput(bad) => complain(bad_input_code, bad.message)
      io.Error(error) => complain(bad_input_code, "{error}")
    }
  }

  summary = report.describe(plan, is_preview: not options.should_copy)
  summary.print() catch e {
    return complain(write_failed_code, "the report was lost: {e}")
  }

  failures = plan.count(state => state is :failed(_))
  if failures > 0 {
    return complain(write_failed_code, "{failures.with_noun("image", "images")} couldn't be copied")
  }

  if summary.needs_attention { attention_code } else { 0 }
}
