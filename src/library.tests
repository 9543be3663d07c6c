// Compares several runs on one library with a plain model. Each run has its own downloads.
import server/scenarios { CommandResult, read_file, run_command, write_file }
import ./runs { Setup, library_files, write_link }

table Kind   | word: Str    | need: Str {
  color      | "COL"        | "color"
  normal     | "NRM"        | "bumps"
  height     | "DISP"       | "bumps"
  roughness  | "Roughness"  | "finish"
  glossiness | "Glossiness" | "finish"
  ao         | "AO"         | ""
}

type FileFormat = png | jpg
type OneOrTwo = Int where 1 <= it <= 2

data Spot { kind: Kind, thousands: OneOrTwo, tile: OneOrTwo }
data Download { spot: Spot, format: FileFormat }

data Run {
  has_basics: Bool,  // The downloads include a complete set, with one resolution and one tile.
  extras: Set<Download>,
  links: Set<Spot>,   // These are never filed, and are nobody's rivals.
  edition: OneOrTwo,  // A later edition has the same names, but other contents.
  preferred: FileFormat?,
  should_copy: Bool,
} where extras.size <= 4, links.size <= 2

type Runs = List<Run> where it.size <= 4

fn Spot.stem(self) -> Text { "A/Oak_{@kind.word}_{@thousands}K.100{@tile}" }

fn Download.path(self) -> Text { "{@spot.stem()}.{@format.name}" }

fn Download.filed_path(self) -> Text {
  "lib/a/oak/oak_{@spot.kind.name}_{@spot.thousands}k.100{@spot.tile}.{@format.name}"
}

fn Run.contents(self, download: Download) -> Text { download.path().repeat(@edition) }

fn Run.downloads(self) -> List<Download> {
  basics = [Kind.color, :normal, :glossiness].map(kind => Download {
    spot: Spot { kind, thousands: 1, tile: 1 },
    format: :png,
  })

  (if @has_basics { @extras.union(Set.of(basics)) } else { @extras }).keys()
}

// The downloads that have no rival, or are preferred to it.
fn Run.chosen(self) -> List<Download> {
  all = @downloads()
  all.filter(one => one.format == @preferred or all.count(other => other.spot == one.spot) == 1)
}

// Each slot's path and contents.
type ModelLibrary { images: Map<Spot, (Text, Text)> = Map() }

// Returns whether the download is in the library afterwards.
fn ModelLibrary.offer(edit self, run: Run, download: Download) -> Bool {
  image = (download.filed_path(), run.contents(download))
  @images.get_or_insert(download.spot, image) == image
}

fn ModelLibrary.is_complete(self, named: [Spot]) -> Bool {
  spots = @images.keys()
  for sized in spots {
    for tiled in spots + named {
      here = spots.filter(spot => spot.thousands == sized.thousands and spot.tile == tiled.tile)
      for need in ["color", "bumps", "finish"] {
        if not here.any(spot => spot.kind.need == need) { return false }
      }
    }
  }

  true
}

fn Run.perform(self, source: Str) -> CommandResult {
  var list = ""
  for download in @downloads() {
    write_file("{source}/{download.path()}", @contents(download))
    side = download.spot.thousands * 1024
    list.add("{download.path()},{side},{side}\n")
  }

  write_file("{source}/A/readme.txt", "")
  for spot in @links {
    write_link("{source}/{spot.stem()}.tif", "readme.txt")
    if spot.thousands == 1 { list.add("{spot.stem()}.tif,1024,1024\n") }
  }

  write_file("sizes.csv", list)
  preference = if @preferred is some(format) { " --prefer {format.name}" } else { "" }
  run_command(
    "{source} lib --sizes sizes.csv{preference}{if @should_copy { " --copy" } else { "" }}"
  )
}

test "run after run, the library, the verdict and the exit code are a plain model's" (history: Runs)
    with scenarios {
  Setup { images: [] }.play(() => {
    var library = ModelLibrary {}
    for at, run in history {
      downloads = run.downloads()
      var planned = copy library
      filed_count = run.chosen().count(download => planned.offer(run, download))
      has_set = not run.chosen().is_empty()
      is_complete = planned.is_complete(downloads.map(download => download.spot) + run.links.keys())
      unfiled_count = downloads.size - filed_count + run.links.size
      is_well = unfiled_count == 0 and (is_complete or not has_set)

      result = run.perform("in{at}")
      expect result.exit_code == if is_well { 0 } else { 1 }
      expect result.stdout.contains("a/oak/  complete") == (has_set and is_complete)
      expect result.stdout.contains("a/oak/  INCOMPLETE") == (has_set and not is_complete)
      expect result.stdout.contains(" {unfiled_count} unfiled.")
      for download in downloads {
        expect result.stdout.count(download.path()) == 1
        expect read_file("in{at}/{download.path()}") == run.contents(download)
      }

      if run.should_copy { library = planned }
      expect library_files() == Map.of_pairs(library.images.values())
    }
  })
}
