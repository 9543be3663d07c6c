// Reads the source folder and the library, and copies from one to the other.
import file_details
import io
import ./names
import ./packs { MaterialId }
import ./plans { Entry, Existing, Folder, Plan, State }
import ./sets { TextureSet }

pub data Listing {
  images: List<Text> = [],
  specials: List<Text> = [],  // Links, and pipes or devices that are named like images.
  other_files: Int = 0,
}

// Archives from a Mac are full of hidden files that are named like the images beside them.
fn is_hidden(path: Str) -> Bool {
  path.split('/').any(part => part.starts_with(".") or part == "__MACOSX")
}

// Fails if any folder can't be read, since missing siblings could change what a name is taken for.
pub fn list_source(source: Path) -> Listing {
  var listing = Listing {}
  for entry in io.walk(source, below => not is_hidden(below)) {
    if entry.stat.kind is :folder { continue }
    if is_hidden(entry.name) or not (names.is_image(entry.name) or entry.stat.kind is :link) {
      listing.other_files += 1
    } else if entry.stat.kind is :file {
      listing.images.push(entry.name)
    } else {
      listing.specials.push(entry.name)
    }
  }

  listing
}

pub fn folder_name(folder: Path) -> Text { io.real_path(folder).cut_last('/').1 else "" }

// The library would otherwise be read as a pack, or copies would land among the originals.
pub fn overlap(source: Path, library: Path) -> Bool {
  io.is_within(library, source) or io.is_within(source, library)
}

fn source_file(source: Path, path: Str) -> Path {
  source.inside(path) else panic("the path came from a listing of this folder")
}

fn material_folder(library: Path, material: MaterialId) -> Path {
  "{library}/{material.pack}/{material.name}"
}

const chunk_bytes = 1 << 20

fn is_copy(filed: Path, original: Path) -> Bool {
  if io.stat_no_follow(filed)?.kind != :file { return false }
  first = io.open(filed)
  second = io.open(original)
  size = first.size()
  if second.size() != size { return false }
  for at in 0..size by chunk_bytes {
    count = min(chunk_bytes, size - at)
    if first.read_exact(at, count) != second.read_exact(at, count) { return false }
  }

  true
}

// A link that leaves the library can't be followed, so it may well be broken.
fn leads_to_file(library: Path, material: MaterialId, name: Str) -> Bool {
  // A path made from the material's folder would keep links from leading to other materials.
  path = library.inside("{material.pack}/{material.name}/{name}") else panic("each part is a name")
  kind = io.stat_no_follow(path)?.kind
  if kind != :link { return kind == :file }
  (io.stat(path)?.kind == :file) catch _ { false }
}

pub fn plan_folder(set: TextureSet, source: Path, library: Path) -> Folder {
  claim if succeeds { result.is_plan_for(set) and result.has_no_clash() }

  folder = material_folder(library, set.material)
  listed = io.list_names(folder) catch io.Error { reason: :missing, .. } { [] }
  existing =
    listed.map(name => Existing { name, is_file: leads_to_file(library, set.material, name) })
  Folder.plan(set, existing, (name, path) => is_copy("{folder}/{name}", source_file(source, path)))
}

// Without this, two runs could each find a slot free, and fill it in different formats.
pub fn lock_library(library: Path) -> io.Lock {
  io.make_folders(library)
  io.lock("{library}/")
}

// The copy appears whole or not at all, and never replaces a file.
fn copy_image(entry: Entry, source: Path, folder: Path) {
  claim if succeeds { file_details.copy_new returned _ }

  io.make_folders(folder)
  file_details.copy_new(source_file(source, entry.source), "{folder}/{entry.name}")
}

fn file_image(entry: Entry, source: Path, folder: Path) -> State {
  claim before copy_image(_, _, _) { entry.state is :to_copy }
  claim if succeeds {
    result == if entry.state is :to_copy { :copied } else { entry.state }
  }

  claim if succeeds and entry.state is :to_copy { file_details.copy_new returned _ }

  if entry.state is :to_copy {
    copy_image(entry, source, folder)
    return :copied
  }

  // An earlier run may have stopped after it named the copy, but before that reached the disk.
  if entry.state is :already_filed { io.sync(folder) }
  entry.state
}

// One image that can't be copied doesn't hold up the others.
fn file_folder(edit folder: Folder, source: Path, library: Path) {
  claim folder.is_outcome_of(old folder)

  destination = material_folder(library, folder.material)
  for edit entry in folder.entries {
    entry.state = file_image(entry, source, destination) catch e { :failed("{e}") }
  }
}

pub fn carry_out(edit plan: Plan, source: Path, library: Path) {
  claim identical(plan.skipped, old plan.skipped)
  claim identical(plan.doubts, old plan.doubts) and plan.folders.size == old plan.folders.size
  claim every at, folder in plan.folders { folder.is_outcome_of((old plan).folders[at]) }

  for edit folder in plan.folders { file_folder(edit folder, source, library) }
}
