// Reads the source folder and the library.
import io
import ./names
import ./packs { MaterialId }
import ./plans { Folder }
import ./sets { TextureSet }

pub data Listing {
  images: List<Text> = [],
  specials: List<Text> = [],  // Links, and pipes or devices that are named like images.
  other_files: Int = 0,
}

// Archives from a Mac are full of hidden files that are named like the images beside them.
fn is_hidden(path: Str) -> Bool {
  path.split('/').any(part => part.starts_with(".") or part == "__MACOSX")
}

// Fails if any folder can't be read, since missing siblings could change what a name is taken for.
pub fn list_source(source: Path) -> Listing {
  var listing = Listing {}
  for entry in io.walk(source, below => not is_hidden(below)) {
    if entry.stat.kind is :folder { continue }
    if is_hidden(entry.name) or not (names.is_image(entry.name) or entry.stat.kind is :link) {
      listing.other_files += 1
    } else if entry.stat.kind is :file {
      listing.images.push(entry.name)
    } else {
      listing.specials.push(entry.name)
    }
  }

  listing
}

pub fn folder_name(folder: Path) -> Text { io.real_path(folder).cut_last('/').1 else "" }

// The library would otherwise be read as a pack, or copies would land among the originals.
pub fn overlap(source: Path, library: Path) -> Bool {
  io.is_within(library, source) or io.is_within(source, library)
}

fn source_file(source: Path, path: Str) -> Path {
  source.inside(path) else panic("the path came from a listing of this folder")
}

fn material_folder(library: Path, material: MaterialId) -> Path {
  "{library}/{material.pack}/{material.name}"
}

const chunk_bytes = 1 << 20

fn is_copy(filed: Path, original: Path) -> Bool {
  if io.stat_no_follow(filed)?.kind != :file { return false }
  first = io.open(filed)
  second = io.open(original)
  size = first.size()
  if second.size() != size { return false }
  for at in 0..size by chunk_bytes {
    count = min(chunk_bytes, size - at)
    if first.read_exact(at, count) != second.read_exact(at, count) { return false }
  }

  true
}

pub fn plan_folder(set: TextureSet, source: Path, library: Path) -> Folder {
  folder = material_folder(library, set.material)
  existing = io.list_names(folder) catch io.Error { reason: :missing, .. } { [] }
  Folder.plan(set, existing, (name, path) => is_copy("{folder}/{name}", source_file(source, path)))
}
