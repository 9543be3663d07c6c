// Describes a plan to the artist.
import printf
import ./gaps { Gap }
import ./plans { Entry, Folder, Plan }
import ./slots

// File names are the seller's, and may hold anything.
fn add_line(edit text: Text, line: Str) { text.add("{printf.replace_control_chars(line)}\n") }

fn remark(entry: Entry) -> Text {
  match entry.state {
    :to_copy | :copied => ""
    :failed(reason) => "  (NOT COPIED: {reason})"
    :already_filed => "  (already filed)"
    :taken(name) => "  (UNFILED: the library has a different image, {name})"
  }
}

fn place_of(gap: Gap) -> Text {
  resolution = slots.resolution_label(gap.size)
  if gap.tile is some(tile) { "{resolution}, tile {tile}" } else { resolution }
}

fn add_folder(edit text: Text, folder: Folder, gaps: [Gap]) {
  status = if gaps.is_empty() { "complete" } else { "INCOMPLETE" }
  add_line(edit text, "{folder.material.pack}/{folder.material.name}/  {status}")
  width = folder.entries.map(entry => entry.name.char_count()).max() else 0
  for entry in folder.entries {
    add_line(edit text, "  {entry.name.pad_end(width)}  <- {entry.source}{remark(entry)}")
  }

  for place, missing in gaps.group_by(place_of) {
    add_line(edit text, "  missing at {place}: {missing.map(gap => gap.need.label).join(", ")}")
  }

  text.add("\n")
}

pub data Report { text: Text, needs_attention: Bool }

pub fn describe(plan: Plan, is_preview: Bool) -> Report {
  var text = "", incomplete = 0
  for folder in plan.folders {
    gaps = folder.gaps()
    if not gaps.is_empty() { incomplete += 1 }
    add_folder(edit text, folder, gaps)
  }

  if not plan.doubts.is_empty() {
    text.add("Unfiled\n")
    for path in plan.doubts.keys().sorted() {
      add_line(edit text, "  {path}: {plan.doubts[path].reason}")
    }

    text.add("\n")
  }

  unfiled = plan.doubts.size + plan.count(state => state is :taken(_) | :failed(_))
  new = plan.count(state => state is :to_copy | :copied)
  text.add("Materials: {plan.folders.size - incomplete} complete, {incomplete} incomplete.\n")
  text.add("Images: {new} {if is_preview { "to copy" } else { "copied" }}, ")
  text.add("{plan.count(state => state is :already_filed)} already filed, {unfiled} unfiled.\n")
  if plan.other_files > 0 { text.add("Other files, ignored: {plan.other_files}.\n") }
  if is_preview and new > 0 { text.add("This is a preview. Add --copy to file them.\n") }
  Report { text, needs_attention: incomplete > 0 or unfiled > 0 }
}
