// Describes a plan to the artist.
import io
import printf
import ./doubts { Doubt }
import ./gaps { Gap }
import ./plans { Entry, Folder, Plan }
import ./slots

fn remark(entry: Entry) -> Text {
  match entry.state {
    :to_copy | :copied => ""
    :failed(reason) => "  (NOT COPIED: {reason})"
    :already_filed => "  (already filed)"
    :taken(name) => "  (UNFILED: the library has a different image, {name})"
  }
}

fn place_of(gap: Gap) -> Text {
  resolution = slots.resolution_label(gap.size)
  if gap.tile is some(tile) { "{resolution}, tile {tile}" } else { resolution }
}

pub spec fn heading(folder: Folder) -> [u8] {
  status = if folder.is_complete() { "complete" } else { "INCOMPLETE" }
  "{folder.material.pack}/{folder.material.name}/  {status}".bytes
}

// Such a line is about one image or one gap, and may have any words of a seller's.
spec fn is_indented(line: Text) -> Bool { line.starts_with("  ") }

fn entry_line(entry: Entry, width: Size) -> Text {
  claim is_indented(result) and result.contains(entry.source)

  "  {entry.name.pad_end(width)}  <- {entry.source}{remark(entry)}"
}

fn folder_lines(folder: Folder, gaps: [Gap]) -> List<Text> {
  proved require gaps.is_empty() == folder.is_complete()
  claim result.size > 0 and result[0] == heading(folder)
  claim every line in result {
    line == heading(folder) or is_indented(line) or line.is_empty()
  }

  claim every entry in folder.entries {
    any line in result { line.contains(entry.source) }
  }

  status = if gaps.is_empty() { "complete" } else { "INCOMPLETE" }
  var lines: List<Text> = ["{folder.material.pack}/{folder.material.name}/  {status}"]
  width = folder.entries.map(entry => entry.name.char_count()).max() else 0
  for entry in folder.entries { lines.push(entry_line(entry, width)) }
  for place, missing in gaps.group_by(place_of) {
    lines.push("  missing at {place}: {missing.map(gap => gap.need.label).join(", ")}")
  }

  lines.push("")
  lines
}

fn doubt_lines(doubts: Map<Text, Doubt>) -> List<Text> {
  claim every path, doubt in doubts {
    any line in result { line == "  {path}: {doubt.reason}" }
  }

  claim every line in result { is_indented(line) }

  doubts.keys().sorted().map(path => "  {path}: {doubts[path].reason}")
}

fn skip_lines(skipped: Map<Text, Int>) -> List<Text> {
  claim every path, number in skipped {
    any line in result { line == "  {path}: line {number} of the answers" }
  }

  claim every line in result { is_indented(line) }

  skipped.keys().sorted().map(path => "  {path}: line {skipped[path]} of the answers")
}

fn count_unfiled(plan: Plan) -> Int {
  claim (result > 0) == not plan.files_everything()

  plan.doubts.size + plan.count(state => state is :taken(_) | :failed(_))
}

fn total_lines(plan: Plan, incomplete: Int, is_preview: Bool) -> List<Text> {
  claim every line in result { not line.ends_with("complete") }

  new = plan.count(state => state is :to_copy | :copied)
  already_filed = plan.count(state => state is :already_filed)
  verb = if is_preview { "to copy" } else { "copied" }
  skipped = if plan.skipped.is_empty() { "" } else { ", {plan.skipped.size} skipped" }
  var lines: List<Text> = [
    "Materials: {plan.folders.size - incomplete} complete, {incomplete} incomplete.",
    "Images: {new} {verb}, {already_filed} already filed, {count_unfiled(plan)} unfiled{skipped}.",
  ]

  if not plan.unused_lines.is_empty() {
    lines.push("Unused answers, by line: {plan.unused_lines.map(line => "{line}").join(", ")}.")
  }

  if plan.other_files > 0 { lines.push("Other files, ignored: {plan.other_files}.") }
  if is_preview and new > 0 { lines.push("This is a preview. Add --copy to file them.") }
  lines
}

pub data Report { lines: List<Text>, needs_attention: Bool }

pub fn describe(plan: Plan, is_preview: Bool) -> Report {
  // Each set gets its true verdict, and no other line passes for a complete set's.
  claim every folder in plan.folders {
    any line in result.lines { line == heading(folder) }
  }

  claim every line in result.lines {
    if line.ends_with("complete") and not is_indented(line) {
      any folder in plan.folders { line == heading(folder) }
    }
  }

  // No image goes unmentioned, and one that's in doubt has its reason.
  claim every folder in plan.folders {
    every entry in folder.entries {
      any line in result.lines { line.contains(entry.source) }
    }
  }

  claim every path, doubt in plan.doubts {
    any line in result.lines { line == "  {path}: {doubt.reason}" }
  }

  claim every path, number in plan.skipped {
    any line in result.lines { line == "  {path}: line {number} of the answers" }
  }

  claim result.needs_attention == not plan.is_all_well()

  var lines = List<Text>(), incomplete = 0
  for at, folder in plan.folders {
    invariant incomplete >= 0
      and (incomplete == 0) == every done in plan.folders[..at] { done.is_complete() }

    gaps = folder.gaps()
    if not gaps.is_empty() { incomplete += 1 }
    lines += folder_lines(folder, gaps)
  }

  if not plan.doubts.is_empty() {
    lines.push("Unfiled")
    lines += doubt_lines(plan.doubts)
    lines.push("")
  }

  if not plan.skipped.is_empty() {
    lines.push("Skipped")
    lines += skip_lines(plan.skipped)
    lines.push("")
  }

  lines += total_lines(plan, incomplete, is_preview)
  Report { lines, needs_attention: incomplete > 0 or count_unfiled(plan) > 0 }
}

fn print_lines(lines: [Text]) {
  claim if succeeds { io.printed() == lines.flat_map(line => "{line}\n".bytes) }

  io.with_stdout(add => for line in lines { add("{line}\n") })
}

// File names are the seller's, and may hold anything.
pub fn Report.print(self) {
  claim if succeeds {
    any print_lines(printed) returned _ {
      printed.size == @lines.size
        and every at, line in @lines { printed[at] == printf.replace_control_chars(line) }
    }
  }

  print_lines(@lines.map(line => printf.replace_control_chars(line)))
}
