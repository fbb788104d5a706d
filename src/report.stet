// Lays out what's known about the copy as lines of text.
import unicode
import ./branches
import ./orders
import ./outlook { Estimate }
import ./progress { Progress }
import ./tally { Tally }
import ./wording { cost_range_text, count_text, name_text, size_text, time_range_text, time_text }

// The room that the report should try to fit.
pub data Page { columns: Int, rows: Int }

pub type Phase = running | ended

const bar_cells = 40
const orders_named = 3
const stall_worth_noting = 5s

pub fn report_lines(
  title: Str,
  progress: Progress,
  phase: Phase,
  now: MonotonicTime,
  page: Page,
) -> List<Text> {
  tree = progress.tree
  (statuses, counts) = progress.census()
  var lines: List<Text> = [
    "{title}: {count_text(tree.files.size, "file")}, {size_text(tree.total_bytes)}",
    bar(counts),
    "{counts.passed.with_commas()} passed, {counts.current.with_commas()} current, "
      + "{counts.pending.with_commas()} pending, {counts.unknown.with_commas()} unknown",
    "",
  ]

  match phase {
    :running => {
      lines.push(row("Now", position_text(progress, page.columns - label_columns)))
      lines.append(estimate_lines(progress, progress.estimate(now)))
    }
    :ended => {
      lines.push(row("Ended", "the process is gone, and may or may not have finished"))
      lines.push(row("Last seen", position_text(progress, page.columns - label_columns)))
    }
  }

  lines.append(order_lines(progress))
  if tree.selection is not none {
    left_out = tree.top.left_out
    lines.push(
      row(
        "Left out",
        "{count_text(left_out.folders, "folder")}, {count_text(left_out.files, "file")}",
      )
    )
  }

  lines.append(warnings(progress, phase, now).map(warning => row("Warning", warning)))

  position = progress.tracker.position()?.file
  drawn =
    branches.branch_lines(tree.top, statuses, position, page.columns, page.rows - lines.size - 1)
  if not drawn.is_empty() { lines.push("") }
  lines + drawn
}

const label_columns = 11

fn row(label: Str, text: Str) -> Text { "{label.pad_end(label_columns)}{text}" }

// Passed and pending files round down, so the bar never claims more than is known.
fn bar(counts: Tally) -> Text {
  total = counts.total()
  if total == 0 { return "There are no files to copy." }
  (passed, pending) = (counts.passed * bar_cells / total, counts.pending * bar_cells / total)
  cells = "█".repeat(passed) + "▒".repeat(bar_cells - passed - pending) + "·".repeat(pending)
  "{cells}  {counts.passed * 100 / total}% of files passed"
}

fn position_text(progress: Progress, columns: Int) -> Text {
  reading = progress.tracker.position() else return "no file of this folder has been seen open"
  size = size_text(progress.tree.sizes[reading.file])
  amount = if reading.offset > 0 { "{size_text(reading.offset)} of {size}" } else { size }
  others = progress.tracker.current.size - 1
  details = if others > 0 { " ({amount}) and {others} more" } else { " ({amount})" }
  path = name_text(progress.tree.path_of(reading.file))
  unicode.truncate_start(path, max(columns - details.size, 1)) + details
}

fn estimate_lines(progress: Progress, estimate: Estimate?) -> List<Text> {
  known = estimate else {
    has_order = not progress.tracker.inference.remaining.is_empty()
    return [
      row("Time left", if has_order { "not known yet" } else { "not known without an order" }),
    ]
  }

  [
    row("Time left", time_range_text(known.time_left)),
    row(
      "Costs",
      "per file {cost_range_text(known.per_file)}, per MB {cost_range_text(known.per_megabyte)}",
    ),
  ]
}

fn order_lines(progress: Progress) -> List<Text> {
  remaining = progress.tracker.inference.remaining
  sightings = count_text(progress.tracker.sightings, "sighting")
  if remaining.is_empty() {
    return [row("Orders", "none fits {sightings}, so only files that were seen count as passed")]
  }

  known = orders.known_orders(progress.tree.selection).size
  var lines: List<Text> = [row("Orders", "{remaining.size} of {known} left after {sightings}")]
  if progress.tracker.sightings == 0 { return lines }
  for at, candidate in remaining.first_items(orders_named) {
    has_more = at == orders_named - 1 and remaining.size > orders_named
    lines.push(row("", "{candidate.ranking.order}{if has_more { "; …" } else { "" }}"))
  }

  lines
}

fn warnings(progress: Progress, phase: Phase, now: MonotonicTime) -> List<Text> {
  var found = List<Text>()
  unreadable = progress.tree.top.unreadable_names
  if unreadable > 0 {
    kinds = if unreadable == 1 { "file or folder" } else { "files or folders" }
    found.push("the survey lacks {unreadable.with_commas()} unreadable {kinds}")
  }

  new_files = progress.tracker.new_file_count()
  if new_files > 0 {
    verb = if new_files == 1 { "is" } else { "are" }
    found.push("{count_text(new_files, "file")} {verb} newer than the process, and won't be passed")
  }

  if progress.stray is some(path) {
    found.push("the copy opened {name_text(path)}, which is left out")
  }

  if progress.is_partly_hidden {
    found.push("a process won't show its open files to this user")
  }

  still = progress.time_still(now)
  if phase == :running and still >= stall_worth_noting {
    found.push("no movement seen for {time_text(still.float_seconds(), :down)}")
  }

  found
}
