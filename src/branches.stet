// Draws the tree's branches: at each level, the folders grouped by status, with the one that holds
// the current position opened up. So a level takes a few lines however many folders it has.
import unicode
import ./inference { Status }
import ./survey { FileId, Folder }
import ./tally { Tally, branch_status }
import ./wording { count_text, name_text }

// Opens as many levels as fit in `max_lines`, but always shows the top one.
pub fn branch_lines(
  top: Folder,
  statuses: [Status],
  position: FileId?,
  columns: Int,
  max_lines: Int,
) -> List<Text> {
  level_lines(top, statuses, position, "  ", columns, max_lines)
}

fn level_lines(
  folder: Folder,
  statuses: [Status],
  position: FileId?,
  indent: Str,
  columns: Int,
  max_lines: Int,
) -> List<Text> {
  opened = if position is some(file) { folder.subfolder_holding(file) } else { none }
  var names = Map<Status, List<Text>>()
  for subfolder in folder.subfolders {
    if is_empty(subfolder) or opened?.label.name == subfolder.label.name { continue }
    names.get_or_insert(branch_status(subfolder, statuses), []).push(title(subfolder))
  }

  var lines = group_lines(names, [:passed, :current], indent, columns)
  after = group_lines(names, [:pending, :unknown], indent, columns)
  if opened is some(subfolder) {
    counts = Tally.of_branch(subfolder, statuses)
    passed = "{counts.passed.with_commas()} of {count_text(counts.total(), "file")} passed"
    lines.push("{indent}{heading(:current)} {title(subfolder)}  {passed}")

    room = max_lines - lines.size - after.size
    if room > 0 {
      inner = level_lines(subfolder, statuses, position, "{indent}  ", columns, room)
      if inner.size <= room { lines.append(inner) }
    }
  }

  lines + after
}

fn is_empty(folder: Folder) -> Bool {
  folder.files_end == folder.first_file and folder.unreadable_names == 0
}

fn title(folder: Folder) -> Text {
  "{name_text(folder.label.name)}/{if folder.is_part() { " (part)" } else { "" }}"
}

table heading(status: Status) -> Str {
  :passed  => "✓ finished"
  :current => "▶ current "
  :pending => "· pending "
  :unknown => "? unknown "
}

fn group_lines(
  names: Map<Status, List<Text>>,
  shown: [Status],
  indent: Str,
  columns: Int,
) -> List<Text> {
  shown.filter_map(status => {
    start = "{indent}{heading(status)} "
    start + listed(try names.get(status), columns - unicode.display_width(start))
  })
}

// Names as many as fit, and at least one, and counts the rest.
fn listed(names: [Text], columns: Int) -> Text {
  var text = "", fitting = ""
  for at, name in names {
    text.add(if at == 0 { name } else { " {name}" })
    rest = names.size - at - 1
    line = if rest == 0 { text } else { "{text} and {rest.with_commas()} more" }
    if at > 0 and unicode.display_width(line) > columns { break }
    fitting = line
  }

  fitting
}
