import ./trees { SmallPath, id_of, path_text, text_of, tree_of }

// The copy goes by path and is at c/2/x, but nothing is known of the files in e.
fn drawn(columns: Int, max_lines: Int) -> List<Text> {
  tree = tree_of("a/x b/x bb/x bbb/x bbbb/x c/1/x c/2/x c/3/x d/x e/x empty/ locked/")
  statuses = List.filled_by(tree.files.size, file => {
    path = path_text(tree, file)
    if path < "c/2" {
      Status.passed
    } else if path < "c/3" {
      :current
    } else if path < "e" {
      :pending
    } else {
      :unknown
    }
  })

  branch_lines(tree.top, statuses, id_of(tree, "c/2/x"), columns, max_lines)
}

test "the branches on the way to the current file are opened" {
  expect drawn(80, 7) == [
    "  ✓ finished a/ b/ bb/ bbb/ bbbb/",
    "  ▶ current  c/  1 of 3 files passed",
    "    ✓ finished 1/",
    "    ▶ current  2/  0 of 1 file passed",
    "    · pending  3/",
    "  · pending  d/",
    "  ? unknown  e/ locked/",
  ]
}

test "a small screen gets fewer names and fewer levels" {
  expect drawn(30, 6) == [
    "  ✓ finished a/ b/ and 3 more",
    "  ▶ current  c/  1 of 3 files passed",
    "  · pending  d/",
    "  ? unknown  e/ locked/",
  ]
}

// A file with this status, or with none an unreadable folder, in the folder `path`.
data Item { path: SmallPath, status: Status? }
data Placed { path: Text, status: Status? }

// Goes by the paths alone, and knows nothing of the survey's ids.
fn expected_lines(items: [Placed], folder: Str, position: Str, indent: Str) -> List<Text> {
  names = Set.of(items.filter_map(item => {
    (name, rest) = (try item.path.strip_prefix(folder)).cut('/')
    if rest is none { none } else { copy name }
  }))
    .keys()
    .sorted()

  var groups: List<Text> = ["", "", "", ""], opened = List<Text>()
  for name in names {
    branch = "{folder}{name}/"
    within = items.filter(item => item.path.starts_with(branch)).map(item => item.status)
    if position.starts_with(branch) {
      passed = within.count(status => status == Status.passed)
      total = count_text(within.count(status => status is not none), "file")
      opened.push("{indent}▶ current  {name}/  {passed} of {total} passed")
      opened.append(expected_lines(items, branch, position, "{indent}  "))
    } else if within.all(status => status == Status.passed) {
      groups[0].add(" {name}/")
    } else if within.has(Status.current) {
      groups[1].add(" {name}/")
    } else if within.all(status => status == Status.pending) {
      groups[2].add(" {name}/")
    } else {
      groups[3].add(" {name}/")
    }
  }

  var lines = List<Text>()
  for at, label in ["✓ finished", "▶ current ", "· pending ", "? unknown "] {
    if at == 2 { lines.append(opened) }
    if not groups[at].is_empty() { lines.push("{indent}{label}{groups[at]}") }
  }

  lines
}

test "each line, at every level, agrees with the paths of the files" (items: List<Item>) {
  var placed = List<Placed>()
  for number, item in items {
    folder = text_of(item.path)
    path = if item.status is none { "{folder}/locked/" } else { "{folder}/{number}" }
    placed.push(Placed { path, status: item.status })
  }

  tree = tree_of(placed.map(item => item.path).join(" "))
  expect tree.files.size == placed.count(item => item.status is not none)
  var statuses = List.filled(tree.files.size, Status.unknown)
  for item in placed {
    if item.status is some(status) { statuses[id_of(tree, item.path)] = status }
  }

  position = placed.first_where(item => item.status == Status.current)?.path else ""
  expect branch_lines(tree.top, statuses, tree.find(position), 200, 100)
    == expected_lines(placed, "", position, "  ")
}
