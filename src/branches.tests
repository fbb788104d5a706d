import ./trees { id_of, path_text, tree_of }

// The copy goes by path and is at c/2/x, but nothing is known of the files in e.
fn drawn(columns: Int, max_lines: Int) -> List<Text> {
  tree = tree_of("a/x b/x bb/x bbb/x bbbb/x c/1/x c/2/x c/3/x d/x e/x empty/ locked/")
  statuses = List.filled_by(tree.files.size, file => {
    path = path_text(tree, file)
    if path < "c/2" {
      Status.passed
    } else if path < "c/3" {
      :current
    } else if path < "e" {
      :pending
    } else {
      :unknown
    }
  })

  branch_lines(tree.top, statuses, id_of(tree, "c/2/x"), columns, max_lines)
}

test "the branches on the way to the current file are opened" {
  expect drawn(80, 7) == [
    "  ✓ finished a/ b/ bb/ bbb/ bbbb/",
    "  ▶ current  c/  1 of 3 files passed",
    "    ✓ finished 1/",
    "    ▶ current  2/  0 of 1 file passed",
    "    · pending  3/",
    "  · pending  d/",
    "  ? unknown  e/ locked/",
  ]
}

test "a small screen gets fewer names and fewer levels" {
  expect drawn(30, 6) == [
    "  ✓ finished a/ b/ and 3 more",
    "  ▶ current  c/  1 of 3 files passed",
    "  · pending  d/",
    "  ? unknown  e/ locked/",
  ]
}
