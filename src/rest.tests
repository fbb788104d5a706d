import ./trees { SmallPath, entry_of, id_of, text_of, tree_of }

// How tar reads an entry. It goes by the paths alone, as the plain models of the list do.
fn stands_for(entry: Str, path: Str) -> Bool {
  entry == path or (entry.ends_with("/") and path.starts_with(entry))
}

pub fn entries_covering(list: Str, path: Str) -> List<Str> {
  list.split(0).filter(entry => stands_for(entry, path))
}

// Takes paths with spaces between them, and shows each NUL as a space.
fn listed(paths: Str, passed: Str) -> Text {
  tree = tree_of(paths)
  var statuses = List.filled(tree.files.size, Status.unknown)
  for path in passed.words() { statuses[id_of(tree, path)] = :passed }
  listing(tree, statuses).utf8_lossy().replace("\u{0}", " ")
}

test "a folder is one entry unless it has a passed file at some depth" {
  expect listed("a/1 a/s/1 a/s/2 a/t/1 b/s/1", "a/s/1") == "a/1 a/s/2 a/t/ b/ "
}

test "the source is never an entry" {
  expect listed("a/1 z", "") == "a/ z "
  expect listed("a/1 z", "a/1 z") == ""
  expect listed("", "") == ""
}

test "an empty folder is an entry, and so is one that can't be listed" {
  expect listed("a/1 a/x/ a/y/deeper/ a/locked/1", "a/1") == "a/locked/ a/x/ a/y/ "
}

test "names keep their bytes, and are sorted with a folder's slash" {
  tree = Survey.new(path => {
    if not path.is_empty() { return [entry_of("1", 7)] }
    [
      survey.Entry { ..entry_of("", 1), name: [0xff] },
      entry_of("n\nm", 2),
      entry_of("a0", 3),
      entry_of("a", 4, :folder),
      entry_of("a.b", 5),
      entry_of("-v", 6),
    ]
  })

  expect listing(tree, List.filled(6, Status.unknown))
    == concat(["-v\u{0}a.b\u{0}a/\u{0}a0\u{0}n\nm\u{0}", [0xff, 0]])
}

// Something in the folder `path`.
data Item { path: SmallPath, kind: ItemKind }
type ItemKind = file(Status) | nothing | locked_folder

// Goes by the paths alone, and knows nothing of the survey's ids.
fn expected_entries(paths: [Text], passed: [Text]) -> List<Text> {
  var names = Set.of(paths)
  for path in paths {
    for at, byte in path.bytes {
      if byte == '/' { names.add(path[..=at]) }
    }
  }

  untouched = names.keys().filter(name => not passed.any(path => stands_for(name, path)))
  untouched.filter(name => untouched.count(other => stands_for(other, name)) == 1).sorted()
}

test "the list agrees with the paths, and covers just what isn't passed" (items: List<Item>) {
  var paths = List<Text>(), files = Map<Text, Status>()
  for number, item in items {
    folder = text_of(item.path)
    match item.kind {
      // Half of the files lie beside the folder, so that they sort among folders, even at the top.
      :file(status) => files["{folder}{if number % 2 == 0 { "/" } else { "" }}{number}"] = status
      :nothing => paths.push("{folder}/")
      :locked_folder => paths.push("{folder}/locked/")
    }
  }

  paths.append(files.keys())
  tree = tree_of(paths.join(" "))
  var statuses = List.filled(files.size, Status.unknown)
  for path, status in files { statuses[id_of(tree, path)] = status }

  list = listing(tree, statuses).utf8_lossy()
  passed = files.filter((_, status) => status == :passed).keys()
  expect list == expected_entries(paths, passed).map(entry => "{entry}\u{0}").join("")
  for path, status in files {
    expect entries_covering(list, path).size == if status == :passed { 0 } else { 1 }
  }
}
