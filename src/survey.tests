import ./trees { SmallPath, entry_of, generated_tree, tree_of }

test "a survey counts files and bytes, and not folders" {
  tree = tree_of("b/y a b/c/z empty/")
  expect tree.files.size == 3 and tree.total_bytes == 300
  expect tree.top.subfolders.map(folder => folder.files_end - folder.first_file) == [2, 0]
}

test "only a file's exact path finds it" {
  tree = tree_of("b/y a b/c/z")
  expect tree.find("b/c/z") is not none
  expect tree.find(each("", "b", "b/", "b/c", "a/y", "b/z", "c/z", "b/c/zz", "/a")) is none
}

test "every file is found by its path" (paths: List<SmallPath>) {
  tree = generated_tree(paths)
  for file in 0..tree.files.size { expect tree.find(tree.path_of(file)) == file }
}

test "an unreadable folder is counted in each folder above it" {
  tree = tree_of("a/b/locked/x a/y c/z")
  expect tree.files.size == 2 and tree.top.unreadable_names == 1
  expect tree.top.subfolders.map(folder => folder.unreadable_names) == [1, 0]
}

test "sparse files that overflow the total are refused" {
  huge = Entry { name: copy "a".bytes, inode: 1, kind: :file(Contents { size: Int.max_value() }) }
  expect Survey.new(_ => [huge, Entry { ..huge, name: copy "b".bytes }]) fails TooManyBytes {}
}

test "a file that appears in a link's target while it's surveyed is unsightable too" {
  tree = Survey.new(path => {
    if path == "link".bytes { return [entry_of("old", 2)] }
    if path == "real".bytes { return [entry_of("old", 2), entry_of("new", 3)] }
    link = Entry { ..entry_of("link", 1, :folder), is_followed: true }
    [entry_of("other", 4), link, entry_of("real", 1, :folder)]
  })

  expect tree.is_unsightable == [false, true, true, true]
}
