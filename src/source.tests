import system { FakeDisk }
import ./trees { SmallPath, path_text }

with Fs, Disk, FileInfo, FileControl = FakeDisk.new()

fn surveyed_paths(tree: Survey) -> List<Text> {
  List.filled_by(tree.files.size, file => path_text(tree, file)).sorted()
}

test "a name that can't be examined takes nothing else with it, and is never overlooked" (
  folders: List<SmallPath>,
  choice: u8,
  depth: u8,
) {
  if folders.is_empty() { return }
  paths = List.filled_by(folders.size, at => folders[at].map(name => name.text).join("/") + "/{at}")
  for path in paths { Fs.files["/in/{path}"] = [] }

  names = paths[Int(choice) % paths.size].split('/').list()
  broken = names[..=Int(depth) % names.size].join("/")
  Fs.denied = ["/in/{broken}"]

  tree = survey_folder("/in")
  expect surveyed_paths(tree)
    == paths.filter(path => not "{path}/".starts_with("{broken}/")).sorted()
  expect tree.top.unreadable_names == 1
}
