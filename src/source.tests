import system { FakeDisk }
import ./trees { SmallPath, paths_in, text_of }

with Fs, Disk, FileInfo, FileControl = FakeDisk.new()

test "a name that can't be examined takes nothing else with it, and is never overlooked" (
  folders: List<SmallPath>,
  choice: u8,
  depth: u8,
) {
  if folders.is_empty() { return }
  paths = List.filled_by(folders.size, at => text_of(folders[at]) + "/{at}")
  for path in paths { Fs.files["/in/{path}"] = [] }

  names = paths[Int(choice) % paths.size].split('/').list()
  broken = names[..=Int(depth) % names.size].join("/")
  Fs.denied = ["/in/{broken}"]

  tree = survey_folder("/in")
  expect paths_in(tree) == paths.filter(path => not "{path}/".starts_with("{broken}/")).sorted()
  expect tree.top.unreadable_names == 1
}
