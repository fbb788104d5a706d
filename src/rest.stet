// Lists what's still to be copied, for `tar --null -T`.
import ./inference { Status }
import ./survey { Folder, Survey }

// `statuses` has every surveyed file.
pub fn listing(tree: Survey, statuses: [Status]) -> List<u8> {
  var entries = entries_in(tree, tree.top, "", statuses)
  entries.sort()
  entries.flat_map(entry => concat([entry, "\u{0}"]))
}

// `prefix` is how the paths in the folder begin. The folder itself is never an entry.
fn entries_in(tree: Survey, folder: Folder, prefix: [u8], statuses: [Status]) -> List<List<u8>> {
  var entries = List<List<u8>>()
  for file in folder.first_file..folder.own_files_end {
    if statuses[file] != :passed { entries.push(concat([prefix, tree.files[file].name])) }
  }

  for subfolder in folder.subfolders {
    path = concat([prefix, subfolder.label.name, "/"])
    if statuses[subfolder.first_file..subfolder.files_end].has(:passed) {
      entries.append(entries_in(tree, subfolder, path, statuses))
    } else {
      entries.push(path)
    }
  }

  entries
}
