// Lists what's still to be copied, for `tar --null -T`.
import ./inference { Status }
import ./survey { FileId, Folder, Survey }

// `path` stands for the files `first_file..files_end`.
data Entry { path: List<u8>, first_file: FileId, files_end: FileId }

spec fn times_covered(entries: [Entry], file: Int) -> Int {
  entries.count(entry => entry.first_file <= file < entry.files_end)
}

// A link is due even if it's passed, since tar leaves an empty file in its place until the end.
spec fn is_due(tree: Survey, file: Int, status: Status) -> Bool {
  status != :passed or tree.is_symlink[file]
}

// `statuses` has every surveyed file.
pub fn listing(tree: Survey, statuses: [Status]) -> List<u8> {
  sorted_entries(tree, statuses).flat_map(entry => concat([entry.path, "\u{0}"]))
}

fn sorted_entries(tree: Survey, statuses: [Status]) -> List<Entry> {
  require statuses.size == tree.files.size
  claim every file, status in statuses {
    times_covered(result, file) == Int(is_due(tree, file, status))
  }

  claim every at in 1..result.size { result[at - 1].path[..] <= result[at].path[..] }

  var entries = entries_in(tree, tree.top, "", statuses)
  entries.sort_by(entry => entry.path[..])
  entries
}

// `prefix` is how the paths in the folder begin. The folder itself is never an entry.
fn entries_in(tree: Survey, folder: Folder, prefix: [u8], statuses: [Status]) -> List<Entry> {
  require folder.files_end <= statuses.size and statuses.size == tree.files.size
  claim every file, status in statuses {
    times_covered(result, file)
      == Int(folder.first_file <= file < folder.files_end and is_due(tree, file, status))
  }

  var entries = List<Entry>()
  for own in folder.first_file..folder.own_files_end {
    invariant every file, status in statuses {
      times_covered(entries, file)
        == Int(folder.first_file <= file < own and is_due(tree, file, status))
    }

    if statuses[own] == :passed and not tree.is_symlink[own] { continue }
    path = concat([prefix, tree.files[own].name])
    entries.push(Entry { path, first_file: own, files_end: own + 1 })
  }

  for at, subfolder in folder.subfolders {
    invariant every file, status in statuses {
      end = if at == 0 { folder.own_files_end } else { folder.subfolders[at - 1].files_end }
      times_covered(entries, file)
        == Int(folder.first_file <= file < end and is_due(tree, file, status))
    }

    path = concat([prefix, subfolder.label.name, "/"])
    (first_file, files_end) = (subfolder.first_file, subfolder.files_end)
    if subfolder.is_part() or statuses[first_file..files_end].has(:passed) {
      entries.append(entries_in(tree, subfolder, path, statuses))
    } else {
      entries.push(Entry { path, first_file, files_end })
    }
  }

  entries
}
