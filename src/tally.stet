// Counts files by status, for the whole survey or one branch of it.
import ./inference { Status }
import ./survey { Folder, Survey }

pub data Tally { passed: Size, current: Size, pending: Size, unknown: Size }

pub fn Tally.of(statuses: [Status]) -> Tally {
  claim result.passed + result.current + result.pending + result.unknown == statuses.size
  claim result.passed == statuses.count(status => status == :passed)
  claim result.current == statuses.count(status => status == :current)
  claim result.pending == statuses.count(status => status == :pending)
  claim result.unknown == statuses.count(status => status == :unknown)

  var tally = Tally { passed: 0, current: 0, pending: 0, unknown: 0 }
  for status in statuses {
    match status {
      :passed => tally.passed += 1
      :current => tally.current += 1
      :pending => tally.pending += 1
      :unknown => tally.unknown += 1
    }
  }

  tally
}

// `statuses` has every surveyed file.
pub fn Tally.of_branch(folder: Folder, statuses: [Status]) -> Tally {
  Tally.of(statuses[folder.first_file..folder.files_end])
}

pub fn Tally.total(self) -> Int { @passed + @current + @pending + @unknown }

// A branch that's `:passed` is finished. One with an unreadable name may have files that the
// survey lacks, so it's never called finished or pending.
pub fn branch_status(folder: Folder, statuses: [Status]) -> Status {
  require folder.first_file <= folder.files_end <= statuses.size
  spec files = statuses[folder.first_file..folder.files_end]
  claim (result == :passed)
    == (folder.unreadable_names == 0 and files.all(status => status == :passed))
  claim (result == :current) == files.has(:current)
  claim if result == :pending { files.all(status => status == :pending) }

  tally = Tally.of_branch(folder, statuses)
  if tally.current > 0 { return :current }
  if folder.unreadable_names > 0 { return :unknown }
  if tally.passed == tally.total() { return :passed }
  if tally.pending == tally.total() { :pending } else { :unknown }
}

// The harm to rule out. No path below a finished branch leads to a file that isn't passed, and each
// branch within it is finished too.
pub proof fn nothing_is_left_in_a_finished_branch(
  tree: Survey,
  folder: Folder,
  statuses: [Status],
  path: [u8],
  subfolder: Folder,
) {
  require folder.files_end <= statuses.size and statuses.size == tree.files.size
  require branch_status(folder, statuses) == :passed

  claim if folder.find(tree.files, path) is some(file) { statuses[file] == :passed }
  claim if folder.subfolders.has(subfolder) { branch_status(subfolder, statuses) == :passed }
}
