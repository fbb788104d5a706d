// How the surveyed files lie on the disk: which names share one, by a hard or a symbolic link, and
// which have holes.
import ./survey { Contents, FileId }

pub data Identity { disk: Int, inode: Int }

// A file that has holes, or several names in the survey. Those are hard links, unless it's a
// repeat: a file with one name on the disk, which followed symbolic links lead to.
pub data Skippable { names: List<FileId>, holes: Int, is_repeat: Bool = false }

fn Skippable.has_bytes_to_skip(self) -> Bool { @names.size > 1 or @holes > 0 }

pub type Storage {
  pub readonly identities: List<Identity> = [],    // by file
  folders: List<(Identity, FileId, FileId)> = [],  // each one's `first_file` and `files_end`
  symlink_targets: Set<Identity> = Set(),
  hard_linked: Map<Identity, Skippable> = Map(),
  holes: List<(FileId, Int)> = [],  // those of the files that aren't hard-linked
}

pub fn Storage.new() -> Storage { Storage {} }

// Takes the files in the order of their ids.
pub fn Storage.add_file(edit self, identity: Identity, contents: Contents) {
  file = @identities.size
  @identities.push(identity)
  if contents.hard_link_id is some(id) {
    @hard_linked.get_or_insert(id, Skippable { names: [], holes: contents.holes }).names.push(file)
  } else if contents.holes > 0 {
    @holes.push((file, contents.holes))
  }
}

pub fn Storage.add_folder(edit self, identity: Identity, first_file: FileId, files_end: FileId) {
  @folders.push((identity, first_file, files_end))
}

pub fn Storage.add_symlink_target(edit self, target: Identity) { @symlink_targets.add(target) }

// By file, whether a followed link leads to it or to a folder above it. A folder is listed once
// under each of its names, and a file may have come too late for some of those listings.
pub fn Storage.reached_by_symlinks(self) -> List<Bool> {
  var reached = copy @symlink_targets
  for (identity, first_file, files_end) in @folders {
    if @symlink_targets.has(identity) { reached.extend(@identities[first_file..files_end]) }
  }

  @identities.map(identity => reached.has(identity))
}

// Each file is in at most one of the results. `is_reached` is from `reached_by_symlinks`.
pub fn Storage.skippable(self, is_reached: [Bool]) -> List<Skippable> {
  var repeats = Map<Identity, Skippable>(), found = List<Skippable>()
  for file, identity in @identities {
    if is_reached[file] and not @hard_linked.has(identity) {
      edit repeat =
        repeats.get_or_insert(identity, Skippable { names: [], holes: 0, is_repeat: true })
      repeat.names.push(file)
    }
  }

  for (file, holes) in @holes {
    if edit repeats.get(@identities[file]) is some(repeat) {
      repeat.holes = holes
    } else {
      found.push(Skippable { names: [file], holes })
    }
  }

  for _, each in @hard_linked {
    if each.has_bytes_to_skip() { found.push(each) }
  }

  for _, each in repeats {
    if each.has_bytes_to_skip() { found.push(each) }
  }

  found
}
