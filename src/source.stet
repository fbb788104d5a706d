// Surveys the source folder on the disk. It lists folders and never opens a file.
import file_details
import io
import system { FileTime }
import unix { FileInfo, Metadata }
import ./cutoff { Cutoff }
import ./links { Trail, identity_of }
import ./selection { PathError, PathFault, Selection }
import ./survey { Contents, Entry, Survey }

const time_between_notes = 5s

// A file or subfolder that can't be read is logged, and marked in the survey. A long survey logs
// how far it has got. Without a `cutoff`, no file is new.
pub fn survey_folder(
  path: Path,
  follows_links: Bool = false,
  selection: Selection? = none,
  cutoff: Cutoff? = none,
) -> Survey {
  top = io.Folder.open_to_read(path)
  if selection is some(part) {
    for only, typed in part.only {
      if fault_of(top, only) is some(fault) { fail PathError { typed, fault } }
    }
  }

  var surveyor = Surveyor {
    trail: if follows_links { Trail.new(path) } else { none },
    selection,
    cutoff,
  }

  top_entries = surveyor.entries_of(top, "")
  var names = top_entries.size, noted_at = Clock.monotonic()
  var tree = Survey.new(below => {
    if below.is_empty() { return top_entries }
    entries = {
      name = system.decode_file_name(below)
      folder = if edit surveyor.trail is some(walked) {
        walked.enter(name)
      } else {
        top.subfolder(name)
      }

      surveyor.entries_of(folder, "{name}/")
    } catch e {
      log_unreadable(e)
      return none
    }

    names += entries.size
    if Clock.monotonic() - noted_at >= time_between_notes {
      Log.line("copywatch: surveying: {names} names so far")
      noted_at = Clock.monotonic()
    }

    entries
  })

  tree.selection = take surveyor.selection
  tree
}

// Says what's wrong with a path of `--only`. If it can't be examined, the survey will warn of that.
fn fault_of(top: io.Folder, path: Str) -> PathFault? {
  details = file_details.metadata_in(top, path) catch e {
    return match e.reason {
      :link => PathFault.through_link
      :not_folder | :invalid => :missing
      else => none
    }
  }

  if details is none { :missing } else { none }
}

fn log_unreadable(reason: io.Error) { Log.line("copywatch: left out of the survey: {reason}") }

type Surveyor { trail: Trail?, selection: Selection?, cutoff: Cutoff? }

// A name whose folder has yet to be looked at. `changed` is its own time of change, even if it's a
// followed link.
data Examined { entry: Entry, changed: FileTime? = none }

// `io.list` sorts its names, which would lose the order that many copies follow. `prefix` is how
// the names' paths below the source begin.
fn Surveyor.entries_of(edit self, folder: io.Folder, prefix: Str) -> List<Entry> {
  listing = match FileInfo.read_folder(folder.handle) {
    :ok(listed) => listed
    :failed(reason) => fail folder.error("", reason)
  }

  disk = file_details.metadata_of(folder).device
  examined = listing.filter_map(listed => {
    @selected_entry(folder, disk, listed, prefix) catch e {
      log_unreadable(e)
      Examined { entry: Entry { name: listed.name, inode: 0, kind: :unreadable } }
    }
  })

  // The folder comes last, since a file may be replaced while the others are examined.
  folder_changed = file_details.metadata_of(folder).changed
  var entries = List<Entry>()
  entries.reserve(examined.size)
  for each in take examined { entries.push(@judged(each, folder_changed)) }

  @note_symlinks(entries, prefix)
  entries
}

fn Surveyor.judged(self, take examined: Examined, folder_changed: FileTime) -> Entry {
  var entry = take examined.entry
  if edit entry.kind is :file(contents)
      and examined.changed is some(changed)
      and @cutoff is some(cutoff) {
    contents.is_new = cutoff.is_new(changed, folder_changed)
  }

  entry
}

fn Surveyor.selected_entry(
  self,
  folder: io.Folder,
  disk: Int,
  listed: unix.Entry,
  prefix: Str,
) -> Examined? {
  part = @selection else return @entry_in(folder, disk, listed, 0)
  path = "{prefix}{listed.text()}"
  start_depth = part.start_depth(path)

  // A left-out name may be a disk that doesn't answer, so it's examined only to learn its kind.
  examined = if listed.kind is :link | :unknown {
    @entry_in(folder, disk, listed, start_depth) catch _ { none }
  } else {
    none
  }

  is_folder = listed.kind == :folder or examined?.entry.kind is some(:folder | :mount)
  if part.leaves_out(path, is_folder) {
    return Examined { entry: Entry { name: listed.name, inode: 0, kind: :left_out(is_folder) } }
  }

  examined else @entry_in(folder, disk, listed, start_depth)
}

// Tells the selection which of the source's files the copy takes by way of these entries.
fn Surveyor.note_symlinks(edit self, entries: [Entry], prefix: Str) {
  edit part = @selection else return
  walked = @trail else return
  for entry in entries {
    if not entry.is_followed { continue }
    name = system.decode_file_name(entry.name)
    if walked.overlap_of(name) is some(overlap) {
      part.add_other_name(overlap.below_source, "{prefix}{name}/{overlap.below_link}")
    }
  }
}

// Returns none for a name that has been removed since the listing.
fn Surveyor.entry_in(
  self,
  folder: io.Folder,
  disk: Int,
  listed: unix.Entry,
  start_depth: Size,
) -> Examined? {
  own = try file_details.metadata_in(folder, listed.text())
  target = if own.kind == :link and @trail is some(walked) {
    walked.target_of(listed.text(), start_depth)
  } else {
    none
  }

  // A copy sorts a link by its own inode, so one that leads to another disk is no mount.
  details = target else own
  is_symlink = own.kind == :link and @trail is none
  kind: survey.Kind = match details.kind {
    :folder => if own.device == disk or target is not none { :folder } else { :mount }
    else => :file(Contents { ..contents_of(details), is_symlink })
  }

  entry = Entry {
    name: listed.name,
    inode: own.inode,
    kind,
    identity: identity_of(details),
    is_followed: target is not none,
  }

  Examined { entry, changed: own.changed }
}

const block_bytes = 512

fn contents_of(details: Metadata) -> Contents {
  if details.kind != :file { return Contents { size: 0 } }
  has_holes = details.blocks < details.size.ceil_div(block_bytes)
  Contents {
    size: details.size,
    holes: if has_holes { details.size - details.blocks * block_bytes } else { 0 },
    hard_link_id: if details.links > 1 { identity_of(details) } else { none },
  }
}
