// Surveys the source folder on the disk. It lists folders and never opens a file.
import file_details
import io
import system
import unix { FileInfo, Metadata }
import ./links { Trail, identity_of }
import ./survey { Contents, Entry, Identity, Survey }

const time_between_notes = 5s

// A file or subfolder that can't be read is logged, and marked in the survey. A long survey logs
// how far it has got.
pub fn survey_folder(path: Path, follows_links: Bool = false) -> Survey {
  top = io.Folder.open_to_read(path)
  var trail: Trail? = if follows_links { Trail.new(path) } else { none }
  top_entries = entries_of(top, trail)
  var names = top_entries.size, noted_at = Clock.monotonic()
  Survey.new(below => {
    if below.is_empty() { return top_entries }
    entries = {
      name = system.decode_file_name(below)
      folder = if edit trail is some(walked) { walked.enter(name) } else { top.subfolder(name) }
      entries_of(folder, trail)
    } catch e {
      log_left_out(e)
      return none
    }

    names += entries.size
    if Clock.monotonic() - noted_at >= time_between_notes {
      Log.line("copywatch: surveying: {names} names so far")
      noted_at = Clock.monotonic()
    }

    entries
  })
}

fn log_left_out(reason: io.Error) { Log.line("copywatch: left out of the survey: {reason}") }

// `io.list` sorts its names, which would lose the order that many copies follow.
fn entries_of(folder: io.Folder, trail: Trail?) -> List<Entry> {
  listing = match FileInfo.read_folder(folder.handle) {
    :ok(listed) => listed
    :failed(reason) => fail folder.error("", reason)
  }

  disk = file_details.metadata_of(folder).device
  var entries = List<Entry>()
  for listed in take listing {
    (details, target) = {
      // A name that's missing has been removed since the listing.
      own = file_details.metadata_in(folder, listed.text()) else continue
      (
        own,
        if own.kind == :link and trail is some(walked) {
          walked.target_of(listed.text())
        } else {
          none
        },
      )
    } catch e {
      log_left_out(e)
      entries.push(Entry { name: listed.name, inode: 0, kind: :unreadable })
      continue
    }

    // A copy sorts a link by its own inode, so one that leads to another disk is no mount.
    reached = target else details
    kind: survey.Kind = match reached.kind {
      :folder => if details.device == disk or target is not none { :folder } else { :mount }
      :file => :file(contents_of(reached))
      else => :file(Contents { size: 0 })
    }

    entries.push(Entry {
      name: listed.name,
      inode: details.inode,
      kind,
      identity: identity_of(reached),
      is_followed: target is not none,
    })
  }

  entries
}

const block_bytes = 512

fn contents_of(details: Metadata) -> Contents {
  has_holes = details.blocks < details.size.ceil_div(block_bytes)
  Contents {
    size: details.size,
    holes: if has_holes { details.size - details.blocks * block_bytes } else { 0 },
    link_id: if details.links > 1 { identity_of(details) } else { none },
  }
}
