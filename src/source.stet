// Surveys the source folder on the disk. It lists folders and never opens a file.
import file_details
import io
import system
import unix { FileInfo, Metadata }
import ./survey { Contents, Entry, LinkId, Survey }

const time_between_notes = 5s

// A file or subfolder that can't be read is logged, and marked in the survey. A long survey logs
// how far it has got.
pub fn survey_folder(path: Path, _follows_links: Bool = false) -> Survey {
  top = io.Folder.open_to_read(path)
  top_entries = entries_of(top)
  var names = top_entries.size, noted_at = Clock.monotonic()
  Survey.new(below => {
    if below.is_empty() { return top_entries }
    entries = entries_of(top.subfolder(system.decode_file_name(below))) catch e {
      log_left_out(e)
      return none
    }

    names += entries.size
    if Clock.monotonic() - noted_at >= time_between_notes {
      Log.line("copywatch: surveying: {names} names so far")
      noted_at = Clock.monotonic()
    }

    entries
  })
}

fn log_left_out(reason: io.Error) { Log.line("copywatch: left out of the survey: {reason}") }

// `io.list` sorts its names, which would lose the order that many copies follow.
fn entries_of(folder: io.Folder) -> List<Entry> {
  listing = match FileInfo.read_folder(folder.handle) {
    :ok(listed) => listed
    :failed(reason) => fail folder.error("", reason)
  }

  disk = file_details.metadata_of(folder).device
  var entries = List<Entry>()
  for listed in take listing {
    found = file_details.metadata_in(folder, listed.text()) catch e {
      log_left_out(e)
      entries.push(Entry { name: listed.name, inode: 0, kind: :unreadable })
      continue
    }

    details = found else continue  // It has been removed since the listing.
    kind: survey.Kind = match details.kind {
      :folder => if details.device == disk { :folder } else { :mount }
      :file => :file(contents_of(details))
      else => :file(Contents { size: 0 })
    }

    entries.push(Entry { name: listed.name, inode: details.inode, kind })
  }

  entries
}

const block_bytes = 512

fn contents_of(details: Metadata) -> Contents {
  has_holes = details.blocks < details.size.ceil_div(block_bytes)
  Contents {
    size: details.size,
    holes: if has_holes { details.size - details.blocks * block_bytes } else { 0 },
    link_id: if details.links > 1 {
      LinkId { disk: details.device, inode: details.inode }
    } else {
      none
    },
  }
}
