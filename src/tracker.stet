// Turns samples of open files into sightings.
import ./inference { Inference, Status }
import ./orders
import ./process { OpenFile }
import ./survey { FileId, Survey }

// A surveyed file that's open, and how many of its surveyed bytes have been read.
pub data Reading { file: FileId, offset: Int }

pub type Tracker {
  pub readonly inference: Inference,
  // From the latest sample that had any. A copy that dies in the middle of a file closes it too, so
  // a file stays current until another is seen.
  pub readonly current: List<Reading> = [],
  pub readonly latest: FileId? = none,  // the file that was sighted last
  pub readonly sightings: Int = 0,
  // What the first sample found, until there's a sighting. It's none before that sample.
  found_open: List<Reading>? = none,
}

pub fn Tracker.new(tree: Survey) -> Tracker {
  Tracker { inference: Inference.new(orders.rank_known_orders(tree), tree.files.size) }
}

pub fn Tracker.observe(edit self, tree: Survey, sampled: [OpenFile]) {
  open = readings(tree, sampled)
  found_open = @found_open else {
    (@found_open, @current) = (open, open)
    return
  }

  if open.is_empty() { return }

  // A file that was already open may have been so for hours, as a script in the source folder is.
  // It's a sighting only if it's read further or closed, and no other file was sighted before that.
  stirred = found_open.filter(reading => not open.has(reading))
  opened = open.filter(reading => @offset_in(reading.file) is none)
  @sight(stirred)
  @sight(opened)

  // A sample that races with a close has no offset, which mustn't undo an earlier one.
  @current = open.map(reading => {
    Reading { ..reading, offset: max(reading.offset, @offset_in(reading.file) else 0) }
  })
}

fn Tracker.sight(edit self, sighted: [Reading]) {
  last = sighted.last() else return
  @inference.sight(sighted.map(reading => reading.file))
  @latest = last.file
  @sightings += sighted.size
  @found_open = []
}

fn Tracker.offset_in(self, file: FileId) -> Int? {
  @current.first_where(reading => reading.file == file)?.offset
}

// Leaves out folders and files that are newer than the survey, and has each file once.
fn readings(tree: Survey, sampled: [OpenFile]) -> List<Reading> {
  var offsets = Map<FileId, Int>()
  for open in sampled {
    file = tree.find(open.path) else continue
    edit offset = offsets.get_or_insert(file, 0)
    offset = max(offset, min(open.offset, tree.sizes[file]))  // The file may have grown.
  }

  offsets.map((file, offset) => Reading { file, offset })
}

// The open file that best shows where the copy is.
pub fn Tracker.position(self) -> Reading? {
  @current.first_where(reading => @latest == reading.file) else @current.last()
}

pub fn Tracker.statuses(self) -> List<Status> {
  claim result.size == @inference.seen.size

  @inference.statuses(@current.map(reading => reading.file))
}
