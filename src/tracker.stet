// Turns samples of open files into sightings.
import ./inference { Inference, Status }
import ./orders
import ./process { OpenFile }
import ./survey { FileId, Survey }

// A surveyed file that's open, and how many of its surveyed bytes have been read.
pub data Reading { file: FileId, offset: Int }

pub type Tracker {
  pub readonly inference: Inference,
  // The files of the latest sample that had any, after those of `newest` that it lacked.
  pub readonly current: List<Reading> = [],
  pub readonly sightings: Int = 0,
  // Until there's a sighting, the first file to be read further. It may be no part of the copy, so
  // only the position and the time can rest on it, and never a count.
  pub readonly guess: FileId? = none,
  // The files that were sighted last, or until then those of the first sample. A copy that dies in
  // the middle of a file closes it too, so they stay current until another is sighted.
  newest: List<FileId> = [],
  found_open: List<FileId>? = none,  // what the first sample found, or none before that sample
}

pub fn Tracker.new(tree: Survey) -> Tracker {
  Tracker { inference: Inference.new(orders.rank_known_orders(tree), tree.files.size) }
}

pub fn Tracker.observe(edit self, tree: Survey, sampled: [OpenFile]) {
  open = readings(tree, sampled)
  files = open.map(reading => reading.file)
  found_open = @found_open else {
    (@found_open, @newest, @current) = (files, files, open)
    return
  }

  if open.is_empty() { return }

  // A file that was already open may have been so for hours, as a script or a list of names is.
  // Those are read further and closed just as the copy's own file is, so it's never a sighting.
  @sight(files.filter(file => not found_open.has(file) and @offset_in(file) is none))
  if @sightings == 0 and @guess is none {
    @guess = open.first_where(reading => reading.offset > (@offset_in(reading.file) else 0))?.file
  }

  closed = @current.filter(reading => @newest.has(reading.file) and not files.has(reading.file))

  // A sample that races with a close has no offset, which mustn't undo an earlier one.
  @current = closed + open.map(reading => {
    Reading { ..reading, offset: max(reading.offset, @offset_in(reading.file) else 0) }
  })
}

fn Tracker.sight(edit self, sighted: [FileId]) {
  if sighted.is_empty() { return }
  @inference.sight(sighted)
  @newest = sighted
  @sightings += sighted.size
  @guess = none
}

fn Tracker.offset_in(self, file: FileId) -> Int? {
  @current.first_where(reading => reading.file == file)?.offset
}

// Leaves out folders and files that are newer than the survey, and has each file once.
fn readings(tree: Survey, sampled: [OpenFile]) -> List<Reading> {
  var offsets = Map<FileId, Int>()
  for open in sampled {
    file = tree.find(open.path) else continue
    edit offset = offsets.get_or_insert(file, 0)
    offset = max(offset, min(open.offset, tree.sizes[file]))  // The file may have grown.
  }

  offsets.map((file, offset) => Reading { file, offset })
}

// The current file that best shows where the copy is. Of the newest, one that's still open is last.
pub fn Tracker.position(self) -> Reading? {
  guessed = @current.first_where(reading => @guess == reading.file)
  guessed else @current.last_where(reading => @newest.has(reading.file))
}

pub fn Tracker.statuses(self) -> List<Status> {
  claim result.size == @inference.seen.size

  @inference.statuses(@current.map(reading => reading.file))
}
