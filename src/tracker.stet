// Turns samples of open files into sightings.
part tracker_harm

import ./inference { Inference, Status, puts_behind }
import ./orders { Ranking }
import ./process { OpenFile, Sample }
import ./survey { FileId, Survey }

// A surveyed file that's open, and how many of its surveyed bytes have been read.
pub data Reading { file: FileId, offset: Int }

// What the process had open when the tool attached. Any of it may have been so for hours, as a
// script or a list of names is, and is read further and closed just as the copy's own file is. So
// it's never a sighting or a stray. `files` has the ids of those `paths` that could otherwise be
// sighted.
pub data FirstSample { paths: Set<List<u8>>, files: Set<FileId> }

spec fn FirstSample.is_of(self, tree: Survey, sampled: [OpenFile]) -> Bool {
  (every path: List<u8> {
    @paths.has(path) == any open in sampled { open.path == path }
  }) and every file in 0..tree.files.size { @files.has(file) == shows(tree, sampled, file) }
}

// What shows where the copy is. Each sighting starts it afresh.
pub data Whereabouts {
  // Until there's a sighting, the files of the first sample stand in for these. A copy that dies in
  // the middle of a file closes it too, so they stay current until another is sighted.
  last_sighted: List<FileId> = [],
  // Until there's a sighting, the first file to be read further. It may be no part of the copy, so
  // only the position and the time can rest on it, and never a count.
  guess: FileId? = none,
  last_new_file: FileId? = none,  // the last new file to be opened since the last sighting
}

// The current file that shows it best. Of those sighted together, one that's still open is last.
fn Whereabouts.best_of(self, current: [Reading]) -> Reading? {
  guessed = current.first_where(reading => @guess == reading.file)
  new_file = current.first_where(reading => @last_new_file == reading.file)
  guessed else new_file else current.last_where(reading => @last_sighted.has(reading.file))
}

pub type Tracker {
  pub readonly inference: Inference,
  // By file, whether the survey or any sample has found it new. Its turn can't be known.
  pub readonly is_new: List<Bool>,
  pub readonly first_sample: FirstSample? = none,
  // The files of the latest sample that had any, after the last sighted ones that it lacked.
  pub readonly current: List<Reading> = [],
  pub readonly sightings: Int = 0,
  pub readonly whereabouts: Whereabouts = Whereabouts {},
}
  claim @is_new.size == @inference.seen.size
  claim every reading in @current { reading.file < @inference.seen.size }
  claim every file in @whereabouts.last_sighted { has_file(@current, file) }
  claim if @first_sample is none { @current.is_empty() }

pub spec fn has_file(open: [Reading], file: Int) -> Bool {
  any reading in open { reading.file == file }
}

// The sample has this surveyed file, and no followed link leads to it.
spec fn shows(tree: Survey, sampled: [OpenFile], file: Int) -> Bool {
  any open in sampled {
    tree.find(open.path) is some(found) and found == file and not tree.is_unsightable[found]
  }
}

pub spec fn shows_new(tree: Survey, sampled: [OpenFile], file: Int) -> Bool {
  any open in sampled {
    open.is_new and tree.find(open.path) is some(found) and found == file
  }
}

// The sample has this file newly open, the first sample didn't have it, and it isn't new.
spec fn Tracker.sights(self, tree: Survey, sampled: [OpenFile], file: FileId) -> Bool {
  shows(tree, sampled, file)
    and @first_sample is some(first)
    and not first.files.has(file)
    and not has_file(@current, file)
    and not (@is_new[file] or shows_new(tree, sampled, file))
}

pub fn Tracker.new(tree: Survey) -> Tracker {
  inference = Inference.new(orders.rank_known_orders(tree), tree.files.size)
  Tracker { inference, is_new: tree.is_new }
}

pub fn Tracker.observe(edit self, tree: Survey, sampled: [OpenFile]) {
  proved require tree.files.size == @inference.seen.size
  claim @inference.seen.size == old @inference.seen.size

  spec file_count = tree.files.size
  spec before = old self
  claim every file in 0..file_count {
    @inference.seen[file] == (before.inference.seen[file] or before.sights(tree, sampled, file))
  }

  // A file that's found to be new stays so.
  claim every file in 0..file_count {
    @is_new[file] == (before.is_new[file] or shows_new(tree, sampled, file))
  }

  // Exactly the orders that a sighting contradicts are dropped.
  claim every ranking: Ranking {
    @inference.has_order(ranking)
      == (before.inference.has_order(ranking) and every file in 0..file_count {
        not (before.sights(tree, sampled, file)
          and puts_behind(ranking, before.inference.seen, file))
      })
  }

  // Each open file is current, and so is each that was sighted last.
  claim every file in 0..file_count {
    if shows(tree, sampled, file) { has_file(@current, file) }
  }

  claim every file in 0..file_count {
    if before.sights(tree, sampled, file) { @whereabouts.last_sighted.has(file) }
  }

  // No other file becomes current.
  claim every reading in @current {
    has_file(before.current, reading.file) or shows(tree, sampled, reading.file)
  }

  claim before.first_sample is none
    or @whereabouts.last_sighted == before.whereabouts.last_sighted
    or any file in 0..file_count { before.sights(tree, sampled, file) }

  // The first sample is remembered for good.
  claim if before.first_sample is none {
    @first_sample is some(first) and first.is_of(tree, sampled)
  } else {
    @first_sample == before.first_sample
  }

  @note_new(tree, sampled)
  open = readings(tree, sampled)
  files = open.map(reading => reading.file)
  first = @first_sample else {
    @first_sample = FirstSample {
      paths: Set.of(sampled.map(each => each.path)),
      files: Set.of(files),
    }

    @whereabouts = Whereabouts { last_sighted: files }
    @current = open
    return
  }

  if open.is_empty() { return }

  opened = files.filter(file => not first.files.has(file) and offset_in(@current, file) is none)
  sighted = opened.filter(file => not @is_new[file])

  // Without this step, the claim about dropped orders takes a long search.
  prove every file in 0..file_count { sighted.has(file) == before.sights(tree, sampled, file) }
  if not sighted.is_empty() {
    @inference.sight(sighted)
    @sightings += sighted.size
    @whereabouts = Whereabouts { last_sighted: sighted }
  } else {
    @whereabouts.last_new_file = opened.last() else @whereabouts.last_new_file
    if @sightings == 0 and @whereabouts.guess is none { @whereabouts.guess = @read_further(open) }
  }

  closed = @current.filter(
    reading => @whereabouts.last_sighted.has(reading.file) and not files.has(reading.file)
  )

  // A sample that races with a close has no offset, which mustn't undo an earlier one.
  @current = closed + open.map(reading => {
    Reading { ..reading, offset: max(reading.offset, offset_in(@current, reading.file) else 0) }
  })
}

// The first of the open files to have moved on since the last sample, apart from new ones.
fn Tracker.read_further(self, open: [Reading]) -> FileId? {
  open.first_where(reading => {
    not @is_new[reading.file] and reading.offset > (offset_in(@current, reading.file) else 0)
  })?.file
}

fn Tracker.note_new(edit self, tree: Survey, sampled: [OpenFile]) {
  claim @is_new.size == old @is_new.size and every file in 0..@is_new.size {
    @is_new[file] == ((old @is_new)[file] or shows_new(tree, sampled, file))
  }

  for open in sampled {
    if open.is_new and tree.find(open.path) is some(file) { @is_new[file] = true }
  }
}

fn offset_in(open: [Reading], file: FileId) -> Int? {
  open.first_where(reading => reading.file == file)?.offset
}

// Leaves out unsightable files and those that the survey lacks, and has each file once.
fn readings(tree: Survey, sampled: [OpenFile]) -> List<Reading> {
  claim every reading in result {
    reading.file < tree.files.size and shows(tree, sampled, reading.file)
  }

  claim every file in 0..tree.files.size {
    if shows(tree, sampled, file) { has_file(result, file) }
  }

  var offsets = Map<FileId, Int>()
  for open in sampled {
    file = tree.find(open.path) else continue
    if tree.is_unsightable[file] { continue }
    edit offset = offsets.get_or_insert(file, 0)
    offset = max(offset, min(open.offset, tree.sizes[file]))  // The file may have grown.
  }

  // Without this step, the second claim takes a long search.
  prove every open in sampled {
    if tree.find(open.path) is some(file) { tree.is_unsightable[file] or offsets.has(file) }
  }

  offsets.map((file, offset) => Reading { file, offset })
}

pub fn Tracker.position(self) -> Reading? { @whereabouts.best_of(@current) }

pub fn Tracker.new_file_count(self) -> Int { @is_new.count(is_new => is_new) }

pub fn Tracker.statuses(self) -> List<Status> {
  claim result.size == @inference.seen.size

  var statuses = @inference.statuses(@current.map(reading => reading.file))
  for file, is_new in @is_new {
    if is_new and statuses[file] != :current { statuses[file] = :unknown }
  }

  statuses
}
