// Times the copy under each remaining order, and gives a range that covers them all.
import ./inference { Candidate }
import ./orders { Order }
import ./pace { Pace, Span, Work }
import ./survey { Survey }
import ./tracker { Tracker }

// Measuring a stretch runs through every file, and a much shorter one would be mostly sampling
// noise.
const shortest_stretch = 250ms

// Orders differ in what lay between two sightings, so each has a pace of its own. `done` is the
// work that it puts behind the copy at the start of the current stretch.
data Timing { pace: Pace, done: Work }

pub type Forecast { timings: Map<Order, Timing> = Map(), stretch_start: MonotonicTime? = none }

pub fn Forecast.new() -> Forecast { Forecast {} }

// Call it right after a new file or offset is seen, when the work done is known exactly. At other
// times an offset may lag by gigabytes, which would pass for a cost per file.
pub fn Forecast.note_movement(edit self, tracker: Tracker, sizes: [Int], now: MonotonicTime) {
  if tracker.sightings == 0 and tracker.guess is none { return }
  if @stretch_start is some(start) and now - start < shortest_stretch { return }

  @timings = Map.of(tracker.inference.remaining, candidate => {
    done = work_done(candidate, tracker, sizes)
    (
      candidate.ranking.order,
      Timing { pace: @pace_so_far(candidate.ranking.order, done, now), done },
    )
  })

  @stretch_start = now
}

// Counts the current stretch once it's long enough, so a huge file or a stall shows while it lasts.
fn Forecast.pace_so_far(self, order: Order, done: Work, now: MonotonicTime) -> Pace {
  start = @stretch_start else return Pace.new()
  timing = @timing_of(order)
  var pace = timing.pace
  if now - start >= shortest_stretch {
    // A file that's opened again starts from offset 0, which is no progress, but undoes none.
    bytes = max(done.bytes - timing.done.bytes, 0)
    pace.add(Work { files: done.files - timing.done.files, bytes }, now - start)
  }

  pace
}

fn Forecast.timing_of(self, order: Order) -> Timing {
  @timings.get(order) else panic("a dropped order never comes back")
}

// The files that have been opened under this order, and the bytes of them that have been read.
fn work_done(candidate: Candidate, tracker: Tracker, sizes: [Int]) -> Work {
  ranks = candidate.ranking.ranks
  reached = if tracker.guess is some(file) { Int(ranks[file]) } else { candidate.reached }
  var bytes = 0
  for file, size in sizes {
    bytes += if ranks[file] <= reached { size } else { 0 }
  }

  for reading in tracker.current {
    if ranks[reading.file] <= reached { bytes -= sizes[reading.file] - reading.offset }
  }

  Work { files: reached + 1, bytes }
}

pub data Estimate { time_left: Span, per_file: Span, per_megabyte: Span }

// Returns none until a file is sighted or read further, and when no order remains.
pub fn Forecast.estimate(self, tracker: Tracker, tree: Survey, now: MonotonicTime) -> Estimate? {
  if @stretch_start is none { return none }

  // Some copies never move a file's offset. So a file that's still at 0 may have even its cost per
  // file still to pay, or be all but finished.
  unmoved = tracker.current.filter(reading => reading.offset == 0)
  unmoved_bytes = unmoved.sum(reading => tree.sizes[reading.file])

  var covered: Estimate? = none
  for candidate in tracker.inference.remaining {
    order = candidate.ranking.order
    done = work_done(candidate, tracker, tree.sizes)
    ahead = Work { files: tree.files.size - done.files, bytes: tree.total_bytes - done.bytes }
    most_ahead = Work { ..ahead, files: ahead.files + unmoved.size }
    var estimate = Estimate.of(@pace_so_far(order, done, now), most_ahead)

    // If it's all but finished, the current stretch went on bytes that weren't seen, and so says
    // nothing of the costs.
    if not unmoved.is_empty() {
      least_ahead = Work { ..ahead, bytes: ahead.bytes - unmoved_bytes }
      estimate = estimate.covering(Estimate.of(@timing_of(order).pace, least_ahead))
    }

    covered = covered?.covering(estimate) else estimate
  }

  covered
}

fn Estimate.of(pace: Pace, ahead: Work) -> Estimate {
  Estimate {
    time_left: pace.time_for(ahead),
    per_file: pace.cost_of(Work { files: 1, bytes: 0 }),
    per_megabyte: pace.cost_of(Work { files: 0, bytes: 1_000_000 }),
  }
}

fn Estimate.covering(self, other: Estimate) -> Estimate {
  Estimate {
    time_left: @time_left.covering(other.time_left),
    per_file: @per_file.covering(other.per_file),
    per_megabyte: @per_megabyte.covering(other.per_megabyte),
  }
}
