// Times the copy under each remaining order, and gives a range that covers them all.
import ./inference { Candidate, Reach }
import ./orders { Order }
import ./pace { Pace, Span, Work, no_work }
import ./survey { Survey }
import ./tracker { Tracker }

// Measuring a stretch runs through every file, and a much shorter one would be mostly sampling
// noise.
const shortest_stretch = 250ms

// Orders differ in what lay between two sightings, so each has a pace of its own. `start` is where
// it puts the copy at the start of the current stretch.
data Timing { pace: Pace, start: Standing }

// The work that an order puts behind the copy, and ahead of it. The zones in which nothing has been
// sighted are `unplaced`, and may be either.
data Standing { done: Work, ahead: Work, unplaced: Work }

pub type Forecast { timings: Map<Order, Timing> = Map(), stretch_start: MonotonicTime? = none }

pub fn Forecast.new() -> Forecast { Forecast {} }

// Call it right after a new file or offset is seen, when the work done is known exactly. At other
// times an offset may lag by gigabytes, which would pass for a cost per file.
pub fn Forecast.note_movement(edit self, tracker: Tracker, tree: Survey, now: MonotonicTime) {
  if tracker.sightings == 0 and tracker.guess is none { return }
  if @stretch_start is some(start) and now - start < shortest_stretch { return }

  @timings = Map.of(tracker.inference.remaining, candidate => {
    order = candidate.ranking.order
    standing = Standing.of(candidate, tracker, tree)
    (order, Timing { pace: @pace_so_far(order, standing, now), start: standing })
  })

  @stretch_start = now
}

// Counts the current stretch once it's long enough, so a huge file or a stall shows while it lasts.
fn Forecast.pace_so_far(self, order: Order, standing: Standing, now: MonotonicTime) -> Pace {
  start = @stretch_start else return Pace.new()
  timing = @timing_of(order)
  var pace = timing.pace

  // A zone's first sighting may put files behind the copy that it passed hours ago.
  if now - start >= shortest_stretch and standing.unplaced == timing.start.unplaced {
    work = standing.done.minus(timing.start.done)

    // A file that's opened again starts from offset 0, which is no progress, but undoes none.
    pace.add(Work { ..work, bytes: max(work.bytes, 0) }, now - start)
  }

  pace
}

fn Forecast.timing_of(self, order: Order) -> Timing {
  @timings.get(order) else panic("a dropped order never comes back")
}

// What's done is the files that have been opened, and the bytes of them that have been read.
fn Standing.of(candidate: Candidate, tracker: Tracker, tree: Survey) -> Standing {
  ranking = candidate.ranking
  var reach: Reach = copy candidate.reach
  if tracker.guess is some(file) { reach.add(ranking, file) }

  var done = no_work, unplaced = no_work
  for file, size in tree.sizes {
    reached = reach.in_zone(ranking.zone_of(file))
    if ranking.ranks[file] <= reached { done = done.plus(Work { files: 1, bytes: size }) }
    if reached == -1 { unplaced = unplaced.plus(Work { files: 1, bytes: size }) }
  }

  for reading in tracker.current {
    if ranking.ranks[reading.file] <= reach.in_zone(ranking.zone_of(reading.file)) {
      done.bytes -= tree.sizes[reading.file] - reading.offset
    }
  }

  all = Work { files: tree.files.size, bytes: tree.total_bytes }
  Standing { done, ahead: all.minus(done).minus(unplaced), unplaced }
}

pub data Estimate { time_left: Span, per_file: Span, per_megabyte: Span }

// Returns none until a file is sighted or read further, and when no order remains.
pub fn Forecast.estimate(self, tracker: Tracker, tree: Survey, now: MonotonicTime) -> Estimate? {
  if @stretch_start is none { return none }

  // Some copies never move a file's offset. So a file that's still at 0 may have even its cost per
  // file still to pay, or be all but finished.
  unmoved = tracker.current.filter(reading => reading.offset == 0)
  unmoved_bytes = unmoved.sum(reading => tree.sizes[reading.file])

  var covered: Estimate? = none
  for candidate in tracker.inference.remaining {
    order = candidate.ranking.order
    standing = Standing.of(candidate, tracker, tree)
    pace = @pace_so_far(order, standing, now)
    ahead = standing.ahead.plus(Work { files: unmoved.size, bytes: 0 })
    var estimate =
      Estimate.of(pace, ahead).covering(Estimate.of(pace, ahead.plus(standing.unplaced)))

    // If it's all but finished, the current stretch went on bytes that weren't seen, and so says
    // nothing of the costs.
    if not unmoved.is_empty() {
      least_ahead = standing.ahead.minus(Work { files: 0, bytes: unmoved_bytes })
      estimate = estimate.covering(Estimate.of(@timing_of(order).pace, least_ahead))
    }

    covered = covered?.covering(estimate) else estimate
  }

  covered
}

fn Estimate.of(pace: Pace, ahead: Work) -> Estimate {
  Estimate {
    time_left: pace.time_for(ahead),
    per_file: pace.cost_of(Work { files: 1, bytes: 0 }),
    per_megabyte: pace.cost_of(Work { files: 0, bytes: 1_000_000 }),
  }
}

fn Estimate.covering(self, other: Estimate) -> Estimate {
  Estimate {
    time_left: @time_left.covering(other.time_left),
    per_file: @per_file.covering(other.per_file),
    per_megabyte: @per_megabyte.covering(other.per_megabyte),
  }
}
