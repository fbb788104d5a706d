// Times the copy under each remaining order and each habit, and gives a range that covers them all.
import ./habits { Habit }
import ./orders { Order }
import ./pace { Pace, Span, Work }
import ./standings { Standing }
import ./survey { Survey }
import ./tracker { Tracker }

// Measuring a stretch runs through every file, and a much shorter one would be mostly sampling
// noise.
const shortest_stretch = 250ms

// The time in a new file is only left out between two samples that have it, so up to one interval
// at each end is not.
const unseen_per_new_file = 20ms

// One account of what the copy does.
data Model { order: Order, habit: Habit }

// Models differ in what lay between two sightings, so each has a pace of its own. `start` is where
// it puts the copy at the start of the current stretch.
data Timing { pace: Pace, start: Standing }

pub type Forecast { timings: Map<Model, Timing> = Map(), stretch_start: MonotonicTime? = none }

pub fn Forecast.new() -> Forecast { Forecast {} }

// Call it right after a new file or offset is seen, when the work done is known exactly. At other
// times an offset may lag by gigabytes, which would pass for a cost per file.
pub fn Forecast.note_movement(edit self, tracker: Tracker, tree: Survey, now: MonotonicTime) {
  if tracker.sightings == 0 and tracker.guess is none { return }
  if @stretch_start is some(start) and now - start < shortest_stretch { return }

  @timings = Map.of(models(tracker, tree), ((model, start)) => {
    (model, Timing { pace: @pace_so_far(model, start, now), start })
  })

  @stretch_start = now
}

// Takes time that went on a new file out of the current stretch, since that work is never counted.
pub fn Forecast.leave_out(edit self, time: Duration) {
  @stretch_start = @stretch_start.map(start => start + time)
}

fn models(tracker: Tracker, tree: Survey) -> List<(Model, Standing)> {
  tracker.inference.remaining.flat_map(candidate => {
    standings.measure(candidate, tracker, tree)
      .map(((habit, measured)) => (Model { order: candidate.ranking.order, habit }, measured))
  })
}

// Counts the current stretch once it's long enough, so a huge file or a stall shows while it lasts.
fn Forecast.pace_so_far(self, model: Model, standing: Standing, now: MonotonicTime) -> Pace {
  start = @stretch_start else return Pace.new()
  timing = @timing_of(model)
  var pace = timing.pace

  // A zone's first sighting may put files behind the copy that it passed hours ago.
  if now - start >= shortest_stretch and standing.unplaced == timing.start.unplaced {
    work = standing.done.minus(timing.start.done)

    // A file that's opened again starts from offset 0, which is no progress, but undoes none.
    pace.add(Work { ..work, bytes: max(work.bytes, 0) }, now - start)
  }

  pace
}

fn Forecast.timing_of(self, model: Model) -> Timing {
  @timings.get(model) else panic("a dropped order never comes back")
}

pub data Estimate { time_left: Span, per_file: Span, per_megabyte: Span }

// Returns none until a file is sighted or read further, and when no order remains.
pub fn Forecast.estimate(self, tracker: Tracker, tree: Survey, now: MonotonicTime) -> Estimate? {
  start = try @stretch_start

  // Some copies never move a file's offset. So a file that's still at 0 may have even its cost per
  // file still to pay, or be all but finished.
  unmoved = tracker.current.filter(reading => reading.offset == 0)
  unmoved_bytes = unmoved.sum(reading => tree.sizes[reading.file])

  has_unsightable = tree.is_unsightable.has(true)
  unseen = unseen_per_new_file * tracker.new_file_count()
  var covered: Estimate? = none
  for (model, standing) in models(tracker, tree) {
    pace = @pace_so_far(model, standing, now)
    ahead = standing.ahead.plus(Work { files: unmoved.size, bytes: 0 })
    var estimate =
      Estimate.of(pace, ahead).covering(Estimate.of(pace, ahead.plus(standing.unplaced)))

    // If it's all but finished, the current stretch went on bytes that weren't seen, and so says
    // nothing of the costs.
    if not unmoved.is_empty() {
      least_ahead = Work { ..standing.ahead, bytes: max(standing.ahead.bytes - unmoved_bytes, 0) }
      estimate = estimate.covering(Estimate.of(@timing_of(model).pace, least_ahead))
    }

    // Among unsightable files the copy seems to stall, so the current stretch may have gone on work
    // that still counts as ahead.
    if has_unsightable {
      least = @timing_of(model).pace.time_for(standing.ahead).low - (now - start).float_seconds()
      estimate.time_left.low = min(estimate.time_left.low, max(least, 0.0))
    }

    // That much of the time may have gone on new files, or on others that slipped by between them.
    if unseen > 0s {
      least = min(estimate.time_left.low, pace.least_time_for(standing.ahead, unseen))
      estimate.time_left.low = max(least - unseen.float_seconds(), 0.0)
    }

    covered = covered?.covering(estimate) else estimate
  }

  covered
}

fn Estimate.of(pace: Pace, ahead: Work) -> Estimate {
  Estimate {
    time_left: pace.time_for(ahead),
    per_file: pace.cost_of(Work { files: 1, bytes: 0 }),
    per_megabyte: pace.cost_of(Work { files: 0, bytes: 1_000_000 }),
  }
}

fn Estimate.covering(self, other: Estimate) -> Estimate {
  Estimate {
    time_left: @time_left.covering(other.time_left),
    per_file: @per_file.covering(other.per_file),
    per_megabyte: @per_megabyte.covering(other.per_megabyte),
  }
}
