// Times the copy under each remaining order and each habit, and gives a range that covers them all.
import ./habits { Habit }
import ./orders { Order }
import ./outlook { BlindSpots, Estimate, Outlook }
import ./pace { Pace, Work }
import ./process { OpenFile }
import ./standings { Standing }
import ./survey { FileId, Survey }
import ./tracker { Tracker }

// Measuring a stretch runs through every file, and a much shorter one would be mostly sampling
// noise.
const shortest_stretch = 250ms

// One account of what the copy does.
data Model { order: Order, habit: Habit }

// Models differ in what lay between two sightings, so each has a pace of its own. `start` is where
// it puts the copy at the start of the current stretch.
data Timing { pace: Pace, start: Standing }

pub type Forecast {
  timings: Map<Model, Timing> = Map(),
  stretch_start: MonotonicTime? = none,
  guess: FileId? = none,  // the tracker's, which the timings rest on until there's a sighting
  in_new_file: (FileId, MonotonicTime)? = none,  // if the last sample found the copy in one
}

pub fn Forecast.new() -> Forecast { Forecast {} }

// Takes each sample once the tracker has. `has_moved` says that it shows another file or offset.
pub fn Forecast.observe(
  edit self,
  tracker: Tracker,
  tree: Survey,
  sampled: [OpenFile],
  has_moved: Bool,
  now: MonotonicTime,
) {
  // What was timed until the first sighting may not have been the copy.
  if @guess != tracker.whereabouts.guess { self = Forecast { guess: tracker.whereabouts.guess } }

  if new_file_open(tracker, tree, sampled) is some(file) { return @leave_out_time_in(file, now) }
  @in_new_file = none

  // Only right after a movement is the work done known exactly. At other times an offset may lag by
  // gigabytes, which would pass for a cost per file.
  if has_moved { @begin_stretch_if_due(tracker, tree, now) }
}

// The file at the copy's position, if it's new and the sample has it.
fn new_file_open(tracker: Tracker, tree: Survey, sampled: [OpenFile]) -> FileId? {
  file = (try tracker.position()).file
  if tracker.is_new[file] and sampled.any(open => tree.find(open.path) == file) {
    file
  } else {
    none
  }
}

// The work on a new file is never counted, so the time between two samples that have it is taken
// out of the current stretch.
fn Forecast.leave_out_time_in(edit self, new_file: FileId, now: MonotonicTime) {
  if @in_new_file is some((file, since)) and file == new_file {
    @stretch_start = @stretch_start.map(start => start + (now - since))
  }

  @in_new_file = (new_file, now)
}

fn Forecast.begin_stretch_if_due(edit self, tracker: Tracker, tree: Survey, now: MonotonicTime) {
  if tracker.sightings == 0 and tracker.whereabouts.guess is none { return }
  if @stretch_start is some(start) and now - start < shortest_stretch { return }

  @timings = Map.of(models(tracker, tree), ((model, start)) => {
    (model, Timing { pace: @pace_so_far(model, start, now), start })
  })

  @stretch_start = now
}

fn models(tracker: Tracker, tree: Survey) -> List<(Model, Standing)> {
  tracker.inference.remaining.flat_map(candidate => {
    standings.measure(candidate, tracker, tree)
      .map(((habit, measured)) => (Model { order: candidate.ranking.order, habit }, measured))
  })
}

// Counts the current stretch once it's long enough, so a huge file or a stall shows while it lasts.
fn Forecast.pace_so_far(self, model: Model, standing: Standing, now: MonotonicTime) -> Pace {
  start = @stretch_start else return Pace.new()
  timing = @timing_of(model)
  var pace = timing.pace

  // A zone's first sighting may put files behind the copy that it passed hours ago.
  if now - start >= shortest_stretch and standing.unplaced == timing.start.unplaced {
    work = standing.done.minus(timing.start.done)

    // A file that's opened again starts from offset 0, which is no progress, but undoes none.
    pace.add(Work { ..work, bytes: max(work.bytes, 0) }, now - start)
  }

  pace
}

fn Forecast.timing_of(self, model: Model) -> Timing {
  @timings.get(model) else panic("a dropped order never comes back")
}

// Returns none until a file is sighted or read further, and when no order remains.
pub fn Forecast.estimate(self, tracker: Tracker, tree: Survey, now: MonotonicTime) -> Estimate? {
  start = try @stretch_start
  blind = BlindSpots.of(tracker, tree)
  var covered: Estimate? = none
  for (model, standing) in models(tracker, tree) {
    estimate = Outlook {
      standing,
      pace: @pace_so_far(model, standing, now),
      earlier_pace: @timing_of(model).pace,
      stretch: now - start,
    }.estimate(blind)

    covered = covered?.covering(estimate) else estimate
  }

  covered
}
