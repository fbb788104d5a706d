// Turns one account of the copy into a range of time, with room for what the samples can't show.
import ./pace { Pace, Span, Work }
import ./process { sample_interval }
import ./standings { Standing }
import ./survey { Survey }
import ./tracker { Tracker }

pub data Estimate { time_left: Span, per_file: Span, per_megabyte: Span }

fn Estimate.of(pace: Pace, ahead: Work) -> Estimate {
  Estimate {
    time_left: pace.time_for(ahead),
    per_file: pace.cost_of(Work { files: 1, bytes: 0 }),
    per_megabyte: pace.cost_of(Work { files: 0, bytes: 1_000_000 }),
  }
}

pub fn Estimate.covering(self, other: Estimate) -> Estimate {
  Estimate {
    time_left: @time_left.covering(other.time_left),
    per_file: @per_file.covering(other.per_file),
    per_megabyte: @per_megabyte.covering(other.per_megabyte),
  }
}

// The ways in which the copy may be farther on than it seems. They're the same under every order.
pub type BlindSpots {
  unmoved: Work,  // the current files that are still at offset 0, since some copies never move one
  has_unsightable: Bool,
  on_new_files: Duration,  // the most time that may have gone on them unseen
}

// The time in a new file is only known between two samples that have it, which misses up to one
// interval at each end.
const unseen_per_new_file = sample_interval * 2

pub fn BlindSpots.of(tracker: Tracker, tree: Survey) -> BlindSpots {
  unmoved = tracker.current.filter(reading => reading.offset == 0)
  BlindSpots {
    unmoved: Work { files: unmoved.size, bytes: unmoved.sum(reading => tree.sizes[reading.file]) },
    has_unsightable: tree.is_unsightable.has(true),
    on_new_files: unseen_per_new_file * tracker.new_file_count(),
  }
}

// Where the copy stands and how fast it goes, under one order and habit. The current stretch has
// lasted for `stretch`, and `earlier_pace` is the pace without it.
pub data Outlook { standing: Standing, pace: Pace, earlier_pace: Pace, stretch: Duration }

pub fn Outlook.estimate(self, blind: BlindSpots) -> Estimate {
  var estimate = @if_unstarted(blind.unmoved)
  if blind.unmoved.files > 0 {
    estimate = estimate.covering(@if_all_but_finished(blind.unmoved))
  }

  edit least = estimate.time_left.low
  if blind.has_unsightable { least = min(least, @least_if_among_unsightable()) }
  if blind.on_new_files > 0s { least = @least_after_new_files(least, blind.on_new_files) }
  estimate
}

// The unmoved files have even their cost per file still to pay. What's unplaced may be done or not.
fn Outlook.if_unstarted(self, unmoved: Work) -> Estimate {
  ahead = @standing.ahead.plus(Work { files: unmoved.files, bytes: 0 })
  Estimate.of(@pace, ahead).covering(Estimate.of(@pace, ahead.plus(@standing.unplaced)))
}

// The current stretch then went on bytes that weren't seen, and so says nothing of the costs.
fn Outlook.if_all_but_finished(self, unmoved: Work) -> Estimate {
  bytes = max(@standing.ahead.bytes - unmoved.bytes, 0)
  Estimate.of(@earlier_pace, Work { ..@standing.ahead, bytes })
}

// The copy only seems to stall, and the current stretch went on work that still counts as ahead.
fn Outlook.least_if_among_unsightable(self) -> F64 {
  max(@earlier_pace.time_for(@standing.ahead).low - @stretch.float_seconds(), 0.0)
}

// The `unseen` time may have gone on new files, which makes the costs lower, or on other files that
// slipped by between them, which leaves less ahead.
fn Outlook.least_after_new_files(self, least: F64, unseen: Duration) -> F64 {
  max(min(least, @pace.least_time_for(@standing.ahead, unseen)) - unseen.float_seconds(), 0.0)
}
