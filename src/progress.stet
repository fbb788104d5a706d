// All that's known about one copy. It uses no ports: samples and the time are passed in.
import ./forecast { Estimate, Forecast }
import ./process { Sample }
import ./survey { Survey }
import ./tracker { Tracker }

pub type Progress {
  pub readonly tree: Survey,
  pub readonly tracker: Tracker,
  pub readonly moved_at: MonotonicTime,  // when the open files or their offsets last changed
  pub readonly is_partly_hidden: Bool = false,
  forecast: Forecast = Forecast.new(),
}

pub fn Progress.new(take tree: Survey, now: MonotonicTime) -> Progress {
  tracker = Tracker.new(tree)
  Progress { tree, tracker, moved_at: now }
}

pub fn Progress.observe(edit self, sample: Sample, now: MonotonicTime) {
  before = @tracker.current
  @tracker.observe(@tree, sample.files)
  if @tracker.current != before {
    @forecast.note_movement(@tracker, @tree.sizes, now)
    @moved_at = now
  }

  @is_partly_hidden = sample.is_partial
}

pub fn Progress.estimate(self, now: MonotonicTime) -> Estimate? {
  @forecast.estimate(@tracker, @tree, now)
}
