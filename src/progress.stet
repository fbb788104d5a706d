// All that's known about one copy. It uses no ports: samples and the time are passed in.
import ./forecast { Forecast }
import ./inference { Status }
import ./outlook { Estimate }
import ./process { Sample }
import ./strays
import ./survey { Survey }
import ./tally { Tally }
import ./tracker { Tracker }

pub type Progress {
  pub readonly tree: Survey,
  pub readonly tracker: Tracker,
  moved_at: MonotonicTime? = none,  // the first sample, or the last with another file or offset
  pub readonly is_partly_hidden: Bool = false,
  pub readonly stray: List<u8>? = none,  // the first left-out file that the copy opened
  forecast: Forecast = Forecast.new(),
}
  claim @tracker.inference.seen.size == @tree.files.size
  claim every file, is_new in @tree.is_new { not is_new or @tracker.is_new[file] }
  claim every file, is_unsightable in @tree.is_unsightable {
    if is_unsightable {
      not @tracker.inference.seen[file] and not tracker.has_file(@tracker.current, file)
    }
  }

pub fn Progress.new(take tree: Survey) -> Progress {
  tracker = Tracker.new(tree)
  Progress { tree, tracker }
}

pub fn Progress.observe(edit self, sample: Sample, now: MonotonicTime) {
  // A left-out file is noted as soon as a later sample than the first has one, and for good.
  claim old @stray is none or @stray == old @stray
  claim if old @stray is none and @tree.selection is some(part) {
    match old @tracker.first_sample {
      none => @stray is none
      some(first) => if @stray is some(path) {
        strays.is_stray(part, first, path) and any open in sample.files { open.path == path }
      } else {
        every open in sample.files { not strays.is_stray(part, first, open.path) }
      }
    }
  }

  // No file that the survey or a sample has found new is overlooked.
  claim every file in 0..@tree.files.size {
    @tracker.is_new[file]
      == ((old @tracker.is_new)[file] or tracker.shows_new(@tree, sample.files, file))
  }

  @is_partly_hidden = sample.is_partial
  if @stray is none and @tree.selection is some(part) and @tracker.first_sample is some(first) {
    @stray = strays.find(part, first, sample.files)
  }

  before = @tracker.current
  @tracker.observe(@tree, sample.files)
  has_moved = @moved_at is none or @tracker.current != before
  if has_moved { @moved_at = now }
  @forecast.observe(@tracker, @tree, sample.files, has_moved, now)
}

// How long the copy has been watched without moving.
pub fn Progress.time_still(self, now: MonotonicTime) -> Duration { now - (@moved_at else now) }

// Each file's status, and their counts.
pub fn Progress.census(self) -> (List<Status>, Tally) {
  claim result.1.passed + result.1.current + result.1.pending + result.1.unknown == @tree.files.size

  // What's reported follows the rules, whatever order the copy is in, and if none remains.
  claim result.0.size == @tree.files.size
  claim result.1.passed == result.0.count(status => status == :passed)
  claim every file, status in result.0 {
    (status == :current) == tracker.has_file(@tracker.current, file)
  }

  claim every file, status in result.0 {
    status != :passed or @tracker.inference.seen[file] or @tracker.inference.all_put_behind(file)
  }

  // A new file is never passed or pending.
  claim every file, status in result.0 {
    if @tracker.is_new[file] { status is :current | :unknown }
  }

  // What a followed link leads to is never current, and only the orders can pass it.
  claim every file, status in result.0 {
    if @tree.is_unsightable[file] {
      status != :current
        and (status == :passed)
          == (@tracker.inference.all_put_behind(file) and not @tracker.is_new[file])
    }
  }

  statuses = @tracker.statuses()
  counts = Tally.of(statuses)
  (statuses, counts)
}

pub fn Progress.estimate(self, now: MonotonicTime) -> Estimate? {
  @forecast.estimate(@tracker, @tree, now)
}
