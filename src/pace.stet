// Learns what a file and a byte each cost, from stretches of work and the time that they took.
//
// The model is seconds = files × per_file + bytes × per_byte. It has to explain all the time that
// has been watched, which leaves one unknown: the share of that time which went on files. Least
// squares gives a range for that share. If the stretches all had the same mix of files and bytes,
// the range is everything from 0 to 1, and so the time for a different mix is wide open too.

pub data Work { files: Int, bytes: Int }

pub const no_work = Work { files: 0, bytes: 0 }

pub fn Work.plus(self, other: Work) -> Work {
  Work { files: @files + other.files, bytes: @bytes + other.bytes }
}

pub fn Work.minus(self, other: Work) -> Work {
  Work { files: @files - other.files, bytes: @bytes - other.bytes }
}

// In seconds. `high` is none if nothing that has been seen sets a limit.
pub data Span { low: F64, high: F64? }

pub fn Span.covering(self, other: Span) -> Span {
  high = if @high is some(a) and other.high is some(b) { max(a, b) } else { none }
  Span { low: min(@low, other.low), high }
}

const unlearned = Span { low: 0.0, high: none }

// Stretches that happen to agree perfectly are still taken to vary by this fraction.
const least_noise = 0.1

// Allows for a copy that speeds up or slows down, as caches fill, however steady it has been.
const drift = 1.25

// Sums over the stretches. A longer stretch varies more, so each product is divided by its seconds.
pub type Pace {
  stretches: Int = 0,
  seconds: F64 = 0.0,
  files: F64 = 0.0,
  bytes: F64 = 0.0,
  files_by_files: F64 = 0.0,
  files_by_bytes: F64 = 0.0,
  bytes_by_bytes: F64 = 0.0,
}

pub fn Pace.new() -> Pace { Pace {} }

pub fn Pace.add(edit self, work: Work, took: Duration) {
  require took > 0s

  (files, bytes, seconds) = (F64(work.files), F64(work.bytes), took.float_seconds())
  @stretches += 1
  @seconds += seconds
  @files += files
  @bytes += bytes
  @files_by_files += files * files / seconds
  @files_by_bytes += files * bytes / seconds
  @bytes_by_bytes += bytes * bytes / seconds
}

// What the stretches say the work costs, with no allowance for a change of speed.
pub fn Pace.cost_of(self, work: Work) -> Span {
  if @stretches == 0 { return unlearned }
  fit = @fit()
  @cost_at(fit.least_share, work).covering(@cost_at(fit.most_share, work))
}

// How long the work is likely to take.
pub fn Pace.time_for(self, work: Work) -> Span {
  if @stretches == 0 { return unlearned }
  cost = @cost_of(work)
  margin = @margin()
  Span { low: cost.low / margin, high: cost.high.map(high => high * margin) }
}

// The least that the work is likely to take, if this much of the watched time went on other work.
pub fn Pace.least_time_for(self, work: Work, elsewhere: Duration) -> F64 {
  if @stretches == 0 { return 0.0 }
  (fit, lost) = (@fit(), elsewhere.float_seconds() / @seconds)

  // The cost is lowest where that time accounts for all that files seem to cost, or all that bytes
  // do.
  for_files = @cost_at(lost.clamp(fit.least_share, fit.most_share), work, lost)
  for_bytes = @cost_at((1.0 - lost).clamp(fit.least_share, fit.most_share), work, lost)
  min(for_files.low, for_bytes.low) / @margin()
}

fn Pace.margin(self) -> F64 {
  noise = @fit().noise
  drift + noise / 4.0 + (0.5 + 2.0 * noise) / F64(@stretches).sqrt()
}

// The cost if this share of the time went on files. `lost` is taken off that share and the rest.
fn Pace.cost_at(self, share: F64, work: Work, lost: F64 = 0.0) -> Span {
  on_files = if @files > 0.0 { max(share - lost, 0.0) * F64(work.files) / @files } else { 0.0 }
  on_bytes = if @bytes > 0.0 {
    max(1.0 - share - lost, 0.0) * F64(work.bytes) / @bytes
  } else {
    0.0
  }

  seconds = @seconds * (on_files + on_bytes)
  is_limited = (@files > 0.0 or work.files == 0) and (@bytes > 0.0 or work.bytes == 0)
  Span { low: seconds, high: if is_limited { seconds } else { none } }
}

// `noise` is the fraction by which a typical stretch differs from the model.
data Fit { least_share: F64, most_share: F64, noise: F64 }

fn Pace.fit(self) -> Fit {
  // What each would cost if it had taken all of the time.
  per_file = if @files > 0.0 { @seconds / @files } else { 0.0 }
  per_byte = if @bytes > 0.0 { @seconds / @bytes } else { 0.0 }

  // For each stretch, y = share × x, where y is the time that bytes alone leave unexplained, and x
  // is how much more of it files alone would explain.
  ff = per_file * per_file * @files_by_files
  fb = per_file * per_byte * @files_by_bytes
  bb = per_byte * per_byte * @bytes_by_bytes
  if @files == 0.0 {
    return Fit { least_share: 0.0, most_share: 0.0, noise: @noise(bb - @seconds) }
  }

  if @bytes == 0.0 {
    return Fit { least_share: 1.0, most_share: 1.0, noise: @noise(ff - @seconds) }
  }

  (xx, xy, yy) = (ff - 2.0 * fb + bb, bb - fb, bb - @seconds)
  is_one_mix = xx < 1e-9 * @seconds  // That's 0, but for rounding.
  if is_one_mix or @stretches < 3 {
    return Fit { least_share: 0.0, most_share: 1.0, noise: @noise(min(yy, ff - @seconds)) }
  }

  share = (xy / xx).clamp(0.0, 1.0)
  noise = @noise(yy - 2.0 * share * xy + share * share * xx)

  // Three standard errors each way, and more while there are few stretches to measure the noise by.
  spare = F64(@stretches - 2)
  scatter = (3.0 + 6.0 / spare) * noise * (@seconds / spare / xx).sqrt()

  // An uneven speed is in x as well as y, which skews the share however many stretches there are.
  // It's doubled because the skewed fit hides some of that noise.
  skew = 2.0 * noise * noise * @seconds / xx
  reach = scatter + skew
  Fit { least_share: max(share - reach, 0.0), most_share: min(share + reach, 1.0), noise }
}

fn Pace.noise(self, squared_error: F64) -> F64 {
  max(squared_error / @seconds, least_noise * least_noise).sqrt()
}
