// These tests play a whole copy, sampled every 10 ms, on a disk where a file costs 2 ms and a
// megabyte 10 ms.
import ./orders
import ./pace { Span }
import ./process { OpenFile }
import ./trees { tree_with_sizes }

const per_file = 2ms

fn cost_of(size: Int) -> Duration { per_file + size / 100 * 1us }

// Twenty large files take 20 s. Then come 20 s of tiny files, and 5 s for one large file more.
fn mixed_tree(last: Str) -> Survey {
  var files = List<(Text, Int)>()
  for n in 0..20 { files.push(("a/{n * 7 % 20}", 50_000_000 + n * 5_000_000)) }
  for n in 0..10_000 {
    files.push(("b/{n % 10}/{n * 7919 % 10_007}", 100 + n % 900))
  }

  files.push((last, 500_000_000))
  tree_with_sizes(files)
}

// Copies as `tar` does, and is watched from `attach_at` on. Once a second, `check` is given the
// time since the start, the estimate and the true seconds left.
fn play(
  tree: Survey,
  attach_at: Duration,
  shows_offsets: Bool,
  check: fn(Duration, Estimate?, F64),
) {
  ranks = orders.rank_known_orders(tree)[0].ranks
  total = tree.sizes.sum(size => cost_of(size).micros()) * 1us
  start = Clock.monotonic()
  var progress = Progress.new(tree), opened_at = 0s, at = attach_at
  for file in List.filled_by(ranks.size, file => file).sorted_by(file => ranks[file]) {
    closed_at = opened_at + cost_of(tree.sizes[file])
    while at < closed_at {
      offset = if shows_offsets { max((at - opened_at - per_file).micros(), 0) * 100 } else { 0 }
      progress.observe(
        Sample { files: [OpenFile { path: tree.path_of(file), offset }] },
        start + at,
      )
      if at.ms() % 1000 == 0 {
        check(at, progress.estimate(start + at), (total - at).float_seconds())
      }

      at += 10ms
    }

    opened_at = closed_at
  }
}

test "the range holds the true time left all through a copy" {
  play(mixed_tree("c/last"), each(0s, 7s, 25s), each(true, false), (_, estimate, left) => {
    if estimate is some(known) {
      expect known.time_left.low <= left
      expect left <= (known.time_left.high else F64.infinity())
    }
  })
}

test "once both kinds of file have been seen, the range is narrow and the costs are right" {
  play(mixed_tree("c/0/last"), 0s, true, (at, estimate, left) => {
    if at == 30s {
      known = estimate else panic("the copy has been sighted")
      expect known.time_left.low > left / 1.5 and (known.time_left.high else 1e9) < left * 1.5
      expect 1.8e-3 < known.per_file.low and (known.per_file.high else 1e9) < 2.2e-3
      expect 9e-3 < known.per_megabyte.low and (known.per_megabyte.high else 1e9) < 11e-3
    }
  })
}

test "the range also covers a remaining order that has the last large file behind it" {
  // Level by level, c/last comes before the tiny files, and no sighting rules that out.
  play(mixed_tree("c/last"), 0s, true, (at, estimate, left) => {
    if at == 30s {
      known = estimate else panic("the copy has been sighted")
      expect known.time_left.low < (left - 5.0) / 1.25
    }
  })
}

test "there's no estimate before a sighting, or once no order remains" {
  start = Clock.monotonic()
  var progress = Progress.new(trees.tree_of("a b c d e"))
  var has_estimate = List<Bool>()
  for second, path in ["b", "a", "e", "c"] {
    progress.observe(
      Sample { files: [OpenFile { path: copy path.bytes, offset: 0 }] },
      start + second * 1s,
    )
    has_estimate.push(progress.estimate(start + second * 1s) is not none)
  }

  expect has_estimate == [false, true, true, false]
}

test "offsets in large files limit what the tiny files ahead can cost" {
  // Going by whole files alone, each of the 10,000 could cost as much as a large one: hours in all.
  play(mixed_tree("c/0/last"), 0s, true, (at, estimate, _) => {
    if at == 15s { expect (estimate?.time_left.high else 1e9) < 900.0 }
  })
}

test "the time before the first sample isn't a stall" {
  start = Clock.monotonic()
  var progress = Progress.new(trees.tree_of("a"))
  progress.observe(Sample {}, start + 1m)
  progress.observe(Sample {}, start + 62s)
  expect progress.time_still(start + 63s) == 3s
}

fn sample_of(path: Str, offset: Int) -> Sample {
  Sample { files: [OpenFile { path: copy path.bytes, offset }] }
}

test "a file that was already open is timed, until a sighting shows where the copy is" {
  start = Clock.monotonic()
  var progress = Progress.new(tree_with_sizes([("a", 1000), ("b", 0), ("c", 0)]))
  for second in 0..=10 {
    progress.observe(sample_of("a", second * 10), start + second * 1s)
  }

  known = progress.estimate(start + 10s) else panic("the file has been read further")
  expect 45.0 < known.time_left.low <= 90.0 and progress.census().1.passed == 0

  progress.observe(sample_of("b", 0), start + 11s)
  expect progress.estimate(start + 11s)?.time_left == Span { low: 0.0, high: none }
}
