import random

// On this disk a file costs 5 ms, and a megabyte 10 ms.
fn true_seconds(work: Work) -> F64 { F64(work.files) * 5e-3 + F64(work.bytes) * 1e-8 }

const large_file = Work { files: 1, bytes: 100_000_000 }
const tiny_files = Work { files: 200, bytes: 200_000 }
const million_tiny_files = Work { files: 1_000_000, bytes: 1_000_000_000 }
const huge_file = Work { files: 1, bytes: 1_000_000_000_000 }

// Each stretch takes its true time, give or take the fraction `jitter`.
fn pace_after(stretches: [Work], jitter: F64 = 0.0, seed: u64 = 0) -> Pace {
  var pace = Pace.new(), rng = random.new(seed)
  for work in stretches {
    seconds = true_seconds(work) * (1.0 + jitter * (2.0 * rng.float() - 1.0))
    pace.add(work, Duration.from_float_seconds(seconds) else panic("it's about a second"))
  }

  pace
}

pub fn holds(span: Span, seconds: F64) -> Bool {
  span.low <= seconds and seconds <= (span.high else F64.infinity())
}

fn is_within(span: Span, low: F64, high: F64) -> Bool {
  low <= span.low and span.high is some(top) and top <= high
}

test "a mix of files teaches both costs" {
  pace = pace_after(List.filled(50, large_file) + List.filled(50, tiny_files), jitter: 0.1)
  expect is_within(pace.cost_of(Work { files: 1, bytes: 0 }), 4.5e-3, 5.5e-3)
  expect is_within(pace.cost_of(Work { files: 0, bytes: 1 }), 0.9e-8, 1.1e-8)
  expect is_within(pace.time_for(million_tiny_files), 3300.0, 7500.0)
}

test "after only large files, a million tiny ones aren't taken for ten seconds' worth of bytes" {
  pace = pace_after(List.filled(100, large_file))
  expect holds(pace.time_for(million_tiny_files), 5010.0)

  // More of the same is still well known.
  expect is_within(pace.time_for(Work { files: 100, bytes: 10_000_000_000 }), 70.0, 140.0)
}

test "a cost that has never been paid sets no upper limit" {
  in_one_file = pace_after(List.filled(9, Work { files: 0, bytes: 100_000_000 }))
  expect in_one_file.time_for(large_file).high is none
  expect is_within(in_one_file.time_for(Work { files: 0, bytes: 100_000_000 }), 0.6, 1.6)

  expect pace_after([Work { files: 200, bytes: 0 }]).time_for(large_file).high is none
  expect Pace.new().time_for(large_file) == unlearned
}

test "a copy that has done nothing sets no limit either" {
  var pace = Pace.new()
  pace.add(Work { files: 0, bytes: 0 }, 1m)
  expect pace.time_for(large_file) == unlearned
}

type Mix = large | tiny | both

test "the range holds the true time, whatever has been seen" (mixes: List<Mix>, seed: u64) {
  stretches = mixes.map(mix => match mix {
    :large => large_file
    :tiny => tiny_files
    :both => Work { files: 100, bytes: 50_000_000 }
  })

  pace = pace_after(stretches, jitter: 0.2, seed: seed)
  for ahead in [large_file, million_tiny_files, huge_file] {
    expect holds(pace.time_for(ahead), true_seconds(ahead))
  }
}

test "an uneven speed in large files never passes for a cost per file" (seed: u64) {
  // Files cost nothing here. Each stretch lasts as long, and it's the bytes that vary.
  var pace = Pace.new(), rng = random.new(seed)
  for n in 0..20_000 {
    bytes = 10_000_000 + rng.below(30_000_000)
    pace.add(Work { files: if n % 10 == 0 { 1 } else { 0 }, bytes }, 250ms)
  }

  expect pace.cost_of(Work { files: 1, bytes: 0 }).low == 0.0
}
