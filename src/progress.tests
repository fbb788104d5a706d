// These tests play a whole copy, sampled as main does, on a disk where a megabyte costs 10 ms, and
// a file 2 ms unless the test says otherwise.
import ./orders { Order }
import ./pace { Span, holds }
import ./process { OpenFile, sample_interval }
import ./storage { Identity }
import ./survey { Contents, Entry, FileId }
import ./trees { entry_of, files_in_turn, id_of, ranking_of, tree_with_contents, tree_with_sizes }

pub fn sample_of(path: [u8], offset: Int = 0) -> Sample {
  Sample { files: [OpenFile { path, offset }] }
}

fn cost_of(size: Int, per_file: Duration) -> Duration { per_file + size / 100 * 1us }

// Twenty large files take 20 s. Then come 20 s of tiny files, and 5 s for one large file more.
fn mixed_tree(last: Str) -> Survey {
  var files = List<(Text, Int)>()
  for n in 0..20 { files.push(("a/{n * 7 % 20}", 50_000_000 + n * 5_000_000)) }
  for n in 0..10_000 {
    files.push(("b/{n % 10}/{n * 7919 % 10_007}", 100 + n % 900))
  }

  files.push((last, 500_000_000))
  tree_with_sizes(files)
}

// Copies as `tar` does unless it has `other_ranks`, and is watched from `attach_at` on. Once a
// second, any range has to hold the true time left, and `check` is given the time since the start,
// the estimate and those true seconds. `cut_short` has the files that it doesn't read to their
// ends, and how far it does read them.
fn play(
  tree: Survey,
  attach_at: Duration,
  shows_offsets: Bool,
  check: fn(Duration, Estimate?, F64),
  per_file: Duration = 2ms,
  other_ranks: List<u32>? = none,
  cut_short: Map<FileId, Int> = Map(),
) {
  read_sizes = List.filled_by(tree.sizes.size, file => cut_short.get(file) else tree.sizes[file])
  ranks = other_ranks else orders.rank_known_orders(tree)[0].ranks
  total = read_sizes.sum(size => cost_of(size, per_file).micros()) * 1us
  start = Clock.monotonic()
  var progress = Progress.new(tree), opened_at = 0s, at = attach_at
  for file in files_in_turn(ranks) {
    closed_at = opened_at + cost_of(read_sizes[file], per_file)
    while at < closed_at {
      offset = if shows_offsets { max((at - opened_at - per_file).micros(), 0) * 100 } else { 0 }
      progress.observe(sample_of(tree.path_of(file), offset), start + at)
      if at.ms() % 1000 == 0 {
        (estimate, left) = (progress.estimate(start + at), (total - at).float_seconds())
        if estimate is some(known) { expect holds(known.time_left, left) }
        check(at, estimate, left)
      }

      at += sample_interval
    }

    opened_at = closed_at
  }
}

// Checks only that each range holds the true time left.
fn check_range_in(tree: Survey, attach_at: Duration = 0s, cut_short: Map<FileId, Int> = Map()) {
  play(tree, attach_at, true, (_, _, _) => {}, cut_short: cut_short)
}

test "the range holds the true time left all through a copy" {
  attach_at = each(0s, 7s, 25s)
  var checks = 0
  play(mixed_tree("c/last"), attach_at, each(true, false), (at, estimate, left) => {
    checks += 1
    if at == attach_at { return }
    range = (estimate else panic("a second is enough for an estimate")).time_left

    // By now a file has been finished, so both costs have been paid.
    if at >= attach_at + 2s {
      high = range.high else panic("there's an upper limit")
      if at < 20s { expect range.low > 0.0 }

      // Both kinds of file have been watched for ten seconds or so.
      if attach_at < 20s and 30s <= at < 40s { expect high < 4.0 * left }
      if attach_at < 20s and 30s <= at < 36s { expect range.low > left / 4.0 }
    }
  })

  expect checks == 45 - attach_at.seconds()
}

// A folder of like files, which takes one to three seconds if a file costs 2 ms.
table Batch | count: Int | size: Int {
  empty     | 500        | 0
  tiny      | 1000       | 300
  medium    | 100        | 1_000_000
  large     | 4          | 50_000_000
  huge      | 1          | 300_000_000
}

type Batches = List<Batch> where 1 <= it.size <= 4

table FileCost | time: Duration {
  low          | 200us
  usual        | 2ms
  high         | 8ms
}

fn check_range(batches: [Batch], cost: FileCost, attach_at: Duration, shows_offsets: Bool) {
  var files = List<(Text, Int)>()
  for number, batch in batches {
    for n in 0..batch.count { files.push(("{number}/{n}", batch.size)) }
  }

  play(tree_with_sizes(files), attach_at, shows_offsets, (at, estimate, _) => {
    // Only a file whose offset stands still can keep the tool waiting, and none takes over 3.1 s.
    if estimate is none {
      expect at - attach_at < if shows_offsets { 1s } else { 4s }
    }
  }, per_file: cost.time)
}

test "the range holds the true time left, whatever the files and their cost" (
  batches: Batches,
  cost: FileCost,
  attach_second: u8,
  shows_offsets: Bool,
) {
  check_range(batches, cost, Int(attach_second) % 4 * 1s, shows_offsets)
}

// A sparse file ends in a hole of nine times its data. A hard-linked one has four more names.
data Layout { is_sparse: Bool, is_hard_linked: Bool }
type StoredBatches = List<(Batch, Layout)> where 1 <= it.size <= 3

test "the range holds the true time left, whichever holes and links the copy skips" (
  batches: StoredBatches,
  skips_holes: Bool,
  skips_hard_links: Bool,
  attach_second: u8,
) {
  var files = List<(Text, Contents)>(), read_sizes = List<(Text, Int)>()
  for snapshot in 0..5 {
    for number, (batch, layout) in batches {
      if snapshot > 0 and not layout.is_hard_linked { continue }
      holes = if layout.is_sparse { 9 * batch.size } else { 0 }
      for n in 0..batch.count {
        hard_link_id: Identity? = if layout.is_hard_linked {
          Identity { disk: number, inode: n }
        } else {
          none
        }

        path = "{snapshot}/{number}/{n}"
        files.push((path, Contents { size: batch.size + holes, holes, hard_link_id }))
        read_size = batch.size + if skips_holes { 0 } else { holes }
        read_sizes.push((path, if skips_hard_links and snapshot > 0 { 0 } else { read_size }))
      }
    }
  }

  tree = tree_with_contents(files)
  cut_short = Map.of(read_sizes, ((path, size)) => (id_of(tree, path), size))
  check_range_in(tree, Int(attach_second) % 4 * 1s, cut_short)
}

// Which files of a batch are new, and the batch that the copy really takes them with.
data Renewal { share: Share, turn: u8 }
type RenewedBatches = List<(Batch, Renewal)> where 1 <= it.size <= 4

table Share | of_two: Int {
  no_file   | 0
  half      | 1
  whole     | 2
}

// Returns how many of the estimates had both limits.
fn check_range_with_new_files(batches: [(Batch, Renewal)], shows_offsets: Bool) -> Int {
  var files = List<(Text, Contents)>(), turns = Map<Text, (Int, Int)>()
  for number, (batch, renewal) in batches {
    for n in 0..batch.count {
      is_new = n % 2 < renewal.share.of_two
      files.push(("{number}/{n}", Contents { size: batch.size, is_new }))
      turns["{number}/{n}"] = (if is_new { Int(renewal.turn) % batches.size } else { number }, n)
    }
  }

  tree = tree_with_contents(files)
  var ranks = List.filled(files.size, u32(0)), limited = 0
  for rank, (path, _) in files.sorted_by(file => turns[file.0]) {
    ranks[id_of(tree, path)] = u32(rank)
  }

  play(tree, 0s, shows_offsets, (_, estimate, _) => {
    if estimate?.time_left is some(range) {
      if range.low > 0.0 and range.high is not none { limited += 1 }
    }
  }, other_ranks: ranks)

  limited
}

test "the range holds the true time left, whenever the copy comes to the new files" (
  batches: RenewedBatches,
  shows_offsets: Bool,
) {
  _ = check_range_with_new_files(batches, shows_offsets)
}

test "the time in new files isn't taken for a slower copy" {
  old_files = (Batch.medium, Renewal { share: :no_file, turn: 0 })
  new_files = (each(Batch.huge, :large), Renewal { share: :whole, turn: 1 })
  batches = [old_files, new_files, new_files, new_files, old_files, old_files, old_files]
  expect check_range_with_new_files(batches, true) >= 8
}

test "the range holds while old and new files alternate, even in step with the samples" {
  batches: List<(Batch, Share, u8)> = each(
    [(:empty, :half, 0), (:tiny, :half, 1)],
    [(:tiny, :no_file, 0), (:tiny, :whole, 0), (:tiny, :half, 0)],
    [(:medium, :half, 0), (:huge, :no_file, 0), (:empty, :no_file, 0), (:empty, :no_file, 0)],
  )

  renewed = batches.map(((batch, share, turn)) => (batch, Renewal { share, turn }))
  _ = check_range_with_new_files(renewed, each(true, false))
}

// Each batch is a folder, and those that are marked are reached by a link.
type LinkedBatches = List<(Batch, Bool)> where 1 <= it.size <= 4

fn tree_with_links(batches: [(Batch, Bool)]) -> Survey {
  Survey.new(path => {
    number = path.to_int() else return List.filled_by(batches.size, at => {
      Entry { ..entry_of("{at}", at, :folder), is_followed: batches[at].1 }
    })

    batch = batches[number].0
    List.filled_by(batch.count, n => {
      entry_of("{n}", (number + 1) * 10_000 + n, :file(Contents { size: batch.size }))
    })
  })
}

test "the range holds the true time left, whichever files can't be sighted" (
  batches: LinkedBatches,
) {
  check_range_in(tree_with_links(batches))
}

// Each folder holds the files of one of the batches. It's a link if an earlier one holds them too.
type Folders = List<u8> where 1 <= it.size <= 4

test "the range holds the true time left, whichever folders are reached twice" (
  batches: [Batch; 3],
  folders: Folders,
  reads_once: Bool,
) {
  held = folders.map(choice => Int(choice) % batches.size)
  tree = Survey.new(path => {
    number = path.to_int() else return List.filled_by(held.size, at => {
      Entry { ..entry_of("{at}", held[at], :folder), is_followed: held[..at].has(held[at]) }
    })

    batch = batches[held[number]]
    List.filled_by(batch.count, n => {
      entry_of("{n}", (held[number] + 1) * 10_000 + n, :file(Contents { size: batch.size }))
    })
  })

  var unread = Map<FileId, Int>()
  for at, folder in tree.top.subfolders {
    if reads_once and held[..at].has(held[at]) {
      for file in folder.first_file..folder.files_end { unread[file] = 0 }
    }
  }

  check_range_in(tree, cut_short: unread)
}

// a/ has 40 files of 10 MB, which take 4 s. v/ has one file of 50 MB, and 40 links to it.
fn tree_with_repeats() -> Survey {
  Survey.new(path => {
    if path.is_empty() {
      return [entry_of("a", 1, :folder), entry_of("v", 2, :folder)]
    }

    if path == "a".bytes {
      return List.filled_by(40, n => entry_of("{n}", 100 + n, :file(Contents { size: 10_000_000 })))
    }

    List.filled_by(41, n => {
      Entry { ..entry_of("{n}", 3, :file(Contents { size: 50_000_000 })), is_followed: n > 0 }
    })
  })
}

test "the range covers a copy that reads a twice-reached file once, and one that reads it again" {
  tree = tree_with_repeats()
  unread = List.filled_by(each(0, 40), n => id_of(tree, "v/{n + 1}"))
  play(
    tree,
    0s,
    true,
    (at, estimate, _) => {
      if at == 0s { return }
      range = (estimate else panic("the copy has been sighted")).time_left
      if at == 4s {
        expect range.low <= 1.0 and range.high is some(high) and high >= 20.5
      }
    },
    cut_short: Map.of(unread, file => (file, 0)),
  )
}

test "the time among files that can't be sighted isn't taken for a slower copy" {
  check_range_in(tree_with_links([(:tiny, false), (:tiny, true), (:tiny, true), (:tiny, true)]))
}

test "files that can't be sighted count in the time while they're ahead" {
  tree = tree_with_links([(:tiny, false), (:tiny, true), (:tiny, true), (:tiny, true)])
  play(tree, 0s, true, (at, estimate, left) => {
    if at == 2s {
      expect estimate?.time_left.low is some(low) and low > left / 2.0
    }
  })
}

test "the range holds in a file whose offset stands still" {
  check_range([:huge, :empty], :usual, 0s, false)
  check_range([:empty, :huge, :empty], :usual, 0s, false)
  check_range([:large, :large, :huge, :empty], :low, 0s, false)
  check_range([:tiny, :empty], :high, 0s, false)
}

test "the range holds while cp goes into and out of a mounted disk" {
  var files = List<(Text, Int)>()
  for folder in ["a", "b", "c", "d"] {
    for n in 0..50 { files.push(("{folder}/{n}", 10_000_000)) }
  }

  cp_order = Order { top: :inode, sorting: :inode, shape: :depth_first }
  by_inode = ranking_of(tree_with_sizes(files), cp_order)
  attach_at = each(0s, 7s, 12s)
  play(tree_with_sizes(files, each("a", "b", "c", "d")), attach_at, true, (at, estimate, _) => {
    if at > attach_at {
      range = (estimate else panic("the copy's order remains")).time_left
      expect range.high is some(high) and high < 90.0
    }
  }, other_ranks: by_inode.ranks)
}

test "a last file that's empty still takes its time" {
  tree = tree_with_sizes(List.filled_by(5, n => ("{n}", 0)))
  play(tree, 0s, true, (at, estimate, left) => {
    if at >= 20s {
      expect estimate?.time_left.high is some(high) and high >= left
    }
  }, per_file: 5s)
}

test "the time in a huge file whose offset stands still isn't all put down to the tiny ones" {
  tiny = List.filled_by(500, n => ("{n}", 10))
  files = tiny.map(((name, size)) => ("a/{name}", size))
    + [("b/huge", 3_000_000_000)]
    + tiny.map(((name, size)) => ("c/{name}", size))
  play(tree_with_sizes(files), 0s, false, (at, estimate, left) => {
    if at >= 1s { expect estimate?.time_left.low is some(low) and low <= left }
  })
}

test "once both kinds of file have been seen, the range is narrow and the costs are right" {
  play(mixed_tree("c/0/last"), 0s, true, (at, estimate, left) => {
    if at == 30s {
      known = estimate else panic("the copy has been sighted")
      expect known.time_left.low > left / 1.5 and (known.time_left.high else 1e9) < left * 1.5
      expect 1.8e-3 < known.per_file.low and (known.per_file.high else 1e9) < 2.2e-3
      expect 9e-3 < known.per_megabyte.low and (known.per_megabyte.high else 1e9) < 11e-3
    }
  })
}

test "the range also covers a remaining order that has the last large file behind it" {
  // Level by level, c/last comes before the tiny files, and no sighting rules that out.
  play(mixed_tree("c/last"), 0s, true, (at, estimate, left) => {
    if at == 30s {
      known = estimate else panic("the copy has been sighted")
      expect known.time_left.low < (left - 5.0) / 1.25
    }
  })
}

test "there's no estimate before a sighting, or once no order remains" {
  start = Clock.monotonic()
  var progress = Progress.new(trees.tree_of("a b c d e"))
  var has_estimate = List<Bool>()
  for second, path in ["b", "a", "e", "c"] {
    progress.observe(sample_of(path), start + second * 1s)
    has_estimate.push(progress.estimate(start + second * 1s) is not none)
  }

  expect has_estimate == [false, true, true, false]
}

test "offsets in large files limit what the tiny files ahead can cost" {
  // Going by whole files alone, each of the 10,000 could cost as much as a large one: hours in all.
  play(mixed_tree("c/0/last"), 0s, true, (at, estimate, _) => {
    if at == 15s { expect (estimate?.time_left.high else 1e9) < 900.0 }
  })
}

test "the time before the first sample isn't a stall" {
  start = Clock.monotonic()
  var progress = Progress.new(trees.tree_of("a"))
  progress.observe(Sample {}, start + 1m)
  progress.observe(Sample {}, start + 62s)
  expect progress.time_still(start + 63s) == 3s
}

test "a file that was already open is timed, until a sighting shows where the copy is" {
  start = Clock.monotonic()
  var progress = Progress.new(tree_with_sizes([("a", 1000), ("b", 0), ("c", 0)]))
  for second in 0..=10 {
    progress.observe(sample_of("a", second * 10), start + second * 1s)
  }

  known = progress.estimate(start + 10s) else panic("the file has been read further")
  expect 45.0 < known.time_left.low <= 90.0 and progress.census().1.passed == 0

  progress.observe(sample_of("b"), start + 11s)
  expect progress.estimate(start + 11s)?.time_left == Span { low: 0.0, high: none }
}
