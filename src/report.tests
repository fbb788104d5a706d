import ./process { Sample }
import ./progress { sample_of }
import ./trees { tree_of }

// Sees nothing open at first, then one of the paths each second, and reports `pause` after the
// last.
fn reported(paths: Str, seen: Str, phase: Phase = :running, pause: Duration = 0s) -> Text {
  var now = Clock.monotonic(), progress = Progress.new(tree_of(paths))
  progress.observe(Sample {}, now)
  for path in seen.split(' ') {
    now += 1s
    progress.observe(sample_of(path, 40), now)
  }

  report_lines("cp", progress, phase, now + pause, Page { columns: 80, rows: 24 }).join("\n")
}

const shuffled = "c/1 a/2 a/1 a/3 d/1 b/1 b/2 e/1"

test "a copy whose order has been narrowed down" {
  expect reported(shuffled, "a/1 a/2 a/3 b/2 c/1") == """
    cp: 8 files, 800 B
    █████████████████████████▒▒▒▒▒··········  62% of files passed
    5 passed, 1 current, 2 pending, 0 unknown

    Now        c/1 (40 B of 100 B)
    Time left  up to 5 s
    Costs      per file up to 800 ms, per MB up to 8000 s
    Orders     12 of 25 left after 5 sightings
               by name, depth first
               by name, files before folders
               by name, folders before files; …

      ✓ finished a/ b/
      ▶ current  c/  0 of 1 file passed
      · pending  d/ e/
    """
}

test "a copy that fits no order" {
  expect reported(shuffled, "a/1 e/1 a/2") == """
    cp: 8 files, 800 B
    ██████████▒▒▒▒▒▒▒▒▒▒▒▒▒▒▒▒▒▒▒▒▒▒▒▒▒▒▒▒▒▒  25% of files passed
    2 passed, 1 current, 0 pending, 5 unknown

    Now        a/2 (40 B of 100 B)
    Time left  not known without an order
    Orders     none fits 3 sightings, so only files that were seen count as passed

      ✓ finished e/
      ▶ current  a/  1 of 3 files passed
      ? unknown  b/ c/ d/
    """
}

test "a copy that has ended" {
  report = reported(shuffled, "a/1 b/2", phase: :ended, pause: 1m)
  expect report.contains("\nLast seen  b/2 (40 B of 100 B)\n")
  expect not report.contains("Time left") and not report.contains("movement")
}

test "a copy that hasn't been seen, in a tree that couldn't all be read" {
  expect reported("a locked/", "", pause: 3m) == """
    cp: 1 file, 100 B
    ▒▒▒▒▒▒▒▒▒▒▒▒▒▒▒▒▒▒▒▒▒▒▒▒▒▒▒▒▒▒▒▒▒▒▒▒▒▒▒▒  0% of files passed
    0 passed, 0 current, 0 pending, 1 unknown

    Now        no file of this folder has been seen open
    Time left  not known yet
    Orders     25 of 25 left after 0 sightings
    Warning    the survey lacks 1 unreadable file or folder
    Warning    no movement seen for 3 min

      ? unknown  locked/
    """
}

expect reported("", "").starts_with("cp: 0 files, 0 B\nThere are no files to copy.\n")
