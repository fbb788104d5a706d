import ./trees { tree_of }

expect Tally.of([:passed, :unknown, :passed, :current])
  == Tally { passed: 2, current: 1, pending: 0, unknown: 1 }

// The status of a/, which has the second and third files.
fn status_of_a(paths: Str, statuses: [Status]) -> Status {
  branch_status(tree_of(paths).top.subfolders[0], statuses)
}

test status_of_a {
  "x a/y a/b/z", [:pending, :passed, :passed]           => :passed
  "x a/y a/b/z", [:passed, :passed, :current]           => :current
  "x a/y a/b/z", [:current, :pending, :pending]         => :pending
  "x a/y a/b/z", [:current, :passed, :unknown]          => :unknown
  "x a/y a/b/z", [:current, :passed, :pending]          => :unknown
  "x a/y a/b/z a/locked/", [:current, :passed, :passed] => :unknown
}
