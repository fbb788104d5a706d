import ./orders
import ./storage { Identity }
import ./survey { Contents, Entry }
import ./trees { entry_of, path_text, tree_with_contents }

// The copy goes as listed. y and x are one file, and the other name of z is outside the source.
fn skipped(habit: Habit) -> Text {
  hard_linked = Contents { size: 100, holes: 30, hard_link_id: Identity { disk: 1, inode: 5 } }
  tree = tree_with_contents([
    ("plain", Contents { size: 100 }),
    ("sparse", Contents { size: 100, holes: 90 }),
    ("y", hard_linked),
    ("x", hard_linked),
    ("z", Contents { size: 100, hard_link_id: Identity { disk: 2, inode: 5 } }),
  ])

  skipped_in(tree, habit)
}

fn skipped_in(tree: Survey, habit: Habit) -> Text {
  var skips = List<Text>()
  habit.for_each_skip(tree, orders.rank_known_orders(tree)[0], (file, bytes) => {
    skips.push("{path_text(tree, file)}:{bytes}")
  })

  skips.sorted().join(" ")
}

test skipped {
  :reads_all  => ""
  :holes      => "sparse:90 x:30 y:30"
  :hard_links => "x:100"
  :both       => "sparse:90 x:100 y:30"
  :repeats    => "x:100"
  :everything => "sparse:90 x:100 y:30"
}

// The copy goes as listed. The link `to_sparse` comes before its target, and `to_hard` leads to a
// file with two names.
fn skipped_through_symlinks(habit: Habit) -> Text {
  sparse = Contents { size: 100, holes: 90 }
  hard = Contents { size: 100, hard_link_id: Identity { disk: 1, inode: 2 } }
  tree = Survey.new(_ => [
    Entry { ..entry_of("to_sparse", 1, :file(sparse)), is_followed: true },
    entry_of("sparse", 1, :file(sparse)),
    entry_of("hard", 2, :file(hard)),
    entry_of("hard_too", 2, :file(hard)),
    Entry { ..entry_of("to_hard", 2, :file(hard)), is_followed: true },
  ])

  expect possible_in(tree) == Habit.all
  skipped_in(tree, habit)
}

test skipped_through_symlinks {
  :reads_all  => ""
  :holes      => "sparse:90 to_sparse:90"
  :hard_links => "hard_too:100 to_hard:100"
  :both       => "hard_too:100 sparse:90 to_hard:100 to_sparse:90"
  :repeats    => "hard_too:100 sparse:100 to_hard:100"
  :everything => "hard_too:100 sparse:100 to_hard:100 to_sparse:90"
}
