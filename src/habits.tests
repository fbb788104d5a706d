import ./orders
import ./survey { Contents, Identity }
import ./trees { path_text, tree_with_contents }

// The copy goes as listed. y and x are one file, and the other name of z is outside the source.
fn skipped(habit: Habit) -> Text {
  linked = Contents { size: 100, holes: 30, link_id: Identity { disk: 1, inode: 5 } }
  tree = tree_with_contents([
    ("plain", Contents { size: 100 }),
    ("sparse", Contents { size: 100, holes: 90 }),
    ("y", linked),
    ("x", linked),
    ("z", Contents { size: 100, link_id: Identity { disk: 2, inode: 5 } }),
  ])

  var skips = List<Text>()
  habit.for_each_skip(tree, orders.rank_known_orders(tree)[0], (file, bytes) => {
    skips.push("{path_text(tree, file)}:{bytes}")
  })

  skips.sorted().join(" ")
}

test skipped {
  :reads_all => ""
  :holes     => "sparse:90 x:30 y:30"
  :links     => "x:100"
  :both      => "sparse:90 x:100 y:30"
}
