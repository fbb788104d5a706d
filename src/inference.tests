import ./orders
import ./survey { Survey }
import ./trees { Name, SmallPath, files_in_turn, generated_tree, id_of, path_text, tree_of }

fn start(tree: Survey) -> Inference {
  Inference.new(orders.rank_known_orders(tree), tree.files.size)
}

// Sights each of the paths in turn, and lists the files that have the status while the last is
// open.
fn files_that_are(status: Status, paths: Str, sightings: Str) -> Text {
  tree = tree_of(paths)
  var inference = start(tree), current = List<FileId>()
  for path in sightings.words() {
    current = [id_of(tree, path)]
    inference.sight(current)
  }

  statuses = inference.statuses(current)
  files = List.filled_by(statuses.size, file => file).filter(file => statuses[file] == status)
  files.map(file => path_text(tree, file)).join(" ")
}

test files_that_are {
  // Nothing is known before the first sighting, and little after it.
  :unknown, "c a e b d", ""      => "a b c d e"
  :unknown, "c a e b d", "b"     => "a c d e"

  // Only the orders by name have a, b and then d.
  :passed, "c a e d b", "a b d"  => "a b c"
  :current, "c a e d b", "a b d" => "d"
  :pending, "c a e d b", "a b d" => "e"

  // The listing fits as well as the names do, and they agree only on some files.
  :passed, "a e b c d f", "a c"  => "a b"
  :unknown, "a e b c d f", "a c" => "e"
  :pending, "a e b c d f", "a c" => "d f"

  // No order fits, so only what was seen is passed.
  :passed, "a b c d e", "a e c"  => "a e"
  :pending, "a b c d e", "a e c" => ""
  :unknown, "a b c d e", "a e c" => "b d"
}

test "files in one sample, or a file that's opened twice, contradict nothing" {
  var inference = start(tree_of("a b c"))
  inference.sight([2, 0])
  expect inference.remaining.size == 25

  inference = start(tree_of("a b c"))
  inference.sight([1])
  inference.sight([1])
  expect inference.remaining.size == 25
}

test "a copy in a known order is never misreported, whichever folders are disks" (
  paths: List<SmallPath>,
  mounted: Name?,
  is_sampled: [Bool; 8],
) {
  // The copy goes by the listings, which are the same whether or not a disk is mounted.
  for truth in orders.rank_known_orders(generated_tree(paths)) {
    check_copy(generated_tree(paths, mounted), truth, is_sampled)
  }
}

fn check_copy(tree: Survey, truth: Ranking, is_sampled: [Bool; 8]) {
  var inference = start(tree)
  for rank, open in files_in_turn(truth.ranks) {
    if not is_sampled[rank % 8] { continue }
    inference.sight([open])
    expect inference.remaining.any(candidate => candidate.ranking.order == truth.order)
    for file, status in inference.statuses([open]) {
      expect match status {
        :passed => truth.ranks[file] < rank
        :current => file == open
        :pending => truth.ranks[file] > rank
        :unknown => file != open
      }
    }
  }
}
