// These tests draw a source on a fake disk and a part of it, and compare the tool with a plain
// model that goes by the paths alone.
import system { FakeDisk }
import ./inference { Status }
import ./orders
import ./process { Sample }
import ./progress { Progress, sample_of }
import ./rest
import ./selection { Selection }
import ./source
import ./survey { Folder, LeftOut, Survey }
import ./trees { Name, SmallPath, id_of, path_text, paths_in, paths_in_turn, ranking_of, text_of }

with Fs, Disk, FileInfo, FileControl = FakeDisk.new()

// A pattern with no wildcard, which src/patterns.tests has.
data Rule { names: SmallPath, is_anchored: Bool, needs_folder: Bool }
type Rules = List<Rule> where it.size <= 3

// Each choice picks a file, and how many of its names `--only` is given.
type Choices = List<(u8, u8)> where it.size <= 3

data World { files: List<List<Name>>, rules: List<Rule>, only: List<List<Name>> }

fn is_within(path: [Name], above: [Name]) -> Bool { path.first_items(above.size) == above }

// Drops each path that's equal to, inside or above an earlier one.
fn apart(paths: [List<Name>]) -> List<List<Name>> {
  var kept = List<List<Name>>()
  for path in paths {
    if not kept.any(each => is_within(each, path) or is_within(path, each)) { kept.push(path) }
  }

  kept
}

fn World.new(drawn: [SmallPath], rules: [Rule], choices: [(u8, u8)]) -> World {
  files = apart(drawn.map(path => copy path[..]) + [[Name.a, :a]])
  only = choices.map(((file, depth)) => {
    path = files[Int(file) % files.size]
    copy path[..=Int(depth) % path.size]
  })

  World { files, rules, only: apart(only) }
}

fn World.survey(self) -> Survey {
  for path in @files { Fs.files["/in/{text_of(path)}"] = [0] }
  patterns = @rules.map(rule => {
    "{if rule.is_anchored { "/" } else { "" }}{text_of(rule.names)}{if rule.needs_folder { "/" } else { "" }}"
  })

  source.survey_folder("/in", false, Selection.new(patterns, @only.map(path => text_of(path))))
}

// The file's first name that's left out, with the names above it.
fn World.cut_of(self, file: [Name]) -> List<Name>? {
  for depth in 1..=file.size {
    path = file[..depth]
    is_excluded = @rules.any(rule => {
      (if rule.is_anchored { path } else { path.last_items(rule.names.size) }) == rule.names
        and (depth < file.size or not rule.needs_folder)
    })

    is_asked_for =
      @only.is_empty() or @only.any(each => is_within(path, each) or is_within(each, path))
    if is_excluded or not is_asked_for { return copy path }
  }

  none
}

fn World.check_branch(self, folder: Folder, prefix: Str) {
  below = @files.filter(file => text_of(file).starts_with(prefix))
  cuts = Set.of(below.filter_map(file => @cut_of(file)))
  files = cuts.count(path => @files.has(path))
  expect folder.left_out == LeftOut { folders: cuts.size - files, files }
  expect folder.is_part() == below.any(file => @cut_of(file) is not none)
  for subfolder in folder.subfolders {
    @check_branch(subfolder, "{prefix}{subfolder.label.name.utf8_lossy()}/")
  }
}

test "the survey has just what's kept, and each branch counts what it lacks" (
  drawn: List<SmallPath>,
  rules: Rules,
  choices: Choices,
) {
  world = World(drawn, rules, choices)
  tree = world.survey()
  kept = world.files.filter(file => world.cut_of(file) is none).map(file => text_of(file))
  expect paths_in(tree) == kept.sorted()
  expect tree.total_bytes == kept.size
  world.check_branch(tree.top, "")
}

// How the order goes through the part, worked out from how it goes through the whole source.
fn World.visits(self, order: orders.Order) -> List<Text> {
  whole = source.survey_folder("/in")
  ranking = ranking_of(whole, orders.Order { ..order, takes_paths: false })
  kept = @files.filter(file => @cut_of(file) is none)
  visited = paths_in_turn(whole, ranking)
    .filter_map(path => copy kept.first_where(file => text_of(file) == path))
  in_turn = if order.takes_paths {
    @only.flat_map(path => visited.filter(file => is_within(file, path)))
  } else {
    visited
  }

  in_turn.map(file => text_of(file))
}

test "a copy of a part is ranked as the whole is, and is never misreported" (
  drawn: List<SmallPath>,
  rules: Rules,
  choices: Choices,
  order: u8,
  is_missed: [Bool; 8],
) {
  world = World(drawn, rules, choices)
  tree = world.survey()
  rankings = orders.rank_known_orders(tree)
  expect rankings.size == if world.only.size >= 2 { 29 } else { 25 }
  truth = rankings[Int(order) % rankings.size]
  visits = world.visits(truth.order)
  expect paths_in_turn(tree, truth) == visits

  var progress = Progress.new(tree)
  progress.observe(Sample {}, Clock.monotonic())
  for turn, path in visits {
    if is_missed[turn % 8] { continue }
    progress.observe(sample_of(path), Clock.monotonic())
    (statuses, counts) = progress.census()
    expect counts.total() == visits.size and counts.current == 1
    expect progress.tracker.inference.remaining.any(each => each.ranking.order == truth.order)
    for file, status in statuses {
      expect status != :passed or visits[..turn].has(path_text(tree, file))
    }
  }
}

test "opening a left-out file changes no count, and just such a file is warned of" (
  drawn: List<SmallPath>,
  rules: Rules,
  choices: Choices,
) {
  world = World(drawn, rules, choices)
  tree = world.survey()
  for file in world.files {
    path = text_of(file).into_bytes()
    var progress = Progress.new(tree)
    progress.observe(Sample {}, Clock.monotonic())
    progress.observe(sample_of(path), Clock.monotonic())
    if world.cut_of(file) is none {
      expect progress.stray is none and progress.tracker.sightings == 1
    } else {
      expect progress.stray == path and progress.tracker.sightings == 0
      expect progress.census().1.unknown == tree.files.size
    }
  }
}

test "the list takes in nothing that's left out, and a folder is an entry wherever it can be" (
  drawn: List<SmallPath>,
  rules: Rules,
  choices: Choices,
  drawn_statuses: [Status; 8],
) {
  world = World(drawn, rules, choices)
  tree = world.survey()
  statuses = List.filled_by(tree.files.size, file => drawn_statuses[file % 8])
  unwanted = world.files.filter(file => {
    world.cut_of(file) is not none or statuses[id_of(tree, text_of(file))] == :passed
  })

  // Each wanted file is listed by the shortest path that takes in only wanted files.
  var expected = Set<Text>()
  for file in world.files {
    for depth in 1..=file.size {
      if unwanted.any(other => is_within(other, file[..depth])) { continue }

      expected.add("{text_of(file[..depth])}{if depth < file.size { "/" } else { "" }}\u{0}")
      break
    }
  }

  expect rest.listing(tree, statuses).utf8_lossy() == expected.keys().sorted().join("")
}
