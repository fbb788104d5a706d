import ./trees { Name, SmallPath, files_in_turn, generated_tree, tree_of }

// Semicolons part the samples, a@5 is the file a at offset 5, and A is that file found to be new.
fn tracked(samples: Str) -> Tracker {
  tree = tree_of("a b c d e")
  var tracker = Tracker.new(tree)
  for sample in samples.split(';') {
    tracker.observe(tree, sample.words().map(word => {
      (path, offset) = word.cut('@')
      name = path.lower_ascii()
      OpenFile { path: copy name.bytes, offset: offset?.to_int() else 0, is_new: name != path }
    }))
  }

  tracker
}

// A mark for each of the files a to e.
fn marks(samples: Str) -> Text {
  tracked(samples)
    .statuses()
    .map(status => match status {
      :passed => "#"
      :current => ">"
      :pending => "."
      :unknown => "?"
    })
    .join("")
}

test marks {
  ""                    => "?????"
  ";b;d"                => "###>."
  ";d;b"                => ".>###"

  // Nothing else is seen after d, so the copy may have died in it.
  ";b;d;;"              => "###>."

  // That's so even if a script lives on, and holds another file open.
  "e;e a;e c;e;e"       => "##>.>"
  "e c;e"               => "??>?>"
  ";a;a c;a"            => ">#>.."

  // A file that's newer than the survey is no sighting.
  ";b;new;d;new"        => "###>."

  // The process has held e open all along, and it's no clue to the order.
  "e"                   => "????>"
  "e;e;e a;e;e c"       => "##>.>"
  "e;e a;e c;d"         => "###>."

  // Nor is it one when it's read further, closed, or missed by one sample.
  "e@1;e@2;e@3"         => "????>"
  "e@1;e@2;e@3 a;e@4 c" => "##>.>"
  "e;a;c"               => "##>.."
  "e;e a;b;e c"         => "##>.>"

  // Either of the two may be the one that's held.
  "e a;e c"             => "??>?>"

  // A new file is current as any other is, and otherwise unknown, even if it was sighted before.
  ";a;E"                => ">???>"
  ";a;E;c"              => "##>.?"
  ";a;E;b;e;c"          => "##>.?"
  ";a;A;c"              => "?#>.."
  "E;a;c"               => "##>.?"
}

test "a file that was already open and is read further is only a guess at the position" {
  expect tracked("c@5;c@5").sightings == 0 and tracked("c@5;c@5").whereabouts.guess is none
  read_further = tracked("c@5 e;c@6 e;c@7 e")
  expect read_further.sightings == 0 and read_further.position() == Reading { file: 2, offset: 7 }
  expect tracked("c@5;c@6;d").whereabouts.guess is none
    and tracked("C@5;C@6").whereabouts.guess is none
}

test "a file is sighted once, however many samples have it" {
  expect tracked(";c;c;;c").sightings == 1
}

test "an offset never goes back, or past the surveyed size" {
  expect tracked("a@50;a").current == [Reading { file: 0, offset: 50 }]
  expect tracked("a@500 a@7").current == [Reading { file: 0, offset: 100 }]
}

fn position_after(samples: Str) -> Reading? { tracked(samples).position() }

test position_after {
  ";"           => none
  "e;a e"       => Reading { file: 0, offset: 0 }
  "e;e a@5;e@9" => Reading { file: 0, offset: 5 }
  ";a;E@5"      => Reading { file: 4, offset: 5 }
  ";a;E;b E"    => Reading { file: 1, offset: 0 }
  ";a b;a@5"    => Reading { file: 0, offset: 5 }
}

// One sample of a copy that moves on by `advance` files. It may catch the file that the copy is in,
// and the one before it. `held_offset` is how far a script has been read, if the sample has it.
data Step { advance: Advance, has_file: Bool, has_previous: Bool, offset: u8, held_offset: u8? }

type Advance = Int where 0 <= it <= 2

test "a copy in a known order is never misreported, whichever file is held open beside it" (
  paths: List<SmallPath>,
  mounted: Name?,
  order: u8,
  held_choice: u8,
  steps: List<Step>,
) {
  tree = generated_tree(paths, mounted)
  if tree.files.is_empty() { return }

  // The copy goes by the listings, which are the same whether or not a disk is mounted.
  truth = orders.rank_known_orders(generated_tree(paths))[Int(order) % 25]
  visits = files_in_turn(truth.ranks)
  held = Int(held_choice) % tree.files.size
  var tracker = Tracker.new(tree), at = 0, found_open = List<FileId>(), farthest: FileId? = none
  for number, step in steps {
    previous = at
    at = min(at + step.advance, visits.size - 1)
    var open = List<(FileId, u8)>()
    if step.held_offset is not none or number == 0 { open.push((held, step.held_offset else 0)) }
    if step.has_previous and at > previous { open.push((visits[at - 1], step.offset)) }
    if step.has_file { open.push((visits[at], step.offset)) }

    for (file, _) in open {
      if number == 0 { found_open.push(file) } else if not found_open.has(file) { farthest = file }
    }

    tracker.observe(tree, open.map(((file, offset)) => OpenFile {
      path: tree.path_of(file),
      offset,
    }))

    expect tracker.inference.remaining.any(candidate => candidate.ranking.order == truth.order)
    statuses = tracker.statuses()
    for file, status in statuses {
      if status == :passed { expect truth.ranks[file] < at }
      if status == :pending and farthest is some(sighted) {
        expect truth.ranks[file] > truth.ranks[sighted]
      }

      if open.any(each => each.0 == file) { expect status == :current }
    }

    // A tracker that ignored every sample would meet the rules above.
    if farthest is some(file) {
      expect statuses[file] == :current and tracker.inference.seen[file]
      expect tracker.current.size <= 2 + found_open.size
    }
  }
}
