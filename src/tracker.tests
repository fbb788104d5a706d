import ./trees { tree_of }

// Semicolons part the samples, and a@5 is the file a at offset 5.
fn tracked(samples: Str) -> Tracker {
  tree = tree_of("a b c d e")
  var tracker = Tracker.new(tree)
  for sample in samples.split(';') {
    tracker.observe(tree, sample.words().map(word => {
      (path, offset) = word.cut('@')
      OpenFile { path: copy path.bytes, offset: offset?.to_int() else 0 }
    }))
  }

  tracker
}

// A mark for each of the files a to e.
fn marks(samples: Str) -> Text {
  tracked(samples)
    .statuses()
    .map(status => match status {
      :passed => "#"
      :current => ">"
      :pending => "."
      :unknown => "?"
    })
    .join("")
}

test marks {
  ""                    => "?????"
  ";b;d"                => "###>."
  ";d;b"                => ".>###"

  // Nothing else is seen after d, so the copy may have died in it.
  ";b;d;;"              => "###>."

  // A file that's newer than the survey is no sighting.
  ";b;new;d;new"        => "###>."

  // The process has held e open all along, and it's no clue to the order.
  "e"                   => "????>"
  "e;e;e a;e;e c"       => "##>.>"
  "e;e a;e c;d"         => "###>."

  // Nor is it one when it's read further, closed, or missed by one sample.
  "e@1;e@2;e@3"         => "????>"
  "e@1;e@2;e@3 a;e@4 c" => "##>.>"
  "e;a;c"               => "##>.."
  "e;e a;b;e c"         => "##>.>"

  // Either of the two may be the one that's held.
  "e a;e c"             => "??>?>"
}

test "a file that was already open and is read further is only a guess at the position" {
  expect tracked("c@5;c@5").sightings == 0 and tracked("c@5;c@5").guess is none
  read_further = tracked("c@5 e;c@6 e;c@7 e")
  expect read_further.sightings == 0 and read_further.position() == Reading { file: 2, offset: 7 }
  expect tracked("c@5;c@6;d").guess is none
}

test "a file is sighted once, however many samples have it" {
  expect tracked(";c;c;;c").sightings == 1
}

test "an offset never goes back, or past the surveyed size" {
  expect tracked("a@50;a").current == [Reading { file: 0, offset: 50 }]
  expect tracked("a@500 a@7").current == [Reading { file: 0, offset: 100 }]
}

expect tracked("e;a e").position() == Reading { file: 0, offset: 0 }
