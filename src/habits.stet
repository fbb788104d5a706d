// Which of the surveyed bytes a copy leaves unread. Sightings don't tell, so each habit is timed.
import ./orders { Ranking }
import ./survey { FileId, Survey }

pub table Habit | skips_holes: Bool | skips_hard_links: Bool | skips_repeats: Bool {
  reads_all     | false             | false                  | false  // rsync -a
  holes         | true              | false                  | false  // cp -r
  hard_links    | false             | true                   | false  // tar
  both          | true              | true                   | false  // cp -a
  repeats       | false             | true                   | true   // tar -h
  everything    | true              | true                   | true   // cp -aL
}

// Leaves out those that would only be timed twice, since the tree has no repeat to skip.
pub fn possible_in(tree: Survey) -> List<Habit> {
  has_repeats = tree.skippable.any(file => file.is_repeat)
  Habit.all.filter(habit => has_repeats or not habit.skips_repeats)
}

// Passes `skip` each file that isn't read in full, and how many of its bytes aren't. A copy that
// skips hard links or repeats reads a file under the first of its names that the order comes to.
pub fn Habit.for_each_skip(self, tree: Survey, ranking: Ranking, skip: fn(FileId, Int)) {
  for skippable in tree.skippable {
    holes = if @skips_holes { skippable.holes } else { 0 }
    reads_once = if skippable.is_repeat { @skips_repeats } else { @skips_hard_links }
    if holes == 0 and not reads_once { continue }
    first = skippable.names.min_by(file => ranking.ranks[file])
    for file in skippable.names {
      bytes = if reads_once and file != first { tree.sizes[file] } else { holes }
      if bytes > 0 { skip(file, bytes) }
    }
  }
}
