// Which of the surveyed bytes a copy leaves unread. Sightings don't tell, so each habit is timed.
import ./orders { Ranking }
import ./survey { FileId, Survey }

pub table Habit | skips_holes: Bool | skips_links: Bool {
  reads_all     | false             | false  // rsync -a
  holes         | true              | false  // cp -r
  links         | false             | true   // tar
  both          | true              | true   // cp -a
}

// Passes `skip` each file that isn't read in full, and how many of its bytes aren't. A copy that
// skips links reads a file under the first of its names that the order comes to.
pub fn Habit.for_each_skip(self, tree: Survey, ranking: Ranking, skip: fn(FileId, Int)) {
  for skippable in tree.skippable {
    holes = if @skips_holes { skippable.holes } else { 0 }
    if holes == 0 and not @skips_links { continue }
    first = skippable.names.min_by(file => ranking.ranks[file])
    for file in skippable.names {
      bytes = if @skips_links and file != first { tree.sizes[file] } else { holes }
      if bytes > 0 { skip(file, bytes) }
    }
  }
}
