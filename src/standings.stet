// Measures the work on each side of the copy, under one order and each habit.
import ./habits { Habit }
import ./inference { Candidate, Reach }
import ./orders { Ranking }
import ./pace { Work, no_work }
import ./survey { FileId, Survey }
import ./tracker { Tracker }

// `done` is the files that have been opened, and the bytes of them that have been read. New files,
// and the zones with no sighting, are `unplaced`, and may be either behind the copy or ahead.
pub data Standing { done: Work = no_work, ahead: Work = no_work, unplaced: Work = no_work }

pub fn measure(candidate: Candidate, tracker: Tracker, tree: Survey) -> List<(Habit, Standing)> {
  ranking = candidate.ranking
  var reach: Reach = copy candidate.reach
  if tracker.whereabouts.guess is some(file) { reach.add(ranking, file) }

  var in_full = Standing {}
  for file, size in tree.sizes {
    in_full.add(side_of(file, ranking, reach, tracker.is_new), Work { files: 1, bytes: size })
  }

  opened = tracker.current.filter(
    reading => side_of(reading.file, ranking, reach, tracker.is_new) == :done
  )
  unread = opened.sum(reading => tree.sizes[reading.file] - reading.offset)
  in_full.done.bytes -= unread
  in_full.ahead.bytes += unread

  habits.possible_in(tree).map(habit => {
    var standing = in_full
    habit.for_each_skip(tree, ranking, (file, skipped) => {
      standing.add(side_of(file, ranking, reach, tracker.is_new), Work {
        files: 0,
        bytes: -skipped,
      })

      // The survey can't tell where a file's holes are, so they're taken to come last.
      if opened.first_where(reading => reading.file == file) is some(reading) {
        still_to_skip = min(skipped, tree.sizes[file] - reading.offset)
        standing.done.bytes += still_to_skip
        standing.ahead.bytes -= still_to_skip
      }
    })

    (habit, standing)
  })
}

type Side = done | ahead | unplaced

fn side_of(file: FileId, ranking: Ranking, reach: Reach, is_new: [Bool]) -> Side {
  reached = reach.in_zone(ranking.zone_of(file))
  if reached == -1 or is_new[file] { return :unplaced }
  if ranking.ranks[file] <= reached { :done } else { :ahead }
}

fn Standing.add(edit self, side: Side, work: Work) {
  match side {
    :done => @done = @done.plus(work)
    :ahead => @ahead = @ahead.plus(work)
    :unplaced => @unplaced = @unplaced.plus(work)
  }
}
