// Proves, for a whole run from its first sample, that no file is called passed too soon.
part of tracker

import ./progress { Progress }

// `turns[file]` is the number of files that the copy really visits before that one. It may reach
// each of the order's zones at any point, and so it may each file that has been `replaced`.
pub data Route { ranking: Ranking, turns: List<Int>, replaced: List<Int> }

spec fn Route.keeps_to_its_order(self) -> Bool {
  @turns.size == @ranking.ranks.size and every file in 0..@turns.size {
    every other in 0..@turns.size {
      (file == other or @turns[file] != @turns[other])
        and (@replaced.has(file)
          or @replaced.has(other)
          or not @ranking.puts_before(file, other)
          or @turns[file] < @turns[other])
    }
  }
}

// A sample, and the turn of the file that the copy was in, or had died in, when the sample ended.
pub data Look { sample: Sample, now: MonotonicTime, position: Int }

// Each file of a sample is one that the copy has been in since the sample before, unless the first
// sample has it too. A sample may miss any files, and have any offsets. It may have an unsightable
// file at any time, since `shows` leaves those out, and a new file too. A replaced file has to be
// found new, by the survey or by each sample that has it.
spec fn follows(tree: Survey, truth: Route, looks: [Look]) -> Bool {
  truth.turns.size == tree.files.size and every at in 1..looks.size {
    looks[at - 1].position <= looks[at].position and every file in 0..tree.files.size {
      not shows(tree, looks[at].sample.files, file)
        or shows(tree, looks[0].sample.files, file)
        or tree.is_new[file]
        or shows_new(tree, looks[at].sample.files, file)
        or (not truth.replaced.has(file)
          and looks[at - 1].position <= truth.turns[file] <= looks[at].position)
    }
  }
}

// The copy's order remains, and it has moved beyond each sighted file but the last.
spec fn Tracker.trails(self, truth: Route, position: Int) -> Bool {
  @inference.has_order(truth.ranking)
    and truth.turns.size == @inference.seen.size
    and every file in 0..@inference.seen.size {
      not @inference.seen[file]
        or (not truth.replaced.has(file)
          and (truth.turns[file] < position
            or (truth.turns[file] == position and @whereabouts.last_sighted.has(file))))
    }
}

// If the copy follows a known order, that order is never dropped, and each file that's called
// passed comes before the one that the copy is in. The exception is a file that was itself
// replaced, and that neither the survey nor any sample has found new.
pub fn only_what_is_behind_is_passed(tree: Survey, truth: Route, looks: [Look]) -> ProofOnly<Bool> {
  proved require orders.rank_known_orders(tree).has(truth.ranking) and truth.keeps_to_its_order()
  proved require looks.size > 0 and follows(tree, truth, looks)
  claim result

  var progress = Progress.new(tree)
  progress.observe(looks[0].sample, looks[0].now)
  for at in 1..looks.size {
    invariant progress.tracker.trails(truth, looks[at - 1].position)
    invariant progress.tracker.first_sample is some(first)
      and first.is_of(tree, looks[0].sample.files)

    // The copy has come to each file that this sample sights since the one before.
    prove every file in 0..tree.files.size {
      if progress.tracker.sights(tree, looks[at].sample.files, file) {
        not truth.replaced.has(file)
          and looks[at - 1].position <= truth.turns[file] <= looks[at].position
      }
    }

    progress.observe(looks[at].sample, looks[at].now)
  }

  statuses = progress.census().0
  proof_only(
    progress.tracker.inference.has_order(truth.ranking) and every file in 0..tree.files.size {
      statuses[file] != :passed
        or if truth.replaced.has(file) {
          not progress.tracker.is_new[file]
        } else {
          truth.turns[file] < looks[looks.size - 1].position
        }
    }
  )
}
