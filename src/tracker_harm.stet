// Proves, for a whole run from its first sample, that no file is called passed too soon.
part of tracker

import ./progress { Progress }

// A sample, and the rank of the file that the copy was in, or had died in, when the sample ended.
pub data Look { sample: Sample, now: MonotonicTime, position: Int }

// Each file of a sample is one that the copy has been in since the sample before, unless the first
// sample has it too. A sample may miss any files, and have any offsets.
spec fn follows(tree: Survey, truth: Ranking, looks: [Look]) -> Bool {
  truth.ranks.size == tree.files.size and every at in 1..looks.size {
    looks[at - 1].position <= looks[at].position and every file in 0..tree.files.size {
      not shows(tree, looks[at].sample.files, file)
        or shows(tree, looks[0].sample.files, file)
        or looks[at - 1].position <= truth.ranks[file] <= looks[at].position
    }
  }
}

spec fn has_no_ties(ranks: [u32]) -> Bool {
  every a in 0..ranks.size {
    every b in 0..a { ranks[a] != ranks[b] }
  }
}

// The copy's order remains, and it has moved beyond each sighted file but the newest.
spec fn Tracker.trails(self, truth: Ranking, position: Int) -> Bool {
  @inference.has_order(truth)
    and truth.ranks.size == @inference.seen.size
    and every file in 0..@inference.seen.size {
      not @inference.seen[file]
        or truth.ranks[file] < position
        or (truth.ranks[file] == position and @newest.has(file))
    }
}

// If the copy follows a known order, that order is never dropped, and each file that's called
// passed comes before the one that the copy is in.
pub fn only_what_is_behind_is_passed(
  tree: Survey,
  truth: Ranking,
  looks: [Look],
) -> ProofOnly<Bool> {
  proved require orders.rank_known_orders(tree).has(truth) and has_no_ties(truth.ranks)
  proved require looks.size > 0 and follows(tree, truth, looks)
  claim result

  var progress = Progress.new(tree)
  progress.observe(looks[0].sample, looks[0].now)
  for at in 1..looks.size {
    invariant progress.tree == tree
    invariant progress.tracker.trails(truth, looks[at - 1].position)
    invariant progress.tracker.found_open is not none
    invariant every file in 0..tree.files.size {
      progress.tracker.was_found_open(file) == shows(tree, looks[0].sample.files, file)
    }

    progress.observe(looks[at].sample, looks[at].now)
  }

  statuses = progress.census().0
  proof_only(
    progress.tracker.inference.has_order(truth) and every file in 0..tree.files.size {
      statuses[file] != :passed or truth.ranks[file] < looks[looks.size - 1].position
    }
  )
}
