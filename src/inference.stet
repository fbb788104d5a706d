// Tests the walking orders against sightings, and says what the remaining ones agree on.
import ./orders { Ranking }
import ./survey { FileId }

pub type Status = passed | current | pending | unknown

// How far the sighted files go in one order.
pub data Reach {
  highest_ranks: List<Int> = [],  // by zone, as far as the last that has a sighted file
  has_crossed_zones: Bool = false,
}

// The highest rank of a sighted file in the zone, or -1 if it has none.
pub fn Reach.in_zone(self, zone: u32) -> Int { @highest_ranks.get(zone) else -1 }

pub fn Reach.add(edit self, ranking: Ranking, file: FileId) {
  zone = ranking.zone_of(file)
  if @in_zone(zone) == -1 and not @highest_ranks.is_empty() { @has_crossed_zones = true }
  @highest_ranks.grow_to(Int(zone) + 1, -1)
  @highest_ranks[zone] = max(@highest_ranks[zone], Int(ranking.ranks[file]))
}

// An order that fits every sighting so far.
pub data Candidate { ranking: Ranking, reach: Reach = Reach {} }

pub type Inference { pub readonly remaining: List<Candidate>, pub readonly seen: List<Bool> }
  claim every candidate in @remaining { is_up_to_date(candidate.reach, candidate.ranking, @seen) }

spec fn is_up_to_date(reach: Reach, ranking: Ranking, seen: [Bool]) -> Bool {
  ranking.ranks.size == seen.size
    and (every file in 0..seen.size {
      not seen[file] or ranking.ranks[file] <= reach.in_zone(ranking.zone_of(file))
    })
    and (every zone in 0..reach.highest_ranks.size {
      reach.highest_ranks[zone] == -1 or any file in 0..seen.size {
        seen[file]
          and ranking.zone_of(file) == zone
          and ranking.ranks[file] == reach.highest_ranks[zone]
      }
    })
    and reach.highest_ranks.is_empty() == not seen.has(true)
    and reach.has_crossed_zones == any file in 0..seen.size {
      any other in 0..seen.size {
        seen[file] and seen[other] and ranking.zone_of(file) != ranking.zone_of(other)
      }
    }
}

// The order visits this file before one that has been seen.
pub spec fn puts_behind(ranking: Ranking, seen: [Bool], file: Int) -> Bool {
  any other in 0..seen.size { seen[other] and ranking.puts_before(file, other) }
}

// The order visits this file after all that have been seen.
spec fn puts_ahead(ranking: Ranking, seen: [Bool], file: Int) -> Bool {
  every other in 0..seen.size { not seen[other] or ranking.puts_before(other, file) }
}

spec fn is_contradicted(ranking: Ranking, seen: [Bool], sighted: [FileId]) -> Bool {
  any file in sighted { puts_behind(ranking, seen, file) }
}

spec fn uncontradicted(candidates: [Candidate], seen: [Bool], sighted: [FileId]) -> [Candidate] {
  candidates.filter(candidate => not is_contradicted(candidate.ranking, seen, sighted))
}

spec fn rankings_of(candidates: [Candidate]) -> [Ranking] {
  candidates.map(candidate => candidate.ranking)
}

pub spec fn Inference.has_order(self, ranking: Ranking) -> Bool {
  any candidate in @remaining { candidate.ranking == ranking }
}

pub fn Inference.new(take rankings: List<Ranking>, file_count: Size) -> Inference {
  require every ranking in rankings { ranking.ranks.size == file_count }
  claim rankings_of(result.remaining) == old rankings
  claim result.seen.size == file_count and not result.seen.has(true)

  var remaining = List<Candidate>()
  for ranking in take rankings { remaining.push(Candidate { ranking }) }
  Inference { remaining, seen: List.filled(file_count, false) }
}

// Takes the files that one sample found newly open. Nothing tells which of them was opened first,
// so they can't contradict each other.
pub fn Inference.sight(edit self, sighted: [FileId]) {
  require every file in sighted { file < @seen.size }

  // Exactly the contradicted orders are dropped, and none comes back.
  claim rankings_of(@remaining) == rankings_of(uncontradicted(old @remaining, old @seen, sighted))
  claim @seen.size == old @seen.size
  claim every file in 0..@seen.size { @seen[file] == ((old @seen)[file] or sighted.has(file)) }

  @drop_contradicted(sighted)
  for newest in sighted { @note(newest) }
}

fn Inference.drop_contradicted(edit self, sighted: [FileId]) {
  require every file in sighted { file < @seen.size }
  claim @remaining == uncontradicted(old @remaining, @seen, sighted) and @seen == old @seen

  candidates = replace(edit @remaining, [])
  for candidate in take candidates {
    if not sighted.any(file => candidate.has_passed(file)) { @remaining.push(candidate) }
  }
}

fn Inference.note(edit self, file: FileId) {
  require file < @seen.size
  claim rankings_of(@remaining) == rankings_of(old @remaining)

  @seen[file] = true
  for edit candidate in @remaining { candidate.reach.add(candidate.ranking, file) }
}

fn Candidate.has_passed(self, file: FileId) -> Bool {
  @ranking.ranks[file] < @reach.in_zone(@ranking.zone_of(file))
}

// The copy may be hours in, so nothing is known to be ahead of it until it has been sighted.
fn Candidate.has_ahead(self, file: FileId) -> Bool {
  not @reach.has_crossed_zones
    and 0 <= @reach.in_zone(@ranking.zone_of(file)) < @ranking.ranks[file]
}

// The status of a file that isn't open.
fn Inference.status_if_closed(self, file: FileId) -> Status {
  require file < @seen.size
  claim result != :current
  claim (result == :passed) == (@seen[file] or @all_put_behind(file))
  claim (result == :pending) == @all_put_ahead(file)

  if @seen[file] { return :passed }
  if @remaining.is_empty() { return :unknown }
  if @remaining.all(candidate => candidate.has_passed(file)) { return :passed }
  if @remaining.all(candidate => candidate.has_ahead(file)) { :pending } else { :unknown }
}

pub spec fn Inference.all_put_behind(self, file: Int) -> Bool {
  @remaining.size > 0
    and every candidate in @remaining { puts_behind(candidate.ranking, @seen, file) }
}

spec fn Inference.all_put_ahead(self, file: Int) -> Bool {
  @remaining.size > 0
    and @seen.has(true)
    and every candidate in @remaining { puts_ahead(candidate.ranking, @seen, file) }
}

// The status of each surveyed file, by its id.
pub fn Inference.statuses(self, current: [FileId]) -> List<Status> {
  require every file in current { file < @seen.size }
  claim result.size == @seen.size
  claim every file in 0..result.size { (result[file] == :current) == current.has(file) }
  claim every file in 0..result.size {
    (result[file] == :passed) == (not current.has(file) and (@seen[file] or @all_put_behind(file)))
  }

  claim every file in 0..result.size {
    (result[file] == :pending) == (not current.has(file) and @all_put_ahead(file))
  }

  var statuses = List.filled_by(@seen.size, file => @status_if_closed(file))
  for file in current { statuses[file] = :current }
  statuses
}
