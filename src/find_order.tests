// These tests compare the known orders with a plain model of find, on folders of its real limits.
import ./orders { Order, Ranking }
import ./survey { Contents, Entry, Kind, Survey }
import ./trees { files_in_turn, id_of, ranking_of }

fn inode_at(listed_at: Int) -> Int { (listed_at + 1) * 77_773 % 200_003 }

// Each name is its position in the listing, and the inodes are scattered.
fn listing_of(count: Int) -> List<Entry> {
  List.filled_by(count, at => Entry {
    name: copy "{at}".bytes,
    inode: inode_at(at),
    kind: :file(Contents { size: 0 }),
  })
}

// The names as find takes them, and whether each was in a batch that it sorted.
fn as_find_takes(listing: [Entry]) -> List<(Entry, Bool)> {
  var taken = List<(Entry, Bool)>()
  for batch in listing.chunks(100_000) {
    is_sorted = batch.size > 10_000
    for entry in if is_sorted { batch.sorted_by(each => each.inode) } else { copy batch } {
      taken.push((entry, is_sorted))
    }
  }

  taken
}

table Length | names: Int {
  short      | 5
  at_limit   | 10_000
  over_limit | 10_001
}

type Odd = folder | mount | unreadable | left_out

// One name of the top folder isn't a file. If it's a folder or a disk, it has `inner` files.
fn check_find(names: Int, odd: Odd, odd_at: Int, inner: Int) {
  var top = listing_of(names)
  top[odd_at].kind = match odd {
    :folder => Kind.folder
    :mount => :mount
    :unreadable => :unreadable
    :left_out => :left_out(false)
  }

  below = listing_of(inner)
  tree = Survey.new(path => if path.is_empty() { top } else { below })

  // Each file in its turn, and whether it's on a disk whose own turn the survey can't know.
  var visits = List<(Int, Bool)>()
  for (entry, is_sorted) in as_find_takes(top) {
    name = entry.name.utf8_lossy()
    match entry.kind {
      :file(_) => visits.push((id_of(tree, name), false))
      :folder | :mount => for (file, _) in as_find_takes(below) {
        path = "{name}/{file.name.utf8_lossy()}"
        visits.push((id_of(tree, path), is_sorted and entry.kind == :mount))
      }
      :unreadable | :left_out(_) => {}
    }
  }

  expect orders.rank_known_orders(tree).any(ranking => agrees(ranking, visits))
}

fn agrees(ranking: Ranking, visits: [(Int, Bool)]) -> Bool {
  for turn, (file, is_unplaced) in visits {
    if ranking.ranks[file] != turn or (ranking.zone_of(file) != 0) != is_unplaced { return false }
  }

  true
}

test "a known order has each file in find's turn, whatever the sizes of the folders" (
  outer: Length,
  odd: Odd,
  odd_at: u16,
  inner: Length,
) {
  set_time_limit(120s)
  check_find(outer.names, odd, Int(odd_at) % outer.names, inner.names)
}

// The order's ranking of one folder of files, as their positions in its listing.
fn find_visits(count: Int) -> List<Int> {
  listing = listing_of(count)
  tree = Survey.new(_ => listing)
  order = Order { top: :find, sorting: :find, shape: :depth_first }
  files_in_turn(ranking_of(tree, order).ranks).map(file => tree.files[file].listed_at)
}

fn as_listed(start: Int, end: Int) -> List<Int> { List.filled_by(end - start, at => start + at) }

fn by_inode(start: Int, end: Int) -> List<Int> {
  as_listed(start, end).sorted_by(at => inode_at(at))
}

test "each batch of 100,000 names is sorted by itself, if it has over 10,000" {
  set_time_limit(120s)
  expect find_visits(10_000) == as_listed(0, 10_000)
  expect find_visits(10_001) == by_inode(0, 10_001)
  expect find_visits(110_000) == by_inode(0, 100_000) + as_listed(100_000, 110_000)
  expect find_visits(110_001) == by_inode(0, 100_000) + by_inode(100_000, 110_001)
}

test "a disk is unplaced only if its own batch is sorted" {
  set_time_limit(120s)
  check_find(110_000, :mount, each(99_999, 100_000), 5)
}

test "a left-out name still counts toward its batch" {
  check_find(each(10_000, 10_001), :left_out, 7, 0)
}
