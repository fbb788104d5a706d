import ./selection
import ./trees {
  Name, SmallPath, generated_tree, paths_in, paths_in_turn, ranking_of, text_of, tree_of,
}

fn visits(tree: Survey, order: Order) -> Text {
  paths_in_turn(tree, ranking_of(tree, order)).join(" ")
}

fn depth_first(paths: Str, sorting: Sorting) -> Text {
  visits(tree_of(paths), Order { top: sorting, sorting, shape: :depth_first })
}

test depth_first {
  "ab a/y a/x B a.c", :listing    => "ab a/y a/x B a.c"
  "ab a/y a/x B a.c", :inode      => "a.c B a/x a/y ab"
  "ab a/y a/x B a.c", :name       => "B a/x a/y a.c ab"
  "ab a/y a/x B a.c", :path       => "B a.c a/x a/y ab"
  "ab a/y a/x B a.c", :dictionary => "a/x a/y ab a.c B"
  "", :name                       => ""
}

// The expected order is what `sort` printed under en_US.UTF-8.
expect depth_first("a ab a-c a.a .b B b a_b a1 Ab _z f 10 9 a.txt a1.txt", :dictionary)
  == "10 9 a a1 a1.txt a.a a_b ab Ab a-c a.txt .b b B f _z"

fn by_name(shape: Shape) -> Text {
  visits(tree_of("a b/a b/b/a b/c c d/a"), Order { top: :name, sorting: :name, shape })
}

test by_name {
  :depth_first   => "a b/a b/b/a b/c c d/a"
  :files_first   => "a c b/a b/c b/b/a d/a"
  :folders_first => "b/b/a b/a b/c d/a a c"
  :by_level      => "a c b/a b/c d/a b/b/a"
}

test "a shell sorts only the top level" {
  order = Order { top: :name, sorting: :listing, shape: :depth_first }
  expect visits(tree_of("b/y b/x a/y a/x"), order) == "a/y a/x b/y b/x"
  expect "{order}" == "top level by name, then as listed, depth first"
}

// The zones of the files x, a/disk/x, a/disk/disk/x and disk/x.
fn zones(top: Sorting, sorting: Sorting) -> List<u32> {
  tree = tree_of("x a/disk/x a/disk/disk/x disk/x", mounted: "disk")
  zones_of(tree, Order { top, sorting, shape: :depth_first })
}

test zones {
  :inode, :inode     => [0, 1, 2, 3]
  :name, :inode      => [0, 1, 2, 0]
  :listing, :listing => []
}

fn given(paths: Str, only: Str, mounted: Str = "") -> Survey {
  var tree = tree_of(paths, mounted)
  tree.selection = Selection.new([], only.words().map(path => copy path))
  tree
}

fn as_given(sorting: Sorting) -> Order {
  Order { top: sorting, sorting, shape: :depth_first, takes_paths: true }
}

fn visits_as_given(sorting: Sorting) -> Text {
  tree = given("d/y d/z/1 d/x f m/a/1 m/c/2 m/c/1", "m/c f excluded d m/a")
  visits(tree, as_given(sorting))
}

test visits_as_given {
  :listing => "m/c/2 m/c/1 f d/y d/z/1 d/x m/a/1"
  :inode   => "m/c/1 m/c/2 f d/x d/z/1 d/y m/a/1"
  :name    => "m/c/1 m/c/2 f d/x d/y d/z/1 m/a/1"
  :find    => "m/c/2 m/c/1 f d/y d/z/1 d/x m/a/1"
}

test "two paths bring four more orders, and one brings none" {
  expect rank_known_orders(given("a/x", "a")).size == 25
  rankings = rank_known_orders(given("a/x b", "a b"))
  expect rankings.size == 29
    and rankings[..4].map(ranking => "{ranking.order}") == [
      "paths as given, then as listed, depth first",
      "paths as given, then by inode, depth first",
      "paths as given, then by name, depth first",
      "paths as given, then as find lists, depth first",
    ]
}

test "a disk that's a given path, or on the way to one, has a known place" {
  tree = given("a/disk/x a/disk/disk/x disk/b/x", "disk/b a/disk", mounted: "disk")
  expect zones_of(tree, as_given(:inode)) == [0, 1, 0]
}

test "every order visits each file once" (paths: List<SmallPath>) {
  tree = generated_tree(paths)
  rankings = rank_known_orders(tree)
  expect rankings.size == 25
  for ranking in rankings {
    expect ranking.ranks.sorted() == List.filled_by(tree.files.size, rank => u32(rank))
  }
}

test "the order by path is that of the sorted paths" (paths: List<SmallPath>) {
  tree = generated_tree(paths)
  sorted = paths_in(tree).join(" ")
  expect visits(tree, Order { top: :path, sorting: :path, shape: :depth_first }) == sorted
}

// The plain way to say where an order puts a file: a key for each name of its path, after its depth
// if the order goes level by level. It goes by the paths alone, and sorts no folder.
fn model_key(paths: [SmallPath], path: SmallPath, order: Order) -> List<(Int, Int)> {
  var key: List<(Int, Int)> = [(if order.shape == :by_level { path.size } else { 0 }, 0)]
  for depth, name in path {
    is_file = depth == path.size - 1
    group = match order.shape {
      :depth_first | :by_level => 0
      :files_first => if is_file { 0 } else { 1 }
      :folders_first => if is_file { 1 } else { 0 }
    }

    listed_at = paths.find_where(each => each.first_items(depth + 1) == path[..=depth])
      else panic("it has itself")
    by_name: List<Name> = [:upper, :a, :dotted, :ab]
    alphabetical: List<Name> = [:a, :ab, :dotted, :upper]
    name_rank = 2 * (by_name.find(name) else panic("it has every name"))
    key.push(
      (
        group,
        match if depth == 0 { order.top } else { order.sorting } {
          :listing | :find => listed_at  // No folder here is large enough for find to sort.
          :inode => -listed_at
          :name => name_rank
          // a.c, a/, ab
          :path => if name == :a and not is_file { name_rank + 3 } else { name_rank }
          :dictionary => alphabetical.find(name) else panic("it has every name")
        },
      )
    )
  }

  key
}

test "each of the 25 orders agrees with a plain model" (drawn: List<SmallPath>) {
  // A name can't be both a file and a folder.
  var paths = List<SmallPath>()
  for path in drawn {
    is_taken = paths.any(each => each.first_items(path.size) == path.first_items(each.size))
    if not is_taken { paths.push(path) }
  }

  tree = generated_tree(paths)
  for order in known_orders() {
    sorted = paths.sorted_by(path => model_key(paths, path, order))
    expect visits(tree, order) == sorted.map(path => text_of(path)).join(" ")
  }
}

expect known_orders().filter(order => order.top != order.sorting).map(order => "{order}") == [
  "top level by name, then as listed, depth first",
  "top level by name, then by inode, depth first",
  "top level alphabetically, then as listed, depth first",
  "top level alphabetically, then by inode, depth first",
]
