// The orders in which a copy might visit the surveyed files.
import system
import ./alphabet
import ./selection { Selection }
import ./survey { FileId, Folder, Label, Survey }

// How the entries of one folder are sorted.
pub table Sorting | text: Str {
  listing         | "as listed"
  inode           | "by inode"
  name            | "by name"
  path            | "by path"
  dictionary      | "alphabetically"
  find            | "as find lists"
}

// find takes a folder's listing in batches, and sorts only the large ones, by inode.
const find_batch = 100_000
const largest_unsorted_batch = 10_000

fn Sorting.goes_by_inode(self, folder: Folder, entry: Label) -> Bool {
  match self {
    :inode => true
    :find => {
      batch_start = entry.listed_at / find_batch * find_batch
      min(folder.listed_names - batch_start, find_batch) > largest_unsorted_batch
    }
    :listing | :name | :path | :dictionary => false
  }
}

// When the walk enters a folder's subfolders.
pub table Shape | text: Str {
  depth_first   | "depth first"
  files_first   | "files before folders"
  folders_first | "folders before files"
  by_level      | "level by level"
}

// `top` differs from `sorting` where a shell sorted the top level, as in `cp -a source/* target`.
// An order that `takes_paths` walks each path of `--only` in its turn.
pub data Order { top: Sorting, sorting: Sorting, shape: Shape, takes_paths: Bool = false }

pub Order is Shown {
  fn text(self) -> Text {
    paths = if @takes_paths { "paths as given, then " } else { "" }
    top = if @top == @sorting { "" } else { "top level {@top.text}, then " }
    "{paths}{top}{@sorting.text}, {@shape.text}"
  }
}

pub fn known_orders(selection: Selection? = none) -> List<Order> {
  var orders = List<Order>()
  if selection is some(part) and part.has_several_paths() {
    for sorting in [Sorting.listing, :inode, :name, :find] {
      orders.push(Order { top: sorting, sorting, shape: :depth_first, takes_paths: true })
    }
  }

  for shape in Shape.all {
    for sorting in Sorting.all {
      if sorting != :find or shape == :depth_first {
        orders.push(Order { top: sorting, sorting, shape })
      }
    }
  }

  for top in [Sorting.name, :dictionary] {
    for sorting in [Sorting.listing, :inode] {
      orders.push(Order { top, sorting, shape: :depth_first })
    }
  }

  orders
}

fn given_paths(selection: Selection?) -> List<List<u8>> {
  (selection else return []).only.map((path, _) => system.raw_name_bytes(path))
}

// `ranks[file]` is the number of files that the order visits before that one, but it only tells
// which of two files comes first if they're in the same zone.
//
// A copy sorts a mount by the inode of the folder that it covers, which the survey can't see. So a
// mount that's sorted by inode is a zone of its own. `zones` is empty if there's no such mount.
pub data Ranking { order: Order, ranks: List<u32>, zones: List<u32> = [] }

pub fn Ranking.zone_of(self, file: Int) -> u32 { @zones.get(file) else 0 }

pub spec fn Ranking.puts_before(self, file: Int, other: Int) -> Bool {
  0 <= file < @ranks.size
    and 0 <= other < @ranks.size
    and @zone_of(file) == @zone_of(other)
    and @ranks[file] < @ranks[other]
}

pub fn rank_known_orders(tree: Survey) -> List<Ranking> {
  orders = known_orders(tree.selection)

  // The report names only the first few, and these are the likeliest.
  var rankings =
    orders.filter(order => order.takes_paths).map(order => rank_given_paths(tree, order))

  // Sorting is the slow part, so the orders that sort alike share it.
  for sorting in Sorting.all {
    subfolders = tree.top.subfolders.map(folder => sorted_folder(tree, folder, sorting))
    for order in orders.filter(order => order.sorting == sorting and not order.takes_paths) {
      var walk = Walk { ranks: List.filled(tree.files.size, u32(0)) }
      walk.visit(sorted_children(tree, tree.top, order.top), subfolders, order.shape)
      rankings.push(Ranking { order, ranks: take walk.ranks, zones: zones_of(tree, order) })
    }
  }

  rankings
}

// A path that's excluded or unreadable isn't in the survey.
fn rank_given_paths(tree: Survey, order: Order) -> Ranking {
  var walk = Walk { ranks: List.filled(tree.files.size, u32(0)) }
  for path in given_paths(tree.selection) {
    if tree.find(path) is some(file) {
      walk.rank(file)
    } else if tree.top.folder_at(path) is some(folder) {
      sorted = sorted_folder(tree, folder, order.sorting)
      walk.visit(sorted.children, sorted.subfolders, order.shape)
    }
  }

  Ranking { order, ranks: take walk.ranks, zones: zones_of(tree, order) }
}

fn zones_of(tree: Survey, order: Order) -> List<u32> {
  starts: List<List<u8>> = if order.takes_paths { given_paths(tree.selection) } else { [[]] }
  mounts = starts.flat_map(path => {
    mounts_sorted_by_inode(tree.top.folder_at(path) else return [], order.top, order.sorting)
  })

  if mounts.is_empty() { return [] }
  var zones = List.filled(tree.files.size, u32(0))
  for at, (first_file, files_end) in mounts {
    for file in first_file..files_end { zones[file] = u32(at + 1) }
  }

  zones
}

// Returns the range of each one's files. A mount comes before those within it.
fn mounts_sorted_by_inode(folder: Folder, here: Sorting, below: Sorting) -> List<(FileId, FileId)> {
  var mounts = List<(FileId, FileId)>()
  for subfolder in folder.subfolders {
    if subfolder.is_mount and here.goes_by_inode(folder, subfolder.label) {
      mounts.push((subfolder.first_file, subfolder.files_end))
    }

    mounts.append(mounts_sorted_by_inode(subfolder, below, below))
  }

  mounts
}

// A folder holds its position among its parent's `subfolders`.
type Child = file(FileId) | folder(Size)
type SortedFolder { children: List<Child>, subfolders: List<SortedFolder> }

fn sorted_folder(tree: Survey, folder: Folder, sorting: Sorting) -> SortedFolder {
  SortedFolder {
    children: sorted_children(tree, folder, sorting),
    subfolders: folder.subfolders.map(subfolder => sorted_folder(tree, subfolder, sorting)),
  }
}

fn sorted_children(tree: Survey, folder: Folder, sorting: Sorting) -> List<Child> {
  var children = List<Child>()
  for file in folder.first_file..folder.own_files_end { children.push(:file(file)) }
  for at in 0..folder.subfolders.size { children.push(:folder(at)) }

  children.sort_by(child => match child {
    :file(file) => sort_key(folder, tree.files[file], "", sorting)
    :folder(at) => sort_key(folder, folder.subfolders[at].label, "/", sorting)
  })

  children
}

// Ties, as between hard links, stay as they're listed.
fn sort_key(
  folder: Folder,
  label: Label,
  path_suffix: Str,
  sorting: Sorting,
) -> (Int, Int, List<u8>, Int) {
  batch = if sorting == :find { label.listed_at / find_batch } else { 0 }
  inode = if sorting.goes_by_inode(folder, label) { label.inode } else { 0 }
  name: List<u8> = match sorting {
    :listing | :inode | :find => []
    :name => label.name
    :path => concat([label.name, path_suffix])
    :dictionary => alphabet.sort_key(label.name)
  }

  (batch, inode, name, label.listed_at)
}

type Walk { ranks: List<u32>, visited: u32 = 0 }

fn Walk.visit(edit self, children: [Child], subfolders: [SortedFolder], shape: Shape) {
  match shape {
    :depth_first => for child in children {
      match child {
        :file(file) => @rank(file)
        :folder(at) => @visit(subfolders[at].children, subfolders[at].subfolders, shape)
      }
    }
    :files_first => {
      @rank_files(children)
      @enter_folders(children, subfolders, shape)
    }
    :folders_first => {
      @enter_folders(children, subfolders, shape)
      @rank_files(children)
    }
    :by_level => {
      var depth = 0
      while @visited < @ranks.size {
        @rank_level(children, subfolders, depth)
        depth += 1
      }
    }
  }
}

fn Walk.enter_folders(edit self, children: [Child], subfolders: [SortedFolder], shape: Shape) {
  for child in children {
    if child is :folder(at) {
      @visit(subfolders[at].children, subfolders[at].subfolders, shape)
    }
  }
}

// Ranks the files that are exactly `depth` folders down.
fn Walk.rank_level(edit self, children: [Child], subfolders: [SortedFolder], depth: Int) {
  if depth == 0 { return @rank_files(children) }
  for child in children {
    if child is :folder(at) {
      @rank_level(subfolders[at].children, subfolders[at].subfolders, depth - 1)
    }
  }
}

fn Walk.rank_files(edit self, children: [Child]) {
  for child in children {
    if child is :file(file) { @rank(file) }
  }
}

fn Walk.rank(edit self, file: FileId) {
  @ranks[file] = @visited
  @visited += 1
}
