// Builds surveys for tests, and reads them back as paths.
import ./orders { Order, Ranking }
import ./storage { Identity }
import ./survey { Contents, Entry, FileId, Kind, Survey }

// A folder lists its names in the order that the paths first mention them. Inode numbers run the
// other way. A folder named "locked" can't be read. Each that's named `mounted` is the top of a
// disk, whose inode is 2.
pub fn tree_with_contents(files: [(Text, Contents)], mounted: Str = "") -> Survey {
  Survey.new(folder => {
    if folder.ends_with("locked") { return none }
    prefix: List<u8> = if folder.is_empty() { [] } else { concat([folder, "/"]) }
    var entries = List<Entry>(), names = Set<List<u8>>()
    for (path, contents) in files {
      (name, rest) = (path.bytes.strip_prefix(prefix) else continue).cut('/')
      if name.is_empty() or names.has(name) { continue }
      names.add(name)
      kind: Kind = if rest is none {
        :file(contents)
      } else if name == mounted.bytes {
        :mount
      } else {
        :folder
      }

      inode = if kind == :mount { 2 } else { 1_000_000 - entries.size }
      entries.push(Entry { name, inode, kind })
    }

    entries
  }) catch _ {
    panic("the test's sizes are small")
  }
}

pub fn tree_with_sizes(files: [(Text, Int)], mounted: Str = "") -> Survey {
  tree_with_contents(files.map(((path, size)) => (path, Contents { size })), mounted)
}

// Takes paths with spaces between them. Each file has 100 bytes.
pub fn tree_of(paths: Str, mounted: Str = "") -> Survey {
  tree_with_sizes(paths.words().map(path => (copy path, 100)), mounted)
}

pub fn entry_of(name: Str, inode: Int, kind: Kind = :file(Contents { size: 1 })) -> Entry {
  Entry { name: copy name.bytes, inode, kind, identity: Identity { disk: 1, inode } }
}

pub fn id_of(tree: Survey, path: Str) -> FileId {
  tree.find(path) else panic("the test names a file of its tree")
}

pub fn path_text(tree: Survey, file: FileId) -> Text { tree.path_of(file).utf8_lossy() }

// The path of each file, sorted.
pub fn paths_in(tree: Survey) -> List<Text> {
  List.filled_by(tree.files.size, file => path_text(tree, file)).sorted()
}

pub fn ranking_of(tree: Survey, order: Order) -> Ranking {
  orders.rank_known_orders(tree).first_where(each => each.order == order) else panic("it's known")
}

// The files, from the first that a copy with these ranks visits to the last.
pub fn files_in_turn(ranks: [u32]) -> List<FileId> {
  List.filled_by(ranks.size, file => FileId(file)).sorted_by(file => ranks[file])
}

pub fn paths_in_turn(tree: Survey, ranking: Ranking) -> List<Text> {
  files_in_turn(ranking.ranks).map(file => path_text(tree, file))
}

// Few names, so that generated paths share folders. Each way of sorting puts them differently.
pub table Name | text: Str {
  a            | "a"
  dotted       | "a.c"
  ab           | "ab"
  upper        | "B"
}

pub type SmallPath = List<Name> where 1 <= it.size <= 3

pub fn text_of(path: [Name]) -> Text { path.map(name => name.text).join("/") }

pub fn generated_tree(paths: [SmallPath], mounted: Name? = none) -> Survey {
  tree_of(paths.map(path => text_of(path)).join(" "), mounted?.text else "")
}
