// What the source folder held when the tool attached. Names are bytes, as Linux keeps them.
import ./selection { Selection }
import ./storage { Identity, Skippable, Storage }

// A file's position in `Survey.files`. The files below any one folder have consecutive ids.
pub type FileId = Size

// One name in a folder's listing. Anything that isn't a folder counts as a file. A symbolic link
// that's followed keeps its own name and inode, and has its target's kind and identity.
pub data Entry {
  name: List<u8>,
  inode: Int,
  kind: Kind,
  identity: Identity = Identity { disk: 0, inode: 0 },
  is_followed: Bool = false,
}

// A mount is a folder that's on another disk than its parent. An unreadable name may be anything.
pub type Kind = file(Contents) | folder | mount | unreadable | left_out(is_folder: Bool)

// `holes` is how many of the bytes take no room on the disk. The names of a hard-linked file
// share a `hard_link_id`.
pub data Contents {
  size: Int,
  holes: Int = 0,
  hard_link_id: Identity? = none,
  is_new: Bool = false,
  is_symlink: Bool = false,
}

// What a copy could sort an entry by. `listed_at` is its position in its folder's listing.
pub data Label { name: List<u8>, inode: Int, listed_at: Size }

// The folder's own files are `first_file..own_files_end`, and those of its subfolders follow, up to
// `files_end`. Its own files and its subfolders are each sorted by name.
pub type Folder {
  pub readonly label: Label,
  pub readonly is_mount: Bool,
  pub readonly listed_names: Size,  // how many its listing has, even if unreadable or left out
  pub readonly first_file: FileId,
  pub readonly own_files_end: FileId,
  pub readonly files_end: FileId,
  pub readonly subfolders: List<Folder>,
  pub readonly unreadable_names: Size,  // this folder, and the files and folders below it
  pub readonly left_out: LeftOut,
}
  claim @first_file <= @own_files_end <= @files_end
  claim fill(@subfolders, @own_files_end, @files_end)
  claim every subfolder in @subfolders { subfolder.unreadable_names <= @unreadable_names }
  claim every subfolder in @subfolders { @left_out.takes_in(subfolder.left_out) }

// What's left out at any depth, apart from what's inside a left-out folder.
pub data LeftOut { folders: Size = 0, files: Size = 0 }

spec fn LeftOut.takes_in(self, other: LeftOut) -> Bool {
  other.folders <= @folders and other.files <= @files
}

pub fn Folder.is_part(self) -> Bool {
  // The harm to rule out: a branch that looks whole, with one inside it that isn't.
  claim result or every subfolder in @subfolders { subfolder.left_out == LeftOut {} }
  claim result == (@left_out != LeftOut {})

  @left_out.folders > 0 or @left_out.files > 0
}

// The folders have the files `start..end` between them, with no gap and no overlap.
spec fn fill(folders: [Folder], start: Int, end: Int) -> Bool {
  end == (folders.last()?.files_end else start)
    and (every folder in folders { start <= folder.first_file and folder.files_end <= end })
    and every at in 0..folders.size {
      folders[at].first_file == if at == 0 { start } else { folders[at - 1].files_end }
    }
}

pub type Survey {
  pub readonly top: Folder,
  pub readonly files: List<Label>,
  pub readonly sizes: List<Int>,  // apart from `files`, since every estimate runs through them
  pub readonly total_bytes: Int,
  pub readonly skippable: List<Skippable>,
  // By file, whether a followed link leads to it or to a folder above it, under any of its names.
  // /proc doesn't tell which name such a file was opened by.
  pub readonly is_unsightable: List<Bool>,
  pub readonly is_new: List<Bool>,  // by file, as src/cutoff judges it
  // By file, whether it's a symbolic link. None is marked in a survey that follows links.
  pub readonly is_symlink: List<Bool>,
  pub selection: Selection? = none,  // what it was taken with, if any option asked for a part
}
  claim @is_unsightable.size == @files.size and @is_new.size == @files.size
  claim @is_symlink.size == @files.size
  claim @top.first_file == 0 and @top.files_end == @files.size

// Sparse files can add up to more than an Int holds.
pub data TooManyBytes {}

pub TooManyBytes is Shown {
  fn text(self) -> LogLine { "the files add up to more than 8 EiB" }
}

// The files that the walk has come to so far.
type Found {
  files: List<Label> = [],
  sizes: List<Int> = [],
  is_new: List<Bool> = [],
  is_symlink: List<Bool> = [],
  total_bytes: Int = 0,
  storage: Storage = Storage.new(),
}
  claim @is_new.size == @files.size and @is_symlink.size == @files.size
  claim @storage.identities.size == @files.size

// `list` is given a folder's path below the top, which is empty for the top itself. It returns the
// entries in the system's order, or none if the folder can't be read.
pub fn Survey.new(list: fn([u8]) -> List<Entry>?) -> Survey {
  var found = Found {}
  top = found.add_folder("", Label { name: [], inode: 0, listed_at: 0 }, false, list)
  Found { files, sizes, is_new, is_symlink, total_bytes, storage } = take found
  is_unsightable = storage.reached_by_symlinks()
  skippable = storage.skippable(is_unsightable)
  Survey { top, files, sizes, total_bytes, skippable, is_unsightable, is_new, is_symlink }
}

fn Found.add_file(edit self, take label: Label, contents: Contents, identity: Identity) {
  @total_bytes = @total_bytes.checked_add(contents.size) else fail TooManyBytes {}
  @files.push(label)
  @sizes.push(contents.size)
  @is_new.push(contents.is_new)
  @is_symlink.push(contents.is_symlink)
  @storage.add_file(identity, contents)
}

fn Found.add_folder(
  edit self,
  path: [u8],
  take label: Label,
  is_mount: Bool,
  list: fn([u8]) -> List<Entry>?,
) -> Folder {
  claim if succeeds {
    result.first_file == old @files.size and result.files_end == @files.size
  }

  listing = list(path)
  var unreadable_names = if listing is none { 1 } else { 0 }
  var entries = List<(Label, Kind, Identity)>()
  for listed_at, entry in listing else [] {
    if entry.is_followed { @storage.add_symlink_target(entry.identity) }
    entries.push(
      (Label { name: entry.name, inode: entry.inode, listed_at }, entry.kind, entry.identity)
    )
  }

  entries.sort_by(entry => entry.0.name[..])

  listed_names = entries.size
  first_file = @files.size
  var left_out = LeftOut {}
  var folders = List<(Label, Kind, Identity)>()
  for (entry, kind, identity) in take entries {
    match kind {
      :folder | :mount => folders.push((entry, kind, identity))
      :file(contents) => @add_file(entry, contents, identity)
      :unreadable => unreadable_names += 1
      :left_out(true) => left_out.folders += 1
      :left_out(false) => left_out.files += 1
    }
  }

  own_files_end = @files.size
  var subfolders = List<Folder>()
  for (entry, kind, identity) in take folders {
    // Each subfolder begins where the last one ended.
    invariant own_files_end <= @files.size and fill(subfolders, own_files_end, @files.size)

    // The count takes in each subfolder so far.
    invariant every subfolder in subfolders { subfolder.unreadable_names <= unreadable_names }

    below = joined(path, entry.name)
    subfolder = @add_folder(below, entry, kind == :mount, list)
    unreadable_names += subfolder.unreadable_names
    left_out.folders += subfolder.left_out.folders
    left_out.files += subfolder.left_out.files
    @storage.add_folder(identity, subfolder.first_file, subfolder.files_end)
    subfolders.push(subfolder)
  }

  Folder {
    label,
    is_mount,
    listed_names,
    first_file,
    own_files_end,
    files_end: @files.size,
    subfolders,
    unreadable_names,
    left_out,
  }
}

fn joined(path: [u8], name: [u8]) -> List<u8> {
  if path.is_empty() { copy name } else { concat([path, "/", name]) }
}

// Looks up a path below the top, such as a/b/c.
pub fn Survey.find(self, path: [u8]) -> FileId? { @top.find(@files, path) }

pub fn Folder.find(self, files: [Label], path: [u8]) -> FileId? {
  claim if result is some(file) { file < files.size }

  // A path below a folder leads to one of that folder's files, which has the path's last name.
  claim if result is some(file) { @first_file <= file < @files_end }
  claim if result is some(file) { is_last_name(files[file].name, path) }

  (name, rest) = path.cut('/')
  if rest is some(below) { return (try @subfolder_named(name)).find(files, below) }

  own_files = files[@first_file..@own_files_end]
  at = own_files.partition_point(each => each.name[..] < name)
  if (try own_files.get(at)).name == name { @first_file + at } else { none }
}

// Looks up a folder by its path below this one, which is empty for this one itself.
pub fn Folder.folder_at(self, path: [u8]) -> read Folder? {
  if path.is_empty() { return self }
  (name, rest) = path.cut('/')
  (try @subfolder_named(name)).folder_at(rest else "")
}

fn Folder.subfolder_named(self, name: [u8]) -> read Folder? {
  subfolder = try @subfolders.get(@subfolders.partition_point(each => each.label.name[..] < name))
  if subfolder.label.name == name { subfolder } else { none }
}

spec fn is_last_name(name: [u8], path: [u8]) -> Bool {
  path.ends_with(name) and (path.size == name.size or path[path.size - name.size - 1] == '/')
}

pub fn Survey.path_of(self, file: FileId) -> List<u8> { @top.path_of(@files, file) }

fn Folder.path_of(self, files: [Label], file: FileId) -> List<u8> {
  subfolder = @subfolder_holding(file) else return files[file].name
  concat([subfolder.label.name, "/", subfolder.path_of(files, file)])
}

pub fn Folder.subfolder_holding(self, file: FileId) -> read Folder? {
  @subfolders.first_where(each => each.first_file <= file < each.files_end)
}
