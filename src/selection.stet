// Which part of the source the copy takes. Paths are below the source, and in
// `system.decode_file_name`'s form.
import system
import ./patterns { Patterns }

pub type Selection {
  patterns: Patterns,
  pub readonly only: Map<Text, Text>,  // each path of `--only` in its turn, and how it was typed
  on_the_way: Set<Text>,               // the folders above those
  // For a real path, the paths by which kept links reach it. Each is empty or ends in a slash.
  other_names: Map<Text, List<Text>> = Map(),
}

pub table PathFault | text: LogLine {
  absolute          | "has to be relative to the source"
  whole_source      | "is the source itself"
  goes_up           | "has .. in it"
  overlaps          | "is equal to or inside another"
  missing           | "isn't in the source"
  through_link      | "passes through a link"
}

pub data PathError { typed: Text, fault: PathFault }

pub PathError is Shown {
  fn text(self) -> LogLine { "--only {@typed} {@fault.text}" }
}

pub fn Selection.new(patterns: [Text], typed_paths: [Text]) -> Selection {
  var only = Map<Text, Text>(), on_the_way = Set<Text>()
  for typed in typed_paths {
    path = plain_path(typed)
    if only.has(path) { fail PathError { typed, fault: :overlaps } }
    only[path] = typed
    for folder in folders_above(path) { on_the_way.add(folder) }
  }

  for path, typed in only {
    if folders_above(path).any(folder => only.has(folder)) {
      fail PathError { typed, fault: :overlaps }
    }
  }

  Selection { patterns: Patterns.parse(patterns), only, on_the_way }
}

fn plain_path(typed: Str) -> Text {
  if typed.starts_with("/") { fail PathError { typed, fault: :absolute } }
  names = typed.split('/').filter(name => name != "" and name != ".")
  if names.is_empty() { fail PathError { typed, fault: :whole_source } }
  if names.has("..") { fail PathError { typed, fault: :goes_up } }
  names.join("/")
}

// For a/b/c, they're a and a/b.
fn folders_above(path: Str) -> List<Str> {
  var folders = List<Str>()
  for at, byte in path.bytes {
    if byte == '/' { folders.push(path[..at]) }
  }

  folders
}

// Takes a name in a folder that's kept.
pub fn Selection.leaves_out(self, path: Str, is_folder: Bool) -> Bool {
  not @is_asked_for(path, is_folder) or @patterns.any_matches(path, is_folder)
}

fn Selection.is_asked_for(self, path: Str, is_folder: Bool) -> Bool {
  @only.is_empty()
    or @only.has(path)
    or (is_folder and @on_the_way.has(path))
    or folders_above(path).any(folder => @only.has(folder))
}

// The copy may then begin afresh at each path, and not at the top of the source.
pub fn Selection.has_several_paths(self) -> Bool { @only.size >= 2 }

// How many folders lie above where the copy may have begun, to come to this name. A link to one of
// them is no loop for such a copy, and can take it to a later path early.
pub fn Selection.start_depth(self, path: Str) -> Size {
  if not @has_several_paths() { return 0 }
  1 + (folders_above("{path}/").find_where(above => @only.has(above)) else return 0)
}

pub fn Selection.add_other_name(edit self, real_path: Str, take name: Text) {
  @other_names.get_or_insert(real_path, []).push(name)
}

// Takes a file's real path, as a sample has it. It's left out under that name, and under each that
// a kept link gives it.
pub fn Selection.never_takes(self, file: [u8]) -> Bool {
  path = system.decode_file_name(file)
  if @keeps_file(path) { return false }

  whole = "{path}/"
  ends: List<Int> = [0] + folders_above(whole).map(above => above.size + 1)
  not ends.any(end => {
    @other_names.get(whole[..end]) is some(names)
      and names.any(name => @keeps_file("{name}{whole[end..]}".trim_suffix("/")))
  })
}

fn Selection.keeps_file(self, path: Str) -> Bool {
  not @leaves_out(path, false) and not folders_above(path).any(folder => @leaves_out(folder, true))
}
