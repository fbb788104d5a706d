// Follows symbolic links for the survey, as a copy such as `cp -L` does.
import file_details
import io
import system
import unix { Metadata }
import ./storage { Identity }

// A name is at `rest` below `base`, which is the real path of the source, or of where the last
// link on the way led. So only the last name of `rest` can be a link, however long it is.
data Place { base: Text, rest: Text = "" }

fn Place.child(self, name: Str) -> Place {
  Place { base: @base, rest: if @rest.is_empty() { name } else { "{@rest}/{name}" } }
}

fn Place.open_base(self) -> io.Folder { io.Folder.open_to_read(system.any_path(@base)) }

fn Place.open(self) -> io.Folder {
  if @rest.is_empty() { @open_base() } else { @open_base().subfolder(@rest) }
}

const longest_path = 4095

// A path that leads where the link here does. If its own is too long, its target's may not be.
fn Place.link_path(self) -> Path {
  own = "{@base}/{@rest}"
  if system.raw_name_bytes(own).size <= longest_path { return system.any_path(own) }
  target = system.decode_file_name(file_details.link_target_in(@open_base(), @rest))
  if target.starts_with("/") { return system.any_path(target) }

  var from = own.cut_last('/').0, to = target[..]
  while to.cut('/') is ("..", after) { (from, to) = (from.cut_last('/').0, after else "") }
  system.any_path("{from}/{to}")
}

// The folders that the walk is inside, from the top down.
pub type Trail { folders: List<(Place, Identity)> }

pub fn Trail.new(top: Path) -> Trail {
  place = Place { base: io.real_path(top) }
  Trail { folders: [(place, identity_of(file_details.metadata_of(place.open())))] }
}

pub fn identity_of(details: Metadata) -> Identity {
  Identity { disk: details.device, inode: details.inode }
}

fn Trail.place_of(self, name: Str) -> Place { @folders[@folders.size - 1].0.child(name) }

// Opens a folder by its path below the top. The walk has to go depth first.
pub fn Trail.enter(edit self, below: Str) -> io.Folder {
  @folders.truncate(below.count("/") + 1)
  var place = @place_of(below.cut_last('/').1 else below)
  folder = place.open() catch io.Error { reason: :link, .. } {
    place = Place { base: io.real_path(place.link_path()) }
    place.open()
  }

  @folders.push((place, identity_of(file_details.metadata_of(folder))))
  folder
}

// What a link in the folder that was entered last leads to. Returns none if it isn't to be
// followed, since it leads nowhere or to a folder that the walk is inside. The copy isn't inside
// the first `start_depth` of those.
pub fn Trail.target_of(self, name: Str, start_depth: Size) -> Metadata? {
  link = @place_of(name).link_path()
  found = file_details.metadata(link, follow: true) catch io.Error { reason: :invalid, .. } {
    // Links that form a loop lead nowhere. If the path is too long, this fails too.
    _ = file_details.metadata(link, follow: false)
    return none
  }

  target = try found
  if @folders[start_depth..].any(folder => folder.1 == identity_of(target)) { none } else { target }
}

// The part of the source that a link leads to, by its path below each. A path is empty, or ends in
// a slash even for a file.
pub data Overlap { below_source: Text, below_link: Text }

// Takes a followed link in the folder that was entered last. Returns none if it leads outside the
// source, or to something that has no real path, and that /proc therefore can't show.
pub fn Trail.overlap_of(self, name: Str) -> Overlap? {
  real_path = io.real_path(@place_of(name).link_path()) catch _ { return none }
  (source, target) = (with_slash(@folders[0].0.base), with_slash(real_path))
  if target.strip_prefix(source) is some(below) {
    return Overlap { below_source: below, below_link: "" }
  }

  Overlap { below_source: "", below_link: try source.strip_prefix(target) }
}

fn with_slash(path: Str) -> Text { "{path.trim_suffix("/")}/" }
