// These tests draw a source with links on a fake disk, and compare the tool with a plain model of a
// copy that follows them.
import file_details
import io
import system { FakeDisk }
import ./inference { Status }
import ./orders
import ./process { Sample }
import ./progress { Progress, sample_of }
import ./rest { entries_covering }
import ./selection { Selection }
import ./source
import ./survey { LeftOut }
import ./trees { files_in_turn, path_text, paths_in }

with Fs, Disk, FileInfo, FileControl = FakeDisk.new()

table Spot | path: Str {
  top      | "/w/in"
  first    | "/w/in/a"
  nested   | "/w/in/a/b"
  last     | "/w/in/c"
  outside  | "/w/out"
  far      | "/w/out/d"
  above    | "/w"
}

// A number picks one of the items, and one past the last picks a name that isn't there.
type Content = file | hard_link(u8) | link_to_item(u8) | link_to_folder(Spot)
data Item { spot: Spot, content: Content }
type Items = List<Item> where it.size <= 8

fn picked(items: [Item], number: u8) -> Int { Int(number) % (items.size + 1) }

// The names sort before, between and after those of the folders.
fn name_of(at: Int) -> Text { "{["0", "b", "z"][at % 3]}{at}" }

fn path_of(items: [Item], at: Int) -> Text {
  "{items.get(at)?.spot.path else "/w/gone"}/{name_of(at)}"
}

// The item that first made the file. It has one byte more than that number.
fn original_of(items: [Item], at: Int) -> Int {
  :hard_link(number) = items[at].content else return at
  other = picked(items, number)
  if other < at and items[other].content == :file { other } else { at }
}

fn make_world(items: [Item]) {
  for spot in Spot.all { io.make_folders(system.any_path(spot.path)) }
  for at, item in items {
    path = system.any_path(path_of(items, at))
    match item.content {
      :link_to_folder(spot) => file_details.make_symlink(system.any_path(spot.path), path)
      :link_to_item(number) => {
        file_details.make_symlink(system.any_path(path_of(items, picked(items, number))), path)
      }
      else => if original_of(items, at) == at {
        io.save(path, "x".repeat(at + 1))
      } else {
        file_details.make_hard_link(system.any_path(path_of(items, original_of(items, at))), path)
      }
    }
  }
}

type End = file(Int) | folder(Spot) | nowhere

fn end_of(items: [Item], start: Int) -> End {
  var at = start
  for _ in 0..items.size {
    match (items.get(at) else return :nowhere).content {
      :link_to_item(number) => at = picked(items, number)
      :link_to_folder(spot) => return :folder(spot)
      else => return :file(at)
    }
  }

  :nowhere
}

// A name that the copy comes to, and the item that it then opens.
data Visit { path: Text, opens: Int?, is_by_link: Bool }

fn visits_below(items: [Item], inside: [Spot], prefix: Str, is_by_link: Bool) -> List<Visit> {
  here = inside[inside.size - 1]
  var visits = List<Visit>()
  for spot in Spot.all {
    (parent, some(name)) = spot.path.cut_last('/') else continue
    if parent == here.path {
      visits.append(visits_below(items, inside + [spot], "{prefix}{name}/", is_by_link))
    }
  }

  for at, item in items {
    if item.spot != here { continue }
    path = "{prefix}{name_of(at)}"
    match end_of(items, at) {
      :folder(spot) if not inside.has(spot) => {
        visits.append(visits_below(items, inside + [spot], "{path}/", true))
      }
      :file(end) => visits.push(Visit { path, opens: end, is_by_link: is_by_link or end != at })
      else => visits.push(Visit { path, opens: none, is_by_link })
    }
  }

  visits
}

fn visits_of(items: [Item]) -> List<Visit> { visits_below(items, [:top], "", false) }

test "the survey has each name that a copy through links comes to, at the size that it reads" (
  items: Items,
) {
  make_world(items)
  tree = source.survey_folder("/w/in", true)
  expected = visits_of(items).map(visit => {
    (visit.path, visit.opens.map(at => original_of(items, at) + 1) else 0)
  })

  expect List.filled_by(tree.files.size, file => (path_text(tree, file), tree.sizes[file])).sorted()
    == expected.sorted()
  expect tree.total_bytes == expected.sum(each => each.1) and tree.top.unreadable_names == 0
}

// /proc has the real path of what the copy opens.
fn sample_at(items: [Item], visit: Visit) -> Sample {
  path = path_of(items, visit.opens else return Sample {})
  below = path.strip_prefix("/w/in/") else return Sample {}
  sample_of(below)
}

test "a copy that follows links is never misreported, whatever its order" (
  items: Items,
  order: u8,
  is_missed: [Bool; 8],
) {
  make_world(items)
  tree = source.survey_folder("/w/in", true)
  visits = visits_of(items)
  linked = visits
    .filter(visit => visit.is_by_link)
    .filter_map(visit => original_of(items, try visit.opens))
  rankings = orders.rank_known_orders(tree)
  truth = rankings[Int(order) % rankings.size]

  var progress = Progress.new(tree), sighted = List<Int>()
  progress.observe(Sample {}, Clock.monotonic())
  for rank, open in files_in_turn(truth.ranks) {
    visit = visits.first_where(each => each.path == path_text(tree, open)) else continue
    if is_missed[rank % 8] { continue }
    progress.observe(sample_at(items, visit), Clock.monotonic())
    if visit.opens is some(at) and not linked.has(original_of(items, at)) { sighted.push(open) }

    (statuses, counts) = progress.census()
    expect counts.total() == tree.files.size
    expect progress.tracker.inference.remaining.any(each => each.ranking.order == truth.order)
    for file, status in statuses {
      expect status != :passed or truth.ranks[file] < rank
      expect (status == :current) == (sighted.last() == file)
    }

    expect progress.tracker.sightings == sighted.size
  }
}

// A choice picks a name that the copy comes to, and how much of its path a pattern has.
type Choices = List<(u8, u8)> where it.size <= 3

test "a link is left out by its own path, and no file that a kept one leads to is warned of" (
  items: Items,
  choices: Choices,
) {
  make_world(items)
  visits = visits_of(items)
  if visits.is_empty() { return }
  excluded = choices.map(((visit, depth)) => {
    names = visits[Int(visit) % visits.size].path.split('/').list()
    names[..=Int(depth) % names.size].join("/")
  })

  kept = visits.filter(visit => not excluded.any(path => "{visit.path}/".starts_with("{path}/")))
  selection = Selection.new(excluded.map(path => "/{path}"), [])
  tree = source.survey_folder("/w/in", true, selection)
  expect paths_in(tree) == kept.map(visit => visit.path).sorted()

  for visit in visits {
    sample = sample_at(items, visit)
    var progress = Progress.new(tree)
    progress.observe(Sample {}, Clock.monotonic())
    progress.observe(sample, Clock.monotonic())
    is_taken = kept.any(each => each.opens == visit.opens)
    expect progress.stray == if is_taken { none } else { sample.files.first()?.path }

    // Only its real name may be sighted, and only if no kept link leads to it as well.
    by_link = kept.any(each => each.opens == visit.opens and each.is_by_link)
    if by_link or not is_taken { expect progress.tracker.sightings == 0 }
  }
}

test "the list covers each link once unless links are followed, and no other passed file" (
  items: Items,
  follows_links: Bool,
  drawn_statuses: [Status; 8],
) {
  make_world(items)
  tree = source.survey_folder("/w/in", follows_links)
  statuses = List.filled_by(tree.files.size, file => drawn_statuses[file % 8])
  list = rest.listing(tree, statuses).utf8_lossy()
  for file, status in statuses {
    path = path_text(tree, file)
    kind = file_details.metadata(system.any_path("/w/in/{path}"), follow: false)?.kind
    is_kept_link = not follows_links and kind == system.FileKind.link
    covering = entries_covering(list, path)
    expect covering.size == Int(status != :passed or is_kept_link)

    // A passed link still keeps its folders from being entries.
    if status == :passed { expect covering.all(entry => entry == path) }
  }
}

test "a left-out link counts as a folder only if it would be followed to one" {
  Fs.files["/in/a/x"] = [1]
  for (name, target) in [("folder", "a"), ("file", "a/x"), ("loop", "."), ("broken", "nothing")] {
    file_details.make_symlink(system.any_path(target), "/in/to_{name}")
  }

  left_out = source.survey_folder("/in", true, Selection.new(["to_*"], []))
  expect left_out.top.left_out == LeftOut { folders: 1, files: 3 }
  expect left_out.is_unsightable == [false]

  folders = Selection.new(["to_*/"], [])
  expect source.survey_folder("/in", true, folders).top.left_out == LeftOut { folders: 1 }
  expect source.survey_folder("/in", false, folders).top.left_out == LeftOut {}
}

test "a kept link excuses a file that's newer than the survey, unless that's excluded there too" {
  io.make_folders("/in/month")
  file_details.make_symlink("month", "/in/latest")
  tree = source.survey_folder("/in", true, Selection.new(["month", "*.tmp"], []))
  selection = tree.selection else panic("it was given")
  expect not selection.never_takes("month/new") and selection.never_takes("month/new.tmp")
}

test "a link whose target can't be examined is left out, and one to a device has no bytes" {
  Fs.files["/secret/x"] = [1]
  io.make_folders("/in")
  file_details.make_symlink("/secret/x", "/in/denied")
  file_details.make_symlink("/dev/null", "/in/device")
  file_details.chmod("/secret", 0)

  tree = source.survey_folder("/in", true)
  expect tree.top.unreadable_names == 1 and tree.sizes == [0] and path_text(tree, 0) == "device"
}

test "a link to another disk is sorted by its own inode, and a disk below it is a mount" {
  Fs.files["/disk/inner/x"] = []
  Fs.mount("/disk")
  Fs.mount("/disk/inner")
  io.make_folders("/in")
  file_details.make_symlink("../disk", "/in/link")

  branch = source.survey_folder("/in", true).top.subfolders[0]
  expect branch.label.inode == file_details.metadata("/in/link", follow: false)?.inode
  expect not branch.is_mount and branch.subfolders[0].is_mount
}

test "a link that's too deep for a path still hides its target" {
  Fs.files["/in/a/x"] = [1]
  deep = List.filled(21, "d".repeat(200)).join("/")
  top = io.Folder.open_to_edit("/in")
  top.make_folders(deep)
  file_details.make_symlink_below(top, "{deep}/link", "../".repeat(21) + each("a", "a/x"))

  tree = source.survey_folder("/in", true)
  expect tree.sizes == [1, 1] and tree.is_unsightable == [true, true]
}
