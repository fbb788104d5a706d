// Runs main on sources that change after the copy has begun.
import file_details
import io
import server/scenarios { run_command, wait, write_file }
import ./fake_proc { open_in, set_age }
import ./orders
import ./rest { entries_covering }
import ./scenes {
  copy_each, in_source, last_report, list_after_death, list_of, replace_file, warnings_in,
  watch_for_rest, with_old_files,
}
import ./source
import ./trees { SmallPath, paths_in_turn, text_of }

const one_file_is_newer = "1 file is newer than the process, and won't be passed"

fn times_listed(list: Str, path: Str) -> Int { entries_covering(list, path).size }

test "a file that was replaced before the survey is no sighting, and is never passed"
    with scenarios {
  with_old_files("a/1 a/2 b/1 b/2 c/1 c/2", () => {
    for path in ["a/1", "c/2"] { replace_file(path) }
    file_details.make_hard_link("/src/b/1", "/elsewhere")
    tool = watch_for_rest("a/2 c/2 b/1 b/2")
    expect list_after_death(tool) == list_of("a/1 b/2 c/")
    report = last_report(tool.stderr())
    expect report.contains(" after 3 sightings\n") and report.contains("\n2 passed, 1 current, ")
    expect not report.contains("✓")
    expect report.contains("\nWarning    2 files are newer than the process, and won't be passed\n")
  })
}

test "a file that's replaced after the survey is found to be new when it's opened" with scenarios {
  with_old_files("a/1 a/2 b/1 b/2 c/1 c/2", () => {
    tool = watch_for_rest("")
    replace_file("c/2")
    copy_each(["/src/a/1", "/src/a/2", "/src/c/2"])
    expect list_after_death(tool) == list_of("a/2 b/ c/")
    report = last_report(tool.stderr())
    expect report.contains(" after 2 sightings\n") and report.contains("\n1 passed, 2 current, ")
    expect report.contains("\nLast seen  c/2 (1 B) and 1 more\n")
    expect report.contains("\nWarning    1 file is newer than the process, and won't be passed\n")
  })
}

test "a file that's added before the survey is new, and one that's added after it is ignored"
    with scenarios {
  with_old_files("a/1 a/2 b/1 b/2", () => {
    write_file("/src/a/3", "1")
    tool = watch_for_rest("")
    write_file("/src/b/3", "1")
    copy_each(["/src/a/1", "/src/a/2", "/src/b/3", "/src/b/1", "/src/b/2"])
    expect list_after_death(tool) == list_of("a/3 b/2")
    report = last_report(tool.stderr())
    expect report.contains(": 5 files, ") and report.contains(" after 4 sightings\n")
    expect report.contains("\n3 passed, 1 current, 0 pending, 1 unknown\n")
    expect report.contains("? unknown  a/\n")
    expect warnings_in(report) == [one_file_is_newer]
  })
}

test "a file is new only if it and its own folder have both changed" with scenarios {
  with_old_files("a/s/1 a/s/2 z", () => {
    (changed, is_new) =
      each(("a/s/1", false), ("a/s", false), ("a/s/1 a .", false), ("a/s/1 a/s", true))

    early_tool = watch_for_rest("")
    for path in changed.words() { file_details.chmod(in_source(path), 0x1c0) }
    expect run_command("7 /src --for 10ms").stdout.contains("1 file is newer") == is_new

    copy_each(["/src/a/s/1", "/src/a/s/2"])
    expect times_listed(list_after_death(early_tool), "a/s/1") == Int(is_new)
    expect last_report(early_tool.stderr()).contains("1 file is newer") == is_new
  })
}

test "a change counts from the moment that the process began" with scenarios {
  with_old_files("a/1 z", () => {
    for path in ["a/1", "z"] { replace_file(path) }
    (pause, is_new) = each((2950ms, true), (3050ms, false))
    wait(pause)
    set_age(3)
    expect run_command("7 /src --for 10ms").stdout.contains("2 files are newer") == is_new
  })
}

test "a link's target that's found new is still never current" with scenarios {
  with_old_files("a/1 b/1 b/2", () => {
    io.make_folders("/src/z")
    file_details.make_symlink("/src/a/1", "/src/z/link")
    wait(2s)
    tool = watch_for_rest("", "--follows-links")
    replace_file("a/1")
    copy_each(["/src/a/1", "/src/b/1", "/src/b/2"])
    expect list_after_death(tool) == list_of("a/ b/2 z/")
    expect not tool.stderr().contains("Now        a/1")
      and tool.stderr().contains("1 file is newer")
  })
}

test "a followed link is new if it has been made again, and not if its target has" with scenarios {
  with_old_files("a/1", () => {
    write_file("/outside/file", "1")
    file_details.make_symlink("/outside/file", "/src/a/l")
    wait(2s)
    is_made_again = each(false, true)
    if is_made_again {
      io.remove("/src/a/l")
      file_details.make_symlink("/outside/file", "/src/a/l")
    } else {
      io.save("/outside/file", "2")
    }

    tool = watch_for_rest("", "--follows-links")
    expect list_after_death(tool) == list_of("a/")
    report = last_report(tool.stderr())
    expect report.contains(": 2 files, 2 B\n")
    expect warnings_in(report) == if is_made_again { [one_file_is_newer] } else { [] }
  })
}

test "the warnings keep their order, and that of no movement ends with the process" with scenarios {
  with_old_files("a/1 a/x.tmp b/1", () => {
    for path in ["a/x.tmp", "b/1"] { replace_file(path) }
    tool = watch_for_rest("a/1 a/x.tmp", "--exclude *.tmp")
    wait(6500ms)
    lasting: List<Text> = [one_file_is_newer, "the copy opened a/x.tmp, which is left out"]
    expect warnings_in(last_report(tool.stderr())) == lasting + ["no movement seen for 6 s"]

    expect list_after_death(tool) == list_of("a/1 b/")
    expect warnings_in(last_report(tool.stderr())) == lasting
  })
}

type Folders = List<SmallPath> where 1 <= it.size <= 6

// Has a file in each folder, and one at the top.
fn files_in(folders: [SmallPath]) -> List<Text> {
  List.filled_by(folders.size, at => text_of(folders[at]) + "/{at}") + ["z"]
}

// The files of /src, in one of the known orders.
fn visits_in(order: u8) -> List<Text> {
  tree = source.survey_folder("/src")
  paths_in_turn(tree, orders.rank_known_orders(tree)[Int(order) % 25])
}

test "no file is passed too soon, whichever is replaced and whenever the copy comes to that" (
  folders: Folders,
  order: u8,
  choice: u8,
  turn: u8,
  is_before_survey: Bool,
  is_missed: [Bool; 7],
  unreached: u8,
) with scenarios {
  with_old_files(files_in(folders).join(" "), () => {
    var visits = visits_in(order)
    replaced = visits.remove(Int(choice) % visits.size)
    visits.insert(Int(turn) % (visits.size + 1), replaced)
    died_at = visits.size - 1 - Int(unreached) % visits.size

    if is_before_survey { replace_file(replaced) }
    tool = watch_for_rest("")
    if not is_before_survey { replace_file(replaced) }
    var seen = List<Text>()
    for at, path in visits[..=died_at] {
      if is_missed[at] { continue }
      open_in(7, 3, in_source(path))
      wait(30ms)
      seen.push(path)
    }

    list = list_after_death(tool)
    for path in visits[died_at..] { expect path == replaced or times_listed(list, path) == 1 }
    if is_before_survey or seen.has(replaced) { expect times_listed(list, replaced) == 1 }

    // A tool that passed nothing would meet those rules.
    seen.retain(path => path != replaced)
    _ = seen.pop()
    for path in seen { expect times_listed(list, path) == 0 }
    expect not last_report(tool.stderr()).contains("none fits")
  })
}
