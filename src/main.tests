// These tests run the real main on a simulated machine, and play the copy's part in its /proc.
import file_details
import io
import system
import server/scenarios { CommandResult, main_host, run_command, start_command, wait, write_file }
import ./fake_proc { open_in, set_age, start_process }
import ./orders
import ./rest { entries_covering }
import ./trees { SmallPath, paths_in_turn, text_of }

// Process 7 is running, and the source is /in.
fn with_copy(scene: fn()) {
  files: List<(Str, [u8])> = [
    ("/in/c/1", "1"),
    ("/in/a/1", "1"),
    ("/in/d/1", "1"),
    ("/in/b/1", "1"),
  ]
  scenarios.run(main, autostart: false, files: files, () => {
    start_process(7)
    scene()
  })
}

fn copy_each(paths: [Path]) {
  for path in paths {
    open_in(7, 3, path)
    wait(500ms)
  }
}

test "a copy is followed until it ends, and the file that it died in isn't passed" with scenarios {
  with_copy(() => {
    tool = start_command("7 /in")
    wait(100ms)
    open_in(7, 3, "/in/a/1")
    wait(500ms)
    open_in(7, 3, "/in/b/1")
    wait(500ms)
    expect tool.stdout().contains("\nNow        b/1 (1 B)\nTime left  up to ")

    open_in(7, 3, "/in/d/1")
    wait(100ms)
    io.remove("/proc/7/fd/3")
    wait(100ms)
    io.remove_tree("/proc/7")
    expect tool.wait_for_exit(1s) == 0
    expect tool.stdout().count("cp (7) in /in: 4 files, 4 B\n") == 2
    expect tool.stdout().contains("\n3 passed, 1 current, 0 pending, 0 unknown\n\nEnded ")
    expect tool.stdout().ends_with("  ✓ finished a/ b/ c/\n  ▶ current  d/  0 of 1 file passed\n")
  })
}

test "a mounted disk that cp hasn't reached isn't finished, and keeps its order" with scenarios {
  with_copy(() => {
    // The disk's top has a low inode, but cp goes by that of the folder that it covers.
    for path in ["disk/2", "disk/1", "z/2", "z/1"] { write_file("/all/{path}", "1") }
    main_host().edit_disk(disk => disk.mount("/all/disk"))
    tool = start_command("7 /all --every 100ms")
    wait(100ms)
    copy_each(["/all/z/2", "/all/z/1"])
    expect tool.stdout().ends_with("  ▶ current  z/  1 of 2 files passed\n  ? unknown  disk/\n")

    copy_each(["/all/disk/2", "/all/disk/1"])
    expect not tool.stdout().contains("none fits")
    expect tool.stdout().contains("\n3 passed, 1 current, 0 pending, 0 unknown\n")
  })
}

test "no branch is finished while the copy is in a link to a later one" with scenarios {
  with_copy(() => {
    for month in [10, 11, 12] {
      for name in [2, 3, 1] { write_file("/all/2026-{month}/{name}", "1") }
    }

    file_details.make_symlink("2026-12", "/all/0-latest")
    tool = start_command("7 /all --every 100ms --follows-links")
    wait(100ms)

    // The copy is in 0-latest, but /proc shows where that leads.
    copy_each(["/all/2026-12/1", "/all/2026-12/2", "/all/2026-12/3"])
    expect not tool.stdout().contains("finished")

    copy_each(["/all/2026-10/1", "/all/2026-10/2", "/all/2026-10/3", "/all/2026-11/1"])
    expect tool.stdout().ends_with(
      "  ✓ finished 0-latest/ 2026-10/\n  ▶ current  2026-11/  0 of 3 files passed\n"
        + "  · pending  2026-12/\n"
    )
  })
}

test "a link's target is never sighted, and a loop or a broken link has no bytes" with scenarios {
  with_copy(() => {
    for path in ["/all/a/x", "/all/a/y"] { write_file(path, "x".repeat(1000)) }
    file_details.make_symlink("..", "/all/a/up")
    file_details.make_symlink("nothing", "/all/gone")
    file_details.make_symlink("a/x", "/all/one")
    expect run_command("7 /all --for 10ms").stdout.starts_with("cp (7) in /all: 5 files, 2.0 kB\n")

    tool = start_command("7 /all --every 100ms --follows-links")
    wait(100ms)
    copy_each(["/all/a/x"])
    expect tool.stdout().starts_with("cp (7) in /all: 5 files, 3.0 kB\n")
    expect not tool.stdout().contains("1 current") and not tool.stdout().contains("1 sighting")

    copy_each(["/all/a/y"])
    expect tool.stdout().contains(" 1 current, ") and tool.stdout().contains("\nNow        a/y (")
    expect tool.stdout().contains(" after 1 sighting\n")
      and not tool.stdout().contains("2 sightings")
  })
}

test "what's excluded is in no total or branch line, and the branches above it are marked"
    with scenarios {
  with_copy(() => {
    for path in ["a/2.tmp", "c/cur/1", "c/cache/1", "cache/1", "d/only/1.tmp"] {
      write_file("/in/{path}", "1")
    }

    write_file("/skip", "# caches\n\n*.tmp\r\n/b")
    options = each("--exclude *.tmp --exclude /b", "--exclude-from /skip")
    tool = start_command("7 /in --every 100ms --exclude cache {options}")
    wait(100ms)
    copy_each(["/in/a/1", "/in/c/1", "/in/c/cur/1"])
    expect tool.stdout().starts_with("cp (7) in /in: 4 files, 4 B\n")
    expect not ["cache/", "b/", "only/", "Warning"].any(word => tool.stdout().contains(word))
    expect tool.stdout().ends_with("""
      ; …
      Left out   3 folders, 2 files

        ✓ finished a/ (part)
        ▶ current  c/ (part)  1 of 2 files passed
          ▶ current  cur/  0 of 1 file passed
        ? unknown  d/ (part)

      """)
  })
}

test "a branch isn't finished between two of its paths" with scenarios {
  with_copy(() => {
    for path in ["m/cur/1", "m/cur/2", "m/cache/1"] { write_file("/in/{path}", "1") }
    tool = start_command("7 /in --every 100ms --only m/cur --only d --only m/cache")
    wait(100ms)
    copy_each(["/in/m/cur/1", "/in/m/cur/2", "/in/d/1"])
    expect tool.stdout().contains(" 29 of 29 left ") and not tool.stdout().contains("finished m/")

    copy_each(["/in/m/cache/1"])
    expect tool.stdout().contains("\n3 passed, 1 current, 0 pending, 0 unknown\n")
    expect tool.stdout().contains(" of 29 left after 4 sightings\n           paths as given, then ")
    expect not tool.stdout().contains("(part)")
  })
}

fn last_report(output: Str) -> Text { output.split_text("cp (7)").last() else "" }

test "the first left-out file that's opened is warned of from then on, and isn't sighted"
    with scenarios {
  with_copy(() => {
    write_file("/in/a/1.tmp", "1")
    tool = start_command("7 /in --every 100ms --exclude *.tmp --exclude c")
    wait(100ms)
    warning = "\nWarning    the copy opened a/1.tmp, which is left out\n"
    for path in ["a/1.tmp", "c/1"] {
      copy_each([system.any_path("/in/{path}")])
      report = last_report(tool.stdout())
      expect report.contains(" 0 current, ") and report.contains(" after 0 sightings\n")
      expect report.contains(warning) and report.count("Warning") == 1
    }

    copy_each(["/in/a/1"])
    io.remove_tree("/proc/7")
    expect tool.wait_for_exit(1s) == 0
    report = last_report(tool.stdout())
    expect report.contains(" after 1 sighting\n") and report.contains(warning)
  })
}

test "a left-out file that's no part of the copy gives no warning, and nor does a folder"
    with scenarios {
  with_copy(() => {
    for path in ["names", "script", "log", "sub/1"] { write_file("/in/c/{path}", "1") }
    io.save("/proc/7/cmdline", "sh\u{0}script\u{0}")
    open_in(7, 3, "/in/c/names")
    tool = start_command("7 /in --every 100ms --only a")
    wait(100ms)
    open_in(7, 4, "/in/c/log", flags: "0100001")
    open_in(7, 10, "/in/c/script", flags: "02100000")
    copy_each(["/in/a/1", "/in/c", "/in/c/sub", "/in/c/names"])
    expect not tool.stdout().contains("Warning")

    copy_each(["/in/c/sub/1"])
    expect tool.stdout().contains("the copy opened c/sub/1, which is left out")
  })
}

test "the row of what's left out comes with any such option, and only then" with scenarios {
  with_copy(() => {
    write_file("/empty", "")
    expect not run_command("7 /in --for 10ms").stdout.contains("Left out")
    expect run_command("7 /in --for 10ms --exclude-from /empty").stdout
      .contains(" sightings\nLeft out   0 folders, 0 files\n")
  })
}

test "a left-out folder gives no warning if it can't be listed or examined" with scenarios {
  with_copy(() => {
    file_details.chmod("/in/b", 0)
    main_host().edit_disk(disk => disk.denied = ["/in/c"])
    result = run_command("7 /in --for 10ms --exclude b --exclude c/")
    expect result.stderr == "" and not result.stdout.contains("Warning")
    expect result.stdout.contains("\nLeft out   2 folders, 0 files\n")
  })
}

test "a link from one given path to a folder above it doesn't finish that path early"
    with scenarios {
  with_copy(() => {
    file_details.make_symlink("..", "/in/a/2")
    write_file("/in/a/3", "1")
    tool = start_command("7 /in --every 100ms --follows-links --only a --only b")
    wait(100ms)

    // `cp -L in/a in/b` isn't inside in/, so it's in a/2/b, and hasn't reached a/3.
    copy_each(["/in/a/1", "/in/b/1"])
    expect not tool.stdout().contains("finished")

    copy_each(["/in/c/1"])
    expect not tool.stdout().contains("Warning")

    // No other path can be reached early, so the link is a loop as usual.
    expect run_command("7 /in --for 10ms --follows-links --only a").stdout
      .starts_with("cp (7) in /in: 3 files, 2 B\n")
  })
}

test "the first report comes soon, and the last at the time limit" with scenarios {
  with_copy(() => {
    result = run_command("7 /in --every 2s --for 4s")
    expect result.exit_code == 0 and result.stdout.count("cp (7)") == 3
    expect not result.stdout.contains("\u{1b}")
  })
}

test "on a terminal, a report replaces the last and fits the screen" with scenarios {
  with_copy(() => {
    tool = start_command("7 /in --for 1.5s", has_terminal: true)
    tool.resize(20, 5)
    expect tool.wait_for_exit(2s) == 0
    frame = "cp (7) in /in: 4 f…\n{"▒".repeat(18)}…\n0 passed, 0 curren…\n\n"
    expect tool.terminal_output().replace("\r\n", "\n") == "{frame}\r\u{1b}[4A\u{1b}[J{frame}"
  })
}

test "an unreadable subfolder is reported, and the rest is watched" with scenarios {
  with_copy(() => {
    file_details.chmod("/in/b", 0)
    result = run_command("7 /in --for 1s")
    expect result.stderr == "copywatch: left out of the survey: \"/in/b\": access is denied\n"
    expect result.stdout.contains("3 files, 3 B")
    expect result.stdout.contains("the survey lacks 1 unreadable file or folder")
  })
}

test "a subfolder that can't even be examined is reported too" with scenarios {
  with_copy(() => {
    main_host().edit_disk(disk => disk.denied = ["/in/b"])
    result = run_command("7 /in --for 1s")
    expect result.exit_code == 0
    expect result.stderr == "copywatch: left out of the survey: \"/in/b\": access is denied\n"
    expect result.stdout.contains("3 files, 3 B")
    expect result.stdout.contains("the survey lacks 1 unreadable file or folder")
  })
}

test "a child that won't show its files is warned of" with scenarios {
  with_copy(() => {
    start_process(8)
    io.save("/proc/7/task/7/children", "8 ")
    expect not run_command("7 /in --for 1s").stdout.contains("Warning")

    main_host().edit_disk(disk => disk.denied = ["/proc/8/fd"])
    expect run_command("7 /in --for 1s").stdout.contains("a process won't show its open files")
  })
}

fn refusal(message: Str) -> CommandResult {
  CommandResult { exit_code: 2, stderr: "copywatch: {message}\n" }
}

test "what can't be watched is refused" with scenarios {
  with_copy(() => {
    expect run_command("8 /in") == refusal("no process with the id 8 is running")
    expect run_command("7 /x") == refusal("\"/x\": no such file or folder")
    expect run_command("7 /in/a/1").exit_code == 2
    expect run_command("0 /in").exit_code == 2
    expect run_command("7 /in --every 0s").exit_code == 2

    main_host().edit_disk(disk => disk.denied = ["/proc/7/fd"])
    expect run_command("7 /in")
      == refusal("process 7 won't show its open files: run this as its user, or as root")
  })
}

test "a bad pattern or an unreadable file of them is refused" with scenarios {
  with_copy(() => {
    expect run_command("7 /in --exclude=")
      == refusal("the pattern \"\" is empty or has only slashes")
    write_file("/skip", "a\n*.[oa]\n")
    expect run_command("7 /in {each("--exclude *.[oa]", "--exclude-from /skip")}")
      == refusal("the pattern *.[oa] has [, \\ or **, which aren't supported")
    expect run_command("7 /in --exclude **/cache")
      == refusal("the pattern **/cache has [, \\ or **, which aren't supported")
    expect run_command("7 /in --exclude-from /x") == refusal("\"/x\": no such file or folder")
  })
}

test "a path that --only can't take is refused" with scenarios {
  with_copy(() => {
    file_details.make_symlink("a", "/in/link")
    start = "7 /in --for 10ms {each("", "--follows-links ")}--only"
    expect run_command("{start} ./nothing/") == refusal("--only ./nothing/ isn't in the source")
    expect run_command("{start} a/1/x") == refusal("--only a/1/x isn't in the source")
    expect run_command("{start} link/1") == refusal("--only link/1 passes through a link")
    expect run_command("{start} .") == refusal("--only . is the source itself")
    expect run_command("{start} /a") == refusal("--only /a has to be relative to the source")
    expect run_command("{start} a/../b") == refusal("--only a/../b has .. in it")
    expect run_command("{start} a --only a/1")
      == refusal("--only a/1 is equal to or inside another")
    expect run_command("{start} link/").stdout.starts_with("cp (7) in /in: 1 file, ")
  })
}

test "a path of --only that can't be examined is warned of, and no other is" with scenarios {
  with_copy(() => {
    for path in ["a", "b"] { file_details.chmod("/in/{path}", 0) }
    result = run_command("7 /in --for 10ms --only a/1")
    expect result.exit_code == 0
    expect result.stdout.contains("the survey lacks 1 unreadable file or folder")
  })
}

test "a reader that goes away ends the tool" with scenarios {
  with_copy(() => {
    tool = start_command("7 /in")
    tool.close_output()
    expect tool.wait_for_exit(2s) == 1
  })
}

// Process 7 is running, and the source is /src.
fn with_nine_files(scene: fn()) {
  with_copy(() => {
    for path in "a/1 a/2 b/1 b/2 b/3 b/s/1 c/1 c/2 z".words() { write_file("/src/{path}", "1") }
    io.make_folders("/src/e")
    scene()
  })
}

// Starts the tool with `--rest`, and then has the process open each path in turn.
fn watch_for_rest(paths: Str, options: Str = "") -> scenarios.HostProcess {
  tool = start_command("7 /src --rest {options}")
  wait(100ms)
  copy_each(paths.words().map(path => system.any_path("/src/{path}")))
  tool
}

fn list_of(entries: Str) -> Text { entries.words().map(entry => "{entry}\u{0}").join("") }

fn list_after_death(tool: scenarios.HostProcess) -> Text {
  expect tool.stdout() == ""
  io.remove_tree("/proc/7")
  expect tool.wait_for_exit(1s) == 0
  tool.stdout()
}

test "the rest is listed when the copy dies, and the reports go to standard error" with scenarios {
  with_nine_files(() => {
    tool = watch_for_rest("a/1 a/2 b/1 b/2")
    expect list_after_death(tool) == list_of("b/2 b/3 b/s/ c/ e/ z")
    expect last_report(tool.stderr()).contains("\n3 passed, 1 current, ")
  })
}

test "the rest is listed when the time runs out" with scenarios {
  with_nine_files(() => {
    tool = watch_for_rest("a/1 a/2 b/1 b/2", "--for 3s")
    expect tool.wait_for_exit(2s) == 0
    expect tool.stdout() == list_of("b/2 b/3 b/s/ c/ e/ z")
  })
}

test "with no sighting, the rest is the whole top level" with scenarios {
  with_nine_files(() => {
    if each(false, true) { open_in(7, 3, "/src/b/2") }
    expect list_after_death(watch_for_rest("")) == list_of("a/ b/ c/ e/ z")
  })
}

test "when no order fits, the rest lacks only the files that were seen" with scenarios {
  with_nine_files(() => {
    tool = watch_for_rest("a/1 c/1 a/2 b/1")
    expect list_after_death(tool) == list_of("b/ c/2 e/ z")
    expect last_report(tool.stderr()).contains("none fits")
  })
}

test "a link to a folder is listed as a folder only if it's followed" with scenarios {
  with_nine_files(() => {
    io.make_folders("/src/a/x")
    for name in [1, 2] { write_file("/outside/{name}", "1") }
    file_details.make_symlink("/outside", "/src/l")
    (options, link) = each(("", "l"), ("--follows-links", "l/"))
    expect list_after_death(watch_for_rest("a/1 a/2 b/1 b/2", options))
      == list_of("a/x/ b/2 b/3 b/s/ c/ e/ {link} z")
  })
}

test "a folder that can't be listed is in the rest, and a name that can't be examined isn't"
    with scenarios {
  with_nine_files(() => {
    write_file("/src/a/x/1", "1")
    file_details.chmod("/src/a/x", 0)
    main_host().edit_disk(disk => disk.denied = ["/src/b/3", "/src/c/1", "/src/z"])
    tool = watch_for_rest("a/1 a/2 b/1 b/2")
    expect list_after_death(tool) == list_of("a/x/ b/2 b/s/ c/ e/")
    expect last_report(tool.stderr()).contains("the survey lacks 4 unreadable files or folders")
  })
}

test "a left-out name has no entry of its own, and a part is spelled out" with scenarios {
  with_nine_files(() => {
    (options, entries) = each(
      ("--exclude 3 --exclude e --exclude c/1 --exclude s/*", "b/2 c/2 z"),
      ("--only b --only c/2", "b/2 b/3 b/s/ c/2"),
    )
    expect list_after_death(watch_for_rest("b/1 b/2", options)) == list_of(entries)
  })
}

test "nothing is listed for an empty source or a missing process" with scenarios {
  with_nine_files(() => {
    empty = run_command("7 /src/e --rest --for 10ms")
    expect empty.exit_code == 0 and empty.stdout == ""
    expect run_command("8 /src --rest") == refusal("no process with the id 8 is running")
  })
}

test "nothing is listed if watching fails" with scenarios {
  with_nine_files(() => {
    tool = watch_for_rest("a/1 a/2 b/1")
    io.save("/proc/7/stat", "damaged")
    expect tool.wait_for_exit(1s) == 1 and tool.stdout() == ""
  })
}

test "nothing is listed if watching is interrupted" with scenarios {
  with_nine_files(() => {
    tool = watch_for_rest("a/1 a/2 b/1")
    tool.signal(:int)
    expect tool.wait_for_exit(1s) == 130 and tool.stdout() == ""
  })
}

test "a list that can't be written is a failure" with scenarios {
  with_nine_files(() => {
    tool = watch_for_rest("", "--for 1s")
    tool.close_output()
    expect tool.wait_for_exit(2s) == 1
  })
}

test "reports are redrawn on a terminal while the list goes to a pipe" with scenarios {
  with_copy(() => {
    tool = start_command("7 /in --for 1.5s --rest", has_piped_output: true, has_terminal: true)
    tool.resize(20, 5)
    expect tool.wait_for_exit(2s) == 0
    frame = "cp (7) in /in: 4 f…\n{"▒".repeat(18)}…\n0 passed, 0 curren…\n\n"
    expect tool.terminal_output().replace("\r\n", "\n") == "{frame}\r\u{1b}[4A\u{1b}[J{frame}"
    expect tool.stdout() == list_of("a/ b/ c/ d/")
  })
}

fn in_source(path: Str) -> Path { system.any_path("/src/{path}") }

// Process 7 began a second ago, and a second after these files were made in /src.
fn with_old_files(paths: Str, scene: fn()) {
  with_copy(() => {
    for path in paths.words() { write_file("/src/{path}", "1") }
    wait(2s)
    set_age(1)
    scene()
  })
}

// As `cp -p` and `mv` do, so the file keeps its date.
fn replace_file(path: Str) {
  file_details.copy_with_times(in_source(path), in_source("{path}~"))
  io.rename(in_source("{path}~"), in_source(path))
}

test "a file that was replaced before the survey is no sighting, and is never passed"
    with scenarios {
  with_old_files("a/1 a/2 b/1 b/2 c/1 c/2", () => {
    for path in ["a/1", "c/2"] { replace_file(path) }
    file_details.make_hard_link("/src/b/1", "/elsewhere")
    tool = watch_for_rest("a/2 c/2 b/1 b/2")
    expect list_after_death(tool) == list_of("a/1 b/2 c/")
    report = last_report(tool.stderr())
    expect report.contains(" after 3 sightings\n") and report.contains("\n2 passed, 1 current, ")
    expect not report.contains("✓")
    expect report.contains("\nWarning    2 files are newer than the process, and won't be passed\n")
  })
}

test "a file that's replaced after the survey is found to be new when it's opened" with scenarios {
  with_old_files("a/1 a/2 b/1 b/2 c/1 c/2", () => {
    tool = watch_for_rest("")
    replace_file("c/2")
    copy_each(["/src/a/1", "/src/a/2", "/src/c/2"])
    expect list_after_death(tool) == list_of("a/2 b/ c/")
    report = last_report(tool.stderr())
    expect report.contains(" after 2 sightings\n") and report.contains("\n1 passed, 2 current, ")
    expect report.contains("\nLast seen  c/2 (1 B) and 1 more\n")
    expect report.contains("\nWarning    1 file is newer than the process, and won't be passed\n")
  })
}

type Folders = List<SmallPath> where 1 <= it.size <= 6

// Has a file in each folder, and one at the top.
fn files_in(folders: [SmallPath]) -> List<Text> {
  List.filled_by(folders.size, at => text_of(folders[at]) + "/{at}") + ["z"]
}

// The files of /src, in one of the known orders.
fn visits_in(order: u8) -> List<Text> {
  tree = source.survey_folder("/src")
  paths_in_turn(tree, orders.rank_known_orders(tree)[Int(order) % 25])
}

fn times_listed(list: Str, path: Str) -> Int { entries_covering(list, path).size }

test "no file is passed too soon, whichever is replaced and whenever the copy comes to that" (
  folders: Folders,
  order: u8,
  choice: u8,
  turn: u8,
  is_before_survey: Bool,
  is_missed: [Bool; 7],
  unreached: u8,
) with scenarios {
  with_old_files(files_in(folders).join(" "), () => {
    var visits = visits_in(order)
    replaced = visits.remove(Int(choice) % visits.size)
    visits.insert(Int(turn) % (visits.size + 1), replaced)
    died_at = visits.size - 1 - Int(unreached) % visits.size

    if is_before_survey { replace_file(replaced) }
    tool = watch_for_rest("")
    if not is_before_survey { replace_file(replaced) }
    var seen = List<Text>()
    for at, path in visits[..=died_at] {
      if is_missed[at] { continue }
      open_in(7, 3, in_source(path))
      wait(30ms)
      seen.push(path)
    }

    list = list_after_death(tool)
    for path in visits[died_at..] { expect path == replaced or times_listed(list, path) == 1 }
    if is_before_survey or seen.has(replaced) { expect times_listed(list, replaced) == 1 }

    // A tool that passed nothing would meet those rules.
    seen.retain(path => path != replaced)
    _ = seen.pop()
    for path in seen { expect times_listed(list, path) == 0 }
    expect not last_report(tool.stderr()).contains("none fits")
  })
}

test "a file is new only if it and its own folder have both changed" with scenarios {
  with_old_files("a/s/1 a/s/2 z", () => {
    (changed, is_new) =
      each(("a/s/1", false), ("a/s", false), ("a/s/1 a .", false), ("a/s/1 a/s", true))

    early_tool = watch_for_rest("")
    for path in changed.words() { file_details.chmod(in_source(path), 0x1c0) }
    expect run_command("7 /src --for 10ms").stdout.contains("1 file is newer") == is_new

    copy_each(["/src/a/s/1", "/src/a/s/2"])
    expect times_listed(list_after_death(early_tool), "a/s/1") == Int(is_new)
    expect last_report(early_tool.stderr()).contains("1 file is newer") == is_new
  })
}

test "a change counts from the moment that the process began" with scenarios {
  with_old_files("a/1 z", () => {
    for path in ["a/1", "z"] { replace_file(path) }
    (pause, is_new) = each((2950ms, true), (3050ms, false))
    wait(pause)
    set_age(3)
    expect run_command("7 /src --for 10ms").stdout.contains("2 files are newer") == is_new
  })
}

test "a link's target that's found new is still never current" with scenarios {
  with_old_files("a/1 b/1 b/2", () => {
    io.make_folders("/src/z")
    file_details.make_symlink("/src/a/1", "/src/z/link")
    wait(2s)
    tool = watch_for_rest("", "--follows-links")
    replace_file("a/1")
    copy_each(["/src/a/1", "/src/b/1", "/src/b/2"])
    expect list_after_death(tool) == list_of("a/ b/2 z/")
    expect not tool.stderr().contains("Now        a/1")
      and tool.stderr().contains("1 file is newer")
  })
}

test "folders that a shell under en_US puts later are listed" with scenarios {
  folders = "$RECYCLE.BIN apps Documents Éditions Fonts photos_2024 photos2024"
  paths = folders.words().list().flat_map(folder => ["{folder}/1", "{folder}/2"])
  with_old_files(paths.sorted().join(" "), () => {
    (opened, entries) = each(
      (4, "Documents/ Fonts/ apps/2 photos2024/ photos_2024/ Éditions/"),
      (8, "Fonts/ photos2024/ photos_2024/ Éditions/2"),
      (12, "photos2024/ photos_2024/2"),
    )

    tool = watch_for_rest(paths[..opened].join(" "))
    expect list_after_death(tool) == list_of(entries)

    // Only three orders are named, and in apps/ those by name still fit.
    expect opened == 4 or last_report(tool.stderr()).contains("alphabetically")
  })
}

test "a folder on the way to a path is listed by what's kept in it" with scenarios {
  with_old_files("docs/1 docs/2 docs/3 mail/cur/1 mail/new/1", () => {
    tool = watch_for_rest("docs/1 docs/2", "--only docs --only mail/cur")
    expect list_after_death(tool) == list_of("docs/2 docs/3 mail/cur/")
  })
}

test "a folder with anything excluded is no entry, even if nothing in it is kept" with scenarios {
  with_old_files("a/1 a/x.tmp a/s/1 b/1 cache/1", () => {
    io.make_folders("/src/e")
    tool = watch_for_rest("", "--exclude *.tmp --exclude cache/*")
    expect list_after_death(tool) == list_of("a/1 a/s/ b/ e/")
  })
}

test "a link is listed even if it's passed" with scenarios {
  with_old_files("a/1 a/2 b/1 b/2 c/1", () => {
    for link in ["a/l", "c/l"] { file_details.make_symlink("../b/1", in_source(link)) }
    wait(2s)
    tool = watch_for_rest("a/1 a/2 b/1 b/2")
    expect list_after_death(tool) == list_of("a/l b/2 c/")
    report = last_report(tool.stderr())
    expect report.contains("\n4 passed, 1 current, ") and report.contains("✓ finished a/\n")
  })
}

test "a left-out file that the copy wrote and dated gives no warning, unless it's read"
    with scenarios {
  with_old_files("old/x", () => {
    io.make_folders("/src/new")
    tool = watch_for_rest("", "--only old --every 100ms")
    file_details.copy_with_times("/src/old/x", "/src/new/x")

    // It has no details, as when it's closed in the middle of a sample.
    file_details.make_symlink("/src/new/x", "/proc/7/fd/4")
    wait(500ms)
    expect not tool.stderr().contains("Warning")

    copy_each(["/src/new/x"])
    expect tool.stderr().contains("the copy opened new/x, which is left out")
  })
}

test "a pipe and a broken link are passed as files, and only a kept link is listed" with scenarios {
  with_old_files("a/1 b/1 b/2", () => {
    file_details.make_pipe("/src/a/p", 0x180)
    file_details.make_symlink("nothing", "/src/a/l")
    wait(2s)
    (options, entries) = each(("", "a/l b/2"), ("--follows-links", "b/2"))
    tool = watch_for_rest("a/1 b/1 b/2", options)
    expect list_after_death(tool) == list_of(entries)
    report = last_report(tool.stderr())
    expect report.contains(": 5 files, 3 B\n") and report.contains("\n4 passed, 1 current, ")
    expect report.contains("✓ finished a/\n")
  })
}

test "a file that's added before the survey is new, and one that's added after it is ignored"
    with scenarios {
  with_old_files("a/1 a/2 b/1 b/2", () => {
    write_file("/src/a/3", "1")
    tool = watch_for_rest("")
    write_file("/src/b/3", "1")
    copy_each(["/src/a/1", "/src/a/2", "/src/b/3", "/src/b/1", "/src/b/2"])
    expect list_after_death(tool) == list_of("a/3 b/2")
    report = last_report(tool.stderr())
    expect report.contains(": 5 files, ") and report.contains(" after 4 sightings\n")
    expect report.contains("\n3 passed, 1 current, 0 pending, 1 unknown\n")
    expect report.contains("? unknown  a/\n")
    expect warnings_in(report) == [one_file_is_newer]
  })
}

const one_file_is_newer = "1 file is newer than the process, and won't be passed"

fn warnings_in(report: Str) -> List<Text> {
  report.lines().filter_map(line => copy line.strip_prefix("Warning    "))
}

test "the warnings keep their order, and that of no movement ends with the process" with scenarios {
  with_old_files("a/1 a/x.tmp b/1", () => {
    for path in ["a/x.tmp", "b/1"] { replace_file(path) }
    tool = watch_for_rest("a/1 a/x.tmp", "--exclude *.tmp")
    wait(6500ms)
    lasting: List<Text> = [one_file_is_newer, "the copy opened a/x.tmp, which is left out"]
    expect warnings_in(last_report(tool.stderr())) == lasting + ["no movement seen for 6 s"]

    expect list_after_death(tool) == list_of("a/1 b/")
    expect warnings_in(last_report(tool.stderr())) == lasting
  })
}

test "a followed link is new if it has been made again, and not if its target has" with scenarios {
  with_old_files("a/1", () => {
    write_file("/outside/file", "1")
    file_details.make_symlink("/outside/file", "/src/a/l")
    wait(2s)
    is_made_again = each(false, true)
    if is_made_again {
      io.remove("/src/a/l")
      file_details.make_symlink("/outside/file", "/src/a/l")
    } else {
      io.save("/outside/file", "2")
    }

    tool = watch_for_rest("", "--follows-links")
    expect list_after_death(tool) == list_of("a/")
    report = last_report(tool.stderr())
    expect report.contains(": 2 files, 2 B\n")
    expect warnings_in(report) == if is_made_again { [one_file_is_newer] } else { [] }
  })
}

test "the spaces in a file of patterns are part of them, even before a #" with scenarios {
  with_old_files("x", () => {
    for name in ["x ", " #y"] { write_file("/src/{name}", "1") }
    write_file("/skip", "x \n #y\n")
    wait(2s)
    tool = watch_for_rest("", "--exclude-from /skip")
    expect list_after_death(tool) == list_of("x")
    report = last_report(tool.stderr())
    expect report.contains(": 1 file, ") and report.contains("\nLeft out   0 folders, 2 files\n")
  })
}

test "a given path may be a broken link, or be excluded" with scenarios {
  with_old_files("a/1 z", () => {
    file_details.make_symlink("nothing", "/src/gone")
    wait(2s)
    (options, total, left_out, entries) = each(
      ("--only gone", ": 1 file, 0 B\n", "1 folder, 1 file", "gone"),
      ("--only a --exclude a", "\nThere are no files to copy.\n", "1 folder, 2 files", ""),
    )

    tool = watch_for_rest("", options)
    expect list_after_death(tool) == list_of(entries)
    report = last_report(tool.stderr())
    expect report.contains(total) and report.contains("\nLeft out   {left_out}\n")
  })
}
