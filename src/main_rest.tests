// Runs main with `--rest`.
import file_details
import io
import server/scenarios { main_host, run_command, start_command, wait, write_file }
import ./fake_proc { open_in }
import ./scenes {
  in_source, last_report, list_after_death, list_of, refusal, watch_for_rest, with_copy,
  with_nine_files, with_old_files,
}

test "the rest is listed when the copy dies, and the reports go to standard error" with scenarios {
  with_nine_files(() => {
    tool = watch_for_rest("a/1 a/2 b/1 b/2")
    expect list_after_death(tool) == list_of("b/2 b/3 b/s/ c/ e/ z")
    expect last_report(tool.stderr()).contains("\n3 passed, 1 current, ")
  })
}

test "the rest is listed when the time runs out" with scenarios {
  with_nine_files(() => {
    tool = watch_for_rest("a/1 a/2 b/1 b/2", "--for 3s")
    expect tool.wait_for_exit(2s) == 0
    expect tool.stdout() == list_of("b/2 b/3 b/s/ c/ e/ z")
  })
}

test "with no sighting, the rest is the whole top level" with scenarios {
  with_nine_files(() => {
    if each(false, true) { open_in(7, 3, "/src/b/2") }
    expect list_after_death(watch_for_rest("")) == list_of("a/ b/ c/ e/ z")
  })
}

test "when no order fits, the rest lacks only the files that were seen" with scenarios {
  with_nine_files(() => {
    tool = watch_for_rest("a/1 c/1 a/2 b/1")
    expect list_after_death(tool) == list_of("b/ c/2 e/ z")
    expect last_report(tool.stderr()).contains("none fits")
  })
}

test "folders that a shell under en_US puts later are listed" with scenarios {
  folders = "$RECYCLE.BIN apps Documents Éditions Fonts photos_2024 photos2024"
  paths = folders.words().list().flat_map(folder => ["{folder}/1", "{folder}/2"])
  with_old_files(paths.sorted().join(" "), () => {
    (opened, entries) = each(
      (4, "Documents/ Fonts/ apps/2 photos2024/ photos_2024/ Éditions/"),
      (8, "Fonts/ photos2024/ photos_2024/ Éditions/2"),
      (12, "photos2024/ photos_2024/2"),
    )

    tool = watch_for_rest(paths[..opened].join(" "))
    expect list_after_death(tool) == list_of(entries)

    // Only three orders are named, and in apps/ those by name still fit.
    expect opened == 4 or last_report(tool.stderr()).contains("alphabetically")
  })
}

test "a link to a folder is listed as a folder only if it's followed" with scenarios {
  with_nine_files(() => {
    io.make_folders("/src/a/x")
    for name in [1, 2] { write_file("/outside/{name}", "1") }
    file_details.make_symlink("/outside", "/src/l")
    (options, link) = each(("", "l"), ("--follows-links", "l/"))
    expect list_after_death(watch_for_rest("a/1 a/2 b/1 b/2", options))
      == list_of("a/x/ b/2 b/3 b/s/ c/ e/ {link} z")
  })
}

test "a link is listed even if it's passed" with scenarios {
  with_old_files("a/1 a/2 b/1 b/2 c/1", () => {
    for link in ["a/l", "c/l"] { file_details.make_symlink("../b/1", in_source(link)) }
    wait(2s)
    tool = watch_for_rest("a/1 a/2 b/1 b/2")
    expect list_after_death(tool) == list_of("a/l b/2 c/")
    report = last_report(tool.stderr())
    expect report.contains("\n4 passed, 1 current, ") and report.contains("✓ finished a/\n")
  })
}

test "a pipe and a broken link are passed as files, and only a kept link is listed" with scenarios {
  with_old_files("a/1 b/1 b/2", () => {
    file_details.make_pipe("/src/a/p", 0x180)
    file_details.make_symlink("nothing", "/src/a/l")
    wait(2s)
    (options, entries) = each(("", "a/l b/2"), ("--follows-links", "b/2"))
    tool = watch_for_rest("a/1 b/1 b/2", options)
    expect list_after_death(tool) == list_of(entries)
    report = last_report(tool.stderr())
    expect report.contains(": 5 files, 3 B\n") and report.contains("\n4 passed, 1 current, ")
    expect report.contains("✓ finished a/\n")
  })
}

test "a folder that can't be listed is in the rest, and a name that can't be examined isn't"
    with scenarios {
  with_nine_files(() => {
    write_file("/src/a/x/1", "1")
    file_details.chmod("/src/a/x", 0)
    main_host().edit_disk(disk => disk.denied = ["/src/b/3", "/src/c/1", "/src/z"])
    tool = watch_for_rest("a/1 a/2 b/1 b/2")
    expect list_after_death(tool) == list_of("a/x/ b/2 b/s/ c/ e/")
    expect last_report(tool.stderr()).contains("the survey lacks 4 unreadable files or folders")
  })
}

test "a left-out name has no entry of its own, and a part is spelled out" with scenarios {
  with_nine_files(() => {
    (options, entries) = each(
      ("--exclude 3 --exclude e --exclude c/1 --exclude s/*", "b/2 c/2 z"),
      ("--only b --only c/2", "b/2 b/3 b/s/ c/2"),
    )
    expect list_after_death(watch_for_rest("b/1 b/2", options)) == list_of(entries)
  })
}

test "a folder on the way to a path is listed by what's kept in it" with scenarios {
  with_old_files("docs/1 docs/2 docs/3 mail/cur/1 mail/new/1", () => {
    tool = watch_for_rest("docs/1 docs/2", "--only docs --only mail/cur")
    expect list_after_death(tool) == list_of("docs/2 docs/3 mail/cur/")
  })
}

test "a folder with anything excluded is no entry, even if nothing in it is kept" with scenarios {
  with_old_files("a/1 a/x.tmp a/s/1 b/1 cache/1", () => {
    io.make_folders("/src/e")
    tool = watch_for_rest("", "--exclude *.tmp --exclude cache/*")
    expect list_after_death(tool) == list_of("a/1 a/s/ b/ e/")
  })
}

test "nothing is listed for an empty source or a missing process" with scenarios {
  with_nine_files(() => {
    empty = run_command("7 /src/e --rest --for 10ms")
    expect empty.exit_code == 0 and empty.stdout == ""
    expect run_command("8 /src --rest") == refusal("no process with the id 8 is running")
  })
}

test "nothing is listed if watching fails" with scenarios {
  with_nine_files(() => {
    tool = watch_for_rest("a/1 a/2 b/1")
    io.save("/proc/7/stat", "damaged")
    expect tool.wait_for_exit(1s) == 1 and tool.stdout() == ""
  })
}

test "nothing is listed if watching is interrupted" with scenarios {
  with_nine_files(() => {
    tool = watch_for_rest("a/1 a/2 b/1")
    tool.signal(:int)
    expect tool.wait_for_exit(1s) == 130 and tool.stdout() == ""
  })
}

test "a list that can't be written is a failure" with scenarios {
  with_nine_files(() => {
    tool = watch_for_rest("", "--for 1s")
    tool.close_output()
    expect tool.wait_for_exit(2s) == 1
  })
}

test "reports are redrawn on a terminal while the list goes to a pipe" with scenarios {
  with_copy(() => {
    tool = start_command("7 /in --for 1.5s --rest", has_piped_output: true, has_terminal: true)
    tool.resize(20, 5)
    expect tool.wait_for_exit(2s) == 0
    frame = "cp (7) in /in: 4 f…\n{"▒".repeat(18)}…\n0 passed, 0 curren…\n\n"
    expect tool.terminal_output().replace("\r\n", "\n") == "{frame}\r\u{1b}[4A\u{1b}[J{frame}"
    expect tool.stdout() == list_of("a/ b/ c/ d/")
  })
}
