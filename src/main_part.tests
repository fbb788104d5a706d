// Runs main on copies that take only part of the source.
import file_details
import io
import system
import server/scenarios { main_host, run_command, start_command, wait, write_file }
import ./fake_proc { open_in }
import ./scenes {
  copy_each, last_report, list_after_death, list_of, refusal, watch_for_rest, with_copy,
  with_old_files,
}

test "what's excluded is in no total or branch line, and the branches above it are marked"
    with scenarios {
  with_copy(() => {
    for path in ["a/2.tmp", "c/cur/1", "c/cache/1", "cache/1", "d/only/1.tmp"] {
      write_file("/in/{path}", "1")
    }

    write_file("/skip", "# caches\n\n*.tmp\r\n/b")
    options = each("--exclude *.tmp --exclude /b", "--exclude-from /skip")
    tool = start_command("7 /in --every 100ms --exclude cache {options}")
    wait(100ms)
    copy_each(["/in/a/1", "/in/c/1", "/in/c/cur/1"])
    expect tool.stdout().starts_with("cp (7) in /in: 4 files, 4 B\n")
    expect not ["cache/", "b/", "only/", "Warning"].any(word => tool.stdout().contains(word))
    expect tool.stdout().ends_with("""
      ; …
      Left out   3 folders, 2 files

        ✓ finished a/ (part)
        ▶ current  c/ (part)  1 of 2 files passed
          ▶ current  cur/  0 of 1 file passed
        ? unknown  d/ (part)

      """)
  })
}

test "the spaces in a file of patterns are part of them, even before a #" with scenarios {
  with_old_files("x", () => {
    for name in ["x ", " #y"] { write_file("/src/{name}", "1") }
    write_file("/skip", "x \n #y\n")
    wait(2s)
    tool = watch_for_rest("", "--exclude-from /skip")
    expect list_after_death(tool) == list_of("x")
    report = last_report(tool.stderr())
    expect report.contains(": 1 file, ") and report.contains("\nLeft out   0 folders, 2 files\n")
  })
}

test "a branch isn't finished between two of its paths" with scenarios {
  with_copy(() => {
    for path in ["m/cur/1", "m/cur/2", "m/cache/1"] { write_file("/in/{path}", "1") }
    tool = start_command("7 /in --every 100ms --only m/cur --only d --only m/cache")
    wait(100ms)
    copy_each(["/in/m/cur/1", "/in/m/cur/2", "/in/d/1"])
    expect tool.stdout().contains(" 29 of 29 left ") and not tool.stdout().contains("finished m/")

    copy_each(["/in/m/cache/1"])
    expect tool.stdout().contains("\n3 passed, 1 current, 0 pending, 0 unknown\n")
    expect tool.stdout().contains(" of 29 left after 4 sightings\n           paths as given, then ")
    expect not tool.stdout().contains("(part)")
  })
}

test "a given path may be a broken link, or be excluded" with scenarios {
  with_old_files("a/1 z", () => {
    file_details.make_symlink("nothing", "/src/gone")
    wait(2s)
    (options, total, left_out, entries) = each(
      ("--only gone", ": 1 file, 0 B\n", "1 folder, 1 file", "gone"),
      ("--only a --exclude a", "\nThere are no files to copy.\n", "1 folder, 2 files", ""),
    )

    tool = watch_for_rest("", options)
    expect list_after_death(tool) == list_of(entries)
    report = last_report(tool.stderr())
    expect report.contains(total) and report.contains("\nLeft out   {left_out}\n")
  })
}

test "the row of what's left out comes with any such option, and only then" with scenarios {
  with_copy(() => {
    write_file("/empty", "")
    expect not run_command("7 /in --for 10ms").stdout.contains("Left out")
    expect run_command("7 /in --for 10ms --exclude-from /empty").stdout
      .contains(" sightings\nLeft out   0 folders, 0 files\n")
  })
}

test "the first left-out file that's opened is warned of from then on, and isn't sighted"
    with scenarios {
  with_copy(() => {
    write_file("/in/a/1.tmp", "1")
    tool = start_command("7 /in --every 100ms --exclude *.tmp --exclude c")
    wait(100ms)
    warning = "\nWarning    the copy opened a/1.tmp, which is left out\n"
    for path in ["a/1.tmp", "c/1"] {
      copy_each([system.any_path("/in/{path}")])
      report = last_report(tool.stdout())
      expect report.contains(" 0 current, ") and report.contains(" after 0 sightings\n")
      expect report.contains(warning) and report.count("Warning") == 1
    }

    copy_each(["/in/a/1"])
    io.remove_tree("/proc/7")
    expect tool.wait_for_exit(1s) == 0
    report = last_report(tool.stdout())
    expect report.contains(" after 1 sighting\n") and report.contains(warning)
  })
}

test "a left-out file that's no part of the copy gives no warning, and nor does a folder"
    with scenarios {
  with_copy(() => {
    for path in ["names", "script", "log", "sub/1"] { write_file("/in/c/{path}", "1") }
    io.save("/proc/7/cmdline", "sh\u{0}script\u{0}")
    open_in(7, 3, "/in/c/names")
    tool = start_command("7 /in --every 100ms --only a")
    wait(100ms)
    open_in(7, 4, "/in/c/log", flags: "0100001")
    open_in(7, 10, "/in/c/script", flags: "02100000")
    copy_each(["/in/a/1", "/in/c", "/in/c/sub", "/in/c/names"])
    expect not tool.stdout().contains("Warning")

    copy_each(["/in/c/sub/1"])
    expect tool.stdout().contains("the copy opened c/sub/1, which is left out")
  })
}

test "a left-out file that the copy wrote and dated gives no warning, unless it's read"
    with scenarios {
  with_old_files("old/x", () => {
    io.make_folders("/src/new")
    tool = watch_for_rest("", "--only old --every 100ms")
    file_details.copy_with_times("/src/old/x", "/src/new/x")

    // It has no details, as when it's closed in the middle of a sample.
    file_details.make_symlink("/src/new/x", "/proc/7/fd/4")
    wait(500ms)
    expect not tool.stderr().contains("Warning")

    copy_each(["/src/new/x"])
    expect tool.stderr().contains("the copy opened new/x, which is left out")
  })
}

test "a left-out folder gives no warning if it can't be listed or examined" with scenarios {
  with_copy(() => {
    file_details.chmod("/in/b", 0)
    main_host().edit_disk(disk => disk.denied = ["/in/c"])
    result = run_command("7 /in --for 10ms --exclude b --exclude c/")
    expect result.stderr == "" and not result.stdout.contains("Warning")
    expect result.stdout.contains("\nLeft out   2 folders, 0 files\n")
  })
}

test "a path of --only that can't be examined is warned of, and no other is" with scenarios {
  with_copy(() => {
    for path in ["a", "b"] { file_details.chmod("/in/{path}", 0) }
    result = run_command("7 /in --for 10ms --only a/1")
    expect result.exit_code == 0
    expect result.stdout.contains("the survey lacks 1 unreadable file or folder")
  })
}

test "a bad pattern or an unreadable file of them is refused" with scenarios {
  with_copy(() => {
    expect run_command("7 /in --exclude=")
      == refusal("the pattern \"\" is empty or has only slashes")
    write_file("/skip", "a\n*.[oa]\n")
    expect run_command("7 /in {each("--exclude *.[oa]", "--exclude-from /skip")}")
      == refusal("the pattern *.[oa] has [, \\ or **, which aren't supported")
    expect run_command("7 /in --exclude **/cache")
      == refusal("the pattern **/cache has [, \\ or **, which aren't supported")
    expect run_command("7 /in --exclude-from /x") == refusal("\"/x\": no such file or folder")
  })
}

test "a path that --only can't take is refused" with scenarios {
  with_copy(() => {
    file_details.make_symlink("a", "/in/link")
    start = "7 /in --for 10ms {each("", "--follows-links ")}--only"
    expect run_command("{start} ./nothing/") == refusal("--only ./nothing/ isn't in the source")
    expect run_command("{start} a/1/x") == refusal("--only a/1/x isn't in the source")
    expect run_command("{start} link/1") == refusal("--only link/1 passes through a link")
    expect run_command("{start} .") == refusal("--only . is the source itself")
    expect run_command("{start} /a") == refusal("--only /a has to be relative to the source")
    expect run_command("{start} a/../b") == refusal("--only a/../b has .. in it")
    expect run_command("{start} a --only a/1")
      == refusal("--only a/1 is equal to or inside another")
    expect run_command("{start} link/").stdout.starts_with("cp (7) in /in: 1 file, ")
  })
}
