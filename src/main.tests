// Runs the real main on a simulated machine. These tests are of watching and reporting, and the
// main_*.tests beside them have a subject each. src/scenes.tests has their fixtures.
import file_details
import io
import server/scenarios { main_host, run_command, start_command, wait, write_file }
import ./fake_proc { open_in, start_process }
import ./scenes { copy_each, refusal, with_copy }

// Only this file can name main, so the scenes of the others start here too.
pub fn with_main(files: [(Str, [u8])], scene: fn()) {
  scenarios.run(main, autostart: false, files: files, scene)
}

test "a copy is followed until it ends, and the file that it died in isn't passed" with scenarios {
  with_copy(() => {
    tool = start_command("7 /in")
    wait(100ms)
    open_in(7, 3, "/in/a/1")
    wait(500ms)
    open_in(7, 3, "/in/b/1")
    wait(500ms)
    expect tool.stdout().contains("\nNow        b/1 (1 B)\nTime left  up to ")

    open_in(7, 3, "/in/d/1")
    wait(100ms)
    io.remove("/proc/7/fd/3")
    wait(100ms)
    io.remove_tree("/proc/7")
    expect tool.wait_for_exit(1s) == 0
    expect tool.stdout().count("cp (7) in /in: 4 files, 4 B\n") == 2
    expect tool.stdout().contains("\n3 passed, 1 current, 0 pending, 0 unknown\n\nEnded ")
    expect tool.stdout().ends_with("  ✓ finished a/ b/ c/\n  ▶ current  d/  0 of 1 file passed\n")
  })
}

test "a mounted disk that cp hasn't reached isn't finished, and keeps its order" with scenarios {
  with_copy(() => {
    // The disk's top has a low inode, but cp goes by that of the folder that it covers.
    for path in ["disk/2", "disk/1", "z/2", "z/1"] { write_file("/all/{path}", "1") }
    main_host().edit_disk(disk => disk.mount("/all/disk"))
    tool = start_command("7 /all --every 100ms")
    wait(100ms)
    copy_each(["/all/z/2", "/all/z/1"])
    expect tool.stdout().ends_with("  ▶ current  z/  1 of 2 files passed\n  ? unknown  disk/\n")

    copy_each(["/all/disk/2", "/all/disk/1"])
    expect not tool.stdout().contains("none fits")
    expect tool.stdout().contains("\n3 passed, 1 current, 0 pending, 0 unknown\n")
  })
}

test "the first report comes soon, and the last at the time limit" with scenarios {
  with_copy(() => {
    result = run_command("7 /in --every 2s --for 4s")
    expect result.exit_code == 0 and result.stdout.count("cp (7)") == 3
    expect not result.stdout.contains("\u{1b}")
  })
}

test "on a terminal, a report replaces the last and fits the screen" with scenarios {
  with_copy(() => {
    tool = start_command("7 /in --for 1.5s", has_terminal: true)
    tool.resize(20, 5)
    expect tool.wait_for_exit(2s) == 0
    frame = "cp (7) in /in: 4 f…\n{"▒".repeat(18)}…\n0 passed, 0 curren…\n\n"
    expect tool.terminal_output().replace("\r\n", "\n") == "{frame}\r\u{1b}[4A\u{1b}[J{frame}"
  })
}

test "an unreadable subfolder is reported, and the rest is watched" with scenarios {
  with_copy(() => {
    file_details.chmod("/in/b", 0)
    result = run_command("7 /in --for 1s")
    expect result.stderr == "copywatch: left out of the survey: \"/in/b\": access is denied\n"
    expect result.stdout.contains("3 files, 3 B")
    expect result.stdout.contains("the survey lacks 1 unreadable file or folder")
  })
}

test "a subfolder that can't even be examined is reported too" with scenarios {
  with_copy(() => {
    main_host().edit_disk(disk => disk.denied = ["/in/b"])
    result = run_command("7 /in --for 1s")
    expect result.exit_code == 0
    expect result.stderr == "copywatch: left out of the survey: \"/in/b\": access is denied\n"
    expect result.stdout.contains("3 files, 3 B")
    expect result.stdout.contains("the survey lacks 1 unreadable file or folder")
  })
}

test "a child that won't show its files is warned of" with scenarios {
  with_copy(() => {
    start_process(8)
    io.save("/proc/7/task/7/children", "8 ")
    expect not run_command("7 /in --for 1s").stdout.contains("Warning")

    main_host().edit_disk(disk => disk.denied = ["/proc/8/fd"])
    expect run_command("7 /in --for 1s").stdout.contains("a process won't show its open files")
  })
}

test "what can't be watched is refused" with scenarios {
  with_copy(() => {
    expect run_command("8 /in") == refusal("no process with the id 8 is running")
    expect run_command("7 /x") == refusal("\"/x\": no such file or folder")
    expect run_command("7 /in/a/1").exit_code == 2
    expect run_command("0 /in").exit_code == 2
    expect run_command("7 /in --every 0s").exit_code == 2

    main_host().edit_disk(disk => disk.denied = ["/proc/7/fd"])
    expect run_command("7 /in")
      == refusal("process 7 won't show its open files: run this as its user, or as root")
  })
}

test "a reader that goes away ends the tool" with scenarios {
  with_copy(() => {
    tool = start_command("7 /in")
    tool.close_output()
    expect tool.wait_for_exit(2s) == 1
  })
}
