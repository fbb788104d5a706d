// Runs main on copies that follow symbolic links.
import file_details
import server/scenarios { run_command, start_command, wait, write_file }
import ./scenes { copy_each, with_copy }

test "no branch is finished while the copy is in a link to a later one" with scenarios {
  with_copy(() => {
    for month in [10, 11, 12] {
      for name in [2, 3, 1] { write_file("/all/2026-{month}/{name}", "1") }
    }

    file_details.make_symlink("2026-12", "/all/0-latest")
    tool = start_command("7 /all --every 100ms --follows-links")
    wait(100ms)

    // The copy is in 0-latest, but /proc shows where that leads.
    copy_each(["/all/2026-12/1", "/all/2026-12/2", "/all/2026-12/3"])
    expect not tool.stdout().contains("finished")

    copy_each(["/all/2026-10/1", "/all/2026-10/2", "/all/2026-10/3", "/all/2026-11/1"])
    expect tool.stdout().ends_with(
      "  ✓ finished 0-latest/ 2026-10/\n  ▶ current  2026-11/  0 of 3 files passed\n"
        + "  · pending  2026-12/\n"
    )
  })
}

test "a link's target is never sighted, and a loop or a broken link has no bytes" with scenarios {
  with_copy(() => {
    for path in ["/all/a/x", "/all/a/y"] { write_file(path, "x".repeat(1000)) }
    file_details.make_symlink("..", "/all/a/up")
    file_details.make_symlink("nothing", "/all/gone")
    file_details.make_symlink("a/x", "/all/one")
    expect run_command("7 /all --for 10ms").stdout.starts_with("cp (7) in /all: 5 files, 2.0 kB\n")

    tool = start_command("7 /all --every 100ms --follows-links")
    wait(100ms)
    copy_each(["/all/a/x"])
    expect tool.stdout().starts_with("cp (7) in /all: 5 files, 3.0 kB\n")
    expect not tool.stdout().contains("1 current") and not tool.stdout().contains("1 sighting")

    copy_each(["/all/a/y"])
    expect tool.stdout().contains(" 1 current, ") and tool.stdout().contains("\nNow        a/y (")
    expect tool.stdout().contains(" after 1 sighting\n")
      and not tool.stdout().contains("2 sightings")
  })
}

test "a link from one given path to a folder above it doesn't finish that path early"
    with scenarios {
  with_copy(() => {
    file_details.make_symlink("..", "/in/a/2")
    write_file("/in/a/3", "1")
    tool = start_command("7 /in --every 100ms --follows-links --only a --only b")
    wait(100ms)

    // `cp -L in/a in/b` isn't inside in/, so it's in a/2/b, and hasn't reached a/3.
    copy_each(["/in/a/1", "/in/b/1"])
    expect not tool.stdout().contains("finished")

    copy_each(["/in/c/1"])
    expect not tool.stdout().contains("Warning")

    // No other path can be reached early, so the link is a loop as usual.
    expect run_command("7 /in --for 10ms --follows-links --only a").stdout
      .starts_with("cp (7) in /in: 3 files, 2 B\n")
  })
}
