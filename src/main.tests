// These tests run the real main on a simulated machine.
import server/scenarios { CommandResult, run_command }

test "a folder is surveyed" with scenarios {
  scenarios.run(main, autostart: false, files: [("in/a", "12"), ("in/b/c", "345")], () => {
    expect run_command("in") == CommandResult { stdout: "2 files, 5 bytes\n" }
    expect run_command("x")
      == CommandResult { exit_code: 2, stderr: "copywatch: \"x\": no such file or folder\n" }
  })
}
