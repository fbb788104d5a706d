// Fixtures for the tests that run main on a simulated machine, and play the copy's part in its
// /proc.
import file_details
import io
import system
import server/scenarios { CommandResult, start_command, wait, write_file }
import ./fake_proc { open_in, set_age, start_process }
import ./main { with_main }

// Process 7 is running, and the source is /in.
pub fn with_copy(scene: fn()) {
  files: List<(Str, [u8])> = [
    ("/in/c/1", "1"),
    ("/in/a/1", "1"),
    ("/in/d/1", "1"),
    ("/in/b/1", "1"),
  ]
  with_main(files, () => {
    start_process(7)
    scene()
  })
}

// Process 7 is running, and the source is /src.
pub fn with_nine_files(scene: fn()) {
  with_copy(() => {
    for path in "a/1 a/2 b/1 b/2 b/3 b/s/1 c/1 c/2 z".words() { write_file("/src/{path}", "1") }
    io.make_folders("/src/e")
    scene()
  })
}

// Process 7 began a second ago, and a second after these files were made in /src.
pub fn with_old_files(paths: Str, scene: fn()) {
  with_copy(() => {
    for path in paths.words() { write_file("/src/{path}", "1") }
    wait(2s)
    set_age(1)
    scene()
  })
}

pub fn in_source(path: Str) -> Path { system.any_path("/src/{path}") }

// As `cp -p` and `mv` do, so the file keeps its date.
pub fn replace_file(path: Str) {
  file_details.copy_with_times(in_source(path), in_source("{path}~"))
  io.rename(in_source("{path}~"), in_source(path))
}

pub fn copy_each(paths: [Path]) {
  for path in paths {
    open_in(7, 3, path)
    wait(500ms)
  }
}

// Starts the tool with `--rest`, and then has the process open each path in turn.
pub fn watch_for_rest(paths: Str, options: Str = "") -> scenarios.HostProcess {
  tool = start_command("7 /src --rest {options}")
  wait(100ms)
  copy_each(paths.words().map(path => system.any_path("/src/{path}")))
  tool
}

pub fn list_after_death(tool: scenarios.HostProcess) -> Text {
  expect tool.stdout() == ""
  io.remove_tree("/proc/7")
  expect tool.wait_for_exit(1s) == 0
  tool.stdout()
}

pub fn list_of(entries: Str) -> Text { entries.words().map(entry => "{entry}\u{0}").join("") }

pub fn last_report(output: Str) -> Text { output.split_text("cp (7)").last() else "" }

pub fn warnings_in(report: Str) -> List<Text> {
  report.lines().filter_map(line => copy line.strip_prefix("Warning    "))
}

pub fn refusal(message: Str) -> CommandResult {
  CommandResult { exit_code: 2, stderr: "copywatch: {message}\n" }
}
