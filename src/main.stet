// copywatch PID SOURCE
import cli
import io
import system
import tasks
import ./display { Display }
import ./process { Pid, Watched, sample_interval }
import ./progress { Progress }
import ./report
import ./rest
import ./selection { Selection }
import ./source
import ./wording { name_text }

// Shows how far a running copy of a folder tree has got, and how long it has left.
data Options {
  pid: Pid,  // the process that's copying, or one that started it
  source: cli.File,  // the folder that it copies from
  every: Interval = 1s,  // the time between reports
  limit: Interval?,  // stop watching after this long
  follows_links: Bool,  // the copy follows symbolic links, as tar -h and cp -L do
  exclude: List<Text>,  // leave out each file or folder that matches
  exclude_from: List<cli.File>,  // a file with such a pattern on each line
  only: List<Text>,  // leave out all but this file or folder, which is relative to the source
  rest: Bool,  // report to standard error, and then list what's left to copy, for tar --null -T
}

type Interval = Duration where it > 0s, "has to be more than 0s"

Options is cli.Cli {
  pid as "PID",
  source as "SOURCE",
  every as "--every TIME",
  limit as "--for TIME",
  exclude as "--exclude PATTERN",
  exclude_from as "--exclude-from FILE",
  only as "--only PATH"
}

const longest_wait_for_first_report = 1s

// Reports until the process ends, or the time limit is reached. With `--rest`, the list follows.
fn watch(take watched: Watched, folder: [u8], take progress: Progress, options: Options) {
  // With `--rest`, nothing but one list is printed, and no report or sample comes after it.
  claim before io.write_stdout(printed) {
    not options.rest or (last rest.listing returned list and list == printed)
  }

  claim if options.rest { io.write_stdout.calls.size <= 1 }
  claim before Progress.observe(_, _, _) { rest.listing never called }
  claim before Display.show(_, _) { rest.listing never called }
  claim never uses Stdout except [io.write_stdout]

  // The list goes by the same statuses as a report's counts.
  claim before rest.listing(_, statuses) {
    last Progress.census returned census and census.0 == statuses
  }

  title = "{name_text(watched.name)} ({watched.pid}) in {name_text(folder)}"
  start = Clock.monotonic()
  var display = Display.new(if options.rest { :error } else { :output })
  var next_report = start + min(options.every, longest_wait_for_first_report)
  loop {
    sample = watched.sample(folder)
    now = Clock.monotonic()
    if sample is some(taken) { progress.observe(taken, now) }

    phase: report.Phase = if sample is none { :ended } else { :running }
    is_last = phase == :ended or (options.limit is some(limit) and now - start >= limit)
    if is_last or now >= next_report {
      display.show(report.report_lines(title, progress, phase, now, display.page()))
      next_report = Clock.monotonic() + options.every
    }

    if is_last and options.rest {
      io.write_stdout(rest.listing(progress.tree, progress.census().0))
    }

    if is_last or tasks.sleep(sample_interval) != :woke { return }
  }
}

// Returns none if no option asks for a part of the source.
fn selection_of(options: Options) -> Selection? {
  if options.exclude.is_empty() and options.exclude_from.is_empty() and options.only.is_empty() {
    return none
  }

  var patterns = copy options.exclude
  for file in options.exclude_from {
    for line in system.decode_file_name(io.read(file.path())).lines() {
      if not line.is_empty() and not line.starts_with("#") { patterns.push(line) }
    }
  }

  Selection.new(patterns, options.only)
}

fn main() -> u8 {
  options = cli.read<Options>("copywatch") catch e { return cli.report(e) }
  (watched, folder, tree) = {
    selection = selection_of(options)

    // The process comes first, so that a wrong id doesn't have to wait for the survey.
    attached = process.attach(options.pid)
    real_path = system.raw_name_bytes(io.real_path(options.source.path()))
    surveyed =
      source.survey_folder(options.source.path(), options.follows_links, selection, attached.cutoff)
    (attached, real_path, surveyed)
  } catch e {
    return io.report(2, "copywatch: {e}")
  }

  watch(watched, folder, Progress.new(tree), options) catch e {
    return io.report(1, "copywatch: {e}")
  }

  0
}
