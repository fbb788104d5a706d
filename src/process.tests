import file_details
import system { FakeDisk }
import ./fake_proc { open_in, start_process, start_thread }

fn disk_with_files() -> FakeDisk {
  var disk = FakeDisk.new()
  for path in ["/in/a", "/in/b/c", "/input/a", "/out/a"] { disk.files[path] = [] }
  disk
}

with Fs, Disk, FileInfo, FileControl = disk_with_files()

fn sampled(take watched: Watched, folder: Str) -> Text {
  sample = watched.sample(folder) else return "ended"
  sample.files.map(file => "{file.path.utf8_lossy()}@{file.offset}").join(" ")
}

test "only files that are open for reading below the source are sampled" {
  start_process(7)
  open_in(7, 3, "/in/b/c", offset: 4096)
  open_in(7, 4, "/input/a")
  open_in(7, 5, "/in/a", flags: "0100001")
  open_in(7, 6, "/pipe:[12]")
  open_in(7, 7, "/in/b")
  expect sampled(attach(7), "/in") == "b/c@4096"
  expect sampled(attach(7), "/") == "in/b/c@4096 input/a@0"
}

test "a file that's closed in the middle of a sample was still seen" {
  start_process(7)
  open_in(7, 3, "/in/a", offset: 9)
  io.remove("/proc/7/fdinfo/3")
  expect sampled(attach(7), "/in") == "a@0"
}

test "a log that's closed in the middle of a sample isn't taken for a file that was read" {
  start_process(7)
  watched = attach(7)
  Fs.time += 1_000_000_000_000
  io.save("/in/a", "copied b/c\n")
  open_in(7, 3, "/in/a", offset: 9)
  expect sampled(watched, "/in") == "a@9"  // A file that changes can still be copied.

  io.remove("/proc/7/fdinfo/3")
  expect sampled(watched, "/in") == ""
}

// What a descriptor stands for at one of its two reads.
type Use = closed | writing | reading_another

fn info_for(use: Use, other_inode: Int) -> Fs.read {
  match use {
    :closed => :failed(:missing)
    :writing => :ok(concat(["pos:\t0\nflags:\t01\nino:\t1\n"]))
    :reading_another => :ok(concat(["pos:\t0\nflags:\t00\nino:\t{other_inode}\n"]))
  }
}

test "a file that's only written is never sampled, whatever its date and whenever it's closed" (
  before: Use,
  after: Use,
  date: u32?,
) {
  start_process(7)
  var watched = attach(7)
  Fs.time += 1_000_000_000
  io.save("/in/copy", "data")
  if date.map(seconds => FileTime.from_seconds(seconds)) is some(time) {
    file_details.set_times("/in/copy", time, time)
  }

  open_in(7, 3, "/in/copy")
  Fs.read.answer_next(info_for(before, 2))
  if before != :writing { Fs.read.answer_next(info_for(after, 3)) }
  expect watched.open_file(7, "3", "/in/") is none
}

// The offset that's sampled if a descriptor's flags and inode change between its two reads.
fn offset_across(flags: Str, inode: Int, next_flags: Str, next_inode: Int) -> Int? {
  start_process(7)
  var watched = attach(7)
  open_in(7, 3, "/in/a")
  io.save("/proc/7/fdinfo/3", "pos:\t9\nflags:\t{next_flags}\nino:\t{next_inode}\n")
  Fs.read.answer_next(:ok(concat(["pos:\t5\nflags:\t{flags}\nino:\t{inode}\n"])))
  watched.open_file(7, "3", "/in/")?.offset
}

test offset_across {
  "00", 1, "00", 1 => 9
  "00", 1, "00", 2 => 0
  "01", 1, "00", 2 => none
  "00", 1, "01", 2 => none
}

// What's sampled of a program that has /in/a open on this descriptor.
fn held_by(program: Str, descriptor: Int, flags: Str) -> Text {
  start_process(7)
  io.save("/proc/7/cmdline", "{program}\u{0}a\u{0}")
  open_in(7, descriptor, "/in/a", flags: flags)
  sampled(attach(7), "/in")
}

test held_by {
  "bash", 255, "02100000"    => ""
  "/bin/sh", 10, "02100000"  => ""

  // The script itself opened these.
  "bash", 3, "02100000"      => "a@0"
  "bash", 10, "0100000"      => "a@0"

  "tar", 10, "02100000"      => "a@0"
  "/bin/ssh", 10, "02100000" => "a@0"
}

test "a script is still left out while a child that has stopped being a shell holds it" {
  for pid in [7, 8] {
    start_process(pid)
    open_in(pid, 10, "/in/a", flags: "02100000")
  }

  io.save("/proc/7/cmdline", "sh\u{0}a\u{0}")
  io.save("/proc/7/task/7/children", "8 ")
  expect attach(7).sample("/in") == Sample {}
}

test "descendants are sampled, and one that has gone is no failure" {
  for pid in [7, 8, 10] { start_process(pid) }
  io.save("/proc/7/task/7/children", "8 9 ")
  io.save("/proc/8/task/8/children", "10 ")
  open_in(10, 3, "/in/a")
  expect attach(7).sample("/in") == Sample { files: [OpenFile { path: copy "a".bytes, offset: 0 }] }
}

test "a process has ended if it's gone, exiting or replaced" {
  start_process(7)
  open_in(7, 3, "/in/a")
  watched = attach(7)
  match each(0..3) {
    0 => io.remove_tree("/proc/7")
    1 => start_process(7, flags: 0x400004)
    else => start_process(7, start_ticks: 501)
  }

  expect sampled(watched, "/in") == "ended"
}

test "a process whose main thread has ended is still running" {
  start_process(7)
  start_thread(7, 8)
  watched = attach(7)
  start_process(7, flags: exiting)
  open_in(8, 3, "/in/a")
  expect sampled(watched, "/in") == "a@0"
}

// Only a running thread shows the process's files. Process 7 is a child of 6.
test "a process is seen for as long as any of its threads is running" (is_running: [Bool; 3]) {
  start_process(6)
  io.save("/proc/6/task/6/children", "7 ")
  start_process(7)
  watched = attach(7)
  for at, runs in is_running {
    flags = if runs { 0 } else { exiting }
    if at == 0 { start_process(7, flags: flags) } else { start_thread(7, 7 + at, flags) }
    if runs { open_in(7 + at, 3, "/in/a") }
  }

  if is_running.has(true) {
    for each_way in [watched, attach(7), attach(6)] { expect sampled(each_way, "/in") == "a@0" }
  } else {
    expect sampled(watched, "/in") == "ended" and attach(6).sample("/in") == Sample {}
    expect attach(7) fails :no_such_process(7)
  }
}

test "a missing or hidden process is refused, and a hidden child is reported" {
  for pid in [7, 8] { start_process(pid) }
  io.save("/proc/7/task/7/children", "8 ")
  Fs.denied = ["/proc/8/fd"]
  expect attach(9) fails :no_such_process(9)
  expect attach(8) fails :hidden(8)
  expect attach(7).sample("/in") == Sample { is_partial: true }
}

test "the children of a hidden process are still sampled" {
  for pid in [7, 8, 9] { start_process(pid) }
  io.save("/proc/7/task/7/children", "8 ")
  io.save("/proc/8/task/8/children", "9 ")
  open_in(9, 3, "/in/a")
  Fs.denied = ["/proc/8/fd"]
  expect sampled(attach(7), "/in") == "a@0"
}

expect parse_stat("7 (a) (b c) R 1 1 1 0 -1 64 0 0 0 0 0 0 0 0 20 0 1 0 500 0\n")
  == ProcessStat { name: "a) (b c", flags: 64, start_ticks: 500 }

expect parse_stat("7 (cp) R 1") is none
