// Plays the part of /proc on a fake disk.
import file_details
import io

pub fn start_process(pid: Int, start_ticks: Int = 500, flags: Int = 0) {
  io.make_folders("/proc/{pid}/fd")
  io.make_folders("/proc/{pid}/fdinfo")
  io.make_folders("/proc/{pid}/task/{pid}")
  io.save(
    "/proc/{pid}/stat",
    "{pid} (cp) R 1 1 1 0 -1 {flags} 0 0 0 0 0 0 0 0 20 0 1 0 {start_ticks} 0\n",
  )

  // Nothing that a test makes before it attaches is then newer than the process.
  set_age(-1)
}

// How many seconds a process with the usual `start_ticks` will have run for, when the tool
// attaches.
pub fn set_age(seconds: Int) { io.save("/proc/uptime", "{5 + seconds}.00 1.00\n") }

// A thread has a folder of its own in /proc, though a listing doesn't show it.
pub fn start_thread(pid: Int, thread: Int, flags: Int = 0) {
  start_process(thread, start_ticks: 600, flags: flags)
  io.make_folders("/proc/{pid}/task/{thread}")
}

// The link comes last, since a sample takes one with no details for a file that has been closed.
pub fn open_in(pid: Int, descriptor: Int, target: Path, offset: Int = 0, flags: Str = "0100000") {
  io.remove("/proc/{pid}/fd/{descriptor}")
  io.save("/proc/{pid}/fdinfo/{descriptor}", "pos:\t{offset}\nflags:\t{flags}\nmnt_id:\t32\n")
  file_details.make_symlink(target, "/proc/{pid}/fd/{descriptor}")
}
