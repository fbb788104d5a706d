// Samples, through /proc, which files a process and its descendants have open. The process is never
// stopped or traced, so it may open, close and exit between any two of these reads.
import file_details
import io
import system { FileTime }
import unix { Metadata }
import ./cutoff { Cutoff }

pub const sample_interval = 10ms

pub type Pid = Int where it >= 1

pub data Watched {
  pid: Pid,
  name: Text,
  start_ticks: Int,  // tells it from a later process that's given the same id
  cutoff: Cutoff,
  attached_at: FileTime,
  // The files that a shell has been seen running, which a child also holds for a moment after it's
  // forked.
  scripts: Set<List<u8>> = Set(),
}

// `path` is below the source folder, and `offset` is how far the file has been read.
pub data OpenFile { path: List<u8>, offset: Int, is_new: Bool = false }

// `is_partial` means that one of the processes wouldn't show its files to this user.
pub data Sample { files: List<OpenFile> = [], is_partial: Bool = false }

pub type AttachError = no_such_process(Pid) | hidden(Pid)

pub AttachError is Shown {
  fn text(self) -> LogLine {
    match self {
      :no_such_process(pid) => "no process with the id {pid} is running"
      :hidden(pid) => "process {pid} won't show its open files: run this as its user, or as root"
    }
  }
}

pub fn attach(pid: Pid) -> Watched {
  stat = identify(pid) else fail AttachError.no_such_process(pid)
  var watched = Watched {
    pid,
    name: stat.name,
    start_ticks: stat.start_ticks,
    cutoff: cutoff_of(stat.start_ticks),
    attached_at: FileTime.of(Clock.now()),
  }

  _ = watched.open_files(pid, "/") catch e {
    if identify(pid) is none { fail AttachError.no_such_process(pid) }
    if e.reason is :denied { fail AttachError.hidden(pid) }
    fail e
  }

  watched
}

const tick = 10ms

// The ticks count from the machine's start. They, the uptime and a file's time may each be rounded
// down by a tick, so this allows for that by being up to three ticks early.
fn cutoff_of(start_ticks: Int) -> Cutoff {
  now = Clock.now()
  seconds = io.read("/proc/uptime").cut(' ').0  // It has two decimals, so the last is a tick.
  uptime = seconds.replace(".", "").to_int() else fail io.error("/proc/uptime", :invalid)
  Cutoff { time: FileTime.of(now - tick * (uptime - start_ticks + 2)) }
}

// Returns the files below `folder`, which is a real path, or none if the process has ended. A
// folder that's open isn't among them.
pub fn Watched.sample(edit self, folder: [u8]) -> Sample? {
  prefix = concat([folder.strip_suffix("/") else folder, "/"])
  var sample = Sample {}, waiting: List<Pid> = [@pid]
  while waiting.pop() is some(pid) {
    {
      // A process that hides its files may have children that don't.
      waiting.append(children_of(pid))
      sample.files.append(@open_files(pid, prefix))
    } catch _ {
      // A process that's exiting refuses too, but has nothing left to show.
      has_ended = (identify(pid) is none) catch _ { false }
      if not has_ended { sample.is_partial = true }
    }
  }

  // This comes last, so that no file of a later process with the same id can get in.
  if identify(@pid)?.start_ticks == @start_ticks { sample } else { none }
}

fn Watched.open_files(edit self, pid: Pid, prefix: [u8]) -> List<OpenFile> {
  thread = running_thread(pid) else return []
  io.list_names("/proc/{thread}/fd")
    .filter_map(descriptor => @open_file(thread, descriptor, prefix))
    .filter_map(open => @examined(open, prefix))
}

// Returns none for a folder, and for a file that has just gone and so can't be judged.
fn Watched.examined(self, open: OpenFile, prefix: [u8]) -> OpenFile? {
  real_path = concat([prefix, open.path])
  file = try metadata_at(real_path)
  if file.kind == :folder { return none }

  // Most files are unchanged, and then there's no need to look at the folder.
  if not @cutoff.is_reached_by(file.changed) { return open }
  folder = try metadata_at(concat([real_path.cut_last('/').0, "/"]))
  OpenFile { ..open, is_new: @cutoff.is_new(file.changed, folder.changed) }
}

fn metadata_at(real_path: [u8]) -> Metadata? {
  path = system.any_path(system.decode_file_name(real_path))
  file_details.metadata(path, follow: true) catch _ { none }
}

// The descriptor may be closed, or stand for another file, by the time of each read. So its details
// are read both before and after its target.
fn Watched.open_file(edit self, pid: Pid, descriptor: Str, prefix: [u8]) -> OpenFile? {
  before = details_of(pid, descriptor)
  if is_for_writing(before) { return none }
  target = try target_of(pid, descriptor)
  path = try target.strip_prefix(prefix)
  if @scripts.has(target) { return none }
  after = details_of(pid, descriptor)
  if is_for_writing(after) { return none }

  // Old kernels show no inode, so the target is compared too.
  if before is some(first)
      and after is some(second)
      and first.inode == second.inode
      and target_of(pid, descriptor) == target {
    if not is_script(pid, descriptor, second) { return OpenFile { path, offset: second.offset } }
    @scripts.add(target)
    return none
  }

  // A tiny file is often closed before its details can be read, but it was open all the same. So is
  // one that was being written, which only its time of change tells apart: a copy puts its date
  // back.
  if (try metadata_at(target)).changed >= @attached_at {
    none
  } else {
    OpenFile { path, offset: 0 }
  }
}

data Details { flags: Int, offset: Int, inode: Int? }

// Returns none for a descriptor that has been closed.
fn details_of(pid: Pid, descriptor: Str) -> Details? {
  info = try read_if_there("/proc/{pid}/fdinfo/{descriptor}")
  flags = info_field(info, "flags:", 8) else fail io.error("/proc/{pid}/fdinfo", :invalid)
  offset = info_field(info, "pos:", 10) else fail io.error("/proc/{pid}/fdinfo", :invalid)
  Details { flags, offset, inode: info_field(info, "ino:", 10) }
}

fn is_for_writing(details: Details?) -> Bool {
  details is some(known) and (known.flags & access_mode) != read_only
}

const shells: List<Text> = ["sh", "ash", "bash", "dash", "ksh", "mksh", "zsh"]

// A shell leaves the descriptors 0 to 9 to its script. It keeps the script itself on a higher one,
// which its commands don't inherit.
fn is_script(pid: Pid, descriptor: Str, details: Details) -> Bool {
  if descriptor.size < 2 or (details.flags & close_on_exec) == 0 { return false }
  command = read_if_there("/proc/{pid}/cmdline") else return false
  program = command.cut(0).0
  shells.any(shell => program == shell.bytes or program.ends_with("/{shell}"))
}

const close_on_exec = 0x80000  // O_CLOEXEC
const access_mode = 3          // O_ACCMODE
const read_only = 0            // O_RDONLY
const exiting = 4              // PF_EXITING

// Returns none for a descriptor that has been closed, and for one with no path, such as a pipe.
fn target_of(pid: Pid, descriptor: Str) -> List<u8>? {
  link: Path = "/proc/{pid}/fd/{descriptor}"
  target = io.real_path(link.any_links()) catch e {
    if e.reason is :denied { fail e }
    return none
  }

  system.raw_name_bytes(target)
}

fn info_field(info: [u8], name: Str, radix: Int) -> Int? {
  line = try info.split('\n').first_where(each => each.starts_with(name))
  line[name.size..].trim().parse_digits(radix)
}

// Each thread has its own list.
fn children_of(pid: Pid) -> List<Pid> {
  var children = List<Pid>()
  for thread in threads_of(pid) {
    listed = read_if_there("/proc/{pid}/task/{thread}/children") else continue
    children.append(listed.words().filter_map(word => Pid.of(try word.to_int())))
  }

  children
}

fn threads_of(pid: Pid) -> List<Pid> {
  names = io.list_names("/proc/{pid}/task") catch io.Error { reason: :missing | :other, .. } {
    return []
  }

  names.filter_map(name => Pid.of(try name.to_int()))
}

// The main thread may end before the others, and then only they show the process's files.
fn running_thread(pid: Pid) -> Pid? {
  if is_running(pid) { return pid }
  for thread in threads_of(pid) {
    if is_running(thread) { return thread }
  }

  none
}

fn is_running(thread: Pid) -> Bool {
  stat_of(thread) is some(stat) and (stat.flags & exiting) == 0
}

// Returns none unless the process is running.
fn identify(pid: Pid) -> ProcessStat? {
  if running_thread(pid) is none { none } else { stat_of(pid) }
}

fn stat_of(pid: Pid) -> ProcessStat? {
  line = try read_if_there("/proc/{pid}/stat")
  parse_stat(line) else fail io.error("/proc/{pid}/stat", :invalid)
}

data ProcessStat { name: Text, flags: Int, start_ticks: Int }

// The name is in parentheses, and may itself have spaces and parentheses.
fn parse_stat(line: [u8]) -> ProcessStat? {
  (name, after_name) = (try line.cut('(').1).cut_last(')')
  fields = (try after_name).words().list()
  ProcessStat {
    name: name.utf8_lossy(),
    flags: try (try fields.get(6)).to_int(),
    start_ticks: try (try fields.get(19)).to_int(),
  }
}

// A process that ends in the middle of a read gives ESRCH, which arrives as `other`.
fn read_if_there(path: Path) -> List<u8>? {
  io.read(path) catch io.Error { reason: :missing | :other, .. } { return none }
}
