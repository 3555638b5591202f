// Reads what /proc says about processes. It never follows a link to another process's file, since
// that could wait forever on a file system that has hung.

import io
import ./kernel { Pid }
import ./layout { Fd }

// What a descriptor leads to. Both ends of a pipe have the same one.
pub data Node { mount: u64, inode: u64 }

// A descriptor, as /proc/PID/fdinfo describes it.
pub data Entry { node: Node, can_read: Bool, can_write: Bool, closes_on_exec: Bool }

const access_mask = 0o3
const close_on_exec_flag = 0o2000000
const exiting_flag = 4  // PF_EXITING

pub fn own_entry(fd: Fd) -> Entry { read_entry("/proc/self/fdinfo/{fd}") }

pub fn entry(pid: Pid, fd: Fd) -> Entry { read_entry("/proc/{pid}/fdinfo/{fd}") }

pub fn holds_own_lock(fd: Fd) -> Bool {
  io.read("/proc/self/fdinfo/{fd}")
    .split('\n')
    .any(line => line.starts_with("lock:") and line.contains("FLOCK"))
}

// Unlike `Descriptors.position`, this doesn't wait for a read or a write that's under way.
pub fn own_position(fd: Fd) -> Int {
  path: Path = "/proc/self/fdinfo/{fd}"
  field(io.read(path).utf8_lossy(), "pos:")?.to_int() else fail io.error(path, :invalid)
}

pub fn own_descriptors() -> List<Fd> { list_descriptors("/proc/self/fdinfo") }

pub fn descriptors(pid: Pid) -> List<Fd> { list_descriptors("/proc/{pid}/fdinfo") }

fn list_descriptors(folder: Path) -> List<Fd> {
  io.list_names(folder).filter_map(name => Fd.of(try name.to_int())).sorted()
}

fn read_entry(path: Path) -> Entry {
  parse_entry(io.read(path).utf8_lossy()) else fail io.error(path, :invalid)
}

fn parse_entry(text: Str) -> Entry? {
  flags = try (try field(text, "flags:")).parse_digits(8)
  mount = try (try field(text, "mnt_id:")).to_u64()
  inode = try (try field(text, "ino:")).to_u64()
  Entry {
    node: Node { mount, inode },
    can_read: (flags & access_mask) is 0 | 2,
    can_write: (flags & access_mask) is 1 | 2,
    closes_on_exec: (flags & close_on_exec_flag) != 0,
  }
}

fn field(text: Str, name: Str) -> Text? {
  for line in text.split('\n') {
    if line.strip_prefix(name) is some(value) { return value.trim() }
  }

  none
}

// A process, as /proc/PID/stat describes it. Its ID may be reused, but not with its `start_time`.
pub data Status {
  pid: Pid,
  name: Text,
  parent: Int,
  start_time: u64,
  is_zombie: Bool,
  is_exiting: Bool = false,
}

// Leaves out those that end meanwhile, and those that the system hides from this user.
pub fn processes() -> List<Status> { list_pids("/proc").filter_map(pid => status(pid)) }

pub fn status(pid: Pid) -> Status? {
  path: Path = "/proc/{pid}/stat"
  bytes = io.read(path) catch e {
    if e.reason is :denied or is_gone(pid, e) { return none }
    fail e
  }

  parse_status(pid, bytes.utf8_lossy()) else fail io.error(path, :invalid)
}

// How often a process has left a processor. It's none if it may be running now, or has other
// threads. So a process that has the same count twice hasn't run in between.
pub fn switches_at_rest(pid: Pid) -> u64? {
  parse_switches(io.read("/proc/{pid}/status").utf8_lossy())
}

fn parse_switches(text: Str) -> u64? {
  if (try field(text, "State:")).starts_with("R") or field(text, "Threads:") != "1" { return none }
  voluntary = try (try field(text, "voluntary_ctxt_switches:")).to_u64()
  forced = try (try field(text, "nonvoluntary_ctxt_switches:")).to_u64()
  voluntary + forced
}

// Whether a failure to read about a process only means that it, or its descriptor, has gone.
pub fn is_gone(pid: Pid, error: io.Error) -> Bool {
  error.reason is :missing or not (io.exists("/proc/{pid}/stat") catch _ { true })
}

pub fn is_alive(process: Status) -> Bool {
  (live_thread(process) catch _ { none }) is not none
}

// Part-way through exiting, a process shows no descriptors, but may not have closed them yet.
pub fn is_closing_down(process: Status) -> Bool {
  if not process.is_zombie { return process.is_exiting }
  {
    thread = live_thread(process) else return false
    status(thread)?.is_exiting else true
  } catch e {
    not is_gone(process.pid, e)
  }
}

// A thread that has the process's descriptors. The first one loses them if it ends before the rest.
pub fn live_thread(process: Status) -> Pid? {
  if not process.is_zombie { return process.pid }
  copy list_pids("/proc/{process.pid}/task").first_where(thread => thread != process.pid)
}

fn list_pids(folder: Path) -> List<Pid> {
  io.list_names(folder).filter_map(name => Pid.of(try name.to_int())).sorted()
}

// A process chooses its own name, which may have spaces and parentheses.
fn parse_status(pid: Pid, text: Str) -> Status? {
  (front, back) = text.cut_last(')')
  fields = (try back).words().list()
  Status {
    pid,
    name: try front.cut('(').1,
    parent: try (try fields.get(1)).to_int(),
    start_time: try (try fields.get(19)).to_u64(),
    is_zombie: (try fields.first()) is "Z" | "X",
    is_exiting: ((try (try fields.get(6)).to_u64()) & exiting_flag) != 0,
  }
}
