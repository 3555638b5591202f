// Reads what /proc says about processes. It never follows a link to another process's file, since
// that could wait forever on a file system that has hung.

import io
import ./kernel { Pid }
import ./layout { Fd }

// What a descriptor leads to. Both ends of a pipe have the same one.
pub data Node { mount: u64, inode: u64 }

// A descriptor, as /proc/PID/fdinfo describes it.
pub data Entry { node: Node, can_read: Bool, can_write: Bool, closes_on_exec: Bool }

const access_mask = 0o3
const close_on_exec_flag = 0o2000000

pub fn own_entry(fd: Fd) -> Entry { read_entry("/proc/self/fdinfo/{fd}") }

pub fn entry(pid: Pid, fd: Fd) -> Entry { read_entry("/proc/{pid}/fdinfo/{fd}") }

pub fn descriptors(pid: Pid) -> List<Fd> {
  io.list_names("/proc/{pid}/fdinfo").filter_map(name => Fd.of(try name.to_int())).sorted()
}

fn read_entry(path: Path) -> Entry {
  parse_entry(io.read(path).utf8_lossy()) else fail io.error(path, :invalid)
}

fn parse_entry(text: Str) -> Entry? {
  flags = try (try field(text, "flags:")).parse_digits(8)
  mount = try (try field(text, "mnt_id:")).to_u64()
  inode = try (try field(text, "ino:")).to_u64()
  Entry {
    node: Node { mount, inode },
    can_read: (flags & access_mask) is 0 | 2,
    can_write: (flags & access_mask) is 1 | 2,
    closes_on_exec: (flags & close_on_exec_flag) != 0,
  }
}

fn field(text: Str, name: Str) -> Text? {
  for line in text.split('\n') {
    if line.strip_prefix(name) is some(value) { return value.trim() }
  }

  none
}
