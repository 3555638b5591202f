// The one way to open the path of a declaration or of the report. It's first checked for the names
// of the launcher's own descriptors.

import system
import ./descriptor_name
import ./failure { about }
import ./kernel { Descriptors, no_such_file }
import ./layout { Access, Fd }

// `named` is the descriptor that it names, if it names one.
pub type CheckedPath { label: Text, pub readonly bytes: List<u8>, named: Fd? }

// Refuses a path that leads to or through a descriptor that the launcher wasn't given. Each
// failure, here or in opening it, begins with `label`.
pub fn CheckedPath.new(label: Str, name: Str) -> CheckedPath {
  bytes = system.raw_name_bytes(name)
  CheckedPath { named: descriptor_name.find(label, bytes), label, bytes }
}

// Never truncates.
pub fn CheckedPath.open(self, wanted: Access, creates: Bool) -> Fd {
  about(@label, () => Descriptors.open(@bytes, @choose_access(wanted), creates))
}

// Opens it to read, unless it's missing.
pub fn CheckedPath.open_existing(self) -> Fd? {
  about(@label, () => {
    Descriptors.open(@bytes, :read, creates: false) catch errno {
      if errno == no_such_file { return none }
      fail errno
    }
  })
}

// What the caller appends to is only appended to.
fn CheckedPath.choose_access(self, wanted: Access) -> Access {
  if wanted == :write and @named is some(fd) and Descriptors.describe(fd).is_appending {
    return :append
  }

  wanted
}
