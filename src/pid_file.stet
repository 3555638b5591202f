// The file that holds the command's pid while it runs.

import system
import ./failure { Failure, about }
import ./kernel { Descriptors, Pid, PidFiles, Streams }
import ./layout { Fd }
import ./truncation { Input, Output }

// `existing` is the file that had the name, if one did. A new one isn't made until there's a pid to
// put in it, so that a refused run leaves none.
pub type Place { label: Text, pub readonly path: List<u8>, pub readonly existing: Fd? }

// Nothing is changed yet.
pub fn find(name: Str) -> Place {
  label = "--pid-file {name}"
  path = system.raw_name_bytes(name)

  // Even opening a pipe or a device can disturb it.
  file_type = about(label, () => PidFiles.type_at(path))
    else return Place { label, path, existing: none }

  if file_type != :regular { fail not_regular(label) }
  Place { existing: about(label, () => PidFiles.open_to_write(path, is_new: false)), label, path }
}

fn not_regular(label: Str) -> Failure { Failure { message: "{label}: it isn't a regular file" } }

// Refuses a file that's one of `used`, since it would be replaced and then removed.
pub fn Place.check(self, used: [Input]) {
  fd = @existing else return
  facts = about(@label, () => Descriptors.describe(fd))
  if facts.file_type != :regular { fail not_regular(@label) }
  _ = truncation.approve(used, [Output { label: @label, file: facts.file, fd }])
}

pub fn Place.write(self, pid: Pid) {
  line = "{pid}\n"
  is_written = about(@label, () => {
    // An earlier run that has just ended may have removed the existing file.
    (@existing is some(fd) and @fill(fd, line))
      or @fill(PidFiles.open_to_write(@path, is_new: true), line)
  })

  if not is_written {
    fail Failure { message: "{@label}: it was replaced while being written" }
  }
}

// Closes `fd`, and returns whether its file still had the name once it held `line`.
fn Place.fill(self, fd: Fd, line: Str) -> Bool {
  PidFiles.put_line(fd, line)
  has_name = PidFiles.has_name(fd, @path)
  Streams.close(fd)
  has_name
}
