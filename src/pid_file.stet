// The file that holds the command's pid while it runs.

import system
import ./failure { Failure, about }
import ./kernel { Descriptors, Pid, PidFiles, Streams }
import ./layout { Fd }
import ./truncation { Input, Output }

// `existing` is the file that had the name, if one did. A new one isn't made until there's a pid to
// put in it, so that a refused run leaves none.
pub type Place { label: Text, pub readonly path: List<u8>, pub readonly existing: Fd? }

// Nothing is changed yet.
pub fn find(name: Str) -> Place {
  label = "--pid-file {name}"
  path = system.raw_name_bytes(name)

  // Even opening a pipe or a device can disturb it.
  file_type = about(label, () => PidFiles.type_at(path))
    else return Place { label, path, existing: none }

  if file_type != :regular { fail not_regular(label) }
  Place { existing: about(label, () => PidFiles.open_to_write(path, is_new: false)), label, path }
}

fn not_regular(label: Str) -> Failure { Failure { message: "{label}: it isn't a regular file" } }

// Refuses a file that's one of `used`, since it would be replaced and then removed.
pub fn Place.check(self, used: [Input]) {
  fd = @existing else return
  facts = about(@label, () => Descriptors.describe(fd))
  if facts.file_type != :regular { fail not_regular(@label) }
  _ = truncation.approve(used, [Output { label: @label, file: facts.file, fd }])
}

// A file that has been given `line`.
pub type PidFile { label: Text, pub readonly path: List<u8>, pub readonly line: Text }

pub fn Place.write(self, pid: Pid) -> PidFile {
  file = PidFile { label: @label, path: @path, line: "{pid}\n" }

  // An earlier run that has just ended may have removed the existing file.
  if @existing is some(fd) and (file.fill(fd) catch e { fail file.withdraw(e) }) { return file }

  fd = about(@label, () => PidFiles.open_to_write(@path, is_new: true))
  has_name = file.fill(fd) catch e {
    _ = PidFile { ..file, line: "" }.remove()  // It's still empty if the write itself failed.
    fail file.withdraw(e)
  }

  if not has_name {
    fail Failure { message: "{@label}: it was replaced while being written" }
  }

  file
}

// Closes `fd`, and returns whether its file still had the name once it held the line.
fn PidFile.fill(self, fd: Fd) -> Bool {
  about(@label, () => {
    PidFiles.put_line(fd, @line)
    has_name = PidFiles.has_name(fd, @path)
    Streams.close(fd)
    has_name
  })
}

// Leaves a file that doesn't hold just the line. Returns the reason if it can't be removed.
pub fn PidFile.remove(self) -> Text? {
  {
    contents = PidFiles.read_regular(@path, @line.size + 1)
    if contents is some(bytes) and bytes == @line.bytes { PidFiles.unlink(@path) }
  } catch errno {
    return errno.message()
  }

  none
}

// Removes the file of a command that won't start after all, because of `failure`.
pub fn PidFile.withdraw(self, failure: Failure) -> Failure { with_error(failure, @remove()) }

// A command that didn't start has no report, so `failure` has to say why its file is still there.
pub fn with_error(failure: Failure, error: Text?) -> Failure {
  reason = error else return failure
  Failure { ..failure, message: "{failure.message}\n{complaint(reason)}" }
}

pub fn complaint(reason: Str) -> Text { "exactfd: the --pid-file couldn't be removed: {reason}" }
