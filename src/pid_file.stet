// The file that holds the command's pid while it runs.

import system
import ./failure { Failure, about }
import ./kernel { Descriptors, FileId, Pid, PidFiles, Streams }
import ./layout { Fd }
import ./relay

// `existing` is the file that had the name, if one did. A new one isn't made until there's a pid to
// put in it, so that a refused run leaves none.
pub type Place {
  pub readonly label: Text,
  pub readonly path: List<u8>,
  pub readonly existing: HeldFile?,
}

pub data HeldFile { fd: Fd, file: FileId }

// Nothing is changed yet. Call this after every other open, since one can change a file's inode.
pub fn find(name: Str) -> Place {
  claim if succeeds { result.path == system.raw_name_bytes(name) }
  claim if succeeds and result.existing is some(held) {
    last Descriptors.describe(held.fd) returned facts
      and facts.file == held.file
      and facts.file_type == :regular
  }

  label = "--pid-file {name}"
  path = system.raw_name_bytes(name)

  // Even opening a pipe or a device can disturb it.
  file_type = about(label, () => PidFiles.type_at(path))
    else return Place { label, path, existing: none }

  if file_type != :regular { fail not_regular(label) }
  fd = about(label, () => PidFiles.open_to_write(path, is_new: false))
  facts = about(label, () => Descriptors.describe(fd))
  if facts.file_type != :regular { fail not_regular(label) }
  Place { existing: HeldFile { fd, file: facts.file }, label, path }
}

fn not_regular(label: Str) -> Failure { Failure { message: "{label}: it isn't a regular file" } }

// A file that has been given `line`.
pub type PidFile { label: Text, pub readonly path: List<u8>, pub readonly line: Text }

// Whether a file has been given the whole of `pid`, and found to have this name.
pub spec fn holds_pid(path: [u8], pid: Pid) -> Bool {
  PidFiles.unlink never called
    and any PidFiles.put_line(fd, line) returned _ {
      line == "{pid}\n".bytes and PidFiles.has_name(fd, path) returned true
    }
}

pub fn Place.write(self, pid: Pid) -> PidFile {
  claim if succeeds {
    holds_pid(@path, pid) and result.path == @path and result.line == "{pid}\n"
  }

  claim if succeeds { not relay.has_a_call_failed() } else { fails Failure { exit_code: 125, .. } }
  claim before PidFiles.put_line(fd, _) {
    @existing?.fd == fd or PidFiles.open_to_write(@path, true) returned fd
  }

  file = PidFile { label: @label, path: @path, line: "{pid}\n" }

  // An earlier run that has just ended may have removed the existing file.
  if @existing is some(held) and (file.fill(held.fd) catch e { fail file.withdraw(e) }) {
    return file
  }

  fd = about(@label, () => PidFiles.open_to_write(@path, is_new: true))
  has_name = file.fill(fd) catch e {
    _ = PidFile { ..file, line: "" }.remove()  // It's still empty if the write itself failed.
    fail file.withdraw(e)
  }

  if not has_name {
    fail Failure { message: "{@label}: it was replaced while being written" }
  }

  file
}

// Closes `fd`, and returns whether its file still had the name once it held the line.
fn PidFile.fill(self, fd: Fd) -> Bool {
  claim before PidFiles.has_name(_, _) { PidFiles.put_line returned _ }

  about(@label, () => {
    PidFiles.put_line(fd, @line)
    has_name = PidFiles.has_name(fd, @path)
    Streams.close(fd)
    has_name
  })
}

// Leaves a file that doesn't hold just the line. Returns the reason if it can't be removed.
pub fn PidFile.remove(self) -> Text? {
  claim before PidFiles.unlink(path) {
    path == @path
      and any PidFiles.read_regular(name, size) returned found {
        name == path and size > @line.size and found is some(bytes) and bytes == @line.bytes
      }
  }

  claim PidFiles.read_regular(@path) called
  claim after PidFiles.read_regular(_, _) returned found {
    if found is some(bytes) and bytes == @line.bytes { PidFiles.unlink(@path) called }
  }

  claim (result is not none) == (PidFiles.read_regular failed _ or PidFiles.unlink failed _)

  {
    contents = PidFiles.read_regular(@path, @line.size + 1)
    if contents is some(bytes) and bytes == @line.bytes { PidFiles.unlink(@path) }
  } catch errno {
    return errno.message()
  }

  none
}

// Removes the file of a command that won't start after all, because of `failure`.
pub fn PidFile.withdraw(self, failure: Failure) -> Failure { with_error(failure, @remove()) }

// A command that didn't start has no report, so `failure` has to say why its file is still there.
pub fn with_error(failure: Failure, error: Text?) -> Failure {
  reason = error else return failure
  Failure { ..failure, message: "{failure.message}\n{complaint(reason)}" }
}

pub fn complaint(reason: Str) -> Text { "exactfd: the --pid-file couldn't be removed: {reason}" }
