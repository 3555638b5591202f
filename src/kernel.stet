// The system calls that std doesn't offer, since it never names a descriptor by its number.
// kernel.c makes them, and leaves the decisions to its callers.

import unix
import ./layout { Access, Fd }
import ./plan { Plan }

pub data Errno { number: Int }

pub const no_such_file = Errno { number: 2 }
pub const no_such_process = Errno { number: 3 }
pub const jammed = Errno { number: 35 }  // EDEADLK, which none of these calls gives by itself.

pub fn Errno.message(self) -> Text {
  if self == jammed {
    return "a descendant has jammed the pipe, as a blocked splice does"
  }

  "{unix.SystemError { number: @number }}"
}

// A file, whichever name or link leads to it.
pub data FileId { device: u64, inode: u64 }

// A stream is a pipe or a socket.
pub type FileType = regular | folder | stream | other

// An open descriptor.
pub data Facts {
  file: FileId,
  file_type: FileType,
  can_read: Bool,
  can_write: Bool,
  is_appending: Bool = false,
  size: Int,
}

pub type Pid = Int where 0 < it <= 0x7fff_ffff
pub type Signal = Int where 1 <= it <= 127
pub type Ending = exited(u8) | killed(Signal)

// A fork of the launcher that's to become the command. Dropping it kills it, unless it was
// released.
pub foreign type Child

pub port Descriptors {
  // Never truncates. Like all that the launcher opens, the descriptor is closed by an exec.
  open(path: [u8], access: Access, creates: Bool) -> Fd fails Errno
    require not path.has(0)

  // Whether the launcher was started with `fd`, as opposed to having opened it.
  is_inherited(fd: Fd) -> Bool
  describe(fd: Fd) -> Facts fails Errno

  // This waits for as long as anyone is blocked in a read or a write of the same opening.
  position(fd: Fd) -> Int?

  identify(path: [u8]) -> FileId fails Errno
    require not path.has(0)

  // It's none unless `path` is seen to be a symbolic link. It fails if `path` is too long to ask.
  read_link(path: [u8]) -> List<u8>? fails Errno
    require not path.has(0)

  // Whether it's a folder in /proc that lists the launcher's own descriptors.
  is_own_table(folder: [u8]) -> Bool fails Errno
    require not folder.has(0)

  // Whether it's a regular file that this user may exec.
  may_run(path: [u8]) -> Bool fails Errno
    require not path.has(0)

  // A file's first `size` bytes, or all of a shorter one. It's none if this user may not read it.
  read_head(path: [u8], size: Size) -> List<u8>? fails Errno
    require not path.has(0)

  make_appending(fd: Fd) fails Errno
  truncate(fd: Fd) fails Errno

  // Fails as `truncate` would for a sealed file. The kernel can't be asked about other refusals.
  check_seals(fd: Fd) fails Errno

  // Takes an flock, or returns false if someone else has it.
  try_lock(fd: Fd, is_exclusive: Bool) -> Bool fails Errno
}

// None of these follows a symbolic link that has the name itself, or waits for a pipe or a lease.
pub port PidFiles {
  // It's none if nothing has that name.
  type_at(path: [u8]) -> FileType? fails Errno
    require not path.has(0)

  // Never truncates. With `is_new`, it fails if something has that name.
  open_to_write(path: [u8], is_new: Bool) -> Fd fails Errno
    require not path.has(0)

  // Makes `line` all that a regular file holds. The file is left as it was if there's no room for
  // the line, or if it may not be shortened.
  put_line(fd: Fd, line: [u8]) fails Errno

  // Whether `path` still leads to this descriptor's file.
  has_name(fd: Fd, path: [u8]) -> Bool fails Errno
    require not path.has(0)

  // A file's first `size` bytes, or all of a shorter one. It's none if no regular file has that
  // name.
  read_regular(path: [u8], size: Size) -> List<u8>? fails Errno
    require not path.has(0)

  // It succeeds if nothing has that name. It gives up after about two seconds, unless no porter can
  // be started, and the name may then still be removed.
  unlink(path: [u8]) fails Errno
    require not path.has(0)
}

pub type Chunk = bytes(List<u8>) | not_yet | end

pub port Streams {
  // Returns the end to read, and then the end to write.
  make_pipe() -> (Fd, Fd) fails Errno
  make_nonblocking(fd: Fd) fails Errno
  read(fd: Fd) -> Chunk fails Errno

  // Returns how many bytes were written, which is 0 if there's no room yet.
  write(fd: Fd, bytes: [u8]) -> Size fails Errno
    guarded claim if succeeds { result <= bytes.size }

  // How many bytes are waiting in a pipe, or have been read by a porter and not handed in.
  count_unread(fd: Fd) -> Size fails Errno
  file_size(fd: Fd) -> Int fails Errno
  close(fd: Fd) fails Errno
}

// An end of one of the command's pipes, a pipe that's a feed's source, a capture's pipe or the
// report's destination as a sink, or any other regular file.
pub type Role = end | source | sink | file
pub data Charge { fd: Fd, role: Role }

// Linux holds a pipe's lock while a splice() waits on a socket. Anyone else who reads, writes,
// counts or closes that pipe then blocks, even in non-blocking mode, and can't be killed. So the
// launcher's calls on the pipes that it relays are made by a *porter*, a process that it can leave
// behind. The same goes for a regular file on which a descendant may be blocked.
pub port Porters {
  // From now on, `Streams` uses a porter for `charges`. If a call is still blocked after a tenth of
  // a second, other calls get a new porter, and:
  // - A close is left to finish by itself.
  // - A read or a write says "not yet". It has to be repeated, with the same bytes first, and
  //   `Events.wait` says when.
  // - But a count, a size, or a read or a write of an end once `command` has ended, gets two
  //   seconds and then fails with `jammed`.
  // - And a read or a write of a file, once `command` has ended, gets two seconds before it says
  //   "not yet".
  entrust(charges: [Charge], command: Pid?) fails Errno
    require not charges.is_empty()

  // While the launcher is in a hurry, a read or a write says "not yet" even if the command has
  // ended.
  set_hurry(is_in_a_hurry: Bool)

  // Gives up on a read or a write that said "not yet", so that it needn't be repeated.
  abandon(fd: Fd)

  // Has a porter write `message` to standard error, and waits a tenth of a second at most. The
  // message is lost if an earlier one is still waiting, or if the launcher exits first.
  tell(message: [u8])

  porters() -> List<Pid>

  // Closes the ends and the sources that are still open.
  dismiss()
}

pub port Children {
  // Forks a child, which follows `plan`, makes sure that an exec won't close `kept`, and pauses.
  Child.prepare(program: [u8], arguments: [List<u8>], plan: Plan, kept: [Fd]) -> Child fails Errno
  Child.pid(self) -> Pid

  // Lets the child exec its program.
  Child.release(edit self)

  // Why the exec failed, if it did. This is only known once the child has ended.
  Child.exec_error(self) -> Errno?
}

// Whether two descriptors are one opening. Some kernels and sandboxes won't say.
pub type Sharing = shared | separate | unknown

pub port Comparison {
  compare(ours: Fd, pid: Pid, theirs: Fd) -> Sharing
}

// A pin is a pidfd. It leads to the process that had the ID when it was made, and never to a later
// one.
pub port Pins {
  pin(pid: Pid) -> Fd fails Errno
  signal(pin: Fd, signal: Signal) fails Errno
  unpin(pin: Fd)
}

// When a background process uses the terminal, Linux suspends its whole process group by SIGTTIN or
// SIGTTOU. That's called a *prompt* here, and the command starts in the launcher's group.
// prompts.stet says what the launcher does about one.
pub port JobControl {
  // From now on, a prompt doesn't suspend the launcher, and only ends `Events.wait`. Reading the
  // terminal from the background makes one, and says "not yet".
  catch_prompts()
  has_prompt() -> Bool

  // From now on, a prompt does nothing, and the launcher may write to the terminal despite tostop.
  ignore_prompts()

  // Undoes both of those.
  restore_prompts()

  // Suspends the launcher as the prompt would have, and forgets the prompt.
  suspend()

  // Continues the launcher's process group as `fg` would, and forgets the prompt.
  resume_group()

  is_in_foreground() -> Bool
  is_suspended(child: Pid) -> Bool
  group_of(child: Pid) -> Group
  signal_group(leader: Pid, signal: Signal) fails Errno
}

// A child's process group: the launcher's, one that the child made, or any other.
pub type Group = launchers | own | other

pub data Caught { signal: Signal, is_from_keyboard: Bool }
pub data Watch { fd: Fd, is_for_writing: Bool }
pub type Reaped = ended(Pid, Ending) | all_running | no_children

pub port Events {
  // Until `restore_signals`, those that would end the launcher are kept for `take_signals`. Any
  // that it was started ignoring stay ignored, but none stays blocked.
  catch_signals() fails Errno
  restore_signals()
  take_signals() -> List<Caught>
  send_signal(pid: Pid, signal: Signal) fails Errno

  // From now on, a descendant whose parent ends becomes the launcher's child.
  adopt_orphans() fails Errno

  // Collects one child that has ended, without waiting.
  reap() -> Reaped fails Errno

  // The same, but if that child is `spared` it's left as a zombie, so its ID can't be reused yet.
  reap_sparing(spared: Pid) -> Reaped fails Errno

  // Returns which of `watches` are ready, once any is or the time is up. It also returns if a
  // signal has come or a child has ended since the last call.
  wait(watches: [Watch], timeout: Duration?) -> List<Bool> fails Errno
}
