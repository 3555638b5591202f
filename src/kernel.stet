// The system calls that std doesn't offer, since it never names a descriptor by its number.
// kernel.c makes them, and leaves the decisions to its callers.

import unix
import ./layout { Access, Fd }

pub data Errno { number: Int }

pub fn Errno.message(self) -> Text { "{unix.SystemError { number: @number }}" }

// A file, whichever name or link leads to it.
pub data FileId { device: u64, inode: u64 }

// A stream is a pipe or a socket.
pub type FileType = regular | folder | stream | other

// An open descriptor. Only a regular file has a position.
pub data Facts { file: FileId, file_type: FileType, access: Access, size: Int, position: Int? }

pub port Kernel {
  // Never truncates. Like all that the launcher opens, the descriptor is closed by an exec.
  open(path: [u8], access: Access, creates: Bool) -> Fd fails Errno
    require not path.has(0)

  // Whether the launcher was started with `fd`, as opposed to having opened it.
  is_inherited(fd: Fd) -> Bool
  describe(fd: Fd) -> Facts fails Errno
  truncate(fd: Fd) fails Errno
}
