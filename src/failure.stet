// Why the launcher gave up, in words for the operator.

import io
import ./kernel { Errno }

// As with env and timeout, this sets the launcher's own failures apart from the command's.
pub const launcher_failed: u8 = 125

// `may_wait` is false if the launcher has to exit even though its pipes are full or jammed.
pub data Failure { message: Text, exit_code: u8 = launcher_failed, may_wait: Bool = true }

// Each message gets a line, which begins as main begins the first.
pub fn several(messages: [Text]) -> Failure { Failure { message: messages.join("\nexactfd: ") } }

// Runs `work`, and says what `subject` it was about if a system call or a read of /proc fails.
pub fn about<R>(subject: Str, work: fn() -> R fails Errno | io.Error) -> R {
  work() catch e {
    reason = match e {
      Errno(errno) => errno.message()
      io.Error(error) => "{error}"
    }

    fail Failure { message: "{subject}: {reason}" }
  }
}
