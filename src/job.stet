// The command, once it has started.

import ./kernel { Ending, Events, Pid, Reaped }
import ./pid_file { PidFile }

// Orphans may end as fast as they're reaped.
const reaping_limit = 100ms

// Until it has an ending, it hasn't been reaped, so `pid` is still its own. It only has its
// `pid_file` until then too.
pub type Job {
  pub readonly pid: Pid,
  pub readonly name: Text,
  pub readonly ending: Ending? = none,
  pub readonly pid_file: PidFile?,
  pub readonly pid_file_error: Text? = none,
}

pub fn Job.new(pid: Pid, name: Str, pid_file: PidFile? = none) -> Job {
  Job { pid, name, pid_file }
}

// Collects the launcher's children that have ended, and keeps the command's ending. Returns false
// if it ran out of time.
pub fn Job.reap(edit self) -> Bool {
  deadline = Clock.monotonic() + reaping_limit
  while @reap_one() is :ended(pid, ending) {
    if pid == @pid and @ending is none {
      @ending = ending
      if @pid_file.take() is some(file) { @pid_file_error = file.remove() }
    }

    if Clock.monotonic() >= deadline { return false }
  }

  true
}

// The command's ID mustn't be free for another process while the file still gives it.
fn Job.reap_one(self) -> Reaped {
  if @pid_file is none { Events.reap() } else { Events.reap_sparing(@pid) }
}
