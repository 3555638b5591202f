// The command, once it has started.

import ./kernel { Ending, Events, Pid }

// Orphans may end as fast as they're reaped.
const reaping_limit = 100ms

// Until it has an ending, it hasn't been reaped, so `pid` is still its own.
pub type Job { pub readonly pid: Pid, pub readonly name: Text, pub readonly ending: Ending? = none }

pub fn Job.new(pid: Pid, name: Str) -> Job { Job { pid, name } }

// Collects the launcher's children that have ended, and keeps the command's ending. Returns false
// if it ran out of time.
pub fn Job.reap(edit self) -> Bool {
  deadline = Clock.monotonic() + reaping_limit
  while Events.reap() is :ended(pid, ending) {
    if pid == @pid and @ending is none { @ending = ending }
    if Clock.monotonic() >= deadline { return false }
  }

  true
}
