// The command, once it has started.

import ./kernel { Ending, Events, Pid, Reaped }
import ./pid_file { PidFile }

// Orphans may end as fast as they're reaped.
const reaping_limit = 100ms

// Until it has an ending, it hasn't been reaped, so `pid` is still its own. It only has its
// `pid_file` until then too.
pub type Job {
  pub readonly pid: Pid,
  pub readonly name: Text,
  pub readonly ending: Ending? = none,
  pub readonly pid_file: PidFile?,
  pub readonly pid_file_error: Text? = none,
}
  claim @ending is none or @pid_file is none

pub fn Job.new(pid: Pid, name: Str, pid_file: PidFile? = none) -> Job {
  Job { pid, name, pid_file }
}

// Collects the launcher's children that have ended, and keeps the command's ending. Returns false
// if it ran out of time.
pub fn Job.reap(edit self) -> Bool {
  // The file is removed when the command is found to have ended, and before it's collected.
  claim before PidFile.remove(file) {
    (old @pid_file) == file
      and last Events.reap_sparing(old @pid) returned :ended(pid, _)
      and pid == old @pid
  }

  claim before Events.reap { (old @pid_file) is none or PidFile.remove returned _ }
  claim if (old @pid_file) is some(file) and @ending is not none {
    last PidFile.remove(file) returned error and error == @pid_file_error
  }

  deadline = Clock.monotonic() + reaping_limit
  loop {
    invariant @pid == old @pid
      and if @ending is none {
        @pid_file == old @pid_file
      } else {
        @pid_file is none
          and if (old @pid_file) is some(file) {
            last PidFile.remove(file) returned error and error == @pid_file_error
          }
      }

    :ended(pid, ending) = @reap_one() else return true
    if pid == @pid and @ending is none {
      @ending = ending
      if @pid_file.take() is some(file) { @pid_file_error = file.remove() }
    }

    if Clock.monotonic() >= deadline { return false }
  }
}

// The command's ID mustn't be free for another process while the file still gives it.
fn Job.reap_one(self) -> Reaped {
  if @pid_file is none { Events.reap() } else { Events.reap_sparing(@pid) }
}
