// Looks after the command while it runs.

import io
import ./kernel { Ending, Events, Pid }

pub fn until_end(command: Pid) -> Ending {
  loop {
    pass_on_signals(command)
    match Events.reap() {
      :ended(pid, ending) => if pid == command { return ending }
      :all_running => _ = Events.wait([], none)
      :no_children => panic("the command is a child until it's reaped")
    }
  }
}

// The command is in the launcher's process group, so it has already had what was typed.
fn pass_on_signals(command: Pid) {
  for caught in Events.take_signals() {
    if caught.is_from_keyboard { continue }
    Events.send_signal(command, caught.signal) catch errno {
      io.print_error("exactfd: can't pass on signal {caught.signal}: {errno.message()}")
    }
  }
}
