// Looks after the command while it runs.

import io
import ./kernel { Ending, Events, Pid }
import ./pipes { Pipes }

pub fn until_end(command: Pid, edit pipes: Pipes) -> Ending {
  loop {
    pass_on_signals(command)
    match Events.reap() {
      :ended(pid, ending) => if pid == command { return ending }
      :all_running => pipes.pump(none)
      :no_children => panic("the command is a child until it's reaped")
    }
  }
}

// Gives whatever the command left behind until `grace` is over to close its pipes. A signal ends
// that at once.
pub fn linger(grace: Duration, edit pipes: Pipes) {
  deadline = Clock.monotonic() + grace
  while pipes.is_capturing() and Events.take_signals().is_empty() {
    left = deadline - Clock.monotonic()
    if left <= 0s { return }
    pipes.pump(left)
  }
}

// The command is in the launcher's process group, so it has already had what was typed.
fn pass_on_signals(command: Pid) {
  for caught in Events.take_signals() {
    if caught.is_from_keyboard { continue }
    Events.send_signal(command, caught.signal) catch errno {
      io.print_error("exactfd: can't pass on signal {caught.signal}: {errno.message()}")
    }
  }
}
