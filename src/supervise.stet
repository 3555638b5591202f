// Looks after the command while it runs.

import ./family
import ./holders { Findings, Policy, Search }
import ./kernel { Ending, Events, Pid, Porters }
import ./pipes { Pipes }

const search_interval = 25ms

// How long the command and its descendants get, and what happens to them then.
pub data Terms { grace: Duration, holders: Policy }

pub fn until_end(command: Pid, edit pipes: Pipes) -> Ending {
  claim pipes.follow(old pipes)

  loop {
    pass_on_signals(command)
    match Events.reap() {
      :ended(pid, ending) => if pid == command { return ending }
      :all_running => pipes.pump(none)
      :no_children => panic("the command is a child until it's reaped")
    }
  }
}

// Gives whatever the command left behind until `grace` is over to let go, and returns who hasn't.
// A signal ends the grace at once.
pub fn linger(grace: Duration, search: Search, edit pipes: Pipes) -> Findings {
  claim before Events.wait(_, timeout) { timeout is not none }
  claim pipes.follow(old pipes)

  deadline = Clock.monotonic() + grace
  loop {
    has_children = family.reap_orphans(deadline)
    is_over = Clock.monotonic() >= deadline or not Events.take_signals().is_empty()
    if is_over or not pipes.is_capturing() {
      findings = if has_children { search.run() } else { Findings {} }
      if is_over or findings.is_clear() or Clock.monotonic() >= deadline { return findings }
    }

    pump_until(min(deadline, Clock.monotonic() + search_interval), edit pipes)
  }
}

// Returns early if the last capture ends.
fn pump_until(until: MonotonicTime, edit pipes: Pipes) {
  claim pipes.follow(old pipes)

  was_capturing = pipes.is_capturing()
  while pipes.is_capturing() == was_capturing {
    left = until - Clock.monotonic()
    if left <= 0s { return }
    pipes.pump(left)
  }
}

// The command is in the launcher's process group, so it has already had what was typed.
fn pass_on_signals(command: Pid) {
  for caught in Events.take_signals() {
    if caught.is_from_keyboard { continue }
    Events.send_signal(command, caught.signal) catch errno {
      Porters.tell("exactfd: can't pass on signal {caught.signal}: {errno.message()}\n")
    }
  }
}
