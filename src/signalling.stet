// Sends the signals that stop processes, and keeps track of what each has had.

import io
import ./family
import ./kernel { Errno, Events, Pid, Pins, Signal, no_such_process }
import ./layout { Fd }
import ./proc { Status }

const sigkill: Signal = 9
const sigterm: Signal = 15
pub const sigcont: Signal = 18

// The command is a child that hasn't been reaped, so its ID can't have been reused. Any other
// process is known by its start time too.
pub type Identity = command(Pid) | descendant(Pid, start_time: u64)

pub fn Identity.pid(self) -> Pid {
  match self {
    :command(pid) | :descendant(pid, _) => pid
  }
}

// The command is older than any of its descendants.
pub fn Identity.birth_order(self) -> u64 {
  match self {
    :command(_) => 0
    :descendant(_, start_time) => start_time
  }
}

// A process that's to be stopped. `held` has the declared numbers that it's stopped for holding.
pub data Suspect { identity: Identity, name: Text, held: List<Fd> = [] }

pub fn Suspect.new(process: Status, held: [Fd]) -> Suspect {
  Suspect { identity: :descendant(process.pid, process.start_time), name: process.name, held }
}

pub spec fn Suspect.is_a_descendant(self) -> Bool {
  @identity is :descendant(pid, start_time) and family.was_listed(pid, start_time)
}

pub spec fn Suspect.is_a_holder(self) -> Bool { @is_a_descendant() and @held.size > 0 }

pub data Stopped { pid: Pid, name: Text, signal: Signal, held: List<Fd> }
pub data Survivor { pid: Pid, name: Text, refusal: Text? }

pub type Ledger { sent: Map<Identity, Stopped>, refusals: Map<Identity, Text> }

pub fn Ledger.new() -> Ledger { Ledger { sent: Map(), refusals: Map() } }

pub fn Ledger.has_signalled(self, suspect: Suspect) -> Bool { @sent.has(suspect.identity) }

pub fn Ledger.stopped(self) -> List<Stopped> { @sent.values().sorted_by(process => process.pid) }

pub fn Ledger.as_survivor(self, suspect: Suspect) -> Survivor {
  refusal = copy @refusals.get(suspect.identity)
  Survivor { pid: suspect.identity.pid(), name: suspect.name, refusal }
}

// Sends SIGTERM and SIGCONT, unless it has had them, and then SIGKILL if `kills`.
pub fn Ledger.signal(edit self, suspect: Suspect, kills: Bool) {
  // Only the command is signalled by its ID. Any other was pinned, and then seen to be the same.
  claim before Events.send_signal(pid, _) { suspect.identity == :command(pid) }
  claim before Pins.signal(pin, _) {
    suspect.identity is :descendant(pid, start_time)
      and last Pins.pin(pid) returned pin
      and Pins.unpin never called
      and after Pins.pin(_) returned _ {
        any proc.status(asked) returned some(now) { asked == pid and now.start_time == start_time }
      }
  }

  {
    match suspect.identity {
      :command(_) => @send_all(suspect, none, kills)
      :descendant(pid, start_time) => @pin_and_send(suspect, pid, start_time, kills)
    }
  } catch e {
    match e {
      Errno(errno) => if errno != no_such_process { @refusals[suspect.identity] = errno.message() }
      io.Error(error) => @refusals[suspect.identity] = "{error}"
    }
  }
}

// If the ID still has its start time after it's pinned, then it's the suspect that was pinned.
fn Ledger.pin_and_send(edit self, suspect: Suspect, pid: Pid, start_time: u64, kills: Bool) {
  pin = Pins.pin(pid)
  {
    if proc.status(pid)?.start_time == start_time { @send_all(suspect, pin, kills) }
  } catch e {
    Pins.unpin(pin)
    fail e
  }

  Pins.unpin(pin)
}

fn Ledger.send_all(edit self, suspect: Suspect, pin: Fd?, kills: Bool) {
  pid = suspect.identity.pid()
  if not @has_signalled(suspect) {
    send(pid, pin, sigterm)
    @record(suspect, sigterm)
    send(pid, pin, sigcont)
  }

  if kills {
    send(pid, pin, sigkill)
    @record(suspect, sigkill)
  }
}

fn send(pid: Pid, pin: Fd?, signal: Signal) {
  if pin is some(fd) { Pins.signal(fd, signal) } else { Events.send_signal(pid, signal) }
}

fn Ledger.record(edit self, suspect: Suspect, signal: Signal) {
  var held = Set.of(suspect.held)
  if @sent.get(suspect.identity) is some(earlier) { held.extend(earlier.held) }
  @sent[suspect.identity] = Stopped {
    pid: suspect.identity.pid(),
    name: suspect.name,
    signal,
    held: held.keys().sorted(),
  }
}
