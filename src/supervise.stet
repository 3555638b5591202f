// Looks after the command while it runs.

import ./family
import ./holders { Findings, Policy, Search }
import ./job { Job }
import ./kernel { Caught, Ending, Events, JobControl, Pid, Pins, Porters, Signal }
import ./pipes { Pipes }
import ./prompts
import ./signalling { Ledger, sigcont }
import ./stopping { Outcome }

const search_interval = 25ms

// How long the command and its descendants get, and what happens to them then.
pub data Terms { time_limit: Duration?, grace: Duration, holders: Policy, kill_after: Duration }

pub fn Terms.may_stop(self) -> Bool { @time_limit is not none or @holders == :stop }

pub data Aftermath { ending: Ending?, timed_out: Bool, outcome: Outcome, pid_file_error: Text? }

// Call this as soon as the command has started.
pub fn see_through(take job: Job, terms: Terms, search: Search, edit pipes: Pipes) -> Aftermath {
  claim pipes.follow(old pipes)
  claim before Events.wait(_, timeout) { timeout is not none or until_end never returned _ }

  // Nobody is stopped but the command and its descendants. With no time limit it's only holders,
  // and only if that was asked for.
  claim before Ledger.signal(_, suspect, _) {
    if terms.time_limit is none {
      terms.holders == :stop and suspect.is_a_holder()
    } else {
      suspect.identity == :command(old job.pid) or suspect.is_a_descendant()
    }
  }

  claim never uses Pins.signal except [Ledger.signal]
  claim never uses Events.send_signal except [Ledger.signal, pass_on_signals]
  claim never uses JobControl.signal_group except [pass_on_signals]

  // The findings are the last search's, unless no child was left to search.
  claim if succeeds { stopping.has_searched_since_signalling() }
  claim if succeeds {
    result.outcome.findings.are_the_latest() or Events.reap returned :no_children
  }

  // Stopping can't wait for a jam, and is likely to end it.
  Porters.set_hurry(terms.holders == :stop)
  until_end(edit job, terms.time_limit, edit pipes)
  timed_out = job.ending is none
  outcome = if timed_out {
    Porters.set_hurry(true)
    stopping.stop_everyone(edit job, search, terms.kill_after, edit pipes)
  } else {
    findings = linger(terms.grace, search, edit pipes)
    match terms.holders {
      :name | :fail => Outcome { findings }
      :stop => stopping.stop_holders(findings, edit job, search, terms.kill_after, edit pipes)
    }
  }

  Porters.set_hurry(false)
  Aftermath { ending: job.ending, timed_out, outcome, pid_file_error: job.pid_file_error }
}

// Returns once the command has ended, or has been seen running after its time limit.
fn until_end(edit job: Job, time_limit: Duration?, edit pipes: Pipes) {
  claim job.pid == old job.pid
  claim if succeeds and time_limit is none { job.ending is not none }
  claim pipes.follow(old pipes)

  deadline = time_limit.map(limit => Clock.monotonic() + limit)
  loop {
    invariant pipes.follow(old pipes)

    pass_on_signals(job.pid)
    timeout = deadline.map(end => end - Clock.monotonic())
    has_caught_up = job.reap()
    if job.ending is not none or (timeout is some(left) and left <= 0s) { return }
    if prompts.suspend_with_command(job.pid, time_limit) { continue }
    prompts.resume_after_fg()
    if has_caught_up { pipes.pump(prompts.limit_wait(timeout)) }
  }
}

// Gives whatever the command left behind until `grace` is over to let go, and returns who hasn't.
// A signal ends the grace at once.
fn linger(grace: Duration, search: Search, edit pipes: Pipes) -> Findings {
  claim if succeeds { result.are_the_latest() or Events.reap returned :no_children }

  claim if succeeds {
    every suspect in result.suspects { suspect.is_a_holder() }
  }

  claim before Events.wait(_, timeout) { timeout is not none }
  claim pipes.follow(old pipes)

  deadline = Clock.monotonic() + grace
  loop {
    has_children = family.reap_orphans(deadline)
    is_over = Clock.monotonic() >= deadline or not Events.take_signals().is_empty()
    if is_over or not pipes.is_capturing() {
      findings = if has_children { search.run() } else { Findings {} }
      if is_over or findings.is_clear() or Clock.monotonic() >= deadline { return findings }
    }

    prompts.resume_after_fg()
    pipes.pump_until(min(deadline, Clock.monotonic() + search_interval))
  }
}

fn pass_on_signals(command: Pid) {
  // What was typed isn't sent again within the launcher's group, or to any group but the command's
  // own.
  claim before Events.send_signal(pid, signal) {
    pid == command
      and (JobControl.group_of(command) returned :other
        or (last Events.take_signals returned taken
          and taken.has(Caught { signal, is_from_keyboard: false })))
  }

  claim before JobControl.signal_group(leader, _) {
    leader == command and JobControl.group_of(command) returned :own
  }

  for caught in Events.take_signals() {
    {
      if caught.is_from_keyboard {
        pass_on_typed(command, caught.signal)
      } else {
        Events.send_signal(command, caught.signal)
      }
    } catch errno {
      Porters.tell("exactfd: can't pass on signal {caught.signal}: {errno.message()}\n")
    }
  }
}

// The terminal has only signalled the launcher's process group. Without the launcher, it would have
// been the command's.
fn pass_on_typed(command: Pid, signal: Signal) {
  group = JobControl.group_of(command)
  if group == :launchers { return }

  // No shell would learn that the command is suspended, so none would continue it.
  var signals: List<Signal> = [signal]
  if JobControl.is_suspended(command) { signals.push(sigcont) }
  for each in signals {
    if group == :own {
      JobControl.signal_group(command, each)
    } else {
      Events.send_signal(command, each)
    }
  }
}
