// Decides whom to stop, and paces their signals.

import ./family { Family }
import ./holders { Findings, Search }
import ./job { Job }
import ./kernel { Events, Pid }
import ./pipes { Pipes }
import ./proc
import ./signalling { Ledger, Stopped, Survivor, Suspect }

const look_interval = 25ms
const killing_limit = 5s

// One that keeps forking and ending is only caught by looking often.
const killing_interval = 1ms

// `findings` are from a search after the last signal.
pub data Outcome { findings: Findings, stopped: List<Stopped> = [], survivors: List<Survivor> = [] }

pub spec fn has_searched_since_signalling() -> Bool {
  after Ledger.signal(_, _, _) returned _ { Search.run called }
}

type Quarry = everyone | holders

spec fn Quarry.includes(self, suspect: Suspect, command: Pid) -> Bool {
  match self {
    :everyone => suspect.identity == :command(command) or suspect.is_a_descendant()
    :holders => suspect.is_a_holder()
  }
}

// It's only clear if it's sure that none remains. It has `findings` if it was made by a search.
data Sighting { suspects: List<Suspect>, is_clear: Bool, findings: Findings? = none }
  where not is_clear or suspects.is_empty()

spec fn Sighting.is_the_latest(self, first: Sighting) -> Bool {
  if @findings is some(kept) {
    if Search.run called {
      last Search.run returned found and identical(kept, found)
    } else {
      identical(@findings, first.findings)
    }
  }
}

pub fn stop_everyone(
  edit job: Job,
  search: Search,
  kill_after: Duration,
  edit pipes: Pipes,
) -> Outcome {
  claim before Events.wait(_, timeout) { timeout is not none }
  claim if succeeds { result.findings.are_the_latest() }

  first = look(:everyone, edit job, search)
  stop(:everyone, first, edit job, search, kill_after, edit pipes)
}

pub fn stop_holders(
  latest: Findings,
  edit job: Job,
  search: Search,
  kill_after: Duration,
  edit pipes: Pipes,
) -> Outcome {
  claim before Events.wait(_, timeout) { timeout is not none }
  claim if succeeds {
    if Search.run called {
      result.findings.are_the_latest()
    } else {
      result.findings.own_up_to(latest)
    }
  }

  _ = Events.take_signals()  // One from the end of the grace mustn't cut the wait short.
  stop(:holders, sight_holders(latest, search.family), edit job, search, kill_after, edit pipes)
}

fn stop(
  quarry: Quarry,
  first: Sighting,
  edit job: Job,
  search: Search,
  kill_after: Duration,
  edit pipes: Pipes,
) -> Outcome {
  claim before Ledger.signal(_, suspect, _) {
    first.suspects.has(suspect) or quarry.includes(suspect, old job.pid)
  }

  claim before Events.wait(_, timeout) { timeout is not none }
  claim if succeeds { has_searched_since_signalling() }
  claim if succeeds {
    if Search.run called {
      result.findings.are_the_latest()
    } else {
      first.findings is some(found) and result.findings.own_up_to(found)
    }
  }

  claim pipes.follow(old pipes)

  var ledger = Ledger.new(), sighting = first
  terminate(sighting.suspects, edit ledger)

  kill_at = Clock.monotonic() + kill_after
  var is_waiting = kill_after > 0s
  while is_waiting and not sighting.is_clear {
    invariant pipes.follow(old pipes) and job.pid == old job.pid and sighting.is_the_latest(first)
    invariant every suspect in sighting.suspects {
      first.suspects.has(suspect) or quarry.includes(suspect, job.pid)
    }

    invariant if sighting.is_clear and sighting.findings is not none {
      has_searched_since_signalling()
    }

    pipes.pump_until(min(kill_at, Clock.monotonic() + look_interval))
    is_waiting = Clock.monotonic() < kill_at and Events.take_signals().is_empty()
    sighting = look(quarry, edit job, search)
    terminate(sighting.suspects, edit ledger)
  }

  killing_deadline = Clock.monotonic() + killing_limit
  var is_killing = true
  while is_killing and not sighting.is_clear {
    invariant pipes.follow(old pipes) and job.pid == old job.pid and sighting.is_the_latest(first)
    invariant every suspect in sighting.suspects {
      first.suspects.has(suspect) or quarry.includes(suspect, job.pid)
    }

    invariant if (sighting.is_clear or not is_killing) and sighting.findings is not none {
      has_searched_since_signalling()
    }

    signal_all(sighting.suspects, edit ledger, kills: true)
    pipes.pump_until(Clock.monotonic() + killing_interval)
    sighting = look(quarry, edit job, search)
    is_killing = Clock.monotonic() < killing_deadline
  }

  var findings = sighting.findings else search.run()

  // Some may remain, though none could be named.
  if sighting.suspects.is_empty() and not sighting.is_clear { findings.is_complete = false }
  Outcome {
    findings,
    stopped: ledger.stopped(),
    survivors: sighting.suspects.map(suspect => ledger.as_survivor(suspect)),
  }
}

// A newcomer may be cleaning up for one that has had SIGTERM, so it's left until those have gone.
fn terminate(suspects: [Suspect], edit ledger: Ledger) {
  claim before Ledger.signal(_, suspect, _) { suspects.has(suspect) }

  if suspects.any(suspect => ledger.has_signalled(suspect)) { return }
  signal_all(suspects, edit ledger, kills: false)
}

// The oldest is first, so that a shell has its signal before it can see its child end and go on to
// its next line.
fn signal_all(suspects: [Suspect], edit ledger: Ledger, kills: Bool) {
  claim before Ledger.signal(_, suspect, _) { suspects.has(suspect) }

  for suspect in suspects.sorted_by(each => each.identity.birth_order()) {
    ledger.signal(suspect, kills)
  }
}

fn look(quarry: Quarry, edit job: Job, search: Search) -> Sighting {
  claim job.pid == old job.pid
  claim if succeeds {
    every suspect in result.suspects { quarry.includes(suspect, job.pid) }
  }

  _ = job.reap()
  match quarry {
    :everyone => sight_everyone(job, search.family)
    :holders => sight_holders(search.run(), search.family)
  }
}

// The command is a suspect even if /proc doesn't show it.
fn sight_everyone(job: Job, family: Family) -> Sighting {
  is_running = job.ending is none
  var suspects = List<Suspect>()
  if is_running {
    suspects.push(Suspect { identity: :command(job.pid), name: job.name })
  }

  listed = family.descendants() catch _ { return Sighting { suspects, is_clear: false } }
  for process in listed {
    if is_running and process.pid == job.pid {
      suspects[0].name = process.name
    } else if proc.is_alive(process) {
      suspects.push(Suspect.new(process, held: []))
    }
  }

  // One that has only just ended may have left a child that the listing missed.
  Sighting { suspects, is_clear: listed.is_empty() and not is_running }
}

fn sight_holders(findings: Findings, family: Family) -> Sighting {
  is_clear = findings.suspects.is_empty() and findings.is_complete and has_settled(findings, family)
  Sighting { suspects: findings.suspects, is_clear, findings }
}

// One that was exiting during the search may still have a capture or a lock open, or may have been
// taken for hidden.
fn has_settled(findings: Findings, family: Family) -> Bool {
  listed = family.descendants() catch _ { return false }
  alive = Set.of(listed.filter(proc.is_alive).map(process => process.pid))
  not listed.any(proc.is_closing_down) and findings.hidden.all(process => alive.has(process.pid))
}
