// The second and third stages of a run. `arrange` forks a child that has the descriptors and is
// paused, which can still be undone. `release` empties the outputs and lets it exec, which can't.

import ./failure { Failure, about }
import ./family
import ./files { OpenFile }
import ./handout { Handout }
import ./holders { Search }
import ./kernel { Child, Descriptors, Events, JobControl, PidFiles, Streams }
import ./layout { Fd, Layout }
import ./pid_file { PidFile }
import ./plan { Plan }
import ./program { Program }
import ./prompts
import ./relay
import ./setup { Setup }
import ./truncation { Approval }
import ./verify { Verified }

// A paused child, and what's needed to watch it. Dropping this before `release` kills the child.
pub data Arranged { child: Child, handout: Handout, search: Search, verified: Verified }

pub fn arrange(
  opened: [OpenFile],
  declared: ProofOnly<Layout>,
  command: Program,
  may_stop: Bool,
) -> Arranged {
  proved require files.have_own_numbers(opened)
  proved require setup.are_the_openings(opened, declared)

  // There's one child, which is arranged to have exactly those openings, and to run the command.
  claim Child.prepare.calls.size <= 1
  claim before Handout.new(given) { given == opened }
  claim before Child.prepare(_, _, steps, kept) { gives_each_opening(steps, kept) }
  claim before Child.prepare(_, _, steps, _) { closes_the_undeclared(steps, declared) }
  claim before Child.prepare(path, arguments) {
    path == command.path and arguments == command.arguments
  }

  // It's checked against them.
  claim before verify.check(pid, wanted) {
    Child.pid returned pid and are_the_sources(wanted, declared)
  }

  claim if succeeds { verify.check returned result.verified }
  claim if succeeds {
    last Handout.new returned made and identical(made, result.handout)
  }

  claim if succeeds {
    result.handout.opened == opened
      and result.handout.pipes.are_for(opened)
      and result.handout.pipes.are_open()
  }

  claim if relay.has_a_call_failed() { fails Failure { exit_code: 125, .. } }

  handout = Handout.new(opened)
  search = Search.new(family.begin(), handout.targets())
  wanted = handout.sources()
  proof has_the_declared_numbers(wanted, handout.opened, declared)
  child = about("can't arrange the descriptors", () => {
    Child.prepare(command.path, command.arguments, plan.make(wanted), wanted.keys())
  })

  verified = verify.check(child.pid(), wanted)
  about("can't get ready to watch the command", () => {
    handout.hand_over(child.pid())
    Events.catch_signals()
    check_room(may_stop)
  })

  Arranged { child, handout, search, verified }
}

// Fails unless four more descriptors can be opened. The report needs two to read /proc, and one of
// the runtime's threads may not have opened its two yet. Stopping needs a pin as well.
fn check_room(may_stop: Bool) {
  var pairs: List<(Fd, Fd)> = [Streams.make_pipe(), Streams.make_pipe()]
  if may_stop { pairs.push(Streams.make_pipe()) }
  for (read_end, write_end) in pairs {
    Streams.close(read_end)
    Streams.close(write_end)
  }
}

// Makes the last refusals, and then starts the command. Returns the pid file, if one was asked for.
pub fn release(ready: Setup, edit child: Child, edit handout: Handout) -> PidFile? {
  // No file is changed unless the command's #! lines lead to a program, and the report can't
  // overwrite a file that the command writes.
  claim before PidFiles.put_line(_, _) { may_start(ready) }
  claim before Approval.truncate(_) { may_start(ready) }

  // The pid file is new or the one that was compared, and it holds the child's whole pid before
  // anything is truncated or run.
  claim before PidFiles.put_line(fd, _) {
    PidFiles.open_to_write(is_new: true) returned fd or ready.pid_place?.existing?.fd == fd
  }

  claim before Approval.truncate(_) { has_any_pid_file(ready) }
  claim before Child.release(_) { has_any_pid_file(ready) }

  // Only what was approved is truncated, and every output is before the command starts.
  claim before Descriptors.truncate(fd) {
    any output in ready.approval.outputs { output.fd == fd }
  }

  claim before Child.release(_) {
    Approval.truncate returned _ and has_truncated_outputs(ready)
  }

  // There's no refusal once truncating has begun. Only a failed system call can stop the start.
  claim after Approval.truncate(_) returned _ {
    Child.release called or Descriptors.truncate failed _ or Descriptors.describe failed _
  }

  // Prompts are caught before the command can make one.
  claim before Child.release(_) { JobControl.catch_prompts called }

  claim identical(handout.pipes, old handout.pipes) and handout.opened == old handout.opened
  claim if relay.has_a_call_failed() { fails Failure { exit_code: 125, .. } }

  // These come last, so that a fault in the layout itself is the one that's reported.
  ready.chain.check()
  ready.sink.check_writers(ready.opened, ready.standard_error)

  // This can still be refused, so it comes before anything is truncated.
  written = ready.pid_place.map(place => place.write(child.pid()))
  {
    ready.approval.truncate()
    handout.start_measuring()
  } catch e {
    fail if written is some(file) { file.withdraw(e) } else { e }
  }

  prompts.begin()
  child.release()
  written
}

// Whether `steps` leave each declared number leading to its own opening, and it's kept over the
// exec.
spec fn gives_each_opening(steps: Plan, kept: [Fd]) -> Bool {
  last Handout.new returned handout and every file in handout.opened {
    every number in file.opening.numbers {
      kept.has(number) and handout.pipes.connect(plan.origin(steps.moves, number), file)
    }
  }
}

spec fn closes_the_undeclared(steps: Plan, declared: Layout) -> Bool {
  every number: Fd {
    plan.is_closed(steps.closes, number)
      == every opening in declared.openings { not opening.numbers.has(number) }
  }
}

// Whether `wanted` has exactly the declared numbers, each with its own opening's descriptor.
spec fn are_the_sources(wanted: Map<Fd, Fd>, declared: Layout) -> Bool {
  last Handout.new returned handout
    and every file in handout.opened {
      every number in file.opening.numbers {
        wanted.get(number) is some(source) and handout.pipes.connect(source, file)
      }
    }
    and every number, _ in wanted {
      any opening in declared.openings { opening.numbers.has(number) }
    }
}

proof fn has_the_declared_numbers(wanted: Map<Fd, Fd>, opened: [OpenFile], declared: Layout) {
  require is_permutation(opened.map(file => file.opening), declared.openings)
  require every file in opened {
    every number in file.opening.numbers { wanted.has(number) }
  }

  require every number, _ in wanted {
    any file in opened { file.opening.numbers.has(number) }
  }

  claim every number: Fd {
    wanted.has(number) == any opening in declared.openings { opening.numbers.has(number) }
  }
}

spec fn may_start(ready: Setup) -> Bool {
  ready.chain.fault is none
    and (ready.sink.is_named or files.are_safe_from(ready.opened, ready.standard_error))
}

spec fn has_any_pid_file(ready: Setup) -> Bool {
  if ready.pid_place is some(place) {
    any Child.pid returned pid { pid_file.holds_pid(place.path, pid) }
  }
}

spec fn has_truncated_outputs(ready: Setup) -> Bool {
  every file in ready.opened {
    if files.is_output(file) and not file.facts.is_appending {
      Descriptors.truncate(file.fd) returned _
    }
  }
}
