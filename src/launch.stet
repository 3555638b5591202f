// One run, from opening the files to delivering the report and the last of the captures. It has
// five stages: `setup.prepare`, `start.arrange`, `start.release`, `watch` and `conclude`. Each has
// claims of its own, and those of `run` join them up.

part launch_rules

import ./clashes
import ./destination { Destination }
import ./failure { Failure, about }
import ./family { Family }
import ./files { OpenFile }
import ./handout { Handout }
import ./holders { Policy, Search }
import ./job { Job }
import ./kernel { Child, Descriptors, Events, JobControl, PidFiles }
import ./layout { Fd, Layout }
import ./layout_file { LayoutFile }
import ./locks
import ./pid_file { PidFile }
import ./pipes { Pipes }
import ./program { Program }
import ./prompts
import ./relay
import ./report { Report, shows_an_error }
import ./setup
import ./start { Arranged }
import ./supervise { Aftermath, Terms }
import ./truncation { Approval }
import ./verify { Verified }

pub data Options {
  layout_files: List<LayoutFile>,
  lock_wait: Duration,
  terms: Terms,
  report_path: Text?,
  is_json: Bool,
  pid_path: Text? = none,
}

// Returns the launcher's exit code.
pub fn run(declared: Layout, command: Program, options: Options) -> u8 {
  // Each stage runs once, and is given what was asked for and what the earlier ones made.
  claim setup.prepare.calls.size <= 1
    and start.arrange.calls.size <= 1
    and start.release.calls.size <= 1
  claim before setup.prepare(layout, program, given) {
    layout == declared and program == command and given == options
  }

  claim before start.arrange(opened, layout, program) {
    last setup.prepare returned ready
      and opened == ready.opened
      and layout == declared
      and program == command
  }

  claim before start.release(given) {
    last setup.prepare returned ready and given == ready and start.arrange returned _
  }

  claim before watch(_, _, _, _, _, terms) { terms == options.terms }

  // No stage does another's work, out of reach of its claims.
  claim never uses Descriptors.open except [setup.prepare]
  claim never uses Child.prepare except [start.arrange]
  claim never uses PidFiles.put_line except [start.release]
  claim never uses Approval.truncate except [start.release]
  claim never uses Descriptors.truncate except [Approval.truncate]
  claim never uses Child.release except [start.release]
  claim never uses JobControl.suspend except [watch]
  claim never uses JobControl.restore_prompts except [watch]

  // Nothing is emptied, written or run until the locks are held and the child is known to have
  // the right descriptors. No input is ever truncated.
  claim before start.release(_) { has_every_lock(declared) and verify.check returned _ }
  claim before Descriptors.truncate(fd) { is_no_input(fd, command, options) }
  claim before Descriptors.truncate(fd) { is_no_interpreter(fd) }
  claim if options.pid_path is none {
    PidFiles.open_to_write never called and PidFiles.put_line never called
  }

  // If any read, write or close fails, the exit code is 125, unless the command couldn't be run.
  claim not relay.has_a_call_failed()
    or Child.exec_error returned some(_)
    or if succeeds { result == 125 } else { fails Failure { exit_code: 125, .. } }

  // With any other result, all that was taken from each capture has been saved.
  claim if succeeds and result != 125 {
    last setup.prepare returned ready and has_saved_captures(ready.opened)
  }

  // Unless holders are only to be named, 0 means that nothing is still held.
  claim if succeeds and result == 0 and options.terms.holders != :name {
    last Handout.new returned handout and is_all_let_go(handout)
  }

  // The report is written. It says what the check of the child found, and that a capture failed or
  // was cut off, unless it was read to its end.
  claim if succeeds { Destination.write returned _ }
  claim before Destination.write(_, text) { Report.text returned text or Report.json returned text }
  claim before Report.text(told) { verify.check returned told.verified }
  claim before Report.json(told) { verify.check returned told.verified }
  claim before Report.text(told) { last Handout.new returned handout and owns_up(told, handout) }
  claim before Report.json(told) { last Handout.new returned handout and owns_up(told, handout) }

  // From the command's end until the report is being written, each wait for a pipe has a time
  // limit.
  claim before Events.wait(_, timeout) {
    timeout is not none
      or supervise.until_end never returned _
      or Report.text called
      or Report.json called
  }

  // Once there may be descendants, no position is asked for in a way that waits for their calls.
  claim before Descriptors.position(_) { Child.release never called }

  ready = setup.prepare(declared, command, options)
  var Arranged { child, handout, search, verified } =
    start.arrange(ready.opened, proof_only(declared), command, options.terms.may_stop())
  written = start.release(ready, edit child, edit handout)
  report = watch(command, child, written, verified, search, options.terms, edit handout)
  conclude(report, ready.sink, search.family, options.is_json, options.terms.holders, edit handout)
}

// Looks after the command and its descendants until they've had their time, and any stopping is
// over.
fn watch(
  command: Program,
  child: Child,
  written: PidFile?,
  verified: Verified,
  search: Search,
  terms: Terms,
  edit handout: Handout,
) -> Report {
  proved require handout.pipes.are_for(handout.opened) and handout.pipes.are_open()
  claim handout.opened == old handout.opened and handout.pipes.are_for(handout.opened)
  claim if succeeds { owns_up(result, old handout) and result.verified == verified }
  claim if succeeds and (relay.has_a_call_failed() or handout.pipes.have_an_error()) {
    any row in result.rows { shows_an_error(row.usage) }
  }

  claim succeeds or fails Failure { exit_code: 125, .. } or Child.exec_error returned some(_)

  claim before Events.wait(_, timeout) {
    timeout is not none or supervise.until_end never returned _
  }

  // A prompt only suspends the launcher along with a command that has no time limit, or else once
  // no descendant is left.
  claim before JobControl.suspend {
    terms.time_limit is none and last JobControl.is_suspended(_) returned true
  }

  claim before JobControl.restore_prompts {
    terms.time_limit is none and last Family.has_living_descendants returned false
  }

  // The report has all that the search found, and admits what it missed.
  claim if succeeds {
    last supervise.see_through returned seen
      and result.hidden == seen.outcome.findings.hidden
      and result.was_search_complete == seen.outcome.findings.is_complete
      and every row in result.rows { row.holders == seen.outcome.findings.holders_of(row.numbers) }
  }

  claim if succeeds and result.is_all_clear() {
    is_all_let_go(old handout) or any row in result.rows { shows_an_error(row.usage) }
  }

  // The search comes before the pipes are stopped, since that may kill a holder with SIGPIPE.
  Aftermath { ending, timed_out, outcome, pid_file_error } = about(
    "can't watch the command",
    () => {
      job = Job.new(child.pid(), command.name, written)
      supervise.see_through(job, terms, search, edit handout.pipes)
    },
  )

  has_descendants = search.family.has_living_descendants()
  rows = handout.stop(outcome.findings, has_descendants)
  Events.restore_signals()
  prompts.end(terms.may_stop(), has_descendants)

  if child.exec_error() is some(errno) {
    fail pid_file.with_error(command.exec_failure(errno), pid_file_error)
  }

  Report {
    command: command.name,
    pid: child.pid(),
    ending,
    verified,
    rows,
    hidden: outcome.findings.hidden,
    was_search_complete: outcome.findings.is_complete,
    timed_out: if terms.may_stop() { timed_out } else { none },
    stopped: if terms.may_stop() { outcome.stopped } else { none },
    survivors: if outcome.survivors.is_empty() { none } else { outcome.survivors },
    pid_file_error,
  }
}

// Writes the report, delivers the rest of the captures even if that failed, and returns the exit
// code.
fn conclude(
  report: Report,
  sink: Destination,
  descendants: Family,
  is_json: Bool,
  policy: Policy,
  edit handout: Handout,
) -> u8 {
  proved require handout.pipes.are_for(handout.opened)
  claim if succeeds {
    result == report.exit_code(policy) and not relay.has_a_call_failed()
  } else {
    fails Failure { exit_code: 125, .. }
  }

  claim if succeeds and result != 125 {
    every row in report.rows { not shows_an_error(row.usage) }
  }

  claim if succeeds and result == 0 and policy != :name { report.is_all_clear() }
  claim if succeeds and not (old handout.pipes).have_an_error() {
    has_saved_captures(old handout.opened)
  }

  claim if succeeds { Destination.write returned _ }
  claim before Events.wait(_, _) { Report.text called or Report.json called }

  var losses = List<Text>(), may_wait = true
  text = if is_json { report.json() } else { report.text() }
  sink.write(text, handout.opened, descendants) catch e {
    losses.push(e.message)
    may_wait = e.may_wait
  }

  losses.append(handout.pipes.finish())
  if not losses.is_empty() { fail Failure { ..failure.several(losses), may_wait } }
  report.exit_code(policy)
}
