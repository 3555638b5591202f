// One run, from opening the files to the command's end.

part launch_rules

import system
import unix
import ./clashes { Compared }
import ./descriptor_name
import ./destination { Destination }
import ./failure { Failure, about }
import ./family { Family }
import ./files { OpenFile }
import ./handout { Handout }
import ./holders { Policy, Search }
import ./job { Job }
import ./kernel { Child, Descriptors, Events, FileId, JobControl, PidFiles, Streams }
import ./layout { Fd, Layout }
import ./layout_file { LayoutFile }
import ./locks
import ./pid_file { PidFile, Place }
import ./pipes { Pipes }
import ./plan { Plan }
import ./program { Program }
import ./relay
import ./report { Report, shows_an_error }
import ./script { Chain }
import ./supervise { Aftermath, Terms }
import ./truncation { Approval, UsedFile }
import ./verify { Verified }

pub data Options {
  layout_files: List<LayoutFile>,
  lock_wait: Duration,
  terms: Terms,
  report_path: Text?,
  is_json: Bool,
  pid_path: Text? = none,
}

// Returns the launcher's exit code.
pub fn run(declared: Layout, command: Program, options: Options) -> u8 {
  // What's handed out is the declared openings, each opened as it asks and with its lock granted.
  claim files.open_all.calls.size <= 1 and files.describe_again.calls.size <= 1
  claim before Handout.new(opened) {
    files.describe_again returned opened and are_as_declared(opened, declared)
  }

  // There's one child, which is arranged to have exactly those, and is checked against them.
  claim Child.prepare.calls.size <= 1
  claim before Child.prepare(_, _, steps, kept) { gives_each_opening(steps, kept) }
  claim before Child.prepare(_, _, steps, _) { closes_the_undeclared(steps, declared) }
  claim before verify.check(pid, wanted) {
    Child.pid returned pid and are_the_sources(wanted, declared)
  }

  // It runs the program that the outputs were compared with, and the report says what its check
  // found.
  claim before Child.prepare(path, arguments) {
    path == command.path and arguments == command.arguments
  }

  claim before Report.text(told) { verify.check returned told.verified }
  claim before Report.json(told) { verify.check returned told.verified }

  // Nothing is truncated or run until the locks are held, the outputs are approved and the child is
  // known to have the right descriptors.
  claim before Approval.truncate(_) {
    locks.take_all returned _ and files.check_outputs returned _ and verify.check returned _
  }

  claim before Child.release(_) { verify.check returned _ and Approval.truncate returned _ }
  claim before Approval.truncate(_) { has_every_lock(declared) }
  claim never uses Descriptors.truncate except [Approval.truncate]

  // Nor is anything truncated or run if another opening or standard error could overwrite a
  // capture.
  claim before Approval.truncate(_) {
    last files.describe_again returned opened
      and last Descriptors.describe(2) returned standard_error
      and files.captures_are_sole_writers(opened, standard_error.file)
  }

  // Nor if the report could overwrite a file that the command writes.
  claim before Approval.truncate(_) {
    options.report_path is not none
      or (last files.describe_again returned opened
        and last Descriptors.describe(2) returned standard_error
        and files.are_safe_from(opened, standard_error))
  }

  // Nor if the command's #! lines, as they are once every file is open, don't lead to a program.
  claim before Approval.truncate(_) {
    last script.follow returned chain and chain.can_start(command.path)
  }

  claim before Descriptors.open(_) { script.follow never called }

  // What's truncated was opened by this run, and is no input of the declared layout or the command.
  claim before Descriptors.truncate(fd) { Descriptors.open returned fd }
  claim before Descriptors.truncate(_) {
    last files.describe_again returned opened and are_as_declared(opened, declared)
  }

  claim before Descriptors.truncate(fd) { is_no_input(fd, command, options) }
  claim before Descriptors.truncate(fd) { is_no_interpreter(fd) }

  // An open may wait for long, or give a file a new inode, so none follows the comparison.
  claim before clashes.check(_) { script.follow returned _ }

  // No path is opened until it's known to lead through none of the launcher's private descriptors.
  // If it names one that appends, it isn't opened to overwrite, and what appends isn't truncated.
  claim before Descriptors.open(path, _) { descriptor_name.find(_, path) returned _ }
  claim before Descriptors.open(path, access) {
    access != :write or descriptor_name.was_found(path, appends: false)
  }

  claim before Descriptors.truncate(fd) { clashes.is_known_not_to_append(fd) }

  // Every other output is truncated before the command starts, and nothing else but the report.
  claim before Descriptors.truncate(fd) { is_output_or_report(fd, options) }
  claim before Child.release(_) { has_truncated_outputs() }

  // The pid file holds the child's whole pid before anything is truncated or run.
  claim before Approval.truncate(_) { has_any_pid_file(options) }
  claim before Child.release(_) { has_any_pid_file(options) }
  claim if options.pid_path is none {
    PidFiles.open_to_write never called and PidFiles.put_line never called
  }

  // It's only written once every other refusal has been passed, and is new or else no other file of
  // the run.
  claim before PidFiles.put_line(_, _) {
    has_every_lock(declared)
      and verify.check returned _
      and files.check_captures returned _
      and Chain.check returned _
      and Destination.check_writers returned _
  }

  claim before PidFiles.put_line(fd, _) {
    PidFiles.open_to_write(is_new: true) returned fd or is_only_the_pid_file(fd)
  }

  claim before pid_file.find(_) {
    files.describe_again never called and script.follow never called
  }

  // There's no refusal once truncating has begun. Only a failed system call can stop the start.
  claim after Approval.truncate(_) returned _ {
    Child.release called or Descriptors.truncate failed _ or Descriptors.describe failed _
  }

  // If any read, write or close fails, the exit code is 125, unless the command couldn't be run.
  claim not relay.has_a_call_failed()
    or Child.exec_error returned some(_)
    or if succeeds { result == 125 } else { fails Failure { exit_code: 125, .. } }

  // With any other result, all that was taken from each capture has been saved.
  claim if succeeds and result != 125 {
    last files.describe_again returned opened and has_saved_captures(opened)
  }

  // Unless holders are only to be named, 0 means that nothing is still held.
  claim if succeeds and result == 0 and options.terms.holders != :name {
    last Handout.new returned handout and is_all_let_go(handout)
  }

  // The report is written. It says that a capture failed or was cut off, unless it was read to its
  // end.
  claim if succeeds { Destination.write returned _ }
  claim before Destination.write(_, text) { Report.text returned text or Report.json returned text }
  claim before Report.text(told) { last Handout.new returned handout and owns_up(told, handout) }
  claim before Report.json(told) { last Handout.new returned handout and owns_up(told, handout) }

  // From the command's end until the report is being written, each wait for a pipe has a time
  // limit.
  claim before Events.wait(_, timeout) {
    timeout is not none
      or supervise.until_end never returned _
      or Report.text called
      or Report.json called
  }

  // Once there may be descendants, no position is asked for in a way that waits for their calls.
  claim before Descriptors.position(_) { Child.release never called }

  // Prompts are caught before the command can make one, and it's for `watch` to give way to them.
  claim before Child.release(_) { JobControl.catch_prompts called }
  claim never uses JobControl.suspend except [watch]
  claim never uses JobControl.restore_prompts except [watch]
  claim before watch(_, _, _, _, _, terms) { terms == options.terms }

  check_numbers(declared)
  as_opened = files.open_all(declared, options.lock_wait)
  sink = destination.open(options.report_path)
  pid_place = options.pid_path.map(path => pid_file.find(path))
  chain = script.follow(command)
  Compared { opened, standard_error, approval } =
    clashes.check(as_opened, sink, pid_place, command, chain, options.layout_files)
  prove are_as_declared(opened, declared)
  prove has_every_lock(declared)

  var handout = Handout.new(opened)
  descendants = family.begin()
  search = Search.new(descendants, handout.targets())
  wanted = handout.sources()
  proof has_the_declared_numbers(wanted, handout.opened, declared)
  var child = about("can't arrange the descriptors", () => {
    Child.prepare(command.path, command.arguments, plan.make(wanted), wanted.keys())
  })

  verified = verify.check(child.pid(), wanted)
  about("can't get ready to watch the command", () => {
    handout.hand_over(child.pid())
    Events.catch_signals()
    check_room(options.terms.may_stop())
  })

  // These come last, so that a fault in the layout itself is the one that's reported.
  chain.check()
  sink.check_writers(handout.opened, standard_error)

  // This can still be refused, so it comes before anything is truncated.
  written = pid_place.map(place => place.write(child.pid()))
  prove every output in approval.outputs { is_no_interpreter(output.fd) }
  {
    approval.truncate()
    handout.start_measuring()
  } catch e {
    fail if written is some(file) { file.withdraw(e) } else { e }
  }

  JobControl.catch_prompts()
  child.release()

  report = watch(command, child, written, verified, search, options.terms, edit handout)
  conclude(report, sink, descendants, options.is_json, options.terms.holders, edit handout)
}

// Looks after the command and its descendants until they've had their time, and any stopping is
// over.
fn watch(
  command: Program,
  child: Child,
  written: PidFile?,
  verified: Verified,
  search: Search,
  terms: Terms,
  edit handout: Handout,
) -> Report {
  proved require handout.pipes.are_for(handout.opened) and handout.pipes.are_open()
  claim handout.opened == old handout.opened and handout.pipes.are_for(handout.opened)
  claim if succeeds { owns_up(result, old handout) and result.verified == verified }
  claim if succeeds and (relay.has_a_call_failed() or handout.pipes.have_an_error()) {
    any row in result.rows { shows_an_error(row.usage) }
  }

  claim succeeds or fails Failure { exit_code: 125, .. } or Child.exec_error returned some(_)

  claim before Events.wait(_, timeout) {
    timeout is not none or supervise.until_end never returned _
  }

  // A prompt only suspends the launcher along with a command that has no time limit, or else once
  // no descendant is left.
  claim before JobControl.suspend {
    terms.time_limit is none and last JobControl.is_suspended(_) returned true
  }

  claim before JobControl.restore_prompts {
    terms.time_limit is none and last Family.has_survivors returned false
  }

  // The report has all that the search found, and admits what it missed.
  claim if succeeds {
    last supervise.see_through returned seen
      and result.hidden == seen.outcome.findings.hidden
      and result.was_search_complete == seen.outcome.findings.is_complete
      and every row in result.rows { row.holders == seen.outcome.findings.holders_of(row.numbers) }
  }

  claim if succeeds and result.is_all_clear() {
    is_all_let_go(old handout) or any row in result.rows { shows_an_error(row.usage) }
  }

  // The search comes before the pipes are stopped, since that may kill a holder with SIGPIPE.
  Aftermath { ending, timed_out, outcome, pid_file_error } = about(
    "can't watch the command",
    () => {
      job = Job.new(child.pid(), command.name, written)
      supervise.see_through(job, terms, search, edit handout.pipes)
    },
  )

  has_descendants = search.family.has_survivors()
  rows = handout.stop(outcome.findings, has_descendants)
  Events.restore_signals()

  // A report that's kept from the terminal until `fg` keeps the locks held too.
  if terms.may_stop() or has_descendants {
    JobControl.ignore_prompts()
  } else {
    JobControl.restore_prompts()
  }

  if child.exec_error() is some(errno) {
    fail pid_file.with_error(command.exec_failure(errno), pid_file_error)
  }

  Report {
    command: command.name,
    pid: child.pid(),
    ending,
    verified,
    rows,
    hidden: outcome.findings.hidden,
    was_search_complete: outcome.findings.is_complete,
    timed_out: if terms.may_stop() { timed_out } else { none },
    stopped: if terms.may_stop() { outcome.stopped } else { none },
    survivors: if outcome.survivors.is_empty() { none } else { outcome.survivors },
    pid_file_error,
  }
}

// Writes the report, delivers the rest of the captures even if that failed, and returns the exit
// code.
fn conclude(
  report: Report,
  sink: Destination,
  descendants: Family,
  is_json: Bool,
  policy: Policy,
  edit handout: Handout,
) -> u8 {
  proved require handout.pipes.are_for(handout.opened)
  claim if succeeds {
    result == report.exit_code(policy) and not relay.has_a_call_failed()
  } else {
    fails Failure { exit_code: 125, .. }
  }

  claim if succeeds and result != 125 {
    every row in report.rows { not shows_an_error(row.usage) }
  }

  claim if succeeds and result == 0 and policy != :name { report.is_all_clear() }
  claim if succeeds and not (old handout.pipes).have_an_error() {
    has_saved_captures(old handout.opened)
  }

  claim if succeeds { Destination.write returned _ }
  claim before Events.wait(_, _) { Report.text called or Report.json called }

  var losses = List<Text>(), may_wait = true
  text = if is_json { report.json() } else { report.text() }
  sink.write(text, handout.opened, descendants) catch e {
    losses.push(e.message)
    may_wait = e.may_wait
  }

  losses.append(handout.pipes.finish())
  if not losses.is_empty() { fail Failure { ..failure.several(losses), may_wait } }
  report.exit_code(policy)
}

fn check_numbers(declared: Layout) {
  :ok(limit, _) = Process.resource_limit(:files)
    else fail Failure { message: "can't read the limit on open files" }

  for opening in declared.openings {
    if opening.numbers.any(number => number >= limit) {
      fail Failure {
        message: "{opening.label()}: numbers have to be below {limit}, the limit on open files",
      }
    }
  }
}

// Fails unless four more descriptors can be opened. The report needs two to read /proc, and one of
// the runtime's threads may not have opened its two yet. Stopping needs a pin as well.
fn check_room(may_stop: Bool) {
  var pairs: List<(Fd, Fd)> = [Streams.make_pipe(), Streams.make_pipe()]
  if may_stop { pairs.push(Streams.make_pipe()) }
  for (read_end, write_end) in pairs {
    Streams.close(read_end)
    Streams.close(write_end)
  }
}
