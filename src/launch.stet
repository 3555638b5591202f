// One run, from opening the files to the command's end.

import unix
import ./destination
import ./failure { Failure, about }
import ./family
import ./files { OpenFile }
import ./holders { Findings, Search, Target }
import ./kernel { Child, Events, Facts, Pid, Streams }
import ./layout { Fd, Layout, Opening }
import ./locks
import ./pipes { Pipes }
import ./plan
import ./proc
import ./program { Program }
import ./report { Change, FileUse, Report, Row, Usage }
import ./supervise
import ./truncation { Approval, Input }
import ./verify

pub data Options {
  layout_files: List<Input>,
  lock_wait: Duration,
  grace: Duration,
  report_path: Text?,
  is_json: Bool,
}

// Returns the launcher's exit code.
pub fn run(declared: Layout, command: Program, options: Options) -> u8 {
  // Nothing is truncated or run until the child is known to have the right descriptors.
  claim before Approval.truncate(_) { verify.check returned _ }
  claim before Child.release(_) { verify.check returned _ and Approval.truncate returned _ }

  check_numbers(declared)
  opened = files.open_all(declared, options.lock_wait)
  other_inputs = [command.as_input()] + options.layout_files
  approval = files.approve_outputs(opened, other_inputs)
  sink = destination.open(options.report_path, opened, other_inputs)
  var piped = pipes.open_all(opened)
  wanted = sources_by_number(opened, piped)
  search = Search.new(family.begin(), opened.map(file => target_of(file, piped)))
  var child = about("can't arrange the descriptors", () => {
    Child.prepare(command.path, command.arguments, plan.make(wanted), wanted.keys())
  })

  verified = verify.check(child.pid(), wanted)
  about("can't get ready to watch the command", () => {
    hand_over(opened, piped, child.pid())
    Events.catch_signals()
  })

  approval.truncate()
  sink.approval.truncate()
  before = measure(opened, piped)
  child.release()
  ending = about("can't watch the command", () => supervise.until_end(child.pid(), edit piped))
  if child.exec_error() is some(errno) { fail command.exec_failure(errno) }

  // The search comes first, since a holder may die of SIGPIPE once its capture is stopped.
  findings =
    about("can't watch the descendants", () => supervise.linger(options.grace, search, edit piped))
  var usages = piped.stop()
  Events.restore_signals()
  for first, after in measure(opened, piped) { usages[first] = usage_of(before[first], after) }
  for file in opened {
    if file.opening.is_lock() { usages[file.opening.first_number()] = locks.usage_of(file) }
  }

  report = Report {
    command: command.name,
    pid: child.pid(),
    ending,
    verified,
    rows: opened.map(file => row_of(file.opening, usages, findings)),
    hidden: findings.hidden,
    was_search_complete: findings.is_complete,
  }

  sink.write(if options.is_json { report.json() } else { report.text() })
  piped.finish()
  report.exit_code()
}

fn target_of(file: OpenFile, piped: Pipes) -> Target {
  pipe = piped.command_end(file.opening)
  entry = proc.own_entry(pipe else file.fd) catch e {
    fail Failure { message: "{file.opening.label()}: {e}" }
  }

  is_stream = pipe is not none or file.facts.file_type == :stream
  Target { opening: file.opening, entry, own_copy: if is_stream { none } else { file.fd } }
}

// If the command closes a stream, whoever is at the other end should find out at once. So the
// launcher closes its own copies, apart from its standard error, which is for its messages.
fn hand_over(opened: [OpenFile], piped: Pipes, command: Pid) {
  piped.hand_over(command)
  for file in opened {
    is_direct = piped.command_end(file.opening) is none
    if is_direct and file.facts.file_type == :stream and file.fd != 2 { Streams.close(file.fd) }
  }
}

// Describes the regular files that the command gets directly, by their openings' first numbers.
fn measure(opened: [OpenFile], piped: Pipes) -> Map<Fd, Facts> {
  var facts = Map<Fd, Facts>()
  for file in opened {
    if file.facts.file_type == :regular and piped.command_end(file.opening) is none {
      facts[file.opening.first_number()] = file.current_facts()
    }
  }

  facts
}

fn row_of(opening: Opening, usages: Map<Fd, Usage>, findings: Findings) -> Row {
  first = opening.first_number()
  Row {
    declaration: opening.label(),
    numbers: opening.numbers,
    usage: usages.get(first) else :unmeasured,
    holders: findings.holders.get(first) else [],
  }
}

// The launcher's copy of a descriptor shares its position with the command's.
fn usage_of(before: Facts, after: Facts) -> Usage {
  (some(start), some(end)) = (before.position, after.position) else return :unmeasured
  :file(FileUse {
    position: if before.access == :append { none } else { Change { before: start, after: end } },
    size: Change { before: before.size, after: after.size },
  })
}

fn check_numbers(declared: Layout) {
  :ok(limit, _) = Process.resource_limit(:files)
    else fail Failure { message: "can't read the limit on open files" }

  for opening in declared.openings {
    if opening.numbers.any(number => number >= limit) {
      fail Failure {
        message: "{opening.label()}: numbers have to be below {limit}, the limit on open files",
      }
    }
  }
}

fn sources_by_number(opened: [OpenFile], piped: Pipes) -> Map<Fd, Fd> {
  var sources = Map<Fd, Fd>()
  for file in opened {
    source = piped.command_end(file.opening) else file.fd
    for number in file.opening.numbers { sources[number] = source }
  }

  sources
}
