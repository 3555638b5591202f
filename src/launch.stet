// One run, from opening the files to the command's end.

import unix
import ./failure { Failure, about }
import ./files { OpenFile }
import ./kernel { Child, Events, Facts }
import ./layout { Fd, Layout }
import ./pipes { Pipes }
import ./plan
import ./program { Program }
import ./report { Change, FileUse, Report, Row, Usage }
import ./supervise
import ./truncation { Approval }
import ./verify

// A run that's ready to report. Its pipes may have output left to deliver.
pub data Outcome { report: Report, pipes: Pipes }

pub fn run(declared: Layout, command: Program, grace: Duration) -> Outcome {
  // Nothing is truncated or run until the child is known to have the right descriptors.
  claim before Approval.truncate(_) { verify.check returned _ }
  claim before Child.release(_) { verify.check returned _ and Approval.truncate returned _ }

  check_numbers(declared)
  opened = files.open_all(declared)
  approval = files.approve_outputs(opened, [command.as_input()])
  var piped = pipes.open_all(opened)
  wanted = sources_by_number(opened, piped)
  var child = about("can't arrange the descriptors", () => {
    Child.prepare(command.path, command.arguments, plan.make(wanted), wanted.keys())
  })

  verified = verify.check(child.pid(), wanted)
  about("can't get ready to watch the command", () => {
    piped.hand_over()
    Events.catch_signals()
  })

  approval.truncate()
  before = opened.map(file => file.current_facts())
  child.release()
  ending = about("can't watch the command", () => supervise.until_end(child.pid(), edit piped))
  if child.exec_error() is some(errno) { fail command.exec_failure(errno) }

  pipe_usages = about("can't watch the command's pipes", () => {
    supervise.linger(grace, edit piped)
    piped.stop()
  })

  Events.restore_signals()
  var rows = List<Row>()
  for at, file in opened {
    usage =
      pipe_usages.get(file.opening.first_number()) else usage_of(before[at], file.current_facts())
    rows.push(Row { opening: file.opening, usage })
  }

  Outcome {
    report: Report { command: command.name, pid: child.pid(), ending, verified, rows },
    pipes: piped,
  }
}

// The launcher's copy of a descriptor shares its position with the command's.
fn usage_of(before: Facts, after: Facts) -> Usage {
  (some(start), some(end)) = (before.position, after.position) else return :unmeasured
  :file(FileUse {
    position: if before.access == :append { none } else { Change { before: start, after: end } },
    size: Change { before: before.size, after: after.size },
  })
}

fn check_numbers(declared: Layout) {
  :ok(limit, _) = Process.resource_limit(:files)
    else fail Failure { message: "can't read the limit on open files" }

  for opening in declared.openings {
    if opening.numbers.any(number => number >= limit) {
      fail Failure {
        message: "{opening.label()}: numbers have to be below {limit}, the limit on open files",
      }
    }
  }
}

fn sources_by_number(opened: [OpenFile], piped: Pipes) -> Map<Fd, Fd> {
  var sources = Map<Fd, Fd>()
  for file in opened {
    source = piped.command_end(file.opening) else file.fd
    for number in file.opening.numbers { sources[number] = source }
  }

  sources
}
