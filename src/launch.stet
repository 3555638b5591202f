// One run, from opening the files to the command's end.

import unix
import ./failure { Failure, about }
import ./files { OpenFile }
import ./kernel { Child, Events, Facts }
import ./layout { Fd, Layout }
import ./plan
import ./program { Program }
import ./report { Change, FileUse, Report, Row, Usage }
import ./supervise
import ./truncation { Approval }
import ./verify

pub fn run(declared: Layout, command: Program) -> Report {
  // Nothing is truncated or run until the child is known to have the right descriptors.
  claim before Approval.truncate(_) { verify.check returned _ }
  claim before Child.release(_) { verify.check returned _ and Approval.truncate returned _ }

  check_numbers(declared)
  opened = files.open_all(declared)
  approval = files.approve_outputs(opened, [command.as_input()])
  wanted = sources_by_number(opened)
  var child = about("can't arrange the descriptors", () => {
    Child.prepare(command.path, command.arguments, plan.make(wanted), wanted.keys())
  })

  verified = verify.check(child.pid(), wanted)
  approval.truncate()
  before = opened.map(file => file.current_facts())
  about("can't catch signals", () => Events.catch_signals())
  child.release()
  ending = about("can't wait for the command", () => supervise.until_end(child.pid()))
  Events.restore_signals()
  if child.exec_error() is some(errno) { fail command.exec_failure(errno) }

  var rows = List<Row>()
  for at, file in opened {
    rows.push(Row { opening: file.opening, usage: usage_of(before[at], file.current_facts()) })
  }

  Report { command: command.name, pid: child.pid(), ending, verified, rows }
}

// The launcher's copy of a descriptor shares its position with the command's.
fn usage_of(before: Facts, after: Facts) -> Usage {
  (some(start), some(end)) = (before.position, after.position) else return :unmeasured
  :file(FileUse {
    position: if before.access == :append { none } else { Change { before: start, after: end } },
    size: Change { before: before.size, after: after.size },
  })
}

fn check_numbers(declared: Layout) {
  :ok(limit, _) = Process.resource_limit(:files)
    else fail Failure { message: "can't read the limit on open files" }

  for opening in declared.openings {
    if opening.numbers.any(number => number >= limit) {
      fail Failure {
        message: "{opening.label()}: numbers have to be below {limit}, the limit on open files",
      }
    }
  }
}

fn sources_by_number(opened: [OpenFile]) -> Map<Fd, Fd> {
  var sources = Map<Fd, Fd>()
  for file in opened {
    for number in file.opening.numbers { sources[number] = file.fd }
  }

  sources
}
