// One run, from opening the files to the command's end.

import unix
import ./failure { Failure, about }
import ./files { OpenFile }
import ./kernel { Child, Ending }
import ./layout { Fd, Layout }
import ./plan
import ./program { Program }
import ./truncation { Approval }
import ./verify

pub fn run(declared: Layout, command: Program) -> Ending {
  // Nothing is truncated or run until the child is known to have the right descriptors.
  claim before Approval.truncate(_) { verify.check returned _ }
  claim before Child.release(_) { verify.check returned _ and Approval.truncate returned _ }

  check_numbers(declared)
  opened = files.open_all(declared)
  approval = files.approve_outputs(opened, [command.as_input()])
  wanted = sources_by_number(opened)
  var child = about("can't arrange the descriptors", () => {
    Child.prepare(command.path, command.arguments, plan.make(wanted), wanted.keys())
  })

  _ = verify.check(child.pid(), wanted)
  approval.truncate()
  child.release()
  ending = about("can't wait for the command", () => child.wait())
  if child.exec_error() is some(errno) { fail command.exec_failure(errno) }
  ending
}

fn check_numbers(declared: Layout) {
  :ok(limit, _) = Process.resource_limit(:files)
    else fail Failure { message: "can't read the limit on open files" }

  for opening in declared.openings {
    if opening.numbers.any(number => number >= limit) {
      fail Failure {
        message: "{opening.label()}: numbers have to be below {limit}, the limit on open files",
      }
    }
  }
}

fn sources_by_number(opened: [OpenFile]) -> Map<Fd, Fd> {
  var sources = Map<Fd, Fd>()
  for file in opened {
    for number in file.opening.numbers { sources[number] = file.fd }
  }

  sources
}
