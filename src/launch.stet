// One run, from opening the files to the command's end.

import unix
import ./failure { Failure, about }
import ./files { OpenFile }
import ./kernel { Child, Ending }
import ./layout { Fd, Layout }
import ./plan
import ./program { Program }

pub fn run(declared: Layout, command: Program) -> Ending {
  check_numbers(declared)
  opened = files.open_all(declared)
  approval = files.approve_outputs(opened, [command.as_input()])
  wanted = sources_by_number(opened)
  var child = about("can't arrange the descriptors", () => {
    Child.prepare(command.path, command.arguments, plan.make(wanted), wanted.keys())
  })

  approval.truncate()
  child.release()
  ending = about("can't wait for the command", () => child.wait())
  if child.exec_error() is some(errno) { fail command.exec_failure(errno) }
  ending
}

fn check_numbers(declared: Layout) {
  :ok(limit, _) = Process.resource_limit(:files)
    else fail Failure { message: "can't read the limit on open files" }

  for opening in declared.openings {
    if opening.numbers.any(number => number >= limit) {
      fail Failure {
        message: "{opening.label()}: numbers have to be below {limit}, the limit on open files",
      }
    }
  }
}

fn sources_by_number(opened: [OpenFile]) -> Map<Fd, Fd> {
  var sources = Map<Fd, Fd>()
  for file in opened {
    for number in file.opening.numbers { sources[number] = file.fd }
  }

  sources
}
