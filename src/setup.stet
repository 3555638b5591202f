// The first stage of a run: it takes the locks, opens every file and compares them. It may create
// files, but empties none and starts nothing.

import system
import unix
import ./clashes { Compared }
import ./descriptor_name
import ./destination { Destination }
import ./failure { Failure }
import ./files { OpenFile }
import ./kernel { Descriptors, Facts }
import ./launch { Options }
import ./layout { Fd, Layout }
import ./locks
import ./pid_file { Place }
import ./program { Program }
import ./relay
import ./script { Chain }
import ./truncation { Approval }

// Only `prepare` can make one, so whoever has one knows that its checks have passed.
pub type Setup {
  pub readonly opened: List<OpenFile>,
  pub readonly sink: Destination,
  pub readonly standard_error: Facts,
  pub readonly pid_place: Place?,
  pub readonly chain: Chain,
  pub readonly approval: Approval,
}
  claim files.captures_are_sole_writers(@opened, @standard_error.file)
  claim clashes.approves_every_output(@approval, @opened)

pub fn prepare(declared: Layout, command: Program, options: Options) -> Setup {
  // It has the declared openings, each opened as it asks and with its lock granted.
  claim files.open_all.calls.size <= 1 and files.describe_again.calls.size <= 1
  claim if succeeds { are_the_openings(result.opened, declared) }
  claim if succeeds {
    every file in result.opened { files.is_opened_as_declared(file) }
  }

  claim if succeeds {
    every file in result.opened { locks.has_its_lock(file) }
  }

  claim if succeeds { files.have_own_numbers(result.opened) }
  claim if succeeds { is_as_last_seen(result) }
  claim if succeeds { result.sink.is_named == (options.report_path is not none) }
  claim if succeeds and result.chain.fault is none { result.chain.can_start(command.path) }

  // No path is opened until it's known to lead through none of the launcher's private descriptors.
  // If it names one that appends, it isn't opened to write from the start.
  claim before Descriptors.open(path, _) { descriptor_name.find(_, path) returned _ }
  claim before Descriptors.open(path, access) {
    access != :write or descriptor_name.was_found(path, appends: false)
  }

  // An open may wait for long, or give a file a new inode, so none follows a look at the files.
  claim before Descriptors.open(_) { script.follow never called }
  claim before pid_file.find(_) {
    files.describe_again never called and script.follow never called
  }

  claim before clashes.check(_) { script.follow returned _ }

  // What's approved to be truncated is an output that this run opened, and is no input.
  claim if succeeds { locks.take_all returned _ and files.check_outputs returned _ }
  claim if succeeds {
    every output in result.approval.outputs { is_own_output(output.fd, result.opened, options) }
  }

  claim if succeeds {
    every output in result.approval.outputs {
      clashes.is_no_input(output, result.opened, command, options.layout_files)
    }
  }

  claim if succeeds and result.chain.fault is none {
    every output in result.approval.outputs { clashes.is_no_interpreter(output, result.chain) }
  }

  // The pid file is the one that was named. If it exists already, it's no other file of the run.
  claim if succeeds { is_as_named(result.pid_place, options.pid_path) }
  claim if succeeds and result.pid_place?.existing is some(held) {
    clashes.has_no_other_use(held.file)
  }

  claim if relay.has_a_call_failed() { fails Failure { exit_code: 125, .. } }

  check_numbers(declared)
  as_opened = files.open_all(declared, options.lock_wait)
  sink = destination.open(options.report_path)
  pid_place = options.pid_path.map(path => pid_file.find(path))
  chain = script.follow(command)
  Compared { opened, standard_error, approval } =
    clashes.check(as_opened, sink, pid_place, command, chain, options.layout_files)
  prove every file in opened { files.is_opened_as_declared(file) }
  prove every file in opened { locks.has_its_lock(file) }
  Setup { opened, sink, standard_error, pid_place, chain, approval }
}

fn check_numbers(declared: Layout) {
  :ok(limit, _) = Process.resource_limit(:files)
    else fail Failure { message: "can't read the limit on open files" }

  for opening in declared.openings {
    if opening.numbers.any(number => number >= limit) {
      fail Failure {
        message: "{opening.label()}: numbers have to be below {limit}, the limit on open files",
      }
    }
  }
}

pub spec fn are_the_openings(opened: [OpenFile], declared: Layout) -> Bool {
  opaque
  is_permutation(opened.map(file => file.opening), declared.openings)
}

// Whether it has the latest answers about the layout's files, standard error and the #! lines.
spec fn is_as_last_seen(ready: Setup) -> Bool {
  last files.describe_again returned opened
    and opened == ready.opened
    and last Descriptors.describe(2) returned standard_error
    and standard_error == ready.standard_error
    and last script.follow returned chain
    and chain == ready.chain
}

// Whether this run opened `fd` for a write, a capture or the report, and it doesn't append. The
// report only counts if its file is none of the layout's.
spec fn is_own_output(fd: Fd, opened: [OpenFile], options: Options) -> Bool {
  Descriptors.open returned fd
    and clashes.is_known_not_to_append(fd)
    and (any file in opened { file.fd == fd and files.is_output(file) }
      or (options.report_path is some(path)
        and Descriptors.open(system.raw_name_bytes(path)) returned fd
        and clashes.leads_to_none_of(fd, opened)))
}

spec fn is_as_named(place: Place?, name: Text?) -> Bool {
  match (place, name) {
    (some(found), some(given)) => found.path == system.raw_name_bytes(given)
      and last pid_file.find returned latest
      and latest == found
    (none, none) => true
    else => false
  }
}
