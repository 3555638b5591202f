// Compares a run's open files with each other, and refuses it if one use of a file would destroy
// what another needs.

import ./destination { Destination }
import ./failure { about }
import ./files { OpenFile }
import ./kernel { Descriptors, Facts, FileId }
import ./layout { Fd }
import ./layout_file { LayoutFile }
import ./pid_file { Place }
import ./program { Program }
import ./script { Chain }
import ./truncation { Approval, Output, UsedFile }

// `opened` and `standard_error` are as they were when they were compared. `approval` is for the
// layout's outputs and then the report's file.
pub data Compared { opened: List<OpenFile>, standard_error: Facts, approval: Approval }

// Call this once every file is open. A danger to an input is the one that's reported first.
pub fn check(
  as_opened: [OpenFile],
  sink: Destination,
  pid_place: Place?,
  command: Program,
  chain: Chain,
  layout_files: [LayoutFile],
) -> Compared {
  // It has the same openings, as the kernel describes them now.
  claim if succeeds {
    result.opened.map(file => file.opening) == as_opened.map(file => file.opening)
  }

  claim if succeeds and files.have_own_numbers(as_opened) { files.have_own_numbers(result.opened) }
  claim if succeeds {
    last files.describe_again returned opened and opened == result.opened
  }

  claim if succeeds {
    last Descriptors.describe(2) returned standard_error and standard_error == result.standard_error
  }

  // No input is approved.
  claim if succeeds {
    every output in result.approval.outputs {
      is_no_input(output, result.opened, command, layout_files)
    }
  }

  claim if succeeds and chain.fault is none {
    every output in result.approval.outputs { is_no_interpreter(output, chain) }
  }

  // Every output is, unless it appends, and nothing else but the report's file.
  claim if succeeds { approves_every_output(result.approval, result.opened) }
  claim if succeeds {
    every output in result.approval.outputs {
      is_known_not_to_append(output.fd)
        and (any file in result.opened { file.fd == output.fd and files.is_output(file) }
          or (sink.is_named
            and output.fd == sink.fd
            and leads_to_none_of(output.fd, result.opened)))
    }
  }

  claim if succeeds {
    files.captures_are_sole_writers(result.opened, result.standard_error.file)
  }

  claim if succeeds and pid_place?.existing is some(held) { has_no_other_use(held.file) }

  opened = files.describe_again(as_opened)
  other_inputs = find_other_inputs(command, chain, layout_files)
  var outputs = files.check_outputs(opened, other_inputs)
  report_file = sink.check_unused(opened, other_inputs)
  prove every file in opened {
    if files.is_output(file) {
      is_apart_from_inputs(file.facts.file, opened, command, layout_files)
    }
  }

  if report_file is some(output) { outputs.push(output) }

  standard_error = about("standard error", () => Descriptors.describe(2))
  files.check_captures(opened, standard_error.file)
  approval = truncation.approve(outputs)
  check_pid_file(pid_place, opened, other_inputs, report_file, standard_error.file)
  Compared { opened, standard_error, approval }
}

// The inputs that the layout doesn't declare.
fn find_other_inputs(command: Program, chain: Chain, layout_files: [LayoutFile]) -> List<UsedFile> {
  claim if succeeds {
    result.first() is some(first)
      and Descriptors.identify(command.path) returned first.file
      and chain.is_among(result)
      and every file in layout_files { file.is_among(result) }
  }

  var inputs: List<UsedFile> = [command.as_input()]
  inputs.append(chain.as_inputs())
  for file in layout_files { inputs.append(file.as_inputs()) }

  inputs
}

// The pid file can't be any other file of the run.
fn check_pid_file(
  pid_place: Place?,
  opened: [OpenFile],
  other_inputs: [UsedFile],
  report_file: Output?,
  standard_error: FileId,
) {
  claim succeeds
    == if pid_place?.existing is some(held) {
      held.file != standard_error
        and every file in opened { file.facts.file != held.file }
        and every input in other_inputs { input.file != held.file }
        and report_file?.file != held.file
    }

  place = pid_place else return
  held = place.existing else return
  var used: List<UsedFile> = [UsedFile { label: "standard error", file: standard_error }]
  if report_file is some(output) { used.push(output.as_used()) }
  used.append(opened.map(file => file.as_used()))

  // The inputs come last, so that a file that's also read is named for that.
  used.append(files.inputs_among(opened) + other_inputs)
  truncation.check_apart([UsedFile { label: place.label, file: held.file }], used)
}

// Whether `output` is none of the files that the layout reads, the command or the layout files.
pub spec fn is_no_input(
  output: Output,
  opened: [OpenFile],
  command: Program,
  layout_files: [LayoutFile],
) -> Bool {
  is_as_described(output) and is_apart_from_inputs(output.file, opened, command, layout_files)
}

spec fn is_as_described(output: Output) -> Bool {
  any Descriptors.describe(fd) returned facts { fd == output.fd and facts.file == output.file }
}

spec fn is_apart_from_inputs(
  id: FileId,
  opened: [OpenFile],
  command: Program,
  layout_files: [LayoutFile],
) -> Bool {
  every file in opened {
    if files.is_read(file) {
      any Descriptors.describe(fd) returned facts { fd == file.fd and facts.file != id }
    }
  }
    and any Descriptors.identify(path) returned found { path == command.path and found != id }
    and every file in layout_files {
      any Descriptors.describe(fd) returned facts { fd == file.fd and facts.file != id }
        and (file.has_lost_its_name()
          or any Descriptors.identify(path) returned found { path == file.path and found != id })
    }
}

pub spec fn is_no_interpreter(output: Output, chain: Chain) -> Bool {
  is_as_described(output) and every interpreter in chain.interpreters {
    any Descriptors.identify(path) returned found { path == interpreter and found != output.file }
  }
}

pub spec fn leads_to_none_of(fd: Fd, opened: [OpenFile]) -> Bool {
  any Descriptors.describe(described) returned target {
    described == fd and every file in opened { file.facts.file != target.file }
  }
}

pub spec fn is_known_not_to_append(fd: Fd) -> Bool {
  any Descriptors.describe(described) returned facts { described == fd and not facts.is_appending }
}

pub spec fn approves_every_output(approval: Approval, opened: [OpenFile]) -> Bool {
  every file in opened {
    if files.is_output(file) and not file.facts.is_appending {
      any output in approval.outputs { output.fd == file.fd }
    }
  }
}

// Whether `id` is none of the layout's files, the other inputs, the report's file or standard
// error.
pub spec fn has_no_other_use(id: FileId) -> Bool {
  last files.describe_again returned opened
    and every file in opened { file.facts.file != id }
    and last find_other_inputs returned inputs
    and every input in inputs { input.file != id }
    and last Destination.check_unused returned report_file
    and report_file?.file != id
    and last Descriptors.describe(2) returned standard_error
    and standard_error.file != id
}
