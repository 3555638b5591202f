// Where the report goes: standard error, or a file that the layout doesn't use.

import system
import ./failure { about }
import ./files { OpenFile }
import ./kernel { Descriptors, Events, Facts, FileId, Streams, Watch }
import ./layout { Fd }
import ./relay
import ./truncation { Approval, Input, Output }

pub type Destination { label: Text, pub readonly fd: Fd, pub readonly is_named: Bool }

pub spec fn is_unused(id: FileId, opened: [OpenFile], other_inputs: [Input]) -> Bool {
  every file in opened { file.facts.file != id }
    and every input in other_inputs { input.file != id }
}

// The file isn't truncated yet.
pub fn open(path: Str?) -> Destination {
  claim if path is none { succeeds and result.fd == 2 }
  claim if succeeds { result.is_named == (path is not none) }
  claim if succeeds and path is some(given) {
    Descriptors.open(system.raw_name_bytes(given), :write, true) returned result.fd
  }

  name = path else return Destination { label: "standard error", fd: 2, is_named: false }
  label = "--report {name}"
  fd = about(label, () => Descriptors.open(system.raw_name_bytes(name), :write, creates: true))
  Destination { label, fd, is_named: true }
}

// A regular file may be neither one of `opened` nor one of `other_inputs`.
pub fn Destination.approve(self, opened: [OpenFile], other_inputs: [Input]) -> Approval {
  claim if not @is_named { succeeds and result.outputs.is_empty() }

  // All that's approved to be truncated is the report's own file, which the run doesn't otherwise
  // use.
  claim if succeeds {
    every output in result.outputs {
      output.fd == @fd
        and any Descriptors.describe(described) returned found {
          described == output.fd and is_unused(found.file, opened, other_inputs)
        }
    }
  }

  // Only a regular file that's in use is refused. Any other regular file is approved.
  claim every Descriptors.describe(_) returned found {
    if found.file_type == :regular {
      succeeds == is_unused(found.file, opened, other_inputs)
        and if succeeds { result.outputs.size == 1 }
    } else {
      succeeds and result.outputs.is_empty()
    }
  }

  if not @is_named { return truncation.approve([], []) }
  facts = about(@label, () => Descriptors.describe(@fd))
  var outputs = List<Output>()
  if facts.file_type == :regular {
    outputs.push(Output { label: @label, file: facts.file, fd: @fd })
  }

  truncation.approve(opened.map(file => file.as_input()) + other_inputs, outputs)
}

// Refuses a report to a standard error that would overwrite one of `opened`.
pub fn Destination.check_writers(self, opened: [OpenFile], standard_error: Facts) {
  claim succeeds == (@is_named or files.are_safe_from(opened, standard_error))

  if not @is_named and files.first_overwritten(opened, standard_error) is some(file) {
    fail file.clash_with("standard error")
  }
}

// Standard error may have passed `check_writers` by appending, which the command can turn off.
fn Destination.keep_appending(self, opened: [OpenFile]) {
  if files.first_overwritten(opened, Descriptors.describe(@fd)) is not none {
    Descriptors.make_appending(@fd)
  }
}

// The command may share standard error, and may have left it non-blocking.
pub fn Destination.write(self, report: Str, opened: [OpenFile]) {
  claim before Streams.write(fd, _) { fd == @fd }
  claim if succeeds { relay.bytes_written(Streams.write.calls) == report.bytes }

  lost = "the report was lost: {@label}"
  about(lost, () => @keep_appending(opened))

  var done = 0
  while done < report.size {
    invariant relay.bytes_written(Streams.write.calls) == report.bytes[..done]

    done += about(lost, () => {
      size = Streams.write(@fd, report.bytes[done..])
      if size == 0 {
        _ = Events.wait([Watch { fd: @fd, is_for_writing: true }], none)
      }

      size
    })
  }
}
