// Where the report goes: standard error, or a file that the layout doesn't use.

import system
import ./failure { about }
import ./files { OpenFile }
import ./kernel { Descriptors, Events, Streams, Watch }
import ./layout { Fd }
import ./truncation { Approval, Input, Output }

pub type Destination { label: Text, fd: Fd, pub readonly approval: Approval }

// The file isn't truncated yet. It may be neither one of `opened` nor one of `other_inputs`.
pub fn open(path: Str?, opened: [OpenFile], other_inputs: [Input]) -> Destination {
  name = path
    else return Destination { label: "standard error", fd: 2, approval: truncation.approve([], []) }

  label = "--report {name}"
  fd = about(label, () => Descriptors.open(system.raw_name_bytes(name), :write, creates: true))
  facts = about(label, () => Descriptors.describe(fd))
  var outputs = List<Output>()
  if facts.file_type == :regular { outputs.push(Output { label, file: facts.file, fd }) }
  in_use = opened.map(file => file.as_input()) + other_inputs
  Destination { label, fd, approval: truncation.approve(in_use, outputs) }
}

// The command may share standard error, and may have left it non-blocking.
pub fn Destination.write(self, report: Str) {
  about("the report was lost: {@label}", () => {
    var done = 0
    while done < report.size {
      size = Streams.write(@fd, report.bytes[done..])
      if size == 0 {
        _ = Events.wait([Watch { fd: @fd, is_for_writing: true }], none)
      }

      done += size
    }
  })
}
