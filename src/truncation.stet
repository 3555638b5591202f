// The only code that truncates a file. Files are compared once they're open, and the descriptor
// that was compared is the one that's truncated, so no link or rename can come in between.

import ./failure { Failure, about }
import ./kernel { FileId, Descriptors }
import ./layout { Fd }

pub data Input { label: Text, file: FileId }

// One that appends is refused as any other is, but is never truncated.
pub data Output { label: Text, file: FileId, fd: Fd, is_appending: Bool = false }

// Outputs that are safe to truncate.
pub type Approval { pub readonly inputs: List<Input>, pub readonly outputs: List<Output> }
  claim are_apart(@inputs, @outputs)

spec fn are_apart(inputs: [Input], outputs: [Output]) -> Bool {
  every output in outputs {
    every input in inputs { input.file != output.file }
  }
}

pub fn approve(inputs: [Input], outputs: [Output]) -> Approval {
  claim succeeds == are_apart(inputs, outputs)
  claim if succeeds { result.inputs == inputs and result.outputs == outputs }

  by_file = Map.of(inputs, input => (input.file, input.label))
  for output in outputs {
    if by_file.get(output.file) is some(input) {
      fail Failure { message: "{output.label} would truncate the same file as {input}" }
    }
  }

  Approval { inputs, outputs }
}

// Call this on every approval before any is carried out.
pub fn Approval.check_seals(self) {
  for output in @outputs {
    about(output.label, () => Descriptors.check_seals(output.fd))
  }
}

pub fn Approval.truncate(self) {
  claim before Descriptors.truncate(fd) {
    any output in @outputs {
      output.fd == fd
        and not output.is_appending
        and every input in @inputs { input.file != output.file }
    }
  }

  claim if succeeds {
    every output in @outputs {
      output.is_appending or Descriptors.truncate(output.fd) returned _
    }
  }

  claim if fails { Descriptors.truncate failed _ }

  for output in @outputs {
    if not output.is_appending { about(output.label, () => Descriptors.truncate(output.fd)) }
  }
}
