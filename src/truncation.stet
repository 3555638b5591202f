// The only code that truncates a file. Files are compared once they're open, and the descriptor
// that was compared is the one that's truncated, so no link or rename can come in between.

import ./failure { Failure, about }
import ./kernel { FileId, Descriptors }
import ./layout { Fd }

// A file that the run uses in any way. `label` names that use in a message.
pub data UsedFile { label: Text, file: FileId }

// The regular file of a write, a capture or the report.
pub data Output { label: Text, file: FileId, fd: Fd, is_appending: Bool }

pub fn Output.as_used(self) -> UsedFile { UsedFile { label: @label, file: @file } }

// Refuses the first of `rewritten` that's also one of `spared`, and names its last use there.
pub fn check_apart(rewritten: [UsedFile], spared: [UsedFile]) {
  claim succeeds == every one in rewritten {
    every other in spared { other.file != one.file }
  }

  labels = Map.of(spared, other => (other.file, other.label))
  for one in rewritten {
    if labels.get(one.file) is some(other) {
      fail Failure { message: "{one.label} would truncate the same file as {other}" }
    }
  }
}

// The outputs that are to be truncated.
pub type Approval { pub readonly outputs: List<Output> }
  claim every output in @outputs { not output.is_appending }

// Call this with all of a run's outputs, once they've passed `check_apart`. One that appends is
// refused for a seal as any other is, and is then left out.
pub fn approve(outputs: [Output]) -> Approval {
  claim if succeeds {
    every output in outputs { output.is_appending or result.outputs.has(output) }
  }

  claim if succeeds {
    every output in result.outputs { outputs.has(output) }
  }

  for output in outputs {
    about(output.label, () => Descriptors.check_seals(output.fd))
  }

  Approval { outputs: outputs.filter(output => not output.is_appending) }
}

pub fn Approval.truncate(self) {
  claim before Descriptors.truncate(fd) {
    any output in @outputs { output.fd == fd }
  }

  claim if succeeds {
    every output in @outputs { Descriptors.truncate(output.fd) returned _ }
  }

  claim if fails { Descriptors.truncate failed _ }

  for output in @outputs { about(output.label, () => Descriptors.truncate(output.fd)) }
}
