// A file that declarations were read from. It may be replaced while the run waits for a lock or a
// pipe, so both the file that was read and the one that now has its name are inputs.

import system
import ./failure { about }
import ./kernel { Descriptors, FileId, no_such_file }
import ./layout { Fd }
import ./truncation { UsedFile }

// While `fd` is open, no new file can be given this one's inode.
pub data LayoutFile { label: Text, path: List<u8>, fd: Fd }

pub fn hold(name: Str) -> LayoutFile {
  claim if succeeds {
    result.path == system.raw_name_bytes(name) and Descriptors.open(result.path) returned result.fd
  }

  label = "--layout {name}"
  path = system.raw_name_bytes(name)
  LayoutFile {
    fd: about(label, () => Descriptors.open(path, :neither, creates: false)),
    label,
    path,
  }
}

// Whether `inputs` has the file that's held, and any that has its name.
pub spec fn LayoutFile.is_among(self, inputs: [UsedFile]) -> Bool {
  any Descriptors.describe(fd) returned facts { fd == @fd and has_file(inputs, facts.file) }
    and (@has_lost_its_name()
      or any Descriptors.identify(path) returned id { path == @path and has_file(inputs, id) })
}

pub spec fn LayoutFile.has_lost_its_name(self) -> Bool {
  Descriptors.identify(@path) failed no_such_file
}

spec fn has_file(inputs: [UsedFile], id: FileId) -> Bool {
  any input in inputs { input.file == id }
}

pub fn LayoutFile.as_inputs(self) -> List<UsedFile> {
  claim if succeeds { @is_among(result) }

  about(@label, () => {
    held = UsedFile { label: @label, file: Descriptors.describe(@fd).file }
    named = Descriptors.identify(@path) catch errno {
      if errno == no_such_file { return [held] }
      fail errno
    }

    [held, UsedFile { label: @label, file: named }]
  })
}
