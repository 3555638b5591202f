// The command to run. It's looked up first, so that a mistyped name truncates nothing.

import exec
import system
import ./failure { Failure, about }
import ./kernel { Errno, Descriptors }
import ./truncation { UsedFile }

// These are a shell's codes.
pub const not_runnable: u8 = 126
const not_found: u8 = 127

pub data Program { name: Text, path: List<u8>, arguments: List<List<u8>> }

// `words` has the command's name and then its arguments.
pub fn find(words: [Setting]) -> Program {
  require not words.is_empty()

  name = words[0]
  path = exec.which(name) else {
    if name.has('/') and exists(name) {
      fail Failure {
        message: "{name}: it isn't a program that you may run",
        exit_code: not_runnable,
      }
    }

    fail Failure { message: "{name}: command not found", exit_code: not_found }
  }

  Program {
    name: "{name}",
    path: system.raw_name_bytes(exec.path_argument(path)),
    arguments: words.map(word => system.raw_name_bytes(word)),
  }
}

fn exists(path: Str) -> Bool {
  _ = Descriptors.identify(system.raw_name_bytes(path)) catch _ { return false }
  true
}

pub fn Program.as_input(self) -> UsedFile {
  UsedFile { label: "the command {@name}", file: about(@name, () => Descriptors.identify(@path)) }
}

pub fn Program.exec_failure(self, errno: Errno) -> Failure {
  Failure { message: "{@name}: {errno.message()}", exit_code: not_runnable }
}
