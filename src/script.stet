// Follows the command's #! lines as Linux will, since by the time that an exec fails the outputs
// are empty.

import system
import ./failure { Failure, about }
import ./kernel { Descriptors, Errno }
import ./program { Program, not_runnable }
import ./truncation { UsedFile }

// These are Linux's limits.
const head_size = 256
const max_interpreters = 5

// Why the last file of a chain can't be run.
pub type Fault = unreachable(Errno) | forbidden | no_line | no_name | cut_short(List<u8>) | too_deep

// What a file's first bytes make it.
type Format = binary | script(interpreter: List<u8>) | broken(Fault)

// The command's interpreter, that one's interpreter and so on, as far as they could be followed.
pub type Chain {
  label: Text,
  pub readonly interpreters: List<List<u8>> = [],
  pub readonly fault: Fault? = none,
}

// Whether each file from `command` on may be run and names the next, and the last is a binary or
// can't be read.
pub spec fn Chain.can_start(self, command: [u8]) -> Bool {
  @interpreters.size <= 5
    and are_linked(command, @interpreters)
    and ends_a_chain(file_at(@interpreters.size, command, @interpreters))
}

spec fn file_at(depth: Int, command: [u8], interpreters: [List<u8>]) -> [u8] {
  if interpreters.get(depth - 1) is some(path) { path[..] } else { command }
}

spec fn are_linked(command: [u8], interpreters: [List<u8>]) -> Bool {
  every depth, next in interpreters { is_script_for(file_at(depth, command, interpreters), next) }
}

spec fn is_script_for(file: [u8], interpreter: [u8]) -> Bool {
  Descriptors.may_run(file) returned true
    and any Descriptors.read_head(path, size) returned found {
      path == file
        and size == 256
        and found is some(head)
        and format_of(head) is :script(named)
        and named == interpreter
    }
}

spec fn ends_a_chain(file: [u8]) -> Bool {
  Descriptors.may_run(file) returned true
    and any Descriptors.read_head(path, size) returned found {
      path == file
        and size == 256
        and if found is some(head) { head.has(0) and not head.starts_with("#!") }
    }
}

pub fn follow(command: Program) -> Chain {
  claim if succeeds and result.fault is none { result.can_start(command.path) }

  var chain = Chain { label: shown(system.raw_name_bytes(command.name)) }, path = copy command.path
  loop {
    invariant path == file_at(chain.interpreters.size, command.path, chain.interpreters)

    may_run = Descriptors.may_run(path) catch errno { return chain.broken_by(:unreachable(errno)) }
    if not may_run { return chain.broken_by(:forbidden) }
    if chain.interpreters.size > max_interpreters { return chain.broken_by(:too_deep) }

    // Linux can run a file that this user may not read, so that one is left to the exec.
    head = about(shown(path), () => Descriptors.read_head(path, head_size)) else return chain
    match format_of(head) {
      :binary => return chain
      :broken(fault) => return chain.broken_by(fault)
      :script(interpreter) => path = interpreter
    }

    chain.interpreters.push(path)
  }
}

fn Chain.broken_by(self, fault: Fault) -> Chain { Chain { ..self, fault } }

fn format_of(head: [u8]) -> Format {
  line = head.strip_prefix("#!") else return if head.has(0) { :binary } else { :broken(:no_line) }
  start = line.find_where(byte => byte is not ' ' | '\t') else return :broken(:no_name)
  rest = line[start..]
  match rest.find_where(byte => byte is ' ' | '\t' | '\n' | 0) {
    some(0) => :broken(:no_name)
    some(end) => :script(rest[..end])
    none => if head.size < head_size { :script(rest) } else { :broken(:cut_short(rest)) }
  }
}

// Whether `inputs` has each interpreter's file, if the command can be started.
pub spec fn Chain.is_among(self, inputs: [UsedFile]) -> Bool {
  @fault is not none or every interpreter in @interpreters {
    any input in inputs { Descriptors.identify(interpreter) returned input.file }
  }
}

// A broken chain has none, since `check` refuses it whatever the layout is.
pub fn Chain.as_inputs(self) -> List<UsedFile> {
  claim if succeeds { @is_among(result) }

  if @fault is not none { return [] }
  var inputs = List<UsedFile>()
  for path in @interpreters {
    label = "the interpreter {shown(path)}"
    inputs.push(UsedFile { file: about(label, () => Descriptors.identify(path)), label })
  }

  inputs
}

// Refuses a command that Linux couldn't start.
pub fn Chain.check(self) {
  fault = @fault else return
  links = @interpreters.map(path => "interpreter {shown(path)}: ").join("")
  fail Failure { message: "{@label}: {links}{fault.message()}", exit_code: not_runnable }
}

fn Fault.message(self) -> Text {
  match self {
    :unreachable(errno) => errno.message()
    :forbidden => "it isn't a program that you may run"
    :no_line => "it has no #! line"
    :no_name => "its #! line names no interpreter"
    :cut_short(name) => "its #! line is too long for Linux, which only reads {shown(name)}"
    :too_deep => "the chain is circular, or too long for Linux"
  }
}

fn shown(name: [u8]) -> Text { system.decode_file_name(name).replace("\r", `\r`) }
