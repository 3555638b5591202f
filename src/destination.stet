// Where the report goes: standard error, or a file that the layout doesn't use.

import io
import printf
import system
import ./checked_path { CheckedPath }
import ./descriptor_name
import ./failure { Failure, about }
import ./family { Family }
import ./files { OpenFile }
import ./kernel { Charge, Descriptors, Events, Facts, FileId, Porters, Streams, Watch }
import ./layout { Fd }
import ./proc
import ./relay
import ./truncation { UsedFile, Output }

const patience = 10s

pub type Destination { label: Text, pub readonly fd: Fd, pub readonly is_named: Bool }

pub spec fn is_unused(id: FileId, opened: [OpenFile], other_inputs: [UsedFile]) -> Bool {
  every file in opened { file.facts.file != id }
    and every input in other_inputs { input.file != id }
}

// The file isn't truncated yet.
pub fn open(path: Str?) -> Destination {
  claim if path is none { succeeds and result.fd == 2 }
  claim if succeeds { result.is_named == (path is not none) }
  claim if succeeds and path is some(given) {
    Descriptors.open(system.raw_name_bytes(given), :write, true) returned result.fd
      or (descriptor_name.was_found(system.raw_name_bytes(given), appends: true)
        and Descriptors.open(system.raw_name_bytes(given), :append, true) returned result.fd)
  }

  name = path else return Destination { label: "standard error", fd: 2, is_named: false }
  label = "--report {name}"
  fd = CheckedPath(label, name).open(:write, creates: true)
  Destination { label, fd, is_named: true }
}

// Returns the report's file, if it was named and is regular. Fails if it's then one of `opened` or
// `other_inputs`.
pub fn Destination.check_unused(self, opened: [OpenFile], other_inputs: [UsedFile]) -> Output? {
  claim if not @is_named { succeeds and result is none }

  // All that's returned is the report's own file, which the run doesn't otherwise use.
  claim if succeeds and result is some(output) {
    output.fd == @fd
      and any Descriptors.describe(described) returned found {
        described == output.fd
          and found.file == output.file
          and found.is_appending == output.is_appending
          and is_unused(found.file, opened, other_inputs)
      }
  }

  // Only a regular file that's in use is refused. Any other regular file is returned.
  claim every Descriptors.describe(_) returned found {
    if found.file_type == :regular {
      succeeds == is_unused(found.file, opened, other_inputs) and if succeeds { result is not none }
    } else {
      succeeds and result is none
    }
  }

  if not @is_named { return none }
  facts = about(@label, () => Descriptors.describe(@fd))
  if facts.file_type != :regular { return none }
  output = Output { label: @label, file: facts.file, fd: @fd, is_appending: facts.is_appending }
  truncation.check_apart([output.as_used()], opened.map(file => file.as_used()) + other_inputs)
  output
}

// Refuses a report to a standard error that would overwrite one of `opened`.
pub fn Destination.check_writers(self, opened: [OpenFile], standard_error: Facts) {
  claim succeeds == (@is_named or files.are_safe_from(opened, standard_error))

  if not @is_named and files.first_overwritten(opened, standard_error) is some(file) {
    fail file.clash_with("standard error")
  }
}

// Gives up on a pipe, a socket or a regular file if the report is unfinished after `patience`, and
// a descendant is still alive.
pub fn Destination.write(self, report: Str, opened: [OpenFile], descendants: Family) {
  claim before Streams.write(fd, _) { fd == @fd }
  claim if succeeds { relay.bytes_written(Streams.write.calls) == report.bytes }
  claim if succeeds { not relay.has_a_call_failed() } else { fails Failure { exit_code: 125, .. } }

  // While a descendant may be alive, those are only written by a porter, and only waited for with a
  // time limit.
  claim before Streams.write(_, _) {
    is_beyond_descendants(@fd)
      or any Porters.entrust(charges) returned _ { charges.has(Charge { fd: @fd, role: :sink }) }
  }

  claim before Events.wait(_, timeout) { timeout is not none or is_beyond_descendants(@fd) }

  facts = about(@loss(), () => Descriptors.describe(@fd))

  // Standard error may have passed `check_writers` by appending, which the command can turn off.
  if files.first_overwritten(opened, facts) is not none {
    about(@loss(), () => Descriptors.make_appending(@fd))
  }

  if facts.file_type is not :stream | :regular or not descendants.has_living_descendants() {
    _ = about(@loss(), () => @send(report.bytes, deadline: none))
    return
  }

  deadline = Clock.monotonic() + patience
  done = {
    Porters.entrust([Charge { fd: @fd, role: :sink }], command: none)
    @send(report.bytes, deadline)
  } catch errno {
    fail @give_up(errno.message())
  }

  if done < report.size {
    if descendants.has_living_descendants() {
      fail @give_up("it was unfinished after {patience}, and a descendant is still alive")
    }

    _ = about(@loss(), () => @send(report.bytes[done..], deadline: none))
  }

  Porters.dismiss()
}

// Whether `fd` is no pipe, socket or regular file, or else no descendant was left to block it.
spec fn is_beyond_descendants(fd: Fd) -> Bool {
  Family.has_living_descendants returned false
    or any Descriptors.describe(described) returned facts {
      described == fd and facts.file_type is not :stream | :regular
    }
}

// Returns how many bytes were written in time. The command may share standard error, and may have
// left it non-blocking.
fn Destination.send(self, bytes: [u8], deadline: MonotonicTime?) -> Size {
  claim if succeeds {
    result <= bytes.size and relay.bytes_written(Streams.write.calls) == bytes[..result]
  }

  claim if succeeds and deadline is none { result == bytes.size }

  var done = 0
  while done < bytes.size {
    invariant relay.bytes_written(Streams.write.calls) == bytes[..done]

    size = Streams.write(@fd, bytes[done..])
    done += size

    timeout = deadline.map(limit => limit - Clock.monotonic())
    if timeout is some(left) and left <= 0s { break }
    if size == 0 {
      _ = Events.wait([Watch { fd: @fd, is_for_writing: true }], timeout)
      if deadline is some(limit) { _ = family.reap_orphans(limit) }
    }
  }

  done
}

fn Destination.loss(self) -> Text { "the report was lost: {@label}" }

fn Destination.give_up(self, reason: Str) -> Failure {
  Porters.abandon(@fd)
  if @is_named {
    Streams.close(@fd) catch _ {}  // See `sign_off`.
  }

  Failure { message: "{@loss()}: {reason}", may_wait: false }
}

// Call this last, once a report has been given up. A pipe, a socket or a regular file only gets as
// much of `message` as it takes at once. Even exiting would wait to close a jammed pipe, so porters
// close them all.
pub fn sign_off(message: Str) {
  // There's nowhere left to tell of a failure.
  {
    blockable = proc.own_descriptors().filter(fd => {
      Descriptors.is_inherited(fd) and match Descriptors.describe(fd).file_type {
        :stream => true
        :regular => fd == 2
        :folder | :other => false
      }
    })

    if not blockable.has(2) { io.print_error(message) }
    if blockable.is_empty() { return }

    Porters.entrust(blockable.map(fd => Charge { fd, role: :sink }), command: none)
    if blockable.has(2) {
      lines = message.lines().map(line => "{printf.replace_control_chars(line)}\n")
      _ = Streams.write(2, lines.join(""))
    }

    for fd in blockable { Streams.close(fd) }
    Porters.dismiss()
  } catch _ {}
}
