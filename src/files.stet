// Opens the files of a layout, without truncating any.

import system
import ./checked_path { CheckedPath }
import ./descriptor_name
import ./failure { Failure, about }
import ./kernel { Facts, FileId, Descriptors }
import ./layout { Access, Fd, Layout, Mode, Opening }
import ./locks
import ./truncation { UsedFile, Output }

// An opening's file, as the launcher holds it.
pub data OpenFile { opening: Opening, fd: Fd, facts: Facts }

// Whether the kernel gave `file` its descriptor, as its opening asks, and its facts.
pub spec fn is_opened_as_declared(file: OpenFile) -> Bool {
  Descriptors.describe(file.fd) returned file.facts and match file.opening.origin {
    :inherited(from) => file.fd == from and Descriptors.is_inherited(from) returned true
    :file(mode, path) => Descriptors.open(
      system.raw_name_bytes(path),
      access_for(mode),
    ) returned file.fd
      or (mode is :write | :capture
        and descriptor_name.was_found(system.raw_name_bytes(path), appends: true)
        and Descriptors.open(system.raw_name_bytes(path), :append) returned file.fd)
  }
}

// Whether each file has a number, and no number belongs to two of them.
pub spec fn have_own_numbers(files: [OpenFile]) -> Bool {
  every at, file in files {
    file.opening.numbers.size > 0 and every other_at, other in files {
      every number in file.opening.numbers {
        other_at == at or not other.opening.numbers.has(number)
      }
    }
  }
}

spec fn access_for(mode: Mode) -> Access {
  match mode {
    :read | :feed | :lock | :shared_lock => :read
    :write | :capture => :write
    :append => :append
    :update => :read_write
  }
}

// Whether each file that the layout reads has been seen to exist.
pub spec fn has_found_inputs(declared: Layout) -> Bool {
  every opening in declared.openings {
    if opening.origin is :file(:read | :update | :feed, path) {
      Descriptors.identify(system.raw_name_bytes(path)) returned _
        or Descriptors.open(system.raw_name_bytes(path), creates: false) returned _
    }
  }
}

pub fn find_inputs(declared: Layout) {
  claim if succeeds { has_found_inputs(declared) }

  for opening in declared.openings {
    if opening.origin is :file(mode, path) and mode.is_input {
      _ = about(opening.label(), () => Descriptors.identify(system.raw_name_bytes(path)))
    }
  }
}

// Returns them in the layout's order. The locks come first, so that the other files are as the last
// holder left them. The outputs come last, so that a missing input isn't created by one of them.
pub fn open_all(declared: Layout, lock_wait: Duration) -> List<OpenFile> {
  claim if succeeds {
    is_permutation(result.map(file => file.opening), declared.openings)
  }

  claim if succeeds {
    every file in result { is_opened_as_declared(file) and locks.has_its_lock(file) }
  }

  claim if succeeds { have_own_numbers(result) }

  // No other file is opened until the locks are held.
  claim before open(_) { locks.take_all(declared) returned _ }

  // A missing input is never created, whatever other name leads to it.
  claim before Descriptors.open(_, _, creates) { not creates or has_found_inputs(declared) }

  var files = locks.take_all(declared, lock_wait)
  others = declared.openings.filter(opening => not opening.is_lock())
  in_order = others.sorted_by(opening => opening.origin is :file(mode, _) and not mode.is_input)
  spec locked = files.map(file => file.opening)
  for at, opening in in_order {
    invariant files.map(file => file.opening) == locked + in_order[..at]

    files.push(open(opening))
  }

  prove is_permutation(locked + in_order, declared.openings)
  prove is_permutation(files.map(file => file.opening), declared.openings)
  files.sort_by(file => file.opening.first_number())
  files
}

fn open(opening: Opening) -> OpenFile {
  claim if succeeds { result.opening == opening and is_opened_as_declared(result) }

  label = opening.label()
  fd = match opening.origin {
    :inherited(from) if Descriptors.is_inherited(from) => from
    :inherited(from) => fail Failure { message: "{label}: descriptor {from} isn't open" }
    :file(mode, path) => CheckedPath(label, path).open(mode.access, creates: not mode.is_input)
  }

  OpenFile.new(opening, fd)
}

pub fn OpenFile.new(opening: Opening, fd: Fd) -> OpenFile {
  OpenFile { opening, fd, facts: about(opening.label(), () => Descriptors.describe(fd)) }
}

// Opening a file can change the inode of one that's already open, as when overlayfs copies it up.
// So files are only compared by the facts from after the last open.
pub fn describe_again(files: [OpenFile]) -> List<OpenFile> {
  claim if succeeds {
    result.size == files.size and every at, file in result {
      file.opening == files[at].opening and file.fd == files[at].fd
    }
  }

  claim if succeeds {
    every file in result { Descriptors.describe(file.fd) returned file.facts }
  }

  claim if succeeds {
    result.map(file => file.opening) == files.map(file => file.opening)
  }

  claim if succeeds and have_own_numbers(files) { have_own_numbers(result) }

  var described = List<OpenFile>()
  for file in files {
    described.push(OpenFile { ..file, facts: file.current_facts() })
  }

  described
}

pub fn OpenFile.current_facts(self) -> Facts {
  about(@opening.label(), () => Descriptors.describe(@fd))
}

fn OpenFile.is_input(self) -> Bool {
  match @opening.origin {
    :file(mode, _) => mode.is_input
    :inherited(_) => @facts.can_read
  }
}

fn OpenFile.is_written(self) -> Bool {
  match @opening.origin {
    :file(mode, _) => mode.access.can_write
    :inherited(_) => @facts.can_write
  }
}

// Only a regular file loses anything, so /dev/null or a terminal can be both read and written.
fn OpenFile.is_output(self) -> Bool {
  @opening.origin is :file(mode, _) and mode.truncates and @facts.file_type == :regular
}

// Whether this file is to be emptied, unless it was opened to append.
pub spec fn is_output(file: OpenFile) -> Bool {
  file.opening.origin is :file(:write | :capture, _) and file.facts.file_type == :regular
}

pub spec fn is_read(file: OpenFile) -> Bool {
  file.opening.origin is :file(:read | :update | :feed, _)
    or (file.opening.origin is :inherited(_) and file.facts.can_read)
}

// Whether no output is a file that the layout reads, or one of `other_inputs`.
pub spec fn outputs_spare_inputs(files: [OpenFile], other_inputs: [UsedFile]) -> Bool {
  every output in files {
    if is_output(output) {
      every input in files {
        if is_read(input) { input.facts.file != output.facts.file }
      } and every input in other_inputs { input.file != output.facts.file }
    }
  }
}

pub fn inputs_among(files: [OpenFile]) -> List<UsedFile> {
  files.filter(file => file.is_input()).map(file => file.as_used())
}

// Returns the layout's outputs. Fails if one is also among its inputs, or `other_inputs`.
pub fn check_outputs(files: [OpenFile], other_inputs: [UsedFile]) -> List<Output> {
  claim succeeds == outputs_spare_inputs(files, other_inputs)

  // Every output is there, and says whether it appends.
  claim if succeeds {
    every file in files {
      if is_output(file) {
        any output in result {
          output.fd == file.fd and output.is_appending == file.facts.is_appending
        }
      }
    }
  }

  // Nothing else is.
  claim if succeeds {
    every output in result {
      any file in files {
        file.fd == output.fd
          and file.facts.file == output.file
          and is_output(file)
          and file.facts.is_appending == output.is_appending
      }
    }
  }

  outputs = files.filter(file => file.is_output()).map(file => file.as_output())
  truncation.check_apart(
    outputs.map(output => output.as_used()),
    inputs_among(files) + other_inputs,
  )
  outputs
}

// Whether no capture's regular file is also standard error, or that of another writable opening.
pub spec fn captures_are_sole_writers(files: [OpenFile], standard_error: FileId) -> Bool {
  every at, capture in files {
    if capture.opening.origin is :file(:capture, _) and capture.facts.file_type == :regular {
      capture.facts.file != standard_error and every other_at, other in files {
        if other_at != at and other.facts.file == capture.facts.file {
          other.opening.origin is :file(:read | :feed | :lock | :shared_lock, _)
            or (other.opening.origin is :inherited(_) and not other.facts.can_write)
        }
      }
    }
  }
}

// A capture is saved from a position of its own, so it and another writer of its file would
// overwrite each other. Standard error counts even if the report goes elsewhere, since the
// launcher's messages still go there.
pub fn check_captures(files: [OpenFile], standard_error: FileId) {
  claim succeeds == captures_are_sole_writers(files, standard_error)

  var first_captures = Map<FileId, Size>()
  for at, file in files {
    invariant every id, first in first_captures {
      first < at and files[first].facts.file == id and files[first].is_regular_capture()
    }

    invariant every done in files[..at] {
      if done.is_regular_capture() { first_captures.has(done.facts.file) }
    }

    if file.is_regular_capture() { _ = first_captures.get_or_insert(file.facts.file, at) }
  }

  for at, file in files {
    if file.is_written() and first_captures.get(file.facts.file) is some(first) and first != at {
      fail files[first].clash_with(file.opening.label())
    }
  }

  if first_captures.get(standard_error) is some(first) {
    fail files[first].clash_with("standard error")
  }
}

// Whether writing to `standard_error` can't overwrite the file of a write, an append or an update.
pub spec fn are_safe_from(files: [OpenFile], standard_error: Facts) -> Bool {
  standard_error.file_type != :regular
    or not standard_error.can_write
    or standard_error.is_appending
    or every file in files {
      if file.opening.origin is :file(:write | :append | :update, _) {
        file.facts.file != standard_error.file
      }
    }
}

// The first of `files` that writing to `standard_error` would overwrite.
pub fn first_overwritten(files: [OpenFile], standard_error: Facts) -> OpenFile? {
  claim (result is none) == are_safe_from(files, standard_error)

  overwrites = standard_error.file_type == :regular
    and standard_error.can_write
    and not standard_error.is_appending
  if not overwrites { return none }
  copy files.first_where(file => {
    file.opening.origin is :file(:write | :append | :update, _)
      and file.facts.file == standard_error.file
  })
}

fn OpenFile.is_regular_capture(self) -> Bool {
  @opening.origin is :file(:capture, _) and @facts.file_type == :regular
}

pub fn OpenFile.clash_with(self, writer: Str) -> Failure {
  Failure { message: "{@opening.label()} would write the same file as {writer}" }
}

pub fn OpenFile.as_used(self) -> UsedFile {
  UsedFile { label: @opening.label(), file: @facts.file }
}

fn OpenFile.as_output(self) -> Output {
  Output { label: @opening.label(), file: @facts.file, fd: @fd, is_appending: @facts.is_appending }
}
