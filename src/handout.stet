// The launcher's side of the descriptors that it hands to the command, from before the fork until
// it has measured how each was used.

import ./failure { Failure, about }
import ./files { OpenFile }
import ./holders { Findings, Target }
import ./kernel { Charge, Descriptors, Facts, Pid, Porters, Streams, jammed }
import ./layout { Fd }
import ./locks
import ./pipes { Pipes }
import ./proc
import ./report { Change, FileUse, Row, Usage }

// A regular file that has a position, as the command first had it.
data Start { facts: Facts, position: Int }

// `at_start` is kept by the openings' first numbers.
pub type Handout {
  pub readonly opened: List<OpenFile>,
  pub pipes: Pipes,
  at_start: Map<Fd, Start> = Map(),
}
  claim files.have_own_numbers(@opened)

pub fn Handout.new(take opened: List<OpenFile>) -> Handout {
  proved require files.have_own_numbers(opened)
  claim if succeeds {
    result.opened == opened and result.pipes.are_for(opened) and result.pipes.are_open()
  }

  claim if succeeds {
    every file in opened { result.pipes.connect(result.source_of(file), file) }
  }

  Handout { pipes: pipes.open_all(opened), opened }
}

fn Handout.source_of(self, file: OpenFile) -> Fd { @pipes.command_end(file.opening) else file.fd }

// Whether the command gets the file itself, and not a pipe that leads to it.
fn Handout.is_direct(self, file: OpenFile) -> Bool { @pipes.command_end(file.opening) is none }

// The launcher's descriptor for each of the command's numbers.
pub fn Handout.sources(self) -> Map<Fd, Fd> {
  claim every file in @opened {
    every number in file.opening.numbers { result.get(number) == @source_of(file) }
  }

  claim every number, _ in result {
    any file in @opened { file.opening.numbers.has(number) }
  }

  var sources = Map<Fd, Fd>()
  for file in @opened {
    for number in file.opening.numbers { sources[number] = @source_of(file) }
  }

  sources
}

pub fn Handout.targets(self) -> List<Target> {
  @opened.map(file => {
    entry = about(file.opening.label(), () => proc.own_entry(@source_of(file)))
    is_stream = not @is_direct(file) or file.facts.file_type == :stream
    Target { opening: file.opening, entry, own_copy: if is_stream { none } else { file.fd } }
  })
}

// If the command closes a stream, whoever is at the other end should find out at once. So the
// launcher closes its own copies, apart from its standard error, which is for its messages.
pub fn Handout.hand_over(self, command: Pid) {
  @pipes.hand_over(@opened, command)
  for file in @opened {
    if @is_direct(file) and file.facts.file_type == :stream and file.fd != 2 {
      Streams.close(file.fd)
    }
  }
}

pub fn Handout.start_measuring(edit self) {
  claim if fails { Descriptors.describe failed _ }
  claim identical(@pipes, old @pipes) and @opened == old @opened

  for file in @opened {
    if @is_direct(file) and file.facts.file_type == :regular {
      position = Descriptors.position(file.fd) else continue
      @at_start[file.opening.first_number()] = Start { facts: file.current_facts(), position }
    }
  }
}

// Whether `row` has the file's numbers, and tells the truth about its pipe if it has one.
pub spec fn Handout.is_row_for(self, row: Row, file: OpenFile) -> Bool {
  row.numbers == file.opening.numbers
    and row.numbers.first() is some(first)
    and @pipes.bear_out(first, row.usage)
}

// Stops the pipes, and says what became of each opening.
pub fn Handout.stop(edit self, findings: Findings, has_descendants: Bool) -> List<Row> {
  proved require @pipes.are_for(@opened)
  claim @pipes.follow(old @pipes)
  claim succeeds or fails Failure { exit_code: 125, .. }
  claim if succeeds and @pipes.have_an_error() {
    any row in result { report.shows_an_error(row.usage) }
  }

  claim if succeeds {
    result.size == @opened.size and every at, file in @opened { @is_row_for(result[at], file) }
  }

  claim if succeeds {
    every row in result { row.holders == findings.holders_of(row.numbers) }
  }

  pipe_usages = @pipes.stop()
  can_measure = not has_descendants or @entrust_measuring()
  var rows = List<Row>()
  for at, file in @opened {
    invariant rows.size == at and every done in 0..at { @is_row_for(rows[done], @opened[done]) }

    first = file.opening.first_number()
    rows.push(Row {
      declaration: file.opening.label(),
      numbers: file.opening.numbers,
      usage: pipe_usages.get(first) else @direct_usage(file, can_measure),
      holders: findings.holders.get(first) else [],
    })
  }

  if has_descendants { Porters.dismiss() }
  rows
}

// A descendant may be blocked on a file, as on a mount that has hung. Returns false if no porter
// can be started.
fn Handout.entrust_measuring(self) -> Bool {
  charges = @opened
    .filter(file => not file.opening.is_lock() and @at_start.has(file.opening.first_number()))
    .map(file => Charge { fd: file.fd, role: :file })
  if charges.is_empty() { return true }
  Porters.entrust(charges, command: none) catch _ { return false }
  true
}

// The launcher's copy of a descriptor shares its position with the command's.
fn Handout.direct_usage(self, file: OpenFile, can_measure: Bool) -> Usage {
  claim if succeeds {
    result is :file(_) | :lock(_) | :unmeasured | :not_measured_in_time
  }

  if file.opening.is_lock() { return locks.usage_of(file) }
  start = @at_start.get(file.opening.first_number()) else return :unmeasured
  if not can_measure { return :not_measured_in_time }

  label = file.opening.label()
  size = about(label, () => size_in_time(file.fd)) else return :not_measured_in_time
  end = about(label, () => proc.own_position(file.fd))
  :file(FileUse {
    position: if only_appends(start.facts) {
      none
    } else {
      Change { before: start.position, after: end }
    },
    size: Change { before: start.facts.size, after: size },
  })
}

fn size_in_time(fd: Fd) -> Int? {
  Streams.file_size(fd) catch errno {
    if errno == jammed { return none }
    fail errno
  }
}

// Each write jumps to the end, so the position of such a descriptor adds nothing to its size. If it
// can be read too, the position shows the reading.
fn only_appends(facts: Facts) -> Bool {
  facts.is_appending and facts.can_write and not facts.can_read
}
