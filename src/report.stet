// What the operator is told after a run.

import json { Json }
import printf
import unix
import ./failure { launcher_failed }
import ./holders { Descendant, Holder, Policy }
import ./kernel { Ending, Pid, Signal }
import ./layout { Fd }
import ./pid_file
import ./signalling { Stopped, Survivor }
import ./verify { Verified }

const still_held: u8 = 123
const out_of_time: u8 = 124

// A command that survived being stopped has no `ending`. `timed_out` and `stopped` are none unless
// an option allowed stopping, and `survivors` unless there are some, so that JSON leaves them out.
pub data Report {
  command: Text,
  pid: Pid,
  ending: Ending?,
  verified: Verified,
  rows: List<Row>,
  hidden: List<Descendant> = [],
  was_search_complete: Bool = true,
  timed_out: Bool? = none,
  stopped: List<Stopped>? = none,
  survivors: List<Survivor>? = none,
  pid_file_error: Text? = none,
}

Report is Json { rows as "openings" }

pub data Row { declaration: Text, numbers: List<Fd>, usage: Usage, holders: List<Holder> = [] }

// The kernel keeps no count for a terminal, a device or someone else's pipe.
pub type Usage =
  | file(FileUse)
  | feed(FeedUse)
  | capture(CaptureUse)
  | lock(LockUse)
  | unmeasured
  | not_measured_in_time

Usage is Json { tag = :member("type") }

pub data Change { before: Int, after: Int }

// A file that's appended to has no position worth giving.
pub data FileUse { position: Change?, size: Change }

// After an error, `bytes_read` is only the most that can have been read.
pub data FeedUse { bytes_read: Int, was_all_read: Bool, error: Text? }

// A capture `was_cut_off` if someone still had it open to write when the launcher stopped reading.
pub data CaptureUse { bytes_written: Int, bytes_saved: Int, was_cut_off: Bool, error: Text? }

pub data LockUse { was_held_to_end: Bool }

pub spec fn shows_an_error(usage: Usage) -> Bool {
  usage is :feed(FeedUse { error: some(_), .. }) | :capture(CaptureUse { error: some(_), .. })
}

fn Usage.has_failed(self) -> Bool {
  match self {
    :feed(feed) => feed.error is not none
    :capture(capture) => capture.error is not none
    :file(_) | :lock(_) | :unmeasured | :not_measured_in_time => false
  }
}

// Whether it shows that nothing is still held, and leaves no doubt of that.
pub spec fn Report.is_all_clear(self) -> Bool {
  @was_search_complete and @hidden.is_empty() and every row in @rows {
    row.holders.is_empty() and if row.usage is :capture(capture) { not capture.was_cut_off }
  }
}

fn Report.may_have_holders(self) -> Bool {
  @rows.any(row => not row.holders.is_empty() or row.was_cut_off())
    or not @hidden.is_empty()
    or not @was_search_complete
}

fn Row.was_cut_off(self) -> Bool { @usage is :capture(capture) and capture.was_cut_off }

pub fn Report.exit_code(self, policy: Policy) -> u8 {
  claim if any row in @rows { shows_an_error(row.usage) } {
    result == 125
  } else if @timed_out == true or @ending is none {
    result == 124
  } else {
    @ending is some(ending) and match ending {
      :exited(0) => result == if policy == :name or @is_all_clear() { 0 } else { 123 }
      :exited(code) => result == code
      :killed(signal) => result == 128 + signal
    }
  }

  if @rows.any(row => row.usage.has_failed()) { return launcher_failed }
  if @timed_out == true { return out_of_time }
  ending = @ending else return out_of_time
  match ending {
    :exited(0) if policy != :name and @may_have_holders() => still_held
    :exited(code) => code
    :killed(signal) => u8(128 + signal)
  }
}

pub fn Report.json(self) -> Text {
  claim result.size > 0 and json.spells(result.bytes[..result.size - 1], self)

  "{json.encode(self)}\n"
}

pub fn Report.text(self) -> Text {
  claim every row in @rows {
    result.contains("{printf.replace_control_chars(row.headline())}\n")
  }

  // No name may add a line, or send codes to the terminal.
  lines = @lines().map(line => "{printf.replace_control_chars(line)}\n")
  lines.join("")
}

fn Report.lines(self) -> List<Text> {
  claim every row in @rows { result.has(row.headline()) }

  count = @rows.sum(row => row.numbers.size).with_noun("descriptor", "descriptors")
  caveat = if @verified == :fully { "" } else { " (the kernel wouldn't say which are shared)" }
  var lines: List<Text> = [
    "exactfd: {@command} (pid {@pid}) {describe(@ending)}",
    "exactfd: it started with {count}, verified as declared{caveat}",
  ]

  for at, row in @rows {
    invariant every done in @rows[..at] { lines.has(done.headline()) }

    lines.append(row.lines())
  }

  if @timed_out == true { lines.push("exactfd: the time limit ran out") }
  if @stopped is some(stopped) { lines.append(stopped.map(stopped_line)) }
  if @survivors is some(survivors) { lines.append(survivors.map(survivor_line)) }

  for process in @hidden {
    lines.push("exactfd: {process.name} (pid {process.pid}) lingers, and can't be looked inside")
  }

  if not @was_search_complete { lines.push("exactfd: the search for holders was cut short") }
  if @pid_file_error is some(reason) { lines.push(pid_file.complaint(reason)) }

  lines
}

fn Row.headline(self) -> Text {
  claim result.starts_with("  {@declaration}: ")
  claim if @usage is :capture(capture) {
    if capture.error is some(error) {
      result.ends_with(" were saved: {error}")
    } else if capture.was_cut_off {
      result.ends_with(", and was cut off while still open")
    }
  }

  "  {@declaration}: {@usage.text()}"
}

fn Row.lines(self) -> List<Text> {
  claim result.has(@headline())

  var lines: List<Text> = [@headline()]
  for holder in @holders {
    numbers = with_commas(holder.descriptors)
    lines.push("    still held by {holder.name} (pid {holder.pid}) as {numbers}")
  }

  if @holders.is_empty() and @was_cut_off() {
    lines.push("    still held by a process that wasn't found among the descendants")
  }

  lines
}

fn stopped_line(process: Stopped) -> Text {
  line = "exactfd: sent {signal_name(process.signal)} to {process.name} (pid {process.pid})"
  if process.held.is_empty() { line } else { "{line}, which held {with_commas(process.held)}" }
}

fn survivor_line(process: Survivor) -> Text {
  line = "exactfd: {process.name} (pid {process.pid}) survived"
  if process.refusal is some(reason) { "{line}, and a signal was refused: {reason}" } else { line }
}

fn with_commas(numbers: [Fd]) -> Text { numbers.map(fd => "{fd}").join(",") }

fn describe(ending: Ending?) -> Text {
  match ending {
    some(:exited(code)) => "exited with {code}"
    some(:killed(signal)) => "was killed by {signal_name(signal)}"
    none => "is still running"
  }
}

fn signal_name(signal: Signal) -> Text {
  kind = unix.SignalKind.of_number(signal) else return "signal {signal}"
  "SIG{kind.name.upper_ascii()}"
}

fn Usage.text(self) -> Text {
  match self {
    :file(file) => {
      position = file.position else return "size {file.size.text()}"
      "position {position.text()}, size {file.size.text()}"
    }
    :feed(feed) => feed.text()
    :capture(capture) => capture.text()
    :lock(lock) => if lock.was_held_to_end {
      "locked to the end"
    } else {
      "unlocked during the run"
    }
    :unmeasured => "not measured, since it has no position"
    :not_measured_in_time => "couldn't be measured in time"
  }
}

fn FeedUse.text(self) -> Text {
  bytes = @bytes_read.with_noun("byte", "bytes")
  if @error is some(error) { return "read at most {bytes}, and the feed failed: {error}" }
  if @was_all_read { "read {bytes}, which was all" } else { "read {bytes}, and left the rest" }
}

fn CaptureUse.text(self) -> Text {
  written = @bytes_written.with_noun("byte", "bytes")
  saved = @bytes_saved.with_commas()
  if @error is some(error) {
    return "wrote at least {written}, and only {saved} were saved: {error}"
  }

  var text = "wrote {written}"
  if @bytes_saved < @bytes_written { text.add(" ({saved} delivered so far)") }
  if @was_cut_off { text.add(", and was cut off while still open") }
  text
}

fn Change.text(self) -> Text {
  before = @before.with_commas()
  if @before == @after { "stayed {before}" } else { "{before} -> {@after.with_commas()}" }
}
