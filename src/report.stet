// What the operator is told after a run.

import printf
import unix
import ./kernel { Ending, Pid }
import ./layout { Opening }
import ./verify { Verified }

pub data Report { command: Text, pid: Pid, ending: Ending, verified: Verified, rows: List<Row> }

pub data Row { opening: Opening, usage: Usage }

// The kernel keeps no count for a terminal, a device or someone else's pipe.
pub type Usage = file(FileUse) | unmeasured

pub data Change { before: Int, after: Int }

// A file that's appended to has no position worth giving.
pub data FileUse { position: Change?, size: Change }

pub fn Report.exit_code(self) -> u8 {
  match @ending {
    :exited(code) => code
    :killed(signal) => u8(128 + signal)
  }
}

pub fn Report.text(self) -> Text {
  count = @rows.sum(row => row.opening.numbers.size).with_noun("descriptor", "descriptors")
  caveat = if @verified == :fully { "" } else { " (the kernel wouldn't say which are shared)" }
  var lines: List<Text> = [
    "exactfd: {@command} (pid {@pid}) {describe(@ending)}",
    "exactfd: it started with {count}, verified as declared{caveat}",
  ]

  for row in @rows { lines.push("  {row.opening.label()}: {row.usage.text()}") }

  // No name may add a line, or send codes to the terminal.
  lines.map(line => "{printf.replace_control_chars(line)}\n").join("")
}

fn describe(ending: Ending) -> Text {
  match ending {
    :exited(code) => "exited with {code}"
    :killed(signal) => {
      kind = unix.SignalKind.of_number(signal) else return "was killed by signal {signal}"
      "was killed by SIG{kind.name.upper_ascii()}"
    }
  }
}

fn Usage.text(self) -> Text {
  match self {
    :file(file) => {
      position = file.position else return "size {file.size.text()}"
      "position {position.text()}, size {file.size.text()}"
    }
    :unmeasured => "not measured, since it has no position"
  }
}

fn Change.text(self) -> Text {
  if @before == @after { "stayed {@before}" } else { "{@before} -> {@after}" }
}
