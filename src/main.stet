import cli
import io
import ./failure { Failure, launcher_failed }
import ./launch
import ./layout { Layout }
import ./plan
import ./program

// Starts a command with exactly the descriptors that you declare.
type Action =
  | run(RunOptions)    // start a command
  | plan(PlanOptions)  // print the moves that a layout needs, and open nothing

data RunOptions {
  words: List<Word>,
  stdio: Bool,               // inherit any of 0, 1 and 2 that isn't declared
  report: cli.File?,         // write the report here, and not to standard error
  json: Bool,                // write the report as JSON
  lock_wait: Duration = 0s,  // how long to wait for locks that others hold
  grace: Duration = 1s,      // how long descendants get to let go, once the command has ended
}

type Word =
  | word(cli.Setting)  // declarations such as 3=read:in.txt, then --, then the command
  | dashes

data PlanOptions {
  declarations: List<Text>,
  stdio: Bool,  // inherit any of 0, 1 and 2 that isn't declared
}

Action is cli.Cli
Word is cli.Cli { word as "WORD", dashes as "--" }
PlanOptions is cli.Cli { declarations as "DECLARATION" }

fn main() -> u8 {
  action = cli.read<Action>("exactfd") catch e {
    return if cli.report(e) == 0 { 0 } else { launcher_failed }
  }

  match action {
    :run(options) => run(options) catch e { report_failure(e) }
    :plan(options) => print_plan(options) catch e { report_failure(e) }
  }
}

fn report_failure(failure: Failure) -> u8 {
  io.print_error("exactfd: {failure.message}")
  failure.exit_code
}

fn read_layout(declarations: [Text], keeps_stdio: Bool) -> Layout {
  layout.parse(declarations, keeps_stdio) catch problem {
    fail Failure { message: problem.message() }
  }
}

fn run(options: RunOptions) -> u8 {
  var declarations = List<Text>(), command_line = List<Setting>(), is_past_dashes = false
  for word in options.words {
    match word {
      :word(given) if is_past_dashes => command_line.push(given.setting())
      :word(given) => declarations.push(given.text())
      :dashes => is_past_dashes = true
    }
  }

  declared = read_layout(declarations, options.stdio)
  launch.run(declared, program.find(command_line), launch.Options {
    lock_wait: options.lock_wait,
    grace: options.grace,
    report_path: options.report?.text(),
    is_json: options.json,
  })
}

fn print_plan(options: PlanOptions) -> u8 {
  for line in plan.preview(read_layout(options.declarations, options.stdio)) { Console.print(line) }
  0
}
