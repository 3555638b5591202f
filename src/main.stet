import cli
import io
import ./layout
import ./plan

// Starts a command with exactly the descriptors that you declare.
type Command =
  // print the moves that a layout needs, and open nothing
  | plan(declarations: List<Text>, PlanOptions)

data PlanOptions {
  stdio: Bool,  // inherit any of 0, 1 and 2 that isn't declared
}

Command is cli.Cli

// As with env and timeout, this sets the launcher's own failures apart from the command's.
const launcher_failed: u8 = 125

fn main() -> u8 {
  command = cli.read<Command>("exactfd") catch e {
    return if cli.report(e) == 0 { 0 } else { launcher_failed }
  }

  :plan(declarations, options) = command
  declared = layout.parse(declarations, options.stdio) catch problem {
    io.print_error("exactfd: {problem.message()}")
    return launcher_failed
  }

  for line in plan.preview(declared) { Console.print(line) }
  0
}
