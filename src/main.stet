import cli
import io
import system
import ./destination
import ./failure { Failure, launcher_failed }
import ./holders { Policy }
import ./kernel { Child, Descriptors }
import ./launch
import ./layout { Layout }
import ./layout_file
import ./plan
import ./program
import ./supervise { Terms }

// Starts a command with exactly the descriptors that you declare.
type Action =
  // Start a command, as in: exactfd run 0=read:in 1=write:out 2=same:1 -- sort
  | run(RunOptions)
  // Print the moves that a layout needs, and open nothing.
  | plan(PlanOptions)

data RunOptions {
  words: List<Word>,
  layout: List<cli.File>,     // read more declarations from this file, one on each line
  stdio: Bool,                // inherit any of 0, 1 and 2 that isn't declared
  report: cli.File?,          // write the report here, and not to standard error
  json: Bool,                 // write the report as JSON
  pid_file: cli.File?,        // keep the command's pid in this file while it runs
  lock_wait: Duration = 0s,   // how long to wait for locks that others hold
  grace: Duration = 1s,       // how long descendants get to let go, once the command has ended
  holders: Policy = :name,    // what to do about those that haven't let go by then
  time_limit: TimeLimit?,     // stop the command and every descendant if it runs for this long
  kill_after: Duration = 2s,  // how long those that are stopped get between SIGTERM and SIGKILL
}

type TimeLimit = Duration where it > 0s, "has to be more than zero"

type Word =
  // declarations, then --, then the command. A declaration is N=inherit, N=inherit:M, N=same:M or
  // N=KIND:FILE, where KIND is read, write, append, update, feed, capture, lock or shared-lock
  | word(cli.Setting)
  | dashes

data PlanOptions {
  declarations: List<Text>,  // as for run
  layout: List<cli.File>,    // read more declarations from this file, one on each line
  stdio: Bool,               // inherit any of 0, 1 and 2 that isn't declared
}

Action is cli.Cli
RunOptions is cli.Cli { holders as "--holders WORD" }
Word is cli.Cli { word as "WORD", dashes as "--" }
PlanOptions is cli.Cli { declarations as "DECLARATION" }

// Nothing is truncated or started except under the claims of `launch.run`.
claim never uses Descriptors.truncate except [launch.run]
claim never uses Child.release except [launch.run]

fn main() -> u8 {
  // The exit code is the one that the run chose.
  claim every launch.run returned code { result == code }
  claim every launch.run failed reason { result == reason.exit_code }

  action = cli.read<Action>("exactfd") catch e {
    return if cli.report(e) == 0 { 0 } else { launcher_failed }
  }

  match action {
    :run(options) => run(options) catch e { report_failure(e) }
    :plan(options) => print_plan(options) catch e { report_failure(e) }
  }
}

fn report_failure(failure: Failure) -> u8 {
  message = "exactfd: {failure.message}"
  if failure.may_wait { io.print_error(message) } else { destination.sign_off(message) }
  failure.exit_code
}

fn run(options: RunOptions) -> u8 {
  // The run gets the layout that was read, and has each layout file as an input.
  claim before launch.run(declared, _, given) {
    last layout.parse(_, options.stdio) returned declared and every at, file in options.layout {
      given.layout_files.get(at) is some(held)
        and held.path == system.raw_name_bytes(file.text())
        and Descriptors.open(held.path) returned held.fd
    }
  }

  claim before launch.run(_, _, given) { given.pid_path == options.pid_file?.text() }

  // That layout is read from those files, and from exactly the words before the dashes.
  claim before read_layout(files, texts, _) {
    identical(files, options.layout[..])
      and texts.size == (options.words.find_where(word => word is :dashes) else options.words.size)
      and every at, text in texts { options.words[at] is :word(given) and text == given.text() }
  }

  var declarations = List<Text>(), command_line = List<Setting>(), is_past_dashes = false
  for at, word in options.words {
    invariant if is_past_dashes {
      declarations.size < at and options.words[declarations.size] is :dashes
    } else {
      declarations.size == at
    }

    match word {
      :word(given) if is_past_dashes => command_line.push(given.setting())
      :word(given) => declarations.push(given.text())
      :dashes => is_past_dashes = true
    }
  }

  if command_line.is_empty() { fail Failure { message: "a command is needed, after --" } }
  layout_files = options.layout.map(file => layout_file.hold(file.text()))
  declared = read_layout(options.layout, declarations, options.stdio)
  launch.run(declared, program.find(command_line), launch.Options {
    layout_files,
    lock_wait: options.lock_wait,
    terms: Terms {
      time_limit: options.time_limit,
      grace: options.grace,
      holders: options.holders,
      kill_after: options.kill_after,
    },
    report_path: options.report?.text(),
    is_json: options.json,
    pid_path: options.pid_file?.text(),
  })
}

fn print_plan(options: PlanOptions) -> u8 {
  declared = read_layout(options.layout, options.declarations, options.stdio)
  for line in plan.preview(declared) { Console.print(line) }
  0
}

fn read_layout(files: [cli.File], take declarations: List<Text>, keeps_stdio: Bool) -> Layout {
  // No declaration is left out, whether it's from the command line or a file.
  claim before layout.parse(parsed, _) {
    every text in declarations { parsed.has(text) }
      and every layout.declarations_in(_) returned lines {
        every line in lines { parsed.has(line) }
      }
      and layout.declarations_in.calls.size == files.size
  }

  // And none is made up.
  claim before layout.parse(parsed, _) {
    every text in parsed {
      declarations.has(text) or any layout.declarations_in(_) returned lines { lines.has(text) }
    }
  }

  for file in files {
    bytes = io.read(file.path()) catch e { fail Failure { message: "--layout {e.unquoted()}" } }
    declarations.append(layout.declarations_in(system.decode_file_name(bytes)))
  }

  layout.parse(declarations, keeps_stdio) catch problem {
    fail Failure { message: problem.message() }
  }
}
