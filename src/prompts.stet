// What the launcher does about a prompt: the SIGTTIN or SIGTTOU by which Linux suspends a whole
// background job when one of its processes uses the terminal. A suspended launcher keeps no
// deadline and writes no report, so it catches prompts from just before the command starts. Then:
//
// - While the command runs, the launcher only suspends itself if there's no time limit and the
//   command is suspended too. The shell then shows the job as Stopped, and `fg` continues it.
// - For any other prompt, and during the grace, it keeps running. The shell then sends no SIGCONT
//   for `fg`, so the launcher watches for that and continues the job itself.
// - While it's stopping processes, it does nothing about prompts.
// - The report obeys `stty tostop` only if nothing could have been stopped and no descendant is
//   alive.

import ./kernel { JobControl, Pid }

// Nothing announces an `fg`, so it's looked for this often.
const fg_interval = 100ms

// Call this before the command can make a prompt.
pub fn begin() { JobControl.catch_prompts() }

// Returns true if it suspended the launcher, which has now been continued.
pub fn suspend_with_command(command: Pid, time_limit: Duration?) -> Bool {
  suspends = JobControl.has_prompt() and time_limit is none and JobControl.is_suspended(command)
  if suspends { JobControl.suspend() }
  suspends
}

pub fn resume_after_fg() {
  if JobControl.has_prompt() and JobControl.is_in_foreground() { JobControl.resume_group() }
}

// Shortens a wait, if there's an `fg` to look for.
pub fn limit_wait(timeout: Duration?) -> Duration? {
  if JobControl.has_prompt() { min(timeout else fg_interval, fg_interval) } else { timeout }
}

// Call this before the report. One that's kept from the terminal until `fg` keeps the locks held
// too.
pub fn end(may_stop: Bool, has_descendants: Bool) {
  if may_stop or has_descendants {
    JobControl.ignore_prompts()
  } else {
    JobControl.restore_prompts()
  }
}
