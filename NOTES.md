# Notes

## Open questions about the spec
None.

## Rules that must always hold
1. My command starts with exactly the descriptors that I declared, each leading where I said.
2. No planned move overwrites a source that's still needed.
3. A layout never truncates one of its own inputs, or an interpreter that was found for my script,
   whatever links lead to it.
4. A run that's refused, as for its script or for want of its locks, empties none of my files and
   starts nothing.
5. A lingering descendant can't delay my report indefinitely, even if it's blocked on one of my files,
   or make exactfd wait without limit to write it, and the report names it. Only a terminal is waited
   for regardless.
6. Nothing that my command wrote to a pipe is lost without my being told.
7. The report never overwrites the file of a write, an append or an update.
8. Stopping never signals anyone but my command and its descendants: not a process that shares their
   files, has reused a descendant's pid, or was exactfd's child beforehand.
9. With `--holders fail` or `stop`, an exit code of 0 means that a complete, final search found no
   holder, and every capture was saved to its end.
10. A slow reader, a full or jammed pipe, or a message that can't be written never postpones stopping
    by more than a second. A command or descendant that reads, writes or sets the terminal never
    postpones the time limit at all.
11. With `--pid-file`, my command never starts before the file holds its whole pid.
12. A file that I give exactfd to append to is never emptied through that descriptor's name.

## Other rules

### Opening the layout's files
- Spaces around a layout file's line are dropped, so a name there can't end with one.
- As in a shell, opening a named pipe waits for its other end, even if it's to be locked.
- No file is created while a file to read, update or feed is missing. Such a run is refused, once it has
  waited for the locks whose files exist, since their holders may leave the input. Any other refusal, as
  for a missing interpreter, may leave new, empty files.
- A lock lasts until exactfd and every holder have ended or closed it, or until one unlocks it. Two
  locks on one file in one layout are refused, unless both are shared.
- /dev/stdout, /dev/stderr, /dev/fd/N, /proc/self/fd/N and symbolic links to them name exactfd's descriptors,
  and not the command's. An output is emptied if it names one that doesn't append, or gives its file's own
  name. Another process's descriptor, as /proc/PID/fd/N, counts as its file's own name.
- A declaration or `--report` that names a descriptor above 2 that wasn't given to exactfd is refused. So is
  one that only passes through it, as /dev/fd/5/out does.

### Refusals
- The inputs are every file that the layout reads, any descriptor that it inherits and that can be
  read, the layout file, the command's own file and its interpreters. A lock's file isn't one, so a
  run may lock the file that it rewrites.
- A capture's regular file can't be that of another capture, a write, an append or a declared inherited
  descriptor that can be written. Nor can it be standard error, even with `--report` or if that was opened
  only to read. It may be locked. What isn't a regular file, even a block device, may be shared.
- The report's file can't be any regular file that the layout uses. A refused run leaves an old one as it was.
- Without `--report`, a run is refused if standard error is a regular file, open to write but not to append,
  that's also the file of a write, an append or an update. If the command stops standard error from
  appending, so that the report would break rule 7, exactfd makes it append again.
- An output that's appended to through a descriptor's name is refused wherever one that's emptied would
  be, and in the same words. So `1=inherit --report /dev/stdout >>log` "would truncate" log.
- An output that's sealed against shrinking is refused. If truncating fails for another reason, the
  command isn't started and the exit code is 125, but outputs with lower numbers are already empty.
- A layout is refused unless it leaves exactfd four descriptors under the limit on open files, or six
  with `--time-limit` or `--holders stop`.
- Once the locks are granted and every file is open, the command's `#!` line is read as Linux will read it,
  and so is that of each interpreter that's itself a script. The script is broken, and gives 126, if:
  - a line names no interpreter, or one that's missing or may not be run;
  - a file doesn't begin with `#!`, and has no zero byte in its first 256;
  - the chain is circular, or has more than five scripts, which is Linux's limit.
- If a layout would both truncate an input and share a capture's file, the refusal names the input.
  Of several clashes with captures, it names the lowest number that clashes with a file's first
  capture, and standard error last.
- The last three refusals are for a broken script, a report to standard error that would overwrite a file,
  and a pid file that can't be created or written, in that order. A broken script's interpreters aren't
  compared with the outputs.
- A refusal's message is written wherever standard error stands, so with `2<>log` it overwrites the
  start of log.

### The pid file
- It holds the pid that the report gives, and a newline. A new one is created as a write's file would be. An
  old one is rewritten in place, so it keeps its owner and mode, and its other hard links change too.
- The run is refused if the file can't be created or written, or is a symbolic link or anything else but a
  regular file. Only the last part of its name mustn't be a link.
- It can't be an input, any other file that the layout uses, the report's file or standard error, by any
  name. Replacing or removing it would lose what they hold (rules 3, 6 and 7). A run may not lock its own
  pid file, since the next run could lock a new one while holders still had the old.
- The pid is written after every other refusal, and before any output is truncated. So a refused run
  leaves an old pid file as it was, and no new one, and one that can't write it empties nothing (rule 4).
- It's removed as soon as the command has ended, before its pid is given up, and without waiting for the
  grace or for stopping the others. It's also removed if the start or the exec fails once it's written.
- Any regular file of that name with just that line is removed, even one that replaced the first. Anything
  else is left alone, and it's no error if the file has gone.
- If it can't be read back or removed, the report says why (`pid_file_error` in JSON), and the exit code is
  unchanged. If the command didn't start there's no report, so the reason follows the failure's message.
- It stays if exactfd is killed outright, if the command survives being stopped, or if exactfd can no longer
  watch the command and exits with 125 while it runs on.
- A jam that's first met as the command ends can delay the removal by 4 s. The pid isn't reused meanwhile.
- A descendant that's blocked on the pid file or its folder delays everything by about 2 s. The file then
  counts as one that can't be removed, though it may go once that descendant does.
- A pid file isn't a lock, but runs that share a `lock` take turns. Otherwise a later run replaces an earlier
  one's pid, and is refused if another process makes or replaces the file while it's getting ready. Checking
  and removing are two steps, so a pid that's written between them is removed too.

### Feeds and captures
- When the grace ends, what's already in a capture is still saved, and a later write to it gets SIGPIPE.
- If a capture's file is a slow pipe, the report comes first, and exactfd stays to deliver the rest,
  even if the report couldn't be written. Then it names each thing that was lost, and exits with 125.
- A process that's blocked in `splice` on a feed or a capture jams that pipe for everyone.
  The other pipes and passed-on signals wait a tenth of a second for it. Once the command has ended,
  each pipe in turn is given up on if it stays jammed for 2 to 4 s. The report then says so, and the
  exit code is 125. A jammed pipe that a feed comes from, or a capture leads to, only counts as slow.
  With `--holders stop`, or once the time limit has run out, none is given up on until stopping is over.
- A feed's or a capture's regular file that a descendant has blocked counts as a slow pipe. But once the
  command has ended, each call on it is waited for 2 s, except where a jammed pipe wouldn't be given up on.
- If exactfd is killed outright, the command runs on, and its feeds and captures are closed.

### Signals and terminals
- SIGHUP, SIGINT, SIGQUIT, SIGTERM, SIGUSR1 and SIGUSR2 are passed on to the command, which starts with
  none blocked.
- `Ctrl-C` and `Ctrl-\` reach the command once, even if it has made its own process group, as `timeout` does.
  They're only passed on if it has left exactfd's group. They then go to the whole of a group that it made,
  and SIGCONT follows if it's suspended.
- The message that a signal couldn't be passed on needs one more process. It's lost if none can be
  started, if an earlier one is still waiting, or if standard error hasn't taken it when exactfd exits.
- Ctrl-Z suspends the whole job, exactfd too.
- Linux suspends a background job that reads the terminal, changes its settings, or writes to it under
  `stty tostop`. Such a *prompt* only suspends exactfd if there's no time limit and the command is suspended
  too. The job then shows as Stopped, and `fg` lets it go on.
- Any other prompt leaves the job showing as Running, and never postpones the report once the command has
  ended. `fg` still lets it go on, since exactfd sends its process group SIGCONT within a tenth of a second,
  unless it has begun stopping or reporting.
- In the background, a feed from the terminal prompts as a command would, and waits for `fg`. A capture to
  the terminal prompts too under `stty tostop`, but is written regardless.
- `tostop` doesn't hold the report back with `--time-limit` or `--holders stop`, or if a descendant is alive.

### Finding holders
- A process that another program starts for the command, as cron or Docker does, isn't a descendant. Nor
  are the children that exactfd already had, as after a shell's `exec`, or their descendants.
- Holders are a snapshot of the command's descendants. The report says if one couldn't be looked
  inside, if the search was cut short, or if a capture is held by a process that it didn't find.
- A descendant that's running, or has several threads, gets up to 64 looks, or fewer if it has over 60
  descriptors. Each opening is given at the numbers where it was first seen. Half a second into a search,
  the first look that finds anything is the last. Hundreds of busy descendants can cut a search short.
- A descendant that has only opened a pipe's other end, as through /dev/fd, isn't a holder of it.
- Where the kernel refuses `kcmp`, sharing isn't verified and the report says so. A descendant that
  has the same file open by itself is then named as a holder too, and `--holders` treats it as one.

### Stopping
- `--time-limit` can't be zero. It counts from the command's start, so not while waiting for locks, and no
  longer applies once the command has ended. If it runs out, there's no grace.
- `--holders stop` leaves alone a descendant that isn't seen to hold anything, and doesn't kill one that lets
  go after SIGTERM. After the time limit, it doesn't try the survivors again.
- Each process gets SIGTERM once, and SIGCONT. Those that remain after `--kill-after` get SIGKILL, including
  any forked meanwhile. After 5 s of killing, the report names whoever survives, even the command, with the
  reason if a signal was refused. A signal that was refused gets no "sent" line.
- Stopping ends as soon as none remains. Until then, feeds and captures flow and locks stay held.
- It goes on while a search is cut short, or a descendant is part-way through exiting. If its time
  runs out with nobody to name, as when pids change too fast, the search is said to be cut short.
- A signal that comes to exactfd during `--kill-after`, even a typed one, brings SIGKILL forward and isn't
  passed on. One during the 5 s of killing does nothing.
- "Which held" gives every declared number of each opening that the process had when it was signalled,
  so with `2=same:1` it's 1,2 even if it had closed one of them.
- With `--time-limit` or `--holders stop`, the JSON has `timed_out`, and `stopped`, a list of `pid`, `name`,
  `signal` (15 or 9) and `held` (declared numbers, or empty for the time limit). If any survived, it also has
  `survivors`, a list of `pid`, `name` and perhaps `refusal`. A command that survived has no `ending`.

### The report
- After the command ends, the report waits for the grace period at most, plus up to 5 s to search for
  holders, plus any stopping, plus the waits for jammed pipes and blocked files. It comes sooner if nobody
  holds anything, or if a signal arrives.
- If a report to a pipe, a socket or a regular file is unfinished 10 s after its writing began, and a
  descendant is still alive, it's given up and the exit code is 125. Captures are still delivered. With no
  descendant left, exactfd waits for as long as the reader takes.
- A report that's given up may have been partly written. The messages after it are dropped if standard
  error is a pipe, a socket or a regular file that doesn't take them in a tenth of a second.
- While a descendant is alive, a report to a pipe, a socket or a regular file needs one more process, and
  is lost if none can be started. It's written 64 KB at a time. A descendant that /proc hides from this
  user isn't known to be alive.
- A file's use is its position and size, before and after, so `pread` and `mmap` don't show. Only
  feeds and captures count bytes. A read or a write that's still under way hasn't moved the position yet.
  A descriptor that appends and can't be read has no position in the report.
- While a descendant is alive, measuring needs one more process, and each file gets 2 s to give its size.
  Failing either, as on a mount that has hung, its use "couldn't be measured in time" and has no figures.
  In JSON, that usage's `type` is `not_measured_in_time`. The exit code is unchanged.
- "Locked to the end" only says that the opening was locked at the end, in either kind.
- A byte of a file's name that isn't UTF-8 is printed as U+FFFD in the text report, as U+10FE00 plus the
  byte in JSON and by `plan`, and like `\x{fe}` in a refusal.
