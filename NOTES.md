# Notes

## Open questions about the spec
None.

## Rules that must always hold
1. My command starts with exactly the descriptors that I declared, each leading where I said.
2. No planned move overwrites a source that's still needed.
3. A layout never truncates one of its own inputs, or an interpreter that was found for my script,
   whatever links lead to it.
4. A run that's refused, as for its script or for want of its locks, empties none of my files and
   starts nothing.
5. A lingering descendant can't delay my report indefinitely, even if it's blocked on one of my files,
   or make exactfd wait without limit to write it, and the report names it. Only a terminal is waited
   for regardless.
6. Nothing that my command wrote to a pipe is lost without my being told.
7. The report never overwrites the file of a write, an append or an update.
8. Stopping never signals anyone but my command and its descendants: not a process that shares their
   files, has reused a descendant's pid, or was exactfd's child beforehand.
9. With `--holders fail` or `stop`, an exit code of 0 means that a complete, final search found no
   holder, and every capture was saved to its end.
10. A slow reader, a full or jammed pipe, or a message that can't be written never postpones stopping
    by more than a second. A command or descendant that reads, writes or sets the terminal never
    postpones the time limit at all.
11. With `--pid-file`, my command never starts before the file holds its whole pid.
12. A file that I give exactfd to append to is never emptied through that descriptor's name.

## Other rules
- A process that's blocked in `splice` on a feed or a capture jams that pipe for everyone.
  The other pipes and passed-on signals wait a tenth of a second for it. Once the command has ended,
  each pipe in turn is given up on if it stays jammed for 2 to 4 s. The report then says so, and the
  exit code is 125. A jammed pipe that a feed comes from, or a capture leads to, only counts as slow.
  With `--holders stop`, or once the time limit has run out, none is given up on until stopping is over.
- Standard input, output and error are closed unless they're declared, as `--stdio` does in one word.
- The inputs are every file that the layout reads, any descriptor that it inherits and that can be
  read, the layout file, the command's own file and its interpreters. A lock's file isn't one, so a
  run may lock the file that it rewrites. Files that the command's arguments name are unknown.
- "Which held" gives every declared number of each opening that the process had when it was signalled,
  so with `2=same:1` it's 1,2 even if it had closed one of them.
- A signal that comes during `--kill-after`, even a typed one, brings SIGKILL forward and isn't passed
  on. One during the 5 s of killing does nothing.
- A signal that was refused doesn't count as sent, so it gets no "sent" line.
- After the time limit, `--holders stop` doesn't try the survivors again.
- Stopping goes on while a search is cut short, or a descendant is part-way through exiting. If its time
  runs out with nobody to name, as when pids change too fast, the search is said to be cut short.
- The message that a signal couldn't be passed on needs one more process. It's lost if none can be
  started, if an earlier one is still waiting, or if standard error hasn't taken it when exactfd exits.
- After the command ends, the report waits for the grace period at most, plus up to 5 s to search for
  holders, plus any stopping, plus the waits for jammed pipes and blocked files. It comes sooner if nobody
  holds anything, or if a signal arrives.
- Holders are a snapshot of the command's descendants. The report says if one couldn't be looked
  inside, if the search was cut short, or if a capture is held by a process that it didn't find.
- A descendant that's running, or has several threads, gets up to 64 looks, or fewer if it has over 60
  descriptors. Each opening is given at the numbers where it was first seen. Half a second into a search,
  the first look that finds anything is the last. Hundreds of busy descendants can cut a search short.
- A descendant that has only opened a pipe's other end, as through /dev/fd, isn't a holder of it.
- When the grace ends, what's already in a capture is still saved, and a later write to it gets
  SIGPIPE. A feed ends there too, even if its file hasn't.
- If a capture's file is a slow pipe, the report comes first, and exactfd stays to deliver the rest,
  even if the report couldn't be written. Then it names each thing that was lost, and exits with 125.
- A feed's or a capture's regular file that a descendant has blocked counts as a slow pipe. But once the
  command has ended, each call on it is waited for 2 s, except where a jammed pipe wouldn't be given up on.
- A report that's given up may have been partly written. The messages after it are dropped if standard
  error is a pipe, a socket or a regular file that doesn't take them in a tenth of a second.
- While a descendant is alive, a report to a pipe, a socket or a regular file needs one more process, and
  is lost if none can be started. It's written 64 KB at a time. A descendant that /proc hides from this
  user isn't known to be alive.
- A file's use is its position and size, before and after, so `pread` and `mmap` don't show. Only
  feeds and captures count bytes. A read or a write that's still under way hasn't moved the position yet.
- While a descendant is alive, measuring needs one more process, and each file gets 2 s to give its size.
  Failing either, its use is "couldn't be measured in time", and the exit code is unchanged.
- A lock lasts until exactfd and every holder have ended or closed it, or until one unlocks it. Two
  locks on one file in one layout are refused, unless both are shared.
- "Locked to the end" only says that the opening was locked at the end, in either kind.
- No file is created while a file to read, update or feed is missing. Such a run is refused, once it has
  waited for the locks whose files exist, since their holders may leave the input. A missing interpreter
  is found later, so it can leave new, empty outputs.
- A layout is refused unless it leaves exactfd four descriptors under the limit on open files, or six
  with `--time-limit` or `--holders stop`.
- A broken script's 126 comes after the layout's refusals, except those for truncating an interpreter
  and for a report that would overwrite a file.
- A refused run may leave new, empty files, and leaves an old `--report` file as it was.
- An output that's sealed against shrinking is refused. If truncating fails for another reason, the
  command isn't started and the exit code is 125, but outputs with lower numbers are already empty.
- The report's file can't be any regular file that the layout uses.
- The pid file can't be an input, any other file that the layout uses, the report's file or standard
  error, by any name. Replacing or removing it would lose what they hold (rules 3, 6 and 7). A run may
  not lock its own pid file, since the next run could lock a new one while holders still had the old.
- The pid is written after every other refusal, and before any output is truncated. So a refused run
  leaves an old pid file as it was, and no new one, and one that can't write it empties nothing (rule 4).
- An old pid file is rewritten in place, so it keeps its owner and mode, and its other hard links change
  too. Only the last part of its name mustn't be a symbolic link.
- The pid file is removed before the command's pid is given up, or if the start fails once it's written.
  Any regular file of that name with just that line is removed, even one that replaced the first.
- A pid file that can't be read back is left, and counts as one that can't be removed. If the command
  didn't start there's no report, so the reason follows the failure's message.
- A jam that's first met as the command ends can delay the removal by 4 s. The pid isn't reused meanwhile.
- A descendant that's blocked on the pid file or its folder delays everything by about 2 s. The file then
  counts as one that can't be removed, though it may go once that descendant does.
- If exactfd can no longer watch the command, and exits with 125 while it runs on, the pid file stays.
- A pid file isn't a lock. A later run replaces an earlier one's pid, and is refused if another process
  makes or replaces the file while it's getting ready. Checking and removing are two steps, so a pid
  that's written between them is removed too. Runs that share a `lock` take turns.
- If a layout would both truncate an input and share a capture's file, the refusal names the input.
  Of several clashes with captures, it names the lowest number that clashes with a file's first
  capture, and standard error last.
- Standard error clashes with a capture even if it was opened only to read. Any other inherited
  descriptor only clashes if it's declared. Captures may share a block device.
- Writers of a file that no capture leads to aren't compared with each other.
- If the command stops standard error from appending, so that the report would break rule 7, exactfd
  makes it append again.
- A refusal's message is written wherever standard error stands, so with `2<>log` it overwrites the
  start of log.
- Paths are opened by exactfd, so /dev/fd/N and /dev/stdout name its descriptors and not the
  command's. As in a shell, opening a named pipe waits for its other end, even if it's to be locked.
- An output that's appended to through a descriptor's name is refused wherever one that's emptied would
  be, and in the same words. So `1=inherit --report /dev/stdout >>log` "would truncate" log.
- A path that only passes through a descriptor that wasn't given, as /dev/fd/5/out, is refused too.
  Another process's descriptor, as /proc/PID/fd/N, counts as its file's own name.
- Spaces around a layout file's line are dropped, so a name there can't end with one.
- A byte of a file's name that isn't UTF-8 is printed as U+FFFD in the text report, as U+10FE00 plus the
  byte in JSON and by `plan`, and like `\x{fe}` in a refusal.
- SIGHUP, SIGINT, SIGQUIT, SIGTERM, SIGUSR1 and SIGUSR2 are passed on to the command, which starts with
  none blocked. One that was typed is only passed on if the command has left exactfd's process group. It
  then goes to the whole of a group that the command made, and SIGCONT follows if the command is suspended.
- SIGTTIN and SIGTTOU only suspend exactfd if there's no time limit and the command is suspended too.
  Otherwise exactfd sends its process group SIGCONT on finding that it has been brought to the foreground,
  within a tenth of a second, unless it has begun stopping or reporting.
- In the background, a feed from the terminal prompts as a command would, and waits for `fg`. A capture to
  the terminal prompts too under `stty tostop`, but is written regardless.
- `tostop` doesn't hold the report back with `--time-limit` or `--holders stop`, or if a descendant is alive.
- If exactfd is killed outright, the command runs on, and its feeds and captures are closed.
- Where the kernel refuses `kcmp`, sharing isn't verified and the report says so. A descendant that
  has the same file open by itself is then named as a holder too, and `--holders` treats it as one.
