# Reviews

## 2027-01-08, at 8961368

I read all of src/ and ran the built program, as root only. These gave the right answers:

- 400 random layouts of swaps and `same`, layouts of 6,000 writes, captures, feeds and locks, 100,000
  arguments, and stopping 5,000 holders.
- 300 MB through exactfd piped into itself and nested in itself, and 600 runs that were paused at random
  while they relayed. No byte was lost.
- Names and arguments that aren't UTF-8 or look like options, and layout files that are pipes, have DOS
  line ends or are reached through links.
- `--pid-file` with a signal as soon as the file appears, 500 runs that share a lock, links, pipes,
  devices, nesting and a time limit.

### Bugs, worst first

**1. A descendant that's blocked reading a regular file holds up the report for as long as it's blocked.**

    $ seq 1000 > in
    $ exactfd run 0=read:in -- python3 stuck.py

stuck.py exits at once, and leaves a child whose read of descriptor 0 blocks until an alarm:

    import ctypes, fcntl, mmap, os, signal, struct
    if os.fork(): os._exit(0)
    signal.alarm(20)
    faults = ctypes.CDLL(None).syscall(323, 0)  # userfaultfd on x86-64, as root
    fcntl.ioctl(faults, 0xc018aa3f, struct.pack("3Q", 0xaa, 0, 0))
    page = mmap.mmap(-1, 4096, mmap.MAP_PRIVATE)
    at = ctypes.addressof(ctypes.c_char.from_buffer(page))
    fcntl.ioctl(faults, 0xc020aa00, struct.pack("4Q", at, 4096, 1, 0))
    os.readv(0, [page])

The report should come after the 1 s grace and name the child, since SPEC.md says that a lingering
grandchild can't delay it indefinitely, as does rule 5. It came after 20 s, when the child died. With
the alarm at 12 s or 25 s it came then. SIGTERM to exactfd didn't end the wait, and `--time-limit 1s`
didn't either. I'd expect the same of a daemon that's given /proc/kmsg, or a file on a mount that has
hung, but didn't try those.

**2. Ctrl-C does nothing if the command has made its own process group, as `timeout` does.**

At an interactive shell, type this and then Ctrl-C:

    $ exactfd run --stdio -- timeout 8 sleep 6

The command should get SIGINT, as it does without exactfd, when the line ends at once with 130. NOTES.md
says that a typed signal isn't passed on because the terminal "has already sent" it to the command, and
here it hasn't. After three Ctrl-Cs exactfd and the command both ran on, for the whole 6 s, and the exit
code was 0. `test_ctrl_c_is_not_sent_again` in test/signals.py expects this loss.

**3. `--holders fail` and `stop` exit with 0, and call the search complete, while a descendant has the lock open.**

    $ exactfd run 9=lock:l --holders fail -- python3 hop.py; echo $?; flock -n l true || echo locked

hop.py leaves a supervisor that has closed 9, and below it a holder that keeps forking and ending:

    import ctypes, os, signal, time
    if os.fork(): os._exit(0)
    ctypes.CDLL(None).prctl(36, 1)  # adopt orphans, as a supervisor does
    signal.signal(signal.SIGCHLD, signal.SIG_IGN)
    end = time.time() + 4
    if os.fork(): os.close(9); time.sleep(4)
    while time.time() < end:
        if os.fork(): os._exit(0)

The report should name a holder or say that the search was cut short, and the exit code should be 123
unless the holder was stopped (rules 5 and 9). That's what `fail` does without the supervisor. In 10 runs
of 10, five with each option, it printed `0` and `locked`, and the report showed nothing amiss.

### For the owner to decide

I saw each of these. Most follow from a rule or a limit in NOTES.md or README.md. The first four lose data.

- **A path to one of exactfd's own descriptors empties its file.** `--json --report /dev/stdout >>reports.jsonl`
  wipes the earlier reports, and `1=capture:/dev/stdout >>log` wipes the log, as a shell's `>` would.
  If the caller hasn't opened 5, `3=append:audit 4=write:/dev/fd/5` empties audit, which exactfd opened as 5.
- **Outputs are emptied for a command that never runs,** if it's a damaged binary, a binary that's open
  for writing, or a script whose `#!/usr/bin/env` finds nothing. `1=write:f -- sort f` empties f too.
- **The report can overwrite an inherited output or an input,** which rule 7 leaves out. With
  `1=inherit -- seq 100 >log 2>log` it replaced the first 50 or so lines, and `0=read:in 2<>in` overwrote in.
  Nor is `1=write:log 2=write:log` refused, though each overwrites the other.
- **A descendant takes a feed that was cut off for the whole file.** One that began to read a million
  lines after the grace counted 12,773, with no error. The report says "left the rest", and the exit code is 0.
- **Runs that share a pid file and no lock spoil it for each other.** A short second run removes the file
  while the first still runs. Of 500 runs, eight at a time, 201 were refused with "file exists", and 81
  started and didn't find their own pid in it.
- **Two kinds of holder are never seen:** one that has mapped a lock's file and closed the descriptor, and a
  thread with a descriptor table of its own. `fail` and `stop` exit with 0, and the lock stays held.
- **Two runs that talk over a pair of named pipes wait for each other,** in whichever order the pipes are
  declared: `0=read:a 1=write:b` and `1=write:a 0=read:b`. A shell opens them in the order given.
- **The /dev/null that stands in for a closed 0, 1 or 2 can't be used.** `--stdio -- echo hi >&-` fails
  with "Bad file descriptor". And `exactfd run -- true 2>&-` runs the command and then exits with 125.
- **The command's limit on open files is raised,** here from 1,024 to 20,000, which can break a program
  that uses `select`.

## 2027-01-08, at 1c0c8b6

A second review of the same code, which looked where the first didn't: busy descendants, job control,
tracing, what the command inherits besides descriptors, and permissions. These gave the right answers:

- Root with every capability dropped: descendants that can't be looked inside, read-only outputs and
  folders, a program that can't be read, and pid files that can't be removed. No other user was tried.
- The command's environment, signal mask and limits, a deleted working folder, and `link/..` in a
  command, a layout file and PATH. Inherited eventfds, pidfds, memfds and `O_PATH` descriptors.
- Zero, negative and huge times, signals during `--lock-wait`, `trap 'kill 0' EXIT`, Ctrl-Z with a
  terminal fed and captured, and 20 runs that relayed 3 MB at `nice 15` on an overloaded machine.

### Bugs, worst first

**4. A background shell loop that redirects a builtin isn't found as a holder, so `fail` and `stop` exit with 0.**

    $ seq 1000000 > in
    $ exactfd run 1=inherit --holders stop -- sh -c 'while read n; do echo $n >>copy; done <in &' | cat

The loop has the pipe open throughout, at 1 or at the number where the shell saves it. It should be
stopped, or named with `name` or `fail` (SPEC.md, rules 5 and 9). The report named nobody and showed no
doubt, the exit code was 0, and `cat` waited 8 s for the loop to finish. With a longer input that happened
in 120 runs of 120, across bash and dash, the three policies, and `1=inherit` or `1=write:log`. With
`1=capture:log` and `stop`, the loop was left unnamed and running in 6 runs of 20, which gave 123. With `:`
as the loop's body it's named. Unlike bug 3, this is one process that never forks.

**5. `--time-limit` never fires if a background job prompts at the terminal.**

At an interactive shell:

    $ exactfd run 9=lock:l --time-limit 1s -- python3 -c 'import getpass; getpass.getpass()' &

After 1 s the command should be stopped, the lock freed and the exit code 124, as README.md says and as
`timeout 1` does for the same command. After 20 s `jobs` showed exactfd itself as Stopped, with no report
and the lock held. `sh -c 'read x </dev/tty'` does the same, and its limit only fired after `fg`.

A lingering grandchild can hold up the report in this way too, against SPEC.md and rule 5. This had
given none after 15 s, and `bg` didn't bring one:

    $ exactfd run 3=capture:s -- sh -c '(sleep 0.3; read x </dev/tty) &' &

**6. A command that asks to be traced is reported as killed while it runs on.**

    $ exactfd run 1=write:out --time-limit 1s --pid-file p -- python3 traced.py

traced.py makes the call that some programs use to detect a debugger, and later gets a harmless signal:

    import ctypes, os, time
    ctypes.CDLL(None).ptrace(0, 0, 0, 0)  # PTRACE_TRACEME
    os.system("true")
    time.sleep(5); print("finished")

Nothing has killed it, so it should keep its pid file until the time limit stops it, with 124. The report
said that it "was killed by SIGCHLD", and named the same pid as a holder. The exit code was 145, p was
removed, and the command outlived its limit and wrote "finished". Without `--pid-file` it "was killed by
signal 127", and the exit code was 255.

**7. A descendant that traces the command holds up the report for as long as it lives.**

    $ exactfd run 3=capture:s --pid-file p -- python3 tracer.py

    import ctypes, os, time
    command = os.getpid()
    if os.fork(): time.sleep(0.3); os._exit(0)
    ctypes.CDLL(None).ptrace(0x4206, command, 0, 0)  # PTRACE_SEIZE
    time.sleep(20)

The command exits after 0.3 s, so p should go then, and the report should come after the grace and name
the child (SPEC.md and rule 5, though a plain shell waits too). It came after 20 s and named nobody.
Meanwhile p gave a zombie's pid, and SIGTERM to exactfd did nothing. With `--time-limit 3s` the report
said both "exited with 0" and "the time limit ran out", and the exit code was 124.

### For the owner to decide

I saw each of these. The first two lose data.

- **A feed from a pipe swallows what it says was left.** In
  `seq 1000 | { exactfd run 0=feed:/dev/stdin -- sh -c 'read x'; wc -l; }` the report says "read 2 bytes,
  and left the rest", and wc counts 0 lines. With `0=inherit` it counts 999.
- **A signal that isn't passed on kills exactfd outright,** as SIGALRM, SIGXCPU, SIGPWR and SIGRTMIN do.
  There's no report, the command's later output to a capture is lost, and the pid file stays after it ends.
- **Feeding a file that's also appended to can fill the disk.** `0=feed:f 1=append:f -- cat` grew 589 KB
  to my limit of 205 MB. With `0=read:f`, cat sees the loop and refuses.
- **Ctrl-C doesn't stop a bash script that's running exactfd,** which exits with 130 and doesn't die of the
  signal. `for i in 1 2 3; do exactfd run -- sleep 2; done` goes on to its next round. Without exactfd it ends.
- **Small things.** A command in a folder that may not be searched gives 127 and "not found", where bash
  gives 126. A command that writes to its own feed, by `echo hello >/dev/stdin`, "read -6 bytes". The text
  report prints a byte that isn't UTF-8 as U+FFFD, so NOTES.md's U+10FE00 only holds for JSON.
