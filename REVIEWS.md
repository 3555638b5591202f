# Reviews

## 2027-01-08, at 8961368

I read all of src/ and ran the built program, as root only. These gave the right answers:

- 400 random layouts of swaps and `same`, layouts of 6,000 writes, captures, feeds and locks, 100,000
  arguments, and stopping 5,000 holders.
- 300 MB through exactfd piped into itself and nested in itself, and 600 runs that were paused at random
  while they relayed. No byte was lost.
- Names and arguments that aren't UTF-8 or look like options, and layout files that are pipes, have DOS
  line ends or are reached through links.
- `--pid-file` with a signal as soon as the file appears, 500 runs that share a lock, links, pipes,
  devices, nesting and a time limit.

### Bugs, worst first

**1. A descendant that's blocked reading a regular file holds up the report for as long as it's blocked.**

    $ seq 1000 > in
    $ exactfd run 0=read:in -- python3 stuck.py

stuck.py exits at once, and leaves a child whose read of descriptor 0 blocks until an alarm:

    import ctypes, fcntl, mmap, os, signal, struct
    if os.fork(): os._exit(0)
    signal.alarm(20)
    faults = ctypes.CDLL(None).syscall(323, 0)  # userfaultfd on x86-64, as root
    fcntl.ioctl(faults, 0xc018aa3f, struct.pack("3Q", 0xaa, 0, 0))
    page = mmap.mmap(-1, 4096, mmap.MAP_PRIVATE)
    at = ctypes.addressof(ctypes.c_char.from_buffer(page))
    fcntl.ioctl(faults, 0xc020aa00, struct.pack("4Q", at, 4096, 1, 0))
    os.readv(0, [page])

The report should come after the 1 s grace and name the child, since SPEC.md says that a lingering
grandchild can't delay it indefinitely, as does rule 5. It came after 20 s, when the child died. With
the alarm at 12 s or 25 s it came then. SIGTERM to exactfd didn't end the wait, and `--time-limit 1s`
didn't either. I'd expect the same of a daemon that's given /proc/kmsg, or a file on a mount that has
hung, but didn't try those.

**2. Ctrl-C does nothing if the command has made its own process group, as `timeout` does.**

At an interactive shell, type this and then Ctrl-C:

    $ exactfd run --stdio -- timeout 8 sleep 6

The command should get SIGINT, as it does without exactfd, when the line ends at once with 130. NOTES.md
says that a typed signal isn't passed on because the terminal "has already sent" it to the command, and
here it hasn't. After three Ctrl-Cs exactfd and the command both ran on, for the whole 6 s, and the exit
code was 0. `test_ctrl_c_is_not_sent_again` in test/signals.py expects this loss.

**3. `--holders fail` and `stop` exit with 0, and call the search complete, while a descendant has the lock open.**

    $ exactfd run 9=lock:l --holders fail -- python3 hop.py; echo $?; flock -n l true || echo locked

hop.py leaves a supervisor that has closed 9, and below it a holder that keeps forking and ending:

    import ctypes, os, signal, time
    if os.fork(): os._exit(0)
    ctypes.CDLL(None).prctl(36, 1)  # adopt orphans, as a supervisor does
    signal.signal(signal.SIGCHLD, signal.SIG_IGN)
    end = time.time() + 4
    if os.fork(): os.close(9); time.sleep(4)
    while time.time() < end:
        if os.fork(): os._exit(0)

The report should name a holder or say that the search was cut short, and the exit code should be 123
unless the holder was stopped (rules 5 and 9). That's what `fail` does without the supervisor. In 10 runs
of 10, five with each option, it printed `0` and `locked`, and the report showed nothing amiss.

### For the owner to decide

I saw each of these. Most follow from a rule or a limit in NOTES.md or README.md. The first four lose data.

- **A path to one of exactfd's own descriptors empties its file.** `--json --report /dev/stdout >>reports.jsonl`
  wipes the earlier reports, and `1=capture:/dev/stdout >>log` wipes the log, as a shell's `>` would.
  If the caller hasn't opened 5, `3=append:audit 4=write:/dev/fd/5` empties audit, which exactfd opened as 5.
- **Outputs are emptied for a command that never runs,** if it's a damaged binary, a binary that's open
  for writing, or a script whose `#!/usr/bin/env` finds nothing. `1=write:f -- sort f` empties f too.
- **The report can overwrite an inherited output or an input,** which rule 7 leaves out. With
  `1=inherit -- seq 100 >log 2>log` it replaced the first 50 or so lines, and `0=read:in 2<>in` overwrote in.
  Nor is `1=write:log 2=write:log` refused, though each overwrites the other.
- **A descendant takes a feed that was cut off for the whole file.** One that began to read a million
  lines after the grace counted 12,773, with no error. The report says "left the rest", and the exit code is 0.
- **Runs that share a pid file and no lock spoil it for each other.** A short second run removes the file
  while the first still runs. Of 500 runs, eight at a time, 201 were refused with "file exists", and 81
  started and didn't find their own pid in it.
- **Two kinds of holder are never seen:** one that has mapped a lock's file and closed the descriptor, and a
  thread with a descriptor table of its own. `fail` and `stop` exit with 0, and the lock stays held.
- **Two runs that talk over a pair of named pipes wait for each other,** in whichever order the pipes are
  declared: `0=read:a 1=write:b` and `1=write:a 0=read:b`. A shell opens them in the order given.
- **The /dev/null that stands in for a closed 0, 1 or 2 can't be used.** `--stdio -- echo hi >&-` fails
  with "Bad file descriptor". And `exactfd run -- true 2>&-` runs the command and then exits with 125.
- **The command's limit on open files is raised,** here from 1,024 to 20,000, which can break a program
  that uses `select`.
