import clock { FakeClock }
import system { FakeDisk }
import unix
import ./files { OpenFile }
import ./holders { Descendant, Holder, Target }
import ./kernel {
  Chunk, Comparison, Errno, Facts, FileId, Porters, Reaped, Sharing, Signal, Streams, Watch,
}
import ./layout { Fd }
import ./proc

// How the command's descendants behave, for ever.
type Habit = idle | flooding | orphaning

type FakeEvents { habit: Habit = :idle }

FakeEvents is Events {
  fn adopt_orphans(self) fails Errno {}
  fn take_signals(self) -> List<Caught> { [] }
  fn send_signal(self, _pid: Pid, _signal: Signal) fails Errno {}

  fn reap(self) -> Reaped fails Errno {
    if @habit == :orphaning { :ended(99, :exited(0)) } else { :all_running }
  }

  fn wait(self, watches: [Watch], _timeout: Duration?) -> List<Bool> fails Errno {
    watches.map(_ => @habit == :flooding)
  }

  forward catch_signals, restore_signals, reap_sparing
}

// A pipe that always has more to read.
type EndlessPipe {}

EndlessPipe is Streams {
  fn make_pipe(self) -> (Fd, Fd) fails Errno { (5, 6) }
  fn make_nonblocking(self, _fd: Fd) fails Errno {}
  fn read(self, _fd: Fd) -> Chunk fails Errno { :bytes(['y']) }
  fn write(self, _fd: Fd, bytes: [u8]) -> Size fails Errno { bytes.size }

  forward count_unread, file_size, close
}

EndlessPipe is Porters {
  fn porters(self) -> List<Pid> { [] }
  fn set_hurry(self, _is_in_a_hurry: Bool) {}

  forward entrust, abandon, tell, dismiss
}

type NoTerminal {}

NoTerminal is JobControl {
  fn has_prompt(self) -> Bool { false }

  forward catch_prompts,
    ignore_prompts,
    restore_prompts,
    suspend,
    resume_group,
    is_in_foreground,
    is_suspended,
    group_of,
    signal_group
}

// Time passes each time that it's read.
const tick = 10ms

with Clock = FakeClock { step: tick.ms() }, Events = FakeEvents {}
with Streams, Porters = EndlessPipe {}, JobControl = NoTerminal {}
with Fs, Disk, FileInfo, FileControl = FakeDisk.new()

// The launcher is process 10. This adds a child of it, which has the capture at each of `numbers`.
fn put_holder(pid: Pid, numbers: [Fd]) {
  stat = "{pid} (daemon) S 10 1 1 0 -1 0 0 0 0 0 0 0 0 0 20 0 1 0 555 0 0\n"
  Fs.files["/proc/{pid}/stat"] = stat.into_bytes()
  put_status(pid, "S (sleeping)")
  Fs.folders["/proc/{pid}/fdinfo"] = true
  for number in numbers {
    Fs.files["/proc/{pid}/fdinfo/{number}"] = copy "flags:\t01\nmnt_id:\t1\nino:\t50\n".bytes
  }
}

fn put_status(pid: Pid, state: Str) {
  switches = "voluntary_ctxt_switches:\t4\nnonvoluntary_ctxt_switches:\t1\n"
  Fs.files["/proc/{pid}/status"] = "State:\t{state}\nThreads:\t1\n{switches}".into_bytes()
}

// Lingers after a run of 3=capture:out, and also returns how long that took.
fn linger_for(grace: Duration, own_copy: Fd? = none) -> (Findings, Duration) {
  opening = layout.parse(["3=capture:out"]).openings[0]
  file = FileId { device: 1, inode: 2 }
  facts = Facts { file, file_type: :regular, can_read: false, can_write: true, size: 0 }
  var capture = pipes.open_all([OpenFile { opening, fd: 4, facts }])

  Process.pid.answer_next(10)
  Events.reap.answer_next(:no_children)
  node = proc.Node { mount: 1, inode: 50 }
  entry = proc.Entry { node, can_read: false, can_write: true, closes_on_exec: true }
  search = Search.new(family.begin(), [Target { opening, entry, own_copy }])

  start = Clock.monotonic()
  findings = linger(grace, search, edit capture)
  (findings, Clock.monotonic() - start)
}

test "holders get the grace and no more, whatever they do, and each is named" {
  Events.habit = each(Habit.all)
  grace = each(0s, 1s, 20s)
  put_holder(11, [3])
  put_holder(12, [7, 8])
  (findings, delay) = linger_for(grace)
  expect grace <= delay <= grace + tick * 20
  expect findings.is_complete
    and findings.holders[3] == [
      Holder { pid: 11, name: "daemon", descriptors: [3] },
      Holder { pid: 12, name: "daemon", descriptors: [7, 8] },
    ]
}

test "a search of too many processes or descriptors stops after 5 s, and says so" {
  if each(true, false) {
    for pid in 11..611 { put_holder(pid, []) }
  } else {
    put_holder(11, List.filled_by(600, number => Fd(number)))
  }

  (findings, delay) = linger_for(0s)
  expect not findings.is_complete and 5s <= delay <= 5s + tick * 20
}

test "a descendant that can't be looked inside is named, and doesn't hide the rest" {
  put_holder(11, [3])
  put_holder(12, [3])
  Fs.denied.push("/proc/11/fdinfo")
  (findings, _) = linger_for(0s)
  expect findings.hidden == [Descendant { pid: 11, name: "daemon" }]
  expect findings.holders[3] == [Holder { pid: 12, name: "daemon", descriptors: [3] }]
}

test "a search that can't list the processes says so" {
  put_holder(11, [3])
  Fs.denied.push("/proc")
  expect not linger_for(0s).0.is_complete
}

test "a file's holder is named unless the kernel says that its opening is another" {
  sharing = each(Sharing.all)
  put_holder(11, [7])
  Comparison.compare.answer_next(sharing)
  expect linger_for(0s, own_copy: 4).0.holders.has(3) == (sharing != :separate)
}

test "a descendant that's running gets 64 looks, and one that's at rest gets one" {
  is_running = each(true, false)
  put_holder(11, [7])
  if is_running { put_status(11, "R (running)") }

  // After the first look, it's compared both before and after it's read.
  comparisons = if is_running { 2 * 64 - 1 } else { 1 }
  for _ in 1..comparisons { Comparison.compare.answer_next(:separate) }
  is_held = each(true, false)
  Comparison.compare.answer_next(if is_held { :shared } else { :separate })
  (findings, _) = linger_for(0s, own_copy: 4)
  expect findings.is_complete and findings.holders.has(3) == is_held
  expect Comparison.compare.calls.size == comparisons
}

// The command is process 11, and never ends. Also returns how long it was looked after.
fn overrun(kill_after: Duration) -> (Aftermath, Duration) {
  Process.pid.answer_next(10)
  Events.reap.answer_next(:no_children)
  search = Search.new(family.begin(), [])
  terms = Terms { time_limit: 1s, grace: 1h, holders: :stop, kill_after }
  var no_pipes = pipes.open_all([])

  start = Clock.monotonic()
  aftermath = see_through(Job.new(11, "job"), terms, search, edit no_pipes)
  (aftermath, Clock.monotonic() - start)
}

test "a command that /proc doesn't show is signalled, and given up after 5 s of SIGKILL" {
  Events.habit = each(Habit.all)
  if each(true, false) { Fs.folders["/proc"] = true }
  kill_after = each(0s, 3s)
  (aftermath, delay) = overrun(kill_after)
  expect 6s + kill_after <= delay <= 7s + kill_after
  signals = Events.send_signal.calls.map(call => call.args.signal)
  expect signals[..3] == [15, 18, 9] and signals[3..].all(signal => signal == 9)
  expect aftermath.ending is none and aftermath.outcome.survivors.map(each => each.pid) == [11]
}
