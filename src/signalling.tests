import system { FakeDisk }

// Process 11 is pinned as descriptor 7.
type FakePins { refused: Signal? = none, got: List<Signal> = [], open: Int = 0 }

FakePins is Pins {
  fn pin(edit self, pid: Pid) -> Fd fails Errno {
    if pid != 11 { fail no_such_process }
    @open += 1
    7
  }

  fn signal(edit self, _pin: Fd, signal: Signal) fails Errno {
    if @refused == signal { fail Errno { number: 1 } }
    @got.push(signal)
  }

  fn unpin(edit self, _pin: Fd) { @open -= 1 }
}

with Pins = FakePins {}, Fs, Disk, FileInfo, FileControl = FakeDisk.new()

fn start_11_at(start_time: u64) {
  stat = "11 (job) S 10 1 1 0 -1 0 0 0 0 0 0 0 0 0 20 0 1 0 {start_time} 0 0\n"
  Fs.files["/proc/11/stat"] = stat.into_bytes()
}

const job = Suspect { identity: :descendant(11, 555), name: "job" }

test "SIGTERM and SIGCONT are sent once, and the record has the last signal and all that was held" {
  start_11_at(555)
  var ledger = Ledger.new()
  ledger.signal(Suspect { ..job, held: [4, 9] }, kills: false)
  ledger.signal(job, kills: false)
  expect ledger.stopped() == [Stopped { pid: 11, name: "job", signal: 15, held: [4, 9] }]
  ledger.signal(Suspect { ..job, held: [3, 9] }, kills: true)
  expect ledger.stopped() == [Stopped { pid: 11, name: "job", signal: 9, held: [3, 4, 9] }]
  expect Pins.got == [15, 18, 9] and Pins.open == 0
}

test "nothing is sent if the process has ended, even if another has its ID" {
  if each(true, false) { start_11_at(556) }
  gone = Suspect { ..job, identity: :descendant(each(11, 12), 555) }
  var ledger = Ledger.new()
  ledger.signal(gone, kills: each(true, false))
  expect Pins.got == [] and Pins.open == 0
  expect ledger.stopped() == [] and ledger.as_survivor(gone).refusal is none
}

test "a descendant that reuses another's ID gets its own SIGTERM" {
  var ledger = Ledger.new()
  for start_time in [u64(555), 556] {
    start_11_at(start_time)
    ledger.signal(Suspect { ..job, identity: :descendant(11, start_time) }, kills: false)
  }

  expect Pins.got == [15, 18, 15, 18] and ledger.stopped().size == 2
}

test "a refused signal isn't called sent, and its reason is kept" {
  start_11_at(555)
  Pins.refused = each(sigterm, sigkill)
  var ledger = Ledger.new()
  ledger.signal(job, kills: true)
  expect ledger.stopped().first()?.signal
    == if Pins.refused == sigkill { some(sigterm) } else { none }
  expect ledger.as_survivor(job).refusal == "operation not permitted" and Pins.open == 0
}
