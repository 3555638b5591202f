// The pipes that the launcher makes. A feed is filled from its file, and a capture is emptied into
// it.

import ./failure { Failure, about }
import ./files { OpenFile }
import ./kernel { Charge, Pid, Porters, Streams }
import ./layout { Fd, Opening }
import ./relay { Relay, pump }
import ./report { CaptureUse, FeedUse, Usage }

// `relay` is a place in `Pipes.relays`.
data Pipe { opening: Opening, is_feed: Bool, command_end: Fd, own_end: Fd, relay: Size }

// The pipes are kept by their openings' first numbers. `next_turn` is a place in `relays`.
pub type Pipes { by_number: Map<Fd, Pipe> = Map(), relays: List<Relay> = [], next_turn: Size = 0 }
  claim every _, pipe in @by_number { pipe.relay < @relays.size }
  // Each relay is that of exactly one pipe.
  claim every place in 0..@relays.size {
    any _, pipe in @by_number { pipe.relay == place }
  }
  claim every number, pipe in @by_number {
    every other_number, other in @by_number { other.relay != pipe.relay or other_number == number }
  }

// Whether `source` is what the command should get for `file`. For a feed or a capture that's one
// end of a new pipe, whose other end is relayed from the file or to it. Otherwise it's the file
// itself.
pub spec fn Pipes.connect(self, source: Fd, file: OpenFile) -> Bool {
  match (file.opening.origin, @pipe_for(file.opening)) {
    (:file(:feed, _), some(pipe)) => pipe.is_feed
      and @relays[pipe.relay].from == file.fd
      and any Streams.make_pipe returned ends { ends == (source, @relays[pipe.relay].to) }
    (:file(:capture, _), some(pipe)) => not pipe.is_feed
      and @relays[pipe.relay].to == file.fd
      and any Streams.make_pipe returned ends { ends == (@relays[pipe.relay].from, source) }
    (:file(:feed | :capture, _), none) => false
    (_, pipe) => pipe is none and source == file.fd
  }
}

spec fn Pipes.pipe_for(self, opening: Opening) -> Pipe? {
  @by_number.get(try opening.numbers.first())
}

// Whether each pipe is for one of `opened`, and each capture has a pipe that leads to its file.
pub spec fn Pipes.are_for(self, opened: [OpenFile]) -> Bool {
  every number, _ in @by_number {
    any file in opened { file.opening.numbers.first() == number }
  }
    and every file in opened {
      if file.opening.origin is :file(:capture, _) {
        @pipe_for(file.opening) is some(pipe)
          and not pipe.is_feed
          and @relays[pipe.relay].to == file.fd
      }
    }
}

// Whether these are the pipes of `earlier`, after some copying whose failures they have kept.
pub spec fn Pipes.follow(self, earlier: Pipes) -> Bool {
  identical(@by_number, earlier.by_number)
    and @relays.size == earlier.relays.size
    and every place, each in @relays { each.follows(earlier.relays[place]) }
    and if relay.has_a_call_failed() { @have_an_error() }
}

pub spec fn Pipes.are_open(self) -> Bool {
  every each in @relays { each.supply == :open }
}

pub spec fn Pipes.have_an_error(self) -> Bool {
  any each in @relays { each.error is not none }
}

// Whether `usage` owns up to any error of the pipe whose first number this is. For a capture, it
// also has the true counts, and says that it was cut off unless it failed or was read to its end.
pub spec fn Pipes.bear_out(self, number: Fd, usage: Usage) -> Bool {
  pipe = @by_number.get(number) else return not report.shows_an_error(usage)
  copier = @relays[pipe.relay]
  if pipe.is_feed { return copier.error is none or report.shows_an_error(usage) }
  usage is :capture(capture)
    and capture.bytes_written == copier.taken
    and capture.bytes_saved == copier.delivered
    and (capture.error is none) == (copier.error is none)
    and capture.was_cut_off == (copier.error is none and copier.supply != :ended)
}

// Whether a read has found this opening's pipe empty, and with no writer left.
pub spec fn Pipes.have_drained(self, opening: Opening) -> Bool {
  @pipe_for(opening) is some(pipe)
    and @relays.get(pipe.relay) is some(copier)
    and Streams.read(copier.from) returned :end
}

// Whether all that was taken from this opening's pipe has been written to its file.
pub spec fn Pipes.have_saved(self, file: OpenFile) -> Bool {
  pipe = @pipe_for(file.opening) else return false
  copier = @relays[pipe.relay]
  copier.to == file.fd and copier.is_finished and copier.delivered == copier.taken
}

pub fn open_all(opened: [OpenFile]) -> Pipes {
  proved require files.have_own_numbers(opened)
  claim if succeeds { result.are_for(opened) }
  claim if succeeds { result.are_open() }

  claim if succeeds {
    every file in opened {
      result.connect(result.command_end(file.opening) else file.fd, file)
    }
  }

  var pipes = Pipes {}
  for at, file in opened {
    invariant every done in opened[..at] {
      pipes.connect(pipes.command_end(done.opening) else done.fd, done)
    }

    invariant every later in at..opened.size {
      not pipes.by_number.has(opened[later].opening.numbers[0])
    }

    :file(mode, _) = file.opening.origin else continue
    if mode is not :feed | :capture { continue }
    if file.facts.file_type == :folder {
      fail Failure { message: "{file.opening.label()}: is a directory" }
    }

    about(file.opening.label(), () => pipes.add(file, is_feed: mode == :feed))
  }

  pipes
}

fn Pipes.add(edit self, file: OpenFile, is_feed: Bool) {
  proved require file.opening.numbers.first() is some(first) and not @by_number.has(first)

  (read_end, write_end) = Streams.make_pipe()
  (command_end, own_end) = if is_feed { (read_end, write_end) } else { (write_end, read_end) }
  pipe = Pipe { opening: file.opening, is_feed, command_end, own_end, relay: @relays.size }
  @relays.push(if is_feed { Relay.new(file.fd, write_end) } else { Relay.new(read_end, file.fd) })
  @by_number[file.opening.first_number()] = pipe
}

// The end that the command gets, if this opening is a pipe.
pub fn Pipes.command_end(self, opening: Opening) -> Fd? {
  @by_number.get(opening.first_number())?.command_end
}

// A capture would never end while the launcher could write to it. A feed's end is kept, to count
// what the command leaves unread.
pub fn Pipes.hand_over(self, opened: [OpenFile], command: Pid) {
  var kept = List<Charge>()
  for file in opened {
    pipe = @by_number.get(file.opening.first_number()) else continue
    kept.push(Charge { fd: pipe.own_end, role: :end })
    if pipe.is_feed {
      kept.push(Charge { fd: pipe.command_end, role: :end })
    } else {
      Streams.close(pipe.command_end)
    }

    if file.facts.file_type == :stream {
      kept.push(Charge { fd: file.fd, role: if pipe.is_feed { :source } else { :sink } })
    } else if file.facts.file_type == :regular {
      kept.push(Charge { fd: file.fd, role: :file })
    }
  }

  if not kept.is_empty() { Porters.entrust(kept, command) }
}

pub fn Pipes.pump(edit self, timeout: Duration?) {
  claim @follow(old self)

  @next_turn = pump(edit @relays, timeout, first: @next_turn)
}

// Returns early if the last capture ends.
pub fn Pipes.pump_until(edit self, until: MonotonicTime) {
  claim @follow(old self)

  was_capturing = @is_capturing()
  while @is_capturing() == was_capturing {
    left = until - Clock.monotonic()
    if left <= 0s { return }
    @pump(left)
  }
}

pub fn Pipes.is_capturing(self) -> Bool {
  @by_number.any((_, pipe) => @is_unfinished_capture(pipe))
}

fn Pipes.is_unfinished_capture(self, pipe: Pipe) -> Bool {
  not pipe.is_feed and not @relays[pipe.relay].is_finished
}

// Stops feeding and capturing, and returns how each pipe was used, by its first number.
pub fn Pipes.stop(edit self) -> Map<Fd, Usage> {
  claim @follow(old self)
  claim every number: Fd { result.has(number) == @by_number.has(number) }
  claim every number, usage in result { @bear_out(number, usage) }

  var usages = Map<Fd, Usage>()
  for number, pipe in @by_number {
    edit relay = @relays[pipe.relay]
    usages[number] = if pipe.is_feed {
      stop_feed(edit relay, pipe.command_end)
    } else {
      stop_capture(edit relay)
    }
  }

  Porters.dismiss()
  usages
}

fn stop_feed(edit relay: Relay, command_end: Fd) -> Usage {
  relay.advance()  // The command may have read the last byte before the relay saw that it was.
  unread = Streams.count_unread(command_end) catch errno {
    return :feed(FeedUse {
      bytes_read: relay.delivered,
      was_all_read: false,
      error: errno.message(),
    })
  }

  :feed(FeedUse {
    bytes_read: relay.delivered - unread,
    was_all_read: relay.supply == :ended and relay.delivered == relay.taken and unread == 0,
    error: relay.error.map(errno => errno.message()),
  })
}

fn stop_capture(edit relay: Relay) -> Usage {
  relay.cut_off()
  :capture(CaptureUse {
    bytes_written: relay.taken,
    bytes_saved: relay.delivered,
    was_cut_off: relay.supply == :cut_off and relay.error is none,
    error: relay.error.map(errno => errno.message()),
  })
}

// Delivers what `stop` took from the captures, for as long as their files' readers take. Returns a
// message for each one that couldn't be delivered.
pub fn Pipes.finish(edit self) -> List<Text> {
  claim if succeeds { @follow(old self) }
  claim succeeds or fails Failure { exit_code: 125, .. }

  // With no message, nothing has failed meanwhile, and each capture has finished.
  claim if succeeds and result.is_empty() { not relay.has_a_call_failed() }
  claim if succeeds and result.is_empty() {
    every _, pipe in @by_number {
      (pipe.is_feed or @relays[pipe.relay].is_finished)
        and @relays[pipe.relay].error == (old @relays)[pipe.relay].error
    }
  }

  late = @by_number.values().filter(pipe => @is_unfinished_capture(pipe))
  prove every pipe in late { pipe.relay < @relays.size }
  prove @by_number.values().all_distinct(pipe => pipe.relay)
  prove late.all_distinct(pipe => pipe.relay)
  prove every _, pipe in @by_number { not @is_unfinished_capture(pipe) or late.has(pipe) }
  var relays = late.map(pipe => @relays[pipe.relay])
  while relays.any(each => not each.is_finished) {
    invariant relays.size == late.size
      and every at, pipe in late { relays[at].follows(@relays[pipe.relay]) }
    invariant if relay.has_a_call_failed() {
      any each in relays { each.error is not none }
    }

    _ = about("can't wait for a capture's reader", () => pump(edit relays, none))
  }

  var losses = List<Text>()
  for at, pipe in late {
    invariant @relays.size == old @relays.size
    invariant every done in 0..at { @relays[late[done].relay] == relays[done] }
    invariant every place, each in @relays {
      each == (old @relays)[place] or any done in 0..at { late[done].relay == place }
    }

    invariant if losses.is_empty() {
      every done in 0..at { relays[done].error is none }
    }

    @relays[pipe.relay] = relays[at]
    if relays[at].error is some(errno) {
      losses.push("{pipe.opening.label()}: output was lost: {errno.message()}")
    }
  }

  losses
}
