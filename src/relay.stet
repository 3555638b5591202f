// Copies from one descriptor to another without ever waiting, so that one loop can serve many.

import ./kernel { Errno, Events, Streams, Watch }
import ./layout { Fd }

// Each relay may wait a tenth of a second for a jam, and the caller has deadlines to keep.
const round_limit = 50ms

// Whether there may be more to read. A relay that's `cut_off` was stopped before the end.
pub type Supply = open | ended | cut_off

// `held` has the bytes that have been taken and not yet delivered. Each descriptor is closed as
// soon as it's done with, so that whoever is at its other end finds out.
pub type Relay {
  pub readonly from: Fd,
  pub readonly to: Fd,
  held: List<u8> = [],
  pub readonly supply: Supply = :open,
  pub readonly taken: Int = 0,
  pub readonly delivered: Int = 0,
  pub readonly error: Errno? = none,
  pub readonly is_finished: Bool = false,
}
  claim @taken == @delivered + @held.size

  // A relay that has finished with no error has delivered all that it took.
  claim if @is_finished and @error is none { @delivered == @taken }
  claim if @is_finished { @supply != :open } else { @error is none }

// Whether a call that moves bytes has failed. A close counts, since it may report a failed write.
pub spec fn has_a_call_failed() -> Bool {
  Streams.read failed _ or Streams.write failed _ or Streams.close failed _
}

// Whether this is what `earlier` may become: it keeps its descriptors and any error, and it only
// takes its supply to have ended if a read said so.
pub spec fn Relay.follows(self, earlier: Relay) -> Bool {
  @from == earlier.from
    and @to == earlier.to
    and (if earlier.is_finished { self == earlier })
    and (if @supply == :ended {
      earlier.supply == :ended or Streams.read(@from) returned :end
    })
}

// Whether what `earlier` held, and then what's been read, is what's been written and then what's
// held.
spec fn Relay.accounts_for_bytes(self, earlier: Relay) -> Bool {
  fresh = bytes_read(Streams.read.calls)
  earlier.held + fresh == bytes_written(Streams.write.calls) + @held
    and @taken == earlier.taken + fresh.size
}

spec fn bytes_read(calls: [CallOf<Streams.read>]) -> [u8] {
  calls.flat_map(call => if call.result is some(:bytes(bytes)) { bytes[..] } else { [] })
}

pub spec fn bytes_written(calls: [CallOf<Streams.write>]) -> [u8] {
  calls.flat_map(call => call.args.bytes.first_items(call.result else 0))
}

pub fn Relay.new(from: Fd, to: Fd) -> Relay {
  Streams.make_nonblocking(from)
  Streams.make_nonblocking(to)
  Relay { from, to }
}

fn Relay.watch(self) -> Watch {
  if @held.is_empty() {
    Watch { fd: @from, is_for_writing: false }
  } else {
    Watch { fd: @to, is_for_writing: true }
  }
}

// Does a bounded amount of work, however much is on offer.
pub fn Relay.advance(edit self) {
  claim @follows(old self)
  claim if has_a_call_failed() { @error is not none }
  claim before Streams.read(fd) { fd == old @from }
  claim before Streams.write(fd, _) { fd == old @to }
  claim @accounts_for_bytes(old self)

  if @is_finished { return }
  {
    if @supply == :open and @held.is_empty() { _ = @take_chunk() }
    @deliver()
  } catch errno {
    @finish_with_error(errno)
  }
}

// Takes what's in the pipe that it reads, and no more even if someone is still writing.
pub fn Relay.cut_off(edit self) {
  claim @follows(old self)
  claim if has_a_call_failed() { @error is not none }
  claim before Streams.read(fd) { fd == old @from }
  claim before Streams.write(fd, _) { fd == old @to }
  claim @accounts_for_bytes(old self)
  claim @supply != :open

  if @is_finished or @supply != :open { return }
  {
    // It reads once more than that, to learn whether the pipe has ended.
    var left = Int(Streams.count_unread(@from))
    while left >= 0 and @supply == :open {
      invariant @held == old @held + bytes_read(Streams.read.calls)

      size = @take_chunk()
      if size == 0 { break }
      left -= size
    }

    if @supply == :open { @stop_reading(:cut_off) }
    @deliver()
  } catch errno {
    @finish_with_error(errno)
  }
}

fn Relay.take_chunk(edit self) -> Size {
  proved require not @is_finished
  claim @held == old @held + bytes_read(Streams.read.calls)

  match Streams.read(@from) {
    :bytes(bytes) => {
      @taken += bytes.size
      @held.extend(bytes)
      return bytes.size
    }
    :not_yet => {}
    :end => @stop_reading(:ended)
  }

  0
}

fn Relay.stop_reading(edit self, why: Supply) {
  proved require why != :open

  @supply = why
  Streams.close(@from)
}

fn Relay.deliver(edit self) {
  claim old @held == bytes_written(Streams.write.calls) + @held

  while not @held.is_empty() {
    size = Streams.write(@to, @held)
    if size == 0 { return }
    @held.remove_range(0, size)
    @delivered += size
    if @supply == :open { return }  // Each write to a slow reader may take a tenth of a second.
  }

  if @supply != :open {
    @is_finished = true
    Streams.close(@to)
  }
}

// Only the first error is kept, since it's the one that explains what was lost.
fn Relay.finish_with_error(edit self, errno: Errno) {
  if @supply == :open {
    @stop_reading(:cut_off) catch _ {}
  }

  if not @is_finished {
    Streams.close(@to) catch _ {}
  }

  @error = errno
  @is_finished = true
}

// Waits as `Events.wait` does, and advances the relays that are ready, from the place `first` on.
// Returns where the next call should begin, if this one reached `round_limit`, and otherwise 0.
pub fn pump(edit relays: [Relay], timeout: Duration?, first: Size = 0) -> Size {
  claim every at, relay in relays { relay.follows((old relays)[at]) }
  claim if has_a_call_failed() {
    any relay in relays { relay.error is not none }
  }

  var places = List<Size>(), watches = List<Watch>()
  for place, relay in relays {
    if not relay.is_finished {
      places.push(place)
      watches.push(relay.watch())
    }
  }

  ready = Events.wait(watches, timeout)
  deadline = Clock.monotonic() + round_limit
  for at, is_ready in ready {
    place = places[at]
    if not is_ready or place < first { continue }
    relays[place].advance()
    if Clock.monotonic() >= deadline { return place + 1 }
  }

  0
}
