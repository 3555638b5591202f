// Copies from one descriptor to another without ever waiting, so that one loop can serve many.

import ./kernel { Errno, Events, Streams, Watch }
import ./layout { Fd }

// Whether there may be more to read. A relay that's `cut_off` was stopped before the end.
pub type Supply = open | ended | cut_off

// `held` has the bytes that have been taken and not yet delivered. Each descriptor is closed as
// soon as it's done with, so that whoever is at its other end finds out.
pub type Relay {
  pub readonly from: Fd,
  pub readonly to: Fd,
  held: List<u8> = [],
  pub readonly supply: Supply = :open,
  pub readonly taken: Int = 0,
  pub readonly delivered: Int = 0,
  pub readonly error: Errno? = none,
  pub readonly is_finished: Bool = false,
}
  claim @taken == @delivered + @held.size

  // A relay that has finished with no error has delivered all that it took.
  claim if @is_finished and @error is none { @delivered == @taken }

pub fn Relay.new(from: Fd, to: Fd) -> Relay {
  Streams.make_nonblocking(from)
  Streams.make_nonblocking(to)
  Relay { from, to }
}

fn Relay.watch(self) -> Watch {
  if @held.is_empty() {
    Watch { fd: @from, is_for_writing: false }
  } else {
    Watch { fd: @to, is_for_writing: true }
  }
}

// Does a bounded amount of work, however much is on offer.
pub fn Relay.advance(edit self) {
  if @is_finished { return }
  {
    if @supply == :open and @held.is_empty() { _ = @take_chunk() }
    @deliver()
  } catch errno {
    @give_up(errno)
  }
}

// Takes what's in the pipe that it reads, and no more even if someone is still writing.
pub fn Relay.cut_off(edit self) {
  if @is_finished or @supply != :open { return }
  {
    // It reads once more than that, to learn whether the pipe has ended.
    var left = Int(Streams.count_unread(@from))
    while left >= 0 and @supply == :open {
      size = @take_chunk()
      if size == 0 { break }
      left -= size
    }

    if @supply == :open { @stop_reading(:cut_off) }
    @deliver()
  } catch errno {
    @give_up(errno)
  }
}

fn Relay.take_chunk(edit self) -> Size {
  proved require not @is_finished

  match Streams.read(@from) {
    :bytes(bytes) => {
      @taken += bytes.size
      @held.extend(bytes)
      return bytes.size
    }
    :not_yet => {}
    :end => @stop_reading(:ended)
  }

  0
}

fn Relay.stop_reading(edit self, why: Supply) {
  @supply = why
  Streams.close(@from)
}

fn Relay.deliver(edit self) {
  while not @held.is_empty() {
    size = Streams.write(@to, @held)
    if size == 0 { return }
    @held.remove_range(0, size)
    @delivered += size
  }

  if @supply != :open {
    @is_finished = true
    Streams.close(@to)
  }
}

// Only the first error is kept, since it's the one that explains what was lost.
fn Relay.give_up(edit self, errno: Errno) {
  @error = errno
  if @supply == :open {
    @stop_reading(:cut_off) catch _ {}
  }

  if not @is_finished {
    Streams.close(@to) catch _ {}
  }

  @is_finished = true
}

// Waits as `Events.wait` does, and advances the relays that are ready.
pub fn pump(edit relays: [Relay], timeout: Duration?) {
  var places = List<Size>(), watches = List<Watch>()
  for place, relay in relays {
    if not relay.is_finished {
      places.push(place)
      watches.push(relay.watch())
    }
  }

  for at, is_ready in Events.wait(watches, timeout) {
    if is_ready { relays[places[at]].advance() }
  }
}
