import clock { FakeClock }
import ./kernel { Chunk }

// Descriptor 3 gives `chunks`, where an empty one is a pause, and then ends unless `is_endless`.
// Descriptor 4 has the given room at each write, and then all that's needed unless `is_full`.
type FakeStreams {
  chunks: List<List<u8>> = [],
  rooms: List<u8> = [],
  is_endless: Bool = false,
  is_full: Bool = false,
  written: List<u8> = [],
  closed: List<Fd> = [],
}

FakeStreams is Streams {
  fn make_nonblocking(self, _fd: Fd) fails Errno {}

  fn read(edit self, fd: Fd) -> Chunk fails Errno {
    if @closed.has(fd) { panic("read after close") }
    if @chunks.is_empty() {
      return if @is_endless { :bytes(['y']) } else { :end }
    }

    chunk = @chunks.remove(0)
    if chunk.is_empty() { :not_yet } else { :bytes(chunk) }
  }

  fn write(edit self, fd: Fd, bytes: [u8]) -> Size fails Errno {
    if @closed.has(fd) { panic("write after close") }
    if @rooms.is_empty() and @is_full { fail Errno { number: 28 } }
    size = if @rooms.is_empty() { bytes.size } else { min(Int(@rooms.remove(0) % 4), bytes.size) }
    @written.extend(bytes[..size])
    size
  }

  fn count_unread(self, _fd: Fd) -> Size fails Errno { @chunks.sum(chunk => chunk.size) }
  fn close(edit self, fd: Fd) fails Errno { @closed.push(fd) }

  forward make_pipe, file_size
}

with Streams = FakeStreams {}

fn Relay.run_to_end(edit self) {
  while not @is_finished { @advance() }
}

test "every byte arrives in order, however it's split" (chunks: List<List<u8>>, rooms: List<u8>) {
  Streams.chunks = chunks
  Streams.rooms = rooms
  var relay = Relay.new(3, 4)
  relay.run_to_end()
  expect Streams.written == chunks.flat_map(chunk => chunk)
  expect relay.supply == :ended and relay.error is none and relay.taken == Streams.written.size
  expect Streams.closed == [3, 4]
}

test "an endless writer is cut off, and what was waiting is still delivered" {
  Streams.chunks = [['a', 'b'], ['c']]
  Streams.rooms = [1, 0]
  Streams.is_endless = true
  var relay = Relay.new(3, 4)
  relay.cut_off()
  expect relay.supply == :cut_off and relay.delivered == 1
  relay.run_to_end()
  expect Streams.written == "abcy".bytes
}

test "a pipe that had ended isn't called cut off" {
  Streams.chunks = [['a']]
  var relay = Relay.new(3, 4)
  relay.cut_off()
  expect relay.supply == :ended and relay.is_finished
}

test "a full disk is reported, and the pipe is closed so that its writer finds out" {
  Streams.chunks = [['a', 'b', 'c']]
  Streams.rooms = [2]
  Streams.is_full = true
  var relay = Relay.new(3, 4)
  relay.run_to_end()
  expect relay.error == Errno { number: 28 } and relay.taken == 3 and relay.delivered == 2
  expect Streams.closed == [3, 4]
}

test "relays take turns when there's only time for one" with Clock = FakeClock { step: 100 } {
  Streams.is_endless = true
  var relays = [Relay.new(3, 4), Relay.new(5, 6), Relay.new(7, 8)], first: Size = 0
  for expected in [[1, 0, 0], [1, 1, 0], [1, 1, 1], [1, 1, 1], [2, 1, 1]] {
    Events.wait.answer_next([true, true, true])
    first = pump(edit relays, none, first)
    expect relays.map(relay => relay.delivered) == expected
  }
}
