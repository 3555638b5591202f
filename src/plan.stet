// Plans the duplications and closes that turn the launcher's descriptors into the command's.

import ./layout { Fd }

// dup2(from, to), which closes whatever `to` was.
pub data Move { from: Fd, to: Fd }

// The numbers from `first` to `last`, both included.
pub data Span { first: Fd, last: Fd }

// The moves are made in order, and then the spans are closed.
pub data Plan { moves: List<Move>, closes: List<Span> }

// Which of the launcher's descriptors `fd` is a copy of, once `moves` have been made.
pub spec fn origin(moves: [Move], fd: Fd) -> Fd {
  last = moves.last() else return fd
  origin(moves[..moves.size - 1], if fd == last.to { last.from } else { fd })
}

pub spec fn is_closed(closes: [Span], fd: Int) -> Bool {
  any span in closes { span.first <= fd <= span.last }
}

// `wanted` gives the launcher's descriptor for each of the command's numbers.
pub fn make(wanted: Map<Fd, Fd>) -> Plan {
  // Each declared number ends up as a copy of its source, and exactly the others are closed.
  claim every number, source in wanted { origin(result.moves, number) == source }
  claim every fd: Fd { is_closed(result.closes, fd) == not wanted.has(fd) }

  Plan { moves: order_moves(wanted), closes: gaps(wanted) }
}

// At no point in a plan has a source been overwritten without a copy of it being left.
pub proof fn no_source_is_lost(wanted: Map<Fd, Fd>, number: Fd, done: Size) {
  require wanted.has(number), done <= make(wanted).moves.size
  claim any fd: Fd { origin(make(wanted).moves[..done], fd) == wanted[number] }

  origin_in_two_parts(make(wanted).moves, done, number)
}

proof fn origin_in_two_parts(moves: [Move], done: Int, fd: Fd) {
  require 0 <= done <= moves.size
  claim origin(moves, fd) == origin(moves[..done], origin(moves[done..], fd))

  if done < moves.size {
    last = moves[moves.size - 1]
    origin_in_two_parts(moves[..moves.size - 1], done, if fd == last.to { last.from } else { fd })
  }
}

// A plan in the making. `pending` has the moves that remain, by their targets, and `readers` counts
// how many of those need each source. `saved` is the source that was moved aside to `spare`.
type Planner {
  wanted: Map<Fd, Fd>,
  spare: Fd,
  pending: Map<Fd, Fd>,
  readers: Map<Fd, Int>,
  saved: Fd? = none,
  moves: List<Move> = [],
}
  claim every target, source in @wanted { target != @spare and source != @spare }
  claim every target, source in @wanted { @pending.has(target) or origin(@moves, target) == source }
  claim every target, source in @pending {
    @wanted.get(target) == source
      and origin(@moves, if @saved == source { @spare } else { source }) == source
  }
  claim every fd: Fd {
    (@readers.get(fd) else 0) == @pending.values().count(source => source == fd)
  }

fn order_moves(wanted: Map<Fd, Fd>) -> List<Move> {
  claim every number, source in wanted { origin(result, number) == source }

  var planner = Planner.new(wanted)
  targets = planner.pending.keys()
  for at, target in targets {
    invariant every fd, _ in planner.pending { targets[at..].has(fd) or planner.is_needed(fd) }

    planner.fill_from(target)
  }

  for at, target in targets {
    invariant planner.has_only_cycles()
    invariant every fd, _ in planner.pending { targets[at..].has(fd) }

    if planner.pending.has(target) {
      planner.save(target)
      planner.fill_from(target)
    }
  }

  planner.moves
}

fn Planner.new(wanted: Map<Fd, Fd>) -> Planner {
  claim identical(result.wanted, wanted) and result.saved is none

  var pending = copy wanted, readers = Map<Fd, Int>()
  pending.retain((target, source) => target != source)
  sources = pending.values()
  for at, source in sources {
    invariant every fd: Fd {
      (readers.get(fd) else 0) == sources[..at].count(other => other == fd)
    }

    readers.increment(source)
  }

  Planner { wanted, spare: find_spare(wanted), pending, readers }
}

// The lowest number that's neither a target nor a source.
fn find_spare(wanted: Map<Fd, Fd>) -> Fd {
  claim every target, source in wanted { target != result and source != result }

  sources = Set.of(wanted.values())
  var spare: Fd = 0
  while wanted.has(spare) or sources.has(spare) { spare += 1 }
  spare
}

fn Planner.is_needed(self, fd: Fd) -> Bool { (@readers.get(fd) else 0) > 0 }

// Every target that's left is another's source, and no cycle is half done.
spec fn Planner.has_only_cycles(self) -> Bool {
  every target, _ in @pending { @is_needed(target) and @saved != target }
}

// Fills `start` if it's safe to overwrite, then the source that this frees, and so on.
fn Planner.fill_from(edit self, start: Fd) {
  claim identical(@wanted, old @wanted) and @saved == old @saved
  claim every fd, _ in @pending { (old @pending).has(fd) }
  claim every fd, _ in @pending {
    if fd == start or (old self).is_needed(fd) { @is_needed(fd) }
  }

  claim if @saved == start { not @pending.has(start) }

  var target = start
  while @pending.has(target) and (@saved == target or not @is_needed(target)) {
    invariant every fd, _ in @pending {
      if fd != target and (fd == start or (old self).is_needed(fd)) { @is_needed(fd) }
    }

    source = @pending.swap_remove(target) else panic("the move is pending")
    @moves.push(Move { from: if @saved == source { @spare } else { source }, to: target })
    @readers[source] -= 1
    target = source
  }
}

// Breaks a cycle, by copying one of its sources to the spare number.
fn Planner.save(edit self, source: Fd) {
  proved require @has_only_cycles() and @pending.has(source)

  // There are as many sources as targets, so each is a target. Nothing needs the last one saved.
  proof pigeonhole(@pending.keys(), target => target, @pending.values())
  @moves.push(Move { from: source, to: @spare })
  @saved = source
}

// The spans between the wanted numbers, and before and after them.
fn gaps(wanted: Map<Fd, Fd>) -> List<Span> {
  claim every fd: Fd { is_closed(result, fd) == not wanted.has(fd) }

  numbers = wanted.keys().sorted()
  var spans = List<Span>(), next = 0
  for at, number in numbers {
    invariant next == if at == 0 { 0 } else { numbers[at - 1] + 1 }
    invariant every fd: Fd { is_closed(spans, fd) == (fd < next and not wanted.has(fd)) }

    if next < number { spans.push(Span { first: next, last: number - 1 }) }
    next = number + 1
  }

  if next <= layout.max_fd { spans.push(Span { first: next, last: layout.max_fd }) }
  spans
}

// One line for each step, as in "copy 3 to 0".
pub fn Plan.steps(self) -> List<Text> {
  @moves.map(move => "copy {move.from} to {move.to}") + @closes.map(span => "close {span.text()}")
}

fn Span.text(self) -> Text {
  if @first == @last { return "{@first}" }
  if @last == layout.max_fd { "{@first} and up" } else { "{@first} to {@last}" }
}

// The steps for a layout, supposing that its files are opened at the lowest free numbers from 3.
pub fn preview(declared: layout.Layout) -> List<Text> {
  var taken = Set<Fd>()
  for opening in declared.openings {
    if opening.origin is :inherited(from) { taken.add(from) }
  }

  var wanted = Map<Fd, Fd>(), lines = List<Text>(), free: Fd = 3
  for opening in declared.openings {
    source = match opening.origin {
      :inherited(from) => from
      :file(_, _) => {
        while taken.has(free) { free += 1 }
        taken.add(free)
        lines.push("open {free} for {opening.label()}")
        free
      }
    }

    for number in opening.numbers { wanted[number] = source }
  }

  lines + make(wanted).steps()
}
