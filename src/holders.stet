// Finds the descendants that still hold the layout's openings, at whatever numbers.

import io
import ./family { Family }
import ./kernel { Comparison, Pid, Porters }
import ./layout { Fd, Opening }
import ./proc { Entry, Node, Status }
import ./signalling { Suspect }

// An opening to look for. A pipe or a socket is known by its inode, even if it was opened again
// through /dev/fd. Anything else is compared with `own_copy`, since others may open the same file.
pub data Target { opening: Opening, entry: Entry, own_copy: Fd? }

pub data Descendant { pid: Pid, name: Text }
pub data Holder { pid: Pid, name: Text, descriptors: List<Fd> }

// `holders` is kept by the openings' first numbers. `hidden` has the descendants that this user may
// not look inside. `suspects` has each holder once.
pub data Findings {
  holders: Map<Fd, List<Holder>> = Map(),
  hidden: List<Descendant> = [],
  is_complete: Bool = true,
  suspects: List<Suspect> = [],
}

pub fn Findings.is_clear(self) -> Bool {
  @holders.is_empty() and @hidden.is_empty() and @is_complete
}

pub spec fn Findings.holders_of(self, numbers: [Fd]) -> List<Holder> {
  first = numbers.first() else return []
  @holders.get(first) else []
}

// Whether these have all that `found` does, and are no surer.
pub spec fn Findings.own_up_to(self, found: Findings) -> Bool {
  identical(@holders, found.holders)
    and @hidden == found.hidden
    and (found.is_complete or not @is_complete)
}

pub spec fn Findings.are_the_latest(self) -> Bool {
  last Search.run returned found and @own_up_to(found)
}

// What's done about those that remain when the grace ends.
pub type Policy = name | fail | stop

// Descendants can multiply faster than they're searched, so these bound a search.
const search_limit = 5s
const max_passes = 4

// These bound the looks at one process that's running, and the descriptors that they try in all.
const max_looks = 64
const max_tries = 4000

// After this much of a search, one that's been seen to hold something gets no more looks.
const time_for_details = 500ms

pub type Search {
  pub readonly family: Family,
  by_number: Map<Fd, Frozen<Target>>,
  by_node: Map<Node, List<Frozen<Target>>>,
}

pub fn Search.new(family: Family, targets: [Target]) -> Search {
  var search = Search { family, by_number: Map(), by_node: Map() }
  for target in targets {
    shared = Frozen.of(target)
    for number in target.opening.numbers { search.by_number[number] = shared }
    search.by_node.get_or_insert(target.entry.node, []).push(shared)
  }

  search
}

// A process can fork and end between being listed and being looked at, as a daemon does. So this
// lists them again until it finds no new ones.
pub fn Search.run(self) -> Findings {
  // It's only called complete if the last listing had no descendant that wasn't looked at.
  claim if result.is_complete {
    last Family.members returned members and every member in members { was_looked_at(member.pid) }
  }

  claim every suspect in result.suspects { suspect.is_a_holder() }

  start = Clock.monotonic()
  var findings = Findings {}, seen = Set.of(Porters.porters())
  for _ in 0..max_passes {
    invariant every pid in seen { was_looked_at(pid) }

    table = proc.processes() catch _ { return Findings { ..findings, is_complete: false } }
    unseen = @family.members(table).filter(process => not seen.has(process.pid))
    if unseen.is_empty() { return findings }

    for process in unseen {
      if is_overdue(start) { return Findings { ..findings, is_complete: false } }
      seen.add(process.pid)
      @inspect(process, start, edit findings) catch e {
        if proc.is_gone(process.pid, e) { continue }
        findings.hidden.push(Descendant { pid: process.pid, name: process.name })
      }
    }
  }

  Findings { ..findings, is_complete: false }
}

fn is_overdue(start: MonotonicTime) -> Bool { Clock.monotonic() - start > search_limit }

// A porter is the launcher's own, so it needs no look.
spec fn was_looked_at(pid: Pid) -> Bool {
  any Porters.porters returned porters { porters.has(pid) }
    or any Search.inspect(_, process) returned _ { process.pid == pid }
    or any Search.inspect(_, process) failed _ { process.pid == pid }
}

fn Search.inspect(self, process: Status, start: MonotonicTime, edit findings: Findings) {
  claim every suspect in findings.suspects {
    (old findings.suspects).has(suspect)
      or (suspect.identity == :descendant(process.pid, process.start_time)
        and suspect.held.size > 0)
  }

  thread = proc.live_thread(process) else return
  var trail = Trail {}
  if not @follow(thread, start, edit trail) { findings.is_complete = false }
  for first, descriptors in trail.held {
    holder = Holder { pid: process.pid, name: process.name, descriptors }
    findings.holders.get_or_insert(first, []).push(holder)
  }

  numbers = trail.held.keys().flat_map(first => @by_number[first].opening.numbers)
  if not numbers.is_empty() {
    findings.suspects.push(Suspect.new(process, numbers.sorted()))
  }
}

// What the looks at one process have seen. `held` has where each opening was first found.
// `lookalikes` had a target's file, but weren't its opening by the time that they were compared.
data Trail {
  numbers: Set<Fd> = Set(),
  held: Map<Fd, List<Fd>> = Map(),
  lookalikes: Map<Fd, Entry> = Map(),
}

// Descriptors are read one at a time, so a process that's running can move one past a look, as a
// shell does for each redirection. Such a process is looked at again, at every number that it has
// had. Returns false if it ran out of time.
fn Search.follow(self, thread: Pid, start: MonotonicTime, edit trail: Trail) -> Bool {
  var tries = 0
  for look in 0..max_looks {
    was_at_rest = {
      before = proc.switches_at_rest(thread)
      if not @look(thread, start, edit trail) { return false }
      before is not none and proc.switches_at_rest(thread) == before
    } catch e {
      // One that has begun to exit can no longer be looked inside.
      if look == 0 { fail e }
      break
    }

    tries += trail.numbers.size
    if was_at_rest or tries >= max_tries { break }
    if not trail.held.is_empty() and Clock.monotonic() - start > time_for_details { break }
  }

  true
}

// Returns false if it ran out of time.
fn Search.look(self, thread: Pid, start: MonotonicTime, edit trail: Trail) -> Bool {
  known = Set.of(trail.held.keys())
  trail.numbers.extend(proc.descriptors(thread))
  for fd in trail.numbers.keys().sorted() {
    if is_overdue(start) { return false }

    // A descriptor may never stay for long enough to be both read and compared.
    var found: Fd? = none
    if trail.lookalikes.get(fd) is some(earlier) { found = @opening_of(thread, fd, earlier) }
    if found is none {
      entry = proc.entry(thread, fd) catch io.Error { reason: :missing, .. } { continue }
      found = @opening_of(thread, fd, entry)
      if found is none and @by_node.has(entry.node) { trail.lookalikes[fd] = entry }
    }

    if found is some(first) and not known.has(first) {
      trail.held.get_or_insert(first, []).push(fd)
    }
  }

  true
}

// Several openings may fit, as when 0, 1 and 2 are one terminal, so the one that was declared at
// this number is tried first.
fn Search.opening_of(self, thread: Pid, fd: Fd, entry: Entry) -> Fd? {
  if @by_number.get(fd) is some(target) and target.is_held_as(thread, fd, entry) {
    return target.opening.first_number()
  }

  for target in try @by_node.get(entry.node) {
    if target.is_held_as(thread, fd, entry) { return target.opening.first_number() }
  }

  none
}

fn Target.is_held_as(self, thread: Pid, fd: Fd, entry: Entry) -> Bool {
  if entry.node != @entry.node { return false }
  if @own_copy is some(ours) { return Comparison.compare(ours, thread, fd) != :separate }
  (entry.can_read and @entry.can_read) or (entry.can_write and @entry.can_write)
}
