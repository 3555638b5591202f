// Tells the command's descendants from all the other processes. The launcher adopts orphans, so
// they stay below it even if they start a new session or their parents end.

import unix
import ./failure { about }
import ./kernel { Events, Pid, Porters }
import ./proc { Status }

// Descendants may end as fast as they're reaped.
const reaping_limit = 1s

// `strangers` has the ID and start time of each process that was below the launcher before the
// command was. A shell leaves those when it execs the launcher, as for a >(command).
pub type Family { launcher: Int, strangers: Set<(Pid, u64)> = Set() }

// Call this before the command is forked.
pub fn begin() -> Family {
  everyone = Family { launcher: Process.pid() }
  first = about("can't adopt the command's orphans", () => {
    Events.adopt_orphans()
    Events.reap()
  })

  if first == :no_children { return everyone }
  table = about("can't list the processes", () => proc.processes())
  earlier = everyone.members(table).map(process => (process.pid, process.start_time))
  Family { ..everyone, strangers: Set.of(earlier) }
}

// Returns whether the launcher may still have children.
pub fn reap_orphans(deadline: MonotonicTime) -> Bool {
  loop {
    match Events.reap() {
      :ended(_, _) => if Clock.monotonic() >= deadline { return true }
      :all_running => return true
      :no_children => return false
    }
  }
}

// Whether a descendant is still alive. If that can't be found out, it says that one is.
pub fn Family.has_living_descendants(self) -> Bool {
  {
    // Nothing is reaped during the listing, so even a descendant that keeps forking and ending
    // shows up in it, if only as a zombie.
    reap_orphans(Clock.monotonic() + reaping_limit) and not @descendants().is_empty()
  } catch _ {
    true
  }
}

// Whether this process has been found among the descendants.
pub spec fn was_listed(pid: Pid, start_time: u64) -> Bool {
  any Family.members returned members {
    any member in members { member.pid == pid and member.start_time == start_time }
  }
}

// This includes the command, and those that have ended but haven't been reaped.
pub fn Family.descendants(self) -> List<Status> {
  claim if succeeds {
    every process in result { was_listed(process.pid, process.start_time) }
  }

  porters = Porters.porters()
  @members(proc.processes()).filter(process => not porters.has(process.pid))
}

// The table isn't read in an instant, so a reused ID can make a circle in it, or give a process a
// parent that's younger than itself.
pub fn Family.members(self, table: [Status]) -> List<Status> {
  // Each is a child of the launcher or of another, and none is the launcher or a stranger.
  claim every member in result {
    member.pid != @launcher and not @strangers.has((member.pid, member.start_time))
  }

  claim every member in result { @is_launcher_or_in(member.parent, result) }

  var children = table.group_by(process => process.parent)
  var found = List<Status>(), parents: List<(Int, u64)> = [(@launcher, 0)]
  while parents.pop() is some((parent, start_time)) {
    invariant every id, group in children {
      every child in group { child.parent == id }
    }

    invariant every next in parents { @is_launcher_or_in(next.0, found) }
    invariant every member in found { @is_launcher_or_in(member.parent, found) }

    for child in children.swap_remove(parent) else [] {
      invariant @is_launcher_or_in(parent, found)

      if child.pid == @launcher or @strangers.has((child.pid, child.start_time)) { continue }
      if child.start_time < start_time { continue }
      parents.push((child.pid, child.start_time))
      found.push(child)
    }
  }

  found.sorted_by(process => process.pid)
}

spec fn Family.is_launcher_or_in(self, pid: Int, processes: [Status]) -> Bool {
  pid == @launcher or any process in processes { process.pid == pid }
}
