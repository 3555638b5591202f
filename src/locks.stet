// Takes a layout's locks. They're flocks, which belong to the opening, so the command inherits
// them.

import ./checked_path { CheckedPath }
import ./descriptor_name
import ./failure { Failure, about }
import ./files { OpenFile }
import ./kernel { Descriptors, Events, FileId, Streams, no_such_file }
import ./layout { Layout }
import ./proc
import ./report { LockUse, Usage }

const retry_interval = 20ms

data Lock { file: OpenFile, path: List<u8>, is_exclusive: Bool }

// Whether the kernel granted the lock that `file` declares, if it declares one.
pub spec fn has_its_lock(file: OpenFile) -> Bool {
  match file.opening.origin {
    :file(:lock, _) => Descriptors.try_lock(file.fd, true) returned true
    :file(:shared_lock, _) => Descriptors.try_lock(file.fd, false) returned true
    else => true
  }
}

pub fn take_all(declared: Layout, wait: Duration) -> List<OpenFile> {
  claim if succeeds {
    is_permutation(
      result.map(file => file.opening),
      declared.openings.filter(opening => opening.is_lock()),
    )
  }

  claim if succeeds {
    every file in result { files.is_opened_as_declared(file) }
  }

  claim if succeeds {
    every file in result { has_its_lock(file) }
  }

  // A lock from a try that was given up doesn't count.
  claim if succeeds {
    every file in result {
      after Streams.close(_) returned _ { has_its_lock(file) }
    }
  }

  // Each is opened to read, by a path that has been checked.
  claim before Descriptors.open(path, access) {
    access == :read and descriptor_name.find(_, path) returned _
  }

  // A lock's file is only created once the inputs have been found.
  claim before Descriptors.open(_, _, creates) { not creates or files.has_found_inputs(declared) }
  claim if succeeds {
    files.has_found_inputs(declared) and Streams.close never failed _
  }

  claim succeeds or fails Failure { exit_code: 125, .. }

  deadline = Clock.monotonic() + wait
  loop {
    wait_for_inputs(declared, deadline)
    locks = in_locking_order(open_all(declared, may_create: true))
    for lock in locks { lock.take_by(deadline) }

    // The last holder may have removed or replaced a file, and its old self would keep nobody out.
    stale = locks.first_where(lock => not lock.is_still_at_path())
      else return locks.map(lock => lock.file)

    if Clock.monotonic() >= deadline { fail stale.refusal("it was replaced while being locked") }
    unlock_all(locks)
  }
}

// A lock's missing file may be an input by another name, so none is created while an input is
// missing. But whoever holds one of the other locks may be about to leave that input.
fn wait_for_inputs(declared: Layout, deadline: MonotonicTime) {
  claim if succeeds { files.has_found_inputs(declared) }
  claim before Descriptors.open(_, _, creates) { not creates }

  files.find_inputs(declared) catch _ {
    existing = in_locking_order(open_all(declared, may_create: false))
    for lock in existing { lock.take_by(deadline) }
    files.find_inputs(declared)
    unlock_all(existing)
  }
}

fn unlock_all(locks: [Lock]) {
  for lock in locks {
    about(lock.file.opening.label(), () => Streams.close(lock.file.fd))
  }
}

// Without `may_create`, it leaves out the locks whose files are missing.
fn open_all(declared: Layout, may_create: Bool) -> List<Lock> {
  claim before Descriptors.open(_, _, creates) { may_create or not creates }
  claim if succeeds and may_create {
    result.map(lock => lock.file.opening) == declared.openings.filter(opening => opening.is_lock())
  }

  claim if succeeds {
    every lock in result { files.is_opened_as_declared(lock.file) }
  }

  claim if succeeds {
    every lock in result {
      lock.is_exclusive == (lock.file.opening.origin is :file(:lock, _))
    }
  }

  claim succeeds or fails Failure { exit_code: 125, .. }

  var inputs = Set<Text>(), locks = List<Lock>()
  for opening in declared.openings {
    if opening.origin is :file(mode, path) and mode.is_input { inputs.add(path) }
  }

  for opening in declared.openings {
    if opening.origin is :file(mode, name) and opening.is_lock() {
      path = CheckedPath(opening.label(), name)

      // A folder can be locked too, but only if the open doesn't ask to create it.
      fd = path.open_existing() else {
        if not may_create { continue }

        // An input that was just found may have been removed since, by whoever has it locked.
        path.open(:read, creates: not inputs.has(name))
      }

      file = OpenFile.new(opening, fd)
      lock = Lock { file, path: path.bytes, is_exclusive: mode == :lock }
      if file.facts.file_type == :stream { fail lock.refusal("a pipe can't be locked") }
      locks.push(lock)
    }
  }

  locks
}

// Every run takes them in the same order, so no two runs wait for each other. Fails if one run
// would wait for itself.
fn in_locking_order(unsorted: [Lock]) -> List<Lock> {
  locks = unsorted.sorted_by(lock => (lock.id().device, lock.id().inode))
  for at in 1..locks.size {
    (first, second) = (locks[at - 1], locks[at])
    if first.id() == second.id() and (first.is_exclusive or second.is_exclusive) {
      fail second.refusal("it would wait forever for {first.file.opening.label()}")
    }
  }

  locks
}

fn Lock.id(self) -> FileId { @file.facts.file }

fn Lock.take_by(self, deadline: MonotonicTime) {
  claim if succeeds { Descriptors.try_lock(@file.fd, @is_exclusive) returned true }

  while not about(@file.opening.label(), () => Descriptors.try_lock(@file.fd, @is_exclusive)) {
    left = deadline - Clock.monotonic()
    if left <= 0s { fail @refusal("someone else holds the lock") }

    // With tasks.sleep, the runtime would keep SIGQUIT for itself, and the command wouldn't get it.
    _ = about(@file.opening.label(), () => Events.wait([], min(left, retry_interval)))
  }
}

fn Lock.is_still_at_path(self) -> Bool {
  about(@file.opening.label(), () => {
    found = Descriptors.identify(@path) catch errno {
      if errno == no_such_file { return false }
      fail errno
    }

    found == @id()
  })
}

fn Lock.refusal(self, reason: Str) -> Failure {
  Failure { message: "{@file.opening.label()}: {reason}" }
}

// The launcher shares the opening, so it sees whether the command has unlocked it.
pub fn usage_of(file: OpenFile) -> Usage {
  was_held_to_end = about(file.opening.label(), () => proc.holds_own_lock(file.fd))
  :lock(LockUse { was_held_to_end })
}
