// Takes a layout's locks. They're flocks, which belong to the opening, so the command inherits
// them.

import system
import ./failure { Failure, about }
import ./files { OpenFile }
import ./kernel { Descriptors, Errno, Events, FileId, Streams }
import ./layout { Fd, Layout, Opening }
import ./proc
import ./report { LockUse, Usage }

const retry_interval = 20ms
const no_such_file = Errno { number: 2 }

data Lock { file: OpenFile, path: List<u8>, is_exclusive: Bool }

// Whether the kernel granted the lock that `file` declares, if it declares one.
pub spec fn has_its_lock(file: OpenFile) -> Bool {
  match file.opening.origin {
    :file(:lock, _) => Descriptors.try_lock(file.fd, true) returned true
    :file(:shared_lock, _) => Descriptors.try_lock(file.fd, false) returned true
    else => true
  }
}

pub fn take_all(declared: Layout, wait: Duration) -> List<OpenFile> {
  claim if succeeds {
    is_permutation(
      result.map(file => file.opening),
      declared.openings.filter(opening => opening.is_lock()),
    )
  }

  claim if succeeds {
    every file in result { files.is_opened_as_declared(file) }
  }

  claim if succeeds {
    every file in result { has_its_lock(file) }
  }

  // A lock from a try that was given up doesn't count.
  claim if succeeds {
    every file in result {
      after Streams.close(_) returned _ { has_its_lock(file) }
    }
  }

  deadline = Clock.monotonic() + wait
  loop {
    // Every run takes them in the same order, so no two runs wait for each other.
    locks = open_all(declared).sorted_by(lock => (lock.id().device, lock.id().inode))
    refuse_conflicts(locks)
    for at, lock in locks {
      invariant every done in locks[..at] {
        after Streams.close(_) returned _ { has_its_lock(done.file) }
      }

      lock.take_by(deadline)
    }

    // The last holder may have removed or replaced a file, and its old self would keep nobody out.
    stale = locks.first_where(lock => not lock.is_still_at_path())
      else return locks.map(lock => lock.file)

    if Clock.monotonic() >= deadline { fail stale.refusal("it was replaced while being locked") }
    for lock in locks {
      about(lock.file.opening.label(), () => Streams.close(lock.file.fd))
    }
  }
}

fn open_all(declared: Layout) -> List<Lock> {
  claim if succeeds {
    result.map(lock => lock.file.opening) == declared.openings.filter(opening => opening.is_lock())
  }

  claim if succeeds {
    every lock in result { files.is_opened_as_declared(lock.file) }
  }

  claim if succeeds {
    every lock in result {
      lock.is_exclusive == (lock.file.opening.origin is :file(:lock, _))
    }
  }

  var inputs = Set<Text>(), locks = List<Lock>()
  for opening in declared.openings {
    if opening.origin is :file(mode, path) and mode.is_input { inputs.add(path) }
  }

  for opening in declared.openings {
    if opening.origin is :file(mode, name) and opening.is_lock() {
      path = system.raw_name_bytes(name)
      file = about(opening.label(), () => {
        fd = open(path, may_create: not inputs.has(name))
        OpenFile { opening, fd, facts: Descriptors.describe(fd) }
      })

      lock = Lock { file, path, is_exclusive: mode == :lock }
      if file.facts.file_type == :stream { fail lock.refusal("a pipe can't be locked") }
      locks.push(lock)
    }
  }

  locks
}

// A folder can be locked too, but only if the open doesn't ask to create it.
fn open(path: [u8], may_create: Bool) -> Fd {
  Descriptors.open(path, :read, creates: false) catch errno {
    if errno != no_such_file or not may_create { fail errno }
    Descriptors.open(path, :read, creates: true)
  }
}

// `locks` is sorted, so those on one file are together.
fn refuse_conflicts(locks: [Lock]) {
  for at in 1..locks.size {
    (first, second) = (locks[at - 1], locks[at])
    if first.id() == second.id() and (first.is_exclusive or second.is_exclusive) {
      fail second.refusal("it would wait forever for {first.file.opening.label()}")
    }
  }
}

fn Lock.id(self) -> FileId { @file.facts.file }

fn Lock.take_by(self, deadline: MonotonicTime) {
  claim if succeeds { Descriptors.try_lock(@file.fd, @is_exclusive) returned true }

  while not about(@file.opening.label(), () => Descriptors.try_lock(@file.fd, @is_exclusive)) {
    left = deadline - Clock.monotonic()
    if left <= 0s { fail @refusal("someone else holds the lock") }

    // With tasks.sleep, the runtime would keep SIGQUIT for itself, and the command wouldn't get it.
    _ = about(@file.opening.label(), () => Events.wait([], min(left, retry_interval)))
  }
}

fn Lock.is_still_at_path(self) -> Bool {
  about(@file.opening.label(), () => {
    found = Descriptors.identify(@path) catch errno {
      if errno == no_such_file { return false }
      fail errno
    }

    found == @id()
  })
}

fn Lock.refusal(self, reason: Str) -> Failure {
  Failure { message: "{@file.opening.label()}: {reason}" }
}

// The launcher shares the opening, so it sees whether the command has unlocked it.
pub fn usage_of(file: OpenFile) -> Usage {
  was_held_to_end = proc.holds_own_lock(file.fd) catch e {
    fail Failure { message: "{file.opening.label()}: {e}" }
  }

  :lock(LockUse { was_held_to_end })
}
