// Checks what the paused child really has, by asking the kernel and not by trusting the plan.

import ./failure { Failure }
import ./kernel { Comparison, Pid, Sharing }
import ./layout { Fd }
import ./proc { Entry }

// One of the child's descriptors, and whether it's the same opening as its declared source.
data Found { entry: Entry, sharing: Sharing }

table Fault      | message: Str {
  missing        | "is missing"
  undeclared     | "is open, but wasn't declared"
  wrong_file     | "leads to the wrong file"
  wrong_access   | "has the wrong access"
  wrong_opening  | "is another opening of its file"
  closes_on_exec | "would be closed by the exec"
}

// `files_only` is for a kernel that won't say which descriptors are one opening.
pub type Verified = fully | files_only

// `wanted` gives the launcher's descriptor for each of the child's numbers.
pub fn check(child: Pid, wanted: Map<Fd, Fd>) -> Verified {
  // It passes only if the kernel listed exactly the wanted numbers for this child.
  claim if succeeds {
    any proc.descriptors(pid) returned numbers {
      pid == child and every number: Fd { numbers.has(number) == wanted.has(number) }
    }
  }

  // Each has its source's file and access, and will survive the exec.
  claim if succeeds {
    every number, source in wanted {
      any proc.own_entry(fd) returned ours {
        fd == source and any proc.entry(pid, at) returned theirs {
          pid == child and at == number and theirs == Entry { ..ours, closes_on_exec: false }
        }
      }
    }
  }

  // Each is the same opening as its source, or else the kernel wouldn't say and the result admits
  // it.
  claim if succeeds {
    every number, source in wanted {
      Comparison.compare(source, child, number) returned :shared
        or (Comparison.compare(source, child, number) returned :unknown and result == :files_only)
    }
  }

  var expected = Map<Fd, Entry>(), found = Map<Fd, Found>()
  {
    for number, source in wanted {
      invariant every fd: Fd { expected.has(fd) == (wanted.has(fd) and not _rest.has(fd)) }
      invariant every fd, entry in expected { proc.own_entry(wanted[fd]) returned entry }

      expected[number] = proc.own_entry(source)
    }

    numbers = proc.descriptors(child)
    for at, number in numbers {
      invariant every fd: Fd { found.has(fd) == numbers[..at].has(fd) }
      invariant every fd, each in found { proc.entry(child, fd) returned each.entry }
      invariant every fd, each in found {
        if wanted.get(fd) is some(source) {
          Comparison.compare(source, child, fd) returned each.sharing
        }
      }

      sharing = wanted.get(number).map(source => Comparison.compare(source, child, number))
      found[number] = Found { entry: proc.entry(child, number), sharing: sharing else :separate }
    }
  } catch e {
    fail Failure { message: "can't verify the command's descriptors: {e}" }
  }

  if find_fault(expected, found) is some((number, fault)) {
    fail Failure { message: "the command wasn't started: its descriptor {number} {fault.message}" }
  }

  if found.all((_, each) => each.sharing == :shared) { :fully } else { :files_only }
}

fn find_fault(expected: Map<Fd, Entry>, found: Map<Fd, Found>) -> (Fd, Fault)? {
  claim (result is none)
    == (every number, _ in found { expected.has(number) } and every number, entry in expected {
      found.get(number) is some(actual)
        and actual.sharing != :separate
        and actual.entry == Entry { ..entry, closes_on_exec: false }
    })

  for number, _ in found {
    if not expected.has(number) { return (number, :undeclared) }
  }

  for number, entry in expected {
    actual = found.get(number) else return (number, :missing)
    if fault_of(entry, actual) is some(fault) { return (number, fault) }
  }

  none
}

fn fault_of(expected: Entry, found: Found) -> Fault? {
  if found.entry.node != expected.node { return :wrong_file }
  if found.entry.can_read != expected.can_read { return :wrong_access }
  if found.entry.can_write != expected.can_write { return :wrong_access }
  if found.sharing == :separate { return :wrong_opening }
  if found.entry.closes_on_exec { return :closes_on_exec }
  none
}
