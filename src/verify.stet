// Checks what the paused child really has, by asking the kernel and not by trusting the plan.

import ./failure { Failure }
import ./kernel { Comparison, Pid, Sharing }
import ./layout { Fd }
import ./proc { Entry }

// One of the child's descriptors, and whether it's the same opening as its declared source.
data Found { entry: Entry, sharing: Sharing }

table Fault      | message: Str {
  missing        | "is missing"
  undeclared     | "is open, but wasn't declared"
  wrong_file     | "leads to the wrong file"
  wrong_access   | "has the wrong access"
  wrong_opening  | "is another opening of its file"
  closes_on_exec | "would be closed by the exec"
}

// `files_only` is for a kernel that won't say which descriptors are one opening.
pub type Verified = fully | files_only

// `wanted` gives the launcher's descriptor for each of the child's numbers.
pub fn check(child: Pid, wanted: Map<Fd, Fd>) -> Verified {
  var expected = Map<Fd, Entry>(), found = Map<Fd, Found>()
  {
    for number, source in wanted { expected[number] = proc.own_entry(source) }
    for number in proc.descriptors(child) {
      sharing = wanted.get(number).map(source => Comparison.compare(source, child, number))
      found[number] = Found { entry: proc.entry(child, number), sharing: sharing else :separate }
    }
  } catch e {
    fail Failure { message: "can't verify the command's descriptors: {e}" }
  }

  if find_fault(expected, found) is some((number, fault)) {
    fail Failure { message: "the command wasn't started: its descriptor {number} {fault.message}" }
  }

  if found.all((_, each) => each.sharing == :shared) { :fully } else { :files_only }
}

fn find_fault(expected: Map<Fd, Entry>, found: Map<Fd, Found>) -> (Fd, Fault)? {
  claim (result is none)
    == (every number, _ in found { expected.has(number) } and every number, entry in expected {
      found.get(number) is some(actual)
        and actual.sharing != :separate
        and actual.entry == Entry { ..entry, closes_on_exec: false }
    })

  for number, _ in found {
    if not expected.has(number) { return (number, :undeclared) }
  }

  for number, entry in expected {
    actual = found.get(number) else return (number, :missing)
    if fault_of(entry, actual) is some(fault) { return (number, fault) }
  }

  none
}

fn fault_of(expected: Entry, found: Found) -> Fault? {
  if found.entry.node != expected.node { return :wrong_file }
  if found.entry.can_read != expected.can_read { return :wrong_access }
  if found.entry.can_write != expected.can_write { return :wrong_access }
  if found.sharing == :separate { return :wrong_opening }
  if found.entry.closes_on_exec { return :closes_on_exec }
  none
}
