// Each pair is a process and its parent. The launcher is 10, and 20 was its child already.
fn members_of(pairs: [(Pid, Int)], start_time: u64 = 0) -> List<Pid> {
  table =
    pairs.map(((pid, parent)) => Status { pid, name: "", parent, start_time, is_zombie: false })
  family = Family { launcher: 10, strangers: Set.of([(20, 0)]) }
  family.members(table).map(process => process.pid)
}

test "descendants are found at any depth, even if their IDs have wrapped" {
  expect members_of([(1, 0), (2, 3), (3, 11), (10, 1), (11, 10), (12, 1), (13, 12)]) == [2, 3, 11]
}

test "an earlier child and its children are strangers, until its ID is reused" {
  expect members_of([(11, 10), (20, 10), (21, 20)]) == [11]
  expect members_of([(11, 10), (20, 10), (21, 20)], start_time: 5) == [11, 20, 21]
}

test "a circle doesn't trap the search" {
  expect members_of([(10, 11), (11, 10), (30, 31), (31, 30)]) == [11]
}

test "a process isn't taken for a descendant because one has reused its parent's ID" {
  outsider = Status { pid: 5, name: "", parent: 11, start_time: 100, is_zombie: false }
  descendant = Status { ..outsider, pid: 11, parent: 10, start_time: 101 }
  expect Family { launcher: 10 }.members([outsider, descendant]) == [descendant]
}
