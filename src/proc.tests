test "a descriptor's entry is read" {
  expect parse_entry("pos:\t12\nflags:\t02102001\nmnt_id:\t28\nino:\t18446744073709551615\n")
    == Entry {
      node: Node { mount: 28, inode: u64.max_value() },
      can_read: false,
      can_write: true,
      closes_on_exec: true,
    }
}

test "an entry with no inode, as before Linux 5.14, isn't guessed at" {
  expect parse_entry("pos:\t0\nflags:\t0100000\nmnt_id:\t28\n") is none
}

test "a process can't pass for another's child by its name" {
  line = "42 (a) S 1 (b\n) Z 7 42 42 0 -1 4194304 90 0 0 0 0 0 0 0 20 0 1 0 555 8192 100\n"
  expect parse_status(42, line)
    == Status { pid: 42, name: "a) S 1 (b\n", parent: 7, start_time: 555, is_zombie: true }
  expect parse_status(42, "42 (a) S 7") is none
}

fn switches_of(state: Str, threads: Int) -> u64? {
  counts = "voluntary_ctxt_switches:\t40\nnonvoluntary_ctxt_switches:\t2\n"
  parse_switches("Name:\tState: S\nState:\t{state}\nThreads:\t{threads}\n{counts}")
}

test switches_of {
  "S (sleeping)", 1 => 42
  "T (stopped)", 1  => 42
  "R (running)", 1  => none
  "S (sleeping)", 2 => none
}
