test "a descriptor's entry is read" {
  expect parse_entry("pos:\t12\nflags:\t02102001\nmnt_id:\t28\nino:\t18446744073709551615\n")
    == Entry {
      node: Node { mount: 28, inode: u64.max_value() },
      can_read: false,
      can_write: true,
      closes_on_exec: true,
    }
}

test "an entry with no inode, as before Linux 5.14, isn't guessed at" {
  expect parse_entry("pos:\t0\nflags:\t0100000\nmnt_id:\t28\n") is none
}
