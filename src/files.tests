import ./kernel { Errno, FileId }
import ./layout { Access }

// A disk on which "data" and "link" are one file, "null" is a device, and descriptors 0 and 1 were
// inherited, to read and to append to "data".
type FakeFiles {
  inodes: Map<Text, u64> = Map.of_pairs([("null", 0), ("data", 1), ("link", 1), ("other", 2)]),
  open: List<(u64, Access)> = [(1, :read), (1, :append)],
  truncated: List<u64> = [],
}

FakeFiles is Descriptors {
  fn open(edit self, path: [u8], access: Access, creates: Bool) -> Fd fails Errno {
    name = path.utf8_lossy()
    if not creates and not @inodes.has(name) { fail Errno { number: 2 } }
    inode = copy @inodes.get_or_insert(name, u64(@inodes.size))
    @open.push((inode, access))
    @open.size - 1
  }

  fn is_inherited(self, fd: Fd) -> Bool { fd < 2 }

  fn describe(self, fd: Fd) -> Facts fails Errno {
    (inode, access) = @open[fd]
    Facts {
      file: FileId { device: 1, inode },
      file_type: if inode == 0 { :other } else { :regular },
      can_read: access.can_read,
      can_write: access.can_write,
      is_appending: access == :append,
      size: 0,
    }
  }

  fn truncate(edit self, fd: Fd) fails Errno { @truncated.push(@open[fd].0) }

  fn identify(self, path: [u8]) -> FileId fails Errno {
    inode = @inodes.get(path.utf8_lossy()) else fail Errno { number: 2 }
    FileId { device: 1, inode }
  }

  fn read_link(self, _path: [u8]) -> List<u8>? fails Errno { none }
  fn check_seals(self, _fd: Fd) fails Errno {}

  forward position, is_own_table, may_run, read_head, make_appending, try_lock
}

with Descriptors = FakeFiles {}

fn prepare(declarations: Str) -> Text {
  words: List<Text> = declarations.words().map(word => "{word}")
  outputs = check_outputs(open_all(layout.parse(words), 0s), []) catch Failure(e) {
    return e.message
  }

  truncation.approve(outputs).truncate()
  "truncated {Descriptors.truncated}"
}

test "an output that's also an input is refused, by any name" {
  input = each("0=read:data", "0=feed:link", "0=read:link", "9=update:link", "0=inherit:0")
  output = each("2=write:data", "2=capture:data")
  expect prepare("1=write:other {output} {input}")
    == "{output} would truncate the same file as {input}"
  expect Descriptors.truncated == []
}

test "an input may be appended to, and a device may be both" {
  expect prepare("0=read:data 1=append:link 2=read:null 3=write:null") == "truncated []"
}

test "an output may be opened twice, and isn't an input" {
  expect prepare("1=inherit 3=write:data 4=write:link 5=read:other") == "truncated [1, 1]"
}

test "a missing input isn't created by an output" {
  expect prepare("1=write:new 3=read:new").starts_with("3=read:new: ")
  expect not Descriptors.inodes.has("new")
}

test "a number that the launcher opened itself can't be inherited" {
  expect prepare("0=read:data 3=inherit:2") == "3=inherit:2: descriptor 2 isn't open"
}
