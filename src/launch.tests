import unix
import ./kernel { Errno, Facts, FileId }
import ./layout { Access }

// On overlayfs, opening a lower layer's file to write makes a copy, which the descriptors that are
// already open then lead to. If the file had a hard link, the copy has another inode number.
type FakeOverlay {
  inodes: Map<Text, u64> = Map.of_pairs([("data", 1), ("job", 2), ("errors", 3)]),
  open: List<(Text, Access)> = [("data", :read), ("errors", :write), ("errors", :write)],
}

FakeOverlay is Descriptors {
  fn open(edit self, path: [u8], access: Access, _creates: Bool) -> Fd fails Errno {
    name = path.utf8_lossy()
    if access.can_write and @inodes[name] < 100 { @inodes[name] += 100 }
    @open.push((name, access))
    @open.size - 1
  }

  fn is_inherited(self, fd: Fd) -> Bool { fd <= 2 }

  fn describe(self, fd: Fd) -> Facts fails Errno {
    (name, access) = @open[fd]
    file = FileId { device: 1, inode: @inodes[name] }
    Facts {
      file,
      file_type: :regular,
      can_read: access.can_read,
      can_write: access.can_write,
      size: 0,
    }
  }

  fn identify(self, path: [u8]) -> FileId fails Errno {
    FileId { device: 1, inode: @inodes[path.utf8_lossy()] }
  }

  fn may_run(self, _path: [u8]) -> Bool fails Errno { true }
  fn read_head(self, _path: [u8], _size: Size) -> List<u8>? fails Errno { [0] }

  fn read_link(self, _path: [u8]) -> List<u8>? fails Errno { none }

  forward position, is_own_table, make_appending, truncate, check_seals, try_lock
}

with Descriptors = FakeOverlay {}

fn refusal(declarations: [Text], report_path: Text? = none) -> Text {
  Process.resource_limit.answer_next(:ok(1024, 1024))
  command = Program { name: "job", path: copy "job".bytes, arguments: [] }
  terms = Terms { time_limit: none, grace: 0s, holders: :name, kill_after: 0s }
  options = Options { layout_files: [], lock_wait: 0s, terms, report_path, is_json: false }
  _ = run(layout.parse(declarations), command, options) catch Failure(e) { return e.message }
  "it ran"
}

test "an input isn't truncated though opening it to write changes its inode" {
  input: Text = each("0=read:data", "0=feed:data", "0=inherit:0")
  if each(true, false) {
    expect refusal([input, "1=write:data"])
      == "1=write:data would truncate the same file as {input}"
  } else {
    expect refusal([input], "data") == "--report data would truncate the same file as {input}"
  }
}

test "the command isn't truncated though opening it to write changes its inode" {
  expect refusal([], "job") == "--report job would truncate the same file as the command job"
}
