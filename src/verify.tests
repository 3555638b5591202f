import system { FakeDisk }

with Fs, Disk, FileInfo, FileControl = FakeDisk.new()

fn put_entry(process: Str, fd: Fd, flags: Str, inode: Int) {
  text = "pos:\t0\nflags:\t{flags}\nmnt_id:\t1\nino:\t{inode}\n"
  Fs.files["/proc/{process}/fdinfo/{fd}"] = text.into_bytes()
}

// The child's 3 should be the launcher's 8, which reads inode 50.
fn verdict(number: Fd, flags: Str, inode: Int, sharing: Sharing) -> Text {
  put_entry("self", 8, "02100000", 50)
  put_entry("77", number, flags, inode)
  if number == 3 { Comparison.compare.answer_next(sharing) }
  verified = check(77, Map.of_pairs([(3, 8)])) catch e {
    return e.message.trim_prefix("the command wasn't started: its descriptor ")
  }

  "{verified.name}"
}

test verdict {
  3, "0100000", 50, :shared   => "fully"
  3, "0100000", 50, :unknown  => "files_only"
  3, "0100000", 50, :separate => "3 is another opening of its file"
  3, "0100000", 51, :unknown  => "3 leads to the wrong file"
  3, "0100002", 50, :unknown  => "3 has the wrong access"
  3, "02100000", 50, :shared  => "3 would be closed by the exec"
  4, "0100000", 50, :shared   => "4 is open, but wasn't declared"
}

test "a child that can't be looked at isn't taken to be right" {
  expect check(77, Map()) fails Failure { .. }
}
