import ./kernel { Errno, Facts, FileId, FileType }

// A folder with one name, which leads to one of `files`. A descriptor is a place in that list.
type FakeFolder { files: List<List<u8>> = [], named: Fd? = none }

FakeFolder is PidFiles {
  fn type_at(self, _path: [u8]) -> FileType? fails Errno { @named.map(_ => FileType.regular) }

  fn open_to_write(edit self, _path: [u8], is_new: Bool) -> Fd fails Errno {
    fd = @named else return @replace_with("")
    if is_new { fail Errno { number: 17 } }
    fd
  }

  fn put_line(edit self, fd: Fd, line: [u8]) fails Errno { @files[fd] = line }
  fn has_name(self, fd: Fd, _path: [u8]) -> Bool fails Errno { @named == fd }

  fn read_regular(self, _path: [u8], size: Size) -> List<u8>? fails Errno {
    copy @files[try @named].first_items(size)
  }

  fn unlink(edit self, _path: [u8]) fails Errno { @named = none }
}

FakeFolder is Streams {
  fn close(self, _fd: Fd) fails Errno {}

  forward make_pipe, make_nonblocking, read, write, count_unread, file_size
}

FakeFolder is Descriptors {
  fn describe(self, fd: Fd) -> Facts fails Errno {
    file = FileId { device: 1, inode: u64(fd) }
    Facts { file, file_type: :regular, can_read: false, can_write: true, size: @files[fd].size }
  }

  forward position,
    read_link,
    is_own_table,
    open,
    is_inherited,
    identify,
    may_run,
    read_head,
    make_appending,
    truncate,
    check_seals,
    try_lock
}

fn FakeFolder.replace_with(edit self, text: Str) -> Fd {
  fd = Fd(@files.size)
  @files.push(text.bytes)
  @named = fd
  fd
}

fn FakeFolder.text(self) -> Text? { @files[try @named].utf8_lossy() }

with PidFiles, Descriptors, Streams = FakeFolder {}

test "a file that's removed while the run gets ready is made again" {
  _ = PidFiles.replace_with("7\n")
  place = find("job.pid")
  PidFiles.named = none
  _ = place.write(42)
  expect PidFiles.text() == "42\n"
}

test "a file that's made or replaced while the run gets ready wasn't compared, so it's refused" {
  if each(true, false) { _ = PidFiles.replace_with("7\n") }
  place = find("job.pid")
  _ = PidFiles.replace_with("precious")
  expect place.write(42) fails Failure { message: "--pid-file job.pid: file exists", .. }
  expect PidFiles.text() == "precious"
}

test "a new file that loses its name is refused" {
  PidFiles.has_name.answer_next(false)
  expect find("job.pid").write(42) fails Failure {
    message: "--pid-file job.pid: it was replaced while being written",
    ..,
  }
}

test "a file whose close fails doesn't keep the pid of a command that never starts" {
  if each(true, false) { _ = PidFiles.replace_with("7\n") }
  Streams.close.answer_next(Errno { number: 28 })
  expect find("job.pid").write(42) fails Failure {
    message: "--pid-file job.pid: no space left on device",
    ..,
  }

  expect PidFiles.text() is none
}

test "the file is only removed if it holds just the line" {
  file = find("job.pid").write(42)
  text = each("42\n", "", "4", "42", "42\n\n", "42\n43\n", "421\n", "142\n", "43\n", "42\r\n")
  _ = PidFiles.replace_with(text)
  expect file.remove() is none and (PidFiles.text() is none) == (text == "42\n")
}
