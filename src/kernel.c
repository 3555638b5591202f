// The C side of kernel.stet. It runs in the launcher's own process, and only its main thread calls.
#include "stet.h"
#include <errno.h>
#include <fcntl.h>
#include <sys/stat.h>
#include <unistd.h>

static StetOutcome fail_with_errno(void) { return fail_with_Errno((Errno){.number = errno}); }

static char *c_string(Bytes bytes) {
  return (char *)stet_text((const char *)bytes.data, bytes.size).data;
}

// Files

static int open_flags(Access access) {
  switch (access) {
    case Access_read: return O_RDONLY;
    case Access_write: return O_WRONLY;
    case Access_append: return O_WRONLY | O_APPEND;
    case Access_read_write: return O_RDWR;
    default: return O_PATH;
  }
}

static Access access_of(int flags) {
  if (flags & O_PATH) return Access_neither;
  switch (flags & O_ACCMODE) {
    case O_RDONLY: return Access_read;
    case O_WRONLY: return flags & O_APPEND ? Access_append : Access_write;
    case O_RDWR: return Access_read_write;
    default: return Access_neither;
  }
}

static FileType type_of(mode_t mode) {
  if (S_ISREG(mode)) return FileType_regular;
  if (S_ISDIR(mode)) return FileType_folder;
  return S_ISFIFO(mode) || S_ISSOCK(mode) ? FileType_stream : FileType_other;
}

static StetOutcome kernel_open(Bytes path, Access access, bool creates, StetOutcome ok(int64_t)) {
  int flags = open_flags(access) | O_CLOEXEC | O_NOCTTY | (creates ? O_CREAT : 0);
  int fd = TEMP_FAILURE_RETRY(open(c_string(path), flags, 0666));
  return fd < 0 ? fail_with_errno() : ok(fd);
}

// The runtime's own descriptors all close on exec, and one that came through an exec can't.
static bool kernel_is_inherited(int64_t fd) { return fcntl(fd, F_GETFD) == 0; }

static StetOutcome kernel_describe(int64_t fd, StetOutcome ok(Facts)) {
  struct stat status;
  int flags = fcntl(fd, F_GETFL);
  if (flags < 0 || fstat(fd, &status) < 0) return fail_with_errno();

  off_t position = S_ISREG(status.st_mode) ? lseek(fd, 0, SEEK_CUR) : -1;
  return ok((Facts){
      .file = {.device = status.st_dev, .inode = status.st_ino},
      .file_type = type_of(status.st_mode),
      .access = access_of(flags),
      .size = status.st_size,
      .position = {.is_some = position >= 0, .value = position},
  });
}

static StetOutcome kernel_truncate(int64_t fd, StetOutcome ok(void)) {
  return TEMP_FAILURE_RETRY(ftruncate(fd, 0)) < 0 ? fail_with_errno() : ok();
}
