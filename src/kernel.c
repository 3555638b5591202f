// The C side of kernel.stet. It runs in the launcher's own process, and only its main thread calls.
#include "stet.h"
#include <errno.h>
#include <fcntl.h>
#include <limits.h>
#include <linux/kcmp.h>
#include <linux/magic.h>
#include <poll.h>
#include <pthread.h>
#include <semaphore.h>
#include <signal.h>
#include <stdatomic.h>
#include <stdio.h>
#include <stdlib.h>
#include <string.h>
#include <sys/eventfd.h>
#include <sys/file.h>
#include <sys/ioctl.h>
#include <sys/mman.h>
#include <sys/prctl.h>
#include <sys/resource.h>
#include <sys/stat.h>
#include <sys/statfs.h>
#include <sys/syscall.h>
#include <sys/uio.h>
#include <sys/wait.h>
#include <time.h>
#include <unistd.h>

static StetOutcome fail_with_errno(void) { return fail_with_Errno((Errno){.number = errno}); }

static char *c_string(Bytes bytes) {
  return (char *)stet_text((const char *)bytes.data, bytes.size).data;
}

// Files

static int open_flags(Access access) {
  switch (access) {
    case Access_read: return O_RDONLY;
    case Access_write: return O_WRONLY;
    case Access_append: return O_WRONLY | O_APPEND;
    case Access_read_write: return O_RDWR;
    default: return O_PATH;
  }
}

static FileType type_of(mode_t mode) {
  if (S_ISREG(mode)) return FileType_regular;
  if (S_ISDIR(mode)) return FileType_folder;
  return S_ISFIFO(mode) || S_ISSOCK(mode) ? FileType_stream : FileType_other;
}

static StetOutcome kernel_open(Bytes path, Access access, bool creates, StetOutcome ok(int64_t)) {
  int flags = open_flags(access) | O_CLOEXEC | O_NOCTTY | (creates ? O_CREAT : 0);
  int fd = TEMP_FAILURE_RETRY(open(c_string(path), flags, 0666));
  return fd < 0 ? fail_with_errno() : ok(fd);
}

// The runtime's own descriptors all close on exec, and one that came through an exec can't.
static bool kernel_is_inherited(int64_t fd) { return fcntl(fd, F_GETFD) == 0; }

static StetOutcome kernel_describe(int64_t fd, StetOutcome ok(Facts)) {
  struct stat status;
  int flags = fcntl(fd, F_GETFL);
  if (flags < 0 || fstat(fd, &status) < 0) return fail_with_errno();

  int mode = flags & O_PATH ? -1 : flags & O_ACCMODE;
  return ok((Facts){
      .file = {.device = status.st_dev, .inode = status.st_ino},
      .file_type = type_of(status.st_mode),
      .can_read = mode == O_RDONLY || mode == O_RDWR,
      .can_write = mode == O_WRONLY || mode == O_RDWR,
      .is_appending = flags & O_APPEND,
      .size = status.st_size,
  });
}

static IntOrNone kernel_position(int64_t fd) {
  off_t position = lseek(fd, 0, SEEK_CUR);
  return (IntOrNone){.is_some = position >= 0, .value = position};
}

static StetOutcome kernel_identify(Bytes path, StetOutcome ok(FileId)) {
  struct stat status;
  if (stat(c_string(path), &status) < 0) return fail_with_errno();
  return ok((FileId){.device = status.st_dev, .inode = status.st_ino});
}

static StetOutcome kernel_read_link(Bytes path, StetOutcome ok(BytesOrNone)) {
  static char target[PATH_MAX];
  ssize_t size = readlink(c_string(path), target, sizeof target);
  if (size < 0) return errno == ENAMETOOLONG ? fail_with_errno() : ok((BytesOrNone){0});
  return ok((BytesOrNone){.is_some = true, .value = {(uint8_t *)target, size}});
}

// The table has many names, as for each thread. Under any of them it lists its own opening.
static StetOutcome kernel_is_own_table(Bytes folder, StetOutcome ok(bool)) {
  struct statfs system;
  if (statfs(c_string(folder), &system) < 0 || system.f_type != PROC_SUPER_MAGIC) return ok(false);
  int held = open(c_string(folder), O_PATH | O_CLOEXEC);
  if (held < 0) return fail_with_errno();

  char number[16];
  snprintf(number, sizeof number, "%d", held);
  struct stat itself, listed;
  bool is_own = fstat(held, &itself) == 0 && fstatat(held, number, &listed, 0) == 0 &&
                itself.st_dev == listed.st_dev && itself.st_ino == listed.st_ino;
  close(held);
  return ok(is_own);
}

static StetOutcome kernel_may_run(Bytes path, StetOutcome ok(bool)) {
  struct stat status;
  if (stat(c_string(path), &status) < 0) return fail_with_errno();
  if (!S_ISREG(status.st_mode)) return ok(false);

  // Some sandboxes refuse the question itself, with another error.
  return ok(faccessat(AT_FDCWD, c_string(path), X_OK, AT_EACCESS) == 0 || errno != EACCES);
}

static StetOutcome read_and_close(int fd, int64_t size, StetOutcome ok(BytesOrNone)) {
  uint8_t *head = stet_allocate(size);
  ssize_t done = 0, last = 0;
  while (done < size && (last = TEMP_FAILURE_RETRY(read(fd, head + done, size - done))) > 0) done += last;
  Errno error = {.number = errno};
  close(fd);
  return last < 0 ? fail_with_Errno(error) : ok((BytesOrNone){.is_some = true, .value = {head, done}});
}

static StetOutcome kernel_read_head(Bytes path, int64_t size, StetOutcome ok(BytesOrNone)) {
  int fd = TEMP_FAILURE_RETRY(open(c_string(path), O_RDONLY | O_CLOEXEC | O_NOCTTY));
  if (fd < 0) return errno == EACCES || errno == EPERM ? ok((BytesOrNone){0}) : fail_with_errno();
  return read_and_close(fd, size, ok);
}

static StetOutcome add_flag(int fd, int flag, StetOutcome ok(void)) {
  int flags = fcntl(fd, F_GETFL);
  return flags < 0 || fcntl(fd, F_SETFL, flags | flag) < 0 ? fail_with_errno() : ok();
}

static StetOutcome kernel_make_appending(int64_t fd, StetOutcome ok(void)) {
  return add_flag(fd, O_APPEND, ok);
}

static StetOutcome kernel_truncate(int64_t fd, StetOutcome ok(void)) {
  return TEMP_FAILURE_RETRY(ftruncate(fd, 0)) < 0 ? fail_with_errno() : ok();
}

static StetOutcome kernel_check_seals(int64_t fd, StetOutcome ok(void)) {
  struct stat status;
  int seals = fcntl(fd, F_GET_SEALS);  // This fails for a file that can't have any.
  if (seals < 0 || !(seals & F_SEAL_SHRINK)) return ok();
  if (fstat(fd, &status) < 0) return fail_with_errno();
  return status.st_size == 0 ? ok() : fail_with_Errno((Errno){.number = EPERM});
}

static StetOutcome kernel_try_lock(int64_t fd, bool is_exclusive, StetOutcome ok(bool)) {
  if (flock(fd, (is_exclusive ? LOCK_EX : LOCK_SH) | LOCK_NB) == 0) return ok(true);
  return errno == EWOULDBLOCK ? ok(false) : fail_with_errno();
}

// Waiting for the launcher's own forks
//
// A wait counts its tenths of a second or its naps, and not the time that has passed, so that a
// Ctrl-Z doesn't look like a jam.

static void die_with(pid_t launcher) {
  prctl(PR_SET_PDEATHSIG, SIGKILL);
  if (getppid() != launcher) _exit(1);
}

static bool has_ended(pid_t child) {
  siginfo_t ended = {0};
  return waitid(P_PID, child, &ended, WEXITED | WNOHANG | WNOWAIT) < 0 || ended.si_pid != 0;
}

static bool wait_a_tenth(sem_t *semaphore) {
  struct timespec deadline;
  clock_gettime(CLOCK_MONOTONIC, &deadline);
  long nanoseconds = deadline.tv_nsec + 100000000;
  deadline = (struct timespec){deadline.tv_sec + nanoseconds / 1000000000, nanoseconds % 1000000000};
  return TEMP_FAILURE_RETRY(sem_clockwait(semaphore, CLOCK_MONOTONIC, &deadline)) == 0;
}

// These are in microseconds. The short nap is for a fork that an ordinary run waits for.
enum { tenth = 100000, short_nap = 200, long_nap = 1000 };

// Returns whether `child` ended in time, and leaves it to be collected.
static bool wait_for_end(pid_t child, int tenths, int nap) {
  for (int naps = tenths * (tenth / nap); naps > 0; naps--) {
    if (has_ended(child)) return true;
    usleep(nap);
  }
  return false;
}

// The porter

// How long a porter is waited for, in tenths of a second.
enum {
  first_tenths = 1,  // for any errand or message, before the launcher turns to other things
  jam_tenths = 20,   // for a call that can't be put off, before it's taken to be jammed
  dying_tenths = 2,  // after SIGKILL, since one that's jammed can't die
};

enum { jammed = EDEADLK };  // As in kernel.stet.
enum { chunk_size = 1 << 16 };
typedef enum { Errand_read, Errand_write, Errand_count, Errand_size, Errand_close } Errand;

// This is in memory that the launcher shares with the porter.
typedef struct {
  sem_t asked, answered, relieved;
  pid_t porter;
  bool has_errand;
  Errand errand;
  int fd, error, closing_error;
  size_t size;
  ssize_t result;
  uint8_t buffer[chunk_size];
} Desk;

// `stalled` is the desk of a read or a write whose answer hasn't been collected.
typedef struct {
  bool is_entrusted;
  Role role;
  Desk *stalled;
} Slot;

static Desk *desk;  // This is null while there's no porter that's free.
static pid_t *porters;
static size_t porter_count;
static Slot *slots;  // It has one for each number below slot_count.
static int slot_count;
static pid_t command_pid;
static bool is_in_a_hurry;
static pid_t messenger;  // This is the porter that's writing a message, or 0.

static ssize_t perform(Errand errand, int fd, void *data, size_t size) {
  int count;
  struct stat status;
  switch (errand) {
    case Errand_read: return TEMP_FAILURE_RETRY(read(fd, data, size));
    case Errand_write: return TEMP_FAILURE_RETRY(write(fd, data, size));
    case Errand_count: return ioctl(fd, FIONREAD, &count) < 0 ? -1 : count;
    case Errand_size: return fstat(fd, &status) < 0 ? -1 : status.st_size;
    default: return close(fd) < 0 && errno != EINTR ? -1 : 0;
  }
}

// A relieved porter's copies of the other pipes would keep them from ending.
static void *let_go_when_relieved(void *argument) {
  Desk *own = argument;
  TEMP_FAILURE_RETRY(sem_wait(&own->relieved));
  if (own->fd > 0) syscall(SYS_close_range, 0, own->fd - 1, 0);
  syscall(SYS_close_range, own->fd + 1, ~0u, 0);
  return NULL;
}

static _Noreturn void become_porter(Desk *own) {
  for (int fd = 0; fd < slot_count; fd++) {
    if (!slots[fd].is_entrusted) close(fd);
  }
  syscall(SYS_close_range, slot_count, ~0u, 0);

  // Only a jam needs this thread, so the porter goes on even if it can't have one.
  pthread_t thread;
  pthread_create(&thread, NULL, let_go_when_relieved, own);

  for (;;) {
    TEMP_FAILURE_RETRY(sem_wait(&own->asked));
    if (!own->has_errand) _exit(0);
    own->result = perform(own->errand, own->fd, own->buffer, own->size);
    own->error = errno;
    own->has_errand = false;
    sem_post(&own->answered);
  }
}

// Their IDs may be given to descendants.
static void forget_ended_porters(void) {
  for (size_t i = porter_count; i-- > 0;) {
    if (has_ended(porters[i])) porters[i] = porters[--porter_count];
  }
  if (messenger && has_ended(messenger)) messenger = 0;
}

// The porter keeps every signal blocked, so that it outlasts a Ctrl-C as the launcher does.
static pid_t fork_porter(void) {
  forget_ended_porters();
  pid_t *grown = realloc(porters, (porter_count + 1) * sizeof *porters);
  if (!grown) return -1;
  porters = grown;

  sigset_t all, former;
  sigfillset(&all);
  pthread_sigmask(SIG_SETMASK, &all, &former);
  pid_t launcher = getpid(), pid = fork();
  if (pid == 0) {
    die_with(launcher);
    return 0;
  }
  pthread_sigmask(SIG_SETMASK, &former, NULL);
  if (pid > 0) porters[porter_count++] = pid;
  return pid;
}

static bool hire_porter(void) {
  Desk *fresh = mmap(NULL, sizeof *fresh, PROT_READ | PROT_WRITE, MAP_SHARED | MAP_ANONYMOUS, -1, 0);
  if (fresh == MAP_FAILED) return false;
  sem_init(&fresh->asked, true, 0);
  sem_init(&fresh->answered, true, 0);
  sem_init(&fresh->relieved, true, 0);

  pid_t pid = fork_porter();
  if (pid == 0) become_porter(fresh);
  if (pid < 0) return false;

  fresh->porter = pid;
  desk = fresh;
  return true;
}

// Leaves the porter to finish its errand and exit, which wakes kernel_wait by a SIGCHLD.
static void relieve_porter(void) {
  sem_post(&desk->relieved);
  sem_post(&desk->asked);
  desk = NULL;
}

typedef enum { Reply_answered, Reply_blocked, Reply_died } Reply;

static Reply wait_for_reply(Desk *asked, int tenths) {
  while (tenths-- > 0) {
    if (wait_a_tenth(&asked->answered)) return Reply_answered;
    if (has_ended(asked->porter)) return sem_trywait(&asked->answered) == 0 ? Reply_answered : Reply_died;
  }
  return Reply_blocked;
}

static bool is_stalled(int fd) { return fd < slot_count && slots[fd].stalled; }

static bool has_late_answer(int fd) {
  if (!is_stalled(fd)) return false;
  int answers;
  sem_getvalue(&slots[fd].stalled->answered, &answers);
  return answers > 0 || has_ended(slots[fd].stalled->porter);
}

// Only the last close of a pipe's end takes its lock, so call this while the porter has a copy.
// A file system may report a failed write to any close, so this returns 0 or an errno.
static int close_own_copy(int fd) {
  if (slots[fd].stalled) munmap(slots[fd].stalled, sizeof(Desk));
  slots[fd] = (Slot){0};
  return perform(Errand_close, fd, NULL, 0) < 0 ? errno : 0;
}

static Desk *ask_porter(Errand errand, int fd, const void *data, size_t size) {
  if (!desk && !hire_porter()) return NULL;
  desk->closing_error = errand == Errand_close ? close_own_copy(fd) : 0;

  desk->has_errand = true;
  desk->errand = errand;
  desk->fd = fd;
  desk->size = size < chunk_size ? size : chunk_size;
  if (errand == Errand_write) memcpy(desk->buffer, data, desk->size);
  sem_post(&desk->asked);
  return desk;
}

// Frees the desk unless its porter is still in service, and returns as a system call does.
static ssize_t finish_errand(Desk *asked, Slot *slot, ssize_t result, int error) {
  if (asked->closing_error != 0) {
    result = -1;
    error = asked->closing_error;
  }
  if (asked == slot->stalled) slot->stalled = NULL;
  if (asked != desk) munmap(asked, sizeof *asked);
  errno = error;
  return result;
}

static bool moves_bytes(Errand errand) { return errand == Errand_read || errand == Errand_write; }

// What the caller is told of an errand that's still blocked when the waiting is over.
typedef enum { Verdict_done, Verdict_not_yet, Verdict_jammed } Verdict;
typedef struct {
  int more_tenths;
  Verdict verdict;
} Patience;

static bool has_time_to_spare(void) { return !is_in_a_hurry && has_ended(command_pid); }

// Every errand gets a tenth of a second. This says how much longer a blocked one gets, and what then.
static Patience patience_for(Errand errand, Role role) {
  if (errand == Errand_close) return (Patience){0, Verdict_done};
  if (!moves_bytes(errand)) return (Patience){jam_tenths, Verdict_jammed};
  if (role == Role_end && has_time_to_spare()) return (Patience){jam_tenths, Verdict_jammed};
  if (role == Role_file && has_time_to_spare()) return (Patience){jam_tenths, Verdict_not_yet};
  return (Patience){0, Verdict_not_yet};
}

// Stands in for `perform`, as kernel.stet says of Porters.entrust.
static ssize_t run_errand(Errand errand, int fd, void *data, size_t size) {
  if (fd >= slot_count || !slots[fd].is_entrusted) return perform(errand, fd, data, size);

  // Asking a porter is slow, and what's cached can be read with no risk of waiting.
  Slot *slot = &slots[fd];
  if (errand == Errand_read && slot->role == Role_file && !slot->stalled) {
    ssize_t cached = preadv2(fd, &(struct iovec){data, size}, 1, -1, RWF_NOWAIT);
    if (cached > 0) return cached;
  }

  Desk *asked = moves_bytes(errand) && slot->stalled ? slot->stalled : ask_porter(errand, fd, data, size);
  if (!asked) return -1;

  Patience patience = {0};
  Reply reply = wait_for_reply(asked, first_tenths);
  if (reply != Reply_answered && asked == desk) relieve_porter();
  if (reply == Reply_blocked) {
    patience = patience_for(errand, slot->role);
    reply = wait_for_reply(asked, patience.more_tenths);
  }

  if (reply == Reply_answered) {
    if (errand == Errand_read && asked->result > 0) memcpy(data, asked->buffer, asked->result);
    return finish_errand(asked, slot, asked->result, asked->error);
  }
  if (reply == Reply_died) return finish_errand(asked, slot, -1, ECHILD);

  switch (patience.verdict) {
    case Verdict_done: return finish_errand(asked, slot, 0, 0);
    case Verdict_jammed: return finish_errand(asked, slot, -1, jammed);
    default:  // The desk is kept, for when the call is repeated.
      slot->stalled = asked;
      errno = EAGAIN;
      return -1;
  }
}

static void kill_porter(Desk **post) {
  pid_t pid = (*post)->porter;
  if (!has_ended(pid)) kill(pid, SIGKILL);
  if (wait_for_end(pid, dying_tenths, short_nap)) waitpid(pid, NULL, WNOHANG);
  munmap(*post, sizeof **post);
  *post = NULL;
}

static StetOutcome kernel_entrust(ChargeList charges, IntOrNone command, StetOutcome ok(void)) {
  int count = slot_count;
  for (size_t i = 0; i < charges.size; i++) {
    if (charges.data[i].fd >= count) count = charges.data[i].fd + 1;
  }
  slots = realloc(slots, count * sizeof *slots);
  if (!slots) abort();
  while (slot_count < count) slots[slot_count++] = (Slot){0};
  for (size_t i = 0; i < charges.size; i++) {
    slots[charges.data[i].fd] = (Slot){.is_entrusted = true, .role = charges.data[i].role};
  }
  if (command.is_some) command_pid = command.value;

  if (desk) kill_porter(&desk);  // It has no copies of the new charges.
  return hire_porter() ? ok() : fail_with_errno();
}

static void kernel_set_hurry(bool hurries) { is_in_a_hurry = hurries; }

static void kernel_abandon(int64_t fd) {
  if (is_stalled(fd)) kill_porter(&slots[fd].stalled);
}

static void kernel_tell(Bytes message) {
  forget_ended_porters();
  if (messenger) return;

  pid_t pid = fork_porter();
  if (pid < 0) return;
  if (pid == 0) {
    syscall(SYS_close_range, 0, 1, 0);
    syscall(SYS_close_range, 3, ~0u, 0);
    struct pollfd room = {.fd = 2, .events = POLLOUT};
    for (size_t done = 0; done < message.size;) {
      ssize_t size = write(2, message.data + done, message.size - done);
      if (size >= 0) done += size;
      else if (errno == EAGAIN) poll(&room, 1, -1);
      else break;
    }
    _exit(0);
  }

  messenger = pid;
  wait_for_end(pid, first_tenths, long_nap);
}

static IntList kernel_porters(void) {
  forget_ended_porters();
  IntList pids = {0};
  for (size_t i = 0; i < porter_count; i++) stet_push(&pids, porters[i]);
  return pids;
}

static void kernel_dismiss(void) {
  // With no porter to make the last closes, they're left for the launcher's exit.
  if (slot_count == 0 || (!desk && !hire_porter())) return;
  for (int fd = 0; fd < slot_count; fd++) {
    if (!slots[fd].is_entrusted) continue;
    if (slots[fd].role == Role_end || slots[fd].role == Role_source) close_own_copy(fd);
  }
  kill_porter(&desk);
}

// Pid files

static bool is_missing(int error) { return error == ENOENT || error == ENOTDIR; }

static StetOutcome kernel_type_at(Bytes path, StetOutcome ok(FileTypeOrNone)) {
  struct stat status;
  if (lstat(c_string(path), &status) < 0) {
    return is_missing(errno) ? ok((FileTypeOrNone){0}) : fail_with_errno();
  }
  return ok((FileTypeOrNone){.is_some = true, .value = type_of(status.st_mode)});
}

// Linux only refuses a stranger's file in a sticky folder, as it does for a write, with O_CREAT.
static StetOutcome kernel_open_to_write(Bytes path, bool is_new, StetOutcome ok(int64_t)) {
  int flags = O_WRONLY | O_CREAT | O_NOFOLLOW | O_NONBLOCK | O_CLOEXEC | O_NOCTTY;
  int fd = TEMP_FAILURE_RETRY(open(c_string(path), flags | (is_new ? O_EXCL : 0), 0666));
  return fd < 0 ? fail_with_errno() : ok(fd);
}

static StetOutcome kernel_put_line(int64_t fd, Bytes line, StetOutcome ok(void)) {
  struct stat status;
  struct rlimit limit;
  if (fstat(fd, &status) < 0 || getrlimit(RLIMIT_FSIZE, &limit) < 0) return fail_with_errno();

  // Under that limit a write would stop part-way, and leave someone else's pid.
  if (limit.rlim_cur < line.size) return fail_with_Errno((Errno){.number = EFBIG});

  // Truncating to the same size finds out whether it's allowed.
  bool shrinks = (size_t)status.st_size > line.size;
  if (shrinks && TEMP_FAILURE_RETRY(ftruncate(fd, status.st_size)) < 0) return fail_with_errno();

  // Until the file is shortened, the end of a longer pid would read as a second one. So it's blanked.
  size_t size = line.size + (shrinks ? sizeof "4194304" : 0);
  uint8_t *padded = memset(stet_allocate(size), '\n', size);
  ssize_t written = TEMP_FAILURE_RETRY(pwrite(fd, memcpy(padded, line.data, line.size), size, 0));
  if (written < 0) return fail_with_errno();
  if ((size_t)written < line.size) return fail_with_Errno((Errno){.number = ENOSPC});
  return shrinks && TEMP_FAILURE_RETRY(ftruncate(fd, line.size)) < 0 ? fail_with_errno() : ok();
}

static StetOutcome kernel_has_name(int64_t fd, Bytes path, StetOutcome ok(bool)) {
  struct stat held, named;
  if (fstat(fd, &held) < 0) return fail_with_errno();
  if (lstat(c_string(path), &named) < 0) return is_missing(errno) ? ok(false) : fail_with_errno();
  return ok(held.st_dev == named.st_dev && held.st_ino == named.st_ino);
}

// Opening a jammed pipe would block, so the file is only opened once it's held and known to be regular.
static StetOutcome kernel_read_regular(Bytes path, int64_t size, StetOutcome ok(BytesOrNone)) {
  int held = TEMP_FAILURE_RETRY(open(c_string(path), O_PATH | O_NOFOLLOW | O_CLOEXEC));
  if (held < 0) return is_missing(errno) ? ok((BytesOrNone){0}) : fail_with_errno();

  struct stat status;
  char link[32];
  snprintf(link, sizeof link, "/proc/self/fd/%d", held);
  bool is_known = fstat(held, &status) == 0, is_regular = is_known && S_ISREG(status.st_mode);
  int fd = is_regular ? TEMP_FAILURE_RETRY(open(link, O_RDONLY | O_NONBLOCK | O_CLOEXEC)) : -1;
  Errno error = {.number = errno};
  close(held);
  if (is_known && !is_regular) return ok((BytesOrNone){0});
  return fd < 0 ? fail_with_Errno(error) : read_and_close(fd, size, ok);
}

// Returns 0 or an errno.
static int unlink_if_present(const char *path) { return unlink(path) < 0 && !is_missing(errno) ? errno : 0; }

// This waits for anyone who's blocked writing the file or listing its folder, so a porter does it.
static int unlink_in_time(const char *path) {
  pid_t pid = fork_porter();
  if (pid < 0) return unlink_if_present(path);
  if (pid == 0) {
    syscall(SYS_close_range, 0, ~0u, 0);
    _exit(unlink_if_present(path));
  }

  int status;
  if (wait_for_end(pid, jam_tenths, short_nap) && waitpid(pid, &status, WNOHANG) == pid) {
    return WIFEXITED(status) ? WEXITSTATUS(status) : EINTR;
  }
  kill(pid, SIGKILL);
  return EBUSY;
}

static StetOutcome kernel_unlink(Bytes path, StetOutcome ok(void)) {
  int error = unlink_in_time(c_string(path));
  return error != 0 ? fail_with_Errno((Errno){.number = error}) : ok();
}

// Streams

static StetOutcome kernel_make_pipe(StetOutcome ok(IntIntTuple)) {
  int ends[2];
  return pipe2(ends, O_CLOEXEC) < 0 ? fail_with_errno() : ok((IntIntTuple){ends[0], ends[1]});
}

static StetOutcome kernel_make_nonblocking(int64_t fd, StetOutcome ok(void)) {
  return add_flag(fd, O_NONBLOCK, ok);
}

static bool is_kept_from_terminal(int fd, int error);  // See "Job control".

static StetOutcome kernel_read(int64_t fd, StetOutcome ok(Chunk)) {
  static uint8_t buffer[chunk_size];
  ssize_t size = run_errand(Errand_read, fd, buffer, sizeof buffer);

  // The terminal goes on looking ready until the foreground takes its input, so this pauses.
  if (size < 0 && is_kept_from_terminal(fd, errno)) {
    usleep(10000);
    errno = EAGAIN;
  }
  if (size < 0) return errno == EAGAIN ? ok((Chunk){.kind = Chunk_not_yet}) : fail_with_errno();
  if (size == 0) return ok((Chunk){.kind = Chunk_end});
  return ok((Chunk){.kind = Chunk_bytes, .bytes = {buffer, size}});
}

// The runtime blocks SIGPIPE and SIGXFSZ, so those come back as errors.
static StetOutcome kernel_write(int64_t fd, Bytes bytes, StetOutcome ok(int64_t)) {
  ssize_t size = run_errand(Errand_write, fd, (void *)bytes.data, bytes.size);
  if (size < 0) return errno == EAGAIN ? ok(0) : fail_with_errno();
  return ok(size);
}

static StetOutcome kernel_count_unread(int64_t fd, StetOutcome ok(int64_t)) {
  ssize_t in_hand = 0;
  if (is_stalled(fd)) {
    Desk *stalled = slots[fd].stalled;
    Reply reply = wait_for_reply(stalled, jam_tenths);
    if (reply != Reply_answered) return fail_with_Errno((Errno){.number = reply == Reply_died ? ECHILD : jammed});
    sem_post(&stalled->answered);  // The next read still collects it.
    if (stalled->result > 0) in_hand = stalled->result;
  }

  ssize_t count = run_errand(Errand_count, fd, NULL, 0);
  return count < 0 ? fail_with_errno() : ok(in_hand + count);
}

static StetOutcome kernel_file_size(int64_t fd, StetOutcome ok(int64_t)) {
  ssize_t size = run_errand(Errand_size, fd, NULL, 0);
  return size < 0 ? fail_with_errno() : ok(size);
}

static StetOutcome kernel_close(int64_t fd, StetOutcome ok(void)) {
  return run_errand(Errand_close, fd, NULL, 0) < 0 ? fail_with_errno() : ok();
}

// The child

// This is in memory that the launcher shares with the child until its exec. A pipe would have been
// one more descriptor than was declared.
struct Child {
  sem_t arranged, released;
  int error;
  pid_t pid;
  bool is_released;
};

static bool follow_plan(Plan plan, IntList kept) {
  for (size_t i = 0; i < plan.moves.size; i++) {
    if (dup2(plan.moves.data[i].from, plan.moves.data[i].to) < 0) return false;
  }
  for (size_t i = 0; i < plan.closes.size; i++) {
    Span span = plan.closes.data[i];
    if (syscall(SYS_close_range, span.first, span.last, 0) < 0) return false;
  }
  for (size_t i = 0; i < kept.size; i++) {
    if (fcntl(kept.data[i], F_SETFD, 0) < 0) return false;
  }
  return true;
}

// The launcher has other threads, so nothing here may allocate or take a lock.
static _Noreturn void become_command(Child *child, pid_t launcher, const char *program, char **argv,
                                     Plan plan, IntList kept) {
  die_with(launcher);  // Don't stay paused forever if the launcher is killed.

  // The runtime hides its process from the user's others, and the launcher has to look inside this
  // fork. The exec would reset this anyway.
  prctl(PR_SET_DUMPABLE, 1);

  if (!follow_plan(plan, kept)) child->error = errno;
  sem_post(&child->arranged);
  TEMP_FAILURE_RETRY(sem_wait(&child->released));

  prctl(PR_SET_PDEATHSIG, 0);
  sigset_t none;
  sigemptyset(&none);
  sigprocmask(SIG_SETMASK, &none, NULL);
  execv(program, argv);
  child->error = errno;
  _exit(1);
}

// Returns 0 or an errno. It keeps looking in case the child was killed before it could answer.
static int wait_until_arranged(Child *child) {
  while (!wait_a_tenth(&child->arranged)) {
    if (has_ended(child->pid)) return ESRCH;
  }
  return child->error;
}

static void kernel_free_Child(Child *child) {
  if (child->pid > 0 && !child->is_released) {
    kill(child->pid, SIGKILL);
    TEMP_FAILURE_RETRY(waitpid(child->pid, NULL, 0));
  }
  munmap(child, sizeof *child);
}

static StetOutcome kernel_Child_prepare(Bytes program, BytesList arguments, Plan plan, IntList kept,
                                        StetOutcome ok(Child *)) {
  char *path = c_string(program), **argv = stet_allocate((arguments.size + 1) * sizeof *argv);
  for (size_t i = 0; i < arguments.size; i++) argv[i] = c_string(arguments.data[i]);

  Child *child = mmap(NULL, sizeof *child, PROT_READ | PROT_WRITE, MAP_SHARED | MAP_ANONYMOUS, -1, 0);
  if (child == MAP_FAILED) return fail_with_errno();
  sem_init(&child->arranged, true, 0);
  sem_init(&child->released, true, 0);

  pid_t launcher = getpid(), pid = fork();
  if (pid == 0) become_command(child, launcher, path, argv, plan, kept);
  child->pid = pid;

  int error = pid < 0 ? errno : wait_until_arranged(child);
  if (error == 0) return ok(child);
  kernel_free_Child(child);
  return fail_with_Errno((Errno){.number = error});
}

static int64_t kernel_Child_pid(Child *child) { return child->pid; }

static void kernel_Child_release(Child *child) {
  child->is_released = true;
  sem_post(&child->released);
}

static ErrnoOrNone kernel_Child_exec_error(Child *child) {
  return (ErrnoOrNone){.is_some = child->error != 0, .value = {.number = child->error}};
}

// Comparison

static Sharing kernel_compare(int64_t ours, int64_t pid, int64_t theirs) {
  long order = syscall(SYS_kcmp, getpid(), pid, KCMP_FILE, ours, theirs);
  if (order < 0) return errno == EBADF || errno == ESRCH ? Sharing_separate : Sharing_unknown;
  return order == 0 ? Sharing_shared : Sharing_separate;
}

// Pins

static StetOutcome kernel_pin(int64_t pid, StetOutcome ok(int64_t)) {
  int pin = syscall(SYS_pidfd_open, pid, 0);
  return pin < 0 ? fail_with_errno() : ok(pin);
}

static StetOutcome kernel_signal(int64_t pin, int64_t number, StetOutcome ok(void)) {
  return syscall(SYS_pidfd_send_signal, pin, number, NULL, 0) < 0 ? fail_with_errno() : ok();
}

static void kernel_unpin(int64_t pin) { close(pin); }

// Events

static const int passed_on[] = {SIGHUP, SIGINT, SIGQUIT, SIGTERM, SIGUSR1, SIGUSR2};
enum { passed_on_count = sizeof passed_on / sizeof *passed_on };

static struct sigaction former_actions[passed_on_count];
static atomic_uint from_keyboard, from_elsewhere;  // Each has a bit for each signal's number.
static int wakeup = -1;

static void note_signal(int number, siginfo_t *info, void *context) {
  (void)context;
  int saved_errno = errno;
  bool is_typed = info->si_code == SI_KERNEL && (number == SIGINT || number == SIGQUIT);
  atomic_fetch_or(is_typed ? &from_keyboard : &from_elsewhere, 1u << number);
  eventfd_write(wakeup, 1);
  errno = saved_errno;
}

// The launcher inherits its caller's mask, so the signal may have been blocked.
static void catch_signal(int number, void handler(int, siginfo_t *, void *)) {
  struct sigaction action = {.sa_sigaction = handler, .sa_flags = SA_SIGINFO | SA_RESTART};
  sigaction(number, &action, NULL);

  sigset_t only;
  sigemptyset(&only);
  sigaddset(&only, number);
  pthread_sigmask(SIG_UNBLOCK, &only, NULL);
}

static StetOutcome kernel_catch_signals(StetOutcome ok(void)) {
  wakeup = eventfd(0, EFD_CLOEXEC | EFD_NONBLOCK);
  if (wakeup < 0) return fail_with_errno();

  catch_signal(SIGCHLD, note_signal);
  for (int i = 0; i < passed_on_count; i++) {
    sigaction(passed_on[i], NULL, &former_actions[i]);
    if (former_actions[i].sa_handler != SIG_IGN) catch_signal(passed_on[i], note_signal);
  }
  return ok();
}

static void kernel_restore_signals(void) {
  for (int i = 0; i < passed_on_count; i++) sigaction(passed_on[i], &former_actions[i], NULL);
}

static CaughtList kernel_take_signals(void) {
  unsigned typed = atomic_exchange(&from_keyboard, 0), sent = atomic_exchange(&from_elsewhere, 0);

  CaughtList caught = {0};
  for (int i = 0; i < passed_on_count; i++) {
    unsigned bit = 1u << passed_on[i];
    if (typed & bit) stet_push(&caught, (Caught){.signal = passed_on[i], .is_from_keyboard = true});
    if (sent & bit) stet_push(&caught, (Caught){.signal = passed_on[i], .is_from_keyboard = false});
  }
  return caught;
}

static StetOutcome kernel_send_signal(int64_t pid, int64_t number, StetOutcome ok(void)) {
  return kill(pid, number) < 0 ? fail_with_errno() : ok();
}

static StetOutcome kernel_adopt_orphans(StetOutcome ok(void)) {
  return prctl(PR_SET_CHILD_SUBREAPER, 1) < 0 ? fail_with_errno() : ok();
}

static Ending ending_of(int status) {
  if (WIFEXITED(status)) return (Ending){.kind = Ending_exited, .exited = WEXITSTATUS(status)};
  return (Ending){.kind = Ending_killed, .killed = WTERMSIG(status)};
}

static StetOutcome collect(pid_t wanted, StetOutcome ok(Reaped)) {
  int status;
  pid_t pid = waitpid(wanted, &status, WNOHANG | __WALL);
  if (pid < 0) return errno == ECHILD ? ok((Reaped){.kind = Reaped_no_children}) : fail_with_errno();
  if (pid == 0) return ok((Reaped){.kind = Reaped_all_running});
  forget_ended_porters();
  return ok((Reaped){.kind = Reaped_ended, .ended = {pid, ending_of(status)}});
}

static StetOutcome kernel_reap(StetOutcome ok(Reaped)) { return collect(-1, ok); }

static StetOutcome kernel_reap_sparing(int64_t spared, StetOutcome ok(Reaped)) {
  siginfo_t next = {0};
  if (waitid(P_ALL, 0, &next, WEXITED | WNOHANG | WNOWAIT | __WALL) < 0) {
    return errno == ECHILD ? ok((Reaped){.kind = Reaped_no_children}) : fail_with_errno();
  }
  if (next.si_pid == 0) return ok((Reaped){.kind = Reaped_all_running});
  if (next.si_pid != spared) return collect(next.si_pid, ok);

  int status = next.si_code == CLD_EXITED ? W_EXITCODE(next.si_status, 0) : W_EXITCODE(0, next.si_status);
  return ok((Reaped){.kind = Reaped_ended, .ended = {spared, ending_of(status)}});
}

static StetOutcome kernel_wait(WatchList watches, DurationOrNone timeout, StetOutcome ok(BoolList)) {
  struct pollfd *polled = stet_allocate((watches.size + 1) * sizeof *polled);
  for (size_t i = 0; i < watches.size; i++) {
    Watch watch = watches.data[i];
    polled[i] = (struct pollfd){.fd = watch.fd, .events = watch.is_for_writing ? POLLOUT : POLLIN};

    // A stalled descriptor is ready when its porter is, whatever the pipe says.
    if (is_stalled(watch.fd)) polled[i].fd = -1;
    if (has_late_answer(watch.fd)) timeout = (DurationOrNone){.is_some = true, .value = 0};
  }
  polled[watches.size] = (struct pollfd){.fd = wakeup, .events = POLLIN};

  struct timespec limit = {.tv_sec = timeout.value / 1000000, .tv_nsec = timeout.value % 1000000 * 1000};
  int outcome = ppoll(polled, watches.size + 1, timeout.is_some ? &limit : NULL, NULL);
  if (outcome < 0 && errno != EINTR) return fail_with_errno();

  eventfd_t count;
  if (polled[watches.size].revents) eventfd_read(wakeup, &count);
  BoolList ready = {0};
  for (size_t i = 0; i < watches.size; i++) {
    stet_push(&ready, polled[i].revents != 0 || has_late_answer(watches.data[i].fd));
  }
  return ok(ready);
}

// Job control

static const int prompts[] = {SIGTTIN, SIGTTOU};
enum { prompt_count = sizeof prompts / sizeof *prompts };

static struct sigaction former_prompt_actions[prompt_count];
static atomic_int prompt;  // This is the signal of a prompt that has been caught, or 0.

static void kernel_ignore_prompts(void) {
  for (int i = 0; i < prompt_count; i++) signal(prompts[i], SIG_IGN);
}

// A call that prompts is restarted, and would prompt again without end. So only the first is caught.
static void note_prompt(int number, siginfo_t *info, void *context) {
  prompt = number;
  kernel_ignore_prompts();
  note_signal(number, info, context);
}

static void await_prompt(void) {
  prompt = 0;
  for (int i = 0; i < prompt_count; i++) {
    if (former_prompt_actions[i].sa_handler != SIG_IGN) catch_signal(prompts[i], note_prompt);
  }
}

static void kernel_catch_prompts(void) {
  for (int i = 0; i < prompt_count; i++) sigaction(prompts[i], NULL, &former_prompt_actions[i]);
  await_prompt();
}

static bool kernel_has_prompt(void) { return prompt != 0; }

// Whether a read only failed because the launcher is in the background. Once a prompt has been caught,
// the next ones are ignored, and Linux gives EIO in their place.
static bool is_kept_from_terminal(int fd, int error) { return error == EIO && prompt && isatty(fd); }

static void kernel_restore_prompts(void) {
  for (int i = 0; i < prompt_count; i++) sigaction(prompts[i], &former_prompt_actions[i], NULL);
}

// The signal is raised while it's blocked. So if another prompt gets in first, one SIGCONT ends both.
static void kernel_suspend(void) {
  sigset_t only, former;
  sigemptyset(&only);
  sigaddset(&only, prompt);
  pthread_sigmask(SIG_BLOCK, &only, &former);
  raise(prompt);
  kernel_restore_prompts();
  pthread_sigmask(SIG_SETMASK, &former, NULL);
  await_prompt();
}

static void kernel_resume_group(void) {
  await_prompt();
  kill(0, SIGCONT);
}

static bool kernel_is_in_foreground(void) {
  int terminal = open("/dev/tty", O_RDONLY | O_NONBLOCK | O_CLOEXEC);
  if (terminal < 0) return false;
  bool is_ours = tcgetpgrp(terminal) == getpgrp();
  close(terminal);
  return is_ours;
}

static bool kernel_is_suspended(int64_t child) {
  siginfo_t stopped = {0};
  return waitid(P_PID, child, &stopped, WSTOPPED | WNOHANG | WNOWAIT) == 0 && stopped.si_pid != 0;
}

static Group kernel_group_of(int64_t child) {
  pid_t group = getpgid(child);
  if (group == getpgrp()) return Group_launchers;
  return group == child ? Group_own : Group_other;
}

static StetOutcome kernel_signal_group(int64_t leader, int64_t number, StetOutcome ok(void)) {
  return killpg(leader, number) < 0 ? fail_with_errno() : ok();
}
