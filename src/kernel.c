// The C side of kernel.stet. It runs in the launcher's own process, and only its main thread calls.
#include "stet.h"
#include <errno.h>
#include <fcntl.h>
#include <linux/kcmp.h>
#include <poll.h>
#include <semaphore.h>
#include <signal.h>
#include <stdatomic.h>
#include <sys/eventfd.h>
#include <sys/file.h>
#include <sys/ioctl.h>
#include <sys/mman.h>
#include <sys/prctl.h>
#include <sys/stat.h>
#include <sys/syscall.h>
#include <sys/wait.h>
#include <time.h>
#include <unistd.h>

static StetOutcome fail_with_errno(void) { return fail_with_Errno((Errno){.number = errno}); }

static char *c_string(Bytes bytes) {
  return (char *)stet_text((const char *)bytes.data, bytes.size).data;
}

// Files

static int open_flags(Access access) {
  switch (access) {
    case Access_read: return O_RDONLY;
    case Access_write: return O_WRONLY;
    case Access_append: return O_WRONLY | O_APPEND;
    case Access_read_write: return O_RDWR;
    default: return O_PATH;
  }
}

static Access access_of(int flags) {
  if (flags & O_PATH) return Access_neither;
  switch (flags & O_ACCMODE) {
    case O_RDONLY: return Access_read;
    case O_WRONLY: return flags & O_APPEND ? Access_append : Access_write;
    case O_RDWR: return Access_read_write;
    default: return Access_neither;
  }
}

static FileType type_of(mode_t mode) {
  if (S_ISREG(mode)) return FileType_regular;
  if (S_ISDIR(mode)) return FileType_folder;
  return S_ISFIFO(mode) || S_ISSOCK(mode) ? FileType_stream : FileType_other;
}

static StetOutcome kernel_open(Bytes path, Access access, bool creates, StetOutcome ok(int64_t)) {
  int flags = open_flags(access) | O_CLOEXEC | O_NOCTTY | (creates ? O_CREAT : 0);
  int fd = TEMP_FAILURE_RETRY(open(c_string(path), flags, 0666));
  return fd < 0 ? fail_with_errno() : ok(fd);
}

// The runtime's own descriptors all close on exec, and one that came through an exec can't.
static bool kernel_is_inherited(int64_t fd) { return fcntl(fd, F_GETFD) == 0; }

static StetOutcome kernel_describe(int64_t fd, StetOutcome ok(Facts)) {
  struct stat status;
  int flags = fcntl(fd, F_GETFL);
  if (flags < 0 || fstat(fd, &status) < 0) return fail_with_errno();

  off_t position = S_ISREG(status.st_mode) ? lseek(fd, 0, SEEK_CUR) : -1;
  return ok((Facts){
      .file = {.device = status.st_dev, .inode = status.st_ino},
      .file_type = type_of(status.st_mode),
      .access = access_of(flags),
      .size = status.st_size,
      .position = {.is_some = position >= 0, .value = position},
  });
}

static StetOutcome kernel_identify(Bytes path, StetOutcome ok(FileId)) {
  struct stat status;
  if (stat(c_string(path), &status) < 0) return fail_with_errno();
  return ok((FileId){.device = status.st_dev, .inode = status.st_ino});
}

static StetOutcome kernel_truncate(int64_t fd, StetOutcome ok(void)) {
  return TEMP_FAILURE_RETRY(ftruncate(fd, 0)) < 0 ? fail_with_errno() : ok();
}

static StetOutcome kernel_try_lock(int64_t fd, bool is_exclusive, StetOutcome ok(bool)) {
  if (flock(fd, (is_exclusive ? LOCK_EX : LOCK_SH) | LOCK_NB) == 0) return ok(true);
  return errno == EWOULDBLOCK ? ok(false) : fail_with_errno();
}

// Streams

static StetOutcome kernel_make_pipe(StetOutcome ok(IntIntTuple)) {
  int ends[2];
  return pipe2(ends, O_CLOEXEC) < 0 ? fail_with_errno() : ok((IntIntTuple){ends[0], ends[1]});
}

static StetOutcome kernel_make_nonblocking(int64_t fd, StetOutcome ok(void)) {
  int flags = fcntl(fd, F_GETFL);
  return flags < 0 || fcntl(fd, F_SETFL, flags | O_NONBLOCK) < 0 ? fail_with_errno() : ok();
}

static StetOutcome kernel_read(int64_t fd, StetOutcome ok(Chunk)) {
  static uint8_t buffer[1 << 16];
  ssize_t size = TEMP_FAILURE_RETRY(read(fd, buffer, sizeof buffer));
  if (size < 0) return errno == EAGAIN ? ok((Chunk){.kind = Chunk_not_yet}) : fail_with_errno();
  if (size == 0) return ok((Chunk){.kind = Chunk_end});
  return ok((Chunk){.kind = Chunk_bytes, .bytes = {buffer, size}});
}

// The runtime blocks SIGPIPE and SIGXFSZ, so those come back as errors.
static StetOutcome kernel_write(int64_t fd, Bytes bytes, StetOutcome ok(int64_t)) {
  ssize_t size = TEMP_FAILURE_RETRY(write(fd, bytes.data, bytes.size));
  if (size < 0) return errno == EAGAIN ? ok(0) : fail_with_errno();
  return ok(size);
}

static StetOutcome kernel_count_unread(int64_t fd, StetOutcome ok(int64_t)) {
  int count;
  return ioctl(fd, FIONREAD, &count) < 0 ? fail_with_errno() : ok(count);
}

static StetOutcome kernel_close(int64_t fd, StetOutcome ok(void)) {
  return close(fd) < 0 && errno != EINTR ? fail_with_errno() : ok();
}

// The child

// This is in memory that the launcher shares with the child until its exec. A pipe would have been
// one more descriptor than was declared.
struct Child {
  sem_t arranged, released;
  int error;
  pid_t pid;
  bool is_released;
};

static bool follow_plan(Plan plan, IntList kept) {
  for (size_t i = 0; i < plan.moves.size; i++) {
    if (dup2(plan.moves.data[i].from, plan.moves.data[i].to) < 0) return false;
  }
  for (size_t i = 0; i < plan.closes.size; i++) {
    Span span = plan.closes.data[i];
    if (syscall(SYS_close_range, span.first, span.last, 0) < 0) return false;
  }
  for (size_t i = 0; i < kept.size; i++) {
    if (fcntl(kept.data[i], F_SETFD, 0) < 0) return false;
  }
  return true;
}

// The launcher has other threads, so nothing here may allocate or take a lock.
static _Noreturn void become_command(Child *child, pid_t launcher, const char *program, char **argv,
                                     Plan plan, IntList kept) {
  // Don't stay paused forever if the launcher is killed.
  prctl(PR_SET_PDEATHSIG, SIGKILL);
  if (getppid() != launcher) _exit(1);

  // The runtime hides its process from the user's others, and the launcher has to look inside this
  // fork. The exec would reset this anyway.
  prctl(PR_SET_DUMPABLE, 1);

  if (!follow_plan(plan, kept)) child->error = errno;
  sem_post(&child->arranged);
  TEMP_FAILURE_RETRY(sem_wait(&child->released));

  prctl(PR_SET_PDEATHSIG, 0);
  sigset_t none;
  sigemptyset(&none);
  sigprocmask(SIG_SETMASK, &none, NULL);
  execv(program, argv);
  child->error = errno;
  _exit(1);
}

// Returns 0 or an errno. It keeps looking in case the child was killed before it could answer.
static int wait_until_arranged(Child *child) {
  for (;;) {
    struct timespec deadline;
    clock_gettime(CLOCK_MONOTONIC, &deadline);
    deadline.tv_sec += 1;
    if (sem_clockwait(&child->arranged, CLOCK_MONOTONIC, &deadline) == 0) return child->error;

    siginfo_t ended = {0};
    if (waitid(P_PID, child->pid, &ended, WEXITED | WNOHANG | WNOWAIT) < 0) return errno;
    if (ended.si_pid != 0) return ESRCH;
  }
}

static void kernel_free_Child(Child *child) {
  if (child->pid > 0 && !child->is_released) {
    kill(child->pid, SIGKILL);
    TEMP_FAILURE_RETRY(waitpid(child->pid, NULL, 0));
  }
  munmap(child, sizeof *child);
}

static StetOutcome kernel_Child_prepare(Bytes program, BytesList arguments, Plan plan, IntList kept,
                                        StetOutcome ok(Child *)) {
  char *path = c_string(program), **argv = stet_allocate((arguments.size + 1) * sizeof *argv);
  for (size_t i = 0; i < arguments.size; i++) argv[i] = c_string(arguments.data[i]);

  Child *child = mmap(NULL, sizeof *child, PROT_READ | PROT_WRITE, MAP_SHARED | MAP_ANONYMOUS, -1, 0);
  if (child == MAP_FAILED) return fail_with_errno();
  sem_init(&child->arranged, true, 0);
  sem_init(&child->released, true, 0);

  pid_t launcher = getpid(), pid = fork();
  if (pid == 0) become_command(child, launcher, path, argv, plan, kept);
  child->pid = pid;

  int error = pid < 0 ? errno : wait_until_arranged(child);
  if (error == 0) return ok(child);
  kernel_free_Child(child);
  return fail_with_Errno((Errno){.number = error});
}

static int64_t kernel_Child_pid(Child *child) { return child->pid; }

static void kernel_Child_release(Child *child) {
  child->is_released = true;
  sem_post(&child->released);
}

static ErrnoOrNone kernel_Child_exec_error(Child *child) {
  return (ErrnoOrNone){.is_some = child->error != 0, .value = {.number = child->error}};
}

// Comparison

static Sharing kernel_compare(int64_t ours, int64_t pid, int64_t theirs) {
  long order = syscall(SYS_kcmp, getpid(), pid, KCMP_FILE, ours, theirs);
  if (order < 0) return errno == EBADF || errno == ESRCH ? Sharing_separate : Sharing_unknown;
  return order == 0 ? Sharing_shared : Sharing_separate;
}

// Events

static const int passed_on[] = {SIGHUP, SIGINT, SIGQUIT, SIGTERM, SIGUSR1, SIGUSR2};
enum { passed_on_count = sizeof passed_on / sizeof *passed_on };

static struct sigaction former_actions[passed_on_count];
static atomic_uint from_keyboard, from_elsewhere;  // Each has a bit for each signal's number.
static int wakeup = -1;

static void note_signal(int number, siginfo_t *info, void *context) {
  (void)context;
  int saved_errno = errno;
  bool is_typed = info->si_code == SI_KERNEL && (number == SIGINT || number == SIGQUIT);
  atomic_fetch_or(is_typed ? &from_keyboard : &from_elsewhere, 1u << number);
  eventfd_write(wakeup, 1);
  errno = saved_errno;
}

static StetOutcome kernel_catch_signals(StetOutcome ok(void)) {
  wakeup = eventfd(0, EFD_CLOEXEC | EFD_NONBLOCK);
  if (wakeup < 0) return fail_with_errno();

  struct sigaction action = {.sa_sigaction = note_signal, .sa_flags = SA_SIGINFO | SA_RESTART};
  sigaction(SIGCHLD, &action, NULL);
  for (int i = 0; i < passed_on_count; i++) {
    sigaction(passed_on[i], NULL, &former_actions[i]);
    if (former_actions[i].sa_handler != SIG_IGN) sigaction(passed_on[i], &action, NULL);
  }
  return ok();
}

static void kernel_restore_signals(void) {
  for (int i = 0; i < passed_on_count; i++) sigaction(passed_on[i], &former_actions[i], NULL);
}

static CaughtList kernel_take_signals(void) {
  unsigned typed = atomic_exchange(&from_keyboard, 0), sent = atomic_exchange(&from_elsewhere, 0);

  CaughtList caught = {0};
  for (int i = 0; i < passed_on_count; i++) {
    unsigned bit = 1u << passed_on[i];
    if (typed & bit) stet_push(&caught, (Caught){.signal = passed_on[i], .is_from_keyboard = true});
    if (sent & bit) stet_push(&caught, (Caught){.signal = passed_on[i], .is_from_keyboard = false});
  }
  return caught;
}

static StetOutcome kernel_send_signal(int64_t pid, int64_t number, StetOutcome ok(void)) {
  return kill(pid, number) < 0 ? fail_with_errno() : ok();
}

static StetOutcome kernel_adopt_orphans(StetOutcome ok(void)) {
  return prctl(PR_SET_CHILD_SUBREAPER, 1) < 0 ? fail_with_errno() : ok();
}

static Ending ending_of(int status) {
  if (WIFEXITED(status)) return (Ending){.kind = Ending_exited, .exited = WEXITSTATUS(status)};
  return (Ending){.kind = Ending_killed, .killed = WTERMSIG(status)};
}

static StetOutcome kernel_reap(StetOutcome ok(Reaped)) {
  int status;
  pid_t pid = waitpid(-1, &status, WNOHANG | __WALL);
  if (pid < 0) return errno == ECHILD ? ok((Reaped){.kind = Reaped_no_children}) : fail_with_errno();
  if (pid == 0) return ok((Reaped){.kind = Reaped_all_running});
  return ok((Reaped){.kind = Reaped_ended, .ended = {pid, ending_of(status)}});
}

static StetOutcome kernel_wait(WatchList watches, DurationOrNone timeout, StetOutcome ok(BoolList)) {
  struct pollfd *polled = stet_allocate((watches.size + 1) * sizeof *polled);
  for (size_t i = 0; i < watches.size; i++) {
    Watch watch = watches.data[i];
    polled[i] = (struct pollfd){.fd = watch.fd, .events = watch.is_for_writing ? POLLOUT : POLLIN};
  }
  polled[watches.size] = (struct pollfd){.fd = wakeup, .events = POLLIN};

  struct timespec limit = {.tv_sec = timeout.value / 1000000, .tv_nsec = timeout.value % 1000000 * 1000};
  int outcome = ppoll(polled, watches.size + 1, timeout.is_some ? &limit : NULL, NULL);
  if (outcome < 0 && errno != EINTR) return fail_with_errno();

  eventfd_t count;
  if (polled[watches.size].revents) eventfd_read(wakeup, &count);
  BoolList ready = {0};
  for (size_t i = 0; i < watches.size; i++) stet_push(&ready, polled[i].revents != 0);
  return ok(ready);
}
