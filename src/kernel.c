// The C side of kernel.stet. It runs in the launcher's own process, and only its main thread calls.
#include "stet.h"
#include <errno.h>
#include <fcntl.h>
#include <linux/kcmp.h>
#include <poll.h>
#include <semaphore.h>
#include <signal.h>
#include <stdatomic.h>
#include <stdlib.h>
#include <string.h>
#include <sys/eventfd.h>
#include <sys/file.h>
#include <sys/ioctl.h>
#include <sys/mman.h>
#include <sys/prctl.h>
#include <sys/stat.h>
#include <sys/syscall.h>
#include <sys/wait.h>
#include <time.h>
#include <unistd.h>

static StetOutcome fail_with_errno(void) { return fail_with_Errno((Errno){.number = errno}); }

static char *c_string(Bytes bytes) {
  return (char *)stet_text((const char *)bytes.data, bytes.size).data;
}

// Files

static int open_flags(Access access) {
  switch (access) {
    case Access_read: return O_RDONLY;
    case Access_write: return O_WRONLY;
    case Access_append: return O_WRONLY | O_APPEND;
    case Access_read_write: return O_RDWR;
    default: return O_PATH;
  }
}

static Access access_of(int flags) {
  if (flags & O_PATH) return Access_neither;
  switch (flags & O_ACCMODE) {
    case O_RDONLY: return Access_read;
    case O_WRONLY: return flags & O_APPEND ? Access_append : Access_write;
    case O_RDWR: return Access_read_write;
    default: return Access_neither;
  }
}

static FileType type_of(mode_t mode) {
  if (S_ISREG(mode)) return FileType_regular;
  if (S_ISDIR(mode)) return FileType_folder;
  return S_ISFIFO(mode) || S_ISSOCK(mode) ? FileType_stream : FileType_other;
}

static StetOutcome kernel_open(Bytes path, Access access, bool creates, StetOutcome ok(int64_t)) {
  int flags = open_flags(access) | O_CLOEXEC | O_NOCTTY | (creates ? O_CREAT : 0);
  int fd = TEMP_FAILURE_RETRY(open(c_string(path), flags, 0666));
  return fd < 0 ? fail_with_errno() : ok(fd);
}

// The runtime's own descriptors all close on exec, and one that came through an exec can't.
static bool kernel_is_inherited(int64_t fd) { return fcntl(fd, F_GETFD) == 0; }

static StetOutcome kernel_describe(int64_t fd, StetOutcome ok(Facts)) {
  struct stat status;
  int flags = fcntl(fd, F_GETFL);
  if (flags < 0 || fstat(fd, &status) < 0) return fail_with_errno();

  off_t position = S_ISREG(status.st_mode) ? lseek(fd, 0, SEEK_CUR) : -1;
  return ok((Facts){
      .file = {.device = status.st_dev, .inode = status.st_ino},
      .file_type = type_of(status.st_mode),
      .access = access_of(flags),
      .size = status.st_size,
      .position = {.is_some = position >= 0, .value = position},
  });
}

static StetOutcome kernel_identify(Bytes path, StetOutcome ok(FileId)) {
  struct stat status;
  if (stat(c_string(path), &status) < 0) return fail_with_errno();
  return ok((FileId){.device = status.st_dev, .inode = status.st_ino});
}

static StetOutcome kernel_truncate(int64_t fd, StetOutcome ok(void)) {
  return TEMP_FAILURE_RETRY(ftruncate(fd, 0)) < 0 ? fail_with_errno() : ok();
}

static StetOutcome kernel_check_seals(int64_t fd, StetOutcome ok(void)) {
  struct stat status;
  int seals = fcntl(fd, F_GET_SEALS);  // This fails for a file that can't have any.
  if (seals < 0 || !(seals & F_SEAL_SHRINK)) return ok();
  if (fstat(fd, &status) < 0) return fail_with_errno();
  return status.st_size == 0 ? ok() : fail_with_Errno((Errno){.number = EPERM});
}

static StetOutcome kernel_try_lock(int64_t fd, bool is_exclusive, StetOutcome ok(bool)) {
  if (flock(fd, (is_exclusive ? LOCK_EX : LOCK_SH) | LOCK_NB) == 0) return ok(true);
  return errno == EWOULDBLOCK ? ok(false) : fail_with_errno();
}

// The porter

enum { chunk_size = 1 << 16 };
typedef enum { Errand_read, Errand_write, Errand_count, Errand_close } Errand;

// This is in memory that the launcher shares with the porter.
typedef struct {
  sem_t asked, answered;
  Errand errand;
  int fd, error;
  size_t size;
  ssize_t result;
  uint8_t buffer[chunk_size];
} Desk;

static Desk *desk;      // This is null while there's no porter that answers.
static pid_t *porters;  // The last is the one at the desk.
static size_t porter_count;
static bool *is_entrusted;  // It has an item for each number below entrusted_end.
static int entrusted_end;
static pid_t command_pid;

static ssize_t perform(Errand errand, int fd, void *data, size_t size) {
  int count;
  switch (errand) {
    case Errand_read: return TEMP_FAILURE_RETRY(read(fd, data, size));
    case Errand_write: return TEMP_FAILURE_RETRY(write(fd, data, size));
    case Errand_count: return ioctl(fd, FIONREAD, &count) < 0 ? -1 : count;
    default: return close(fd) < 0 && errno != EINTR ? -1 : 0;
  }
}

static void die_with(pid_t launcher) {
  prctl(PR_SET_PDEATHSIG, SIGKILL);
  if (getppid() != launcher) _exit(1);
}

static _Noreturn void become_porter(Desk *own, pid_t launcher) {
  die_with(launcher);
  for (int fd = 0; fd < entrusted_end; fd++) {
    if (!is_entrusted[fd]) close(fd);
  }
  syscall(SYS_close_range, entrusted_end, ~0u, 0);

  for (;;) {
    TEMP_FAILURE_RETRY(sem_wait(&own->asked));
    own->result = perform(own->errand, own->fd, own->buffer, own->size);
    own->error = errno;
    sem_post(&own->answered);
  }
}

static bool hire_porter(void) {
  pid_t *grown = realloc(porters, (porter_count + 1) * sizeof *porters);
  if (!grown) return false;
  porters = grown;
  Desk *fresh = mmap(NULL, sizeof *fresh, PROT_READ | PROT_WRITE, MAP_SHARED | MAP_ANONYMOUS, -1, 0);
  if (fresh == MAP_FAILED) return false;
  sem_init(&fresh->asked, true, 0);
  sem_init(&fresh->answered, true, 0);

  // The porter keeps every signal blocked, so that it outlasts a Ctrl-C as the launcher does.
  sigset_t all, former;
  sigfillset(&all);
  pthread_sigmask(SIG_SETMASK, &all, &former);
  pid_t launcher = getpid(), pid = fork();
  if (pid == 0) become_porter(fresh, launcher);
  pthread_sigmask(SIG_SETMASK, &former, NULL);
  if (pid < 0) return false;

  porters[porter_count++] = pid;
  desk = fresh;
  return true;
}

static bool wait_a_tenth(sem_t *semaphore) {
  struct timespec deadline;
  clock_gettime(CLOCK_MONOTONIC, &deadline);
  long nanoseconds = deadline.tv_nsec + 100000000;
  deadline = (struct timespec){deadline.tv_sec + nanoseconds / 1000000000, nanoseconds % 1000000000};
  return TEMP_FAILURE_RETRY(sem_clockwait(semaphore, CLOCK_MONOTONIC, &deadline)) == 0;
}

static bool has_ended(pid_t child) {
  siginfo_t ended = {0};
  return waitid(P_PID, child, &ended, WEXITED | WNOHANG | WNOWAIT) < 0 || ended.si_pid != 0;
}

// Returns 0 or an errno. It counts waits and not time, so that a Ctrl-Z doesn't look like a jam.
static int wait_for_porter(void) {
  for (int tenths = 0; tenths < 20; tenths += has_ended(command_pid)) {
    if (wait_a_tenth(&desk->answered)) return 0;
    if (has_ended(porters[porter_count - 1])) return ECHILD;
  }
  return EDEADLK;
}

static ssize_t run_errand(Errand errand, int fd, void *data, size_t size) {
  if (fd >= entrusted_end || !is_entrusted[fd]) return perform(errand, fd, data, size);
  if (!desk && !hire_porter()) return -1;

  // Only the last close of a pipe's end takes its lock, and that will be the porter's.
  if (errand == Errand_close) {
    is_entrusted[fd] = false;
    close(fd);
  }

  desk->errand = errand;
  desk->fd = fd;
  desk->size = size < chunk_size ? size : chunk_size;
  if (errand == Errand_write) memcpy(desk->buffer, data, desk->size);
  sem_post(&desk->asked);
  int error = wait_for_porter();
  if (error != 0) {
    desk = NULL;
    errno = error;
    return -1;
  }

  if (errand == Errand_read && desk->result > 0) memcpy(data, desk->buffer, desk->result);
  errno = desk->error;
  return desk->result;
}

static StetOutcome kernel_entrust(IntList ends, int64_t command, StetOutcome ok(void)) {
  for (size_t i = 0; i < ends.size; i++) {
    if (ends.data[i] >= entrusted_end) entrusted_end = ends.data[i] + 1;
  }
  is_entrusted = calloc(entrusted_end, sizeof *is_entrusted);
  if (!is_entrusted) abort();
  for (size_t i = 0; i < ends.size; i++) is_entrusted[ends.data[i]] = true;
  command_pid = command;
  return hire_porter() ? ok() : fail_with_errno();
}

static IntList kernel_porters(void) {
  IntList pids = {0};
  for (size_t i = 0; i < porter_count; i++) stet_push(&pids, porters[i]);
  return pids;
}

static void kernel_dismiss(void) {
  for (int fd = 0; fd < entrusted_end; fd++) {
    if (is_entrusted[fd]) close(fd);
  }
  entrusted_end = 0;
  if (!desk) return;

  // It may jam as it closes the ends, so it isn't waited for long.
  pid_t pid = porters[porter_count - 1];
  if (!has_ended(pid)) kill(pid, SIGKILL);
  for (int tries = 0; tries < 1000 && waitpid(pid, NULL, WNOHANG) == 0; tries++) usleep(200);
  desk = NULL;
}

// Streams

static StetOutcome kernel_make_pipe(StetOutcome ok(IntIntTuple)) {
  int ends[2];
  return pipe2(ends, O_CLOEXEC) < 0 ? fail_with_errno() : ok((IntIntTuple){ends[0], ends[1]});
}

static StetOutcome kernel_make_nonblocking(int64_t fd, StetOutcome ok(void)) {
  int flags = fcntl(fd, F_GETFL);
  return flags < 0 || fcntl(fd, F_SETFL, flags | O_NONBLOCK) < 0 ? fail_with_errno() : ok();
}

static StetOutcome kernel_read(int64_t fd, StetOutcome ok(Chunk)) {
  static uint8_t buffer[chunk_size];
  ssize_t size = run_errand(Errand_read, fd, buffer, sizeof buffer);
  if (size < 0) return errno == EAGAIN ? ok((Chunk){.kind = Chunk_not_yet}) : fail_with_errno();
  if (size == 0) return ok((Chunk){.kind = Chunk_end});
  return ok((Chunk){.kind = Chunk_bytes, .bytes = {buffer, size}});
}

// The runtime blocks SIGPIPE and SIGXFSZ, so those come back as errors.
static StetOutcome kernel_write(int64_t fd, Bytes bytes, StetOutcome ok(int64_t)) {
  ssize_t size = run_errand(Errand_write, fd, (void *)bytes.data, bytes.size);
  if (size < 0) return errno == EAGAIN ? ok(0) : fail_with_errno();
  return ok(size);
}

static StetOutcome kernel_count_unread(int64_t fd, StetOutcome ok(int64_t)) {
  ssize_t count = run_errand(Errand_count, fd, NULL, 0);
  return count < 0 ? fail_with_errno() : ok(count);
}

static StetOutcome kernel_close(int64_t fd, StetOutcome ok(void)) {
  return run_errand(Errand_close, fd, NULL, 0) < 0 ? fail_with_errno() : ok();
}

// The child

// This is in memory that the launcher shares with the child until its exec. A pipe would have been
// one more descriptor than was declared.
struct Child {
  sem_t arranged, released;
  int error;
  pid_t pid;
  bool is_released;
};

static bool follow_plan(Plan plan, IntList kept) {
  for (size_t i = 0; i < plan.moves.size; i++) {
    if (dup2(plan.moves.data[i].from, plan.moves.data[i].to) < 0) return false;
  }
  for (size_t i = 0; i < plan.closes.size; i++) {
    Span span = plan.closes.data[i];
    if (syscall(SYS_close_range, span.first, span.last, 0) < 0) return false;
  }
  for (size_t i = 0; i < kept.size; i++) {
    if (fcntl(kept.data[i], F_SETFD, 0) < 0) return false;
  }
  return true;
}

// The launcher has other threads, so nothing here may allocate or take a lock.
static _Noreturn void become_command(Child *child, pid_t launcher, const char *program, char **argv,
                                     Plan plan, IntList kept) {
  die_with(launcher);  // Don't stay paused forever if the launcher is killed.

  // The runtime hides its process from the user's others, and the launcher has to look inside this
  // fork. The exec would reset this anyway.
  prctl(PR_SET_DUMPABLE, 1);

  if (!follow_plan(plan, kept)) child->error = errno;
  sem_post(&child->arranged);
  TEMP_FAILURE_RETRY(sem_wait(&child->released));

  prctl(PR_SET_PDEATHSIG, 0);
  sigset_t none;
  sigemptyset(&none);
  sigprocmask(SIG_SETMASK, &none, NULL);
  execv(program, argv);
  child->error = errno;
  _exit(1);
}

// Returns 0 or an errno. It keeps looking in case the child was killed before it could answer.
static int wait_until_arranged(Child *child) {
  while (!wait_a_tenth(&child->arranged)) {
    if (has_ended(child->pid)) return ESRCH;
  }
  return child->error;
}

static void kernel_free_Child(Child *child) {
  if (child->pid > 0 && !child->is_released) {
    kill(child->pid, SIGKILL);
    TEMP_FAILURE_RETRY(waitpid(child->pid, NULL, 0));
  }
  munmap(child, sizeof *child);
}

static StetOutcome kernel_Child_prepare(Bytes program, BytesList arguments, Plan plan, IntList kept,
                                        StetOutcome ok(Child *)) {
  char *path = c_string(program), **argv = stet_allocate((arguments.size + 1) * sizeof *argv);
  for (size_t i = 0; i < arguments.size; i++) argv[i] = c_string(arguments.data[i]);

  Child *child = mmap(NULL, sizeof *child, PROT_READ | PROT_WRITE, MAP_SHARED | MAP_ANONYMOUS, -1, 0);
  if (child == MAP_FAILED) return fail_with_errno();
  sem_init(&child->arranged, true, 0);
  sem_init(&child->released, true, 0);

  pid_t launcher = getpid(), pid = fork();
  if (pid == 0) become_command(child, launcher, path, argv, plan, kept);
  child->pid = pid;

  int error = pid < 0 ? errno : wait_until_arranged(child);
  if (error == 0) return ok(child);
  kernel_free_Child(child);
  return fail_with_Errno((Errno){.number = error});
}

static int64_t kernel_Child_pid(Child *child) { return child->pid; }

static void kernel_Child_release(Child *child) {
  child->is_released = true;
  sem_post(&child->released);
}

static ErrnoOrNone kernel_Child_exec_error(Child *child) {
  return (ErrnoOrNone){.is_some = child->error != 0, .value = {.number = child->error}};
}

// Comparison

static Sharing kernel_compare(int64_t ours, int64_t pid, int64_t theirs) {
  long order = syscall(SYS_kcmp, getpid(), pid, KCMP_FILE, ours, theirs);
  if (order < 0) return errno == EBADF || errno == ESRCH ? Sharing_separate : Sharing_unknown;
  return order == 0 ? Sharing_shared : Sharing_separate;
}

// Events

static const int passed_on[] = {SIGHUP, SIGINT, SIGQUIT, SIGTERM, SIGUSR1, SIGUSR2};
enum { passed_on_count = sizeof passed_on / sizeof *passed_on };

static struct sigaction former_actions[passed_on_count];
static atomic_uint from_keyboard, from_elsewhere;  // Each has a bit for each signal's number.
static int wakeup = -1;

static void note_signal(int number, siginfo_t *info, void *context) {
  (void)context;
  int saved_errno = errno;
  bool is_typed = info->si_code == SI_KERNEL && (number == SIGINT || number == SIGQUIT);
  atomic_fetch_or(is_typed ? &from_keyboard : &from_elsewhere, 1u << number);
  eventfd_write(wakeup, 1);
  errno = saved_errno;
}

// The launcher inherits its caller's mask, so the signal may have been blocked.
static void catch_signal(int number) {
  struct sigaction action = {.sa_sigaction = note_signal, .sa_flags = SA_SIGINFO | SA_RESTART};
  sigaction(number, &action, NULL);

  sigset_t only;
  sigemptyset(&only);
  sigaddset(&only, number);
  pthread_sigmask(SIG_UNBLOCK, &only, NULL);
}

static StetOutcome kernel_catch_signals(StetOutcome ok(void)) {
  wakeup = eventfd(0, EFD_CLOEXEC | EFD_NONBLOCK);
  if (wakeup < 0) return fail_with_errno();

  catch_signal(SIGCHLD);
  for (int i = 0; i < passed_on_count; i++) {
    sigaction(passed_on[i], NULL, &former_actions[i]);
    if (former_actions[i].sa_handler != SIG_IGN) catch_signal(passed_on[i]);
  }
  return ok();
}

static void kernel_restore_signals(void) {
  for (int i = 0; i < passed_on_count; i++) sigaction(passed_on[i], &former_actions[i], NULL);
}

static CaughtList kernel_take_signals(void) {
  unsigned typed = atomic_exchange(&from_keyboard, 0), sent = atomic_exchange(&from_elsewhere, 0);

  CaughtList caught = {0};
  for (int i = 0; i < passed_on_count; i++) {
    unsigned bit = 1u << passed_on[i];
    if (typed & bit) stet_push(&caught, (Caught){.signal = passed_on[i], .is_from_keyboard = true});
    if (sent & bit) stet_push(&caught, (Caught){.signal = passed_on[i], .is_from_keyboard = false});
  }
  return caught;
}

static StetOutcome kernel_send_signal(int64_t pid, int64_t number, StetOutcome ok(void)) {
  return kill(pid, number) < 0 ? fail_with_errno() : ok();
}

static StetOutcome kernel_adopt_orphans(StetOutcome ok(void)) {
  return prctl(PR_SET_CHILD_SUBREAPER, 1) < 0 ? fail_with_errno() : ok();
}

static Ending ending_of(int status) {
  if (WIFEXITED(status)) return (Ending){.kind = Ending_exited, .exited = WEXITSTATUS(status)};
  return (Ending){.kind = Ending_killed, .killed = WTERMSIG(status)};
}

static StetOutcome kernel_reap(StetOutcome ok(Reaped)) {
  int status;
  pid_t pid = waitpid(-1, &status, WNOHANG | __WALL);
  if (pid < 0) return errno == ECHILD ? ok((Reaped){.kind = Reaped_no_children}) : fail_with_errno();
  if (pid == 0) return ok((Reaped){.kind = Reaped_all_running});
  return ok((Reaped){.kind = Reaped_ended, .ended = {pid, ending_of(status)}});
}

static StetOutcome kernel_wait(WatchList watches, DurationOrNone timeout, StetOutcome ok(BoolList)) {
  struct pollfd *polled = stet_allocate((watches.size + 1) * sizeof *polled);
  for (size_t i = 0; i < watches.size; i++) {
    Watch watch = watches.data[i];
    polled[i] = (struct pollfd){.fd = watch.fd, .events = watch.is_for_writing ? POLLOUT : POLLIN};
  }
  polled[watches.size] = (struct pollfd){.fd = wakeup, .events = POLLIN};

  struct timespec limit = {.tv_sec = timeout.value / 1000000, .tv_nsec = timeout.value % 1000000 * 1000};
  int outcome = ppoll(polled, watches.size + 1, timeout.is_some ? &limit : NULL, NULL);
  if (outcome < 0 && errno != EINTR) return fail_with_errno();

  eventfd_t count;
  if (polled[watches.size].revents) eventfd_read(wakeup, &count);
  BoolList ready = {0};
  for (size_t i = 0; i < watches.size; i++) stet_push(&ready, polled[i].revents != 0);
  return ok(ready);
}
