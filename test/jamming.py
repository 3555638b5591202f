"""What the commands in tests use to jam or fill a pipe. A splice that waits on a socket keeps its lock."""
import contextlib
import ctypes
import fcntl
import mmap
import os
import platform
import random
import signal
import socket
import struct
import threading
import time
from support import state_of, wait_for


def jam(path, make_work=lambda: None):
    """Jams a pipe from a new process, until that's killed, and returns its ID.

    The launcher is stopped meanwhile, so that it comes to `make_work`'s bytes with the jam in place.
    """
    suspend_launcher()
    make_work()
    pid = start_jammer(path)
    os.kill(os.getppid(), signal.SIGCONT)
    return pid


def jam_all(fds):
    """Puts a byte in each pipe and jams it, and leaves the launcher suspended."""
    suspend_launcher()
    for fd in fds:
        os.write(fd, b"x")
        start_jammer(f"/dev/fd/{fd}")


def suspend_launcher():
    os.kill(os.getppid(), signal.SIGSTOP)
    wait_for(lambda: state_of(os.getppid()) == "T")


def start_jammer(path):
    near, far = socket.socketpair()
    if not (pid := os.fork()):
        signal.alarm(100)
        pipe = os.open(path, os.O_WRONLY)
        near.send(b".")
        os.splice(near.fileno(), pipe, 1)
    far.recv(1)
    wait_for(lambda: state_of(pid) == "S")
    return pid


def open_faults():
    """Returns a userfaultfd, or -1 if this user may not have one."""
    return ctypes.CDLL(None).syscall({"x86_64": 323, "aarch64": 282}[platform.machine()], 0)


def block_on(fd, call):
    """Leaves a process in os.readv or os.writev of a file, until it's killed, and returns its ID.

    Its buffer never arrives. Meanwhile it keeps the lock on the opening's position, and a writer keeps the file's.
    """
    done, tell = os.pipe()
    if not (pid := os.fork()):
        signal.alarm(100)
        faults, page = open_faults(), mmap.mmap(-1, 4096, mmap.MAP_PRIVATE)
        address = ctypes.addressof(ctypes.c_char.from_buffer(page))
        fcntl.ioctl(faults, 0xc018aa3f, struct.pack("3Q", 0xaa, 0, 0))  # UFFDIO_API
        fcntl.ioctl(faults, 0xc020aa00, struct.pack("4Q", address, 4096, 1, 0))  # UFFDIO_REGISTER
        os.write(tell, b".")
        os._exit(call(fd, [page]))
    os.close(tell)
    os.read(done, 1)
    os.close(done)
    wait_for(lambda: state_of(pid) in "SD")
    return pid


def fill(fd):
    """Leaves no room in a pipe or a socket, and leaves it non-blocking."""
    os.set_blocking(fd, False)
    with contextlib.suppress(BlockingIOError):
        while True:
            os.write(fd, bytes(4096))


def leave_descendant(habit):
    """Blocks descriptor 3, and leaves a descendant that stays for as long as the file stay does."""
    def stay(meanwhile=lambda: None):
        deadline = time.monotonic() + 100
        while os.path.exists("stay") and time.monotonic() < deadline:
            time.sleep(0.02)
            meanwhile()
        os._exit(0)

    if habit == "jams":
        near, far = socket.socketpair()
        if not (pid := os.fork()):
            far.close()
            near.send(b".")
            os._exit(os.splice(near.fileno(), 3, 1))
        far.recv(1)
        wait_for(lambda: state_of(pid) == "S")
    else:
        fill(3)
        os.set_blocking(3, habit != "unblocks")

    if habit == "leaves" or os.fork():
        return
    if habit == "lets go":
        os.close(3)
    if habit == "ends its first thread":
        threading.Thread(target=stay).start()
        ctypes.CDLL(None).pthread_exit(0)
    stay(lambda: habit == "keeps forking" and os.fork() and os._exit(0))


class Lane:
    """Copies a feed to a capture, without blocking unless one of them is jammed."""

    def __init__(self, feed, capture):
        self.feed, self.capture, self.held, self.copied, self.has_ended = feed, capture, b"", 0, False
        os.set_blocking(feed, False)
        os.set_blocking(capture, False)

    def step(self, size=65536):
        with contextlib.suppress(BlockingIOError):
            if not self.held:
                self.held = os.read(self.feed, size)
                self.has_ended = not self.held
            written = os.write(self.capture, self.held)
            self.held, self.copied = self.held[written:], self.copied + written
        return self.copied


def copy_through_jams(seed):
    """Copies 3 to 4 and 5 to 6. During each jam, the other lane and a signal have to get through."""
    rng, files, pipes, signals = random.Random(seed), Lane(3, 4), Lane(5, 6), []
    signal.signal(signal.SIGUSR1, lambda *_: signals.append(True))
    jams = [(files, "/dev/fd/3"), (files, "/dev/fd/4"), (pipes, "/dev/fd/5"), (pipes, "/dev/fd/6"),
            (pipes, "source"), (pipes, "sink")] * 2
    for lane, path in rng.sample(jams, len(jams)):
        jammer = jam(path, lambda: lane.step(rng.randrange(4096, 60000)))
        other = pipes if lane is files else files
        moving = [other] if path.startswith("/dev") else [other, lane]
        goal = other.copied + rng.randrange(150_000, 300_000)
        wait_for(lambda: [each.step() for each in moving][0] >= goal)
        os.kill(os.getppid(), signal.SIGUSR1)
        wait_for(lambda: signals and signals.pop())
        os.kill(jammer, signal.SIGKILL)
        os.waitpid(jammer, 0)
    for lane in [files, pipes]:
        while not lane.has_ended:
            lane.step()
