"""Jams or fills a pipe. A splice that waits on a socket keeps the pipe's lock, so even a non-blocking call blocks."""
import contextlib
import os
import signal
import socket
from support import state_of, wait_for


def jam(path, make_work=lambda: None):
    """Jams a pipe from a new process, until that's killed, and returns its ID.

    The launcher is stopped meanwhile, so that it comes to `make_work`'s bytes with the jam in place.
    """
    suspend_launcher()
    make_work()
    pid = start_jammer(path)
    os.kill(os.getppid(), signal.SIGCONT)
    return pid


def jam_all(fds):
    """Puts a byte in each pipe and jams it, and leaves the launcher suspended."""
    suspend_launcher()
    for fd in fds:
        os.write(fd, b"x")
        start_jammer(f"/dev/fd/{fd}")


def suspend_launcher():
    os.kill(os.getppid(), signal.SIGSTOP)
    wait_for(lambda: state_of(os.getppid()) == "T")


def start_jammer(pipe, sockets=None, sent=b"", is_reader=False):
    """Leaves a process splicing from a socket to `pipe`, a path or a descriptor, and returns its ID.

    It passes on `sent`, and then waits until it's killed. If it's given a pair of `sockets`, it also passes on what
    comes through the second, and ends when that's closed. A reader splices the other way, until the socket is full.
    """
    near, far = sockets or socket.socketpair()
    far.send(sent)
    if not (pid := os.fork()):
        signal.alarm(100)
        if sockets:
            far.close()
        fd = os.open(pipe, os.O_WRONLY) if isinstance(pipe, str) else pipe
        source, sink = (fd, near.fileno()) if is_reader else (near.fileno(), fd)
        near.send(b".")
        while os.splice(source, sink, 65536):
            pass
        os._exit(0)
    near.close()
    far.recv(1)
    wait_for(lambda: state_of(pid) == "S")
    return pid


def fill(fd):
    """Leaves no room in a pipe or a socket, and leaves it non-blocking."""
    os.set_blocking(fd, False)
    with contextlib.suppress(BlockingIOError):
        while True:
            os.write(fd, bytes(4096))
