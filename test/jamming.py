"""What the commands in jams.py use to jam a pipe. A splice that waits on a socket keeps its lock."""
import contextlib
import os
import random
import signal
import socket
from support import state_of, wait_for


def jam(path, make_work=lambda: None):
    """Jams a pipe from a new process, until that's killed, and returns its ID.

    The launcher is stopped meanwhile, so that it comes to `make_work`'s bytes with the jam in place.
    """
    launcher = os.getppid()
    os.kill(launcher, signal.SIGSTOP)
    wait_for(lambda: state_of(launcher) == "T")
    make_work()
    near, far = socket.socketpair()
    if not (pid := os.fork()):
        signal.alarm(100)
        pipe = os.open(path, os.O_WRONLY)
        near.send(b".")
        os.splice(near.fileno(), pipe, 1)
    far.recv(1)
    wait_for(lambda: state_of(pid) == "S")
    os.kill(launcher, signal.SIGCONT)
    return pid


class Lane:
    """Copies a feed to a capture, without blocking unless one of them is jammed."""

    def __init__(self, feed, capture):
        self.feed, self.capture, self.held, self.copied, self.has_ended = feed, capture, b"", 0, False
        os.set_blocking(feed, False)
        os.set_blocking(capture, False)

    def step(self, size=65536):
        with contextlib.suppress(BlockingIOError):
            if not self.held:
                self.held = os.read(self.feed, size)
                self.has_ended = not self.held
            written = os.write(self.capture, self.held)
            self.held, self.copied = self.held[written:], self.copied + written
        return self.copied


def copy_through_jams(seed):
    """Copies 3 to 4 and 5 to 6. During each jam, the other lane and a signal have to get through."""
    rng, files, pipes, signals = random.Random(seed), Lane(3, 4), Lane(5, 6), []
    signal.signal(signal.SIGUSR1, lambda *_: signals.append(True))
    jams = [(files, "/dev/fd/3"), (files, "/dev/fd/4"), (pipes, "/dev/fd/5"), (pipes, "/dev/fd/6"),
            (pipes, "source"), (pipes, "sink")] * 2
    for lane, path in rng.sample(jams, len(jams)):
        jammer = jam(path, lambda: lane.step(rng.randrange(4096, 60000)))
        other = pipes if lane is files else files
        moving = [other] if path.startswith("/dev") else [other, lane]
        goal = other.copied + rng.randrange(150_000, 300_000)
        wait_for(lambda: [each.step() for each in moving][0] >= goal)
        os.kill(os.getppid(), signal.SIGUSR1)
        wait_for(lambda: signals and signals.pop())
        os.kill(jammer, signal.SIGKILL)
        os.waitpid(jammer, 0)
    for lane in [files, pipes]:
        while not lane.has_ended:
            lane.step()
