"""A command that copies two feeds to two captures, and jams each pipe in turn."""
import contextlib
import os
import random
import signal
from support import wait_for
from support.jamming import jam


class Lane:
    """Copies a feed to a capture, without blocking unless one of them is jammed."""

    def __init__(self, feed, capture):
        self.feed, self.capture, self.held, self.copied, self.has_ended = feed, capture, b"", 0, False
        os.set_blocking(feed, False)
        os.set_blocking(capture, False)

    def step(self, size=65536):
        with contextlib.suppress(BlockingIOError):
            if not self.held:
                self.held = os.read(self.feed, size)
                self.has_ended = not self.held
            written = os.write(self.capture, self.held)
            self.held, self.copied = self.held[written:], self.copied + written
        return self.copied


def copy_through_jams(seed):
    """Copies 3 to 4 and 5 to 6. During each jam, the other lane and a signal have to get through."""
    rng, files, pipes, signals = random.Random(seed), Lane(3, 4), Lane(5, 6), []
    signal.signal(signal.SIGUSR1, lambda *_: signals.append(True))
    jams = [(files, "/dev/fd/3"), (files, "/dev/fd/4"), (pipes, "/dev/fd/5"), (pipes, "/dev/fd/6"),
            (pipes, "source"), (pipes, "sink")] * 2
    for lane, path in rng.sample(jams, len(jams)):
        jammer = jam(path, lambda: lane.step(rng.randrange(4096, 60000)))
        other = pipes if lane is files else files
        moving = [other] if path.startswith("/dev") else [other, lane]
        goal = other.copied + rng.randrange(150_000, 300_000)
        wait_for(lambda: [each.step() for each in moving][0] >= goal)
        os.kill(os.getppid(), signal.SIGUSR1)
        wait_for(lambda: signals and signals.pop())
        os.kill(jammer, signal.SIGKILL)
        os.waitpid(jammer, 0)
    for lane in [files, pipes]:
        while not lane.has_ended:
            lane.step()
