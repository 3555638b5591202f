#!/usr/bin/env python3
"""Runs at a terminal, under a shell that has job control."""
import fcntl
import os
import pty
import select
import shlex
import signal
import subprocess
import termios
import unittest
from support import Case, command_line, read, wait_for


def take_terminal():
    fcntl.ioctl(0, termios.TIOCSCTTY, 0)
    for number in [signal.SIGINT, signal.SIGQUIT, signal.SIGTSTP, signal.SIGTTIN, signal.SIGTTOU]:
        signal.signal(number, signal.SIG_DFL)


def line(layout, command):
    return shlex.join(command_line(layout, command))


class Session:
    """bash at a new terminal. `wait` returns when a job is suspended too, with 128 plus the signal."""

    def __init__(self, case, script):
        os.mkdir(folder := f"session{len(os.listdir())}")
        self.folder, self.screen = folder, ""
        self.keyboard, self.terminal = pty.openpty()
        self.shell = subprocess.Popen(["bash", "-c", f"set -m; ulimit -c 0; {script}\nsleep 60"], cwd=folder,
                                      stdin=self.terminal, stdout=self.terminal, stderr=self.terminal,
                                      start_new_session=True, preexec_fn=take_terminal)
        case.addCleanup(self.close)

    def close(self):
        for pid in map(int, filter(str.isdigit, os.listdir("/proc"))):
            try:
                if os.getsid(pid) == self.shell.pid:
                    os.kill(pid, signal.SIGKILL)
            except ProcessLookupError:
                pass
        self.shell.wait()
        os.close(self.keyboard)
        os.close(self.terminal)

    def type(self, text):
        os.write(self.keyboard, text.encode())

    def file(self, name):
        """Waits for a file to have something in it."""
        path = f"{self.folder}/{name}"
        return wait_for(lambda: os.path.exists(path) and read(path)).strip()

    def shown(self):
        while select.select([self.keyboard], [], [], 0.1)[0]:
            self.screen += os.read(self.keyboard, 65536).decode()
        return self.screen


THEN_WAIT = "& wait $!; echo $? $(flock -n lock echo free) > result"


class Prompts(Case):
    def test_a_prompt_in_the_background_does_not_postpone_the_time_limit(self):
        session = Session(self, f"{line('9=lock:lock --time-limit 1s', 'read x </dev/tty')} {THEN_WAIT}")
        self.assertEqual(session.file("result"), "124 free")
        self.assertIn("the time limit ran out", session.shown())

    def test_nor_does_a_grandchilds_hold_up_the_report(self):
        session = Session(self, f"{line('3=capture:out', '(sleep 0.3; read x </dev/tty) &')} {THEN_WAIT}")
        self.assertEqual(session.file("result"), "0 free")
        self.assertIn("still held by bash", session.shown())


unittest.main(failfast=True)
