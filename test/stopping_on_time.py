#!/usr/bin/env python3
"""No pipe, reader or message postpones stopping by more than a second."""
import os
import signal
import subprocess
import time
import unittest
from support import PATIENCE, Case, is_running, python, read, rows, wait_for, wait_for_text
from support.seccomp import refuse_signals

# Each way of stopping, and how the command goes on when SIGTERM is a quarter of a second away.
WAYS = {"--time-limit 3s": "time.sleep(60)", "--holders stop --grace 250ms": ""}
SCRIPT = """if True:
    start = time.monotonic()
    signal.signal(signal.SIGTERM, signal.SIG_IGN)
    if not (witness := os.fork()):
        signal.signal(signal.SIGTERM, lambda *_: write("term", str(time.monotonic())))
        time.sleep(60)
        os._exit(0)
    write("witness", str(witness))
    {block}
    time.sleep(max(start + 2.75 - time.monotonic(), 0))
    os.kill(os.getppid(), signal.SIGCONT)
    write("due", str(time.monotonic() + 0.25))
    {then}"""


class StoppingOnTime(Case):
    def runs_stopped_on_time(self, layout, block, **options):
        """Yields a run for each way of stopping. If `block` suspends the launcher, it resumes just in time."""
        for index, (way, then) in enumerate(WAYS.items()):
            os.mkdir(folder := str(index))
            launcher = self.start(f"{way} --kill-after 500ms --report report 99=lock:lock {layout}",
                                  python(SCRIPT.format(block=block, then=then)), cwd=folder, **options)
            witness = self.pid_in(f"{folder}/witness")
            wait_for(lambda: not is_running(witness))
            killed, terminated, due = time.monotonic(), float(read(f"{folder}/term")), float(read(f"{folder}/due"))
            self.assertLess(terminated - due, 1, way)
            self.assertLess(killed - (terminated + 0.5), 1, way)
            yield launcher, wait_for_text(f"{folder}/report")

    def test_many_jammed_captures_are_saved_once_their_jammers_are_killed(self):
        fds = range(3, 33)
        for launcher, report in self.runs_stopped_on_time(" ".join(f"{fd}=capture:out{fd}" for fd in fds),
                                                          f"jam_all({fds})"):
            self.assertEqual(rows(report)[:-1], [f"{fd}=capture:out{fd}: wrote 1 byte" for fd in fds])
            self.assertEqual(launcher.wait(PATIENCE), 124 if "--time-limit" in launcher.args else 0)

    def test_a_reader_that_has_stopped_still_gets_everything_later(self):
        for launcher, report in self.runs_stopped_on_time("0=feed:/dev/zero 1=capture:/dev/stdout",
                                                          "os.write(1, bytes(100000))", stdout=subprocess.PIPE):
            self.assertNotIn("cut off", report)
            self.assertEqual(len(launcher.stdout.read()), 100000)
            self.assertEqual(launcher.wait(PATIENCE), 124 if "--time-limit" in launcher.args else 0)

    def test_a_message_that_cannot_be_written_does_not_postpone_stopping(self):
        block = "fill(3); os.set_blocking(3, True); ctypes.CDLL(None).sigqueue(os.getppid(), signal.SIGUSR1, 0)"
        for launcher, report in self.runs_stopped_on_time("3=inherit:2", block,
                                                          preexec_fn=lambda: refuse_signals(signal.SIGUSR1)):
            self.assertNotIn(f" {os.path.basename(launcher.args[0])} (pid", report)
            self.assertEqual(launcher.wait(PATIENCE), 124 if "--time-limit" in launcher.args else 0)


unittest.main(failfast=True)
