#!/usr/bin/env python3
"""A jammed pipe holds up nothing but itself."""
import os
import signal
import subprocess
import sys
import unittest
from support import PATIENCE, Case, read, rows, wait_for

HERE = os.path.dirname(os.path.abspath(__file__))


def python(script):
    imports = f"import os, sys, time; sys.path.append({HERE!r}); from jamming import *; from support import write"
    return [sys.executable, "-B", "-c", f"{imports}\n{script}"]


JAM_3 = "write('pid', str(jam('/dev/fd/3', lambda: os.write(3, b'x'))))"


class Jams(Case):
    def test_a_signal_is_still_passed_on(self):
        launcher = self.start("--grace 0s 3=capture:a", python(f"{JAM_3}; time.sleep(60)"))
        self.pid_in("pid")
        with self.assertRaises(subprocess.TimeoutExpired):
            launcher.wait(0.3)
        launcher.send_signal(signal.SIGTERM)
        self.assertIn("was killed by SIGTERM\n", launcher.communicate(timeout=PATIENCE)[1])

    def test_another_capture_is_still_emptied(self):
        launcher = self.start("--grace 0s 3=capture:a 4=capture:b", python(f"{JAM_3}; os.write(4, bytes(300000))"))
        self.pid_in("pid")
        report = launcher.communicate(timeout=PATIENCE)[1]
        self.assertEqual(os.path.getsize("b"), 300000)
        # A kernel whose splice doesn't keep the lock loses nothing.
        self.assertEqual((launcher.returncode, read("a")), (125, "") if "jammed" in report else (0, "x"))

    def test_a_jam_of_a_captures_file_cannot_delay_the_report(self):
        script = "write('pid', str(jam('/dev/fd/1'))); os.write(3, b'late')"
        launcher = self.start("--grace 0s --report report 1=inherit 3=capture:/dev/stdout", python(script),
                              stdout=subprocess.PIPE)
        pid = self.pid_in("pid")
        self.assertRegex(rows(wait_for(lambda: read("report")))[1], rf"still held by .* \(pid {pid}\)")
        os.kill(pid, signal.SIGKILL)
        self.assertEqual((launcher.stdout.read(), launcher.wait(PATIENCE)), ("late", 0))


unittest.main(failfast=True)
