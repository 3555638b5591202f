#!/usr/bin/env python3
"""A report that a descendant may be blocking is given up after ten seconds, and no other is."""
import itertools
import os
import socket
import subprocess
import time
import unittest
from support import PATIENCE, Case, after_earlier_child, command_line, python, read, wait_for, write

HABITS = ["fills", "unblocks", "lets go", "ends its first thread", "keeps forking", "jams"]

# In each, the command's 3 is the report's pipe, by the launcher's own opening or by another.
TO_STANDARD_ERROR = ["3=inherit:2", "3=write:/dev/stderr", "3=write:/dev/stderr --report /dev/stderr"]
ELSEWHERE = ["3=inherit:1 --report /dev/stdout", "3=write:/dev/stdout --report /dev/stdout"]
LOST = "exactfd: the report was lost: --report /dev/stdout: it was unfinished after 10s, and a descendant is still alive\n"


class BlockedReport(Case):
    def setUp(self):
        super().setUp()
        write("stay", "")

    def start_blocked(self, layout, habit, script="", **options):
        command = python(f"{script}\nleave_descendant({habit!r}); print(file=open('ended', 'a'))")
        return self.start(f"--grace 0s {layout}", command, **dict(stdout=subprocess.PIPE) | options)

    def wait_for_commands(self, count):
        wait_for(lambda: os.path.exists("ended") and len(read("ended")) == count)

    def test_a_grandchild_that_fills_standard_error_cannot_hang_the_run(self):
        launcher = self.start("--stdio", ["sh", "-c", "yes >&2 &"])
        with self.assertRaises(subprocess.TimeoutExpired):
            launcher.wait(9)
        self.assertEqual(launcher.wait(16), 125)

    def test_no_descendant_can_hang_the_run_by_any_route_to_the_reports_pipe(self):
        runs = {case: self.start_blocked(*case) for case in itertools.product(TO_STANDARD_ERROR + ELSEWHERE, HABITS)}
        for habit in ["fills", "unblocks"]:
            _, far = map(self.enterContext, socket.socketpair())
            runs["a socket", habit] = self.start_blocked("3=inherit:2", habit, stderr=far)
        runs["two full pipes", "fills"] = self.start_blocked(f"2=inherit {ELSEWHERE[0]}", "fills",
                                                             "fill(2); os.set_blocking(2, True)")
        try:
            codes = {case: launcher.wait(PATIENCE) for case, launcher in runs.items()}
        finally:
            os.remove("stay")  # Until then, a jammed pipe can't even be closed.

        for (route, habit), launcher in runs.items():
            output, messages = launcher.communicate(timeout=PATIENCE)
            # A kernel whose splice doesn't keep the lock loses nothing.
            if habit == "jams" and codes[route, habit] == 0:
                self.assertIn("still held by", output + messages, route)
                continue
            self.assertEqual(codes[route, habit], 125, (route, habit))
            if route in ELSEWHERE:
                self.assertEqual(messages, LOST, (route, habit))

    def test_captures_are_still_delivered_and_only_a_living_descendant_costs_the_report(self):
        capture = ("3=inherit:2 4=capture:/dev/stdout", "os.write(4, bytes(100000))")
        delivered = [self.start_blocked(capture[0], habit, capture[1]) for habit in ["fills", "jams"]]
        undelivered = self.start_blocked(capture[0], "fills", capture[1])
        read_in_time = self.start_blocked("3=inherit:2", "fills")

        # These have no descendant, one that ends during the wait, a porter and an earlier child.
        with_child = after_earlier_child(command_line("3=inherit:2", python("fill(3)")))
        waiting = [self.start_blocked("3=inherit:2", "leaves"),
                   self.start_blocked("3=inherit:2", "leaves", "os.system('sleep 5 &')"),
                   self.start_blocked(capture[0], "leaves", f"os.system('sleep 5 &'); {capture[1]}"),
                   self.enterContext(subprocess.Popen(with_child, stderr=subprocess.PIPE, text=True))]
        self.pid_in("early")
        self.addCleanup(os.remove, "stay")
        self.wait_for_commands(7)

        time.sleep(1)
        self.assertIn("exited with 0", read_in_time.stderr.readline())
        self.assertEqual(read_in_time.wait(PATIENCE), 0)

        time.sleep(11)
        undelivered.stdout.close()
        self.assertEqual(undelivered.wait(PATIENCE), 125)
        self.assertEqual([len(launcher.stdout.read()) for launcher in delivered], [100000] * 2)
        self.assertEqual(delivered[0].wait(PATIENCE), 125)
        for launcher in waiting:
            self.assertIn("exited with 0", launcher.communicate(timeout=PATIENCE)[1])
            self.assertEqual(launcher.returncode, 0)

    def test_a_long_report_reaches_a_halting_reader_whole(self):
        numbers = range(4, 204)
        name = "/" * 2000 + "dev/null"
        launcher = self.start_blocked("3=inherit:2 " + " ".join(f"{fd}=read:{name}" for fd in numbers), "lets go",
                                      "os.closerange(4, 204)")
        report = ""
        while piece := launcher.stderr.read(60000):
            report += piece
            time.sleep(0.2)
        self.assertEqual(launcher.wait(PATIENCE), 0)
        self.assertTrue(report.splitlines()[3:] ==
                        [f"  {fd}=read:{name}: not measured, since it has no position" for fd in numbers])


unittest.main(failfast=True)
