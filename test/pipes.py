#!/usr/bin/env python3
"""Feeds and captures carry every byte, and say so when they can't."""
import os
import random
import re
import signal
import subprocess
import unittest
from pathlib import Path
from support import PATIENCE, Case, read, rows, run, wait_for, write


def has_stopped_its_pipes(launcher):
    """Once the command has started, that's when the launcher stops catching signals."""
    caught = re.search(r"SigCgt:\t(\w+)", read(f"/proc/{launcher.pid}/status"))[1]
    return not int(caught, 16) >> (signal.SIGUSR1 - 1) & 1


class Pipes(Case):
    def test_much_more_than_a_pipe_holds_goes_both_ways(self):
        data = random.Random(1).randbytes(20_000_000)
        Path("in").write_bytes(data)
        result = run("0=feed:in 1=capture:a 7=capture:b", "test -p /dev/fd/0 -a -p /dev/fd/7 && tee /dev/fd/7")
        self.assertEqual(rows(result.stderr), [
            "0=feed:in: read 20,000,000 bytes, which was all",
            "1=capture:a: wrote 20,000,000 bytes",
            "7=capture:b: wrote 20,000,000 bytes",
        ])
        self.assertTrue(Path("a").read_bytes() == Path("b").read_bytes() == data)

    def test_a_feed_counts_what_was_read_and_not_what_was_offered(self):
        write("in", "one\ntwo\n")
        result = run("3=feed:in 4=feed:in 5=feed:/dev/zero 6=feed:in", "read a <&3; read a <&6; read a <&6")
        self.assertEqual(rows(result.stderr), [
            "3=feed:in: read 4 bytes, and left the rest",
            "4=feed:in: read 0 bytes, and left the rest",
            "5=feed:/dev/zero: read 0 bytes, and left the rest",
            "6=feed:in: read 8 bytes, which was all",
        ])

    def test_no_grace_is_needed_for_the_commands_own_output(self):
        result = run("--grace 0s 1=capture:out", ["head", "-c", "300000", "/dev/zero"])
        self.assertEqual(rows(result.stderr), ["1=capture:out: wrote 300,000 bytes"])
        self.assertEqual(os.path.getsize("out"), 300000)

    def test_a_descendant_may_finish_within_the_grace(self):
        run("--grace 1h 3=capture:status", "(sleep 0.3; echo late >&3) & echo early >&3")
        self.assertEqual(read("status"), "early\nlate\n")

    def test_a_slow_reader_gets_everything_after_the_report(self):
        launcher = self.start("--grace 0s 1=capture:/dev/stdout", ["head", "-c", "100000", "/dev/zero"],
                              stdout=subprocess.PIPE)
        report = [launcher.stderr.readline() for _ in range(3)]
        self.assertRegex(report[2], r"wrote 100,000 bytes \([\d,]+ delivered so far\)")
        self.assertEqual((len(launcher.stdout.read()), launcher.wait(PATIENCE)), (100000, 0))

    def test_a_reader_that_leaves_after_the_report_is_a_failure(self):
        launcher = self.start("--grace 0s 1=capture:/dev/stdout", ["head", "-c", "100000", "/dev/zero"],
                              stdout=subprocess.PIPE)
        launcher.stderr.readline()
        launcher.stdout.close()
        self.assertEqual(launcher.wait(PATIENCE), 125)
        self.assertIn("1=capture:/dev/stdout: output was lost: broken pipe\n", launcher.stderr.read())

    def test_a_slow_reader_gets_everything_even_if_the_report_is_lost(self):
        launcher = self.start("--grace 0s --report /dev/full 1=capture:/dev/stdout",
                              "head -c 100000 /dev/zero; touch done", stdout=subprocess.PIPE)
        wait_for(lambda: os.path.exists("done") and has_stopped_its_pipes(launcher))
        self.assertEqual((len(launcher.stdout.read()), launcher.wait(PATIENCE), launcher.stderr.read()),
                         (100000, 125, "exactfd: the report was lost: --report /dev/full: no space left on device\n"))

    def test_every_loss_after_the_report_is_named(self):
        lost_report = "exactfd: the report was lost: --report /dev/full: no space left on device"
        for report, first_lines in [("/dev/null", []), ("/dev/full", [lost_report])]:
            readers, writers = zip(os.pipe(), os.pipe())
            layout = [f"{number}=capture:/dev/fd/{fd}" for number, fd in zip([3, 4], writers)]
            script = "for fd in 3 4; do head -c 100000 /dev/zero >&$fd; done; touch done"
            launcher = self.start(["--grace=0s", f"--report={report}", *layout], script, pass_fds=writers)
            wait_for(lambda: os.path.exists("done") and has_stopped_its_pipes(launcher))
            os.remove("done")
            for fd in readers + writers:
                os.close(fd)
            self.assertEqual((launcher.wait(PATIENCE), launcher.stderr.read().splitlines()),
                             (125, first_lines + [f"exactfd: {each}: output was lost: broken pipe" for each in layout]))

    def test_lost_bytes_are_a_failure(self):
        result = run("3=capture:/dev/full 4=feed:/proc/self/mem", "echo hi >&3; read a <&4; true")
        self.assertEqual((result.returncode, rows(result.stderr)), (125, [
            "3=capture:/dev/full: wrote at least 3 bytes, and only 0 were saved: no space left on device",
            "4=feed:/proc/self/mem: read at most 0 bytes, and the feed failed: input/output error",
        ]))

    def test_a_folder_cannot_be_fed(self):
        self.assertRefused(run("0=feed:.", "true"), "0=feed:.: is a directory")


unittest.main(failfast=True)
