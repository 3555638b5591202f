#!/usr/bin/env python3
"""A capture has its file to itself, so nothing else in the run can overwrite what it saves."""
import os
import random
import subprocess
import unittest
from support import PROGRAM, Case, read, rows, run, write

BOTH = "touch ran; echo result one; echo warning >&2"


class Refused(Case):
    def setUp(self):
        super().setUp()
        write("log", "old\n")

    def assertNothingHappened(self, log="old\n"):
        self.assertEqual((read("log"), os.path.exists("ran")), (log, False))

    def test_another_capture_write_or_append(self):
        for other in ["2=capture:log", "2=write:log", "2=append:./log"]:
            result = run(f"1=capture:log {other}", BOTH)
            self.assertRefused(result, f"1=capture:log would write the same file as {other}")
            self.assertNothingHappened()

    def test_a_file_that_the_run_would_create(self):
        result = run("1=write:new 3=capture:new", BOTH)
        self.assertRefused(result, "3=capture:new would write the same file as 1=write:new")
        self.assertNothingHappened()

    def test_an_inherited_descriptor(self):
        with open("log", "a") as log:
            result = run("1=capture:log 2=inherit:1", BOTH, stdout=log)
        self.assertRefused(result, "1=capture:log would write the same file as 2=inherit:1")
        self.assertNothingHappened()

    def test_standard_error(self):
        write("report", "an old report")
        for options in ["", "--report report"]:
            write("log", "old\n")
            with open("log", "a") as log:
                self.assertEqual(run(f"{options} 1=capture:log", BOTH, stderr=log).returncode, 125)
            self.assertNothingHappened("old\nexactfd: 1=capture:log would write the same file as standard error\n")
        self.assertEqual(read("report"), "an old report")

    def test_truncating_an_input_is_reported_first(self):
        write("in", "precious")
        for mistake, message in [
            ("3=read:log", "1=capture:log would truncate the same file as 3=read:log"),
            ("3=read:in 4=write:in", "4=write:in would truncate the same file as 3=read:in"),
            ("3=read:in --report in", "--report in would truncate the same file as 3=read:in"),
        ]:
            self.assertRefused(run(f"1=capture:log 2=capture:log {mistake}", BOTH), message)
            self.assertNothingHappened()


class Allowed(Case):
    def test_several_numbers_on_one_capture_and_a_lock_on_its_file(self):
        write("log", "old\n")
        result = run("1=capture:log 2=same:1 9=lock:log", BOTH)
        self.assertEqual((result.returncode, rows(result.stderr)[0]), (0, "1,2=capture:log: wrote 19 bytes"))
        self.assertEqual(read("log"), "result one\nwarning\n")

    def test_captures_into_a_device(self):
        result = run("1=capture:/dev/null 2=capture:/dev/null 3=inherit:1", "echo a; echo b >&2; echo ran >&3")
        self.assertEqual((result.returncode, result.stdout), (0, "ran\n"))

    def test_captures_into_the_pipe_that_is_standard_error(self):
        result = run("--report report 1=capture:/dev/stderr 2=capture:/dev/stderr", BOTH)
        self.assertEqual((result.returncode, sorted(result.stderr.splitlines())), (0, ["result one", "warning"]))

    def test_several_writes_with_no_capture(self):
        result = run("1=inherit 3=write:out 4=write:out", "echo aaaa >&3; echo b >&4; cat out")
        self.assertEqual((result.returncode, result.stdout), (0, "b\naa\n"))

    def test_a_closed_standard_error(self):
        result = run("--report report 1=capture:log", ["echo", "saved"], preexec_fn=lambda: os.close(2))
        self.assertEqual((result.returncode, read("log")), (0, "saved\n"))

    def test_plan(self):
        result = subprocess.run([PROGRAM, "plan", "1=capture:log", "2=capture:log"], capture_output=True)
        self.assertEqual((result.returncode, result.stderr), (0, b""))


class Drawn(Case):
    def test_captured_output_is_saved_or_the_run_is_refused(self):
        for name in "abcd":
            write(name, "")
        os.link("a", "hard")
        os.symlink("a", "soft")
        codes = [self.check_random_run(random.Random(seed)) for seed in range(400)]
        self.assertGreater(min(codes.count(0), codes.count(125)), 50)

    def check_random_run(self, rng):
        for name in "abcd":
            write(name, "old\n")
        kinds = ["capture", "capture", "capture", "write", "append", "update", "read", "feed", "shared-lock"]
        names = ["a", "hard", "soft", "b", "./b", "c", "d"]
        uses = {fd: (rng.choice(kinds), rng.choice(names)) for fd in rng.sample(range(3, 9), 3)}
        declarations = [f"{fd}={kind}:{name}" for fd, (kind, name) in uses.items()]
        declarations += rng.choice([[], ["9=inherit:1"]]) + rng.choice([[], [f"--report={rng.choice('de')}"]])

        # The command writes a line to every descriptor that will take one.
        script = "touch ran; for fd in 3 4 5 6 7 8 9; do echo written to $fd >&$fd; done; true"
        out, error = rng.choice("abcd"), rng.choice("abcdeeee")
        with open(out, rng.choice(["r", "r+", "a"])) as stdout, open(error, "a") as stderr:
            case = (declarations, stdout, stderr)
            code = run(declarations, script, stdout=stdout, stderr=stderr).returncode

        if code == 125:
            self.assertFalse(os.path.exists("ran"), case)
            for name in "abcd":
                self.assertRegex(read(name), r"\Aold\nexactfd: .*\n\Z" if name == error else r"\Aold\n\Z", case)
        else:
            self.assertEqual(code, 0, case)
            os.remove("ran")
            for fd, (kind, name) in uses.items():
                if kind == "capture":
                    self.assertEqual(read(name), f"written to {fd}\n", case)
        return code


unittest.main(failfast=True)
