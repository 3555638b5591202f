#!/usr/bin/env python3
"""With --pid-file, a file holds the command's pid while it runs."""
import json
import os
import resource
import socket
import stat
import unittest
from support import Case, read, refuse_calls, run, write, write_program

MINE = "echo $$ | cmp - job.pid && echo mine"
OLD = "99999999\nleft by a crash\n"


def limit_size(size):
    return lambda: resource.setrlimit(resource.RLIMIT_FSIZE, (size, size))


class Writing(Case):
    def test_the_command_finds_its_own_pid_whatever_was_there(self):
        for old in [None, "", "1\n", "4194303\n", OLD, "x" * 1_000_000]:
            if old is not None:
                write("job.pid", old)
            result = run("--stdio --pid-file job.pid", ["sh", "-c", f"{MINE}; exit 3"])
            self.assertEqual((result.returncode, result.stdout), (3, "mine\n"))

    def test_it_is_the_pid_in_the_report_and_is_not_one_of_the_descriptors(self):
        result = run("1=inherit --json --pid-file job.pid", "cat job.pid; ls /proc/$$/fd; true")
        self.assertEqual(result.stdout, f"{json.loads(result.stderr)['pid']}\n1\n")

    def test_a_new_file_has_the_mode_of_a_write_and_an_old_one_keeps_its_own(self):
        modes = ["stat", "-c", "%a", "out", "job.pid"]
        self.assertEqual(run("1=inherit 3=write:out --pid-file job.pid", modes, umask=0o002).stdout, "664\n664\n")
        write("job.pid", OLD)
        os.chmod("job.pid", 0o600)
        self.assertEqual(run("1=inherit --pid-file job.pid", modes).stdout, "664\n600\n")

    def test_a_name_may_have_any_bytes_and_lead_through_a_linked_folder(self):
        os.mkdir("run")
        os.symlink("run", "link")
        result = run(["1=inherit", "--pid-file", b"link/\xff \n"], "echo $$ | cmp - run/* && echo mine")
        self.assertEqual(result.stdout, "mine\n")


class Refusals(Case):
    def assertNothingHappens(self, layout, message, **options):
        write("out", "old")
        self.assertRefused(run(f"8=write:out {layout}", "touch ran", **options), message)
        self.assertEqual((read("out"), os.path.exists("ran")), ("old", False))

    def test_only_a_regular_file_will_do(self):
        os.mkdir("run")
        write("run/other", "x\n")
        os.symlink("run/other", "link")
        os.symlink("missing", "dangling")
        os.mkfifo("pipe")
        self.enterContext(socket.socket(socket.AF_UNIX)).bind("socket")
        for name in ["run", "link", "dangling", "pipe", "socket", "/dev/null"]:
            self.assertNothingHappens(f"--pid-file {name}", f"--pid-file {name}: it isn't a regular file")
        self.assertEqual((read("link"), os.path.exists("missing")), ("x\n", False))
        self.assertTrue(stat.S_ISFIFO(os.stat("pipe").st_mode))

    def test_one_that_cannot_be_created(self):
        self.assertNothingHappens("--pid-file no/job.pid", "--pid-file no/job.pid: no such file or directory")
        self.assertNothingHappens("--pid-file out/job.pid", "--pid-file out/job.pid: not a directory")

    def test_one_that_cannot_be_wholly_written_is_left_as_it_was(self):
        write("job.pid", OLD)
        for hinder, reason in [(limit_size(0), "file too large"), (limit_size(1), "file too large"),
                               (lambda: refuse_calls("pwrite"), "operation not permitted"),
                               (lambda: refuse_calls("ftruncate"), "operation not permitted")]:
            self.assertNothingHappens("--pid-file job.pid", f"--pid-file job.pid: {reason}", preexec_fn=hinder)
            self.assertEqual(read("job.pid"), OLD)

    def test_it_cannot_be_a_file_of_the_layout_or_the_report(self):
        write("data", "precious")
        os.link("data", "link")
        kinds = ["read", "update", "feed", "write", "append", "capture", "lock", "shared-lock"]
        for other in [*(f"3={kind}:data" for kind in kinds), "--report data"]:
            self.assertNothingHappens(f"--pid-file link {other}",
                                      f"--pid-file link would truncate the same file as {other}")
        for mode in "ra":
            self.assertNothingHappens("--pid-file link 3=inherit:0",
                                      "--pid-file link would truncate the same file as 3=inherit:0",
                                      stdin=self.enterContext(open("data", mode)))
        self.assertEqual(read("data"), "precious")

    def test_even_one_that_the_run_creates(self):
        for name, other in [("a", "3=capture:a"), ("b", "3=lock:b"), ("c", "--report c")]:
            self.assertNothingHappens(f"--pid-file ./{name} {other}",
                                      f"--pid-file ./{name} would truncate the same file as {other}")

    def test_nor_the_command_its_interpreter_or_a_layout_file(self):
        texts = {"job": "#!./shell\n", "shell": "#!/bin/sh\n", "layout": "0=read:/dev/null\n"}
        for name, text in texts.items():
            write_program(name, text)
        for name, label in zip(texts, ["the command ./job", "the interpreter ./shell", "--layout layout"]):
            self.assertRefused(run(f"--pid-file {name} --layout layout", ["./job"]),
                               f"--pid-file {name} would truncate the same file as {label}")
        self.assertEqual({name: read(name) for name in texts}, texts)

    def test_nor_standard_error(self):
        for report in ["", "--report report"]:
            write("log", "earlier\n")
            result = run(f"--pid-file log {report}", "true", stderr=self.enterContext(open("log", "a")))
            self.assertEqual((result.returncode, read("log")), (
                125, "earlier\nexactfd: --pid-file log would truncate the same file as standard error\n"))

    def test_any_other_refusal_leaves_an_old_file_alone_and_makes_no_new_one(self):
        self.start("9=lock:lock", "echo $$ > job.pid; exec sleep 60")
        pid = self.pid_in("job.pid")
        write_program("broken", "#!/missing\n")
        for layout, command, code in [("9=lock:lock", "true", 125), ("0=read:new.pid", "true", 125),
                                      ("0=read:broken 1=write:broken", "true", 125),
                                      ("1=capture:out 2=append:out", "true", 125),
                                      ("", "./broken", 126), ("", "./missing", 127)]:
            for name in ["job.pid", "new.pid"]:
                self.assertEqual(run(f"--pid-file {name} {layout}", [command]).returncode, code)
            self.assertEqual((read("job.pid"), os.path.exists("new.pid")), (f"{pid}\n", False))


unittest.main(failfast=True)
