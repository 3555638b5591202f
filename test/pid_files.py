#!/usr/bin/env python3
"""With --pid-file, a file holds the command's pid while it runs."""
import json
import os
import resource
import signal
import socket
import stat
import unittest
from support import IDLE, PATIENCE, Case, is_running, python, read, run, wait_for_sleep, write, write_program
from support.seccomp import refuse_calls, refuse_signals

MINE = "echo $$ | cmp - job.pid && echo mine"
OLD = "99999999\nleft by a crash\n"


def limit_size(size):
    return lambda: resource.setrlimit(resource.RLIMIT_FSIZE, (size, size))


class Writing(Case):
    def test_the_command_finds_its_own_pid_whatever_was_there(self):
        for old in [None, "", "1\n", "4194303\n", OLD, "x" * 1_000_000]:
            if old is not None:
                write("job.pid", old)
            result = run("--stdio --pid-file job.pid", ["sh", "-c", f"{MINE}; exit 3"])
            self.assertEqual((result.returncode, result.stdout), (3, "mine\n"))
            self.assertFalse(os.path.exists("job.pid"))

    def test_the_file_has_the_reports_pid_and_is_not_one_of_the_descriptors(self):
        result = run("1=inherit --json --pid-file job.pid", "cat job.pid; ls /proc/$$/fd; true")
        self.assertEqual(result.stdout, f"{json.loads(result.stderr)['pid']}\n1\n")

    def test_a_new_file_has_the_mode_of_a_write_and_an_old_one_keeps_its_own(self):
        modes = ["stat", "-c", "%a", "out", "job.pid"]
        self.assertEqual(run("1=inherit 3=write:out --pid-file job.pid", modes, umask=0o002).stdout, "664\n664\n")
        write("job.pid", OLD)
        os.chmod("job.pid", 0o600)
        self.assertEqual(run("1=inherit --pid-file job.pid", modes).stdout, "664\n600\n")

    def test_a_name_may_have_any_bytes_and_lead_through_a_linked_folder(self):
        os.mkdir("run")
        os.symlink("run", "link")
        result = run(["1=inherit", "--pid-file", b"link/\xff \n"], "echo $$ | cmp - run/* && echo mine")
        self.assertEqual(result.stdout, "mine\n")


class Refusals(Case):
    def assertNothingHappens(self, layout, message, **options):
        write("out", "old")
        self.assertRefused(run(f"8=write:out {layout}", "touch ran", **options), message)
        self.assertEqual((read("out"), os.path.exists("ran")), ("old", False))

    def test_only_a_regular_file_will_do(self):
        os.mkdir("run")
        write("run/other", "x\n")
        os.symlink("run/other", "link")
        os.symlink("missing", "dangling")
        os.mkfifo("pipe")
        self.enterContext(socket.socket(socket.AF_UNIX)).bind("socket")
        for name in ["run", "link", "dangling", "pipe", "socket", "/dev/null"]:
            self.assertNothingHappens(f"--pid-file {name}", f"--pid-file {name}: it isn't a regular file")
        self.assertEqual((read("link"), os.path.exists("missing")), ("x\n", False))
        self.assertTrue(stat.S_ISFIFO(os.stat("pipe").st_mode))

    def test_a_file_that_cannot_be_created_is_refused(self):
        self.assertNothingHappens("--pid-file no/job.pid", "--pid-file no/job.pid: no such file or directory")
        self.assertNothingHappens("--pid-file out/job.pid", "--pid-file out/job.pid: not a directory")

    def test_an_old_file_that_cannot_be_wholly_written_is_left_as_it_was(self):
        write("job.pid", OLD)
        for hinder, reason in [(limit_size(0), "file too large"), (limit_size(1), "file too large"),
                               (lambda: refuse_calls("pwrite"), "operation not permitted"),
                               (lambda: refuse_calls("ftruncate"), "operation not permitted")]:
            self.assertNothingHappens("--pid-file job.pid", f"--pid-file job.pid: {reason}", preexec_fn=hinder)
            self.assertEqual(read("job.pid"), OLD)

    def test_a_new_file_that_cannot_be_wholly_written_is_not_left_behind(self):
        self.assertNothingHappens("--pid-file job.pid", "--pid-file job.pid: file too large", preexec_fn=limit_size(1))
        self.assertFalse(os.path.exists("job.pid"))

    def test_the_pid_file_cannot_be_a_file_of_the_layout_or_the_report(self):
        write("data", "precious")
        os.link("data", "link")
        kinds = ["read", "update", "feed", "write", "append", "capture", "lock", "shared-lock"]
        for other in [*(f"3={kind}:data" for kind in kinds), "--report data"]:
            self.assertNothingHappens(f"--pid-file link {other}",
                                      f"--pid-file link would truncate the same file as {other}")
        for mode in "ra":
            self.assertNothingHappens("--pid-file link 3=inherit:0",
                                      "--pid-file link would truncate the same file as 3=inherit:0",
                                      stdin=self.enterContext(open("data", mode)))
        self.assertEqual(read("data"), "precious")

    def test_the_pid_file_cannot_be_another_file_that_the_run_creates(self):
        for name, other in [("a", "3=capture:a"), ("b", "3=lock:b"), ("c", "--report c")]:
            self.assertNothingHappens(f"--pid-file ./{name} {other}",
                                      f"--pid-file ./{name} would truncate the same file as {other}")

    def test_the_pid_file_cannot_be_the_command_its_interpreter_or_a_layout_file(self):
        texts = {"job": "#!./shell\n", "shell": "#!/bin/sh\n", "layout": "0=read:/dev/null\n"}
        for name, text in texts.items():
            write_program(name, text)
        for name, label in zip(texts, ["the command ./job", "the interpreter ./shell", "--layout layout"]):
            self.assertRefused(run(f"--pid-file {name} --layout layout", ["./job"]),
                               f"--pid-file {name} would truncate the same file as {label}")
        self.assertEqual({name: read(name) for name in texts}, texts)

    def test_the_pid_file_cannot_be_standard_error(self):
        for report in ["", "--report report"]:
            write("log", "earlier\n")
            result = run(f"--pid-file log {report}", "true", stderr=self.enterContext(open("log", "a")))
            self.assertEqual((result.returncode, read("log")), (
                125, "earlier\nexactfd: --pid-file log would truncate the same file as standard error\n"))

    def test_any_other_refusal_leaves_an_old_file_alone_and_makes_no_new_one(self):
        self.start("9=lock:lock", "echo $$ > job.pid; exec sleep 60")
        pid = self.pid_in("job.pid")
        write_program("broken", "#!/missing\n")
        for layout, command, code in [("9=lock:lock", "true", 125), ("0=read:new.pid", "true", 125),
                                      ("0=read:broken 1=write:broken", "true", 125),
                                      ("1=capture:out 2=append:out", "true", 125),
                                      ("", "./broken", 126), ("", "./missing", 127)]:
            for name in ["job.pid", "new.pid"]:
                self.assertEqual(run(f"--pid-file {name} {layout}", [command]).returncode, code)
            self.assertEqual((read("job.pid"), os.path.exists("new.pid")), (f"{pid}\n", False))


class Removal(Case):
    def test_the_pid_can_be_signalled_and_the_file_goes_however_the_command_ends(self):
        for number in [signal.SIGTERM, signal.SIGKILL, signal.SIGSEGV]:
            launcher = self.start("--pid-file job.pid", "ulimit -c 0; exec sleep 60")
            pid = self.pid_in("job.pid")
            wait_for_sleep(pid)
            os.kill(pid, number)
            self.assertEqual((launcher.wait(PATIENCE), os.listdir()), (128 + number, []))
            self.assertIn(f"(pid {pid}) was killed by {number.name}\n", launcher.stderr.read())

    def test_the_file_stays_while_orphans_end(self):
        result = run("1=inherit --pid-file job.pid", f"(sleep 0.05 &); (exit 4 &); sleep 0.3; {MINE}")
        self.assertEqual((result.returncode, result.stdout), (0, "mine\n"))

    def test_the_file_goes_before_the_pid_is_free(self):
        for _ in range(30):
            launcher = self.start("--pid-file job.pid", ["sleep", "60"])
            pid = self.pid_in("job.pid")
            os.kill(pid, signal.SIGKILL)
            while os.path.exists(f"/proc/{pid}"):
                pass
            self.assertFalse(os.path.exists("job.pid"))
            self.assertEqual(launcher.wait(PATIENCE), 137)

    def test_removal_waits_neither_for_the_grace_nor_for_stopping_the_others(self):
        job = "test -s job.pid || exit 9; trap '' TERM; (while test -e job.pid; do sleep 0.05; done; echo gone) &"
        for options, rest, code in [("--grace 1h --holders fail", "", 0),
                                    ("--grace 0s --holders stop --kill-after 1h", "", 0),
                                    ("--time-limit 1s --kill-after 1h", "trap - TERM; exec sleep 60", 124)]:
            result = run(f"--stdio --pid-file job.pid {options}", f"{job} {rest}")
            self.assertEqual((result.returncode, result.stdout), (code, "gone\n"))

    def test_the_file_stays_while_the_command_is_being_stopped(self):
        result = run("1=inherit --pid-file job.pid --time-limit 1s --kill-after 1h",
                     f"trap 'sleep 0.3; {MINE}; exit' TERM; {IDLE}")
        self.assertEqual((result.returncode, result.stdout, os.listdir()), (124, "mine\n", []))

    def test_the_file_stays_if_the_command_survives_or_the_launcher_is_killed(self):
        survived = self.start("--pid-file a --time-limit 1s --kill-after 0s", ["sleep", "60"],
                              preexec_fn=lambda: refuse_signals(signal.SIGTERM))
        killed = self.start("--pid-file b", "kill -KILL $PPID; exec sleep 60")
        pids = [self.pid_in(name) for name in "ab"]
        self.assertEqual((survived.wait(PATIENCE), killed.wait(PATIENCE)), (124, -signal.SIGKILL))
        self.assertEqual([read(name) for name in "ab"], [f"{pid}\n" for pid in pids if is_running(pid)])

    def test_the_file_goes_if_the_exec_or_the_truncating_fails(self):
        write_program("damaged", "\0")
        self.assertRefused(run("--pid-file job.pid", ["./damaged"]), "./damaged: exec format error", 126)
        self.assertEqual(os.listdir(), ["damaged"])
        result = run("--pid-file job.pid 1=write:damaged", "true", preexec_fn=lambda: refuse_calls("ftruncate"))
        self.assertRefused(result, "1=write:damaged: operation not permitted")
        self.assertEqual(os.listdir(), ["damaged"])

    def test_whatever_else_has_the_name_is_left_alone_and_is_no_error(self):
        for number, (change, stays) in enumerate([
                ("echo 99999999 > $f", True), ("echo 7 >> $f", True), (": > $f", True), ("printf $$ > $f", True),
                ("truncate -s 100G $f", True), ("mv $f other; ln -s other $f", True), ("rm $f; mkfifo $f", True),
                ("rm $f; mkdir $f", True), ("rm $f", False), ("echo $$ > new; mv new $f", False)]):
            name = f"{number}.pid"
            result = run(f"--json --pid-file {name}", f"set -e; f={name}; test -s $f; {change}")
            self.assertEqual((result.returncode, "pid_file_error" in json.loads(result.stderr), os.path.lexists(name)),
                             (0, False, stays), change)

    def test_it_is_no_error_if_the_files_folder_has_gone(self):
        for change in ["rm -r run", "rm -r run; touch run"]:
            os.mkdir("run")
            self.assertNotIn("pid_file_error", json.loads(run("--json --pid-file run/job.pid", change).stderr))

    def test_a_descendant_cannot_use_the_name_to_hold_up_the_report(self):
        result = run("--pid-file job.pid --grace 0s --report report", python(
            "os.remove('job.pid'); os.mkfifo('job.pid'); os.open('job.pid', os.O_RDWR)\n"
            "write('holder', str(start_jammer('job.pid')))"), stdout=None, stderr=None)
        self.pid_in("holder")
        self.assertEqual(result.returncode, 0)

    def test_if_the_file_cannot_be_removed_the_reason_is_given_and_the_exit_code_is_unchanged(self):
        line = "the --pid-file couldn't be removed: operation not permitted"
        cannot_remove = dict(preexec_fn=lambda: refuse_calls("unlink"))
        result = run("--pid-file job.pid --holders fail", "true", **cannot_remove)
        self.assertEqual((result.returncode, result.stderr.splitlines()[2:]), (0, [f"exactfd: {line}"]))
        result = run("--pid-file job.pid --json", "exit 3", **cannot_remove)
        self.assertEqual((result.returncode, json.loads(result.stderr)["pid_file_error"]),
                         (3, "operation not permitted"))
        write_program("damaged", "\0")
        self.assertRefused(run("--pid-file job.pid", ["./damaged"], **cannot_remove),
                           f"./damaged: exec format error\nexactfd: {line}", 126)

    def test_a_run_that_ends_leaves_the_pid_of_a_later_one(self):
        earlier = self.start("--pid-file job.pid", ["sleep", "60"])
        first = self.pid_in("job.pid")
        self.start("--pid-file job.pid", "echo $$ > second; exec sleep 60")
        second = self.pid_in("second")
        os.kill(first, signal.SIGKILL)
        self.assertEqual((earlier.wait(PATIENCE), read("job.pid")), (137, f"{second}\n"))

    def test_runs_that_share_a_lock_each_find_their_own_pid(self):
        launchers = [self.start("--stdio --pid-file job.pid 9=lock:lock --lock-wait 20s", f"sleep 0.02; {MINE}")
                     for _ in range(12)]
        self.assertEqual(([each.wait(PATIENCE) for each in launchers], os.listdir()), ([0] * 12, ["lock"]))


unittest.main(failfast=True)
