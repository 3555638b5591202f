#!/usr/bin/env python3
"""A descendant that's blocked on a regular file can't hold up the report."""
import json
import os
import sys
import unittest
from support import PATIENCE, Case, is_running, python, read, rows, wait_for_text, write
from support.faults import open_faults
from support.seccomp import hang_fstat

if open_faults() < 0:
    write(os.environ["SKIP_FILE"], "this user may not use userfaultfd")
    sys.exit()


class BlockedFiles(Case):
    def test_a_blocked_reader_is_named_and_the_file_is_measured(self):
        write("in", "one\ntwo\n")
        launcher = self.start("0=read:in", python("os.read(0, 4); write('pid', str(block_on(0, os.readv))); exit(3)"))
        pid = self.pid_in("pid")
        self.assertEqual(launcher.wait(PATIENCE), 3)
        usage, holder = rows(launcher.stderr.read())
        self.assertEqual(usage, "0=read:in: position 0 -> 4, size stayed 8")
        self.assertRegex(holder, rf"still held by .* \(pid {pid}\) as 0")

    def test_a_file_that_does_not_answer_gets_no_guess_and_the_others_are_measured(self):
        write("in", "text")
        hung = os.dup2(self.enterContext(open("in")).fileno(), 77)
        self.addCleanup(os.close, hung)
        reports = []
        for option in ["", "--json"]:
            launcher = self.start(f"--grace 0s --report report {option} 3=inherit:77 4=read:in",
                                  "read <&4; sleep 60 4<&- & echo $! > pid; exit 3",
                                  pass_fds=[hung], preexec_fn=lambda: hang_fstat(hung, "pid"))
            pid = self.pid_in("pid")
            self.assertEqual(launcher.wait(PATIENCE), 3)
            reports.append(read("report"))
            self.assertIn(str(pid), reports[-1])
            os.remove("pid")
        self.assertEqual(rows(reports[0])[::2], ["3=inherit:77: couldn't be measured in time",
                                                 "4=read:in: position 0 -> 4, size stayed 4"])
        self.assertEqual(json.loads(reports[1])["openings"][0]["usage"], {"type": "not_measured_in_time"})

    def start_in(self, folder, layout, script, log_flags=os.O_WRONLY):
        """Standard input reads the file data, and standard error is the file log."""
        os.mkdir(folder)
        write(f"{folder}/log", "")
        write(f"{folder}/data", "x" * 300000)
        with open(f"{folder}/data", "r+") as data, open(os.open(f"{folder}/log", log_flags), "w") as log:
            launcher = self.start(f"--grace 0s {layout}", python(script), cwd=folder, stdin=data, stderr=log)
        return launcher, self.pid_in(f"{folder}/pid")

    def test_no_call_on_any_kind_of_file_delays_the_report_or_stopping(self):
        opened = "os.open('data', os.O_RDWR)"
        cases = [*((kind, 3, "readv") for kind in ["read:data", "update:data", "inherit:0", "lock:data"]),
                 *((kind, 3, "writev") for kind in ["write:data", "append:data", "update:data", "inherit:0"]),
                 *((kind, opened, call) for kind in ["read:data", "feed:data"] for call in ["readv", "writev"])]
        ways = {"--holders name": 0, "--holders fail": 123, "--holders stop": 0, "--time-limit 2s": 124}
        for index, (kind, fd, call) in enumerate(cases):
            script = f"write('pid', str(block_on({fd}, os.{call})))"
            runs = {way: self.start_in(f"{index}{way}", f"--json {way} 3={kind}",
                                       script + ("; time.sleep(60)" if code == 124 else ""))
                    for way, code in ways.items() if code != 124 or call == "writev" and fd == 3}
            for way, (launcher, pid) in runs.items():
                self.assertEqual(launcher.wait(PATIENCE), ways[way], (kind, fd, call, way))
                report = json.loads(read(f"{index}{way}/log"))
                named = report.get("stopped") or report["openings"][0]["holders"]
                self.assertIn(pid, [each["pid"] for each in named])
                self.assertIn(report["openings"][0]["usage"]["type"], ["file", "lock", "feed"])

    def test_many_blocked_files_do_not_delay_the_report(self):
        script = "write('pid', ' '.join([str(block_on(fd, os.readv)) for fd in range(3, 63)]))"
        write("in", "text")
        launcher = self.start(["--grace=0s", "--report=report", *(f"{fd}=read:in" for fd in range(3, 63))],
                              python(script))
        for pid in wait_for_text("pid").split():
            write("one", pid)
            self.pid_in("one")
        self.assertEqual((launcher.wait(PATIENCE), read("report").count("position stayed 0, size stayed 4")), (0, 60))

    def test_a_capture_whose_file_is_blocked_is_delivered_after_the_report(self):
        script = "write('pid', str(block_on(os.open('data', os.O_WRONLY), os.writev))); os.write(3, b'late')"
        launcher, pid = self.start_in("run", "3=capture:data", script)
        self.assertIn(f"(pid {pid}) as 3", wait_for_text("run/log"))
        os.kill(pid, 9)
        self.assertEqual((launcher.wait(PATIENCE), read("run/data")), (0, "late"))

    def test_a_capture_whose_file_is_blocked_does_not_postpone_the_time_limit(self):
        script = ("write('pid', str(block_on(os.open('data', os.O_WRONLY), os.writev))); os.write(3, b'late'); "
                  "time.sleep(60)")
        launcher, pid = self.start_in("run", "--time-limit 2s 3=capture:data", script)
        self.assertEqual((launcher.wait(PATIENCE), read("run/data"), is_running(pid)), (124, "late", False))

    def test_a_pid_file_that_is_blocked_is_left_and_the_report_says_so(self):
        script = "write('pid', str(block_on(os.open('job.pid', os.O_WRONLY), os.writev))); exit(3)"
        launcher, _ = self.start_in("run", "--pid-file job.pid", script)
        self.assertEqual(launcher.wait(PATIENCE), 3)
        self.assertIn("the --pid-file couldn't be removed: device or resource busy\n", read("run/log"))

    def test_a_report_whose_own_file_is_blocked_is_given_up(self):
        runs = [self.start_in(str(index), layout, f"write('pid', str(block_on({fd}, os.writev)))", flags)
                for index, (layout, fd, flags) in enumerate([
                    ("2=inherit", 2, os.O_WRONLY),
                    ("3=append:log", 3, os.O_WRONLY | os.O_APPEND),
                    ("0=inherit --report report", "os.open('report', os.O_WRONLY)", os.O_WRONLY)])]
        self.assertEqual([launcher.wait(PATIENCE) for launcher, _ in runs], [125] * 3)
        self.assertIn("the report was lost: --report report: it was unfinished after 10s", read("2/log"))


unittest.main(failfast=True)
