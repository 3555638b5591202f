#!/usr/bin/env python3
"""The report can go to a file, and be read by a program."""
import itertools
import json
import os
import subprocess
import sys
import unittest
from support import PATIENCE, Case, read, run, until_running, write


class Reports(Case):
    def test_json(self):
        write("in", "one\ntwo\n")
        write("report", "an old and much longer report" * 100)
        result = run("--json --report report --grace 0s 0=read:in 1=append:log 2=same:1 3=capture:status "
                     "4=feed:in 5=lock:lock 6=read:/dev/null",
                     "echo $$ > command; read a; echo $a; echo ok >&3; cat <&4; exec 0<&- 1>&- 2>&- 4<&- 5<&- 6<&-; "
                     f"sleep 100 & echo $! > pid; {until_running('sleep')}; exit 3")
        holder = {"pid": self.pid_in("pid"), "name": "sleep", "descriptors": [3]}
        self.assertEqual((result.returncode, result.stderr), (3, ""))
        report = json.loads(read("report"))
        self.assertEqual([(row["declaration"], row["numbers"], row["usage"], row["holders"])
                          for row in report.pop("openings")], [
            ("0=read:in", [0],
             {"type": "file", "position": {"before": 0, "after": 4}, "size": {"before": 8, "after": 8}}, []),
            ("1,2=append:log", [1, 2], {"type": "file", "size": {"before": 0, "after": 12}}, []),
            ("3=capture:status", [3],
             {"type": "capture", "bytes_written": 3, "bytes_saved": 3, "was_cut_off": True}, [holder]),
            ("4=feed:in", [4], {"type": "feed", "bytes_read": 8, "was_all_read": True}, []),
            ("5=lock:lock", [5], {"type": "lock", "was_held_to_end": True}, []),
            ("6=read:/dev/null", [6], {"type": "unmeasured"}, []),
        ])
        self.assertEqual(report, {"command": "bash", "pid": int(read("command")), "ending": {"exited": 3},
                                  "verified": "fully", "hidden": [], "was_search_complete": True})

    def test_the_report_cannot_overwrite_a_declared_file(self):
        write("data", "precious")
        os.link("data", "link")
        for declaration in ["0=read:data", "1=append:data", "1=write:data"]:
            result = run(f"--report link {declaration}", "true")
            self.assertRefused(result, f"--report link would truncate the same file as {declaration}")
        self.assertEqual(read("data"), "precious")

    def test_the_report_cannot_overwrite_the_command_or_any_layout_file(self):
        texts = {"script": "#!/bin/sh\n", "first": "0=read:/dev/null\n", "second": "1=same:0\n"}
        for name, text in texts.items():
            write(name, text)
            os.symlink(name, f"{name}-link")
        os.chmod("script", 0o755)
        for name, label in zip(texts, ["the command ./script", "--layout first", "--layout second"]):
            result = run(f"--report {name}-link --layout first --layout second", ["./script"])
            self.assertRefused(result, f"--report {name}-link would truncate the same file as {label}")
        self.assertEqual({name: read(name) for name in texts}, texts)

    def test_a_lost_report_is_a_failure(self):
        self.assertRefused(run("--report /dev/full", "true"),
                           "the report was lost: --report /dev/full: no space left on device")

    def test_the_report_waits_for_room_in_a_standard_error_that_was_left_non_blocking(self):
        launcher = self.start("1=inherit:2", "dd if=/dev/zero oflag=nonblock count=1000 2>/dev/null; true")
        with self.assertRaises(subprocess.TimeoutExpired):
            launcher.wait(0.5)
        self.assertIn("1=inherit:2: not measured", launcher.stderr.read())
        self.assertEqual(launcher.wait(PATIENCE), 0)


class SharedWithStandardError(Case):
    def run_with_log(self, layout, command, flags):
        """Runs with standard output and error as one opening of log."""
        write("log", "old\n")
        write("out", "old\n")
        log = os.open("log", flags)
        try:
            return run(layout, command, stdout=log, stderr=log).returncode
        finally:
            os.close(log)

    def test_a_report_that_would_overwrite_an_output_is_refused(self):
        for kind in ["write", "append", "update"]:
            code = self.run_with_log(f"7=append:./log 1={kind}:log 3=write:out", "touch ran; seq 100",
                                     os.O_WRONLY | os.O_TRUNC)
            self.assertEqual((code, read("log")),
                             (125, f"exactfd: 1={kind}:log would write the same file as standard error\n"))
            self.assertEqual((read("out"), os.path.exists("ran")), ("old\n", False))

    def test_other_refusals_come_first(self):
        for mistake, message in [
            ("3=read:log", "1=write:log would truncate the same file as 3=read:log"),
            ("3=capture:log", "3=capture:log would write the same file as 1=write:log"),
            ("3=feed:.", "3=feed:.: is a directory"),
        ]:
            code = self.run_with_log(f"1=write:log {mistake}", "true", os.O_WRONLY)
            self.assertEqual((code, read("log")), (125, f"exactfd: {message}\n"))

    def test_a_report_that_comes_after_the_output_is_allowed(self):
        for layout, flags, old in [("1=append:log", os.O_APPEND, "old\n"), ("--stdio", os.O_TRUNC, "")]:
            self.assertEqual(self.run_with_log(layout, ["seq", "2"], os.O_WRONLY | flags), 0)
            self.assertRegex(read("log"), rf"\A{old}1\n2\nexactfd: seq \(pid \d+\) exited with 0\n")

    def test_output_survives_or_the_run_is_refused_however_the_file_is_opened(self):
        write("log", "")
        os.link("log", "hard")
        os.symlink("log", "soft")
        overwriting = [os.O_WRONLY, os.O_RDWR]
        for kind, name, flags, options in itertools.product(
                ["write", "append", "update"], ["log", "hard", "soft", "/dev/stderr", "out"],
                overwriting + [flags | os.O_APPEND for flags in overwriting], ["", "--json", "--report report"]):
            code = self.run_with_log(f"{options} 4={kind}:{name} 1=same:4", ["echo", "result"], flags)
            if flags in overwriting and name != "out" and "report" not in options:
                expected = (125, f"exactfd: 1,4={kind}:{name} would write the same file as standard error")
            else:
                expected = (0, "result")
            written = read("out" if name == "out" else "log")
            if name == "/dev/stderr" and flags & os.O_APPEND and kind != "update":
                self.assertEqual(written[:4], "old\n", (kind, flags, options))
            written = written.removeprefix("old\n")
            self.assertEqual((code, written.splitlines()[0]), expected, (flags, options))

    def test_output_survives_if_the_command_stops_standard_error_from_appending(self):
        script = "import fcntl; fcntl.fcntl(2, fcntl.F_SETFL, 0); print('result')"
        code = self.run_with_log("1=write:log 2=inherit", [sys.executable, "-c", script], os.O_WRONLY | os.O_APPEND)
        self.assertEqual((code, read("log")[:15]), (0, "result\nexactfd:"))


unittest.main(failfast=True)
