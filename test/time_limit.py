#!/usr/bin/env python3
"""A command that overruns its time limit is stopped, with every descendant and nobody else."""
import json
import os
import signal
import subprocess
import time
import unittest
from support import (IDLE, PATIENCE, Case, after_earlier_child, command_line, is_running, python, read, rows, run,
                     state_of, stops, until_running, wait_for, wait_for_text, write)
from support.seccomp import refuse_signals

TIMED_OUT = "exactfd: the time limit ran out"


class TimeLimit(Case):
    def test_every_descendant_is_stopped_with_no_grace(self):
        result = run("--time-limit 1s --grace 1h --kill-after 1h 9=lock:lock",
                     "(setsid sleep 60 9<&- & echo $! > pids); sleep 60 & echo $$ $! >> pids; "
                     f"{until_running('sleep')}; kill -STOP $!; exec sleep 60")
        pids = sorted(map(int, read("pids").split()))
        self.assertEqual((result.returncode, result.stderr.splitlines()[2:]), (124, [
            "  9=lock:lock: locked to the end", TIMED_OUT,
            *(f"exactfd: sent SIGTERM to sleep (pid {pid})" for pid in pids)]))
        self.assertFalse(any(map(is_running, pids)))

    def test_a_job_that_cleans_up_has_its_pipes_and_locks_and_still_gives_124(self):
        write("in", "x" * 300000)
        result = run("--time-limit 1s --kill-after 1h 0=feed:in 1=capture:out 9=lock:lock",
                     f"exec 9<&-; trap 'sleep 0.3 && cat && ! flock -n lock true && echo bye; exit 0' TERM; {IDLE}")
        self.assertEqual((result.returncode, read("out")[299999:]), (124, "xbye\n"))
        self.assertEqual(rows(result.stderr)[1], "1=capture:out: wrote 300,004 bytes")
        self.assertEqual(stops(result.stderr), ["SIGTERM to bash"])

    def test_sigterm_comes_once_and_then_sigkill_even_for_those_forked_meanwhile(self):
        start = time.monotonic()
        result = run("--time-limit 1s 1=capture:out", f"trap 'echo term; sleep 60 &' TERM; {IDLE}")
        self.assertGreater(time.monotonic() - start, 3)
        self.assertEqual((result.returncode, rows(result.stderr)), (124, ["1=capture:out: wrote 5 bytes"]))
        self.assertEqual(stops(result.stderr), ["SIGKILL to bash", "SIGKILL to sleep"])

    def test_a_process_that_a_trap_forks_and_leaves_behind_gets_sigterm(self):
        result = run("--time-limit 1s --kill-after 1h",
                     f"trap 'sleep 60 & {until_running('sleep')}; exit' TERM; {IDLE}")
        self.assertEqual(stops(result.stderr), ["SIGTERM to bash", "SIGTERM to sleep"])

    def test_descendants_that_keep_forking_are_stopped(self):
        for step in ["if os.fork(): os._exit(0)", "time.sleep(0.01 if os.fork() else 20)"]:
            script = (f"signal.signal(15, signal.SIG_IGN); end = time.time() + 20; os.fork() and time.sleep(20)\n"
                      f"while time.time() < end:\n  {step}")
            result = run("--time-limit 1s --kill-after 100ms 3=capture:out", python(script))
            self.assertEqual((result.returncode, rows(result.stderr)), (124, ["3=capture:out: wrote 0 bytes"]))

    def test_a_signal_cuts_the_wait_short(self):
        launcher = self.start("--time-limit 1s --kill-after 1h", f"trap 'echo term >> got' TERM; {IDLE}")
        wait_for_text("got")
        launcher.send_signal(signal.SIGTERM)
        self.assertEqual((launcher.wait(PATIENCE), read("got")), (124, "term\n"))
        self.assertEqual(stops(launcher.stderr.read()), ["SIGKILL to bash"])

    def test_survivors_are_reported_with_the_reason(self):
        start = time.monotonic()
        text, as_json = [self.start(f"--time-limit 1s --kill-after 0s 9=shared-lock:lock {option}",
                                    f"sleep 60 & echo $! > child{option}; echo $$ > pid{option}; exec sleep 60 9<&-",
                                    preexec_fn=lambda: refuse_signals(signal.SIGTERM)) for option in ["", "--json"]]
        pid, child, *others = map(self.pid_in, ["pid", "child", "pid--json", "child--json"])
        self.assertEqual((text.wait(PATIENCE), as_json.wait(PATIENCE)), (124, 124))
        self.assertGreater(time.monotonic() - start, 6)
        self.assertEqual(text.stderr.read().splitlines(), [
            f"exactfd: bash (pid {pid}) is still running",
            "exactfd: it started with 1 descriptor, verified as declared",
            "  9=shared-lock:lock: locked to the end",
            f"    still held by sleep (pid {child}) as 9",
            TIMED_OUT,
            *(f"exactfd: sleep (pid {each}) survived, and a signal was refused: operation not permitted"
              for each in [pid, child])])
        report = json.load(as_json.stderr)
        self.assertEqual(("ending" in report, report["stopped"], report["survivors"]), (False, [], [
            {"pid": each, "name": "sleep", "refusal": "operation not permitted"} for each in others]))

    def test_an_earlier_child_and_its_children_are_left_alone(self):
        line = after_earlier_child(command_line("--time-limit 1s --report report 1=inherit", ["sleep", "60"]),
                                   "(sleep 0.3; sleep 60 & echo $! > late; wait)")
        self.assertEqual(subprocess.run(line, stdout=subprocess.DEVNULL, timeout=PATIENCE).returncode, 124)
        self.assertTrue(is_running(self.pid_in("early")) and is_running(self.pid_in("late")))
        self.assertEqual(stops(read("report")), ["SIGTERM to sleep"])

    def test_json(self):
        report = json.loads(run("--json --time-limit 1s 9=lock:lock", ["sleep", "60"]).stderr)
        self.assertEqual((report["ending"], report["timed_out"], report["stopped"]),
                         ({"killed": 15}, True, [{"pid": report["pid"], "name": "sleep", "signal": 15, "held": []}]))
        report = json.loads(run("--json --time-limit 1h", "true").stderr)
        self.assertEqual((report["timed_out"], report["stopped"], "survivors" in report), (False, [], False))
        report = json.loads(run("--json --holders fail --kill-after 1s", "true").stderr)
        self.assertEqual(report.keys() & {"timed_out", "stopped", "survivors"}, set())

    def test_waiting_for_a_lock_does_not_count_toward_the_limit(self):
        self.start("9=lock:lock", "touch ready; sleep 2")
        wait_for(lambda: os.path.exists("ready"))
        result = run("1=inherit 9=lock:lock --lock-wait 20s --time-limit 1s", "sleep 0.2; echo ran")
        self.assertEqual((result.returncode, result.stdout), (0, "ran\n"))

    def test_the_grace_does_not_count_toward_the_limit(self):
        result = run("--time-limit 1s --grace 1h --holders fail 1=capture:out", "(sleep 1.5; echo late) &")
        self.assertEqual((result.returncode, read("out"), TIMED_OUT in result.stderr), (0, "late\n", False))

    def test_a_command_that_ended_while_the_launcher_was_suspended_has_not_timed_out(self):
        launcher = self.start("--time-limit 1s", "echo $$ > pid; sleep 0.1; kill -STOP $PPID; sleep 0.1")
        pid = self.pid_in("pid")
        wait_for(lambda: state_of(pid) == "Z")
        time.sleep(1)
        launcher.send_signal(signal.SIGCONT)
        self.assertEqual(launcher.wait(PATIENCE), 0)

    def test_a_lost_capture_or_report_still_gives_125(self):
        for layout in ["1=capture:/dev/full", "1=capture:out --report /dev/full"]:
            self.assertEqual(run(f"--time-limit 1s {layout}", "echo hi; exec sleep 60").returncode, 125)

    def test_zero_is_refused_before_any_file_is_opened(self):
        result = run("--time-limit 0s --layout missing 1=write:out", "touch ran")
        self.assertRefused(result, "--time-limit: has to be more than zero (see --help)")
        self.assertEqual(os.listdir(), [])


unittest.main(failfast=True)
