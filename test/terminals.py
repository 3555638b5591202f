#!/usr/bin/env python3
"""Runs at a terminal, under a shell that has job control."""
import itertools
import os
import shlex
import signal
import unittest
from support import Case, command_line, python, state_of, until_written, wait_for, wait_for_text
from support.terminal import Terminal


def line(layout, command):
    return shlex.join(command_line(layout, command))


class Session(Terminal):
    """bash at a new terminal. `wait` returns when a job is suspended too, with 128 plus the signal."""

    def __init__(self, case, script):
        super().__init__(case)
        self.folder = f"session{len(os.listdir())}"
        os.mkdir(self.folder)
        self.start(["bash", "-c", f"set -m; ulimit -c 0; {script}\nsleep 60"], cwd=self.folder)

    def file(self, name):
        return wait_for_text(f"{self.folder}/{name}").strip()


THEN_WAIT = "& wait $!; echo $? $(flock -n lock echo free) > result"
ASK = "echo $$ > pid; read x </dev/tty; echo $x > answer"

# Each of these suspends a background job, if the terminal has tostop.
TOUCHES = {
    "reads": "read x </dev/tty",
    "writes": "echo hi >/dev/tty",
    "sets": "stty -echo </dev/tty",
    "takes": shlex.join(python("os.tcsetpgrp(os.open('/dev/tty', os.O_RDWR), os.getpgrp())")),
    "insists": "trap : TTIN; while :; do read x </dev/tty; done",
}


class Prompts(Case):
    def test_a_prompt_in_the_background_does_not_postpone_the_time_limit(self):
        session = Session(self, f"{line('9=lock:lock --time-limit 1s', 'read x </dev/tty')} {THEN_WAIT}")
        self.assertEqual(session.file("result"), "124 free")
        self.assertIn("the time limit ran out", session.shown())

    def test_a_grandchilds_prompt_does_not_hold_up_the_report(self):
        session = Session(self, f"{line('3=capture:out', '(sleep 0.3; read x </dev/tty) &')} {THEN_WAIT}")
        self.assertEqual(session.file("result"), "0 free")
        self.assertIn("still held by bash", session.shown())

    def test_no_use_of_the_terminal_by_anyone_postpones_the_time_limit(self):
        for name, touch in TOUCHES.items():
            commands = [f"{touch}; sleep 60", f"({touch}) & sleep 60", f"trap : TTIN TTOU; ({touch}) & sleep 60",
                        f"trap {shlex.quote(touch)} TERM; sleep 60 & wait"]
            layout = "9=lock:lock --time-limit 1s --kill-after 200ms"
            for session in [Session(self, f"stty tostop; {line(layout, each)} {THEN_WAIT}") for each in commands]:
                self.assertEqual(session.file("result"), "124 free", name)
                self.assertIn("the time limit ran out", session.shown())

    def test_no_use_of_the_terminal_postpones_the_report_once_the_command_has_ended(self):
        outcomes = {"name": ("0 free", "still held by"), "fail": ("123 free", "still held by"),
                    "stop": ("0 free", "which held 3")}
        for name, touch in TOUCHES.items():
            # The second command isn't suspended by the prompt, and ends after it. A child of it might be.
            commands = [f"(while kill -0 $$; do sleep 0.01; done; {touch}; sleep 60) &",
                        f"exec 8<> <(:); trap '' TTIN TTOU; (trap - TTIN TTOU; {touch}; sleep 60) & "
                        "read -t 0.5 -u 8; true"]
            sessions = [(policy, Session(self, "stty tostop; " + line(
                f"3=capture:out --holders {policy} --kill-after 200ms", command) + THEN_WAIT))
                for policy, command in itertools.product(outcomes, commands)]
            for policy, session in sessions:
                self.assertEqual(session.file("result"), outcomes[policy][0], (name, policy))
                self.assertIn(outcomes[policy][1], session.shown())

    def test_a_feed_from_the_terminal_or_a_capture_to_it_does_not_postpone_the_time_limit(self):
        layout = "0=feed:/dev/tty 1=capture:/dev/tty 9=lock:lock --time-limit 1s"
        fed, captured = [Session(self, f"stty tostop; {line(layout, command)} {THEN_WAIT}")
                         for command in ["cat", "echo hi; sleep 60"]]
        fed.type("for the shell\n")
        self.assertEqual([fed.file("result"), captured.file("result")], ["124 free"] * 2)

    def test_with_no_time_limit_a_prompt_suspends_the_job_until_fg(self):
        for layout, command, code in [("", ASK, "149"), ("", f"({ASK}); true", "149"),
                                      ("", f"stty echo </dev/tty; {ASK}", "150"),
                                      ("0=feed:/dev/tty", "read x; echo $x > answer", "149")]:
            session = Session(self, f"{line(layout, command)} & wait $!; echo $? > first; fg; echo $? > result")
            session.type("yes\n")
            self.assertEqual([session.file(name) for name in ["first", "answer", "result"]],
                             [code, "yes", "0"], command)

    def test_a_prompt_suspends_the_job_again_if_it_is_continued_in_the_background(self):
        # They're continued in turn, since the SIGCONT of `bg` can cancel the next prompt's signal.
        session = Session(self, f"{line('', ASK)} & echo $! > launcher")
        launcher, pid = int(session.file("launcher")), int(session.file("pid"))
        for _ in range(3):
            wait_for(lambda: state_of(launcher) == state_of(pid) == "T")
            os.kill(launcher, signal.SIGCONT)
            wait_for(lambda: state_of(launcher) == "S")
            os.kill(pid, signal.SIGCONT)

    def test_fg_lets_a_prompt_go_on_though_the_launcher_kept_running(self):
        for layout, command in [("--time-limit 1h", ASK), ("", f"trap : TTIN; ({ASK}); true"),
                                ("--grace 1h 3=capture:out", f"(while kill -0 $$; do sleep 0.01; done; {ASK}) &")]:
            session = Session(self, f"{line(layout, command)} & {until_written('pid')}; sleep 0.3; "
                                    "fg; echo $? > result")
            session.type("yes\n")
            self.assertEqual([session.file("answer"), session.file("result")], ["yes", "0"], command)

    def test_ctrl_z_suspends_the_whole_job(self):
        for layout in ["", "--time-limit 1h"]:
            session = Session(self, f"{line(layout, ASK)}; echo $? > first; read; fg; echo $? > result")
            pid = session.file("pid")
            session.type("\x1a")
            self.assertEqual(session.file("first"), "148")
            wait_for(lambda: state_of(pid) == "T")
            session.type("\nyes\n")
            self.assertEqual([session.file("answer"), session.file("result")], ["yes", "0"])

    def test_a_report_that_no_descendant_could_be_holding_up_still_obeys_tostop(self):
        session = Session(self, f"stty tostop; {line('', 'true')} {THEN_WAIT}")
        self.assertEqual(session.file("result"), "150 free")
        self.assertNotIn("exited with", session.shown())


unittest.main(failfast=True)
