#!/usr/bin/env python3
"""Signals reach the command once, and the launcher lives to report."""
import itertools
import os
import random
import signal
import termios
import time
import unittest
from support import (PATIENCE, Case, command_line, is_running, python, read, run, state_of, wait_for, wait_for_sleep,
                     write)
from support.seccomp import refuse_signals
from support.terminal import Terminal

SLEEP = "ulimit -c 0; echo $$ > pid; exec sleep 60"
PASSED_ON = [signal.SIGTERM, signal.SIGINT, signal.SIGHUP, signal.SIGQUIT, signal.SIGUSR1, signal.SIGUSR2]


def ignore_some():
    for number in [signal.SIGHUP, signal.SIGCHLD]:
        signal.signal(number, signal.SIG_IGN)


def restore_all():
    for number in [signal.SIGHUP, signal.SIGINT, signal.SIGQUIT]:
        signal.signal(number, signal.SIG_DFL)


class Signals(Case):
    def test_a_signal_is_passed_on(self):
        for number in PASSED_ON:
            launcher = self.start("", SLEEP, preexec_fn=restore_all)
            pid = self.pid_in("pid")
            os.remove("pid")
            wait_for_sleep(pid)
            launcher.send_signal(number)
            self.assertEqual(launcher.wait(PATIENCE), 128 + number)
            self.assertIn(f"was killed by {number.name}\n", launcher.stderr.read())

    def test_a_signal_that_cannot_be_passed_on_is_told_at_once(self):
        launcher = self.start("", SLEEP, preexec_fn=lambda: refuse_signals(signal.SIGUSR1))
        self.pid_in("pid")
        launcher.send_signal(signal.SIGUSR1)
        self.assertEqual(launcher.stderr.readline(), "exactfd: can't pass on signal 10: operation not permitted\n")
        launcher.send_signal(signal.SIGTERM)
        self.assertEqual(launcher.wait(PATIENCE), 128 + signal.SIGTERM)

    def test_the_message_that_a_signal_was_not_passed_on_cannot_hold_up_the_report(self):
        terminal = Terminal(self).device
        termios.tcflow(terminal, termios.TCOOFF)
        for block, options in [("leave_descendant('fills')", {}), ("leave_descendant('unblocks')", {}),
                               ("leave_descendant('jams')", {}), ("", dict(stderr=terminal))]:
            write("stay", "")
            launcher = self.start("--grace 0s --report report 3=inherit:2",
                                  python(f"{block}\nwrite('pid', str(os.getpid())); time.sleep(60)"),
                                  preexec_fn=lambda: refuse_signals(signal.SIGUSR1), **options)
            self.pid_in("pid")
            os.remove("pid")
            try:
                for number in [signal.SIGUSR1, signal.SIGUSR1, signal.SIGTERM]:
                    launcher.send_signal(number)
                    time.sleep(0.2)
                self.assertEqual(launcher.wait(PATIENCE), 128 + signal.SIGTERM, block)
            finally:
                os.remove("stay")
            self.assertIn("was killed by SIGTERM\n", read("report"))
            self.assertNotIn(f"held by {os.path.basename(launcher.args[0])}", read("report"))

    def start_at_terminal(self, layout, command):
        terminal = Terminal(self)
        return terminal.start(command_line(layout, command)), terminal

    def test_ctrl_c_reaches_a_command_that_has_made_its_own_group(self):
        command = ["timeout", "8", "sh", "-c", "echo $$ > pid; exec sleep 6"]
        launcher, terminal = self.start_at_terminal("--stdio", command)
        pid = self.pid_in("pid")
        wait_for_sleep(pid)
        terminal.type("\x03")
        self.assertEqual(launcher.wait(PATIENCE), 128 + signal.SIGINT)

    def test_a_typed_signal_comes_once_whatever_group_the_command_is_in(self):
        # Each lists who sent it what, up to a SIGUSR1. The terminal counts as 0.
        script = """if True:
            wanted = {signal.SIGINT, signal.SIGQUIT, signal.SIGUSR1}
            signal.pthread_sigmask(signal.SIG_BLOCK, wanted)
            def join_another():
                if not (other := os.fork()): os._exit(0)  # A zombie keeps its group.
                os.setpgid(other, other)
                os.setpgid(0, other)
            def take_terminal():
                signal.signal(signal.SIGTTOU, signal.SIG_IGN)
                os.setpgid(0, 0)
                os.tcsetpgrp(0, os.getpid())
            %s
            name = "command" if os.fork() else "child"
            write(f"{name}.pid", str(os.getpid()))
            while (got := signal.sigwaitinfo(wanted)).si_signo != signal.SIGUSR1:
                with open(name, "a") as file: print(got.si_signo, got.si_pid, file=file)
            if name == "command": os.wait()"""
        moves = {"pass": "terminal", "take_terminal()": "terminal", "os.setpgid(0, 0)": "launcher",
                 "os.setsid()": "launcher", "join_another()": "launcher"}
        for (move, sender), (key, number) in itertools.product(moves.items(), [("\x03", 2), ("\x1c", 3)]):
            launcher, terminal = self.start_at_terminal("--stdio --grace 0s", python(script % move))
            pid, child = self.pid_in("command.pid"), self.pid_in("child.pid")
            terminal.type(key)
            wait_for(lambda: os.path.exists("command"))
            time.sleep(0.1)
            for each in [child, pid]:
                os.kill(each, signal.SIGUSR1)
            self.assertEqual(launcher.wait(PATIENCE), 0)
            wait_for(lambda: not is_running(child))

            # A group that the command has only joined may be anyone's.
            once = f"{number} {launcher.pid if sender == 'launcher' else 0}\n"
            self.assertEqual({name: read(name) for name in os.listdir() if "." not in name},
                             {"command": once} | ({} if "join" in move else {"child": once}), move)
            for name in os.listdir():
                os.remove(name)

    def test_ctrl_c_ends_a_command_that_is_suspended_for_prompting_from_its_own_group(self):
        script = ("signal.signal(2, signal.SIG_DFL); signal.signal(signal.SIGTTIN, signal.SIG_DFL); os.setpgid(0, 0); "
                  "write('pid', str(os.getpid())); input()")
        launcher, terminal = self.start_at_terminal("--stdio --time-limit 10s", python(script))
        pid = self.pid_in("pid")
        wait_for(lambda: state_of(pid) == "T")
        terminal.type("\x03")
        self.assertEqual(launcher.wait(PATIENCE), 128 + signal.SIGINT)

    def test_the_command_ignores_what_its_caller_did_and_blocks_nothing(self):
        result = run("--stdio", ["cat", "/proc/self/status"], preexec_fn=ignore_some)
        masks = dict(line.split(":\t") for line in result.stdout.splitlines() if line.startswith("Sig"))
        ignored = {number for number in range(1, 32) if int(masks["SigIgn"], 16) >> (number - 1) & 1}
        self.assertEqual((result.returncode, int(masks["SigBlk"], 16)), (0, 0))
        self.assertEqual(ignored & {signal.SIGHUP, signal.SIGPIPE, signal.SIGTERM}, {signal.SIGHUP})

    def test_the_report_comes_though_the_caller_blocked_sigchld(self):
        result = run("", ["sleep", "0.2"],
                     preexec_fn=lambda: signal.pthread_sigmask(signal.SIG_BLOCK, [signal.SIGCHLD]))
        self.assertEqual(result.returncode, 0)
        self.assertIn("exited with 0\n", result.stderr)

    def test_a_run_can_be_stopped_whatever_its_caller_blocked_or_ignored(self):
        catchable = sorted(signal.valid_signals() - {signal.SIGKILL, signal.SIGSTOP})
        for seed in range(60):
            rng = random.Random(seed)
            sent = rng.choice(PASSED_ON)

            def draw_inheritance():
                for number in catchable:
                    is_ignored = number != sent and rng.random() < 0.5
                    signal.signal(number, signal.SIG_IGN if is_ignored else signal.SIG_DFL)
                signal.pthread_sigmask(signal.SIG_SETMASK, rng.sample(catchable, len(catchable) // 2))

            launcher = self.start(rng.choice(["", "3=capture:out"]), SLEEP, preexec_fn=draw_inheritance)
            pid = self.pid_in("pid")
            os.remove("pid")
            wait_for_sleep(pid)
            launcher.send_signal(sent)
            self.assertEqual(launcher.wait(PATIENCE), 128 + sent, seed)
            self.assertIn(f"was killed by {sent.name}\n", launcher.stderr.read())


unittest.main(failfast=True)
