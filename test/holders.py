#!/usr/bin/env python3
"""Lingering descendants are named, and can't hold up the report."""
import json
import os
import random
import shlex
import signal
import socket
import subprocess
import sys
import unittest
from support import (PATIENCE, Case, after_earlier_child, command_line, python, read, rows, run, state_of, stops,
                     until_running, until_written, wait_for, wait_for_text, write)


def leave_sleeping(redirections="", prefix=""):
    """A line for bash that leaves an orphan behind, whose ID is in the file pid."""
    return (f"({prefix} bash -c 'echo $$ > pid; exec sleep 100 {redirections}' &); "
            f"{until_written('pid')}; {until_running('sleep', '$(cat pid)')}")


class Holders(Case):
    def test_a_daemon_that_holds_a_pipe_is_named_and_left_running(self):
        result = run("--grace 100ms 3=capture:status", "echo hi >&3; " + leave_sleeping("8>&3 3>&-", "setsid"))
        pid = self.pid_in("pid")
        self.assertEqual((result.returncode, read("status"), rows(result.stderr)), (0, "hi\n", [
            "3=capture:status: wrote 3 bytes, and was cut off while still open",
            f"  still held by sleep (pid {pid}) as 8",
        ]))
        self.assertIn(state_of(pid), "RS")

    def test_fail_gives_123_for_a_holder_and_signals_nobody(self):
        for redirections, code in [("", 123), ("9<&-", 0)]:
            result = run(f"--grace 100ms --holders fail 9=lock:{code}", leave_sleeping(redirections))
            self.assertIn(state_of(self.pid_in("pid")), "RS")
            self.assertEqual((result.returncode, "still held by" in result.stderr), (code, code == 123))
            os.remove("pid")

    def test_an_unknown_policy_is_refused_before_any_file_is_opened(self):
        result = run("--holders kill --layout missing 1=write:out", "true")
        self.assertEqual((result.returncode, os.listdir()), (125, []))
        self.assertIn("--holders", result.stderr.splitlines()[0])

    def test_every_holder_is_named(self):
        result = run("--grace 0s 3=capture:status", f"{leave_sleeping()}; mv pid first; {leave_sleeping('4>&3')}")
        holders = sorted([(self.pid_in("first"), "3"), (self.pid_in("pid"), "3,4")])
        self.assertEqual(rows(result.stderr)[1:],
                         [f"  still held by sleep (pid {pid}) as {numbers}" for pid, numbers in holders])

    def test_only_the_opening_that_is_held_is_named(self):
        write("in", "text")
        result = run("--grace 0s 3=read:in 4=read:in 5=feed:in 6=capture:out",
                     leave_sleeping("3<in 7</dev/fd/5 5<&- 6>&-"))
        pid = self.pid_in("pid")
        self.assertEqual(rows(result.stderr), [
            "3=read:in: position stayed 0, size stayed 4",
            "4=read:in: position stayed 0, size stayed 4",
            f"  still held by sleep (pid {pid}) as 4",
            "5=feed:in: read 0 bytes, and left the rest",
            f"  still held by sleep (pid {pid}) as 7",
            "6=capture:out: wrote 0 bytes",
        ])

    def test_a_descendant_that_holds_nothing_is_not_waited_for(self):
        result = run("--grace 1h 3=capture:out", leave_sleeping("3>&-"))
        self.pid_in("pid")
        self.assertEqual(rows(result.stderr), ["3=capture:out: wrote 0 bytes"])

    def test_a_flood_cannot_delay_the_report(self):
        result = run("--grace 200ms 1=capture:/dev/null", f"yes & {until_running('yes')}")
        self.assertRegex(rows(result.stderr)[1], r"still held by yes \(pid \d+\) as 1")

    def test_a_holder_that_keeps_changing_its_id_cannot_delay_the_report(self):
        # It hops until its pipe is closed, which kills it.
        script = "import os\nwhile True:\n  if os.fork(): os._exit(0)\n  os.write(3, b'.')"
        result = run("--grace 200ms --stdio 2=write:errors 3=capture:/dev/null", [sys.executable, "-c", script])
        self.assertIn("was cut off while still open\n    still held by", result.stderr)

    def test_a_holder_that_jams_a_pipe_cannot_delay_the_report(self):
        script = ("write('pid', str(start_jammer(3, sent=%r, is_reader=%r))); time.sleep(0.5); "
                  "os.write(5, b'last words')")
        runs = []
        for kind, sent in [("capture", ""), ("capture", "hi"), ("feed", "")]:
            os.mkdir(folder := kind + sent)
            layout = f"--grace 100ms 3={kind}:/dev/zero 5=capture:status 9=lock:lock"
            runs.append((folder, self.start(layout, python(script % (sent.encode(), kind == "feed")), cwd=folder)))
        for folder, launcher in runs:
            pid = self.pid_in(f"{folder}/pid")
            report = launcher.communicate(timeout=PATIENCE)[1]
            self.assertRegex(rows(report)[1], rf"still held by .* \(pid {pid}\) as 3")
            self.assertEqual(launcher.returncode, 125 if "jammed" in report else 0)
            self.assertEqual(read(f"{folder}/status"), "last words")

    def test_a_holder_whose_first_thread_has_ended_is_found(self):
        script = """if True:
            import ctypes, os, threading, time
            if pid := os.fork():
                while ") Z" not in open(f"/proc/{pid}/stat").read(): time.sleep(0.01)
                print(pid, file=open("pid", "w"), flush=True)
                os._exit(0)
            threading.Thread(target=time.sleep, args=[100]).start()
            ctypes.CDLL(None).pthread_exit(0)"""
        result = run("--grace 0s 9=capture:out", [sys.executable, "-c", script])
        self.assertIn(f"(pid {self.pid_in('pid')}) as 9\n", result.stderr)

    def test_a_signal_ends_the_grace(self):
        launcher = self.start("--grace 1h 3=capture:out", leave_sleeping() + "; echo $$ > command")
        pid = self.pid_in("pid")
        command = int(wait_for_text("command"))
        wait_for(lambda: not os.path.exists(f"/proc/{command}"))
        launcher.send_signal(signal.SIGTERM)
        self.assertEqual(launcher.wait(PATIENCE), 0)
        self.assertIn(f"still held by sleep (pid {pid}) as 3\n", launcher.stderr.read())

    def test_an_inherited_pipes_holder_is_named_but_the_shells_child_is_not(self):
        line = after_earlier_child(command_line("--grace 0s 5=inherit:1", leave_sleeping()))
        result = subprocess.Popen(line, text=True, stdout=subprocess.PIPE, stderr=subprocess.PIPE)
        with result:
            self.pid_in("early")
            pid = self.pid_in("pid")
            self.assertEqual(rows(result.stderr.read())[1:], [f"  still held by sleep (pid {pid}) as 5"])

    def test_the_launcher_does_not_hold_an_inherited_pipe_itself(self):
        launcher = self.start("3=inherit:1", "echo ready >&3; echo $$ > pid; exec sleep 100 3>&-",
                              stdout=subprocess.PIPE)
        self.assertEqual(launcher.stdout.read(), "ready\n")
        self.pid_in("pid")
        self.assertIsNone(launcher.poll())

    def test_the_launcher_does_not_hold_an_inherited_socket_itself(self):
        near, far = socket.socketpair()
        with near, far:
            launcher = self.start("3=inherit:1", "echo $$ > pid; exec sleep 100 3>&-", stdout=far)
            far.close()
            self.pid_in("pid")
            near.settimeout(PATIENCE)
            self.assertEqual((near.recv(1), launcher.poll()), (b"", None))


def shell_loop(shell, body):
    return lambda name: [shell, "-c", f"echo $$ > {name}; while test -e {name}; do {body}; done"]


def python_loop(start):
    script = """if True:
        import os, sys, threading, time
        def move(pause=0):
            places = [fd for fd in range(3, 7) if os.path.exists(f"/dev/fd/{fd}")]
            with open(sys.argv[1], "w") as file: print(os.getpid(), file=file)
            while os.path.exists(sys.argv[1]):
                for _ in range(21):
                    for at, fd in enumerate(places):
                        places[at] = os.dup2(fd, (fd + 10) %% 30)
                        os.close(fd)
                if pause: time.sleep(pause)
        %s"""
    return lambda name: [sys.executable, "-c", script % start, name]


# Commands that write their ID in a file, and then keep moving 3 to 6 about for as long as it's there.
AWAY = "3>/dev/null 4>&3 5>&3 6>&3"
MOVERS = {
    "sh": shell_loop("sh", f"echo {AWAY}"),
    "bash": shell_loop("bash", f"true {AWAY}"),
    "sh, mostly away": shell_loop("sh", f"for n in 1 2 3 4 5; do :; done {AWAY}"),
    "by three numbers": python_loop("move()"),
    "between naps": python_loop("move(0.0001)"),
    "in a second thread": python_loop("threading.Thread(target=move).start()"),
}


class BusyHolders(Case):
    def test_a_shell_loop_that_redirects_a_builtin_is_named_or_stopped(self):
        loop = "i=0; while [ $i -lt 5000000 ]; do i=$((i+1)); echo $i >>/dev/null; done & echo $! > pid"
        for policy, code in [("name", 0), ("fail", 123)]:
            result = run(f"1=write:log --holders {policy}", ["sh", "-c", loop])
            self.assertEqual(result.returncode, code)
            pid = self.pid_in("pid")
            self.assertIn(f"still held by sh (pid {pid})", result.stderr)
            self.assertIn(state_of(pid), "RS")
            os.kill(pid, signal.SIGKILL)
        result = run("1=inherit --holders stop", ["sh", "-c", loop])  # This waits for the pipe to end.
        self.assertEqual((result.returncode, stops(result.stderr)), (0, ["SIGTERM to sh, which held 1"]))

    def test_drawn_busy_descendants_are_named_for_just_what_they_hold(self):
        for seed in range(40):
            rng = random.Random(seed)
            drawn = [(rng.choice(list(MOVERS)), sorted(rng.sample(range(3, 7), rng.randrange(4)))) for _ in range(2)]
            os.mkdir(folder := str(seed))
            lines = []
            for index, (mover, held) in enumerate(drawn):
                closes = " ".join(f"{fd}>&-" for fd in range(3, 7) if fd not in held)
                lines.append(f"{shlex.join(MOVERS[mover](f'pid{index}'))} {closes} &")
            lines += [until_written("pid0"), until_written("pid1")]
            result = run("--json --grace 0s --holders fail 3=write:log 4=feed:/dev/zero 5=capture:out 6=lock:lock",
                         "\n".join(lines), cwd=folder)
            pids = [self.pid_in(f"{folder}/pid{index}") for index in range(2)]
            for pid in pids:
                self.assertIn(state_of(pid), "RSD")
                os.kill(pid, signal.SIGKILL)
            found = {(holder["pid"], row["numbers"][0])
                     for row in json.loads(result.stderr)["openings"] for holder in row["holders"]}
            expected = {(pid, fd) for pid, (_, held) in zip(pids, drawn) for fd in held}
            self.assertEqual((found, result.returncode), (expected, 123 if expected else 0), (seed, drawn))


unittest.main(failfast=True)
