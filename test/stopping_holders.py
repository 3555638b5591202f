#!/usr/bin/env python3
"""With --holders stop, the descendants that hold something are stopped, and nobody else."""
import json
import os
import random
import signal
import subprocess
import unittest
from support import (IDLE, PATIENCE, Case, after_earlier_child, command_line, is_running, python, read, rows, run,
                     stops, until_written, wait_for, wait_for_text, write)
from support.seccomp import refuse_signals

STOP = "--holders stop --grace 200ms"


def leave(script):
    """A line for bash that leaves a shell behind, which runs `script` and then idles."""
    return f"({script}; echo $BASHPID > pid; {IDLE}) & {until_written('pid')}"


class StoppingHolders(Case):
    def test_last_words_are_saved_and_the_next_run_gets_the_lock(self):
        result = run(f"{STOP} --kill-after 1h 1=capture:out 2=same:1 9=lock:lock",
                     leave("exec 7<&9 9<&-; trap 'sleep 0.2 && echo bye; exit' TERM") + "; echo hi")
        self.assertEqual((result.returncode, read("out"), result.stderr.splitlines()[2:]), (0, "hi\nbye\n", [
            "  1,2=capture:out: wrote 7 bytes",
            "  9=lock:lock: locked to the end",
            f"exactfd: sent SIGTERM to bash (pid {int(read('pid'))}), which held 1,2,9"]))
        self.assertEqual(run("9=lock:lock", "true").returncode, 0)

    def test_those_that_share_the_opening_are_left_alone_unless_they_are_descendants(self):
        log = self.enterContext(open("log", "w"))
        outsider = self.enterContext(subprocess.Popen(["sleep", "60"], stdout=log))
        self.addCleanup(outsider.kill)
        line = command_line(f"{STOP} --kill-after 200ms --report report 5=inherit:1",
                            "sleep 60 5>&- & echo $! > daemon; trap '' TERM; sleep 60 & exit 3")
        self.assertEqual(subprocess.run(after_earlier_child(line), stdout=log, timeout=PATIENCE).returncode, 3)
        self.assertTrue(all(map(is_running, [outsider.pid, self.pid_in("early"), self.pid_in("daemon")])))
        self.assertEqual(stops(read("report")), ["SIGKILL to sleep, which held 5"])

    def test_drawn_descendants_get_just_the_signals_that_they_should(self):
        script = """if True:
            def on_term(*_):
                print(index, file=open("terms", "a"), flush=True)
                if habit == "exits": os._exit(0)
                if habit == "lets go": os.closerange(3, 7)
            for index, (habit, held) in enumerate(%r):
                if not os.fork():
                    os.setsid()
                    signal.signal(signal.SIGTERM, on_term)
                    for fd in {3, 4, 5, 6} - set(held): os.close(fd)
                    write(f"pid{index}", str(os.getpid()))
                    for _ in range(600): time.sleep(0.1)
                    os._exit(0)
                wait_for_text(f"pid{index}")"""
        for seed in range(4):
            rng = random.Random(seed)
            drawn = [(rng.choice(["exits", "lets go", "stays"]), sorted(rng.sample(range(3, 7), rng.randrange(4))))
                     for _ in range(15)]
            os.mkdir(folder := str(seed))
            result = run(f"{STOP} --json 3=capture:out 4=feed:/dev/zero 5=write:log 6=lock:lock",
                         python(script % drawn), cwd=folder)
            expected = []
            for index, (habit, held) in enumerate(drawn):
                pid, is_spared = int(read(f"{folder}/pid{index}")), not held or habit == "lets go"
                self.assertEqual(is_running(pid), is_spared, (seed, index))
                if is_spared:
                    self.pid_in(f"{folder}/pid{index}")
                if held:
                    expected.append((pid, 9 if habit == "stays" else 15, held))
                self.assertEqual(read(f"{folder}/terms").split().count(str(index)), 1 if held else 0)
            report = json.loads(result.stderr)
            self.assertEqual((result.returncode, report["timed_out"]), (0, False))
            self.assertEqual([(each["pid"], each["signal"], each["held"]) for each in report["stopped"]],
                             sorted(expected))

    def test_a_holder_that_is_slow_to_exit_is_waited_for(self):
        # Its descriptors vanish at once, and are then closed in turn. A large file takes a while.
        script = """if True:
            if not os.fork():
                for fd in [3, 9]:
                    os.dup2(os.memfd_create("large"), fd)
                    os.posix_fallocate(fd, 0, 400 << 20)
                for _ in range(%d): threading.Thread(target=time.sleep, args=[60]).start()
                write("ready", "")
                time.sleep(60)
            wait_for(lambda: os.path.exists("ready"))
            os.remove("ready")"""
        for threads in [0, 3]:
            result = run(f"{STOP} 5=capture:out 6=lock:lock", python(script % threads))
            self.assertEqual((result.returncode, rows(result.stderr)[0]), (0, "5=capture:out: wrote 0 bytes"))

    def test_one_signal_ends_the_grace_and_another_the_wait(self):
        launcher = self.start("--holders stop --grace 1h --kill-after 1h 3=capture:out",
                              leave("trap 'echo term >&3' TERM") + "; echo $$ > command")
        command = int(wait_for_text("command"))
        wait_for(lambda: not os.path.exists(f"/proc/{command}"))
        launcher.send_signal(signal.SIGTERM)
        wait_for_text("out")
        with self.assertRaises(subprocess.TimeoutExpired):
            launcher.wait(0.5)
        launcher.send_signal(signal.SIGTERM)
        self.assertEqual((launcher.wait(PATIENCE), read("out")), (0, "term\n"))
        self.assertIn("SIGKILL to bash, which held 3", stops(launcher.stderr.read()))

    def test_a_survivor_is_reported_and_gives_123(self):
        result = run(f"{STOP} --kill-after 0s 9=lock:lock", leave("trap '' TERM"),
                     preexec_fn=lambda: refuse_signals(signal.SIGKILL))
        pid = self.pid_in("pid")
        self.assertEqual((result.returncode, result.stderr.splitlines()[3:]), (123, [
            f"    still held by bash (pid {pid}) as 9",
            f"exactfd: sent SIGTERM to bash (pid {pid}), which held 9",
            f"exactfd: bash (pid {pid}) survived, and a signal was refused: operation not permitted"]))

    def test_a_capture_that_an_outsider_holds_gives_123(self):
        launcher = self.start(f"{STOP} --kill-after 1h 3=capture:out",
                              "echo $$ > pid; until test -e go; do sleep 0.01; done")
        self.enterContext(open(f"/proc/{self.pid_in('pid')}/fd/3", "w"))
        write("go", "")
        self.assertEqual((launcher.wait(PATIENCE), stops(launcher.stderr.read())), (123, []))


unittest.main(failfast=True)
