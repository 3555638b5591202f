#!/usr/bin/env python3
"""Locks keep runs apart, and are taken before anything is read or truncated."""
import fcntl
import itertools
import os
import unittest
from support import PATIENCE, Case, read, rows, run, wait_for, write, write_program


def has_open(pid, name):
    for fd in os.listdir(f"/proc/{pid}/fd"):
        try:
            if os.readlink(f"/proc/{pid}/fd/{fd}") == os.path.abspath(name):
                return True
        except FileNotFoundError:
            pass
    return False


class Locks(Case):
    def hold(self, name, kind=fcntl.LOCK_EX):
        file = self.enterContext(open(name, "a"))
        fcntl.flock(file, kind)
        return file

    def start_waiting(self, layout, command, lock):
        launcher = self.start(f"--lock-wait 1m {layout}", command)
        # Only root may look inside the launcher, to be sure that it has the lock's file open.
        wait_for(lambda: os.geteuid() != 0 or has_open(launcher.pid, lock))
        return launcher

    def test_a_busy_lock_truncates_nothing(self):
        self.hold("lock")
        write("out", "the other run's")
        for kind in ["lock", "shared-lock"]:
            result = run(f"--lock-wait 50ms 1=write:out 9={kind}:lock", "true")
            self.assertRefused(result, f"9={kind}:lock: someone else holds the lock")
        self.assertEqual(read("out"), "the other run's")

    def test_each_of_several_locks_is_held_as_declared(self):
        script = "for name in a b c; do flock -ns $name true; echo -n $?; flock -nx $name true; echo $?; done"
        for kinds in itertools.product(["lock", "shared-lock"], repeat=3):
            layout = [f"{fd}={kind}:{name}" for fd, kind, name in zip([9, 7, 8], kinds, "abc")]
            self.assertEqual(run(["1=inherit", *layout], script).stdout.split(),
                             ["11" if kind == "lock" else "01" for kind in kinds])

    def test_any_one_busy_lock_stops_the_run(self):
        for name in "abc":
            with self.hold(name):
                result = run("7=lock:a 8=shared-lock:b 9=lock:c 1=write:out", "touch ran")
            self.assertEqual(result.returncode, 125)
            self.assertIn(f"lock:{name}: someone else holds the lock", result.stderr)
            self.assertEqual(sorted(os.listdir()), ["a", "b", "c"])

    def test_shared_locks_only_keep_out_an_exclusive_one(self):
        self.hold("lock", fcntl.LOCK_SH)
        self.assertEqual(run("8=shared-lock:lock 9=shared-lock:lock", "true").returncode, 0)
        self.assertEqual(run("9=lock:lock", "true").returncode, 125)

    def test_a_layout_cannot_wait_for_itself(self):
        os.symlink("lock", "link")
        result = run("--lock-wait 1h 8=shared-lock:lock 9=lock:link", "true")
        self.assertRefused(result, "9=lock:link: it would wait forever for 8=shared-lock:lock")

    def test_runs_take_turns_whatever_order_they_declare(self):
        # Each replaces its input, and removes a lock's file, which must not let two in at once.
        write("count", "0")
        script = "read n; sleep 0.01; echo $((n + 1)) > next; mv next count; rm a"
        orders = ["8=lock:a 9=lock:b", "8=lock:b 9=lock:a", "8=lock:a"] * 5
        launchers = [self.start(f"--lock-wait 1m 0=read:count {order}", script) for order in orders]
        self.assertEqual([launcher.wait(PATIENCE) for launcher in launchers], [0] * 15)
        self.assertEqual(read("count"), "15\n")

    def test_a_lock_whose_file_was_replaced_is_taken_again(self):
        old = self.hold("lock")
        launcher = self.start_waiting("9=lock:lock", "test lock -ef /dev/fd/9 && ! flock -n lock true", "lock")
        os.remove("lock")
        old.close()
        self.assertEqual(launcher.wait(PATIENCE), 0)

    def test_the_report_says_what_became_of_each(self):
        result = run("--grace 0s 7=lock:. 8=lock:a 9=lock:b",
                     "flock -u 8; exec 7<&- 8<&-; sleep 100 & echo $! > pid")
        pid = self.pid_in("pid")
        self.assertEqual(rows(result.stderr)[:3], [
            "7=lock:.: locked to the end",
            "8=lock:a: unlocked during the run",
            "9=lock:b: locked to the end",
        ])
        self.assertIn(f"(pid {pid}) as 9", rows(result.stderr)[3])
        self.assertEqual([run(f"9=lock:{name}", "true").returncode for name in ".ab"], [0, 0, 125])

    def test_a_pipe_cannot_be_locked(self):
        self.assertRefused(run("9=lock:/dev/stdout", "true"), "9=lock:/dev/stdout: a pipe can't be locked")

    def test_a_lock_does_not_create_a_missing_input(self):
        self.assertRefused(run("0=read:data 9=lock:data", "true"), "0=read:data: no such file or directory")

    def test_a_lock_does_not_create_a_missing_input_by_another_name(self):
        write("out", "precious")
        result = run("0=read:./data 1=write:out 9=lock:data", ["cat"])
        self.assertRefused(result, "0=read:./data: no such file or directory")
        self.assertEqual((os.listdir(), read("out")), (["out"], "precious"))

    def test_a_lock_does_not_create_a_missing_input_through_a_link(self):
        os.symlink("data", "link")
        for kind, (name, other) in itertools.product(["read", "update", "feed"], [("data", "link"), ("link", "data")]):
            result = run(f"0={kind}:{name} 9=shared-lock:{other}", "true")
            self.assertRefused(result, f"0={kind}:{name}: no such file or directory")
            self.assertEqual(os.listdir(), ["link"])

    def test_a_lock_does_not_create_an_input_that_the_last_holder_removed(self):
        with self.hold("data"):
            launcher = self.start_waiting("0=read:./data 9=lock:data", "true", "data")
            os.remove("data")
        self.assertEqual((launcher.wait(PATIENCE), os.listdir()), (125, []))

    def test_the_last_holder_may_leave_an_input(self):
        with self.hold("busy"):
            launcher = self.start_waiting("0=read:data 1=write:out 8=lock:new 9=lock:busy", ["cat"], "busy")
            write("data", "just made")
        self.assertEqual((launcher.wait(PATIENCE), read("out")), (0, "just made"))

    def test_a_layout_file_that_was_saved_during_the_wait_is_still_an_input(self):
        write("layout", "9=lock:lock\n")
        with self.hold("lock"):
            launcher = self.start_waiting("--layout layout 1=write:layout", "true", "lock")
            write("edited", "9=lock:lock\n# precious\n")
            os.rename("edited", "layout")
        self.assertEqual((launcher.wait(PATIENCE), read("layout")), (125, "9=lock:lock\n# precious\n"))

    def test_a_new_output_is_not_taken_for_a_layout_file_that_was_replaced(self):
        # Most file systems would give the output the inode that was just freed.
        write("layout", "9=lock:lock\n")
        with self.hold("lock"):
            launcher = self.start_waiting("--layout layout 1=write:out", "true", "lock")
            write("edited", "9=lock:lock\n")
            os.rename("edited", "layout")
        self.assertEqual(launcher.wait(PATIENCE), 0)

    def test_a_layout_file_may_lose_its_name_and_is_still_an_input(self):
        for output, code in [("out", 0), ("renamed", 125)]:
            write("layout", "9=lock:lock\n")
            with self.hold("lock"):
                launcher = self.start_waiting(f"--layout layout 1=write:{output}", "true", "lock")
                os.rename("layout", "renamed")
            self.assertEqual((launcher.wait(PATIENCE), read("renamed")), (code, "9=lock:lock\n"))

    def test_a_script_is_judged_as_the_last_holder_left_it(self):
        sound, broken = "#!/bin/sh\necho new\n", "#!gone\n"
        for name, (before, after, expected) in itertools.product(
                ["job", "inner"], [(sound, broken, (126, "old\n")), (broken, sound, (0, "new\n"))]):
            write("out", "old\n")
            write_program("job", "#!inner\n")
            write_program(name, before)
            with self.hold("lock"):
                launcher = self.start_waiting("1=write:out 9=lock:lock", ["./job"], "lock")
                write(name, after)
            self.assertEqual((launcher.wait(PATIENCE), read("out")), expected)


unittest.main(failfast=True)
