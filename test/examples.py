#!/usr/bin/env python3
"""Whole runs as an operator would type them, each with all that it prints."""
import os
import re
import subprocess
import unittest
from support import PATIENCE, PROGRAM, Case, read, rows, run, write


def shell(script):
    """Returns what sh prints, with N for each pid. The script can call exactfd."""
    result = subprocess.run(["sh", "-c", f'exactfd() {{ "$PROGRAM" "$@"; }}\n{script}'], text=True, timeout=PATIENCE,
                            stdin=subprocess.DEVNULL, stdout=subprocess.PIPE, stderr=subprocess.STDOUT)
    return re.sub(r'(pid |"pid":)\d+', r"\1N", result.stdout)


class Examples(Case):
    def test_a_plan_swaps_through_a_spare_number_and_opens_nothing(self):
        plan = subprocess.check_output([PROGRAM, "plan", "0=read:missing", "1=inherit:2", "2=inherit:1"], text=True)
        self.assertEqual(plan.splitlines(), [
            "open 3 for 0=read:missing", "copy 3 to 0", "copy 1 to 4", "copy 2 to 1", "copy 4 to 2", "close 3 and up"])

    def test_a_layout_file_gives_shared_and_separate_positions_and_nothing_else(self):
        write("in", "one\ntwo\n")
        write("layout", "# 3 and 4 share a position\n4=same:3\n  3=read:in\n\n7=read:in\n")
        result = run("--layout layout 1=inherit", ["sh", "-c", """
            read a <&3; read b <&4; read c <&7; echo $a $b $c
            for n in 0 1 2 3 4 5 6 7 8 9; do test -e /proc/$$/fd/$n && echo $n; done; true"""])
        self.assertEqual((result.returncode, result.stdout), (0, "one two one\n1\n3\n4\n7\n"))

    def test_the_report_on_a_feed_an_append_an_update_and_a_lock(self):
        for name, text in {"in": "one\ntwo\n", "log": "old\n", "data": "old\n"}.items():
            write(name, text)
        result = run("0=feed:in 1=append:log 3=update:data 9=lock:job.lock --report report",
                     ["sh", "-c", "read a; echo $a; printf NE >&3; flock -u 9"])
        self.assertEqual((result.returncode, read("log"), read("data")), (0, "old\none\n", "NEd\n"))
        self.assertEqual(read("report").splitlines()[1:], [
            "exactfd: it started with 4 descriptors, verified as declared",
            "  0=feed:in: read 4 bytes, and left the rest",
            "  1=append:log: size 4 -> 8",
            "  3=update:data: position 0 -> 2, size stayed 4",
            "  9=lock:job.lock: unlocked during the run"])

    def test_the_json_for_a_command_that_was_killed(self):
        printed = shell("exactfd run --json 3=capture:status -- sh -c 'echo ok >&3; kill -TERM $$'; echo $?")
        self.assertEqual((printed, read("status")), (
            '{"command":"sh","pid":N,"ending":{"killed":15},"verified":"fully","openings":[{'
            '"declaration":"3=capture:status","numbers":[3],'
            '"usage":{"type":"capture","bytes_written":3,"bytes_saved":3,"was_cut_off":false},"holders":[]}],'
            '"hidden":[],"was_search_complete":true}\n143\n', "ok\n"))

    def test_no_kind_of_output_truncates_an_input_through_a_link(self):
        write("in", "precious\n")
        write("out", "old\n")
        os.symlink("in", "soft")
        os.link("in", "hard")
        for other in ["3=write:soft", "3=capture:hard", "--report=soft", "--pid-file=hard"]:
            label = other.replace("=", " ") if other.startswith("--") else other
            self.assertRefused(run(f"0=read:in 1=write:out {other}", ["touch", "ran"]),
                               f"{label} would truncate the same file as 0=read:in")
        self.assertEqual((read("in"), read("out"), os.path.exists("ran")), ("precious\n", "old\n", False))

    def test_a_run_inside_a_shared_lock_may_share_it_but_not_have_it_alone(self):
        write("out", "old\n")
        result = run("1=inherit 9=shared-lock:job.lock", ["sh", "-c", """
            "$PROGRAM" run 1=inherit 9=shared-lock:job.lock -- echo shared 2>/dev/null
            "$PROGRAM" run 1=write:out 9=lock:job.lock --lock-wait 200ms -- echo new 2>&1; echo $?"""])
        self.assertEqual((result.returncode, result.stdout, read("out")),
                         (0, "shared\nexactfd: 9=lock:job.lock: someone else holds the lock\n125\n", "old\n"))

    def test_three_refusals_leave_a_log_as_it_was(self):
        write("log", "old\n")
        printed = shell("""exactfd run 1=inherit --report /dev/stdout -- echo ran >>log; echo $?
                           exactfd run 1=write:log 9=lock:/dev/fd/7 -- echo ran 7>&-; echo $?
                           exactfd run 1=write:log -- no-such-command; echo $?""")
        self.assertEqual((printed.splitlines(), read("log")), ([
            "exactfd: --report /dev/stdout would truncate the same file as 1=inherit:1", "125",
            "exactfd: 9=lock:/dev/fd/7: descriptor 7 isn't open", "125",
            "exactfd: no-such-command: command not found", "127"], "old\n"))

    def test_a_descriptor_that_appends_only_has_a_position_if_it_can_be_read(self):
        for flags, usage in [(os.O_WRONLY, "size 4 -> 8"), (os.O_RDWR, "position 0 -> 8, size 4 -> 8"),
                             (os.O_RDONLY, "position stayed 0, size stayed 4")]:
            write("log", "old\n")
            log = self.enterContext(open(os.open("log", flags | os.O_APPEND)))
            result = run("3=inherit:0", ["sh", "-c", "echo new >&3"], stdin=log)
            self.assertEqual(rows(result.stderr), [f"3=inherit:0: {usage}"])


unittest.main(failfast=True)
