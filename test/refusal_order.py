#!/usr/bin/env python3
"""Which refusal a run gets when it has earned several, and which of a file's uses the message names."""
import fcntl
import itertools
import os
import unittest
from support import Case, read, run, write, write_program


class RefusalOrder(Case):
    def test_of_any_two_mistakes_the_earlier_in_this_list_is_named(self):
        for name in ["in", "a", "b", "c", "errors"]:
            write(name, "old\n")
        write_program("broken", "#!gone\n")
        sealed = os.memfd_create("sealed", os.MFD_ALLOW_SEALING)
        self.addCleanup(os.close, sealed)
        os.write(sealed, b"old")
        fcntl.fcntl(sealed, fcntl.F_ADD_SEALS, fcntl.F_SEAL_SHRINK)
        fcntl.fcntl(sealed, fcntl.F_SETFL, os.O_APPEND)  # Appending lifts no refusal.

        mistakes = [
            ("30=lock:/dev/fd/77", "30=lock:/dev/fd/77: descriptor 77 isn't open"),
            ("29=read:missing", "29=read:missing: no such file or directory"),
            ("28=write:no/out", "28=write:no/out: no such file or directory"),
            ("--report no/report", "--report no/report: no such file or directory"),
            ("--pid-file .", "--pid-file .: it isn't a regular file"),
            ("26=read:in 27=write:in", "27=write:in would truncate the same file as 26=read:in"),
            ("25=append:a --report a", "--report a would truncate the same file as 25=append:a"),
            ("23=capture:b 24=append:b", "23=capture:b would write the same file as 24=append:b"),
            ("22=write:/dev/stdin", "22=write:/dev/stdin: operation not permitted"),
            ("21=append:c --pid-file c", "--pid-file c would truncate the same file as 21=append:c"),
            ("20=feed:.", "20=feed:.: is a directory"),
            ("", "./broken: interpreter gone: no such file or directory"),
            ("19=append:errors", "19=append:errors would write the same file as standard error"),
            ("--pid-file no/pid", "--pid-file no/pid: no such file or directory"),
        ]
        for (first, message), (second, _) in itertools.combinations(mistakes, 2):
            if any(option in first and option in second for option in ["--report", "--pid-file"]):
                continue
            with open("errors", "w") as errors:
                run(f"{second} {first}", ["true" if first and second else "./broken"], stdin=sealed, stderr=errors)
            self.assertEqual(read("errors"), f"exactfd: {message}\n", second)

    def test_of_a_files_uses_the_last_is_named_but_a_pid_file_prefers_an_input(self):
        write_program("f", "#!/bin/sh\n")
        for layout, command, for_report, for_pid_file in [
                ("1=append:f 4=append:f", "true", "4=append:f", "4=append:f"),
                ("0=read:f 4=read:f 9=lock:f", "true", "9=lock:f", "4=read:f"),
                ("0=read:f", "./f", "the command ./f", "the command ./f")]:
            for option, use in [("--report", for_report), ("--pid-file", for_pid_file)]:
                self.assertRefused(run(f"{option} f {layout}", [command]),
                                   f"{option} f would truncate the same file as {use}")


unittest.main(failfast=True)
