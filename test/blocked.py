#!/usr/bin/env python3
"""A descendant that's blocked on a regular file can't hold up the report."""
import os
import sys
import unittest
from jamming import open_faults
from support import PATIENCE, Case, python, rows, write

if open_faults() < 0:
    write(os.environ["SKIP_FILE"], "this user may not use userfaultfd")
    sys.exit()


class Blocked(Case):
    def test_a_blocked_reader_is_named_and_the_file_is_measured(self):
        write("in", "one\ntwo\n")
        launcher = self.start("0=read:in", python("os.read(0, 4); write('pid', str(block_on(0, os.readv))); exit(3)"))
        pid = self.pid_in("pid")
        self.assertEqual(launcher.wait(PATIENCE), 3)
        usage, holder = rows(launcher.stderr.read())
        self.assertEqual(usage, "0=read:in: position 0 -> 4, size stayed 8")
        self.assertRegex(holder, rf"still held by .* \(pid {pid}\) as 0")


unittest.main(failfast=True)
