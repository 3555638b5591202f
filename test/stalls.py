#!/usr/bin/env python3
"""A report that a descendant may be blocking is given up after ten seconds, and no other is."""
import subprocess
import unittest
from support import Case


class Stalls(Case):
    def test_a_grandchild_that_fills_standard_error_cannot_hang_the_run(self):
        launcher = self.start("--stdio", ["sh", "-c", "yes >&2 &"])
        with self.assertRaises(subprocess.TimeoutExpired):
            launcher.wait(9)
        self.assertEqual(launcher.wait(16), 125)


unittest.main(failfast=True)
