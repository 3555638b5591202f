#!/usr/bin/env python3
"""A path may name one of the launcher's own descriptors, as /dev/stdout does."""
import os
import unittest
from support import Case, read, run, write


class DescriptorNames(Case):
    def give(self, name, flags):
        fd = os.open(name, flags)
        self.addCleanup(os.close, fd)
        return fd

    def test_a_log_that_is_given_to_append_to_keeps_what_it_had(self):
        write("log", "old\n")
        log = self.give("log", os.O_WRONLY | os.O_APPEND)
        run("1=capture:/dev/stdout", ["echo", "one"], stdout=log)
        run("--json --report /dev/stdout", ["true"], stdout=log)
        run("--report /dev/stderr", ["true"], stderr=log)
        self.assertEqual([line[:13] for line in read("log").splitlines()],
                         ["old", "one", '{"command":"t', "exactfd: true", "exactfd: it s"])

    def test_a_descriptor_that_the_launcher_opened_cannot_be_named(self):
        write("audit", "old\n")
        for fd in range(3, 9):
            result = run(f"3=append:audit 4=write:/dev/fd/{fd}", ["touch", "ran"])
            self.assertEqual((result.returncode, read("audit"), os.listdir()), (125, "old\n", ["audit"]), fd)


unittest.main(failfast=True)
