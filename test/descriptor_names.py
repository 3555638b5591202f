#!/usr/bin/env python3
"""A path may name one of the launcher's own descriptors, as /dev/stdout does."""
import itertools
import os
import random
import unittest
from support import Case, read, run, write

OUTPUTS = ["1=write:{}", "1=capture:{}", "--report {}"]


def draw_name(rng, fd):
    """One of the many paths that lead the launcher to its descriptor."""
    table = rng.choice(["/dev/fd", "/proc/self/fd", "/proc/thread-self/fd", "//dev/./fd/", "/proc/self/fdinfo/../fd",
                        "/proc/self/root/dev/fd"])
    standard = [f"/dev/std{stream}" for stream in ["in", "out", "err"][fd:fd + 1]]
    name = rng.choice([f"{table}/{fd}", *standard])
    for _ in range(rng.randrange(4)):
        os.mkdir(folder := f"links{rng.getrandbits(60)}")
        link = f"{folder}/{rng.choice(['link', '1', '77'])}"
        head, tail = os.path.split(name)
        target, name = rng.choice([(name, link), (head, f"{link}/{tail}")])
        os.symlink(os.path.join("..", target), link)
    return name


class DescriptorNames(Case):
    def give(self, name, flags):
        fd = os.open(name, flags)
        self.addCleanup(os.close, fd)
        return fd

    def test_a_log_that_is_given_to_append_to_keeps_what_it_had(self):
        write("log", "old\n")
        log = self.give("log", os.O_WRONLY | os.O_APPEND)
        run("1=capture:/dev/stdout", ["echo", "one"], stdout=log)
        run("--json --report /dev/stdout", ["true"], stdout=log)
        run("--report /dev/stderr", ["true"], stderr=log)
        self.assertEqual([line[:13] for line in read("log").splitlines()],
                         ["old", "one", '{"command":"t', "exactfd: true", "exactfd: it s"])

    def test_a_descriptor_that_the_launcher_opened_cannot_be_named(self):
        write("audit", "old\n")
        for fd in range(3, 9):
            result = run(f"3=append:audit 4=write:/dev/fd/{fd}", ["touch", "ran"])
            self.assertEqual((result.returncode, read("audit"), os.listdir()), (125, "old\n", ["audit"]), fd)

    def test_a_file_is_emptied_unless_it_is_named_by_a_descriptor_that_appends(self):
        ways = [os.O_WRONLY, os.O_RDWR, os.O_WRONLY | os.O_APPEND, os.O_RDWR | os.O_APPEND]
        os.mkdir("fd")
        for seed, (output, flags, _) in enumerate(itertools.product(OUTPUTS, ways, range(20))):
            rng = random.Random(seed)
            write("log", "old\n")
            log = self.give("log", flags)
            fd, given = rng.choice([(0, dict(stdin=log)), (1, dict(stdout=log)), (log, dict(pass_fds=[log]))])
            if not os.path.exists(lookalike := f"fd/{fd}"):
                os.symlink("../log", lookalike)
            is_own_name = rng.random() < 0.25
            own_names = ["log", lookalike, f"/proc/{os.getpid()}/fd/{log}"]
            name = rng.choice(own_names) if is_own_name else draw_name(rng, fd)
            self.assertEqual(run(output.format(name), ["sh", "-c", "echo new; true"], **given).returncode, 0, seed)
            kept = "old\n" if flags & os.O_APPEND and not is_own_name else ""
            self.assertRegex(read("log"), rf"\A{kept}{'exactfd: sh' if 'report' in output else 'new'}", (seed, name))

    def test_no_path_leads_through_a_descriptor_that_was_not_given(self):
        kinds = ["read", "write", "append", "update", "feed", "capture", "lock", "shared-lock"]
        uses = [f"9={kind}:{{}}" for kind in kinds] + ["--report {}"]
        texts = {"layout": "", "in": "old", "audit": "old", "out": "old"}
        for name, text in texts.items():
            write(name, text)
        for seed, (use, fd, tail) in enumerate(itertools.product(uses, range(3, 14), ["", "/out"])):
            name = draw_name(random.Random(seed), fd) + tail
            result = run(f"--layout layout 3=shared-lock:. 4=read:in 5=append:audit {use.format(name)}", "touch ran")
            self.assertEqual((result.returncode, {name: read(name) for name in texts}, os.path.exists("ran")),
                             (125, texts, False), (use, fd, name))

    def test_appending_lifts_no_refusal(self):
        write("log", "old\n")
        log = self.give("log", os.O_WRONLY | os.O_APPEND)
        for layout, message in [
            ("0=read:log 1=write:/dev/stdout", "1=write:/dev/stdout would truncate the same file as 0=read:log"),
            ("1=inherit --report /dev/stdout", "--report /dev/stdout would truncate the same file as 1=inherit:1"),
            ("1=inherit 3=capture:/dev/stdout", "3=capture:/dev/stdout would write the same file as 1=inherit:1"),
        ]:
            self.assertRefused(run(layout, "true", stdout=log), message)
        self.assertEqual(read("log"), "old\n")


unittest.main(failfast=True)
