#!/usr/bin/env python3
"""The command gets exactly the declared descriptors, as seen from outside the launcher."""
import fcntl
import itertools
import os
import random
import resource
import signal
import subprocess
import unittest
from support import Case, command_line, read, run, share_a_position, state_of, wait_for, write

PAUSE = ["sh", "-c", "echo $$ > pid; kill -STOP $$"]


class Layouts(Case):
    def test_random_layouts(self):
        for seed in range(150):
            self.check_random_layout(random.Random(seed))

    def check_random_layout(self, rng):
        # The launcher inherits a file of its own at each of 0 to 9.
        declarations, expected = [], {}
        for number in rng.sample(range(14), rng.randrange(15)):
            source = rng.randrange(10)
            kind = rng.choice(["inherit", "inherit", "inherit", "append", "same"])
            if kind == "same" and expected:
                other = rng.choice(list(expected))
                declarations.append(f"{number}=same:{other}")
                expected[number] = expected[other]
            elif kind == "append":
                declarations.append(f"{number}=append:file{source}")
                expected[number] = (f"file{source}", f"opened for {number}")
            else:
                declarations.append(f"{number}=inherit:{source}")
                expected[number] = (f"file{source}", "inherited")
        rng.shuffle(declarations)

        redirections = " ".join(f"{fd}>>file{fd}" for fd in range(10))
        shell = ["sh", "-c", f'exec "$@" {redirections}', "sh"]
        launcher = subprocess.Popen(shell + command_line(declarations, PAUSE))
        pid = self.pid_in("pid")
        os.remove("pid")
        wait_for(lambda: state_of(pid) == "T")
        found = {int(fd): os.readlink(f"/proc/{pid}/fd/{fd}") for fd in os.listdir(f"/proc/{pid}/fd")}
        self.assertEqual(found, {fd: os.path.abspath(name) for fd, (name, _) in expected.items()}, declarations)
        for a in expected:
            for b in expected:
                self.assertEqual(share_a_position(pid, a, b), expected[a] == expected[b], declarations)
        os.kill(pid, signal.SIGCONT)
        self.assertEqual(launcher.wait(), 0)

    def test_each_kind_has_its_own_access_and_no_other_flag(self):
        kinds = {"read": os.O_RDONLY, "write": os.O_WRONLY, "append": os.O_WRONLY | os.O_APPEND, "update": os.O_RDWR,
                 "feed": os.O_RDONLY, "capture": os.O_WRONLY, "lock": os.O_RDONLY, "shared-lock": os.O_RDONLY}
        for kind in kinds:
            write(kind, "")
        self.start([f"{fd}={kind}:{kind}" for fd, kind in enumerate(kinds, 20)], PAUSE)
        pid = self.pid_in("pid")
        for fd, (kind, flags) in enumerate(kinds.items(), 20):
            found = int(read(f"/proc/{pid}/fdinfo/{fd}").split("flags:")[1].split()[0], 8)
            self.assertEqual(found & (os.O_ACCMODE | os.O_APPEND | os.O_NONBLOCK | os.O_PATH), flags, kind)
            self.assertEqual(os.readlink(f"/proc/{pid}/fd/{fd}").partition(":[")[0],
                             "pipe" if kind in ["feed", "capture"] else os.path.abspath(kind))

    def test_a_missing_input_is_not_created(self):
        for kind in ["read", "update", "feed"]:
            self.assertRefused(run(f"0={kind}:missing", "true"), f"0={kind}:missing: no such file or directory")
        self.assertEqual(os.listdir(), [])

    def test_a_number_has_to_be_below_the_limit(self):
        def lower_limit():
            resource.setrlimit(resource.RLIMIT_NOFILE, (200, 200))

        self.assertEqual(run("199=inherit:1", "echo hi >&199", preexec_fn=lower_limit).stdout, "hi\n")
        self.assertRefused(run("200=inherit:1", "true", preexec_fn=lower_limit),
                           "200=inherit:1: numbers have to be below 200, the limit on open files")

    def test_shared_and_separate_positions(self):
        write("in", "one\ntwo\n")
        script = "read a <&3; read b <&4; read c <&5; echo $a $b $c"
        self.assertEqual(run("1=inherit 3=read:in 4=same:3 5=read:in", script).stdout, "one two one\n")

    def test_ways_to_write(self):
        for name in "abc":
            write(name, "old text")
        run("3=write:a 4=append:b 5=update:c 6=write:d", "for n in 3 4 5 6; do printf new >&$n; done")
        self.assertEqual([read(name) for name in "abcd"], ["new", "old textnew", "new text", "new"])

    def test_the_report_says_how_each_was_used(self):
        write("in", "one\ntwo\n")
        write("out", "old text")
        write("log", "old\n")
        result = run("0=read:in 1=write:out 2=append:log 3=same:1 4=read:in 5=inherit:1",
                     "read a; echo $a; echo x >&3; echo y >&2")
        self.assertEqual(result.stderr.splitlines()[1:], [
            "exactfd: it started with 6 descriptors, verified as declared",
            "  0=read:in: position 0 -> 4, size stayed 8",
            "  1,3=write:out: position 0 -> 6, size 0 -> 6",
            "  2=append:log: size 4 -> 6",
            "  4=read:in: position stayed 0, size stayed 8",
            "  5=inherit:1: not measured, since it has no position",
        ])

    def test_names_and_arguments_are_bytes(self):
        run([b"1=write:\xff"], ["printf", "%s|", b"\xfe", "", "--stdio", "--", "-h"])
        with open(b"\xff", "rb") as out:
            self.assertEqual(out.read(), b"\xfe||--stdio|--|-h|")

    def test_exit_codes(self):
        self.assertEqual(run("", "exit 7").returncode, 7)
        self.assertEqual(run("", "kill -PIPE $$").returncode, 141)
        self.assertRefused(run("", ["no-such-command"]), "no-such-command: command not found", 127)
        write("text", "not a program")
        self.assertRefused(run("", ["./text"]), "./text: it isn't a program that you may run", 126)
        os.chmod("text", 0o755)
        self.assertRefused(run("", ["./text"]), "./text: it has no #! line", 126)
        write("text", "x" * 255 + "\0")
        self.assertRefused(run("", ["./text"]), "./text: exec format error", 126)

    def test_the_launchers_own_descriptors_cannot_be_inherited(self):
        for fd in range(3, 12):
            self.assertRefused(run(f"0=inherit:{fd}", "true"), f"0=inherit:{fd}: descriptor {fd} isn't open")


class Truncation(Case):
    def test_an_input_is_never_truncated(self):
        write("data", "precious")
        write("other", "precious too")
        os.link("data", "hard")
        os.symlink("data", "soft")
        os.symlink(".", "here")
        for name in ["data", "hard", "soft", "here/here/soft", "/dev/stdin"]:
            for source in ["0=read:data", "9=update:soft", "5=inherit:0"]:
                with open("data") as data:
                    result = run(f"1=write:other 3=write:{name} {source}", "touch ran", stdin=data)
                self.assertRefused(result, f"3=write:{name} would truncate the same file as {source}")
        self.assertEqual((read("data"), read("other")), ("precious", "precious too"))
        self.assertFalse(os.path.exists("ran"))

    def test_an_inherited_descriptor_is_an_input_if_it_can_be_read(self):
        for flags, is_input in [(os.O_RDONLY, True), (os.O_RDWR, True), (os.O_RDWR | os.O_APPEND, True),
                                (os.O_WRONLY, False), (os.O_WRONLY | os.O_APPEND, False), (os.O_PATH, False)]:
            write("data", "precious")
            fd = os.open("data", flags)
            self.addCleanup(os.close, fd)
            code = run("0=inherit 1=write:data", ["true"], stdin=fd).returncode
            self.assertEqual((code, read("data")), (125, "precious") if is_input else (0, ""), flags)

    def test_the_command_is_an_input(self):
        write("script", "#!/bin/sh\n")
        os.chmod("script", 0o755)
        result = run("1=write:script", ["./script"])
        self.assertRefused(result, "1=write:script would truncate the same file as the command ./script")

    def test_a_layout_file_is_an_input(self):
        write("layout", "# The job's output\n1=write:my output\n")
        run("--layout layout 2=same:1", "echo a; echo b >&2")
        self.assertEqual(read("my output"), "a\nb\n")
        result = run("--layout layout 2=write:./layout", "true")
        self.assertRefused(result, "2=write:./layout would truncate the same file as --layout layout")

    def test_each_layout_file_and_a_command_on_the_path_are_inputs(self):
        os.mkdir("jobs")
        texts = {"jobs/job": "#!/bin/sh\n", "first": "0=read:/dev/null\n", "second": "3=same:0\n"}
        for name, text in texts.items():
            write(name, text)
        os.chmod("jobs/job", 0o755)
        for name, label in zip(texts, ["the command job", "--layout first", "--layout second"]):
            for output in [f"1=write:{name}", f"1=capture:{name}"]:
                result = run(f"--layout first --layout second {output}", ["job"], env={"PATH": os.path.abspath("jobs")})
                self.assertRefused(result, f"{output} would truncate the same file as {label}")
        self.assertEqual({name: read(name) for name in texts}, texts)

    def test_no_refusal_truncates_an_output(self):
        write("out", "precious")
        for mistake in ["3=read:missing", "3=write:no/folder", "3=inherit:77", "2147483647=same:1", "x"]:
            self.assertEqual(run(f"1=write:out {mistake}", "true").returncode, 125)
        self.assertEqual(run("1=write:out", ["no-such-command"]).returncode, 127)
        self.assertEqual(read("out"), "precious")

    def sealed_file(self, contents=b"old", seals=fcntl.F_SEAL_SHRINK):
        sealed = os.memfd_create("sealed", os.MFD_ALLOW_SEALING)
        self.addCleanup(os.close, sealed)
        os.write(sealed, contents)
        fcntl.fcntl(sealed, fcntl.F_ADD_SEALS, seals)
        return sealed

    def test_an_output_that_cannot_be_truncated_stops_the_run(self):
        result = run("1=write:/dev/stdin", "touch ran", stdin=self.sealed_file())
        self.assertRefused(result, "1=write:/dev/stdin: operation not permitted")
        self.assertFalse(os.path.exists("ran"))

    def test_an_output_that_cannot_be_truncated_leaves_the_others_alone(self):
        write("out", "precious")
        result = run("1=write:out 3=write:/dev/stdin", "touch ran", stdin=self.sealed_file())
        self.assertRefused(result, "3=write:/dev/stdin: operation not permitted")
        self.assertEqual(read("out"), "precious")

    def test_outputs_are_all_truncated_or_none_is(self):
        seals = [0, fcntl.F_SEAL_SHRINK, fcntl.F_SEAL_SEAL, fcntl.F_SEAL_SHRINK | fcntl.F_SEAL_SEAL]
        for names, contents, seal in itertools.product(itertools.permutations(["a", "b", "/dev/stdin"]),
                                                       [b"", b"precious"], seals):
            write("a", "precious")
            write("b", "precious")
            result = run("1=inherit 3=write:{} 4=capture:{} --report {}".format(*names), ["echo", "ran"],
                         stdin=self.sealed_file(contents, seal))
            outcome = (result.returncode, result.stdout, [read("a"), read("b")].count("precious"))
            is_stuck = contents and seal & fcntl.F_SEAL_SHRINK
            self.assertEqual(outcome, (125, "", 2) if is_stuck else (0, "ran\n", 0), (names, contents, seal))


unittest.main(failfast=True)
