#!/usr/bin/env python3
"""A script that can't start costs no output, and no layout empties a script's interpreter."""
import ctypes
import itertools
import os
import random
import shutil
import subprocess
import unittest
from support import Case, read, run, write, write_program


class ScriptCase(Case):
    def setUp(self):
        super().setUp()
        shutil.copy(shutil.which("sh"), "mysh")
        write("out", "old\n")


class Broken(ScriptCase):
    def assertCannotStart(self, text, reason):
        write_program("job", text)
        for output in ["1=write:out", "1=capture:out", "--report out"]:
            result = run(output, ["./job"])
            self.assertEqual(read("out"), "old\n")
            self.assertRefused(result, f"./job: {reason}", 126)

    def test_a_missing_interpreter(self):
        self.assertCannotStart("#!./venv/python\nprint(1)\n", "interpreter ./venv/python: no such file or directory")

    def test_dos_line_ends(self):
        self.assertCannotStart("#!./mysh\r\necho hi\r\n", r"interpreter ./mysh\r: no such file or directory")

    def test_no_first_line(self):
        for text in ["echo hi\n", "", "#", " #!./mysh\n", "x" * 256 + "\0"]:
            self.assertCannotStart(text, "it has no #! line")

    def test_no_name(self):
        for text in ["#!", "#!\n./mysh\n", "#! \t\n", "#!\0./mysh\n", "#!" + " " * 254 + "./mysh\n"]:
            self.assertCannotStart(text, "its #! line names no interpreter")

    def test_a_name_that_linux_would_cut_short(self):
        name = "." + "/" * 249 + "mysh"
        self.assertCannotStart(f"#!{name}\n", f"its #! line is too long for Linux, which only reads {name}")

    def test_an_interpreter_that_may_not_be_run(self):
        write("plain", "#!./mysh\n")
        os.mkfifo("pipe", 0o755)
        for name in ["plain", "pipe", "."]:
            self.assertCannotStart(f"#!{name}\n", f"interpreter {name}: it isn't a program that you may run")

    def test_an_interpreter_that_is_a_broken_script(self):
        write_program("inner", "#!gone\n")
        self.assertCannotStart("#!inner\n", "interpreter inner: interpreter gone: no such file or directory")
        write_program("inner", "")
        self.assertCannotStart("#!inner\n", "interpreter inner: it has no #! line")

    def test_interpreters_in_a_circle(self):
        self.assertCannotStart("#!job\n", "interpreter job: " * 6 + "the chain is circular, or too long for Linux")


class Sound(ScriptCase):
    def test_a_chain_with_blanks_and_an_argument(self):
        write_program("inner", "#! \t./mysh -e\ncat\n")
        write_program("job", "#!./inner\n")
        result = run("0=read:out 1=inherit", ["./job"])
        self.assertEqual((result.returncode, result.stdout), (0, "old\n"))

    def test_a_relative_name_starts_from_the_current_folder(self):
        os.mkdir("jobs")
        write_program("jobs/job", "#!mysh\nexit 7\n")
        self.assertEqual(run("", ["job"], env={"PATH": os.path.abspath("jobs")}).returncode, 7)

    def test_a_file_that_may_be_run_but_not_read_is_left_to_linux(self):
        def obey_permissions():
            drop_from_bounding_set, dac_override, dac_read_search = 24, 1, 2
            for capability in [dac_override, dac_read_search]:  # Only root has these to give up.
                ctypes.CDLL(None).prctl(drop_from_bounding_set, capability, 0, 0, 0)

        write_program("job", "#!./mysh\nexit 7\n")
        write_program("bare", "exit 7\n")
        for name in ["mysh", "bare"]:
            os.chmod(name, 0o111)
        self.assertEqual(run("", ["./job"], preexec_fn=obey_permissions).returncode, 7)
        self.assertRefused(run("", ["./bare"], preexec_fn=obey_permissions), "./bare: exec format error", 126)


class Interpreters(ScriptCase):
    def test_an_interpreter_is_an_input(self):
        size = os.path.getsize("mysh")
        write_program("inner", "#! \t./mysh -e\ncat\n")
        for text in ["#!./mysh\n", "#!./inner\n"]:
            write_program("job", text)
            result = run("1=write:out 3=write:mysh", ["./job"])
            self.assertEqual((os.path.getsize("mysh"), read("out")), (size, "old\n"))
            self.assertRefused(result, "3=write:mysh would truncate the same file as the interpreter ./mysh")

    def test_each_interpreter_of_the_longest_chain_is_an_input_by_any_name_and_for_any_output(self):
        chain = ["job", *"abcd", "mysh"]
        for name, interpreter in zip(chain, chain[1:]):
            write_program(name, f"#!{interpreter}-named\n")
        for interpreter in chain[1:]:
            os.symlink(interpreter, f"{interpreter}-named")
            os.symlink(interpreter, f"{interpreter}-soft")
            os.link(interpreter, f"{interpreter}-hard")
        sizes = [os.path.getsize(name) for name in chain]
        for kind, name, link in itertools.product(["1=write:", "1=capture:", "--report "], chain[1:],
                                                  ["", "-named", "-soft", "-hard"]):
            self.assertRefused(run(kind + name + link, ["./job"]),
                               f"{kind}{name}{link} would truncate the same file as the interpreter {name}-named")
        self.assertEqual([os.path.getsize(name) for name in chain], sizes)
        self.assertEqual(run("0=read:a 1=write:out 9=lock:mysh", ["./job"]).returncode, 0)


def draw_script(rng, interpreter):
    """A script that's likely to name `interpreter`, often with a name that ends near byte 256."""
    def mostly(usual, *others):
        return usual if rng.random() < 0.93 else rng.choice(others)

    front = mostly("#!", "", "#", " #!", "\n#!", "\ufeff#!") + rng.choice(["", "", " ", "\t", " \t "])
    name = mostly(interpreter, "", "gone", "out", ".", "job", f"{interpreter}/", "true")
    if rng.random() < 0.2:
        room = rng.randrange(252, 258) - len(front + name)
        name = rng.choice([" " * room, "." + "/" * (room - 1)]) + name
    ends = ["", "\n", "\nmore\n", " \n", "\t-e\n", " -e\r\n", " " + "x" * 300] + ["\0x\n"] * front.startswith("#!")
    return front + name + mostly(rng.choice(ends), "\r\n", "\v\n", "\f\n")


class Drawn(ScriptCase):
    def test_a_script_runs_if_linux_can_start_it_and_otherwise_empties_nothing(self):
        os.symlink(shutil.which("echo"), "echo")
        codes = [self.check_against_linux(random.Random(seed)) for seed in range(1000)]
        self.assertGreater(min(codes.count(0), codes.count(126)), 200)

    def check_against_linux(self, rng):
        names = ["job", *"abcdef"[:rng.randrange(7)], "echo"]
        texts = {name: draw_script(rng, interpreter) for name, interpreter in zip(names, names[1:])}
        for name, text in texts.items():
            write_program(name, text)
        write("out", "old\n")
        try:
            expected = (0, subprocess.check_output(["./job"], text=True))
        except OSError:
            expected = (126, "old\n")
        self.assertEqual((run("1=write:out", ["./job"]).returncode, read("out")), expected, texts)
        return expected[0]


unittest.main(failfast=True)
