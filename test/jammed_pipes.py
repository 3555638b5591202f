#!/usr/bin/env python3
"""A jammed pipe holds up nothing but itself."""
import os
import random
import signal
import subprocess
import unittest
from pathlib import Path
from support import PATIENCE, Case, python, read, rows, wait_for_text

JAM_3 = "write('pid', str(jam('/dev/fd/3', lambda: os.write(3, b'x'))))"


class JammedPipes(Case):
    def test_a_signal_is_still_passed_on(self):
        launcher = self.start("--grace 0s 3=capture:a", python(f"{JAM_3}; time.sleep(60)"))
        self.pid_in("pid")
        with self.assertRaises(subprocess.TimeoutExpired):
            launcher.wait(0.3)
        launcher.send_signal(signal.SIGTERM)
        self.assertIn("was killed by SIGTERM\n", launcher.communicate(timeout=PATIENCE)[1])

    def test_another_capture_is_still_emptied(self):
        launcher = self.start("--grace 0s 3=capture:a 4=capture:b", python(f"{JAM_3}; os.write(4, bytes(300000))"))
        self.pid_in("pid")
        report = launcher.communicate(timeout=PATIENCE)[1]
        self.assertEqual(os.path.getsize("b"), 300000)
        # A kernel whose splice doesn't keep the lock loses nothing.
        self.assertEqual((launcher.returncode, read("a")), (125, "") if "jammed" in report else (0, "x"))

    def test_a_jam_of_a_captures_file_cannot_delay_the_report(self):
        script = "write('pid', str(jam('/dev/fd/1'))); os.write(3, b'late')"
        launcher = self.start("--grace 0s --report report 1=inherit 3=capture:/dev/stdout", python(script),
                              stdout=subprocess.PIPE)
        pid = self.pid_in("pid")
        self.assertRegex(rows(wait_for_text("report"))[1], rf"still held by .* \(pid {pid}\)")
        os.kill(pid, signal.SIGKILL)
        self.assertEqual((launcher.stdout.read(), launcher.wait(PATIENCE)), ("late", 0))

    def test_a_jam_that_lets_a_trickle_through_cannot_delay_the_report(self):
        script = """if True:
            near, far = socket.socketpair()
            pid = start_jammer(3, (near, far))
            if not os.fork():
                for _ in range(200): far.send(b"."); time.sleep(0.3)
            else:
                write("pid", str(pid))
                time.sleep(1)"""
        runs = []
        for folder in "abcd":
            os.mkdir(folder)
            runs.append((folder, self.start("--grace 0s 3=capture:out", python(script), cwd=folder)))
            self.pid_in(f"{folder}/pid")
        for folder, launcher in runs:
            report = launcher.communicate(timeout=PATIENCE)[1]
            self.assertEqual(launcher.returncode, 125 if "jammed" in report else 0)
            self.assertRegex(rows(report)[0], rf"wrote (at least )?{len(read(f'{folder}/out'))} byte")

    def test_a_feed_still_ends(self):
        Path("in").write_bytes(bytes(300000))
        script = ("pid = jam('/dev/fd/3', lambda: os.write(3, b'x')); "
                  "assert len(open(4, 'rb').read()) == 300000; os.kill(pid, 9); os.wait()")
        launcher = self.start("3=capture:out 4=feed:in", python(script))
        self.assertEqual((launcher.wait(PATIENCE), read("out")), (0, "x"))

    def test_every_byte_gets_through_drawn_jams_of_every_kind_of_pipe(self):
        os.mkfifo("source")
        os.mkfifo("sink")
        for seed in range(5):
            data = random.Random(seed).randbytes(6_000_000)
            Path("in").write_bytes(data)
            peers = [subprocess.Popen(line, shell=True) for line in ["cat in > source", "cat sink > piped"]]
            launcher = self.start("--stdio 3=feed:in 4=capture:out 5=feed:source 6=capture:sink",
                                  python(f"copy_through_jams({seed})"))
            self.assertEqual(launcher.wait(2 * PATIENCE), 0, seed)
            self.assertEqual([row.partition(": ")[2] for row in rows(launcher.stderr.read())[3:]],
                             ["read 6,000,000 bytes, which was all", "wrote 6,000,000 bytes"] * 2)
            self.assertEqual([peer.wait(PATIENCE) for peer in peers], [0, 0])
            self.assertTrue(Path("out").read_bytes() == Path("piped").read_bytes() == data, seed)


unittest.main(failfast=True)
