#!/usr/bin/env python3
"""Layouts about as large as the limit on open files allows."""
import itertools
import json
import os
import resource
import sys
import unittest
from support import Case, read, run, stops, write

LIMIT = min(resource.getrlimit(resource.RLIMIT_NOFILE)[1], 20_000)
ROOM = LIMIT - 100


class Large(Case):
    def run_large(self, declarations, script, **options):
        write("layout", "\n".join(declarations))
        result = run("--layout layout --stdio --json --report report --grace 0s",
                     [sys.executable, "-c", f"import os, time\n{script}"], **options)
        self.assertEqual(result.returncode, 0, result.stderr)
        return json.loads(read("report"))["openings"][3:]

    def test_one_long_cycle(self):
        resource.setrlimit(resource.RLIMIT_NOFILE, (LIMIT, LIMIT))
        write("in", "")
        fds = [os.open("in", os.O_RDONLY) for _ in range(ROOM)]
        for fd in fds:
            self.addCleanup(os.close, fd)
            os.lseek(fd, fd, os.SEEK_SET)
        pairs = list(zip(fds, fds[1:] + fds[:1]))
        write("pairs", json.dumps(pairs))
        script = "import json; assert all(os.lseek(fd, 0, 1) == source for fd, source in json.load(open('pairs')))"
        self.run_large([f"{fd}=inherit:{source}" for fd, source in pairs], script, pass_fds=fds)

    def test_one_long_chain(self):
        chain = [f"{fd}=same:{fd + 1}" for fd in range(3, ROOM)] + [f"{ROOM}=write:out"]
        [row] = self.run_large(chain, f"for fd in range(3, {ROOM + 1}): os.write(fd, b'.')")
        self.assertEqual(row["usage"]["size"]["after"], ROOM - 2)

    def test_a_holder_of_many_openings_of_one_file(self):
        write("in", "")
        script = "if pid := os.fork(): print(pid, file=open('pid', 'w'))\nelse: os.closerange(0, 3); time.sleep(100)"
        rows = self.run_large([f"{fd}=read:in" for fd in range(3, ROOM)], script)
        pid = self.pid_in("pid")
        self.assertTrue(all([(holder["pid"], holder["descriptors"]) for holder in row["holders"]]
                            == [(pid, row["numbers"])] for row in rows))

    def runs_near_the_limit(self, others):
        """Yields each run that started, of layouts on both sides of the largest that fits."""
        were_started, unread = set(), os.pipe()
        for end in unread:
            self.addCleanup(os.close, end)
        for count in range(40, 64):
            write("out", "old")
            layout = ["--grace=0s", "1=write:out", *others, *(f"{fd}=read:/dev/null" for fd in range(4, count))]
            result = run(layout, ["sh", "-c", "echo new; sleep 100 & echo $! > pid"], stdout=unread[1],
                         preexec_fn=lambda: resource.setrlimit(resource.RLIMIT_NOFILE, (64, 64)))
            were_started.add(os.path.exists("pid"))
            if os.path.exists("pid"):
                yield result, self.pid_in("pid")
                os.remove("pid")
            else:
                self.assertEqual((result.returncode, read("out")), (125, "old"))
        self.assertEqual(were_started, {True, False})

    def test_the_largest_layout_with_a_lock_gets_its_report(self):
        for result, _ in self.runs_near_the_limit(["3=shared-lock:lock"]):
            self.assertIn("3=shared-lock:lock: locked to the end\n", result.stderr)

    def test_the_largest_layout_with_a_pid_file_has_it_removed(self):
        for result, _ in self.runs_near_the_limit(["--pid-file=job.pid", "3=capture:/dev/null"]):
            self.assertEqual((result.returncode, os.path.exists("job.pid")), (0, False))

    def test_near_the_limit_a_run_is_refused_or_fully_reported(self):
        write("in", "text")
        kinds = ["read:in", "inherit:1", "feed:in", "capture:/dev/stdout", "shared-lock:lock"]
        for first, second in itertools.combinations_with_replacement(kinds, 2):
            for result, pid in self.runs_near_the_limit([f"2={first}", f"3={second}"]):
                self.assertEqual(result.returncode, 0, (first, second, result.stderr))
                self.assertRegex(result.stderr, rf"size 0 -> 4\n    still held by \w+ \(pid {pid}\) as 1\n")
                self.assertNotIn("cut short", result.stderr)

    def test_near_the_limit_a_run_is_refused_or_its_holder_is_stopped(self):
        outcomes = set()
        for count in range(40, 64):
            layout = ["--grace=0s", "--holders=stop", *(f"{fd}=read:/dev/null" for fd in range(4, count))]
            result = run(layout, ["sh", "-c", "sleep 100 &"],
                         preexec_fn=lambda: resource.setrlimit(resource.RLIMIT_NOFILE, (64, 64)))
            outcomes.add((result.returncode, "exited with 0" in result.stderr, len(stops(result.stderr))))
        self.assertEqual(outcomes, {(0, True, 1), (125, False, 0)})

    def test_more_holders_are_stopped_than_files_can_be_opened(self):
        result = run("--holders stop --grace 0s 3=capture:out", "for n in {1..500}; do sleep 100 & done",
                     preexec_fn=lambda: resource.setrlimit(resource.RLIMIT_NOFILE, (64, 64)))
        self.assertEqual((result.returncode, len(stops(result.stderr))), (0, 500))

    def test_many_pipes(self):
        fds = range(3, ROOM // 3)
        self.run_large([f"{fd}=capture:out{fd}" for fd in fds], f"for fd in {fds}: os.write(fd, b'%d' % fd)")
        self.assertTrue(all(read(f"out{fd}") == str(fd) for fd in fds))


unittest.main(failfast=True)
