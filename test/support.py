"""What the scripts in this folder share. Each test runs in an empty folder of its own."""
import ctypes
import fcntl
import os
import platform
import re
import select
import signal
import struct
import subprocess
import sys
import tempfile
import time
import unittest
from pathlib import Path

PROGRAM = os.environ["PROGRAM"]
HERE = os.path.dirname(os.path.abspath(__file__))
PATIENCE = 30  # Seconds after which something that should be quick has hung.
IDLE = "exec 8<> <(:); while ((SECONDS < 60)); do read -t 0.05 -u 8; done"  # bash waits, with no child.


def command_line(layout, command):
    words = layout.split() if isinstance(layout, str) else layout
    return [PROGRAM, "run", *words, "--", *(["bash", "-c", command] if isinstance(command, str) else command)]


def run(layout, command, **options):
    """Runs a command, which is a line for bash or a list of words."""
    streams = dict(stdin=subprocess.DEVNULL, stdout=subprocess.PIPE, stderr=subprocess.PIPE)
    return subprocess.run(command_line(layout, command), text=True, timeout=PATIENCE, **streams | options)


def python(script):
    """A command whose script can use all of jamming.py."""
    imports = f"import os, sys, time; sys.path.append({HERE!r}); from jamming import *; from support import write"
    return [sys.executable, "-B", "-c", f"{imports}\n{script}"]


def rows(report):
    """The report's lines about descriptors."""
    return [line[2:] for line in report.splitlines() if line.startswith("  ")]


def stops(report):
    """The report's lines about signals that were sent, sorted and without their process IDs."""
    return sorted(map("".join, re.findall(r"^exactfd: sent (.*) \(pid \d+\)(.*)", report, re.M)))


def wait_for(condition):
    deadline = time.monotonic() + PATIENCE
    while not (result := condition()):
        assert time.monotonic() < deadline, "gave up waiting"
        time.sleep(0.005)
    return result


def read(name):
    return Path(name).read_text()


def write(name, text):
    Path(name).write_text(text)


def write_program(name, text):
    write(name, text)
    os.chmod(name, 0o755)


def state_of(pid):
    return read(f"/proc/{pid}/stat").rpartition(")")[2].split()[0]


def is_running(pid):
    try:
        return state_of(pid) not in "ZX"
    except (FileNotFoundError, ProcessLookupError):
        return False


def share_a_position(pid, first, second):
    kcmp = {"x86_64": 312, "aarch64": 272}[platform.machine()]
    order = ctypes.CDLL(None).syscall(kcmp, pid, pid, 0, first, second)
    assert order >= 0
    return order == 0


load, jump_if_equal, answer, allow, refuse = 0x20, 0x15, 0x06, 0x7fff0000, 0x50001  # seccomp's codes


def refuse_signals(*numbers):
    """Makes this process and its descendants get EPERM when they send one of these signals."""
    kill, pidfd_send_signal = {"x86_64": 62, "aarch64": 129}[platform.machine()], 424
    call, second_argument = 0, 24
    steps = [(load, 0, 0, call),
             (jump_if_equal, 1, 0, kill),
             (jump_if_equal, 0, len(numbers) + 1, pidfd_send_signal),
             (load, 0, 0, second_argument),
             *((jump_if_equal, len(numbers) - at, 0, number) for at, number in enumerate(numbers)),
             (answer, 0, 0, allow),
             (answer, 0, 0, refuse)]
    add_filter(steps)


def refuse_calls(*names):
    """Makes this process and its descendants get EPERM from these system calls."""
    known = {"x86_64": dict(pwrite=[18], ftruncate=[77], unlink=[87, 263]),
             "aarch64": dict(pwrite=[68], ftruncate=[46], unlink=[35])}[platform.machine()]
    numbers = [number for name in names for number in known[name]]
    add_filter([(load, 0, 0, 0),
                *((jump_if_equal, len(numbers) - at, 0, number) for at, number in enumerate(numbers)),
                (answer, 0, 0, allow),
                (answer, 0, 0, refuse)])


def hang_fstat(fd, flag):
    """Once the file `flag` exists, this process and its descendants hang in any fstat of `fd`, as on a dead mount."""
    fstat, newfstatat = {"x86_64": (5, 262), "aarch64": (80, 79)}[platform.machine()]
    first_argument, ask_listener, new_listener, receive, send, go_on = 16, 0x7fc00000, 8, 0xc0502100, 0xc0182101, 1
    listener = add_filter([(load, 0, 0, 0), (jump_if_equal, 1, 0, fstat), (jump_if_equal, 0, 2, newfstatat),
                           (load, 0, 0, first_argument), (jump_if_equal, 1, 0, fd),
                           (answer, 0, 0, allow), (answer, 0, 0, ask_listener)], new_listener)
    parent = os.getpid()
    if not os.fork():
        os.dup2(listener, 0)
        os.closerange(1, 1000)
        while os.getppid() == parent:
            if select.select([0], [], [], 0.05)[0]:
                call = fcntl.ioctl(0, receive, bytes(80))
                if not os.path.exists(flag):
                    fcntl.ioctl(0, send, call[:8] + struct.pack("qiI", 0, 0, go_on))
        os._exit(0)


def add_filter(steps, flags=0):
    code = ctypes.create_string_buffer(b"".join(struct.pack("HBBI", *step) for step in steps))
    libc, set_no_new_privs, set_filter = ctypes.CDLL(None), 38, 1
    seccomp = {"x86_64": 317, "aarch64": 277}[platform.machine()]
    assert libc.prctl(set_no_new_privs, 1, 0, 0, 0) == 0
    result = libc.syscall(seccomp, set_filter, flags, struct.pack("HP", len(steps), ctypes.addressof(code)))
    assert result >= 0
    return result


class Case(unittest.TestCase):
    def setUp(self):
        folder = tempfile.TemporaryDirectory(dir=".")
        self.addCleanup(folder.cleanup)
        self.addCleanup(os.chdir, os.getcwd())
        os.chdir(folder.name)

    def start(self, layout, command, **options):
        streams = dict(stdin=subprocess.DEVNULL, stdout=subprocess.DEVNULL, stderr=subprocess.PIPE)
        launcher = subprocess.Popen(command_line(layout, command), text=True, **streams | options)
        self.enterContext(launcher)
        self.addCleanup(launcher.kill)
        return launcher

    def pid_in(self, name):
        """Waits for a process to write its ID in a file, and kills it when the test ends."""
        pid = int(wait_for(lambda: os.path.exists(name) and read(name)))
        handle = os.pidfd_open(pid)
        self.addCleanup(kill_and_close, handle)
        return pid

    def assertRefused(self, result, message, code=125):
        self.assertEqual((result.returncode, result.stderr), (code, f"exactfd: {message}\n"))


def kill_and_close(handle):
    try:
        signal.pidfd_send_signal(handle, signal.SIGKILL)
    except ProcessLookupError:
        pass
    os.close(handle)
