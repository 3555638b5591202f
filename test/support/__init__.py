"""What all the scripts in test/ share. Each test runs in an empty folder of its own."""
import ctypes
import os
import platform
import re
import signal
import subprocess
import sys
import tempfile
import time
import unittest
from pathlib import Path

PROGRAM = os.environ["PROGRAM"]
TEST_FOLDER = str(Path(__file__).absolute().parent.parent)
PATIENCE = 30  # Seconds after which something that should be quick has hung.
IDLE = "exec 8<> <(:); while ((SECONDS < 60)); do read -t 0.05 -u 8; done"  # bash waits, with no child.


def command_line(layout, command):
    words = layout.split() if isinstance(layout, str) else layout
    return [PROGRAM, "run", *words, "--", *(["bash", "-c", command] if isinstance(command, str) else command)]


def after_earlier_child(line, child="sleep 100 2>&-"):
    """Has bash start `child`, put its ID in the file early, and exec `line`. So the launcher begins with a child."""
    return ["bash", "-c", f'{child} & echo $! > early; exec "$@"', "bash", *line]


def until_written(name):
    """A line for a shell that waits for a file to have something in it."""
    return f"until test -s {name}; do sleep 0.01; done"


def until_running(program, pid="$!"):
    """A line for a shell that waits, with no child of its own, for a process to exec `program`."""
    return f'until read name </proc/{pid}/comm; test "$name" = {program}; do :; done'


def run(layout, command, **options):
    """Runs a command, which is a line for bash or a list of words."""
    streams = dict(stdin=subprocess.DEVNULL, stdout=subprocess.PIPE, stderr=subprocess.PIPE)
    return subprocess.run(command_line(layout, command), text=True, timeout=PATIENCE, **streams | options)


def python(script):
    """A command whose script can use all that in_command.py imports."""
    imports = f"import sys; sys.path.append({TEST_FOLDER!r}); from support.in_command import *"
    return [sys.executable, "-B", "-c", f"{imports}\n{script}"]


def rows(report):
    """The report's lines about descriptors."""
    return [line[2:] for line in report.splitlines() if line.startswith("  ")]


def stops(report):
    """The report's lines about signals that were sent, sorted and without their process IDs."""
    return sorted(map("".join, re.findall(r"^exactfd: sent (.*) \(pid \d+\)(.*)", report, re.M)))


def wait_for(condition):
    deadline = time.monotonic() + PATIENCE
    while not (result := condition()):
        assert time.monotonic() < deadline, "gave up waiting"
        time.sleep(0.005)
    return result


def wait_for_text(name):
    """Waits for a file to have something in it, and returns that."""
    return wait_for(lambda: os.path.exists(name) and read(name))


def wait_for_sleep(pid):
    """Waits for a process to exec sleep."""
    wait_for(lambda: read(f"/proc/{pid}/comm") == "sleep\n")


def read(name):
    return Path(name).read_text()


def write(name, text):
    Path(name).write_text(text)


def write_program(name, text):
    write(name, text)
    os.chmod(name, 0o755)


def state_of(pid):
    return read(f"/proc/{pid}/stat").rpartition(")")[2].split()[0]


def is_running(pid):
    try:
        return state_of(pid) not in "ZX"
    except (FileNotFoundError, ProcessLookupError):
        return False


def share_a_position(pid, first, second):
    kcmp = {"x86_64": 312, "aarch64": 272}[platform.machine()]
    order = ctypes.CDLL(None).syscall(kcmp, pid, pid, 0, first, second)
    assert order >= 0
    return order == 0


class Case(unittest.TestCase):
    def setUp(self):
        folder = tempfile.TemporaryDirectory(dir=".")
        self.addCleanup(folder.cleanup)
        self.addCleanup(os.chdir, os.getcwd())
        os.chdir(folder.name)

    def start(self, layout, command, **options):
        streams = dict(stdin=subprocess.DEVNULL, stdout=subprocess.DEVNULL, stderr=subprocess.PIPE)
        launcher = subprocess.Popen(command_line(layout, command), text=True, **streams | options)
        self.enterContext(launcher)
        self.addCleanup(launcher.kill)
        return launcher

    def pid_in(self, name):
        """Waits for a process to write its ID in a file, and kills it when the test ends."""
        pid = int(wait_for_text(name))
        handle = os.pidfd_open(pid)
        self.addCleanup(kill_and_close, handle)
        return pid

    def assertRefused(self, result, message, code=125):
        self.assertEqual((result.returncode, result.stderr), (code, f"exactfd: {message}\n"))


def kill_and_close(handle):
    try:
        signal.pidfd_send_signal(handle, signal.SIGKILL)
    except ProcessLookupError:
        pass
    os.close(handle)
