"""A pseudo-terminal, to type at and to read."""
import fcntl
import os
import pty
import select
import signal
import subprocess
import termios


def take_terminal():
    fcntl.ioctl(0, termios.TIOCSCTTY, 0)
    for number in [signal.SIGHUP, signal.SIGINT, signal.SIGQUIT, signal.SIGTSTP, signal.SIGTTIN, signal.SIGTTOU]:
        signal.signal(number, signal.SIG_DFL)


def end_session(leader):
    for pid in map(int, filter(str.isdigit, os.listdir("/proc"))):
        try:
            if os.getsid(pid) == leader.pid:
                os.kill(pid, signal.SIGKILL)
        except ProcessLookupError:
            pass
    leader.wait()


class Terminal:
    """It's closed when the test ends, and whatever was started at it is killed."""

    def __init__(self, case):
        self.case, self.screen = case, ""
        self.keyboard, self.device = pty.openpty()
        case.addCleanup(os.close, self.keyboard)
        case.addCleanup(os.close, self.device)

    def start(self, words, **options):
        """Starts a program in the foreground, as the leader of a new session."""
        leader = subprocess.Popen(words, stdin=self.device, stdout=self.device, stderr=self.device,
                                  start_new_session=True, preexec_fn=take_terminal, **options)
        self.case.addCleanup(end_session, leader)
        return leader

    def type(self, text):
        os.write(self.keyboard, text.encode())

    def shown(self):
        while select.select([self.keyboard], [], [], 0.1)[0]:
            self.screen += os.read(self.keyboard, 65536).decode()
        return self.screen
