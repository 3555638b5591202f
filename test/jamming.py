"""What the commands in jams.py use to jam a pipe. A splice that waits on a socket keeps its lock."""
import os
import signal
import socket
from support import state_of, wait_for


def jam(path, make_work=lambda: None):
    """Jams a pipe from a new process, until that's killed, and returns its ID.

    The launcher is stopped meanwhile, so that it comes to `make_work`'s bytes with the jam in place.
    """
    launcher = os.getppid()
    os.kill(launcher, signal.SIGSTOP)
    wait_for(lambda: state_of(launcher) == "T")
    make_work()
    near, far = socket.socketpair()
    if not (pid := os.fork()):
        signal.alarm(100)
        pipe = os.open(path, os.O_WRONLY)
        near.send(b".")
        os.splice(near.fileno(), pipe, 1)
    far.recv(1)
    wait_for(lambda: state_of(pid) == "S")
    os.kill(launcher, signal.SIGCONT)
    return pid
