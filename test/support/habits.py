"""Descendants that keep the report's pipe from being written, each in its own way."""
import ctypes
import os
import socket
import threading
import time
from support.jamming import fill, start_jammer


def leave_descendant(habit):
    """Blocks descriptor 3, and leaves a descendant that stays for as long as the file stay does."""
    def stay(meanwhile=lambda: None):
        deadline = time.monotonic() + 100
        while os.path.exists("stay") and time.monotonic() < deadline:
            time.sleep(0.02)
            meanwhile()
        os._exit(0)

    if habit == "jams":
        sockets = socket.socketpair()  # The jam ends when the descendant that has these does.
        start_jammer(3, sockets)
    else:
        fill(3)
        os.set_blocking(3, habit != "unblocks")

    if habit == "leaves" or os.fork():
        return
    if habit == "lets go":
        os.close(3)
    if habit == "ends its first thread":
        threading.Thread(target=stay).start()
        ctypes.CDLL(None).pthread_exit(0)
    stay(lambda: habit == "keeps forking" and os.fork() and os._exit(0))
