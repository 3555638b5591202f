"""Blocks a process in a read or a write of a regular file, by a page fault that's never served."""
import ctypes
import fcntl
import mmap
import os
import platform
import signal
import struct
from support import state_of, wait_for


def open_faults():
    """Returns a userfaultfd, or -1 if this user may not have one."""
    return ctypes.CDLL(None).syscall({"x86_64": 323, "aarch64": 282}[platform.machine()], 0)


def block_on(fd, call):
    """Leaves a process in os.readv or os.writev of a file, until it's killed, and returns its ID.

    Its buffer never arrives. Meanwhile it keeps the lock on the opening's position, and a writer keeps the file's.
    """
    done, tell = os.pipe()
    if not (pid := os.fork()):
        signal.alarm(100)
        faults, page = open_faults(), mmap.mmap(-1, 4096, mmap.MAP_PRIVATE)
        address = ctypes.addressof(ctypes.c_char.from_buffer(page))
        fcntl.ioctl(faults, 0xc018aa3f, struct.pack("3Q", 0xaa, 0, 0))  # UFFDIO_API
        fcntl.ioctl(faults, 0xc020aa00, struct.pack("4Q", address, 4096, 1, 0))  # UFFDIO_REGISTER
        os.write(tell, b".")
        os._exit(call(fd, [page]))
    os.close(tell)
    os.read(done, 1)
    os.close(done)
    wait_for(lambda: state_of(pid) in "SD")
    return pid
