"""Makes Linux refuse a system call, or hang in one. Call these in a preexec_fn, since a filter can't be removed."""
import ctypes
import fcntl
import os
import platform
import select
import struct

load, jump_if_equal, answer, allow, refuse = 0x20, 0x15, 0x06, 0x7fff0000, 0x50001  # seccomp's codes


def refuse_signals(*numbers):
    """Makes this process and its descendants get EPERM when they send one of these signals."""
    kill, pidfd_send_signal = {"x86_64": 62, "aarch64": 129}[platform.machine()], 424
    call, second_argument = 0, 24
    steps = [(load, 0, 0, call),
             (jump_if_equal, 1, 0, kill),
             (jump_if_equal, 0, len(numbers) + 1, pidfd_send_signal),
             (load, 0, 0, second_argument),
             *((jump_if_equal, len(numbers) - at, 0, number) for at, number in enumerate(numbers)),
             (answer, 0, 0, allow),
             (answer, 0, 0, refuse)]
    add_filter(steps)


def refuse_calls(*names):
    """Makes this process and its descendants get EPERM from these system calls."""
    known = {"x86_64": dict(pwrite=[18], ftruncate=[77], unlink=[87, 263]),
             "aarch64": dict(pwrite=[68], ftruncate=[46], unlink=[35])}[platform.machine()]
    numbers = [number for name in names for number in known[name]]
    add_filter([(load, 0, 0, 0),
                *((jump_if_equal, len(numbers) - at, 0, number) for at, number in enumerate(numbers)),
                (answer, 0, 0, allow),
                (answer, 0, 0, refuse)])


def hang_fstat(fd, flag):
    """Once the file `flag` exists, this process and its descendants hang in any fstat of `fd`, as on a dead mount."""
    fstat, newfstatat = {"x86_64": (5, 262), "aarch64": (80, 79)}[platform.machine()]
    first_argument, ask_listener, new_listener, receive, send, go_on = 16, 0x7fc00000, 8, 0xc0502100, 0xc0182101, 1
    listener = add_filter([(load, 0, 0, 0), (jump_if_equal, 1, 0, fstat), (jump_if_equal, 0, 2, newfstatat),
                           (load, 0, 0, first_argument), (jump_if_equal, 1, 0, fd),
                           (answer, 0, 0, allow), (answer, 0, 0, ask_listener)], new_listener)
    parent = os.getpid()
    if not os.fork():
        os.dup2(listener, 0)
        os.closerange(1, 1000)
        while os.getppid() == parent:
            if select.select([0], [], [], 0.05)[0]:
                call = fcntl.ioctl(0, receive, bytes(80))
                if not os.path.exists(flag):
                    fcntl.ioctl(0, send, call[:8] + struct.pack("qiI", 0, 0, go_on))
        os._exit(0)


def add_filter(steps, flags=0):
    code = ctypes.create_string_buffer(b"".join(struct.pack("HBBI", *step) for step in steps))
    libc, set_no_new_privs, set_filter = ctypes.CDLL(None), 38, 1
    seccomp = {"x86_64": 317, "aarch64": 277}[platform.machine()]
    assert libc.prctl(set_no_new_privs, 1, 0, 0, 0) == 0
    result = libc.syscall(seccomp, set_filter, flags, struct.pack("HP", len(steps), ctypes.addressof(code)))
    assert result >= 0
    return result
