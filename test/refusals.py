"""Has Linux refuse some system calls of the programs that a script starts. That can't be undone."""
import ctypes
import fcntl
import platform
import struct


def refuse_watches():
    """From now on, they find the system out of watches."""
    add_watch = {"x86_64": 254, "aarch64": 27, "riscv64": 27}[platform.machine()]
    filter_calls([
        (0x20, 0, 0, 0),           # Load the system call's number.
        (0x15, 0, 1, add_watch),   # If it's inotify_add_watch,
        (0x06, 0, 0, 0x0005001C),  # fail with ENOSPC,
        (0x06, 0, 0, 0x7FFF0000),  # and otherwise allow it.
    ])


def refuse_leases():
    """From now on, Linux won't tell them who's writing, as if another user owned every file."""
    call = {"x86_64": 72, "aarch64": 25, "riscv64": 25}[platform.machine()]
    filter_calls([
        (0x20, 0, 0, 0),                 # Load the system call's number.
        (0x15, 0, 3, call),              # If it's fcntl,
        (0x20, 0, 0, 24),                # and its second argument
        (0x15, 0, 1, fcntl.F_SETLEASE),  # asks for a lease,
        (0x06, 0, 0, 0x0005000D),        # fail with EACCES,
        (0x06, 0, 0, 0x7FFF0000),        # and otherwise allow it.
    ])


def filter_calls(steps):
    code = ctypes.create_string_buffer(b"".join(struct.pack("HBBI", *step) for step in steps))
    seccomp_filter = struct.pack("HP", len(steps), ctypes.addressof(code))
    no_new_privileges, set_seccomp, filter_mode = 38, 22, 2
    prctl = ctypes.CDLL(None).prctl
    assert prctl(no_new_privileges, *map(ctypes.c_ulong, (1, 0, 0, 0))) == 0
    assert prctl(set_seccomp, ctypes.c_ulong(filter_mode), seccomp_filter) == 0
