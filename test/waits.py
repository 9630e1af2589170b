#!/usr/bin/env python3
"""Checks what the built program says of a save that's held up, with a watch and without one."""
import ctypes
import fcntl
import os
import platform
import select
import signal
import struct
import time

from fake_board import Sign, write

ONES, TWOS, THREES, EIGHTS = ([glyph] * 4 for glyph in (0x06, 0x5B, 0x4F, 0x7F))
BEING_WRITTEN = "refresher: the message file is still being written, so the sign keeps its text\n"
FOLLOWING = "refresher: following the message file again\n"
NO_WATCH = "refresher: the message file can't be watched, so it's being checked every second\n"


def next_line(sign):
    sign.wait_until(lambda: select.select([sign.process.stderr], [], [], 0)[0])
    return sign.process.stderr.readline()


def seconds_until_shown(sign, frame):
    start = time.monotonic()
    sign.wait_for_frame(frame)
    return time.monotonic() - start


def frame_rate_during(sign, wait):
    start, frames_before = time.monotonic(), len(sign.frames)
    wait()
    return (len(sign.frames) - frames_before) / (time.monotonic() - start)


def save_slowly(sign):
    """Saves 2222 over 1111, and stops halfway until that's reported."""
    start = time.monotonic()
    with open("message", "w") as saving:
        saving.write("22")
        saving.flush()
        assert next_line(sign) == BEING_WRITTEN
        assert 5 <= time.monotonic() - start <= 7
        saving.write("22")
    assert seconds_until_shown(sign, TWOS) < 3
    assert next_line(sign) == FOLLOWING
    assert sign.changes() == [ONES, TWOS]


def refuse_watches():
    """From now on, the programs that this script starts find the system out of watches."""
    add_watch = {"x86_64": 254, "aarch64": 27, "riscv64": 27}[platform.machine()]
    steps = [
        (0x20, 0, 0, 0),           # Load the system call's number.
        (0x15, 0, 1, add_watch),   # If it's inotify_add_watch,
        (0x06, 0, 0, 0x0005001C),  # fail with ENOSPC,
        (0x06, 0, 0, 0x7FFF0000),  # and otherwise allow it.
    ]
    code = ctypes.create_string_buffer(b"".join(struct.pack("HBBI", *step) for step in steps))
    seccomp_filter = struct.pack("HP", len(steps), ctypes.addressof(code))
    no_new_privileges, set_seccomp, filter_mode = 38, 22, 2
    prctl = ctypes.CDLL(None).prctl
    assert prctl(no_new_privileges, *map(ctypes.c_ulong, (1, 0, 0, 0))) == 0
    assert prctl(set_seccomp, ctypes.c_ulong(filter_mode), seccomp_filter) == 0


write("message", "1111")
with Sign("message", 4) as sign:
    sign.wait_for_frame(ONES)
    save_slowly(sign)

    # With standard error full, the next report blocks. The scan goes on, and still stops in order.
    with open(f"/proc/{sign.process.pid}/fd/2", "wb") as log:
        log.write(b"." * fcntl.fcntl(log, fcntl.F_GETPIPE_SZ))
    with open("message", "w"):
        sign.listen(6.5)
        assert frame_rate_during(sign, lambda: sign.listen(1)) > 50
        sign.stop(signal.SIGTERM)
    assert sign.changes() == [ONES, TWOS]

refuse_watches()
write("message", "1111")
with Sign("message", 4) as sign:
    sign.wait_for_frame(ONES)
    assert next_line(sign) == NO_WATCH
    save_slowly(sign)

    write("draft", "3333")
    os.rename("draft", "message")
    assert seconds_until_shown(sign, THREES) < 3

    # A huge text is read again every second, and the scan has to carry on.
    write("draft", "8" * 50_000_000)
    os.rename("draft", "message")
    seconds = seconds_until_shown(sign, EIGHTS)
    rate = frame_rate_during(sign, lambda: sign.listen(3))
    print(f"With no watch, 50 MB took {seconds:.2f} s to appear, then {rate:.0f} frames a second")
    assert rate > 50
    assert sign.stop(signal.SIGTERM) == ""
    assert sign.changes() == [ONES, TWOS, THREES, EIGHTS]
