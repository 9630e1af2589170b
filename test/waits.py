#!/usr/bin/env python3
"""Checks what the built program says of a save that's held up, with a watch and without one."""
import fcntl
import os
import signal
import time

from fake_board import MAX_BYTES, Sign, write
from refusals import refuse_watches
from shapes import frame

BEING_WRITTEN = "refresher: the message file is still being written, so the sign keeps its text\n"
FOLLOWING = "refresher: following the message file again\n"
NO_WATCH = "refresher: the message file can't be watched, so it's being checked every second\n"


def seconds_until_shown(sign, shown):
    start = time.monotonic()
    sign.wait_for_frame(shown)
    return time.monotonic() - start


def frame_rate_during(sign, wait):
    start, frames_before = time.monotonic(), len(sign.frames)
    wait()
    return (len(sign.frames) - frames_before) / (time.monotonic() - start)


def save_slowly(sign):
    """Saves 2222 over 1111, and stops halfway until that's reported."""
    start = time.monotonic()
    with open("message", "w") as saving:
        saving.write("22")
        saving.flush()
        assert sign.next_line() == BEING_WRITTEN
        assert 5 <= time.monotonic() - start <= 7
        saving.write("22")
    assert seconds_until_shown(sign, frame(2222)) < 3
    assert sign.next_line() == FOLLOWING
    assert sign.changes() == [frame(1111), frame(2222)]


write("message", "1111")
with Sign("message", 4) as sign:
    sign.wait_for_frame(frame(1111))
    save_slowly(sign)

    # With standard error full, the next report blocks. The scan goes on, and still stops in order.
    with open(f"/proc/{sign.process.pid}/fd/2", "wb") as log:
        log.write(b"." * fcntl.fcntl(log, fcntl.F_GETPIPE_SZ))
    with open("message", "w"):
        sign.listen(6.5)
        assert frame_rate_during(sign, lambda: sign.listen(1)) > 50
        sign.stop(signal.SIGTERM)
    assert sign.changes() == [frame(1111), frame(2222)]

refuse_watches()
write("message", "1111")
with Sign("message", 4) as sign:
    sign.wait_for_frame(frame(1111))
    assert sign.next_line() == NO_WATCH
    save_slowly(sign)

    write("draft", "3333")
    os.rename("draft", "message")
    assert seconds_until_shown(sign, frame(3333)) < 3

    # The largest file is read again every second, and the scan has to carry on.
    write("draft", "8" * MAX_BYTES)
    os.rename("draft", "message")
    seconds = seconds_until_shown(sign, frame(8888))
    rate = frame_rate_during(sign, lambda: sign.listen(3))
    print(f"With no watch, it took {seconds:.2f} s to appear, then {rate:.0f} frames a second")
    assert rate > 50
    assert sign.stop(signal.SIGTERM) == ""
    assert sign.changes() == [frame(1111), frame(2222), frame(3333), frame(8888)]
