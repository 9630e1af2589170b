#!/usr/bin/env python3
"""Checks what the built program says of a save that's held up, with a watch and without one."""
import os
import signal
import time

from fake_board import MAX_BYTES, Sign, write
from refusals import refuse_watches
from shapes import frame

BEING_WRITTEN = "refresher: the message file is still being written, so the sign keeps its text\n"
FOLLOWING = "refresher: following the message file again\n"
NO_WATCH = "refresher: the message file can't be watched, so it's being checked every second\n"


def save_slowly(sign):
    """Saves 2222 over 1111, and stops halfway until that's reported."""
    start = time.monotonic()
    with open("message", "w") as saving:
        saving.write("22")
        saving.flush()
        sign.expect_long_wait(BEING_WRITTEN, start)
        saving.write("22")
    sign.expect_soon(frame(2222))
    assert sign.next_line() == FOLLOWING
    assert sign.changes() == [frame(1111), frame(2222)]


write("message", "1111")
with Sign("message", 4) as sign:
    sign.wait_for_frame(frame(1111))
    save_slowly(sign)

    # With standard error full, the next report blocks. The scan goes on, and still stops in order.
    sign.block_log()
    with open("message", "w"):
        sign.listen(6.5)
        with sign.steady_scan("A blocked report"):
            sign.listen(1)
        sign.stop(signal.SIGTERM)
    assert sign.changes() == [frame(1111), frame(2222)]

refuse_watches()
write("message", "1111")
with Sign("message", 4) as sign:
    sign.wait_for_frame(frame(1111))
    assert sign.next_line() == NO_WATCH
    save_slowly(sign)

    write("draft", "3333")
    os.rename("draft", "message")
    sign.expect_soon(frame(3333))

    # The largest file is read again every second, and the scan has to carry on.
    write("draft", "8" * MAX_BYTES)
    os.rename("draft", "message")
    sign.wait_for_frame(frame(8888))
    with sign.steady_scan("The largest file with no watch"):
        sign.listen(3)
    assert sign.stop(signal.SIGTERM) == ""
    assert sign.changes() == [frame(1111), frame(2222), frame(3333), frame(8888)]
