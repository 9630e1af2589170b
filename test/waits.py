#!/usr/bin/env python3
"""Checks what the built program says of a save that's held up, with a watch and without one."""
import signal
import time

import reports
from refusals import refuse_watches
from shapes import frame
from shop import MAX_BYTES, Shop


def save_slowly(shop, sign):
    """Saves 2222 over 1111, and stops halfway until that's reported."""
    start = time.monotonic()
    with shop.begin_save("m", "22") as saving:
        sign.expect_long_wait(reports.being_written(), start)
        saving.write("22")
    sign.expect_soon(frame(2222))
    assert sign.next_line() == reports.following()
    assert sign.changes() == [frame(1111), frame(2222)]


shop = Shop()
with shop.sign() as sign:
    sign.wait_for_frame(frame(1111))
    save_slowly(shop, sign)

    # With standard error full, the next report blocks. The scan goes on, and still stops in order.
    sign.block_log()
    with shop.begin_save("m", ""):
        sign.listen(6.5)
        with sign.steady_scan("A blocked report"):
            sign.listen(1)
        sign.stop(signal.SIGTERM)
    assert sign.changes() == [frame(1111), frame(2222)]

refuse_watches()
shop = Shop()
with shop.sign() as sign:
    sign.wait_for_frame(frame(1111))
    assert sign.next_line() == reports.no_watch()
    save_slowly(shop, sign)

    shop.replace("m", "3333")
    sign.expect_soon(frame(3333))

    # The largest file is read again every second, and the scan has to carry on.
    shop.replace("m", "8" * MAX_BYTES)
    sign.wait_for_frame(frame(8888))
    with sign.steady_scan("The largest file with no watch"):
        sign.listen(3)
    assert sign.stop(signal.SIGTERM) == ""
    assert sign.changes() == [frame(1111), frame(2222), frame(3333), frame(8888)]
