#!/usr/bin/env python3
"""Starts the built program while its files are being saved."""
import signal
import threading
import time

import reports
from refusals import refuse_leases
from shapes import frame
from shop import ROLES, NumberShop, Shop, side_by_side

WAYS = [("echo $text >t; mv t m", 0.5), ("echo $text >m", 1)]


def keep_saving(shop, way, period, is_over):
    start = time.monotonic()
    for index in range(60):
        if is_over.wait(start + (index + 1) * period - time.monotonic()):
            return
        shop.save(way, 2002 + index)


def start_beside_script(role, way, period):
    shop = NumberShop(role)
    shop.save(way, 2001)
    is_over = threading.Event()
    script = threading.Thread(target=keep_saving, args=(shop, way, period, is_over))
    script.start()
    try:
        start = time.monotonic()
        drawn = shop.preview("--digits", "4")
        assert time.monotonic() - start < 3 and drawn.returncode == 0, way

        start = time.monotonic()
        with shop.sign() as sign:
            sign.wait_until_lit()
            assert time.monotonic() - start < 3, way
            sign.wait_until(lambda: len(sign.changes()) >= 5)
            sign.stop(signal.SIGTERM)
    finally:
        is_over.set()
        script.join()

    count = [frame(number) for number in range(2001, 2062)]
    assert sign.changes() == [shown for shown in count if shown in sign.changes()], way
    return drawn.stdout


# A save is under way when the program starts, or when it's stopped before it has shown anything.
shop = Shop()
with shop.begin_save("m", "11") as saving:
    with shop.sign() as sign:
        assert sign.process.stderr.readline() == reports.WAITING_TO_START
        sign.anodes.clear()  # The board has turned off what an earlier run left on.
        assert sign.stop(signal.SIGTERM) == "" and not sign.frames
    with shop.sign() as sign:
        assert sign.process.stderr.readline() == reports.WAITING_TO_START
        sign.listen(1.5)
        saving.write("11")
        saving.close()
        sign.wait_for_frame(frame(1111))
        assert sign.stop(signal.SIGTERM) == ""
        assert sign.changes() == [frame(1111)]

# The glyph file is read first, so a save of it during that wait counts as a later edit.
shop = Shop("", "X=1")
with shop.begin_save("m", "XX") as saving, shop.sign() as sign:
    assert sign.next_line() == reports.WAITING_TO_START
    shop.write("g", "X=2")
    sign.listen(1)
    assert not sign.frames
    saving.write("XX")
    saving.close()
    sign.expect_soon(frame(2222))
    assert sign.stop(signal.SIGTERM) == ""
    assert sign.changes() in ([frame(1111), frame(2222)], [frame(2222)])

# From here on, Linux won't say who's writing.
drawings = [Shop(f"{number}\n").preview("--digits", "4").stdout for number in range(2001, 2008)]
refuse_leases()
for drawn in side_by_side(start_beside_script, [(role, *way) for role in ROLES for way in WAYS]):
    assert drawn in drawings

# A script that only appends looks like one slow save, so the start waits until it has finished.
shop = Shop("1")
with shop.sign(8) as sign:
    began = time.monotonic()
    for count, numeral in enumerate("2345678", 1):
        sign.listen(began + count / 2 - time.monotonic())
        shop.run("printf $i >>m", i=numeral)
    assert not sign.frames
    sign.expect_soon(frame(12345678))
    assert sign.stop(signal.SIGTERM) == reports.WAITING_TO_START
    assert sign.changes() == [frame(12345678)]
