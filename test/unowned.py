#!/usr/bin/env python3
"""Starts the built program while a script keeps saving, where Linux won't say who's writing."""
import signal
import threading
import time

from refusals import refuse_leases
from shapes import frame
from shop import ROLES, NumberShop, Shop, side_by_side

WAYS = [("echo $text >t; mv t m", 0.5), ("echo $text >m", 1)]


def keep_saving(shop, way, period, is_over):
    start = time.monotonic()
    for index in range(60):
        if is_over.wait(start + (index + 1) * period - time.monotonic()):
            return
        shop.save(way, 2002 + index)


def start_beside_script(role, way, period):
    shop = NumberShop(role)
    shop.save(way, 2001)
    is_over = threading.Event()
    script = threading.Thread(target=keep_saving, args=(shop, way, period, is_over))
    script.start()
    try:
        start = time.monotonic()
        drawn = shop.preview("--digits", "4")
        assert time.monotonic() - start < 3 and drawn.returncode == 0, way

        start = time.monotonic()
        with shop.sign() as sign:
            sign.wait_until_lit()
            assert time.monotonic() - start < 3, way
            sign.wait_until(lambda: len(sign.changes()) >= 5)
            sign.stop(signal.SIGTERM)
    finally:
        is_over.set()
        script.join()

    count = [frame(number) for number in range(2001, 2062)]
    assert sign.changes() == [shown for shown in count if shown in sign.changes()], way
    return drawn.stdout


drawings = [Shop(f"{number}\n").preview("--digits", "4").stdout for number in range(2001, 2008)]
refuse_leases()
for drawn in side_by_side(start_beside_script, [(role, *way) for role in ROLES for way in WAYS]):
    assert drawn in drawings
