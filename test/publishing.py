#!/usr/bin/env python3
"""Publishes a number every second, in ways that don't end with a close of the file."""
import signal
import sys
import time

import reports
from shapes import frame
from shop import ROLES, NumberShop, side_by_side

EXCHANGE = "import ctypes; assert ctypes.CDLL(None).renameat2(-100, b't', -100, b'm', 2) == 0"
WAYS = [
    ("m", "echo $text >v$i; ln -sfn v$i m; rm -f v$((i-1))"),
    ("a/m", "mkdir b; echo $text >b/m; mv a o; mv b a; rm -r o"),
    ("m", "echo $text >v$i; rm m; ln v$i m"),
    ("m", "echo $text >m; touch -c -m m"),
    ("m", f'echo $text >t; {sys.executable} -c "{EXCHANGE}"'),
]


def count_along(shop, sign, way, period, numbers):
    """Saves each number, and checks that the sign is never three seconds behind."""
    start, replaced_at = time.monotonic(), {}
    for index, number in enumerate(numbers):
        sign.listen(start + index * period - time.monotonic())
        replaced_at[number - 1 if index else 1111] = time.monotonic()
        shop.save(way, number)
    sign.wait_for_frame(frame(numbers[-1]))

    whole = {tuple(frame(number)): number for number in [1111, *numbers]}
    shown = [whole[tuple(glyphs)] for glyphs in sign.frames]
    assert shown == sorted(shown), way
    for number, at in zip(shown, sign.times):
        assert at - replaced_at.get(number, at) <= 3, f"{number} stayed up under: {way}"


def publish(role, name, way):
    shop = NumberShop(role, name)
    with shop.sign() as sign:
        sign.wait_for_frame(frame(1111))
        count_along(shop, sign, way, 1, range(2001, 2013))
        assert sign.stop(signal.SIGTERM) == "", way


def link_to_open_file(role):
    shop = NumberShop(role)
    shop.run("mv m first; ln -s first m")
    with shop.sign() as sign, shop.begin_save("second", f"{shop.prefix}22") as saving:
        sign.wait_for_frame(frame(1111))
        start = time.monotonic()
        shop.run("ln -sfn second m")
        assert sign.next_line() == reports.being_written(role)
        assert time.monotonic() - start < 7

        saving.write("33")
        saving.close()
        sign.expect_soon(frame(2233))
        assert sign.changes() == [frame(1111), frame(2233)]


side_by_side(link_to_open_file, [(role,) for role in ROLES])
for role in ROLES:
    side_by_side(publish, [(role, *way) for way in WAYS])
