#!/usr/bin/env python3
"""Publishes a number every second, in ways that don't end with a close of the file."""
import signal
import sys
import time

from shapes import frame
from shop import ROLES, Shop, side_by_side

EXCHANGE = "import ctypes; assert ctypes.CDLL(None).renameat2(-100, b't', -100, b'm', 2) == 0"
WAYS = [
    ("m", "echo $text >v$i; ln -sfn v$i m; rm -f v$((i-1))"),
    ("a/m", "mkdir b; echo $text >b/m; mv a o; mv b a; rm -r o"),
    ("m", "echo $text >v$i; rm m; ln v$i m"),
    ("m", "echo $text >m; touch -c -m m"),
    ("m", f'echo $text >t; {sys.executable} -c "{EXCHANGE}"'),
]


def publish(role, name, way):
    shop = Shop(role, name)
    with shop.sign() as sign:
        sign.wait_for_frame(frame(1111))
        shop.count_along(sign, way, 1, range(2001, 2013))
        assert sign.stop(signal.SIGTERM) == "", way


def link_to_open_file(role):
    shop = Shop(role)
    shop.save("mv m first; ln -s first m", 0)
    with shop.sign() as sign, open(f"{shop.folder}/second", "w") as saving:
        sign.wait_for_frame(frame(1111))
        saving.write(f"{shop.prefix}22")
        saving.flush()
        start = time.monotonic()
        shop.save("ln -sfn second m", 0)
        assert f"the {role} file is still being written" in sign.next_line()
        assert time.monotonic() - start < 7

        saving.write("33")
        saving.close()
        sign.expect_soon(frame(2233))
        assert sign.changes() == [frame(1111), frame(2233)]


side_by_side(link_to_open_file, [(role,) for role in ROLES])
for role in ROLES:
    side_by_side(publish, [(role, *way) for way in WAYS])
