#!/usr/bin/env python3
"""Saves texts during a pass of the built program with --finish-scroll, and counts the frames."""
import signal
import time

from shapes import frame
from shop import MAX_BYTES, MAX_PARTS, Shop

FINISH = "--finish-scroll"
HELD_BACK = "refresher: an edit is waiting for the scroll to finish\n"


def frames(text, count=1):
    return [frame(text)] * count


def whole_pass(text):
    ring = text + "   " + text
    return [shown for at in range(len(text) + 3)
            for shown in frames(ring[at:at + 4], 25 if at else 100)]


def check(message, saves, expected, definitions=None):
    """Makes each save at about its frame, and expects these frames with nothing logged."""
    shop = Shop(message, definitions)
    with shop.sign(4, FINISH) as sign:
        for frame_number, name, text in saves:
            sign.first_frames(frame_number)
            shop.write(name, text)
        assert sign.first_frames(len(expected)) == expected, (saves, sign.changes())
        assert sign.stop(signal.SIGTERM) == ""


PASS = whole_pass("123456")
assert PASS == frames("1234", 100) + [
    frame(text) for text in ("2345", "3456", "456 ", "56  ", "6   ", "   1", "  12", " 123")
    for _ in range(25)]

check("123456", [(50, "m", "77")], PASS + frames("77"))
check("123456", [(50, "m", "77"), (120, "m", "88"), (200, "m", "987654")],
      PASS + frames("9876", 100) + frames("8765"))
check("123456", [(350, "m", "77")], PASS * 2 + frames("77"))
check("123456", [(50, "m", "77"), (150, "m", "123456")], PASS * 2)
check("123456", [(50, "m", "")], PASS + frames(""))

for later_saves, after in ([], "C234"), ([(150, "m", "€7")], "C7"):
    check("€23456", [(50, "g", "€=C"), *later_saves], whole_pass("E23456") + frames(after), "€=E")

# Without the option, the new text appears before the old one has begun to scroll.
shop = Shop("123456")
with shop.sign() as sign:
    sign.first_frames(50)
    shop.write("m", "77")
    sign.wait_for_frame(frame("77"))
    assert sign.changes() == frames("1234") + frames("77")

# A text that stands still is replaced at once, and the new one's pass begins there.
shop = Shop("12.34")
with shop.sign(4, FINISH) as sign:
    sign.first_frames(120)
    shop.write("m", "987654")
    sign.wait_for_frame(frame("9876"))
    began = sign.frames.index(frame("9876"))
    assert began < 170
    sign.first_frames(began + 50)
    shop.write("m", "55")
    assert sign.first_frames(began + 301) == (
        frames("12.34", began) + whole_pass("987654") + frames("55"))

# A stop doesn't wait for the pass.
shop = Shop("123456")
with shop.sign(4, FINISH) as sign:
    sign.first_frames(50)
    shop.write("m", "77")
    sign.first_frames(120)
    asked = time.monotonic()
    assert sign.stop(signal.SIGTERM) == ""
    assert time.monotonic() - asked < 0.5
    assert sign.frames == PASS[:len(sign.frames)]

# This pass takes 8 s, so the wait is reported. The longest texts come and go meanwhile.
LONG = "123456789" * 2 + "12345678"
shop = Shop(LONG, f"X={'8' * MAX_PARTS}\nY={'9' * MAX_PARTS}\n")
shop.write("draft", "X" * MAX_BYTES)
shop.write("later draft", "Y" * MAX_BYTES)
with shop.sign(4, FINISH) as sign:
    sign.first_frames(20)
    saved = time.monotonic()
    shop.rename("draft", "m")
    sign.first_frames(200)
    shop.rename("later draft", "m")
    sign.expect_long_wait(HELD_BACK, saved)
    assert sign.first_frames(801) == whole_pass(LONG) + frames("9999")
    assert sign.stop(signal.SIGTERM) == ""
