#!/usr/bin/env python3
"""Checks that the built program takes files and spellings up to its limits, and no larger."""
import os
import signal

import reports
from shapes import frame
from shop import Shop


def too_large(name):
    return f'"{name}": it\'s larger than 100,000 bytes'


for name, role in ("m", "message"), ("g", "glyph"):
    shop = Shop("1111", "")
    with shop.sign() as sign:
        sign.wait_for_frame(frame(1111))
        shop.run(f"truncate -s 30G t; mv t {name}")
        assert sign.next_line() == reports.problem(too_large(name), role)
        sign.expect_more_frames(50)
        assert sign.stop(signal.SIGTERM) == "" and sign.changes() == [frame(1111)]

    refusal = f"refresher: {too_large(name)}\n"
    with shop.sign() as sign:
        assert sign.process.wait(30) == 1 and sign.process.stderr.read() == refusal
        sign.listen(0.1)
        assert sign.anodes == {0} and not sign.frames and sign.baud() != 115200
        preview = shop.preview(*sign.options)
        assert (preview.returncode, preview.stdout, preview.stderr) == (1, "", refusal)
    os.remove(shop.path(name))

shop = Shop()
with shop.sign() as sign:
    sign.wait_for_frame(frame(1111))
    shop.write("m", "2" * 100_000)
    sign.wait_for_frame(frame(2222))
    shop.write("m", "3" * 100_000 + "\n")
    assert sign.next_line() == reports.problem(too_large("m"))
    sign.listen(8)
    shop.write("m", "4444")
    sign.wait_for_frame(frame(4444))
    assert sign.next_line() == reports.following()
    assert sign.stop(signal.SIGTERM) == ""
    assert sign.changes() == [frame(1111), frame(2222), frame(4444)]

shop = Shop("X" * 100_000, "X=" + "8" * 128)
with shop.sign() as sign:
    sign.wait_for_frame(frame(8888))
    shop.write("g", "X=" + "9" * 129)
    assert sign.next_line() == reports.problem(
        '"g" line 1: the spelling has more than 128 parts', "glyph")
    shop.write("g", "X=" + "9" * 50_000)
    sign.listen(1)
    assert sign.stop(signal.SIGTERM) == "" and sign.changes() == [frame(8888)]
