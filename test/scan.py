#!/usr/bin/env python3
"""Checks what the built program sends down a real terminal device."""
import os
import signal
import statistics
import subprocess

from shapes import frame
from shop import Shop


def pairs(*texts):
    return [frame(text, 2) for text in texts]


# Digit 10's number is a line feed, which a terminal would change if it weren't raw. The board's
# chatter mustn't be echoed, or pause the line, and Ctrl-Z mustn't pause the scan.
shop = Shop("1.7€\n")
for stop in signal.SIGTERM, signal.SIGINT, signal.SIGHUP, signal.SIGQUIT:
    with shop.sign(12) as sign:
        sign.wait_until_lit()
        os.write(sign.master, b"booting\x13\x03\n")
        sign.process.send_signal(signal.SIGTSTP)
        sign.first_frames(50)
        assert sign.baud() == 115200
        assert sign.stop(stop) == ""
        assert sign.changes() == [frame("1.7≡", 12)]

shop = Shop("123")
with shop.sign(2, "--speed", "20", "--rate", "80") as sign:
    sign.first_frames(80)
    assert sign.changes()[:7] == pairs("12", "23", "3 ", "  ", " 1", "12", "23")
    assert sign.frames[15:21] == pairs("12") + pairs("23") * 4 + pairs("3 ")
    period = statistics.median(b - a for a, b in zip(sign.times, sign.times[1:]))
    assert 0.010 < period < 0.016, f"a frame took {period} s, and not 1/80"

# At 100 frames a second, these steps would be 14.3, 12.5, 16.7 and 1.7 frames.
for speed, step in (7, 14), (8, 13), (6, 17), (60, 2):
    with shop.sign(2, "--speed", str(speed)) as sign:
        assert sign.first_frames(5 * step + 1) == (
            pairs("12") * 4 * step + pairs("23") * step + pairs("3 ")), speed

shop = Shop("W" * 128)
with shop.sign(128, "--segments", "14", "--baud", "921600") as sign:
    sign.first_frames(20)
    assert sign.stop(signal.SIGTERM) == ""
    assert sign.changes() == [[0x2836] * 128]

# A second copy is refused, even as root, before it has sent anything or changed the line's speed.
# The device stays reserved until the first copy stops.
with shop.sign(4, "--baud", "57600") as sign:
    sign.wait_until_lit()
    device = os.ttyname(sign.slave)
    other = Shop("2222")
    with subprocess.Popen([*other.command, "--device", device, "--digits", "4"], cwd=other.folder,
                          stderr=subprocess.PIPE, text=True) as second:
        try:
            sign.wait_until(lambda: second.poll() is not None)
        finally:
            second.kill()
        assert second.returncode == 1
        assert second.stderr.read() == f'refresher: "{device}": ' + "it's busy\n"
    assert sign.baud() == 57600 and sign.is_reserved()
    assert sign.stop(signal.SIGTERM) == ""
    assert sign.changes() == [frame("≡≡≡≡")]

with shop.sign() as sign:
    sign.wait_until_lit()
    os.close(sign.master)
    assert sign.process.wait(30) == 1
    assert sign.process.stderr.read() == "refresher: the board is disconnected\n"

# Nothing reads this one's line, so it fills up.
with shop.sign(128, "--baud", "921600") as sign:
    assert sign.process.wait(30) == 1
    assert sign.process.stderr.read() == "refresher: the board has stopped taking commands\n"
    assert not sign.is_reserved()
