#!/usr/bin/env python3
"""Stops the built program while something holds it up, and sends it more stop signals meanwhile."""
import termios
import time
from signal import SIGINT, SIGTERM

from fake_board import Sign, write


def stall(sign):
    sign.wait_until(lambda: sign.frames)
    termios.tcflow(sign.slave, termios.TCOOFF)
    sign.listen(0.2)


write("message", "1111")
for second in SIGINT, SIGTERM:
    with Sign("message", 4) as sign:
        stall(sign)
        sign.process.send_signal(SIGINT)
        sign.listen(0.5)
        sign.process.send_signal(second)
        sign.listen(0.3)
        termios.tcflow(sign.slave, termios.TCOON)
        assert sign.expect_stop(SIGINT) == ""

    with Sign("message", 4) as sign:
        stall(sign)
        asked = time.monotonic()
        sign.process.send_signal(SIGINT)
        sign.listen(0.5)
        sign.process.send_signal(second)
        assert sign.process.wait(30) == -SIGINT
        assert time.monotonic() - asked < 3 and not sign.is_reserved()
        assert sign.process.stderr.read() == "refresher: the board has stopped taking commands\n"
