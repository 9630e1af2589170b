#!/usr/bin/env python3
"""Checks that a signal doesn't leave a digit burning."""
import signal

from fake_board import Sign, write

write("message", "1111")
with Sign("message", 4) as sign:
    sign.wait_until(lambda: sign.frames)
    sign.process.send_signal(signal.SIGUSR1)
    sign.listen(0.5)
    assert sign.process.poll() is None or not sign.anodes, "it ended with a digit on"
