#!/usr/bin/env python3
"""Stops the built program while something holds it up, and sends it more stop signals meanwhile."""
import itertools
import os
import resource
import signal
import termios
import time
from signal import SIGHUP, SIGINT, SIGQUIT, SIGTERM, SIGXCPU

import reports
from fake_board import ending
from shop import Shop

STOPS = SIGINT, SIGTERM, SIGHUP, SIGQUIT, SIGXCPU


def stall(sign):
    sign.wait_until_lit()
    termios.tcflow(sign.slave, termios.TCOOFF)
    sign.listen(0.2)


def hail(sign, seconds):
    """Sends every stop signal over and over, for that long or until the program has ended."""
    end = time.monotonic() + seconds
    for number in itertools.cycle(STOPS):
        if time.monotonic() > end or sign.process.poll() is not None:
            return
        sign.process.send_signal(number)
        sign.listen(0.0001)


resource.setrlimit(resource.RLIMIT_CORE, (0, 0))
shop = Shop()
for second in SIGINT, SIGTERM:
    with shop.sign() as sign:
        stall(sign)
        sign.process.send_signal(SIGINT)
        sign.listen(0.5)
        sign.process.send_signal(second)
        sign.listen(0.3)
        termios.tcflow(sign.slave, termios.TCOON)
        assert sign.expect_stop(SIGINT) == ""

    with shop.sign() as sign:
        stall(sign)
        asked = time.monotonic()
        sign.process.send_signal(SIGINT)
        sign.listen(0.5)
        sign.process.send_signal(second)
        assert sign.process.wait(30) == -SIGINT
        assert time.monotonic() - asked < 3 and not sign.is_reserved()
        assert sign.process.stderr.read() == "refresher: the board has stopped taking commands\n"

# Whichever signal is first decides how the program ends, whatever follows it up to the last moment.
for first in STOPS:
    with shop.sign() as sign:
        stall(sign)
        sign.process.send_signal(first)
        sign.listen(0.1)
        hail(sign, 0.3)
        termios.tcflow(sign.slave, termios.TCOON)
        hail(sign, 10)
        assert sign.expect_stop(first) == ""

    with open(shop.path("m"), "a"), shop.sign() as sign:
        assert sign.next_line() == reports.WAITING_TO_START
        sign.process.send_signal(first)
        sign.listen(0.1)
        hail(sign, 10)
        assert sign.process.poll() == ending(first) and sign.process.stderr.read() == ""

# A report that can't be written holds up the end for five seconds, no more and no less.
for first in SIGINT, SIGXCPU:
    doomed = Shop()
    with doomed.sign() as sign:
        sign.wait_until_lit()
        sign.block_log()
        os.remove(doomed.path("m"))
        sign.listen(3)
        asked = time.monotonic()
        sign.process.send_signal(first)
        sign.listen(0.1)
        hail(sign, 10)
        assert 5 <= time.monotonic() - asked < 7
        sign.expect_stop(first)

# A signal that the program was started to ignore, as by nohup or a script's &, doesn't stop it.
for ignored in STOPS:
    usual = signal.signal(ignored, signal.SIG_IGN)
    with shop.sign() as sign:
        signal.signal(ignored, usual)
        sign.wait_until_lit()
        sign.process.send_signal(ignored)
        sign.listen(0.2)
        log = sign.stop(SIGINT if ignored == SIGTERM else SIGTERM)
        # At a SIGQUIT that the program doesn't catch, the runtime lists its tasks.
        assert log.startswith("waits: ") if ignored == SIGQUIT else log == ""
