#!/usr/bin/env python3
"""Sends every signal that Linux has, and checks that none leaves a digit burning."""
import resource
import signal

from shop import Shop


def named(names):
    return {signal.Signals["SIG" + name] for name in names.split()}


# README.md leaves these to the board, since Stet can't catch them.
UNCATCHABLE = named("KILL STOP TTIN TTOU ABRT BUS FPE ILL SEGV STKFLT SYS TRAP")
STOPS = named("INT TERM HUP QUIT XCPU")


resource.setrlimit(resource.RLIMIT_CORE, (0, 0))
shop = Shop()

# Ending by SIGQUIT races with the runtime's own handling of it, so that's tried many times.
for _ in range(50):
    with shop.sign() as sign:
        sign.wait_until_lit()
        assert sign.stop(signal.SIGQUIT) == ""

for number in sorted(signal.valid_signals() - UNCATCHABLE):
    with shop.sign() as sign:
        sign.wait_until_lit()
        if number in STOPS:
            assert sign.stop(number) == ""
            continue
        sign.process.send_signal(number)
        sign.listen(0.05)
        sign.expect_more_frames(5)
        assert sign.stop(signal.SIGTERM) == ""
