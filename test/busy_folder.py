#!/usr/bin/env python3
"""Saves while other files in the same folder are written too fast for a watch to keep up."""
import contextlib
import signal
import subprocess
import threading
import time

from refusals import refuse_leases
from shapes import frame
from shop import ROLES, NumberShop


@contextlib.contextmanager
def heavy_writing(shop, sign):
    """Runs three writers, which only get the time that other scripts leave and stop by themselves.

    A fast machine may keep up with those, so the sign is also made to fall behind twice a second.
    """
    loop = "while :; do dd if=/dev/zero of=$0 count=20000 conv=notrunc status=none; done"
    writers = [subprocess.Popen(["timeout", "60", "nice", "-19", "sh", "-c", loop, f"x{number}"],
                                cwd=shop.folder) for number in range(3)]
    is_over = threading.Event()

    def hold_back():
        while not is_over.wait(0.4):
            sign.process.send_signal(signal.SIGSTOP)
            time.sleep(0.1)
            sign.process.send_signal(signal.SIGCONT)

    holder = threading.Thread(target=hold_back)
    holder.start()
    try:
        yield
    finally:
        is_over.set()
        holder.join()
        for writer in writers:
            writer.terminate()
            writer.wait()


def save_beside_heavy_writing(role):
    shop = NumberShop(role)
    with shop.sign() as sign:
        sign.wait_for_frame(frame(1111))
        with heavy_writing(shop, sign):
            sign.listen(2)
            shop.save("echo $text >m", 2222)
            sign.expect_soon(frame(2222))

            with shop.begin_save("m", f"{shop.prefix}33") as saving:
                sign.listen(2)
                saving.write("44")
            sign.expect_soon(frame(3344))

            shop.save("echo $text >t; mv t m", 5555)
            sign.expect_soon(frame(5555))
        assert sign.stop(signal.SIGTERM) == ""
        assert sign.changes() == [frame(number) for number in (1111, 2222, 3344, 5555)]


for role in ROLES:
    save_beside_heavy_writing(role)

refuse_leases()
for role in ROLES:
    save_beside_heavy_writing(role)
