#!/usr/bin/env python3
"""Gives the built program files and spellings that are at its limits, and far beyond them."""
import os
import signal
import subprocess

from fake_board import Sign, write
from shapes import frame

GLYPHS = "--glyphs", "g"


def too_large(name, ending=""):
    return f'refresher: "{name}": it\'s larger than 100,000 bytes{ending}\n'


for name, kept in ("m", "text"), ("g", "glyphs"):
    write("m", "1111")
    write("g", "")
    with Sign("m", 4, *GLYPHS) as sign:
        sign.wait_for_frame(frame(1111))
        write("t", "")
        os.truncate("t", 30 << 30)
        os.rename("t", name)
        assert sign.next_line() == too_large(name, f", so the sign keeps its {kept}")
        sign.expect_more_frames(50)
        assert sign.stop(signal.SIGTERM) == "" and sign.changes() == [frame(1111)]

    with Sign("m", 4, *GLYPHS) as sign:
        assert sign.process.wait(30) == 1 and sign.process.stderr.read() == too_large(name)
        sign.listen(0.1)
        assert sign.anodes == {0} and not sign.frames and sign.baud() != 115200
        preview = subprocess.run([*sign.process.args, "--preview"], capture_output=True, text=True)
        assert (preview.returncode, preview.stdout, preview.stderr) == (1, "", too_large(name))
    os.remove(name)

write("m", "1111")
with Sign("m", 4) as sign:
    sign.wait_for_frame(frame(1111))
    write("m", "2" * 100_000)
    sign.wait_for_frame(frame(2222))
    write("m", "3" * 100_000 + "\n")
    assert sign.next_line() == too_large("m", ", so the sign keeps its text")
    sign.listen(8)
    write("m", "4444")
    sign.wait_for_frame(frame(4444))
    assert sign.next_line() == "refresher: following the message file again\n"
    assert sign.stop(signal.SIGTERM) == "" and sign.changes() == [frame(1111), frame(2222), frame(4444)]

write("m", "X" * 100_000)
write("g", "X=" + "8" * 128)
with Sign("m", 4, *GLYPHS) as sign:
    sign.wait_for_frame(frame(8888))
    write("g", "X=" + "9" * 129)
    assert sign.next_line() == ('refresher: "g" line 1: the spelling has more than 128 parts, '
                                "so the sign keeps its glyphs\n")
    write("g", "X=" + "9" * 50_000)
    sign.listen(1)
    assert sign.stop(signal.SIGTERM) == "" and sign.changes() == [frame(8888)]
