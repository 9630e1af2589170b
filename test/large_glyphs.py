#!/usr/bin/env python3
"""Gives the built program a glyph file that defines nearly all of Unicode, and huge texts."""
import os
import signal
import subprocess
import time

from fake_board import Sign, write

ONES, EIGHTS = [0x06] * 4, [0x7F] * 4
CHARS = [chr(code) for code in range(0x80, 0x110000)
         if code != 0xFFFD and not 0xD800 <= code < 0xE000]


def save_glyphs(spelling):
    write("draft", "".join(f"{char}={spelling}\n" for char in CHARS))
    os.rename("draft", "glyphs")


# The scan has to carry on while the glyph file is read, and the text is spelled again.
write("message", "".join(CHARS) * 10)
save_glyphs("1")
with Sign("message", 4, "--glyphs", "glyphs") as sign:
    sign.wait_for_frame(ONES)
    sign.listen(2)
    save_glyphs("{abcdefg}8")
    sign.listen(0.01)
    start, frames_before = time.monotonic(), len(sign.frames)
    sign.wait_for_frame(EIGHTS)
    seconds = time.monotonic() - start
    rate = (len(sign.frames) - frames_before) / seconds
    print(f"{len(CHARS)} definitions took {seconds:.2f} s to appear, at {rate:.0f} frames a second")
    assert rate > 50
    assert sign.stop(signal.SIGTERM) == ""
    assert sign.changes() == [ONES, EIGHTS]

write("message", "".join(CHARS) * 2)
preview = subprocess.run([os.environ["PROGRAM"], "message", "--digits", "16", "--preview"],
                         capture_output=True, timeout=60)
assert preview.returncode == 3
assert preview.stdout.endswith(f"\n{2 * len(CHARS)} of 16 digits: scrolls\n".encode())
named = [int(line.split()[4][2:], 16) for line in preview.stderr.split(b"\n")[:-1]]
assert named == [ord(char) for char in CHARS if char != "°"]
