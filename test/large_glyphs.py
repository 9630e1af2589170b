#!/usr/bin/env python3
"""Gives the built program the largest glyph files and texts, and previews nearly all of Unicode."""
import os
import signal
import subprocess

from fake_board import MAX_BYTES, MAX_PARTS, Sign, write
from shapes import frame

ONES, EIGHTS = frame(1111), frame(8888)
CHARS = [chr(code) for code in range(0x80, 0x110000)
         if code != 0xFFFD and not 0xD800 <= code < 0xE000]


def as_much_as_fits(text):
    return text.encode()[:MAX_BYTES].decode(errors="ignore")


def save_glyphs(spelling):
    """Gives X the longest spelling, and fills the file with as many other definitions as fit."""
    lines = f"X={spelling * MAX_PARTS}\n" + "".join(f"{char}=1\n" for char in CHARS[:MAX_BYTES])
    write("draft", as_much_as_fits(lines).rpartition("\n")[0])
    os.rename("draft", "glyphs")


# The scan has to carry on while the glyph file is read, and the text is spelled again.
write("message", "X" * MAX_BYTES)
save_glyphs("1")
with Sign("message", 4, "--glyphs", "glyphs") as sign:
    sign.wait_for_frame(ONES)
    sign.listen(2)
    with sign.steady_scan("Four of the largest glyph files"):
        for spelling, shown in [("{abcdefg}", EIGHTS), ("1", ONES)] * 2:
            save_glyphs(spelling)
            sign.wait_for_frame(shown)
    assert sign.stop(signal.SIGTERM) == ""
    assert sign.changes() == [ONES, EIGHTS, ONES, EIGHTS, ONES]

# A character takes four bytes at most, and each comes twice.
for at in range(0, len(CHARS), MAX_BYTES // 8):
    chars = CHARS[at:at + MAX_BYTES // 8]
    write("message", "".join(chars) * 2)
    preview = subprocess.run([os.environ["PROGRAM"], "message", "--digits", "16", "--preview"],
                             capture_output=True, timeout=60)
    assert preview.returncode == 3
    assert preview.stdout.endswith(f"\n{2 * len(chars)} of 16 digits: scrolls\n".encode())
    named = [int(line.split()[4][2:], 16) for line in preview.stderr.split(b"\n")[:-1]]
    assert named == [ord(char) for char in chars if char != "°"]
