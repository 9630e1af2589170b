#!/usr/bin/env python3
"""Checks that the largest inputs leave the scan steady, and previews nearly all of Unicode."""
import signal

from shapes import frame
from shop import MAX_BYTES, MAX_PARTS, Shop

ONES, EIGHTS = frame(1111), frame(8888)
CHARS = [chr(code) for code in range(0x80, 0x110000)
         if code != 0xFFFD and not 0xD800 <= code < 0xE000]


def as_much_as_fits(text):
    return text.encode()[:MAX_BYTES].decode(errors="ignore")


def largest_glyph_file(spelling):
    """Gives X the longest spelling, and fills the file with as many other definitions as fit."""
    lines = f"X={spelling * MAX_PARTS}\n" + "".join(f"{char}=1\n" for char in CHARS[:MAX_BYTES])
    return as_much_as_fits(lines).rpartition("\n")[0]


# The scan has to carry on while the longest texts are encoded.
shop = Shop("9999", "".join(f"{numeral}={numeral * MAX_PARTS}\n" for numeral in "1234"))
with shop.sign() as sign:
    sign.listen(1.5)
    with sign.steady_scan("Four of the longest texts"):
        for numeral in "1234":
            shop.replace("m", numeral * MAX_BYTES)
            sign.wait_for_frame(frame(numeral * 4))
    assert sign.stop(signal.SIGTERM) == ""

# It also has to while the glyph file is read, and the text is spelled again.
shop = Shop("X" * MAX_BYTES, largest_glyph_file("1"))
with shop.sign() as sign:
    sign.wait_for_frame(ONES)
    sign.listen(2)
    with sign.steady_scan("Four of the largest glyph files"):
        for spelling, shown in [("{abcdefg}", EIGHTS), ("1", ONES)] * 2:
            shop.replace("g", largest_glyph_file(spelling))
            sign.wait_for_frame(shown)
    assert sign.stop(signal.SIGTERM) == ""
    assert sign.changes() == [ONES, EIGHTS, ONES, EIGHTS, ONES]

# A character takes four bytes at most, and each comes twice.
for at in range(0, len(CHARS), MAX_BYTES // 8):
    chars = CHARS[at:at + MAX_BYTES // 8]
    preview = Shop("".join(chars) * 2).preview("--digits", "16")
    assert preview.returncode == 3
    assert preview.stdout.endswith(f"\n{2 * len(chars)} of 16 digits: scrolls\n")
    named = [int(line.split()[4][2:], 16) for line in preview.stderr.split("\n")[:-1]]
    assert named == [ord(char) for char in chars if char != "°"]
