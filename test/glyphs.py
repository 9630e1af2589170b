#!/usr/bin/env python3
"""Runs the built program with a glyph file, and previews it beside the running sign."""
import signal
import subprocess
import time

from fake_board import POINT, Sign, write
from refusals import refuse_watches
from shapes import frame

SHOP = "é=E\n€=EUR\n,=.\nM={abef}{abcf}\n!={b}.\n"
GLYPHS = "--glyphs", "glyphs"
FOLLOWING = "refresher: following the glyph file again\n"


def start(message, definitions, digits, *options):
    write("message", message)
    write("glyphs", definitions)
    return Sign("message", digits, *GLYPHS, *options)


def preview(sign):
    """Runs the sign's own command line again, with --preview added."""
    with subprocess.Popen([*sign.process.args, "--preview"], text=True,
                          stdout=subprocess.PIPE, stderr=subprocess.PIPE) as process:
        sign.wait_until(lambda: process.poll() is not None)
        return process.returncode, process.stdout.read(), process.stderr.read()


def read_back(drawing, digits):
    """Returns the glyphs in a preview's first row of seven-segment digits."""
    places = [(0, 1), (1, 2), (2, 2), (2, 1), (2, 0), (1, 0), (1, 1), (2, 3)]
    bits = [1, 2, 4, 8, 16, 32, 64, POINT]
    lines = [line.ljust(4 * digits) for line in drawing.splitlines()]
    return [sum(bit for bit, (line, column) in zip(bits, places)
                if lines[line][4 * digit + column] != " ") for digit in range(digits)]


def still_frame(message, definitions, digits, *options):
    """Returns the one frame of a text that fits, and checks that a preview leaves it alone."""
    with start(message, definitions, digits, *options) as sign:
        sign.wait_until_lit()
        _, drawing, _ = preview(sign)
        assert drawing.endswith(f" of {digits} digits: stands still\n")
        sign.expect_more_frames(10)
        assert sign.is_reserved() and sign.stop(signal.SIGTERM) == ""
        [shown] = sign.changes()
        assert options or read_back(drawing, digits) == shown
        return shown


assert still_frame("Café 3,50 €", SHOP, 16) == still_frame("CafE 3.50 EUR", "", 16)
assert still_frame("M!.", SHOP, 4) == [0x33, 0x27, 0x02 | POINT, POINT]
assert still_frame("m", SHOP, 1) == frame("≡", 1)
assert still_frame("=-", "é=E\n\n=={g}\n", 2) == [0x40, 0x40]
assert still_frame("1½:", "1={cb}\n½=1/2\n:={g}\n", 5, "--segments", "14") == [
    low | high << 7 for low, high in [(0x06, 0), (0x06, 0x08), (0, 0x18), (0x5B, 1), (0x40, 1)]]

with start("OPEN", SHOP, 8) as sign:
    sign.wait_until_lit()
    exit_code, drawing, log = preview(sign)
    assert (exit_code, drawing.splitlines()[-1], log) == (0, "4 of 8 digits: stands still", "")

with start("M!.", SHOP, 3) as sign:
    sign.wait_for_frame([0x27, 0x02 | POINT, POINT])

with start("OPEN", "é=E\n\nx={h}\n", 4) as sign:
    assert sign.process.wait(30) == 1
    sign.listen(0.1)
    assert sign.anodes == {0} and not sign.frames and not sign.is_reserved()
    assert sign.process.stderr.read().startswith('refresher: "glyphs" line 3: ')

with start("€5", "€=E\n", 4) as sign:
    sign.wait_for_frame(frame("E5"))
    write("glyphs", "€=EUR\n")
    sign.wait_for_frame(frame("EUR5"))
    write("glyphs", "€={z}\n")
    assert sign.next_line() == ('refresher: "glyphs" line 1: "z" isn\'t one of the segments a to g, '
                                "so the sign keeps its glyphs\n")
    write("message", "€7")
    sign.wait_for_frame(frame("EUR7"))
    write("glyphs", "€=E\n")
    sign.wait_for_frame(frame("E7"))
    assert sign.stop(signal.SIGXCPU) == FOLLOWING
    assert sign.changes() == [frame(text) for text in ("E5", "EUR5", "EUR7", "E7")]

# At two steps a second, each save comes while the text is on its way.
with start("CAFé 1234567890", SHOP, 4, "--speed", "2") as sign:
    for seen, definitions in [("AFE ", SHOP + "$=S\n"),
                              ("E 12", SHOP.replace("é=E", "é={adefg}") + "$=S\n"),
                              ("1234", SHOP.replace("é=E", "é=c") + "$=S\n")]:
        sign.wait_until(lambda: frame(seen) in sign.frames)
        write("glyphs", definitions)
    sign.wait_for_frame(frame("CAFc"))
    assert sign.changes()[:6] == [frame("CAFE 1234"[at:at + 4]) for at in range(6)]
    assert sign.stop(signal.SIGTERM) == ""

for has_watch in True, False:
    if not has_watch:
        refuse_watches()
    with start("€5", "€=C\n", 4) as sign:
        sign.wait_for_frame(frame("C5"))
        if not has_watch:
            assert sorted(sign.next_line() for _ in range(2)) == [
                f"refresher: the {name} file can't be watched, so it's being checked every second\n"
                for name in ("glyph", "message")]
        began = time.monotonic()
        with open("glyphs", "w", encoding="utf-8") as saving:
            saving.write("€=E")
            saving.flush()
            sign.listen(1)
            write("message", "€7")
            sign.expect_long_wait(
                "refresher: the glyph file is still being written, so the sign keeps its glyphs\n",
                began)
            sign.listen(began + 10 - time.monotonic())
            saving.write("UR")
        sign.wait_for_frame(frame("EUR7"))
        assert sign.stop(signal.SIGTERM) == FOLLOWING
        assert sign.changes() == [frame(text) for text in ("C5", "C7", "EUR7")]
