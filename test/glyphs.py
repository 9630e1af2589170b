#!/usr/bin/env python3
"""Runs the built program with a glyph file, and previews it beside the running sign."""
import signal
import time

import reports
from fake_board import POINT
from refusals import refuse_watches
from shapes import frame
from shop import Shop

DEFINITIONS = "é=E\n€=EUR\n,=.\nM={abef}{abcf}\n!={b}.\n"


def preview_beside(shop, sign):
    """Runs the sign's own command line again, with --preview added."""
    return sign.listen_during(lambda: shop.preview(*sign.options))


def read_back(drawing, digits):
    """Returns the glyphs in a preview's first row of seven-segment digits."""
    places = [(0, 1), (1, 2), (2, 2), (2, 1), (2, 0), (1, 0), (1, 1), (2, 3)]
    bits = [1, 2, 4, 8, 16, 32, 64, POINT]
    lines = [line.ljust(4 * digits) for line in drawing.splitlines()]
    return [sum(bit for bit, (line, column) in zip(bits, places)
                if lines[line][4 * digit + column] != " ") for digit in range(digits)]


def still_frame(message, definitions, digits, *options):
    """Returns the one frame of a text that fits, and checks that a preview leaves it alone."""
    shop = Shop(message, definitions)
    with shop.sign(digits, *options) as sign:
        sign.wait_until_lit()
        drawing = preview_beside(shop, sign).stdout
        assert drawing.endswith(f" of {digits} digits: stands still\n")
        sign.expect_more_frames(10)
        assert sign.is_reserved() and sign.stop(signal.SIGTERM) == ""
        [shown] = sign.changes()
        assert options or read_back(drawing, digits) == shown
        return shown


assert still_frame("Café 3,50 €", DEFINITIONS, 16) == still_frame("CafE 3.50 EUR", "", 16)
assert still_frame("M!.", DEFINITIONS, 4) == [0x33, 0x27, 0x02 | POINT, POINT]
assert still_frame("m", DEFINITIONS, 1) == frame("≡", 1)
assert still_frame("=-", "é=E\n\n=={g}\n", 2) == [0x40, 0x40]
assert still_frame("1½:", "1={cb}\n½=1/2\n:={g}\n", 5, "--segments", "14") == [
    low | high << 7 for low, high in [(0x06, 0), (0x06, 0x08), (0, 0x18), (0x5B, 1), (0x40, 1)]]

shop = Shop("OPEN", DEFINITIONS)
with shop.sign(8) as sign:
    sign.wait_until_lit()
    preview = preview_beside(shop, sign)
    assert preview.returncode == 0 and preview.stderr == ""
    assert preview.stdout.splitlines()[-1] == "4 of 8 digits: stands still"

shop = Shop("M!.", DEFINITIONS)
with shop.sign(3) as sign:
    sign.wait_for_frame([0x27, 0x02 | POINT, POINT])

shop = Shop("OPEN", "é=E\n\nx={h}\n")
with shop.sign() as sign:
    assert sign.process.wait(30) == 1
    sign.listen(0.1)
    assert sign.anodes == {0} and not sign.frames and not sign.is_reserved()
    assert sign.process.stderr.read().startswith('refresher: "g" line 3: ')

shop = Shop("€5", "€=E\n")
with shop.sign() as sign:
    sign.wait_for_frame(frame("E5"))
    shop.write("g", "€=EUR\n")
    sign.wait_for_frame(frame("EUR5"))
    shop.write("g", "€={z}\n")
    assert sign.next_line() == reports.problem(
        '"g" line 1: "z" isn\'t one of the segments a to g', "glyph")
    shop.write("m", "€7")
    sign.wait_for_frame(frame("EUR7"))
    shop.write("g", "€=E\n")
    sign.wait_for_frame(frame("E7"))
    assert sign.stop(signal.SIGXCPU) == reports.following("glyph")
    assert sign.changes() == [frame(text) for text in ("E5", "EUR5", "EUR7", "E7")]

# At two steps a second, each save comes while the text is on its way.
shop = Shop("CAFé 1234567890", DEFINITIONS)
with shop.sign(4, "--speed", "2") as sign:
    for seen, definitions in [("AFE ", DEFINITIONS + "$=S\n"),
                              ("E 12", DEFINITIONS.replace("é=E", "é={adefg}") + "$=S\n"),
                              ("1234", DEFINITIONS.replace("é=E", "é=c") + "$=S\n")]:
        sign.wait_until(lambda: frame(seen) in sign.frames)
        shop.write("g", definitions)
    sign.wait_for_frame(frame("CAFc"))
    assert sign.changes()[:6] == [frame("CAFE 1234"[at:at + 4]) for at in range(6)]
    assert sign.stop(signal.SIGTERM) == ""

for has_watch in True, False:
    if not has_watch:
        refuse_watches()
    shop = Shop("€5", "€=C\n")
    with shop.sign() as sign:
        sign.wait_for_frame(frame("C5"))
        if not has_watch:
            assert sorted(sign.next_line() for _ in range(2)) == [
                reports.no_watch("glyph"), reports.no_watch("message")]
        began = time.monotonic()
        with shop.begin_save("g", "€=E") as saving:
            sign.listen(1)
            shop.write("m", "€7")
            sign.expect_long_wait(reports.being_written("glyph"), began)
            sign.listen(began + 10 - time.monotonic())
            saving.write("UR")
        sign.wait_for_frame(frame("EUR7"))
        assert sign.stop(signal.SIGTERM) == reports.following("glyph")
        assert sign.changes() == [frame(text) for text in ("C5", "C7", "EUR7")]
