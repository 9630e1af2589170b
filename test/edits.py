#!/usr/bin/env python3
"""Edits the message file in the ways that real programs do, while the built program shows it."""
import os
import shutil
import signal

from fake_board import MAX_BYTES, MAX_PARTS, Sign, write
from shapes import frame

PATH = "shop/message"


def filled_with(numeral):
    return frame(f"{numeral:X}" * 4)


def in_place(text):
    write(PATH, text)


def by_rename(text):
    write("shop/draft", text)
    os.rename("shop/draft", PATH)


def slowly(text):
    with open(PATH, "w") as file:
        for char in text:
            sign.listen(1.3 if file.tell() == 2 else 0.1)
            file.write(char)
            file.flush()


def touched_halfway(text):
    with open(PATH, "w") as file:
        file.write(text[:2])
        file.flush()
        open(PATH, "a").close()
        sign.listen(0.3)
        file.write(text[2:])


def then_backdate(text):
    write(PATH, text)
    os.utime(PATH, (0, 0))


def by_hard_link(text):
    write("draft", text)
    os.remove(PATH)
    os.link("draft", PATH)


def by_new_symlink(text):
    write("elsewhere", text)
    os.symlink("../elsewhere", "shop/link")
    os.rename("shop/link", PATH)


def after_a_named_pipe(text):
    os.remove(PATH)
    os.mkfifo(PATH)
    sign.listen(3)
    by_rename(text)


def in_new_folder(text):
    shutil.rmtree("shop")
    sign.listen(3)
    os.mkdir("shop")
    write(PATH, text)


os.mkdir("shop")
write(PATH, "0000")
edits = [in_place, by_rename, slowly, then_backdate, by_hard_link, by_new_symlink, in_place,
         slowly, after_a_named_pipe, in_new_folder, touched_halfway]
with Sign(PATH, 4) as sign:
    sign.wait_for_frame(filled_with(0))
    for numeral, edit in enumerate(edits, 1):
        edit(f"{numeral:X}" * 4)
        sign.wait_for_frame(filled_with(numeral))
    log = sign.stop(signal.SIGTERM)
    assert sign.changes() == [filled_with(numeral) for numeral in range(len(edits) + 1)]
    assert log.splitlines() == [
        f'refresher: "{PATH}": ' + "it's a pipe, a socket or a device that can't be used here, "
        "so the sign keeps its text",
        "refresher: following the message file again",
        f'refresher: "{PATH}": no such file or folder, so the sign keeps its text',
        "refresher: following the message file again",
    ], log

# A save is under way when the program starts, or when it's interrupted before it has shown anything.
WAITING = "refresher: waiting for a save of the message file to finish\n"
with open(PATH, "w") as saving:
    saving.write("11")
    saving.flush()
    with Sign(PATH, 4) as sign:
        assert sign.process.stderr.readline() == WAITING
        sign.anodes.clear()  # The board has turned off what an earlier run left on.
        assert sign.stop(signal.SIGTERM) == "" and not sign.frames
    with Sign(PATH, 4) as sign:
        assert sign.process.stderr.readline() == WAITING
        sign.listen(1.5)
        saving.write("11")
        saving.close()
        sign.wait_for_frame(filled_with(1))
        assert sign.stop(signal.SIGTERM) == ""
        assert sign.changes() == [filled_with(1)]

# Whatever the file is called, the watch sees a save. Without it, one takes over a second to appear.
for name in b"caf\xe9", "café".encode(), b"[a]* \\\n":
    write(name, "0000")
    with Sign(name, 4) as sign:
        sign.listen(1.5)
        delays = []
        for numeral in 1, 2, 3:
            write(name, str(numeral) * 4)
            delays.append(sign.seconds_until(filled_with(numeral)))
        assert min(delays) < 0.9, (name, delays)

# Saves that come close together race with the program's reads.
write(PATH, "0000")
with Sign(PATH, 4) as sign:
    sign.listen(1.5)
    for count in range(300):
        in_place(str(count % 9) * 4)
        sign.listen([0, 0.0001, 0.001, 0.019, 0.021, 0.04][count % 6])
    in_place("9999")
    sign.wait_for_frame(filled_with(9))
    assert all(shown in [filled_with(numeral) for numeral in range(10)] for shown in sign.frames)

# The scan has to carry on while the longest texts are encoded.
write("glyphs", "".join(f"{numeral}={str(numeral) * MAX_PARTS}\n" for numeral in range(1, 5)))
with Sign(PATH, 4, "--glyphs", "glyphs") as sign:
    sign.listen(1.5)
    with sign.steady_scan("Four of the longest texts"):
        for numeral in range(1, 5):
            by_rename(str(numeral) * MAX_BYTES)
            sign.wait_for_frame(filled_with(numeral))
    assert sign.stop(signal.SIGTERM) == ""
