#!/usr/bin/env python3
"""Edits the message file in the ways that real programs do, while the built program shows it."""
import os
import shutil
import signal

import reports
from shapes import frame
from shop import Shop

NAME = "texts/message"
shop = Shop("0000", message_name=NAME)
PATH = shop.path(NAME)


def filled_with(numeral):
    return frame(f"{numeral:X}" * 4)


def in_place(text):
    shop.write(NAME, text)


def by_rename(text):
    shop.replace(NAME, text)


def slowly(text):
    with open(PATH, "w") as file:
        for char in text:
            sign.listen(1.3 if file.tell() == 2 else 0.1)
            file.write(char)
            file.flush()


def touched_halfway(text):
    with shop.begin_save(NAME, text[:2]) as file:
        open(PATH, "a").close()
        sign.listen(0.3)
        file.write(text[2:])


def then_backdate(text):
    shop.write(NAME, text)
    os.utime(PATH, (0, 0))


def by_hard_link(text):
    shop.write("draft", text)
    os.remove(PATH)
    os.link(shop.path("draft"), PATH)


def by_new_symlink(text):
    shop.write("elsewhere", text)
    os.symlink("../elsewhere", shop.path("texts/link"))
    shop.rename("texts/link", NAME)


def after_a_named_pipe(text):
    os.remove(PATH)
    os.mkfifo(PATH)
    sign.listen(3)
    by_rename(text)


def in_new_folder(text):
    shutil.rmtree(shop.path("texts"))
    sign.listen(3)
    shop.create(NAME, text)


edits = [in_place, by_rename, slowly, then_backdate, by_hard_link, by_new_symlink, in_place,
         slowly, after_a_named_pipe, in_new_folder, touched_halfway]
with shop.sign() as sign:
    sign.wait_for_frame(filled_with(0))
    for numeral, edit in enumerate(edits, 1):
        edit(f"{numeral:X}" * 4)
        sign.wait_for_frame(filled_with(numeral))
    log = sign.stop(signal.SIGTERM)
    assert sign.changes() == [filled_with(numeral) for numeral in range(len(edits) + 1)]
    assert log == "".join([
        reports.problem(f'"{NAME}": it\'s a pipe, a socket or a device that can\'t be used here'),
        reports.following(),
        reports.problem(f'"{NAME}": no such file or folder'),
        reports.following(),
    ]), log

# The message's folder isn't told of a save through a hard link in another.
linked = Shop()
linked.run("mkdir a; ln m a/h")
with linked.sign() as sign:
    sign.wait_for_frame(frame(1111))
    linked.write("a/h", "2222")
    sign.expect_soon(frame(2222))
    assert sign.stop(signal.SIGTERM) == "" and sign.changes() == [frame(1111), frame(2222)]

# A folder takes the file's place for a while.
displaced = Shop()
with displaced.sign() as sign:
    sign.wait_for_frame(frame(1111))
    displaced.run("rm m; mkdir m")
    assert sign.next_line() == reports.problem('"m": it\'s a folder')
    sign.listen(2)
    displaced.run("rmdir m; echo 3333 >m")
    sign.expect_soon(frame(3333))
    assert sign.next_line() == reports.following()
    assert sign.stop(signal.SIGTERM) == "" and sign.changes() == [frame(1111), frame(3333)]

# Whatever the file is called, the watch sees a save. Without it, one takes over a second to appear.
for name in os.fsdecode(b"caf\xe9"), "café", "[a]* \\\n":
    odd_shop = Shop("0000", message_name=name)
    with odd_shop.sign() as sign:
        sign.listen(1.5)
        delays = []
        for numeral in 1, 2, 3:
            odd_shop.write(name, str(numeral) * 4)
            delays.append(sign.seconds_until(filled_with(numeral)))
        assert min(delays) < 0.9, (name, delays)

# Saves that come close together race with the program's reads.
shop.write(NAME, "0000")
with shop.sign() as sign:
    sign.listen(1.5)
    for count in range(300):
        in_place(str(count % 9) * 4)
        sign.listen([0, 0.0001, 0.001, 0.019, 0.021, 0.04][count % 6])
    in_place("9999")
    sign.wait_for_frame(filled_with(9))
    assert all(shown in [filled_with(numeral) for numeral in range(10)] for shown in sign.frames)
