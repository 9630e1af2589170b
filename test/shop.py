"""A folder in which scripts save numbers for a sign, in the message file or the glyph file."""
import os
import subprocess
import tempfile
import time
from concurrent.futures import ThreadPoolExecutor

from fake_board import Sign, write
from shapes import frame

ROLES = "message", "glyph"


class Shop:
    """The file `name` starts as 1111. If it's the glyph file, the number spells the message X."""

    def __init__(self, role, name="m"):
        self.folder = tempfile.mkdtemp(dir=".")
        self.path = f"{self.folder}/{name}"
        self.prefix = "X=" if role == "glyph" else ""
        self.files = [self.path]
        if role == "glyph":
            self.files = [f"{self.folder}/text", "--glyphs", self.path]
            write(self.files[0], "X")
        os.makedirs(os.path.dirname(self.path), exist_ok=True)
        write(self.path, f"{self.prefix}1111")

    def sign(self):
        return Sign(self.files[0], 4, "--rate", "60", *self.files[1:])

    def preview(self):
        return subprocess.run([os.environ["PROGRAM"], *self.files, "--digits", "4", "--preview"],
                              capture_output=True, timeout=10)

    def save(self, way, number):
        """Runs a shell command, in which $i is the number and $text is what to save."""
        variables = {**os.environ, "i": str(number), "text": f"{self.prefix}{number}"}
        subprocess.run(way, shell=True, cwd=self.folder, env=variables, check=True)

    def count_along(self, sign, way, period, numbers):
        """Saves each number, and checks that the sign is never three seconds behind."""
        start, replaced_at = time.monotonic(), {}
        for index, number in enumerate(numbers):
            sign.listen(start + index * period - time.monotonic())
            replaced_at[number - 1 if index else 1111] = time.monotonic()
            self.save(way, number)
        sign.wait_for_frame(frame(numbers[-1]))

        whole = {tuple(frame(number)): number for number in [1111, *numbers]}
        shown = [whole[tuple(glyphs)] for glyphs in sign.frames]
        assert shown == sorted(shown), way
        for number, at in zip(shown, sign.times):
            assert at - replaced_at.get(number, at) <= 3, f"{number} stayed up under: {way}"


def side_by_side(check, cases):
    with ThreadPoolExecutor(len(cases)) as pool:
        return list(pool.map(lambda case: check(*case), cases))
