"""A folder with a sign's files, in which a script saves them and runs the built program."""
import os
import subprocess
import tempfile
from concurrent.futures import ThreadPoolExecutor

from fake_board import Sign

MAX_BYTES = 100_000
MAX_PARTS = 128
ROLES = "message", "glyph"


class Shop:
    """The message is in the file m, and the definitions, if there are any, are in g."""

    def __init__(self, message="1111", definitions=None, message_name="m", glyph_name="g"):
        self.folder = tempfile.mkdtemp(dir=".")
        self.command = [os.environ["PROGRAM"], message_name]
        self.create(message_name, message)
        if definitions is not None:
            self.command += ["--glyphs", glyph_name]
            self.create(glyph_name, definitions)

    def path(self, name):
        return f"{self.folder}/{name}"

    def create(self, name, text):
        os.makedirs(os.path.dirname(self.path(name)), exist_ok=True)
        self.write(name, text)

    def begin_save(self, name, text):
        """Replaces what the file holds, and returns it while it's still open."""
        saving = open(self.path(name), "w", encoding="utf-8")
        saving.write(text)
        saving.flush()
        return saving

    def write(self, name, text):
        self.begin_save(name, text).close()

    def rename(self, name, new_name):
        os.rename(self.path(name), self.path(new_name))

    def replace(self, name, text):
        """Saves by renaming a new file over the old one."""
        self.write(f"{name}.draft", text)
        self.rename(f"{name}.draft", name)

    def run(self, script, **variables):
        subprocess.run(script, shell=True, cwd=self.folder, env={**os.environ, **variables},
                       check=True)

    def sign(self, digits=4, *options):
        return Sign(self.command, self.folder, digits, *options)

    def preview(self, *options):
        return subprocess.run([*self.command, *options, "--preview"], cwd=self.folder,
                              capture_output=True, encoding="utf-8", timeout=60)


class NumberShop(Shop):
    """The file `name` starts as 1111. If it's the glyph file, the number spells the message X."""

    def __init__(self, role, name="m"):
        if role == "glyph":
            self.prefix = "X="
            super().__init__("X", "X=1111", message_name="text", glyph_name=name)
        else:
            self.prefix = ""
            super().__init__("1111", message_name=name)

    def sign(self):
        return super().sign(4, "--rate", "60")

    def save(self, way, number):
        """Runs a shell command, in which $i is the number and $text is what to save."""
        self.run(way, i=str(number), text=f"{self.prefix}{number}")


def side_by_side(check, cases):
    with ThreadPoolExecutor(len(cases)) as pool:
        return list(pool.map(lambda case: check(*case), cases))
