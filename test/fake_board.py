"""A controller board on a pseudo-terminal, written from README.md's table of commands."""
import contextlib
import fcntl
import os
import select
import struct
import subprocess
import time
from concurrent.futures import ThreadPoolExecutor
from signal import SIGXCPU

POINT = 1 << 14
TCGETS2 = 0x802C542A
TIOCGEXCL = 0x80045440


class Sign:
    """Runs the program against a board that checks every command, and keeps the frames."""

    def __init__(self, command, folder, digits, *options):
        self.master, self.slave = os.openpty()
        self.digits = digits
        self.unread = b""
        self.anodes = {0}  # An earlier run may have left one on.
        self.latched = None
        self.partial = []
        self.frames = []
        self.times = []
        self.options = ["--device", os.ttyname(self.slave), "--digits", str(digits), *options]
        self.process = subprocess.Popen([*command, *self.options], cwd=folder,
                                        stderr=subprocess.PIPE, text=True, process_group=0)

    def __enter__(self):
        return self

    def __exit__(self, *_):
        self.process.kill()
        self.process.wait()

    def baud(self):
        """The program sets the speed as a number, which tcgetattr can't report."""
        return struct.unpack_from("I", fcntl.ioctl(self.slave, TCGETS2, bytes(44)), 40)[0]

    def is_reserved(self):
        """Whether exclusive mode is set. It outlasts the program, since the device is open here."""
        return fcntl.ioctl(self.slave, TIOCGEXCL, bytes(4)) != bytes(4)

    def obey(self, code, data):
        assert all(byte < 0x80 for byte in data), "a command is cut short"
        if code == 0x80:
            self.anodes.clear()
        elif code == 0xA0:
            assert self.latched is not None, "an enable has no latch of its own"
            assert data[0] == len(self.partial), "a digit is out of order"
            self.anodes.add(data[0])
            self.partial.append(self.latched)
            self.latched = None
            if len(self.partial) == self.digits:
                self.frames.append(self.partial)
                self.times.append(time.monotonic())
                self.partial = []
        else:
            assert not self.anodes, "a latch was made while an anode was on"
            self.latched = data[0] | data[1] << 7 | (POINT if code == 0x91 else 0)

    def listen(self, seconds):
        end = time.monotonic() + seconds
        while (left := end - time.monotonic()) > 0:
            if not select.select([self.master], [], [], left)[0]:
                return
            data, at = self.unread + os.read(self.master, 65536), 0
            while at < len(data):
                size = {0x80: 1, 0x90: 3, 0x91: 3, 0xA0: 2}[data[at]]
                if at + size > len(data):
                    break
                self.obey(data[at], data[at + 1:at + size])
                at += size
            self.unread = data[at:]

    def wait_until(self, is_done):
        end = time.monotonic() + 30
        while not is_done():
            assert time.monotonic() < end, f"gave up at {self.frames[-1:]}"
            self.listen(0.01)

    def listen_during(self, action):
        """Returns the action's result. A board that wasn't read meanwhile would count as lost."""
        with ThreadPoolExecutor(1) as pool:
            outcome = pool.submit(action)
            self.wait_until(outcome.done)
            return outcome.result()

    def wait_for_frame(self, frame):
        self.wait_until(lambda: self.frames[-1:] == [frame])

    def first_frames(self, count):
        self.wait_until(lambda: len(self.frames) >= count)
        return self.frames[:count]

    def wait_until_lit(self):
        self.first_frames(1)

    def expect_more_frames(self, count):
        goal = len(self.frames) + count
        self.wait_until(lambda: len(self.frames) >= goal or self.process.poll() is not None)
        assert self.process.poll() is None, f"{self.process.returncode} with {self.anodes} on"

    def seconds_until(self, frame):
        start = time.monotonic()
        self.wait_for_frame(frame)
        return time.monotonic() - start

    def expect_soon(self, frame):
        """Checks that a save appears within the three seconds that README.md allows."""
        seconds = self.seconds_until(frame)
        assert seconds < 3, f"{frame} took {seconds:.1f} s"

    @contextlib.contextmanager
    def steady_scan(self, what):
        """Checks that at least half of the usual frames are sent during the block."""
        start, frames_before = time.monotonic(), len(self.frames)
        yield
        seconds = time.monotonic() - start
        rate = (len(self.frames) - frames_before) / seconds
        print(f"{what}: {seconds:.2f} s, at {rate:.0f} frames a second")
        assert rate > 50

    def block_log(self):
        """Fills the program's standard error, so that its next report blocks."""
        with open(f"/proc/{self.process.pid}/fd/2", "wb") as log:
            log.write(b"." * fcntl.fcntl(log, fcntl.F_GETPIPE_SZ))

    def expect_long_wait(self, report, since):
        """Checks the next report, which has to come five to seven seconds after the edit."""
        assert self.next_line() == report
        assert 5 <= time.monotonic() - since <= 7

    def next_line(self):
        """Reads a byte at a time, since select wouldn't see a second line in Python's buffer."""
        line = b""
        while not line.endswith(b"\n"):
            self.wait_until(lambda: select.select([self.process.stderr], [], [], 0)[0])
            byte = os.read(self.process.stderr.fileno(), 1)
            assert byte, "the program has ended"
            line += byte
        return line.decode()

    def changes(self):
        """Returns the frames without the repeats."""
        return [now for before, now in zip([None] + self.frames, self.frames) if now != before]

    def stop(self, signal):
        self.process.send_signal(signal)
        return self.expect_stop(signal)

    def expect_stop(self, signal):
        """Checks that the signal ends the program between frames, and returns what it logged."""
        self.wait_until(lambda: self.process.poll() is not None)
        assert not self.is_reserved()
        self.wait_until(lambda: not self.anodes and not self.partial and not self.unread)
        assert self.process.returncode == ending(signal), self.process.returncode
        return self.process.stderr.read()


def ending(signal):
    return 152 if signal == SIGXCPU else -signal
