"""What characters look like on seven segments, written out here and not taken from the program."""
from fake_board import POINT

SHAPES = {
    "0": 0x3F, "1": 0x06, "2": 0x5B, "3": 0x4F, "4": 0x66,
    "5": 0x6D, "6": 0x7D, "7": 0x07, "8": 0x7F, "9": 0x6F,
    "A": 0x77, "B": 0x7C, "C": 0x39, "c": 0x58, "E": 0x79, "F": 0x71, "R": 0x50, "U": 0x3E,
    " ": 0, "≡": 0x49,
}


def frame(text, digits=4):
    """The frame of a text or a number that fits. A point has to follow a character."""
    glyphs = []
    for char in str(text):
        glyphs.append(glyphs.pop() | POINT if char == "." else SHAPES[char])
    return glyphs + [0] * (digits - len(glyphs))
