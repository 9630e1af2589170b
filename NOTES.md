# Notes

## Open questions about the spec
- **What's the board's protocol?** The spec calls it the program's own, so README.md defines one. The firmware has to match it.
- **Is a line break a character with no glyph?** It's taken as the file's layout, since nearly every editor adds one: lines are joined by one space, and empty lines are dropped. A tab has no glyph, and shows as the placeholder.

## Rules that must always hold
1. No digit ever flashes another digit's segments: every anode enable comes after a segment latch that was made while all anodes were off.
2. No digit is skipped or brighter than the rest: a frame enables every digit exactly once, in scan order.
3. Every text fills the sign exactly, with one glyph for each digit, padded or windowed.
4. No character vanishes: one that has no glyph shows as the placeholder, and never as a blank.
5. An edit never makes the sign glitch: a frame shows the old text or the new one, and never a mixture or a half-saved file.
6. The sign looks steady: preparing a digit never allocates or frees memory, and loading a message doesn't hold up the scan.
7. Stopping the program never leaves one digit burning.
