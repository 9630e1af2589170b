# Notes

## Rules that must always hold
1. No digit ever flashes another digit's segments: every anode enable comes after a segment latch that was made while all anodes were off.
2. No digit is skipped or brighter than the rest: a frame enables every digit exactly once, in scan order, and all have equal slots.
3. Every text fills the sign exactly, with one glyph for each digit, padded or windowed.
4. No character vanishes: one that has no glyph shows as the placeholder, and never as a blank, and no glyph file can change that. Every spelling lights a segment or a point.
5. An edit never makes the sign glitch: a frame comes from one whole message and one whole, good glyph file, and never from a mixture or a half-saved file, with a watch or without one.
6. The sign looks steady: preparing a digit never allocates or frees memory, and no loading, waiting, checking or reporting holds up the scan.
7. The program leaves nothing behind: however many stop signals come, a working board is left dark, and whenever they or an error end the program, it gives back the exclusive mode that it set.
8. An old text never stays up without a reason. A finished save reaches the sign, however it was made, however often, and whatever happens to other files, so neither file holds up the other. An edit that the program has noticed is either shown or reported within seven seconds, even if it only waits for a pass.
9. The preview tells the truth: it shows exactly the glyphs that the sign gets from the same files and options, and never touches the device.
10. With `--finish-scroll`, no edit cuts a scrolling text short: until its pass ends, the frames are what they'd have been with no save. Then the sign shows the latest text that's ready, and never an earlier one.
11. Nothing that's saved in either file ends a running sign.

README.md has the limits of these rules.

## Other rules
**The text**
- A short text is at the left. Spaces in the file are kept, so they can move it to the right.
- If `--speed` falls halfway between two whole numbers of frames for a step, the slower one is used.
- A point takes a digit of its own at the start of the text, or after another point. A point after a space lights that space's point.
- On seven segments, K, M, V, W and X have no built-in glyph. Fourteen segments show every letter as a capital.
- Accented letters have no built-in glyph. A character is a Unicode code point, so a combining accent or a compound emoji takes more than one placeholder, and a line of the glyph file can only define one of its code points.
- Bytes that aren't UTF-8 show as the placeholder, and a byte-order mark is dropped. So a file that's saved as UTF-16 has a placeholder beside every letter.
- The 100,000 bytes that a file may have include its line breaks and any byte-order mark.
- Nothing is trimmed from a line of the glyph file, so a space at its end is part of the spelling. Segment names are in lower case, and naming one twice is harmless. A tab or another control character can be defined.

**Saves, of each file by itself**
- A save counts once the file has been closed or renamed into place, and then left alone for 20 ms, and nobody has it open for writing.
- An empty message file blanks the sign, and an empty glyph file drops every definition, once it has been left alone for a second.
- A change that comes with no close, such as a link that's pointed somewhere else, is noticed within a second, and counts once nobody has the file open for writing. A truncation by name waits a second first, in case more follows.
- At the start, the glyph file is read first. If it's saved again while the program waits for the message file, that counts as a later edit.
- With no watch, whatever the reason, the program looks ten times a second while a change is waiting. It says nothing when it gets a watch, or loses it again.
- With `--finish-scroll`, a pass begins with its first frame. So a text that's ready before the sign's very first frame replaces the first one, and a save that hasn't counted or is still being spelled when a pass ends waits for the next.

**Reports**
- The five seconds before a wait is reported count from the first change that's waiting. A change is a write, or a new text, size, time or identity. So `touch` makes one, and `chmod` or just opening the file doesn't.
- For an edit that waits for a pass, those five seconds include the time that its save took. One report covers both files, and nothing is said when the text appears.
- A file that goes missing while the sign runs is given a second to come back before that's reported.
- A wait ends with a report that the file is missing or can't be read, or with a save of a wrong glyph file. If the file is then written for five seconds, that's a new wait.
- Another wrong save of the glyph file is only reported if the report would differ from the last one about that file.

**The preview**
- Signals act on the preview as on any command.
- The preview gives only the number of any character that could upset a terminal: a control character, a line or paragraph separator, or a mark that changes the direction of text.
