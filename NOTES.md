# Notes

## Open questions about the spec
- **What if the device was already in exclusive mode?** Only root can start the program then. It doesn't know who set the mode, so it clears it when it ends. That tidies up after a copy that was killed, but it would also end a serial bridge's own reservation.

## Rules that must always hold
1. No digit ever flashes another digit's segments: every anode enable comes after a segment latch that was made while all anodes were off.
2. No digit is skipped or brighter than the rest: a frame enables every digit exactly once, in scan order, and all have equal slots.
3. Every text fills the sign exactly, with one glyph for each digit, padded or windowed.
4. No character vanishes: one that has no glyph shows as the placeholder, and never as a blank.
5. An edit never makes the sign glitch: a frame shows the old text or the new one, and never a mixture or a half-saved file, with a watch or without one.
6. The sign looks steady: preparing a digit never allocates or frees memory, and no loading, waiting, checking or reporting holds up the scan.
7. Interrupting the program never leaves one digit burning.
8. An old text never stays up without a reason: an edit that the program has noticed is either shown, or reported within seven seconds.
9. The device isn't left reserved: whenever a stop signal or an error ends the program, it gives back the exclusive mode that it set.

README.md has the limits of these rules.

## Other rules
- A short text is at the left. Spaces in the file are kept, so they can move it to the right.
- A long text rests at its start for four steps, scrolls left, and comes around after three blanks. A step is a whole number of frames, so `--speed` is rounded to the nearest step, and a tie goes to the slower one.
- A new text begins at its start. Saving the same text again doesn't disturb the scroll.
- A point takes a digit of its own at the start of the text, or after another point. A point after a space lights that space's point.
- On seven segments, K, M, V, W and X have no glyph. Fourteen segments show every letter as a capital.
- Accented letters have no glyph. A character is a Unicode code point, so a combining accent or a compound emoji takes more than one placeholder.
- Bytes that aren't UTF-8 show as the placeholder, and a byte-order mark is dropped. So a file that's saved as UTF-16 has a placeholder beside every letter.
- A save counts once the file has been closed or renamed into place, and then left alone for 20 ms, and nobody has it open for writing.
- The five seconds before a wait is reported count from the first change that's waiting. A change is a write, or a new text, size, time or identity. So `touch` makes one, and `chmod` or just opening the file doesn't.
- A report that the file is missing or can't be read ends a wait. If the file comes back and is still being written five seconds later, that's a new wait.
- An empty file blanks the sign once it has been left alone for a second.
- A change that comes with no close, such as a link that's pointed somewhere else, is noticed within a few seconds, once nobody has the file open for writing. If Linux won't say that, a truncation with no close takes a minute.
- The file has to be readable at the start. If a save is under way then, the program says so once, and doesn't open the device until the save has ended. If the file goes missing or can't be read later, the sign keeps its text, and the program says so once and keeps trying.
- If a watch can't be set up, or fails, for any reason, the program says so once and reads the file every second. While a change is waiting, it looks ten times a second. A file that's missing is given a second to come back before that's reported.
- The program keeps trying for a watch, and says nothing when it gets one, or loses it again.
- A board that takes nothing for two seconds counts as lost. The program doesn't reconnect, so have a supervisor restart it.
- The program needs permission to read and write the device. While it has it, a second copy is refused, and nobody but root can open it. A copy that's refused leaves the first one's exclusive mode alone.
- SIGINT, SIGTERM, SIGHUP, SIGQUIT and SIGXCPU let the frame finish, turn the sign off, and then end the program by that signal. After SIGXCPU it may exit with 152 instead, which looks the same to a shell. Other signals, such as Ctrl-Z and SIGUSR1, are ignored. SIGKILL, SIGSTOP, SIGTTIN, SIGTTOU and the signals of a crash, such as SIGABRT, can't be, so they leave it to the board to turn the sign off. Starting the program after `trap '' TTIN TTOU` rules out those two, as when it logs in the background under `stty tostop`.
