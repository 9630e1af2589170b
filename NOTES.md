# Notes

## Open questions about the spec
- **What's the board's protocol?** The spec calls it the program's own, so README.md defines one. The firmware has to match it.
- **Is a line break a character with no glyph?** It's taken as the file's layout, since nearly every editor adds one: lines are joined by one space, and empty lines are dropped. A tab has no glyph, and shows as the placeholder.
- **May the sign run as someone other than the file's owner?** Linux only says who has a file open for writing to its owner and root, on a local disk, so that's how to run it. Elsewhere rule 5 can't be kept in full, and the program does its best: a save counts as finished if another program closes the file in the middle of it, or if it pauses for a minute. If the program didn't see it begin, as at the start, a pause of a second is enough.
- **Does the board turn the sign off after 100 ms of silence?** Rule 7 depends on it when the program is killed, crashes, runs out of memory or is suspended, as by SIGTTOU if it logs in the background under `stty tostop`. Starting it after `trap '' TTIN TTOU` rules out those two signals.
- **How even does the brightness have to be?** Rule 2 is kept as equal slots, but the few microseconds between frames go to the last digit and come off the first. On a modeled line, that's about 2% each way with 16 digits at 115200 baud, and 18% with 128 at 921600. A faster `--baud` shrinks it. The alternative is for the board to time each digit.
- **Should half of a text be shown if its writer is killed?** It is, since that looks like a finished save. The alternative is to accept only a save by rename, or one that ends in a line break.
- **May edits wait while standard error is blocked,** as by Ctrl-S? They do.
- **Is there a longest text?** None is set. Loading one takes about nine times its size in memory, and replacing one of 50 MB holds up the scan once for some 4 ms, against rule 6.

## Rules that must always hold
1. No digit ever flashes another digit's segments: every anode enable comes after a segment latch that was made while all anodes were off.
2. No digit is skipped or brighter than the rest: a frame enables every digit exactly once, in scan order.
3. Every text fills the sign exactly, with one glyph for each digit, padded or windowed.
4. No character vanishes: one that has no glyph shows as the placeholder, and never as a blank.
5. An edit never makes the sign glitch: a frame shows the old text or the new one, and never a mixture or a half-saved file, with a watch or without one.
6. The sign looks steady: preparing a digit never allocates or frees memory, and loading a message doesn't hold up the scan.
7. Interrupting the program never leaves one digit burning.
8. An old text never stays up without a reason: an edit that the program has noticed is either shown, or reported within seven seconds.
9. The device isn't left reserved: whenever a stop signal or an error ends the program, it gives back the exclusive mode that it set.

## Other rules
- A short text is at the left. Spaces in the file are kept, so they can move it to the right.
- A long text rests at its start for four steps, scrolls left, and comes around after three blanks. A step is a whole number of frames, so `--speed` is rounded to the nearest step, and a tie goes to the slower one.
- A new text begins at its start. Saving the same text again doesn't disturb the scroll.
- A point takes a digit of its own at the start of the text, or after another point. A point after a space lights that space's point.
- On seven segments, K, M, V, W and X have no glyph. Fourteen segments show every letter as a capital.
- Accented letters have no glyph. A character is a Unicode code point, so a combining accent or a compound emoji takes more than one placeholder.
- Bytes that aren't UTF-8 show as the placeholder, and a byte-order mark is dropped. So a file that's saved as UTF-16 has a placeholder beside every letter.
- A save counts once the file has been closed or renamed into place, and then left alone for 20 ms, and nobody has it open for writing. So a file that's rewritten more often than that isn't shown until it pauses, and one that's kept open isn't shown until it's closed.
- Once a change has waited five seconds with no save counting, the program says that the file is still being written. It counts from the first change that's waiting, and says it once. When a save then counts, even of the same text, it says that it's following the file again.
- A change is a write, or a new text, size, time or identity. So `touch` makes one, and `chmod` or just opening the file doesn't.
- A report that the file is missing or can't be read ends a wait. If the file comes back and is still being written five seconds later, that's a new wait.
- A save ends when its writer closes the file, so a text that's written by several commands, or whose writer is killed, shows as far as it got.
- An empty file blanks the sign once it has been left alone for a second.
- A change that comes with no close, such as a link that's pointed somewhere else, is noticed within a few seconds, once nobody has the file open for writing. If Linux won't say that, a truncation with no close takes a minute.
- The file has to be readable at the start. If a save is under way then, the program says so once, and doesn't open the device until the save has ended. If the file goes missing or can't be read later, the sign keeps its text, and the program says so once and keeps trying.
- If a watch can't be set up, or fails, for any reason, the program says so once and reads the file every second. While a change is waiting, it looks ten times a second. A save has to pass the same checks as the first text, and appears within three seconds.
- The program keeps trying for a watch, and says nothing when it gets one, or loses it again.
- A board that takes nothing for two seconds counts as lost. The program doesn't reconnect, so have a supervisor restart it.
- The program needs permission to read and write the device. While it has it, a second copy is refused, and nobody but root can open it. A copy that's refused leaves the first one's exclusive mode alone.
- SIGINT, SIGTERM, SIGHUP, SIGQUIT and SIGXCPU let the frame finish, turn the sign off, and then end the program by that signal. Other signals, such as Ctrl-Z and SIGUSR1, are ignored. SIGKILL, SIGSTOP, SIGTTIN, SIGTTOU and the signals of a crash, such as SIGABRT, can't be, so they leave it to the board to turn the sign off.
