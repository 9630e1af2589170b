# Notes

## Rules that must always hold
1. No digit ever flashes another digit's segments: every anode enable comes after a segment latch that was made while all anodes were off.
2. No digit is skipped or brighter than the rest: a frame enables every digit exactly once, in scan order, and all have equal slots.
3. Every text fills the sign exactly, with one glyph for each digit, padded or windowed.
4. No character vanishes: one that has no glyph shows as the placeholder, and never as a blank, and no glyph file can change that. Every spelling lights a segment or a point.
5. An edit never makes the sign glitch: a frame comes from one whole message and one whole, good glyph file, and never from a mixture or a half-saved file, with a watch or without one.
6. The sign looks steady: preparing a digit never allocates or frees memory, and no loading, waiting, checking or reporting holds up the scan.
7. The program leaves nothing behind: however many stop signals come, a working board is left dark, and whenever they or an error end the program, it gives back the exclusive mode that it set.
8. An old text never stays up without a reason. A finished save reaches the sign, however it was made, however often, and whatever happens to other files, so neither file holds up the other. An edit that the program has noticed is either shown or reported within seven seconds, even if it only waits for a pass.
9. The preview tells the truth: it shows exactly the glyphs that the sign gets from the same files and options, and never touches the device.
10. With `--finish-scroll`, no edit cuts a scrolling text short: until its pass ends, the frames are what they'd have been with no save. Then the sign shows the latest text that's ready, and never an earlier one.
11. Nothing that's saved in either file ends a running sign.

README.md has the limits of these rules.

## Other rules
- A short text is at the left. Spaces in the file are kept, so they can move it to the right.
- A long text rests at its start for four steps, scrolls left, and comes around after three blanks. A step is a whole number of frames, so `--speed` is rounded to the nearest step, and a tie goes to the slower one.
- A new text begins at its start. Saving the same text again doesn't disturb the scroll, and nor does a save of the glyph file that leaves the text's glyphs as they were.
- With `--finish-scroll`, a pass begins with its first frame. So a text that's ready before the sign's very first frame replaces the first one, and a save that hasn't counted or is still being spelled when a pass ends waits for the next.
- An edit that's waiting for a pass is reported five seconds after its first change, including the time that its save took. That's said once in a pass, for both files together, and nothing is said when the text appears.
- A point takes a digit of its own at the start of the text, or after another point. A point after a space lights that space's point.
- On seven segments, K, M, V, W and X have no built-in glyph. Fourteen segments show every letter as a capital.
- Accented letters have no built-in glyph. A character is a Unicode code point, so a combining accent or a compound emoji takes more than one placeholder, and a line of the glyph file can only define one of its parts.
- Bytes that aren't UTF-8 show as the placeholder, and a byte-order mark is dropped. So a file that's saved as UTF-16 has a placeholder beside every letter.
- The 100,000 bytes that a file may have include its line breaks and any byte-order mark.
- Nothing is trimmed from a line of the glyph file, so a space at its end is part of the spelling. Segment names are in lower case, and naming one twice is harmless. A tab or another control character can be defined.
- The rules below for saves, waits and watches hold for the message file and the glyph file, each by itself.
- A save counts once the file has been closed or renamed into place, and then left alone for 20 ms, and nobody has it open for writing.
- The five seconds before a wait is reported count from the first change that's waiting. A change is a write, or a new text, size, time or identity. So `touch` makes one, and `chmod` or just opening the file doesn't.
- A report that the file is missing or can't be read ends a wait. If the file comes back and is still being written five seconds later, that's a new wait.
- A save of a wrong glyph file ends a wait too. Another wrong save is only reported if the report would differ from the last one about that file.
- An empty message file blanks the sign, and an empty glyph file drops every definition, once it has been left alone for a second.
- A change that comes with no close, such as a link that's pointed somewhere else, is noticed within a second, and counts once nobody has the file open for writing. A truncation by name waits a second first, in case more follows.
- The file has to be readable at the start. If a save is under way then, the program says so once, and doesn't open the device until the save has ended. If the file goes missing or can't be read later, the sign keeps its text or its glyphs, and the program says so once and keeps trying.
- If Linux won't say who's writing, the start takes a second for each file. A save that the watch sees end in that time counts at the end of it, but not one that only adds to the text, or a first one that paused, since its close may be another program's.
- At the start, the glyph file is read first. If it's saved again while the program waits for the message file, that counts as a later edit.
- If a watch can't be set up, or fails, for any reason, the program says so once and reads the file every second. While a change is waiting, it looks ten times a second. A file that's missing is given a second to come back before that's reported.
- The program keeps trying for a watch, and says nothing when it gets one, or loses it again.
- The preview refuses the options that the sign would, such as a `--baud` that's too slow. Signals act on it as on any command.
- The preview gives only the number of any character that could upset a terminal: a control character, a line or paragraph separator, or a mark that changes the direction of text.
- A board that takes nothing for two seconds counts as lost. The program doesn't reconnect, so have a supervisor restart it.
- The program needs permission to read and write the device. While it has it, a second copy is refused, and nobody but root can open it. A copy that's refused leaves the first one's exclusive mode alone.
- SIGINT, SIGTERM, SIGHUP, SIGQUIT and SIGXCPU let the frame finish, turn the sign off, and then end the program. After SIGXCPU it exits with 152, and each of the others ends it by that signal. Only the first counts, and further ones change nothing. Other signals, such as Ctrl-Z and SIGUSR1, are ignored. SIGKILL, SIGSTOP, SIGTTIN, SIGTTOU and the signals of a crash, such as SIGABRT, can't be, so they leave it to the board to turn the sign off. Starting the program after `trap '' TTIN TTOU` rules out those two, as when it logs in the background under `stty tostop`.
