# Reviews

## 2027-01-07, of adae91c
Everything below was seen in the built program, against the simulated board in test/, with `--digits 4`.

### Bugs, worst first
**1. A message that's published once a second by a link, or by replacing its folder, never appears.**
- Input: `echo 1111 >v0; ln -s v0 m`, start the sign on `m`, and run
  `for i in $(seq 30); do echo $((2000+i)) >v$i; ln -sfn v$i m; rm v$((i-1)); sleep 1; done`.
- Right answer: the sign counts along. Each text is whole, closed, and left alone for a second. NOTES.md says that a link that's pointed somewhere else is noticed within a few seconds, and none of README.md's limits on a file that never rests applies. With watches refused, the same loop showed every text, and so did `mv t m` with a watch.
- What it did: it showed `1111` for the whole run, and the last text only when the loop ended. It logged `the message file is still being written`, though nobody had the file open.
- The same happens to `a/m` with `mkdir b; echo $((2000+i)) >b/m; mv a o; mv b a; rm -r o` every second, and to a link that alternates between two files every half second. With the folder replaced every two seconds, 4 of 14 texts were missed and the same line was logged.

**2. A second Ctrl-C while the board is stalled leaves a digit on, and the device reserved.**
- Input: keep the pseudo-terminal open, and pause its output with `tcflow(TCOOFF)`. Send SIGINT after 0.2 s and again 0.5 s later, as someone would whose first Ctrl-C seemed to do nothing. Resume the output 0.3 s after that.
- Right answer: the sign is dark and exclusive mode is cleared, by rules 7 and 9 in NOTES.md. That's what happens with one SIGINT, and neither NOTES.md nor README.md made an exception for a second.
- What it did: it ended at the second SIGINT, with a digit on and `TIOCGEXCL` still set. With a board that stayed stalled, the mode was left set in 5 runs of 5, and nothing was logged. The board's 100 ms blanking would cover the digit. But while another program has the device open, only root could start the sign again.

**3. A file of very short or empty lines takes up to nine times the memory that README.md gives.** This is minor, since it takes a huge file to matter.
- Input: save 50 MB of `2` and a line break, repeated. Or save `2222` and 50 million line breaks.
- Right answer: about twice the size and four bytes a digit, which is 300 MB and 100 MB. 50 MB on one line peaked at 249 MB.
- What it did: both peaked at 883 MB. The texts and the scan were right.

### Gaps for the owner to decide
README.md or NOTES.md names all but the last two.
- **A wrong price can show with no warning.** A writer that was killed after `12` left `12` on the sign, and `printf 34 >m; sleep .2; printf 56 >>m` showed `34` before `3456`.
- **So can half of a save, if Linux won't say who's writing.** With leases refused, as they are to someone who doesn't own the file, half a text showed when the program started during a paused save, and when another program closed the file in the middle of one.
- **With `--finish-scroll`, a mistake can't be taken back without a restart.** After 10,000 digits were saved, a correction was reported as waiting, and still hadn't appeared after 25 s. That pass takes 42 minutes.
- **SIGSTOP, SIGKILL and the signals of a crash leave a digit on,** and the last two leave exclusive mode set. So the board's own blanking is needed. SIGSTKFLT does the same, and only test/signals.py names it.
- **With a watch, one kind of edit is neither shown nor reported:** `cp -p` onto a hard link in another folder, of a text with the same size and time. The old text was still up after 10 s. With no watch, the new one appeared in half a second.
- **A slot is rounded down to whole microseconds,** so at the highest rates the scan and the scroll run fast: `--rate 446` on 128 digits gave 459 frames a second, and `--rate 14000` on four gave 14,700. Rates of 60 and 100 were right.

### Tried, with nothing found
- 6,000 random messages and glyph files through `--preview`, against a separate model of README.md, in both fonts: points, drawings, wrong lines, CR, byte-order marks, control characters and bad UTF-8. The one difference was harmless: a message's second byte-order mark is dropped too.
- `--finish-scroll` with 600 random saves of the two files, checked frame by frame. Also a waiting edit whose file is then removed, emptied or made a folder, and a second copy and a restart during a pass.
- With a watch and without: single swaps of links and folders, hard links, slow saves, a busy folder, odd names, and a file that becomes a folder, a pipe or a dangling link. With a watch: names that aren't UTF-8, a folder of 200,000 files, 50 MB texts, and 2,000 quick saves, with no half text or leak.
- Every other signal but SIGTTIN and SIGTTOU; `nohup`, a session of its own and one CPU; standard error closed, full or blocked; a lost board; a device that's a link, a file or a folder; and the preview appended to its own message.

Not tried: real hardware, or running as another user.
