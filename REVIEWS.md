# Reviews
Bugs 1, 2 and 4 to 7 have been fixed since, and the limit on a file's size leaves bug 3 no file to happen with.

## 2027-01-07, of adae91c
Everything below was seen in the built program, against the simulated board in test/, with `--digits 4`.

### Bugs, worst first
**1. A message that's published once a second by a link, or by replacing its folder, never appears.**
- Input: `echo 1111 >v0; ln -s v0 m`, start the sign on `m`, and run
  `for i in $(seq 30); do echo $((2000+i)) >v$i; ln -sfn v$i m; rm v$((i-1)); sleep 1; done`.
- Right answer: the sign counts along. Each text is whole, closed, and left alone for a second. NOTES.md says that a link that's pointed somewhere else is noticed within a few seconds, and none of README.md's limits on a file that never rests applies. With watches refused, the same loop showed every text, and so did `mv t m` with a watch.
- What it did: it showed `1111` for the whole run, and the last text only when the loop ended. It logged `the message file is still being written`, though nobody had the file open.
- The same happens to `a/m` with `mkdir b; echo $((2000+i)) >b/m; mv a o; mv b a; rm -r o` every second, and to a link that alternates between two files every half second. With the folder replaced every two seconds, 4 of 14 texts were missed and the same line was logged.

**2. A second Ctrl-C while the board is stalled leaves a digit on, and the device reserved.**
- Input: keep the pseudo-terminal open, and pause its output with `tcflow(TCOOFF)`. Send SIGINT after 0.2 s and again 0.5 s later, as someone would whose first Ctrl-C seemed to do nothing. Resume the output 0.3 s after that.
- Right answer: the sign is dark and exclusive mode is cleared, by rules 7 and 9 in NOTES.md. That's what happens with one SIGINT, and neither NOTES.md nor README.md made an exception for a second.
- What it did: it ended at the second SIGINT, with a digit on and `TIOCGEXCL` still set. With a board that stayed stalled, the mode was left set in 5 runs of 5, and nothing was logged. The board's 100 ms blanking would cover the digit. But while another program has the device open, only root could start the sign again.

**3. A file of very short or empty lines takes up to nine times the memory that README.md gives.** This is minor, since it takes a huge file to matter.
- Input: save 50 MB of `2` and a line break, repeated. Or save `2222` and 50 million line breaks.
- Right answer: about twice the size and four bytes a digit, which is 300 MB and 100 MB. 50 MB on one line peaked at 249 MB.
- What it did: both peaked at 883 MB. The texts and the scan were right.

### Gaps for the owner to decide
README.md or NOTES.md names all but the last two.
- **A wrong price can show with no warning.** A writer that was killed after `12` left `12` on the sign, and `printf 34 >m; sleep .2; printf 56 >>m` showed `34` before `3456`.
- **So can half of a save, if Linux won't say who's writing.** With leases refused, as they are to someone who doesn't own the file, half a text showed when the program started during a paused save, and when another program closed the file in the middle of one.
- **With `--finish-scroll`, a mistake can't be taken back without a restart.** After 10,000 digits were saved, a correction was reported as waiting, and still hadn't appeared after 25 s. That pass takes 42 minutes.
- **SIGSTOP, SIGKILL and the signals of a crash leave a digit on,** and the last two leave exclusive mode set. So the board's own blanking is needed. SIGSTKFLT does the same, and only test/signals.py names it.
- **With a watch, one kind of edit is neither shown nor reported:** `cp -p` onto a hard link in another folder, of a text with the same size and time. The old text was still up after 10 s. With no watch, the new one appeared in half a second.
- **A slot is rounded down to whole microseconds,** so at the highest rates the scan and the scroll run fast: `--rate 446` on 128 digits gave 459 frames a second, and `--rate 14000` on four gave 14,700. Rates of 60 and 100 were right.

### Tried, with nothing found
- 6,000 random messages and glyph files through `--preview`, against a separate model of README.md, in both fonts: points, drawings, wrong lines, CR, byte-order marks, control characters and bad UTF-8. The one difference was harmless: a message's second byte-order mark is dropped too.
- `--finish-scroll` with 600 random saves of the two files, checked frame by frame. Also a waiting edit whose file is then removed, emptied or made a folder, and a second copy and a restart during a pass.
- With a watch and without: single swaps of links and folders, hard links, slow saves, a busy folder, odd names, and a file that becomes a folder, a pipe or a dangling link. With a watch: names that aren't UTF-8, a folder of 200,000 files, 50 MB texts, and 2,000 quick saves, with no half text or leak.
- Every other signal but SIGTTIN and SIGTTOU; `nohup`, a session of its own and one CPU; standard error closed, full or blocked; a lost board; a device that's a link, a file or a folder; and the preview appended to its own message.

Not tried: real hardware, or running as another user.

## 2027-01-07, a second look, of 9e1adb6
The code is the same as above, and this looked where that review didn't. Everything was seen in the built program, against a simulated board on a pseudo-terminal, with `--digits 4` and a message `m` that starts as `1111`. The numbers go on from those above.

### Bugs, worst first
**4. If Linux won't say who's writing, the sign doesn't start while a script saves the message once a second.** That's the case when the script and the sign run as different users. It was imitated by refusing `F_SETLEASE` with EACCES.
- Input: run `for i in $(seq 240); do echo $((2000+i)) >t; mv t m; sleep .5; done`, and then start the sign or a preview.
- Right answer: the sign lights, as it would have to after a restart. Every text is whole and closed, and a sign that was already running, with leases refused, showed all 40 texts of such a loop. README.md warns such a user of half a save, and of missed texts when there's no watch, but here there is one.
- What it did: it logged `waiting for a save of the message file to finish`, and sent no frame in 120 s. The preview hadn't ended by then either. With `echo … >m; sleep 1`, one run lit after 54 s, and two were still dark after 120 s, one of which only ever saved the same text.

**5. Heavy writing to other files in the message's folder keeps a finished save off the sign.**
- Input: on four cores, run `dd if=/dev/zero of=x$n count=200000 conv=notrunc` over and over for 30 s, in three shells, beside `m`. After two seconds, run `echo 2222 >m` once.
- Right answer: `2222` appears at once. It did with the same load in a subfolder, and with the same load and no watch. Two such writers were harmless too.
- What it did: it showed `1111` until the load ended, 29 s later, in both runs. It logged `the message file is still being written`, though nothing had touched `m` since its save.

**6. A file that's too big for memory crashes the running sign, with a digit on and the device reserved.**
- Input: `truncate -s 30G t; mv t m`, on a machine with 24 GB, or the same for the glyph file. To stand for a video that's saved by mistake on a small computer, 250 MB of random bytes did it with the program's data limited to 1 GB.
- Right answer: the sign keeps its text and says why, as NOTES.md has it for a file that can't be read. Failing that, it goes dark and gives back exclusive mode (rule 9). README.md says that there's no longest text, and not that an edit can end the program.
- What it did: it exited with 102 and `stopped: Memory`, which doesn't name the file. No all-off was sent, and `TIOCGEXCL` was still set. A restart on the 30 GB message ends in the same way.

**7. Three more ways of saving never appear if they're repeated every second.** This looks like bug 1, but no symbolic link or folder is involved, so try these against its fix.
- Input: write a new text to `t`, and swap it in with `renameat2(t, m, RENAME_EXCHANGE)`, every second. Or run `echo $i >v$i; rm m; ln v$i m`, or `echo $i >m; touch -c -m m`, every 0.9 s.
- Right answer: the sign counts along. It did for the swap with its arguments the other way round, for the swap with no watch, and for a plain `touch m`.
- What it did: it showed `1111` through all 20 saves, and logged `the message file is still being written`.

**8. A writer that holds a write lease delays the report of its save by some 45 s.** A file server can hold one for a client that has stopped answering.
- Input: open `m` to read and write, ignore SIGIO, take `F_SETLEASE` with `F_WRLCK`, write `22`, and wait.
- Right answer: `still being written` within seven seconds (rule 8), as with no lease.
- What it did: it said nothing for 46 s. A preview waited in silence too. SIGTERM during the wait did darken the sign, but the program took 5 s to end, and printed `the grace period after a signal ran out` and a stack trace.

**9. A board that stops reading isn't counted as lost after two seconds.** This is minor, and the times will depend on the device's buffer.
- Input: keep the pseudo-terminal open, and stop reading it.
- Right answer: exit 1 after about two seconds, by NOTES.md.
- What it did: that took 6 s on eight digits, 11 s on four and 36 s on one. After a pause of 7 s it said nothing, and the board got all 700 old frames.

### Gaps for the owner to decide
- **A script that previews a draft while it still has it open waits forever,** as in `exec 3>d; echo 12 >&3; tmp/main d --digits 4 --preview`. It does log that it's waiting. A draft can't be piped in either.
- **With leases refused, a slow save to a new file blanks the sign.** `mv m m.bak; (sleep 3; echo 2222) >m` showed blanks for a second, with nothing logged, though the watch was there when the save began. The same save in place was right.
- **A message in /sys or /proc keeps its first text.** A counter in /sys went from 29 to 41 with nothing logged, and /proc/uptime was reported as still being written. README.md asks for a local disk, but doesn't say that this follows.
- **A message that's saved through a hard link in another folder is only looked at every two seconds.** Saves a second apart lost every other text, with nothing logged.
- **Under `stty tostop`, the first report suspends a sign that's in the background, with a digit on.** Removing the message was enough. NOTES.md names this, and README.md doesn't.
- **A change to the line's speed goes unnoticed.** After root ran `stty 9600` on the device, the program kept sending and said nothing.

### Tried, with nothing found
- Saves once a second by vim, ed, `sed -i`, `install`, `cp -p`, git, and `mv` from another file system. Slow saves through a mapping and on tmpfs, and file times from long before 1970 to the largest there is.
- Seventeen odd paths, each with a paused save at the start and later: dots, `..` through a link, `(deleted)`, 4,000 bytes, and folders that aren't UTF-8. Odd paths to the device, no inotify instance, and floods of renames and new folders beside the message.
- 600 stop signals at random moments of the start, a flood of a million ignored signals, a board that chatters, and a log whose reader has gone.
- 200 s each of missing files, no watch, repointed links and texts of several MB, with no steady growth in memory or open files. Each digit's lit time was within 3% of the mean, on 2 to 32 digits.
- A preview of every character beyond ASCII, also with a slow reader of standard error. Previews to a full or closed output, and options at their edges.

Not tried: real hardware, a real second user, or a network or overlay file system.
