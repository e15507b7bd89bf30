# Reviews

## 2027-01-08, at 6817e77
No bug found.

### What was tried
All of it was with the built program, on a pseudo-terminal wherever it draws.
- **Play.** Random steps, runs, flakes and undos in all eight hollows. About 12,000 screens matched a model in her spot, the turn, every tube, every countdown and the warning. The model copies the game's formulas for the mold, so it doesn't judge those.
- **Keys and the screen.** Control keys, pastes, undo after a win and a restart, and terminals from 1 by 1 to 500 by 200. 10,000 turns with the forecast on took 10 s and 16 MB.
- **Reading files.** One cut short at each byte, 2,000 damaged ones, CRLF, the same file eight times, and solutions of 1,000 and 1,001 moves. 600 random hollows each got the model's verdict, though none had a restless mold.
- **The workshop.** 125 odd hints, of which the 99 that it accepted were saved exactly and shown in full. Saves through links, to odd names, to a missing folder, and after the file or its folder was removed or replaced.

A failing disk, Ctrl-Z and the colors weren't tried.

### For the owner to decide
1. **A save overwrites someone else's newer file with no warning.** Open one file in two workshops. In the first, change the name and save. In the second, which shows "no changes", press Ctrl-S. The new name is gone from the file, and q in the first still says "Nothing would be lost." Likewise, if a hollow is copied to `new.txt` after `--make new.txt` has started, Ctrl-S replaces it with New Hollow. No rule forbids that the last save wins. Should it ask first if the file has changed?
2. **A solution with one slip is lost at the next save.** Take the last `<` off the solution in README.md's file, open it with `--make`, and press Ctrl-S. The whole solution line goes, though the title showed "no changes". The workshop does say on opening that it's dropped, and it's settled that this isn't an unsaved change. But up to 1,000 moves can be lost to a typo. Should that save warn?
3. **A run can stop on open wood, with no countdown anywhere and no message.** This is NOTES.md's open question. Type `6dwwdwdd`, Space and `A`. She stops at turn 11, a spot short of the bark, since tubes on wood are fading. By the ticket alone she'd reach the bark at turn 12. In random play, about one in eight of the runs that were cut short were cut only for tubes on wood, which can't drop her.

### Gaps that are already settled
These can still cost a player something, and are as the owner chose.
- The warning doesn't say which way is safe. In The First Bridge, type `D D aaD wsd`, with its spaces. The warning gives 3 turns, and `D` drops her at once, along a bridge that shows 1.
- In play, q alone quits from the help or in a terminal that's too small, and any wins are lost. README.md says so, but rule 7 in NOTES.md has no such exception.

## 2027-01-08, a second review, at 3638af3
One bug found, which needs a failing disk.

### The bug
**The workshop says "Couldn't save" when it has replaced the file, if the title showed "no changes".**

- **Input.** Put README.md's file in `gap.txt`, with the last `<` taken off its solution. Start the workshop so that the disk fails just after the file is replaced, and press Ctrl-S:

      strace -f -o /dev/null -e trace=fsync -e inject=fsync:error=EIO:when=2 tmp/main --make gap.txt

- **The right answer.** "Written, but the disk may not keep it", with "unsaved changes" in the title. NOTES.md says that if the disk fails after a save has replaced the file, "the workshop says so, and counts the hollow as unsaved". It does both if `+` is pressed first.
- **What it did.** It said "Couldn't save: the system reported an error", the title stayed at "no changes", and q said "Nothing would be lost." But the file had been replaced, and its solution line was gone. A failure that leaves the old file whole (`when=1`) gives the very same words, so by rule 11 the maker would think that their moves are still there.
- **Other inputs that do the same.** A file with CRLF line ends, a file that doesn't exist yet, and a file that someone else changed after it was opened. In the last, their change is lost.

### What was tried
All of it was with the built program, in tmux wherever it draws.
- **A failing disk.** A fault at the write, the rename and each of the two syncs, in five situations each. Saving again worked every time, and no stray file was left.
- **Ctrl-Z and signals.** Suspending, resizing and resuming in play, the help, a try and the form for the name. After SIGTERM, SIGHUP, SIGINT and SIGQUIT, the terminal and the file were as before. Closing the terminal ends the program.
- **Colors.** 14 screens each in 24-bit, 256, 16 and no color, measured on black and on white. In color, text outside the log stood out by at least 7.4 to 1, and the help's samples by 3.9.
- **The mold.** A model with the game's formulas, but its own way of solving for the flow, agreed on 494 forecasts of both kinds. It also agreed on the verdicts for 3,208 hollows with bodies from 1 to 999. Half of those had 12 flakes, and three had a restless mold.
- **Searches in that model alone.** In over 400,000 positions, looking past the forecast's 40 turns to 160 changed no bridge over a chasm. Random play found nothing against the hints of The Way Home and Burning Bridges.
- **The form and tries.** Typing ahead, pasted line breaks, a paste of 1 MB, text that isn't ASCII, winning twice, and undoing past a save to get a solution back.
- **Odd files.** A slow pipe, a folder, `/dev/zero`, a name of 255 bytes, a hard link, and the game piped into itself.

A power cut and a file that the user may not write weren't tried.

### For the owner to decide
The first review's three questions are still open.

4. **A try that isn't won yet is lost to one key.** In `--make new.txt`, press Enter and type `D D ....DDAA`, with its spaces. She's at turn 32, one run from home, and q says "Nothing would be lost." Decline and press Esc, and the try is gone, beyond undo. Esc also closes the help, so it's easy to press once too often. A try isn't a change, so no rule forbids this, but a win can take up to 1,000 moves. Should Esc ask, or Enter resume the try?
5. **Ctrl-S on a try's winning screen does nothing, and doesn't say so.** The message there is "The solution that's kept takes 38", though the file has no solution yet. NOTES.md has this rule, and q does warn. But a maker who presses Ctrl-S and then closes the terminal loses the win. Should it save, or say that it didn't?
6. **Shrinking the terminal moves the typing from the hint to the name.** Press t and Tab, shrink the terminal to 60 by 20, restore it, and type `cd`. The letters go on the end of the name. Nothing is lost. Should the form keep its place?
