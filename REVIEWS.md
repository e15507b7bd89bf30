# Reviews

## 2027-01-08, at 6817e77
No bug found.

### What was tried
All of it was with the built program, on a pseudo-terminal wherever it draws.
- **Play.** Random steps, runs, flakes and undos in all eight hollows. About 12,000 screens matched a model in her spot, the turn, every tube, every countdown and the warning. The model copies the game's formulas for the mold, so it doesn't judge those.
- **Keys and the screen.** Control keys, pastes, undo after a win and a restart, and terminals from 1 by 1 to 500 by 200. 10,000 turns with the forecast on took 10 s and 16 MB.
- **Reading files.** One cut short at each byte, 2,000 damaged ones, CRLF, the same file eight times, and solutions of 1,000 and 1,001 moves. 600 random hollows each got the model's verdict, though none had a restless mold.
- **The workshop.** 125 odd hints, of which the 99 that it accepted were saved exactly and shown in full. Saves through links, to odd names, to a missing folder, and after the file or its folder was removed or replaced.

A failing disk, Ctrl-Z and the colors weren't tried.

### For the owner to decide
1. **A save overwrites someone else's newer file with no warning.** Open one file in two workshops. In the first, change the name and save. In the second, which shows "no changes", press Ctrl-S. The new name is gone from the file, and q in the first still says "Nothing would be lost." Likewise, if a hollow is copied to `new.txt` after `--make new.txt` has started, Ctrl-S replaces it with New Hollow. No rule forbids that the last save wins. Should it ask first if the file has changed?
2. **A solution with one slip is lost at the next save.** Take the last `<` off the solution in README.md's file, open it with `--make`, and press Ctrl-S. The whole solution line goes, though the title showed "no changes". The workshop does say on opening that it's dropped, and it's settled that this isn't an unsaved change. But up to 1,000 moves can be lost to a typo. Should that save warn?
3. **A run can stop on open wood, with no countdown anywhere and no message.** This is NOTES.md's open question. Type `6dwwdwdd`, Space and `A`. She stops at turn 11, a spot short of the bark, since tubes on wood are fading. By the ticket alone she'd reach the bark at turn 12. In random play, about one in eight of the runs that were cut short were cut only for tubes on wood, which can't drop her.

### Gaps that are already settled
These can still cost a player something, and are as the owner chose.
- The warning doesn't say which way is safe. In The First Bridge, type `D D aaD wsd`, with its spaces. The warning gives 3 turns, and `D` drops her at once, along a bridge that shows 1.
- In play, q alone quits from the help or in a terminal that's too small, and any wins are lost. README.md says so, but rule 7 in NOTES.md has no such exception.
