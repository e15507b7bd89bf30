# Notes

## Rules that must always hold
1. The mold never gains or loses body. What one tube gets, another tube or the spare store gave up.
2. Tubes thicken or thin only by the food that flows through them. One that carries nothing withers, and where I walk makes no difference.
3. No bridge gives way by surprise. It shows as fading for at least four turns first. If the warning gives me N turns, I can wait one fewer than N without falling.
4. Only thick tubes bear me, and they always do. I never fall while a bridge is under me.
5. No oat flake is ever lost or made.
6. Every hollow can be won, and none without moving a flake. Any hollow that the game agrees to play keeps every rule that the built-in ones do.
7. I can read the warning, whether my terminal is dark or light.
8. A run leaves me, the flakes, the mold and the count of turns just as the same steps would, taken one at a time. One undo brings back the game as it was before the run.
9. No single key but Ctrl-C quits, and declining to quit leaves everything as it was. The exception is in play, where q alone quits from the help or in a terminal that's too small. The workshop has no exception, so no other key quits with changes unsaved.
10. What I save opens again as I left it, and any solution in it wins.
11. No save erases a change made elsewhere, or a solution dropped on opening that I haven't replaced, unless I answered y. The exception is a change made in the very instant of saving, which may go unseen.
12. A failed save leaves the old file whole, and `Couldn't save` always means that the file's contents are unchanged. The exception is a disk that fails after the file has been replaced, which leaves the new file, whole. The workshop then says `Written, but the disk may not keep it`, and counts the hollow as unsaved, even if it had no changes. It does the same if a save fails partway and the file can't be read back, though that may be the old one. If the file already held the very same bytes, and still does, it says `Couldn't save`.
13. Leaving an unwon try and taking it up again loses none of its turns.

## Other rules

### The mold
- Every flake sends food to all the others, and is never used up.
- A tube is 0 to 24 units thick. It becomes a bridge at 18, is fading below 18, and gives way below 14. A bridge loses at most one unit a turn. Other changes are at most four.
- A fading bridge that gets a little food can stay fading for good, so she may not fall when its countdown says. Tubes on wood show no countdown.

### Play
- She can carry any number of flakes, and walking over one doesn't lift it. A flake at home or on the moss is hidden while she stands on it.
- The game doesn't say when she's stranded.
- Undo has no limit, in play or in the workshop.
- The warning's number is the longest countdown beside her, and it doesn't say which way is safe.
- The forecast looks 40 turns ahead, and shows only where the mold ends up, even if it hasn't come to rest by then. Some molds never do, and go round the same few states. So a bridge that will fade but hold has no mark, and nor does one that gives way and then grows back.
- The forecast's `x` is in the middle of a bridge that will give way. It's on either side of a countdown, as in `x3x`, and of a fading bridge that runs down the screen. `···` goes only where there's no tube yet and one will be at least 8 thick.
- The ending comes once all the hollows are won. It leaves out "That was the last hollow." if it wouldn't otherwise fit.

### Runs
- Each step of a run is judged by the mold as it is by then. If the first is refused, it's as if she had walked. A run that ends at a later refusal, or is cut short for a warning, has no message.
- Any bridge in the hollow can cut a run short, even one on wood. One that stays at the same countdown doesn't, and nor does one that recovers before the run ends.
- She can still run to a fall, on a bridge that showed 1 as she set off.

### The screen
- In color, each character outside the log is in the terminal's own colors, or stands out from its background by at least 4.5 to 1 on both a black terminal and a white one. So colored text has a dark background of its own, and labels are dim only without color. The exceptions are in the help: its samples look as they do in the log and need only 3 to 1, its border is exempt, and it may dim what's behind it.
- A question, whether q's or Ctrl-S's, takes the place of the row of keys, and stays until it's answered. Only a plain, lowercase y agrees. Any other key but Ctrl-C, or a paste, declines and does nothing else.
- In a terminal that's too small, no turn can be taken, and nothing can be changed or saved except by a y to a question of the workshop's, which still shows. Play's question waits until there's room again. A name or a hint that was being typed is kept, but the typing may go on in the other field.

### Files
- A file is refused if it's unreadable, malformed or flawed, or if its solution is missing, has a refused move or doesn't win. They're checked in that order, and the flaws in the order that README.md gives. Only the first fault of the first such file is reported. The workshop refuses a file only if it's unreadable or malformed.
- A bridge that starts out fading is a flaw even on wood. Lifting a flake counts as moving it, even if she puts it back.
- A file's lines come in a fixed order, with one space after each colon but `map:`. Any further spaces belong to the name or the hint. An empty hint is no hint, and the last line needs no line end. Lines may end with CRLF, but a save always writes LF.
- A blank line, a byte-order mark, or a body with a sign or a leading zero is malformed. A map with no home or no moss is blamed on its `map:` line.
- A hint fits if it wraps to two rows of 78 columns. Its spaces count, so it has at most 157 characters.

### The workshop
- A change that would make the file malformed is refused. That includes painting over home or the moss, putting one on the other, a thirteenth flake, and a step of 5 that would take the body outside 1 to 999.
- A key that leaves the hollow as it was keeps the solution, and isn't a change to undo. Undo goes back past a save, and leaves the cursor where it is.
- A win becomes the solution as soon as it happens. Its moves are those since the last restart, less any that were undone.
- A try is unwon if it isn't at a win as it's left, so also after a fall, or a win that was undone or restarted. When it's taken up, it has its undo and its forecast, and shows the present name and hint. When Enter starts afresh, the old try is gone, but an Enter that's refused for a flaw keeps it.
- Changes are unsaved when the hollow differs from how it was opened or last saved. The workshop says when it drops a solution on opening, but that isn't an unsaved change.
- Ctrl-S does nothing in the help, or while a name or a hint is being typed, where q is a letter too.
- A file has changed if its bytes have. One that has appeared, or can't be read, counts as changed, and so does a folder or a pipe. A missing one is written without asking.
- Ctrl-S asks about a dropped solution only if the file hasn't changed. If the file changes while that question is showing, y brings up the question about the change, and a y to that one is final. Either question clears the last notice.
- q counts my changes as lost if what I saved here has since been changed or removed, or can't be read. It looks at the file as it's pressed, and the title doesn't notice. If no changes would be lost, q says `Your try would be lost.` for an unwon try that's past turn 0, whether I'm in it or Enter would take it up. One that's been restarted is at turn 0, though undo could bring its turns back.
