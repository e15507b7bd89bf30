# Notes

## Open questions
None.

## Rules that must always hold
1. The mold never gains or loses body. What one tube gets, another tube or the spare store gave up.
2. Tubes thicken or thin only by the food that flows through them. One that carries nothing withers, and where I walk makes no difference.
3. No bridge gives way by surprise. It shows as fading for at least four turns first.
4. Only thick tubes bear me, and they always do. I never fall while a bridge is under me.
5. No oat flake is ever lost or made.
6. Every hollow can be won, and none without moving a flake.
7. In play, no single key but Ctrl-C ends my sitting, except that q alone quits from the help or in a terminal that's too small. Declining to quit leaves everything as it was.
8. If the warning gives her N turns, she can wait one fewer than N without falling.
9. I can read the warning, whether my terminal is dark or light.
10. Any hollow that the game agrees to play keeps every rule that the built-in ones do.
11. What I save opens again as I left it, and any solution in it wins. A failed save leaves the old file whole.
12. No single key but Ctrl-C quits with changes unsaved.
13. A run leaves her, the flakes, the mold and the count of turns just as the same steps would, taken one at a time.
14. One undo after a run brings back the game as it was before it.
15. No save erases a change made elsewhere, or a solution dropped on opening that I haven't replaced, unless I answered y.
16. `Couldn't save` always means that the file's contents are unchanged.
17. Leaving an unwon try and taking it up again loses none of its turns.

## Other rules
- The log is a row of hollows. In each, she has to reach the moss and then get home.
- Walking, waiting, lifting a flake and setting one down each take a turn. A refused action takes none.
- She can carry any number of flakes. They go only on wood, one to a spot, and walking over one doesn't lift it. A flake at home or on the moss is hidden while she stands on it.
- Units that no tube has earned are held spare, and count toward the mold's fixed body.
- Every flake sends food to all the others, and is never used up. With fewer than two on the ground, the mold withdraws altogether.
- A tube is 0 to 24 units thick. It becomes a bridge at 18, is fading below 18, and gives way below 14. A bridge loses at most one unit a turn. Other changes are at most four.
- A fading bridge that gets a little food can stay fading for good, so she may not fall when its countdown says. Tubes on wood show no countdown.
- The mold has already come to rest when a hollow starts.
- The Way Home may be won with both bridges sound.
- The game doesn't say when she's stranded.
- A fall ends the try. Undo has no limit, and also takes back a restart or a change of hollow.
- The forecast looks 40 turns ahead, and shows only where the mold ends up, even if it hasn't come to rest by then. Some molds never do, and go round the same few states.
- The forecast's `x` is in the middle of a bridge that will give way. It's on either side of a countdown, as in `x3x`, and of a fading bridge that runs down the screen. A bridge that will fade but hold has no mark. `···` goes only where there's no tube yet and one will be at least 8 thick.
- A bridge that gives way and then grows back has no `x`. Its countdown is its warning.
- The warning's number is the longest countdown beside her, and it doesn't say which way is safe. A step along a shorter one can drop her sooner.
- The warning that the bridge under her is fading comes before a refusal's message and the forecast's caption.
- Any hollow can be picked at any time, and the ending comes once all of them are won. Play saves nothing, so best results last for one sitting.
- In color, each character outside the log is in the terminal's own colors, or stands out from its background by at least 4.5 to 1 on both a black terminal and a white one. So colored text has a dark background of its own, and labels are dim only without color.
- The help's samples of tubes and markers look as they do in the log, and need only 3 to 1. Its border is exempt, and it may dim what's behind it.
- q asks before it quits, even if nothing has been won. The question takes the place of the row of keys, and stays until it's answered. Only a plain, lowercase y quits. Any other key but Ctrl-C, or a paste, declines and does nothing else.
- In a terminal that's too small, no turn can be taken. If the question was showing in play, it waits until there's room again.

### Running
- Each step of a run is a turn, and is judged by the mold as it is by then. If the first is refused, it's as if she had walked. A later refusal just ends the run, with no turn and no message.
- A run is cut short if it would hide part of a warning: if a countdown would skip a number from the screen before the run to the one after, or a bridge would give way that wasn't shown on its last turn. She then goes as far as she can without that, which is at least one step, and there's no message for it.
- That goes for every bridge in the hollow, even on wood. One that stays at the same countdown doesn't stop her, and nor does one that recovers before the run ends.
- She can still run to a fall, on a bridge that showed 1 as she set off.

### Hollows from files
- Given one to eight files, the game plays them in place of its own hollows, and a win also gives the length of the file's solution. The ending leaves out "That was the last hollow." if it wouldn't otherwise fit.
- A file is refused if it's unreadable, malformed or flawed, or if its solution is missing, has a refused move or doesn't win. They're checked in that order, and only the first fault of the first such file is reported.
- The flaws, in order, are that bark cuts a spot off from home, that the mold would still change after 40 turns, that a bridge starts out fading, even on wood, and that the moss can be reached without moving a flake. Lifting a flake counts as moving it, even if she puts it back.
- A file's lines come in a fixed order, with one space after each colon but `map:`. Any further spaces belong to the name or the hint. An empty hint is no hint, and the last line needs no line end.
- A blank line, a byte-order mark, or a body with a sign or a leading zero is malformed. A map with no home or no moss is blamed on its `map:` line.
- A hint fits if it wraps to two rows of 78 columns. Its spaces count, so it has at most 157 characters.

### The workshop
- It refuses a file only if it's unreadable or malformed, and drops a solution that doesn't win. It says so, but that isn't an unsaved change. For a file that doesn't exist, it starts with The First Bridge's map and body, named New Hollow.
- A change that would make the file malformed is refused. That includes painting over home or the moss, putting one on the other, a thirteenth flake, and a step of 5 that would take the body outside 1 to 999.
- Changing the map or the body drops the solution, and changing the name or the hint doesn't. A key that leaves the hollow as it was keeps the solution, and isn't a change to undo.
- If the terminal becomes too small while the name or the hint is being typed, the words are kept, but the typing may go on in the other field.
- Only a hollow with no flaw can be tried. A win becomes the solution as soon as it happens, if it has at most 1,000 moves and is shorter than the one that's kept. Its moves are those since the last restart, less any that were undone, with a run's steps one by one.
- Enter takes up the last try, with its undo and its forecast, if it was left unwon and the map and body are as they were then. It shows the present name and hint. Otherwise Enter starts afresh, and the old try is gone. An Enter that's refused for a flaw keeps it.
- A try is unwon if it isn't at a win as it's left, so also after a fall, or a win that was undone or restarted.
- Changes are unsaved when the hollow differs from how it was opened or last saved. Undo has no limit, goes back past a save, and leaves the cursor where it is.
- Only Ctrl-S writes, or a y to its question, and always with LF line ends. In a try, it goes back to the workshop as Esc does, and then saves. It does nothing in the help, while a name is being typed, or in a terminal that's too small.
- Ctrl-S asks first if the file's bytes aren't those that this workshop opened or last wrote. A file that has appeared, or can't be read, counts as changed, and so does a folder or a pipe. A missing one is written without asking. The question shows and is answered as q's is, and it clears the last notice.
- If the file hasn't changed, but still holds a solution that was dropped on opening, Ctrl-S asks in the same way while the hollow has none. If the file changes while that question is showing, y brings up the other one. A y to that one always replaces the file.
- If the disk fails after a save has replaced the file, the file is the new one, whole. The workshop says `Written, but the disk may not keep it`, and counts the hollow as unsaved, even if it had no changes. That's the one exception to rule 11's old file.
- It says the same if a save fails partway and the file can't be read back, though it may then be the old one. If the file already held the very same bytes, and still does, it says `Couldn't save`.
- q asks first, and says whether anything would be lost. It asks in a try, in the help and in a terminal that's too small, too. While a name is being typed, it's a letter.
- q counts my changes as lost if what I saved here has since been changed or removed, or can't be read. It looks at the file as it's pressed. The title doesn't notice.
- If no changes would be lost, q says `Your try would be lost.` for an unwon try that's past turn 0, whether I'm in it or Enter would take it up. One that's been restarted is at turn 0, though undo could bring its turns back.
