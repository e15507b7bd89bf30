# Notes

## Open questions
- The warning's number is the longest countdown beside her, so a step along a shorter one can drop her sooner. In the first hollow, walk right twice, press Space, walk right four times, press Space, wait four turns, press Space, and walk right twice and left once. The screen shows `╍3╍Ж╍1╍`, the warning gives 3 turns, and a step to the right is a fall. Should the warning also say which way is safe?
- While the help is open, everything behind it is dimmed, including what shows of the title, the message and the keys. Their colors meet the rule of contrast, but a terminal's dimming may take them below it. Should they be hidden, or left undimmed?

## Rules that must always hold
1. The mold never gains or loses body. What one tube gets, another tube or the spare store gave up.
2. Tubes thicken or thin only by the food that flows through them. One that carries nothing withers, and where I walk makes no difference.
3. No bridge gives way by surprise. It shows as fading for at least four turns first.
4. Only thick tubes bear me, and they always do. I never fall while a bridge is under me.
5. No oat flake is ever lost or made.
6. Every hollow can be won, and none without moving a flake.
7. In play, no single key but Ctrl-C ends my sitting, and declining to quit leaves everything as it was.
8. If the warning gives her N turns, she can wait one fewer than N without falling.
9. I can read the warning, whether my terminal is dark or light.

## Other rules
- The log is a row of hollows. In each, she has to reach the moss and then get home.
- Walking, waiting, lifting a flake and setting one down each take a turn. A refused action takes none.
- She can carry any number of flakes. They go only on wood, one to a spot, and walking over one doesn't lift it. A flake at home or on the moss is hidden while she stands on it.
- Units that no tube has earned are held spare, and count toward the mold's fixed body.
- Every flake sends food to all the others, and is never used up. With fewer than two on the ground, the mold withdraws altogether.
- A tube is 0 to 24 units thick. It becomes a bridge at 18, is fading below 18, and gives way below 14. A bridge loses at most one unit a turn. Other changes are at most four.
- A fading bridge that gets a little food can stay fading for good, so she may not fall when its countdown says. Tubes on wood show no countdown.
- The mold has already come to rest when a hollow starts.
- The Way Home may be won with both bridges sound.
- The game doesn't say when she's stranded.
- A fall ends the try. Undo has no limit, and also takes back a restart or a change of hollow.
- The forecast looks 40 turns ahead, and shows only where the mold ends up, even if it hasn't come to rest by then. Some molds never do, and go round the same few states.
- The forecast's `x` is in the middle of a bridge that will give way. It's on either side of a countdown, as in `x3x`, and of a fading bridge that runs down the screen. A bridge that will fade but hold has no mark. `···` goes only where there's no tube yet and one will be at least 8 thick.
- A bridge that gives way and then grows back has no `x`. Its countdown is its warning.
- The warning that the bridge under her is fading comes before a refusal's message and the forecast's caption.
- Any hollow can be picked at any time, and the ending comes once all eight are won. Nothing is saved, so best results last for one sitting.
- In color, each character outside the log is in the terminal's own colors, or stands out from its background by at least 4.5 to 1 on both a black terminal and a white one. So colored text has a dark background of its own, and labels are dim only without color.
- The help's samples of tubes and markers look as they do in the log, and need only 3 to 1. Its border is exempt.
- q asks before it quits, even if nothing has been won. The question takes the place of the row of keys, and stays until it's answered. Only a plain, lowercase y quits. Any other key but Ctrl-C, or a paste, declines and does nothing else.
- In a terminal that's too small, no turn can be taken. If the question was showing, it waits until there's room again.
