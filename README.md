# Bridges of Slime

A puzzle game for the terminal. You are a springtail in a rotten log, and the only way over its chasms is on the tubes that a slime mold grows between oat flakes. In each of eight hollows, reach the moss and get home again.

After every step the mold thickens the tubes that carry food, and withdraws the rest. It has only so much body, so a new bridge can starve the one that leads home.

    stet build
    tmp/main                  # the eight hollows
    tmp/main FILE...          # one to eight hollows from files
    tmp/main --make FILE      # the workshop

Any hollow can be picked at any time. Play saves nothing, so best results last for one sitting. A win in a hollow from a file also gives the length of the file's solution.

It needs a UTF-8 terminal of at least 80 by 24, which may be dark or light. With fewer than 256 colors, it's drawn without color.

| Key | What it does |
|-|-|
| Arrows, wasd or hjkl | Walk |
| Shift and an arrow, or capital WASD or HJKL | Run |
| Space | Lift the flake that she's on, or set one down |
| . or z | Wait a turn |
| f | Forecast the mold. Press it again to see what Space would do, and again to turn it off |
| u or Backspace | Undo |
| r, a digit, Enter | Restart, pick a hollow, go on after a win |
| ? | Help |
| q, then y | Quit. Any other key stays. In the help, or in a terminal that's too small, q is enough |
| Ctrl-C | Quit at once |

`───` is too thin to bear her, `━━━` is a bridge, and `╍3╍` is a fading bridge. Its countdown is the turns within which she has to be off the bridge, since it may give way as the last of them ends.

A run takes step after step at once, and each is a turn. It ends as she steps onto a flake, home or the moss, or where her next step would be refused. It also ends early rather than hide part of a bridge's warning, so while a bridge is fading she may get only one step. One undo takes back the whole run.

To win the first hollow, walk right twice, press Space, walk right four times, press Space and wait six turns. Then walk to the moss and back.

## Making a hollow
`--make FILE` opens a hollow in the workshop, or if there's no such file, starts a new one with The First Bridge's map and body, named New Hollow. Paint it, win it, and save it, and the file is ready to give to a friend.

| Key | What it does |
|-|-|
| Arrows, wasd or hjkl | Move the cursor |
| `#`, `~`, `.`, `o` | Paint bark, a chasm, wood or a flake |
| `H`, `M` | Move home or the moss to the cursor |
| `+`, `-` | Change the body by 5 |
| t | Type the name and the hint. Tab goes between them, Enter accepts and Esc cancels |
| Enter | Try the hollow, if it has no flaw. Esc comes back, and so does Enter after a win. A try that was left unwon is taken up again, if the map and the body are as they were |
| u | Take back a change or a new solution |
| Ctrl-S | Save, after coming back from any try. It asks first if that would erase a change made elsewhere, or a dropped solution |
| ? | Help |
| q, then y | Quit. It always asks, and says whether anything would be lost |

If the file isn't as this workshop opened or last wrote it, Ctrl-S asks before replacing it, and only y agrees. A change made in the instant of saving may go unseen. A solution that doesn't win is dropped as the file opens, and Ctrl-S asks before erasing that too, unless a win has replaced it.

`Couldn't save` means that the file is as it was. If the disk fails too late for that to be sure, the workshop says `Written, but the disk may not keep it`, and the hollow counts as unsaved.

She can run in a try, but the cursor doesn't. The shortest win is kept as the solution, with a run's steps one by one, until the map or the body changes. A file looks like this, and its hint and solution are optional:

    name: The Narrow Gap
    hint: Bring the flakes closer.
    body: 125
    solution: >>o>>>>o......>>>>>>>>>><<<<<<<<<<<<<<<<
    map:
    #####..~~~~...#####
    ##.....~~~~.....###
    #......~~~~......##
    ........~~~~.......
    .H.o....~~~~o....M.
    .......~~~~~.......
    #......~~~~.......#
    ##....~~~~~.....###
    ####..~~~~~~..#####

The name is 1 to 20 printable ASCII characters, and the hint is printable ASCII that fits two rows. The body is 1 to 999. The solution is at most 1,000 moves, where `^v<>` walk, `o` is Space and `.` waits. The map is nine rows of 19 marks, with one home, one moss and up to 12 flakes.

The game plays a file only if its solution wins and it has no flaw. It's a flaw if bark cuts part of the hollow off from home, if the mold doesn't come to rest, if a bridge starts out fading, or if the moss can be reached without moving a flake. Otherwise the game says why, and exits with 1. A mistake of usage exits with 2.

## What's proved
**The mold**
- The units in its tubes and its spare ones always add up to the same body.
- A tube's share of the body is what its food has earned, or else what the body can afford. A busier tube never has a smaller share than a quieter one.
- In each turn of the game, no tube moves away from its share or past it. One that has too much gets thinner. One that has too little gets thicker, at the latest when no other has too much.
- A tube that carries nothing gets thinner each turn until it's gone, and they all do when fewer than two flakes are on the ground.
- What the mold does in a turn depends on its tubes, the ground and the flakes, and not on where she is.

These take the flow of food as given. With two flakes or more, working it out is only tested.

**Bridges and play**
- A bridge is fading for at least four turns before it gives way. Its countdown drops by at most one a turn, and one that shows N is still there after one fewer than N turns. This supposes that no hollow starts with a bridge already fading, which is only tested for the built-in ones, and checked for each file as it's opened.
- She can step over a chasm only along a bridge, and any bridge will take her. Only a thick tube is a bridge.
- She falls only where no bridge is left, and only if the bridges there were on their last turn. If the longest countdown beside her is N, she can wait one fewer than N turns without falling. That's only for waiting, since a step along a shorter countdown can drop her sooner.
- The flakes on the ground and those that she carries always add up to the same number. She can lift a flake that she's on, or else set one down on wood, and no other flake moves.
- She wins just when she's home after reaching the moss.
- A step, a wait, or lifting or setting down a flake takes exactly one turn, or none if it's refused. Undo brings back the game as it was before the last turn, run, restart or change of hollow.

**Running**
- A run leaves the game just as the same steps would, taken one at a time, and one undo takes it all back. It takes no step just when the first is refused.
- She never runs past a flake on the ground, home or the moss. She stops sooner only where her next step would be refused, or where going any further would break the next rule.
- From before a run to after it, no countdown skips a number on its way down from 4. A bridge gives way during a run, under her or elsewhere, only if its countdown was at 1 as she set off.
- So whether she walks or runs, a bridge is fading for at least four keys before it's gone. One that fades and recovers within a run isn't seen to fade.

**Files and the workshop**
- A hollow that passes the check for fairness has a solution that wins with no move refused. It starts with its mold at rest and no bridge fading.
- In a hollow that passes, no amount of walking and waiting gets her to the moss.
- Any solution in the workshop wins, and so does any that undo could bring back. A solution is checked by playing it, as it's opened or won, and no later change can leave a false one.
- A win is kept just when it has at most 1,000 moves and is shorter than any that's kept. Changing the map or the body drops the solution, and changing the name or the hint doesn't.
- A refused change leaves the workshop as it was. Undo brings back the hollow as it was before the last change.
- The workshop's mold, and any flaw that it has found, are always up to date with the map and the body.
- Saving uses the hollow as it stands, and leaves it unchanged in the workshop, even if the save fails. A failed save never marks changes as saved.
- Unless it has the maker's yes, a save writes only if it has just found no file, or the bytes that the workshop remembers. If the workshop remembers dropping that file's solution, and the hollow has none, it needs a yes too. A save that asks has written nothing and changed nothing.
- Playing writes no file, and the workshop writes only by saving.

The jobs around these are only tested: reading and writing a file's text, putting each file through the check before play, handing a try's win to the workshop, noticing that there are unsaved changes, looking at the file, remembering what was opened or written, and that only y gives a yes. That nothing fair is refused is only tested too, and so is that a save asks no more than it has to.

**What's chosen for the screen**
- A tube's line is `━` or `┃` just when it's a sound bridge, and `╍` or `╏` just when it's a fading one.
- The forecast marks a tube as a bridge to come, or as one that will give way, just when that's how it ends up in the forecast's mold. What happens on the way isn't marked.
- While she's over a chasm with only fading bridges under her, the message is the warning, unless she has won.

These say which line, mark or message is chosen. Drawing it, and the number in the warning, are only tested.

## What's only tested
- How much food flows along each tube. It's compared with a slow model, which shares the formula for how easily a tube carries food, and with an exact count along a corridor.
- That every built-in hollow can be won, and that none has a flaw.
- That bark which cuts off a spot is found.
- That what's saved opens again as it was left, and that a malformed file's first bad line is named.
- That a failed save leaves the old file whole, with a full disk, and with a fault or a power cut at each step. NOTES.md has the one case in which the file is the new one.
- That `Couldn't save` means the file is unchanged, with each of a save's calls failing once or for good.
- Which question a save asks, and what q says would be lost. They're compared with a model, while the file is changed, removed and restored from outside.
- That a try which is left and taken up again looks just like a game that was never left, and that Ctrl-S in a try is Esc and then Ctrl-S.
- That only Ctrl-S saves, or a y to its question, and that no single key but Ctrl-C quits the workshop. Each key is tried on each kind of screen.
- That a win's moves have each step of a run and leave out the turns that were undone, and that painting changes just the spots that it should.
- That each spot and link of the map has a number of its own, which the proofs take for granted.
- That flakes lie one to a spot, and that no tube enters bark.
- What's drawn. Every tube, countdown, joint, flake and forecast mark is read back from the screen and compared with the game: through a tube's whole life both across and down, on each turn of each solution, and after random keys.
- That wood, chasm and bark look different, and that no mark has the color of its background, however many colors the terminal has.
- That in 256 and 24-bit color, the text outside the log stands out by 4.5 to 1 on black and on white, and the help's samples by 3 to 1. The dimming of what's behind the help isn't measured.
- That the forecast's mold is the one that comes about.
- That no single key but Ctrl-C ends a sitting in play, outside the help and a terminal that's too small, and that declining to quit changes nothing. Each key is tried on each kind of screen.
- That a run which is refused gives the walking key's message.
- Which key does what, that time alone takes no turn, the wording of messages, best results and the order of the hollows.

The proofs are about calls that return. Indexes and arithmetic that aren't proved safe are checked as the game runs, and so is that each flow is a finite number.

## The code
| In src/ | What it has |
|-|-|
| grid, hollow, hollows | The lattice, the map format and the eight maps |
| tube, mold, flow | One tube, the sharing of the body, and the flow of food |
| game, runs, app | The rules of a hollow, how far a run goes, and a sitting with its undo and forecast |
| design, design_text, design_file | A player's hollow, its file's text, and reading and saving that |
| flaws, vetting | What makes a hollow unfair, and which files may be played |
| workshop | A hollow that's being made, with its undo, and what a save would erase |
| terrain, scene, ink, message_rows, help, view, workshop_view, main | The screen and the keys |

src/playing.tests has a solution to each hollow, and src/reading.tests reads a screen as a player would.
