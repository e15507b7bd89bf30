# Bridges of Slime

Bridges of Slime is a puzzle game for the terminal. You are a springtail, a tiny wingless creature in a rotten log. The only way over the log's chasms is on the tubes that a slime mold grows between oat flakes, so you move the flakes to make it grow the bridges that you need. In each of eight hollows, she has to reach the moss and then get home again.

After every turn, the mold thickens the tubes that carry food and withdraws the rest. It has only so much body, so a new bridge can starve the one that leads home.

The game also has a workshop, where you can make hollows of your own and give them to friends.

## Build it and win a hollow
You need the Stet toolchain, and a UTF-8 terminal of at least 80 by 24, which may be dark or light. With fewer than 256 colors, the game is drawn without color. Run these at the top of a checkout:

    stet build
    tmp/main

The first hollow opens. She is the `Ж`, home is `[⌂]`, the moss is `♣♣♣`, and each `(●)` is a flake. As in every hollow, the mold has already come to rest. Its tube is too long to be thick, so she has to bring the flakes closer:

1. Press `d` twice to walk to the near flake, and press Space to lift it.
2. Press `d` four times to walk to the brink, and press Space to set the flake down.
3. Press `.` six times, to wait while the tube thickens into a bridge.
4. Press `d` ten times, to cross it and reach the moss.
5. Press `a` sixteen times to walk back. The game says `Home in 40 turns!`

Press Enter to go on to the next hollow, or q and then y to quit.

## How to play
| Key | What it does |
|-|-|
| Arrows, wasd or hjkl | She walks one step. |
| Shift and an arrow, or capital WASD or HJKL | She runs. |
| Space | She lifts the flake that she's on, or sets one down on wood that has none. |
| . or z | She waits a turn. |
| f | It forecasts the mold. Press it again to see what Space would do, and again to turn it off. |
| u or Backspace | It undoes a turn, a run, a restart or a change of hollow. |
| r | It restarts the hollow. |
| A digit | It picks that hollow, at any time. |
| Enter | It goes on after a win. |
| ? | It shows the help. |
| q, then y | It quits, and any key but y stays. In the help, or in a terminal that's too small, q is enough. |
| Ctrl-C | It quits at once. |

Each step, each wait and each use of Space takes one turn, unless it's refused. Play saves nothing, so your best results last for one sitting.

A tube drawn as `───` is too thin to bear her, `━━━` is a bridge, and `╍3╍` is a fading bridge. Its countdown is the turns within which she has to be off the bridge, since it may give way as the last of them ends. If she falls, she can't go on until you undo or restart.

A run takes step after step at once, and each is a turn. It ends as she steps onto a flake, home or the moss, or where her next step would be refused. It also ends early rather than hide part of a bridge's warning, so while a bridge is fading she may get only one step.

## Make a hollow and share it
A hollow is one small text file. To make one, paint it in the workshop, win it to show that it's fair, and save it:

    tmp/main --make mine.txt

If there's no such file, the workshop starts with the first hollow's map and body, named New Hollow. For a first one:

1. Press `w` and then `#`, to paint some bark above home.
2. Press Enter to try the hollow, and win it with the five steps above.
3. Press Ctrl-S to save it with that solution, and then q and y to quit.

Now give mine.txt to a friend, who plays it like this:

    tmp/main mine.txt

The game takes up to eight files, and plays them in place of its own hollows. After a win, it also says how many turns the maker took.

| Key in the workshop | What it does |
|-|-|
| Arrows, wasd or hjkl | They move the cursor, which doesn't run. |
| `#`, `~`, `.`, `o` | They paint bark, a chasm, wood or a flake. |
| `H`, `M` | They move home or the moss to the cursor. |
| `+`, `-` | They change the mold's body by 5. |
| t | It lets you type the name and the hint. Tab goes between them, Enter accepts and Esc cancels. |
| Enter | It tries the hollow, if that has no flaw. Esc comes back, and so does Enter after a win. A try that was left unwon is taken up again, if the map and the body are as they were. |
| u | It takes back a change or a new solution. |
| Ctrl-S | It saves, after coming back from any try. |
| ? | It shows the help. |
| q, then y | It quits. It always asks, and says whether anything would be lost. |

In a try, she walks and runs as she does in play. Your shortest win is kept as the solution, with a run's steps one by one, until the map or the body changes.

If the file isn't as this workshop opened or last wrote it, Ctrl-S asks before replacing it, and only y agrees. A change made in the instant of saving may go unseen. A solution that doesn't win is dropped as the file opens, and Ctrl-S asks before erasing that too, unless a win has replaced it.

`Couldn't save` means that the file is as it was. If the disk fails too late for that to be sure, the workshop says `Written, but the disk may not keep it`, and the hollow counts as unsaved.

### The file
A file looks like this, and its hint and solution are optional:

    name: The Narrow Gap
    hint: Bring the flakes closer.
    body: 125
    solution: >>o>>>>o......>>>>>>>>>><<<<<<<<<<<<<<<<
    map:
    #####..~~~~...#####
    ##.....~~~~.....###
    #......~~~~......##
    ........~~~~.......
    .H.o....~~~~o....M.
    .......~~~~~.......
    #......~~~~.......#
    ##....~~~~~.....###
    ####..~~~~~~..#####

The name is 1 to 20 printable ASCII characters, and the hint is printable ASCII that fits two rows. The body is 1 to 999. The solution is at most 1,000 moves, where `^v<>` walk, `o` is Space and `.` waits. The map is nine rows of 19 marks, with one home, one moss and up to 12 flakes.

The game plays a file only if it has a solution that wins, and no flaw. It's a flaw if bark cuts part of the hollow off from home, if the mold doesn't come to rest within 40 turns, if a bridge starts out fading, or if the moss can be reached without moving a flake. When the game refuses a file, it says why and exits with 1. A mistake of usage exits with 2.

## What's proved, and what's only tested
What's proved holds for every input, in any call that returns. Indexes and arithmetic that aren't proved safe are checked as the game runs, and so is that each flow of food is a finite number. To check it all, run `stet prove --thorough` and then `stet test --thorough --scripts`.

### The mold follows the food
**Proved.** The units in the mold's tubes and those that it holds spare always add up to the same body. A tube's share is what its food has earned, or else what the body can afford, and a busier tube never has a smaller share than a quieter one. In each turn, no tube moves away from its share or past it. One that has too much gets thinner, and one that has too little gets thicker, at the latest when no other has too much. A tube that carries nothing withers, and they all do when fewer than two flakes are on the ground. Where she stands makes no difference.

**Only tested.** With two flakes or more, the proofs take the flow of food as given. It's compared with an exact count along a corridor, and with a slow model that shares the formula for how easily a tube carries food. That no tube enters bark is only tested too, and so is that each spot and link of the map has a number of its own, which all the proofs take for granted.

### No bridge gives way by surprise
**Proved.** She can step over a chasm only along a bridge, any bridge will take her, and only a thick tube is a bridge. Unless a bridge is already fading as the hollow starts, it's fading for at least four turns before it gives way. That's also at least four keys, whether she walks or runs. Its countdown drops by at most one a turn, and one that shows N is still there after one fewer than N turns.

She falls only where no bridge is left, and only if the bridges there were on their last turn. If the longest countdown beside her is N, she can wait one fewer than N turns without falling, though a step along a shorter countdown can drop her sooner.

**Only tested.** It's only tested that no built-in hollow starts with a fading bridge. A file is checked for one as it's opened.

### Turns, runs and undo do what they say
**Proved.** A step, a wait, or lifting or setting down a flake takes exactly one turn, or none if it's refused. She can lift a flake that she's on, or else set one down on wood. No other flake moves, and none is lost or made. She wins just when she's home after reaching the moss. Undo brings back the game as it was before the last turn, run, restart or change of hollow.

A run leaves the game just as the same steps would, taken one at a time, and takes no step just when the first is refused. She never runs past a flake on the ground, home or the moss. From before a run to after it, no countdown skips a number on its way down from 4, and a bridge gives way only if it showed 1 as she set off. She stops short only where her next step would be refused, or where going any further would hide a warning in one of those two ways.

**Only tested.** Tests alone cover which key does what, that time alone takes no turn, that flakes lie one to a spot, the best results and the order of the hollows.

### The screen tells the truth
**Proved.** The line that's chosen for a tube is `━` or `┃` just when it's a sound bridge, and `╍` or `╏` just when it's a fading one. The forecast chooses to mark a bridge to come, or one that will give way, just when that's how the tube ends up in the forecast's mold. While she's over a chasm with only fading bridges under her, the message that's chosen is the warning, unless she has won.

**Only tested.** All the drawing is only tested. Every tube, countdown, joint, flake and forecast mark is read back from the screen and compared with the game, through a tube's whole life, on each turn of each solution, and after random keys. Tests also cover the wording of messages, the number in the warning, and that the forecast's mold is the one that comes about.

They check that wood, chasm and bark look different on every kind of terminal, and that no mark has the color of its background. In color, they measure the contrast of the text outside the log on black and on white, but not that of what the help dims.

### Every hollow is fair
**Proved.** A hollow that passes the check for fairness has a solution that wins with no move refused. It starts with its mold at rest and no bridge fading, and no amount of walking and waiting gets her to the moss.

**Only tested.** It's only tested that each file goes through that check before play, that the check finds bark which cuts off a spot, and that it refuses nothing fair. The same goes for naming a malformed file's first bad line, and for the built-in hollows, each of which is won by a test and has no flaw.

### The workshop keeps your hollow right
**Proved.** Any solution in the workshop wins, and so does any that undo could bring back. That's because a solution is checked by playing it, as it's opened or won, and no later change can leave a false one. A win is kept just when it has at most 1,000 moves and is shorter than any that's kept. Changing the map or the body drops the solution, and changing the name or the hint doesn't.

A refused change leaves the workshop as it was, and undo brings back the hollow as it was before the last change. The workshop's mold, and any flaw that it has found, are always up to date with the map and the body.

**Only tested.** Tests alone show that painting changes just the spots that it should, and that a try hands its win to the workshop, with each step of a run and none that was undone. They also compare a try that's left and taken up again with a game that was never left.

### Your work isn't lost without a question
**Proved.** Playing writes no file, and the workshop writes only by saving. A save uses the hollow as it stands, and leaves it unchanged in the workshop. A failed save never marks changes as saved. Without the maker's yes, a save writes only if it has just found no file, or the bytes that the workshop remembers. It also needs a yes if the workshop remembers dropping that file's solution, and the hollow has none. A save that asks has written nothing and changed nothing.

**Only tested.** The jobs around that are only tested: making and reading a file's text so that it opens again as it was left, looking at the file and writing it, remembering what was opened, and noticing unsaved changes. Which question a save asks, and what q says would be lost, are compared with a model while the file is changed from outside.

That a failed save leaves a whole file is tested with a full disk, and with a fault or a power cut at each step. That `Couldn't save` means the file is unchanged is tested with each of a save's calls failing. Each key is tried on each kind of screen, to test that only y agrees to a question, that only Ctrl-S or that y saves, that no key quits unless the tables above say so, and that declining changes nothing.

## The code
NOTES.md has the rules that must always hold, and the details that this page leaves out.

| In src/ | What it has |
|-|-|
| grid, hollow, hollows | The lattice, a map's marks and the hollow that they make, and the eight maps |
| tube, mold, flow | One tube, the sharing of the body, and the flow of food |
| game, runs, app | The rules of a hollow, how far a run goes, and a sitting with its undo and forecast |
| design, design_text, design_file | A player's hollow, its file's text, and reading and writing the file |
| flaws, vetting | What makes a hollow unfair, and which files may be played |
| workshop, known_file | A hollow that's being made, with its undo and its saving, and what a save would erase |
| terrain, scene | The drawing of the log's ground, and of all that's on it |
| screen, message_rows, ink, controls, help | The layout, styles, keys and help that both screens share |
| play_view, play_keys | The screen of play, and the keys that work within a hollow |
| workshop_view, workshop_keys, workshop_page | The workshop's screen with its questions, its keys, and its drawing |
| name_form, tries | Typing the name and the hint, and trying a hollow |
| main | The command line, and taking over the terminal |

Most modules have their tests beside them, in a .tests file of the same name. The tests that span modules, and the helpers that tests share, are these:

| Tests | What they have |
|-|-|
| making, sharing, saving, trying, quitting, running_keys | The tests of each thing that a player or a maker does |
| saving_model, trying_model | The models that saves and tries are compared with |
| program, sessions | Helpers that start the whole program, and that press keys on one screen |
| playing, samples | A solution to each hollow, and the files, keys and words that tests share |
| reading, contrast | Helpers that read a screen as a player would, and that measure its contrast |
| test/run.stet | A script that runs the built program on the largest inputs |
