# Bridges of Slime

A puzzle game for the terminal. You are a springtail in a rotten log, and the only way over its chasms is on the tubes that a slime mold grows between oat flakes. In each of eight hollows, reach the moss and get home again.

After every step the mold thickens the tubes that carry food, and withdraws the rest. It has only so much body, so a new bridge can starve the one that leads home.

    stet build
    tmp/main

It needs a UTF-8 terminal of at least 80 by 24, which may be dark or light. With fewer than 256 colors, it's drawn without color.

| Key | What it does |
|-|-|
| Arrows, WASD or HJKL | Walk |
| Space | Lift the flake that she's on, or set one down |
| . or z | Wait a turn |
| f | Forecast the mold. Press it again to see what Space would do, and again to turn it off |
| u or Backspace | Undo |
| r, 1 to 8, Enter | Restart, pick a hollow, go on after a win |
| ? | Help |
| q, then y | Quit. Any other key stays. In the help, or in a terminal that's too small, q is enough |
| Ctrl-C | Quit at once |

`───` is too thin to bear her, `━━━` is a bridge, and `╍3╍` is a fading bridge. Its countdown is the turns within which she has to be off the bridge, since it may give way as the last of them ends.

To win the first hollow, walk right twice, press Space, walk right four times, press Space and wait six turns. Then walk to the moss and back.

## What's proved
**The mold**
- The units in its tubes and its spare ones always add up to the same body.
- A tube's share of the body is what its food has earned, or else what the body can afford. A busier tube never has a smaller share than a quieter one.
- In each turn of the game, no tube moves away from its share or past it. One that has too much gets thinner. One that has too little gets thicker, at the latest when no other has too much.
- A tube that carries nothing gets thinner each turn until it's gone, and they all do when fewer than two flakes are on the ground.
- What the mold does in a turn depends on its tubes, the ground and the flakes, and not on where she is.

These take the flow of food as given. With two flakes or more, working it out is only tested.

**Bridges and play**
- A bridge is fading for at least four turns before it gives way. Its countdown drops by at most one a turn, and one that shows N is still there after one fewer than N turns. This supposes that no hollow starts with a bridge already fading, which is only tested.
- She can step over a chasm only along a bridge, and any bridge will take her. Only a thick tube is a bridge.
- She falls only where no bridge is left, and only if the bridges there were on their last turn. With N turns left at her spot, she can wait one fewer than N without falling.
- The flakes on the ground and those that she carries always add up to the same number. She can lift a flake that she's on, or else set one down on wood, and no other flake moves.
- She wins just when she's home after reaching the moss.
- An action takes exactly one turn, or none if it's refused. Undo brings back the game as it was before the last turn, restart or change of hollow.

**What's chosen for the screen**
- A tube's line is `━` or `┃` just when it's a sound bridge, and `╍` or `╏` just when it's a fading one.
- The forecast marks a tube as a bridge to come, or as one that will give way, just when that's how it ends up in the forecast's mold. What happens on the way isn't marked.
- While she's over a chasm with only fading bridges under her, the message is the warning, unless she has won.

These stop at the choice. Drawing it, and the number in the warning, are only tested.

## What's only tested
- How much food flows along each tube. It's compared with a slow model, which shares the formula for how easily a tube carries food, and with an exact count along a corridor.
- That every hollow can be won, that none can without moving a flake, and that none starts with a bridge already fading.
- That each spot and link of the map has a number of its own, which the proofs take for granted.
- That flakes lie one to a spot, and that no tube enters bark.
- What's drawn. Every tube, countdown, joint, flake and forecast mark is read back from the screen and compared with the game: through a tube's whole life both across and down, on each turn of each solution, and after random keys.
- That wood, chasm and bark look different, and that no mark has the color of its background, however many colors the terminal has.
- That in 256 and 24-bit color, the text outside the log stands out by 4.5 to 1 on black and on white, and the help's samples by 3 to 1. The dimming of what's behind the help isn't measured.
- That the forecast's mold is the one that comes about.
- That no single key but Ctrl-C ends a sitting in play, and that declining to quit changes nothing. Each key is tried on each kind of screen.
- Which key does what, that time alone takes no turn, the wording of messages, best results and the order of the hollows.

The proofs are about calls that return. Indexes and arithmetic that aren't proved safe are checked as the game runs, and so is that each flow is a finite number.

## The code
| In src/ | What it has |
|-|-|
| grid, hollow, hollows | The lattice, the map format and the eight maps |
| tube, mold, flow | One tube, the sharing of the body, and the flow of food |
| game, app | The rules of a hollow, and a sitting with its undo and forecast |
| terrain, scene, ink, help, view, main | The screen and the keys |

src/playing.tests has a solution to each hollow, and src/reading.tests reads a screen as a player would.
