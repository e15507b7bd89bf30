# Bridges of Slime

A puzzle game for the terminal. You are a springtail in a rotten log, and the only way over its chasms is on the tubes that a slime mold grows between oat flakes. In each of eight hollows, reach the moss and get home again.

After every step the mold thickens the tubes that carry food, and withdraws the rest. It has only so much body, so a new bridge can starve the one that leads home.

    stet build
    tmp/main

It needs a UTF-8 terminal of at least 80 by 24, and can be played without color.

| Key | What it does |
|-|-|
| Arrows, WASD or HJKL | Walk |
| Space | Lift the flake that she's on, or set one down |
| . or z | Wait a turn |
| f | Forecast the mold. Press it again to see what Space would do, and again to turn it off |
| u or Backspace | Undo |
| r, 1 to 8, Enter | Restart, pick a hollow, go on after a win |
| ?, q | Help, quit |

`───` is too thin to bear her, `━━━` is a bridge, and `╍3╍` is a fading bridge that's sure to last three more steps.

To win the first hollow, walk right twice, press Space, walk right four times, press Space and wait six turns. Then walk to the moss and back.

## What's proved
- The units in the mold's tubes and its spare ones always add up to the same body.
- In a turn, a tube never moves away from its share of the body, or past it. A busier tube never has a smaller share than a quieter one, and a tube that carries nothing gets thinner until it's gone.
- What the mold does in a turn depends on its tubes, the ground and the flakes, and not on where she is.
- A bridge is fading for at least four turns before it gives way, and its countdown drops by at most one a turn.
- She can step over a chasm only along a bridge, and any bridge will take her. Only a thick tube is a bridge.
- She falls only where no bridge is left, and only if the bridges there were on their last turn.
- The flakes on the ground and those that she carries always add up to the same number.

## What's only tested
- How much food flows along each tube, which is compared with a slow model, and that a well fed tube does grow.
- That every hollow can be won, that none can without moving a flake, and that none starts with a bridge already fading.
- Everything on the screen, including that a fading bridge shows its countdown.
- Lifting and setting down flakes, winning, undo, the forecast and the keys.

Indexes and arithmetic that aren't proved safe are checked as the game runs.

## The code
| In src/ | What it has |
|-|-|
| grid, hollow, hollows | The lattice, the map format and the eight maps |
| tube, mold, flow | One tube, the sharing of the body, and the flow of food |
| game, app | The rules of a hollow, and a sitting with its undo and forecast |
| terrain, scene, help, view, main | The screen and the keys |

src/playing.tests has a solution to each hollow.
