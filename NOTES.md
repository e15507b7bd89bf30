# Notes

## Open questions
- SPEC.md has the springtail cross the log, and also worry about the bridge that leads home. So the log is a row of hollows, and in each she has to reach the moss at the far side and then get home to fetch her brood. Should a one-way crossing be enough?
- SPEC.md says that the mold shares its body among its tubes. Units that no tube has earned are held spare here, and count toward the fixed total. Otherwise a mold with nothing to eat could never withdraw a tube. Should every unit be in a tube?

## Rules that must always hold
1. The mold never gains or loses body. What one tube gets, another tube or the spare store gave up.
2. Tubes thicken or thin only by the food that flows through them. One that carries nothing withers, and where I walk makes no difference.
3. No bridge gives way by surprise. It shows as fading for at least four turns first.
4. Only thick tubes bear me, and they always do. I never fall while a bridge is under me.
5. No oat flake is ever lost or made.
6. Every hollow can be won, and none without moving a flake.
