// The hollows of the log, in the order that she comes to them.
import ./hollow { Hollow }

pub const all: List<Hollow> = [first_bridge]

const first_bridge = Hollow.from_map(
  name: "The First Bridge",
  hint: "The mold joins oat flakes, but these two are too far apart for a thick tube. "
    + "Lift the near one, set it at the brink, and wait.",
  body: 125,
  map: """
    #####..    ...#####
    ##.....    .....###
    #......    ......##
    ........    .......
    .H.o....    o....M.
    .......     .......
    #......    .......#
    ##....     .....###
    ####..      ..#####
    """,
)
