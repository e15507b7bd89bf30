// The hollows of the log, in the order that she comes to them.
import ./hollow { Hollow }

pub const all: List<Hollow> = [
  first_bridge,
  too_many_mouths,
  trunk_and_twigs,
  stepping_stone,
  the_way_home,
  around_the_knot,
  burning_bridges,
  daylight,
]

const first_bridge = Hollow.from_map(
  name: "The First Bridge",
  hint: "The mold joins oat flakes, but these two are too far apart for a thick tube. "
    + "Lift the near one with Space, set it at the brink, and wait for a bridge.",
  body: 125,
  map: """
    #####..~~~~...#####
    ##.....~~~~.....###
    #......~~~~......##
    ........~~~~.......
    .H.o....~~~~o....M.
    .......~~~~~.......
    #......~~~~.......#
    ##....~~~~~.....###
    ####..~~~~~~..#####
    """,
)

const too_many_mouths = Hollow.from_map(
  name: "Too Many Mouths",
  hint: "The mold has only so much body, and every flake on the ground takes a share. She can "
    + "carry as many as she likes.",
  body: 180,
  map: """
    ####...~~~~..######
    #.o.....~~~~.....##
    #.......~~~~......#
    ......o.~~~~.......
    .H......~~~~o....M.
    ...o....~~~~.......
    #......~~~~~......#
    ##...o.~~~~......##
    ####...~~~~...#####
    """,
)

const trunk_and_twigs = Hollow.from_map(
  name: "Trunk and Twigs",
  hint: "A tube with several flakes at each end is the busiest, so it thickens first. Shorten "
    + "the twigs, and the trunk will grow.",
  body: 320,
  map: """
    ###..~~~~...~~~~.##
    #....~~~....o~~~..#
    .....~~~.....~~~...
    ..o..~~~.....~~~...
    .H...~~~o....~~~o.M
    ..o..~~~.....~~~...
    .....~~~.....~~~...
    #...~~~~....o~~~~.#
    ###.~~~~~...~~~~~##
    """,
)

const stepping_stone = Hollow.from_map(
  name: "The Stepping Stone",
  hint: "No flake lies by this moss. But a bridge between two flakes passes over whatever is "
    + "between them.",
  body: 150,
  map: """
    ###...........#####
    #......o........###
    .....~~~~~....~~~##
    ....~~~~~~~~~~~~~~#
    .H..~~~~~~~M.~~~~~~
    ....~~~~~~~..~~~~~~
    .....~~~~~~~~~~~~~#
    #...o..~~~....~~~##
    ###............####
    """,
)

const the_way_home = Hollow.from_map(
  name: "The Way Home",
  hint: "With nine flakes to feed, the mold can't keep two sound bridges. She can starve one "
    + "to feed the other, so long as a flake stays behind to call it back.",
  body: 224,
  map: """
    ###..~~###~~~~~####
    #....~~...~~~~~...#
    .....~~....~~~~....
    ....o~~....~~~~....
    .H..o~~oooo~~~~oo.M
    ....o~~....~~~~....
    .....~~....~~~~....
    #...~~~~..~~~~~~..#
    ###.~~~~##~~~~~~###
    """,
)

const around_the_knot = Hollow.from_map(
  name: "Around the Knot",
  hint: "The mold can't grow through bark. It goes around by the shortest way, and doesn't "
    + "mind a chasm.",
  body: 260,
  map: """
    ##.........~~~~####
    #....o.....~~~~~~##
    ....##~~~~~~~~~~~~#
    ...######~~~~~~~~~~
    .H.##########.M~~~~
    ...######~~~~..~~~~
    ....##~~~~~~~~~~~~#
    #....o.....~~~~~~##
    ##.........~~~~####
    """,
)

const burning_bridges = Hollow.from_map(
  name: "Burning Bridges",
  hint: "This time she needs both flakes, and the bridge from home won't outlast them by "
    + "long. Could it grow back some other way?",
  body: 150,
  map: """
    ##..............###
    #~....~~...~....~~#
    ~~~~~~~~...~~~~~~~#
    ~~~~~~~~...~~~~~~~~
    ~~.Ho~~~o..~~.M~~~~
    ~~~~~~~~...~~~~~~~~
    ~~~~~~~~...~~~~~~~#
    #~....~~...~....~~#
    ##..............###
    """,
)

const daylight = Hollow.from_map(
  name: "Daylight",
  hint: "The end of the log is in sight, and one long thread leads there. Getting out is "
    + "easier than getting back.",
  body: 380,
  map: """
    ##..~~~~....~~~~###
    #...~~~.o..o~~~~~~#
    ..o.~~~....~~~..~~~
    .Ho.~~~~##~~~~..~~~
    ....~~~~##~~~~~~~~.
    ...~~~~~##~~~~~~~.M
    #.~~~~~....~~~..~o.
    #~~~~~~....~~~..~~#
    ###~~~~~..~~~~~~~##
    """,
)
