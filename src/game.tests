import ./hollows
import ./playing { played }
import ./samples { span }

test "she wins by reaching the moss and then her home" {
  expect played(span, "><").stage() == :outward
  expect played(span, ">>>>>").stage() == :homeward
  expect played(span, ">>>>><<<<<").stage() == :won
  expect played(span, ">>>>><<<<<.") fails :game_over
}

test "bark, the edge of the log and an open chasm all stop her" {
  expect played(span, "vv") fails :bark
  expect played(span, "<") fails :bark
  expect played(span, "v>>") fails :no_bridge
  expect played(span, ">>v") fails :no_bridge
}

test "a tube that's still growing doesn't bear her" {
  starved = ">o" + ".".repeat(20)
  expect played(span, starved + "o...>") fails :no_bridge
  expect played(span, starved + "o....>").position == Spot { x: 2, y: 0 }
}

test "she lifts a flake, and sets it down elsewhere" {
  expect played(span, ">o").carried == 1 and played(span, ">o").flakes == [Spot { x: 4, y: 0 }]

  moved = played(span, ">ovo")
  expect moved.carried == 0 and moved.flakes.has(Spot { x: 1, y: 1 }) and moved.turns == 4
}

test "a flake can be set down only on wood, and only if she has one" {
  expect played(span, "o") fails :no_flake
  expect played(span, ">o>o") fails :not_on_wood
}

test "she falls when a starved bridge gives way under her" {
  last_turn = played(span, ">o>........")
  expect last_turn.stage() == :outward and last_turn.turns_left_at(last_turn.position) == 1
  expect played(span, ">o>.........").stage() == :fallen
  expect played(span, ">o>.........<") fails :game_over
}

test "a bridge's last turn is enough for one more step" {
  expect played(span, ">o>........<").stage() == :outward
}

test "walking makes no difference to the mold" {
  expect played(span, ">o>>>>").slime.tubes == played(span, ">o....").slime.tubes
}

test "the mold withdraws altogether when she leaves it one flake, or none" {
  starved = played(span, each(">o", ">o>>>o") + ".".repeat(14))
  expect starved.flakes.size < 2 and starved.slime.spare == span.body
}

test "however she plays, flakes lie singly on wood and no tube enters bark" (
  actions: List<Action>,
) {
  var current = Game.new(Hollow.from_map("", "", 120, "Ho~o\no#~.\n.o~M"))
  for action in actions {
    current.act(action) catch _ { continue }
    expect current.flakes.all(flake => current.place.at(flake) == :wood)
    expect Set.of(current.flakes).size == current.flakes.size
    expect grid.links.all(
      link => current.place.is_open(link) or current.slime.tube(link).thickness == 0
    )
  }
}

test "a mold that takes 39 turns to come to rest is given that long" {
  var place = copy hollows.all[4]
  scattered = [(1, 3), (15, 6), (0, 2), (4, 0), (15, 1), (8, 3), (2, 6), (3, 8), (16, 7)]
  place.flakes = scattered.map(((x, y)) => Spot { x, y })

  var latest = Mold.new(place.body)
  for _ in 0..38 { latest = grown(latest, place, place.flakes) }
  rested = grown(latest, place, place.flakes)
  expect rested != latest and settled(Mold.new(place.body), place, place.flakes) == rested
}
