import ./hollow { BodyUnits, Ground, Hollow }
import ./hollows
import ./reading
import ./scene

fn flaw_of(place: Hollow) -> Flaw? { first_in(Game.new(place)) }

fn with_body(at: Int, body: BodyUnits) -> Hollow { Hollow { ..hollows.all[at], body } }

test "no built-in hollow has a flaw" {
  expect flaw_of(hollows.all[each(0..hollows.all.size)]) is none
}

test "each flaw is found" {
  expect flaw_of(with_body(4, 265)) == :restless
  expect flaw_of(with_body(2, 355)) == :fading
  expect flaw_of(with_body(0, 165)) == :too_easy and flaw_of(with_body(0, 160)) is none
}

test "a spot that bark cuts off is the first flaw, whatever the spot and the other flaws" {
  var place = each(with_body(0, 125), with_body(0, 165), with_body(4, 265), with_body(2, 355))
  place.ground[0] = each(Ground.wood, :chasm)
  expect flaw_of(place) == :cut_off
}

test "neither she nor the mold goes from corner to corner" {
  expect flaw_of(Hollow.from_map("", "", 50, "H#\n#M")) == :cut_off
  expect flaw_of(Hollow.from_map("", "", 50, "H~\n~M")) is none
}

test "the moss is too easy if wood leads there, however it winds" {
  expect flaw_of(Hollow.from_map("", "", 50, "M~...\n.~.~.\n.~H~.\n.~~~.\n.....")) == :too_easy
}

test "a bridge that's fading on wood is a flaw" {
  place = with_body(1, 360)
  slime = Game.new(place).slime
  expect grid.links.all(link => place.is_firm(link) or not slime.tube(link).is_fading())
  expect flaw_of(place) == :fading
}

// Where she gets to by the rules of play, if she tries every step and never handles a flake.
fn explored(start: Game) -> List<Spot> {
  var games: List<Game> = [start], done = 0
  while done < games.size {
    for direction in Direction.all {
      var next = copy games[done]
      next.act(:step(direction)) catch _ { continue }
      if games.all(seen => seen.position != next.position) { games.push(next) }
    }

    done += 1
  }

  games.map(each => each.position)
}

// A map of five spots by four, with home and the moss in opposite corners.
fn small_hollow(marks: [u8; 18], body: BodyUnits) -> Hollow {
  var map = "H"
  for at, mark in marks {
    if at % 5 == 4 { map.add("\n") }
    map.push("~~~~..o#"[mark % 8])
  }

  Hollow.from_map("", "", body, map + "M")
}

test "the verdict on a small hollow agrees with playing it" (marks: [u8; 18], body: u8) {
  set_time_limit(120s)
  place = small_hollow(marks, body)
  start = Game.new(place)
  flaw = first_in(start)
  var later = copy start
  later.act(:wait)
  if flaw == :cut_off { return }

  expect (flaw == :restless) == (later.slime != start.slime)
  if flaw == :restless { return }

  expect (flaw == :fading) == start.slime.tubes.any(each => each.is_bridge and each.thickness < 18)
  if flaw == :fading { return }

  expect (flaw == :too_easy) == explored(start).has(place.moss)
}

test "in any small hollow with no flaw, play is drawn as it is, and no bridge goes unannounced" (
  marks: [u8; 18],
  body: u8,
  actions: List<Action>,
) {
  set_time_limit(120s)

  // Actions at random seldom starve a bridge, so she first lifts a flake that's put beside home.
  var place = small_hollow(marks, body)
  beside_home = Spot { x: 1, y: 0 }
  place.ground[beside_home.index()] = :wood
  place.flakes.push_unique(beside_home)
  opening: List<Action> = [:step(:right), :handle_flake]

  var current = Game.new(place)
  if first_in(current) is not none { return }

  var turns_fading = [0; grid.link_count]
  for action in opening + actions.first_items(40) + List.filled(12, Action.wait) {
    earlier = current.slime
    current.act(action) catch _ { continue }
    for at, each in earlier.tubes {
      turns_fading[at] = if each.is_fading() { turns_fading[at] + 1 } else { 0 }
      if each.is_bridge and not current.slime.tubes[at].is_bridge { expect turns_fading[at] >= 4 }
    }

    later = current.outlook()
    expect reading.misdrawn(scene.draw(current, later).text().lines(), current, later) == []
  }
}
