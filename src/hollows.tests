import ./flow
import ./game { Game }
import ./grid { Direction, Spot }
import ./mold
import ./playing { played, solutions }

test "every hollow can be won" {
  expect solutions.size == all.size
  at = each(0..all.size)
  expect played(all[at], solutions[at]).stage() == :won
}

// Where she can walk while the mold stays as it is.
fn within_reach(current: Game) -> List<Spot> {
  var found: List<Spot> = [current.position], done = 0
  while done < found.size {
    for direction in Direction.all {
      link = found[done].link(direction) else continue
      if current.place.is_firm(link) or current.slime.tube(link).is_bridge {
        found.push_unique(link.from)
        found.push_unique(link.to)
      }
    }

    done += 1
  }

  found
}

test "no hollow can be won without moving a flake" {
  place = all[each(0..all.size)]
  start = Game.new(place)
  expect played(place, ".").slime.tubes == start.slime.tubes
  expect not within_reach(start).has(place.moss)
}

test "she starts on wood, and so do the flakes, one to a spot" {
  place = all[each(0..all.size)]
  expect place.at(place.home) == :wood and place.at(place.moss) == :wood
  expect place.flakes.all(flake => place.at(flake) == :wood)
  expect Set.of(place.flakes).size == place.flakes.size
}

test "no hollow starts with a bridge whose warning has already begun" {
  expect not Game.new(all[each(0..all.size)]).slime.tubes.any(each => each.is_fading())
}

test "food can get from home to any spot that isn't bark" {
  place = all[each(0..all.size)]
  bare = mold.Mold.new(0)
  for spot in grid.spots.filter(spot => place.at(spot) != :bark and spot != place.home) {
    flows = flow.through(bare, place, [place.home, spot])
    arriving = Direction.all.filter_map(direction => spot.link(direction))
    expect (arriving.sum(link => Int(flows[link.index()])) - 1000).abs() <= 2
  }
}

test "in The Way Home, the new bridge starves the old one" {
  home_span = grid.Link { from: Spot { x: 5, y: 4 }, to: Spot { x: 6, y: 4 } }
  far_span = grid.Link { from: Spot { x: 13, y: 4 }, to: Spot { x: 14, y: 4 } }
  before = Game.new(the_way_home).slime
  expect before.tube(home_span).is_bridge and not before.tube(far_span).is_bridge

  after = played(the_way_home, ">>>^ovo>>>" + ".".repeat(10)).slime
  expect after.tube(far_span).is_bridge and not after.tube(home_span).is_bridge
}

test "The Way Home's hint allows that the mold can keep both bridges, once it has few flakes" {
  current = played(the_way_home, ">>>>>>o>o>o>o<<<<<<^ovvo" + ".".repeat(20))
  expect current.flakes.size == 3
  for link in grid.links.filter(link => link.from.y == 4 and link.to.y == 4) {
    if not the_way_home.is_firm(link) {
      expect current.slime.tube(link).is_bridge and not current.slime.tube(link).is_fading()
    }
  }

  expect the_way_home.flakes.size == 9 and the_way_home.hint.starts_with("With nine flakes")
}
