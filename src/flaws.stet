// What would make a hollow unfair. The rules of play hold only in one that has none of these flaws.
import ./game { Action, Game }
import ./grid { Direction, Link, Spot }

// In the order that they're looked for.
pub table Flaw | message: Str {
  cut_off      | "Bark cuts part of the hollow off from home."
  restless     | "The mold doesn't come to rest."
  fading       | "A bridge starts out fading."
  too_easy     | "The moss can be reached without moving a flake."
}

// Whether each spot, by its number, is one of these.
type Region = [Bool; grid.spot_count]

// Who is going from spot to spot.
type Traveler = mold | springtail

fn can_cross(start: Game, traveler: Traveler, link: Link) -> Bool {
  match traveler {
    :mold => start.place.is_open(link)
    :springtail => start.place.is_firm(link) or start.slime.tube(link).is_bridge
  }
}

// Whether a spot is one step outside the region.
fn is_next(start: Game, traveler: Traveler, region: Region, spot: Spot) -> Bool {
  not region[spot.index()]
    and Direction.all.any(
      direction => spot.link(direction) is some(link)
        and (region[link.from.index()] or region[link.to.index()])
        and can_cross(start, traveler, link)
    )
}

// Where a traveler can get to from home, while the mold stays as it is.
fn within_reach(start: Game, traveler: Traveler) -> Region {
  claim result[start.place.home.index()]
  claim every spot: Spot { not is_next(start, traveler, result, spot) }

  var region = [false; grid.spot_count]
  region[start.place.home.index()] = true
  while grid.spots.first_where(spot => is_next(start, traveler, region, spot)) is some(found) {
    region[found.index()] = true
  }

  prove every spot: Spot { grid.spots.has(spot) } by { grid.is_listed(spot) }
  region
}

fn is_cut_off(start: Game) -> Bool {
  region = within_reach(start, :mold)
  grid.spots.any(spot => start.place.at(spot) != :bark and not region[spot.index()])
}

// The first flaw in a game that has just started.
pub fn first_in(start: Game) -> Flaw? {
  claim (result == :cut_off) == is_cut_off(start)
  claim if result != :cut_off { (result == :restless) == not start.is_at_rest() }
  claim if result is not some(:cut_off | :restless) {
    (result == :fading) == (any each in start.slime.tubes { each.is_fading() })
  }

  if is_cut_off(start) { return :cut_off }
  if not start.is_at_rest() { return :restless }
  if start.slime.tubes.any(each => each.is_fading()) { return :fading }

  // The mold is at rest, so waiting for a bridge wouldn't get her any further.
  if within_reach(start, :springtail)[start.place.moss.index()] { :too_easy } else { none }
}

// In a hollow that has no flaw, no amount of walking and waiting gets her to the moss.
pub proof fn needs_a_flake_moved(games: [Game], actions: [Action], turns: Int) {
  require 0 <= turns < games.size and turns <= actions.size
  require games[0].position == games[0].place.home and not games[0].has_found_moss
  require first_in(games[0]) is none
  require every turn in 0..turns {
    actions[turn] != :handle_flake and game.after(games[turn], actions[turn]) == games[turn + 1]
  }

  claim not games[turns].has_found_moss
  claim games[turns].place == games[0].place and games[turns].flakes == games[0].flakes
  claim games[turns].slime == games[0].slime
  claim within_reach(games[0], :springtail)[games[turns].position.index()]

  if turns > 0 { needs_a_flake_moved(games, actions, turns - 1) }
}
