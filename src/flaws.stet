// What would make a hollow unfair. The rules of play hold only in one that has none of these flaws.
import ./game { Game }
import ./grid { Direction, Link, Spot }

// In the order that they're looked for.
pub table Flaw | message: Str {
  cut_off      | "Bark cuts part of the hollow off from home."
  restless     | "The mold doesn't come to rest."
  fading       | "A bridge starts out fading."
  too_easy     | "The moss can be reached without moving a flake."
}

// Whether each spot, by its number, is one of these.
type Region = [Bool; grid.spot_count]

// Who is going from spot to spot.
type Traveler = mold | springtail

fn can_cross(start: Game, traveler: Traveler, link: Link) -> Bool {
  match traveler {
    :mold => start.place.is_open(link)
    :springtail => start.place.is_firm(link) or start.slime.tube(link).is_bridge
  }
}

// Whether a spot is one step outside the region.
fn is_next(start: Game, traveler: Traveler, region: Region, spot: Spot) -> Bool {
  not region[spot.index()]
    and Direction.all.any(
      direction => spot.link(direction) is some(link)
        and (region[link.from.index()] or region[link.to.index()])
        and can_cross(start, traveler, link)
    )
}

// Where a traveler can get to from home, while the mold stays as it is.
fn within_reach(start: Game, traveler: Traveler) -> Region {
  var region = [false; grid.spot_count]
  region[start.place.home.index()] = true
  while grid.spots.first_where(spot => is_next(start, traveler, region, spot)) is some(found) {
    region[found.index()] = true
  }

  region
}

fn is_cut_off(start: Game) -> Bool {
  region = within_reach(start, :mold)
  grid.spots.any(spot => start.place.at(spot) != :bark and not region[spot.index()])
}

// The first flaw in a game that has just started.
pub fn first_in(start: Game) -> Flaw? {
  if is_cut_off(start) { return :cut_off }
  if not start.is_at_rest() { return :restless }
  if start.slime.tubes.any(each => each.is_fading()) { return :fading }

  // The mold is at rest, so waiting for a bridge wouldn't get her any further.
  if within_reach(start, :springtail)[start.place.moss.index()] { :too_easy } else { none }
}
