// How much food flows along each link. Every flake sends food to all the others, and it divides
// among the routes as a current does among wires, so most of it takes the short, thick ones.
import ./grid { Link, Spot }
import ./hollow { Hollow }
import ./mold { Flow, Flows, Mold }

// A film of mold covers every open link, and carries a trickle where there's no tube yet. That's
// how new tubes start. It has to carry much less than the thinnest tube, or a small mold stays
// scattered in threads.
const film = 0.5

// Each spot leaks this much, which is too little to show in a flow. Without it the pressures would
// have no single solution.
const leak = 1e-9

// No two routes are quite alike, or the mold could never choose between equals.
fn grain(link: Link) -> F64 {
  1.0 + F64((link.from.index() * 37 + link.to.index() * 11) % 13) / 130.0
}

// A tube twice as thick carries four times as much, so one strong route wins over several weak
// ones.
fn conductance(link: Link, thickness: Int) -> F64 {
  (film + F64(thickness * thickness)) * grain(link)
}

type Pressures = [F64; grid.spot_count]

// The equations that say what enters a spot also leaves it. Only neighbors affect each other, so
// the matrix is a symmetric band, and `band[i][k]` is the entry for spots i and i + k.
type Network { band: [[F64; grid.rows + 1]; grid.spot_count] }

// How many of the spots after this one lie within its band.
fn reach(spot: Int) -> Int { min(grid.rows, grid.spot_count - 1 - spot) }

// Builds the equations, and makes them triangular by Gaussian elimination.
fn Network.new(pipes: [(Link, F64)]) -> Network {
  var band = [[0.0; grid.rows + 1]; grid.spot_count]
  for edit row in band { row[0] = leak }
  for (link, ease) in pipes {
    (from, to) = (link.from.index(), link.to.index())
    band[from][0] += ease
    band[to][0] += ease
    band[from][to - from] -= ease
  }

  for i in 0..grid.spot_count {
    for k in 1..=reach(i) {
      factor = band[i][k] / band[i][0]
      for j in k..=grid.rows { band[i + k][j - k] -= factor * band[i][j] }
    }
  }

  Network { band }
}

// The pressure at each spot while `source` sends its food to the other flakes in equal parts. A
// flake receives as much as it sends, and the two make up `flake_flow`.
fn Network.pressures(self, source: Spot, flakes: [Spot]) -> Pressures {
  sent = F64(mold.flake_flow) / 2.0
  var values: Pressures = [0.0; grid.spot_count]
  for flake in flakes { values[flake.index()] = -sent / F64(flakes.size - 1) }
  values[source.index()] = sent

  for i in 0..grid.spot_count {
    for k in 1..=reach(i) { values[i + k] -= @band[i][k] / @band[i][0] * values[i] }
  }

  for i in reverse 0..grid.spot_count {
    for k in 1..=reach(i) { values[i] -= @band[i][k] * values[i + k] }
    values[i] /= @band[i][0]
  }

  values
}

// The food that passes along each link in a turn, in either direction.
pub fn through(slime: Mold, place: Hollow, flakes: [Spot]) -> Flows {
  // Food needs a flake to leave and another to go to.
  claim if flakes.size < 2 {
    every flow in result { flow == 0 }
  }

  var flows: Flows = [0; grid.link_count]
  if flakes.size < 2 { return flows }

  pipes = grid.links
    .filter(link => place.is_open(link))
    .map(link => (link, conductance(link, slime.tube(link).thickness)))
  network = Network.new(pipes)
  pressures = flakes.map(source => network.pressures(source, flakes))
  for (link, ease) in pipes {
    var drop = 0.0
    for each in pressures {
      drop += (each[link.from.index()] - each[link.to.index()]).abs()
    }

    flows[link.index()] = Flow((drop * ease).round().to_int() else panic("a flow isn't finite"))
  }

  flows
}
