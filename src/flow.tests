fn hollow_of(map: Str) -> Hollow { Hollow.from_map("", "", 400, map) }

fn grown(place: Hollow, turns: Int) -> Mold {
  var slime = Mold.new(place.body)
  for _ in 0..turns { slime.adjust(through(slime, place, place.flakes)) }
  slime
}

// The flows along the first links of the top row.
fn along_top(map: Str, count: Int) -> List<Int> {
  place = hollow_of(map)
  flows = through(Mold.new(0), place, place.flakes)
  grid.links
    .filter(link => link.to.y == 0 and link.to.x <= count)
    .map(link => Int(flows[link.index()]))
}

test "food flows between flakes, and not into a dead end" {
  expect along_top("Ho~~oM", 5) == [0, 1000, 1000, 1000, 0]
}

test "one flake makes no flow" { expect along_top("Ho~~.M", 5) == [0, 0, 0, 0, 0] }

test "a trunk between two pairs of flakes is busier than its twigs" {
  expect along_top("Hoo~ooM", 6) == [0, 1000, 1333, 1333, 1000, 0]
}

test "in the open, the mold fans out and then settles on the straight line" {
  place = hollow_of("H.~~~~~..\n..~~~~~..\n.o~~~~~o.\n..~~~~~..\n..~~~~~.M")
  expect grown(place, 1).tubes.count(each => each.thickness > 0) > 30

  settled = grown(place, 12)
  for link in grid.links {
    is_on_line = link.from.y == 2 and link.to.y == 2 and link.from.x >= 1 and link.to.x <= 7
    expect settled.tube(link).thickness == if is_on_line { 24 } else { 0 }
  }
}

test "of two ways around some bark, the mold keeps the shorter" {
  settled = grown(hollow_of("H~~~~~M\no#####o\n~#####~\n~#####~\n~~~~~~~"), 20)
  expect settled.tube(Link { from: Spot { x: 2, y: 0 }, to: Spot { x: 3, y: 0 } }).is_bridge
  expect settled.tube(Link { from: Spot { x: 2, y: 4 }, to: Spot { x: 3, y: 4 } }).thickness == 0
}

test "a small mold still gathers into one line between distant flakes" {
  var place = hollow_of("H~~~~~~~~~~~~~~~~~M\n" + "~~~~~~~~~~~~~~~~~~~\n".repeat(8))
  place.body = 180
  place.flakes = [Spot { x: 2, y: 6 }, Spot { x: 15, y: 1 }]
  expect grown(place, 40).tubes.count(each => each.thickness >= 5) == 13 + 5
}

// A slow model: each spot's pressure is set again and again to balance its neighbors'.
fn relaxed_flows(slime: Mold, place: Hollow) -> List<F64> {
  pipes = grid.links.filter(link => place.is_open(link))
  var flows = List.filled(grid.link_count, 0.0)
  for source in place.flakes {
    var pressure = List.filled(grid.spot_count, 0.0)
    for _ in 0..4000 {
      for spot in grid.spots.filter(spot => place.at(spot) != :bark) {
        var inflow = 0.0, total_ease = 0.0
        if place.flakes.has(spot) {
          inflow = if spot == source { 500.0 } else { -500.0 / F64(place.flakes.size - 1) }
        }

        for link in pipes.filter(link => link.from == spot or link.to == spot) {
          other = if link.from == spot { link.to } else { link.from }
          ease = conductance(link, slime.tube(link).thickness)
          inflow += ease * pressure[other.index()]
          total_ease += ease
        }

        pressure[spot.index()] += 1.8 * (inflow / total_ease - pressure[spot.index()])
      }
    }

    for link in pipes {
      drop = pressure[link.from.index()] - pressure[link.to.index()]
      flows[link.index()] += drop.abs() * conductance(link, slime.tube(link).thickness)
    }
  }

  flows
}

test "the flows agree with a slow model, to the rounding" {
  place = hollow_of(each("Ho~~o\n.~#~.\no~~~M", "o~~.\n.#~o\nH~~M\no~~o", "oo~o\no#oo\nHo~M\no~~o"))
  slime = grown(place, each(0, 2, 10))
  flows = through(slime, place, place.flakes)
  for at, expected in relaxed_flows(slime, place) {
    expect (F64(flows[at]) - expected).abs() <= 0.501
  }
}

test "all of a pair's food crosses each column between them" (left: grid.Row, right: grid.Row) {
  var place = hollow_of("H~~~~~~~~~~~~~~~~~M\n" + "~~~~~~~~~~~~~~~~~~~\n".repeat(8))
  place.flakes = [Spot { x: 0, y: left }, Spot { x: 18, y: right }]

  // With bare film, no food doubles back. Each of a column's nine flows is rounded.
  flows = through(Mold.new(0), place, place.flakes)
  for x in 0..18 {
    crossing = grid.links.filter(link => link.from.x == x and not link.is_vertical())
    expect (crossing.sum(link => Int(flows[link.index()])) - 1000).abs() <= 4
  }
}

// Food has only one route along a corridor, so the flow can be worked out by counting flakes.
test "a link in a corridor carries the food of each pair of flakes that it lies between" (
  has_flake: [Bool; 9],
  is_down: Bool,
) {
  var place =
    hollow_of("H.......M".char_list().map(mark => "{mark}").join(if is_down { "\n" } else { "" }))
  corridor = grid.spots.filter(spot => place.at(spot) == :wood)
  for at, spot in corridor {
    if has_flake[at] { place.flakes.push(spot) }
  }

  count = place.flakes.size
  for turns in [0, 10] {
    flows = through(grown(place, turns), place, place.flakes)
    for at in 1..9 {
      behind = has_flake[..at].count(each => each)
      pairs = behind * (count - behind)
      flow = flows[Link { from: corridor[at - 1], to: corridor[at] }.index()]
      if pairs == 0 {
        expect flow == 0
      } else {
        expect (F64(flow) - 1000.0 * F64(pairs) / F64(count - 1)).abs() <= 0.501
      }
    }
  }
}
