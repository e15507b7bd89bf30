// The first links carry these flows, and the rest nothing.
fn flows_of(first: [Flow]) -> Flows {
  var flows: Flows = [0; grid.link_count]
  for at, flow in first { flows[at] = flow }
  flows
}

fn Mold.feed(edit self, first: [Flow], turns: Int) {
  for _ in 0..turns { @adjust(flows_of(first)) }
}

fn Mold.first_thicknesses(self, count: Size) -> List<Int> {
  @tubes[..count].map(each => Int(each.thickness))
}

test "with body to spare, each tube gets what its flow has earned" {
  var mold = Mold.new(100)
  mold.feed([1000, 320, 31, 0], 10)
  expect mold.first_thicknesses(4) == [24, 10, 0, 0] and mold.spare == 66
}

test "a small body is divided in proportion to the flows" {
  var mold = Mold.new(40)
  mold.feed([2000, 1000, 1000], 10)
  expect mold.first_thicknesses(3) == [20, 10, 10] and mold.spare == 0
}

test "trickles through the film don't thin a tube" {
  var mold = Mold.new(20)
  mold.feed([1000, 31, 31, 31, 31, 31], 10)
  expect mold.first_thicknesses(2) == [20, 0]
}

test "new tubes starve an old bridge that still carries food" {
  var mold = Mold.new(48)
  mold.feed([1000, 1000], 10)
  expect mold.tubes[0].is_bridge

  mold.feed([1000, 1000, 1000, 1000], 20)
  expect mold.first_thicknesses(4) == [12, 12, 12, 12] and not mold.tubes[0].is_bridge
}

test "with no food the mold withdraws altogether" {
  var mold = Mold.new(48)
  mold.feed([1000, 1000], 10)
  mold.feed([], 15)
  expect mold.spare == 48
}

type Meal = [u16; 4]

test "whatever it ate before, each tube comes to its share" (
  body: u8,
  meals: List<Meal>,
  last: Meal,
) {
  var mold = Mold.new(body)
  for meal in meals { mold.feed(meal.map(flow => Flow(flow)), 3) }

  mold.feed(last.map(flow => Flow(flow)), 40)
  total = last.filter(flow => flow >= 32).sum(flow => Int(flow))
  expect mold.first_thicknesses(4) == last.map(flow => Int(share(flow, total, body)))
}

test "tubes that carry the same food stay equally thick" (body: u8, meals: List<Meal>) {
  var mold = Mold.new(body)
  for meal in meals {
    mold.feed([meal[0], meal[1], meal[2], meal[3], meal[0]], 3)
    expect mold.tubes[0].thickness == mold.tubes[4].thickness
  }
}
