import ./hollow { Hollow }
import ./playing { played }

// The columns that she stands in during a run, after these moves.
fn columns_of(place: Hollow, moves: Text, direction: Direction) -> List<Int> {
  course(played(place, moves), direction).map(each => Int(each.position.x))
}

// With one flake, there's no mold.
const lane = Hollow.from_map("", "", 100, "..H..o..M..#\n...~")

test "a run ends on a flake, the moss or home, and may start from one" {
  expect columns_of(lane, "", :right) == [2, 3, 4, 5]
  expect columns_of(lane, ">>>", :right) == [5, 6, 7, 8]
  expect columns_of(lane, ">>>", :left) == [5, 4, 3, 2]
  expect columns_of(lane, ">>", :right) == [4, 5]
}

test "a flake stops her only where it lies now" {
  expect columns_of(lane, ">>>o<<", :right) == [3, 4, 5, 6, 7, 8]
  expect columns_of(lane, ">>>o>o<<<", :right) == [3, 4, 5, 6]
}

test "a run stops before bark, the edge of the log or an open chasm" {
  expect columns_of(lane, ">>>>>>", :right) == [8, 9, 10]
  expect columns_of(lane, "", :left) == [2, 1, 0]
  expect columns_of(lane, "v<<", :right) == [0, 1, 2]
}

test "a run has no steps if the first is refused, or the try is over" {
  expect columns_of(lane, "", :up) == [2]
  expect columns_of(lane, ">>>>>><<<<<<", :left) == [2]
}
