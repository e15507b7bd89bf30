fn grown(share: Thickness) -> Tube {
  var tube = Tube.new()
  for _ in 0..10 { tube = tube.next(share, pace) }
  tube
}

test "a well fed tube is a bridge after five turns" {
  var tube = Tube.new()
  for _ in 0..4 { tube = tube.next(24, 99) }
  expect tube.thickness == 16 and not tube.is_bridge
  expect tube.next(24, 99).is_bridge and not tube.next(24, 99).is_fading()
}

test "a starved bridge counts down from four before it gives way" {
  var tube = grown(u8(each(18..=24))), countdown = List<Int>()
  while tube.is_bridge {
    if tube.is_fading() { countdown.push(tube.turns_left()) }
    tube = tube.next(0, 0)
  }

  expect countdown == [4, 3, 2, 1]
}

test "a share that keeps a bridge isn't enough to make one" {
  expect not grown(17).is_bridge

  var tube = grown(24)
  for _ in 0..20 { tube = tube.next(14, 0) }
  expect tube.is_fading() and tube.turns_left() == 1
}

test "a fading bridge recovers when it's fed" {
  fading = grown(18).next(0, 0)
  expect fading.is_fading() and not fading.next(24, 1).is_fading()
}
