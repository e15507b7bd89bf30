import ./flow
import ./playing

fn App.play(edit self, moves: Text) {
  for move in moves.bytes { @act(playing.action_of(move)) }
}

test "she moves on only from a hollow that she has won" {
  var state = App.new()
  state.move_on()
  expect state.index == 0

  state.play(">>o>>>>o......o>" + ".".repeat(9))
  state.move_on()
  expect state.index == 0 and state.current.stage() == :fallen

  state.enter(0)
  state.play(playing.solutions[0])
  state.move_on()
  expect state.index == 1 and state.current.turns == 0
}

test "the best result is kept, and a key pressed after a win doesn't spoil it" {
  var state = App.new()
  for delay in ["..", "", "."] {
    state.enter(0)
    state.play(delay + playing.solutions[0] + "..")
  }

  expect state.best.get(0) == 40
}

test "a win at the end of a run counts as her best" {
  var state = App.new()
  state.play(playing.solutions[0].trim_suffix("<<<"))
  state.run(:left)
  expect state.best.get(0) == 40 and state.moves().size == 40
}

test "a run clears the last refusal, and is refused only as its first step would be" {
  var state = App.new()
  state.act(:handle_flake)
  state.run(:left)
  expect state.current.turns == 1 and state.refusal is none

  var walker = copy state
  walker.act(:step(:left))
  state.run(:left)
  expect state == walker and state.refusal == :bark
}

test "hollows that were skipped come round again, until all are won" {
  var state = App.new(), order = List<Int>()
  state.enter(5)
  for _ in hollows.all {
    order.push(state.index)
    state.play(playing.solutions[state.index])
    state.move_on()
  }

  expect order == [5, 6, 7, 0, 1, 2, 3, 4] and state.next_hollow() is none
}

type Choice = act(Action) | run(Direction) | enter(HollowIndex) | undo

test "undo retraces everything that happened, and skips what was refused" (choices: List<Choice>) {
  var state = App.new(), trail: List<(Int, Game)> = [(0, state.current)]
  for choice in choices.first_items(30) {
    match choice {
      :act(action) => {
        state.act(action)
        if state.refusal is none { trail.push((state.index, state.current)) }
      }
      :run(direction) => {
        state.run(direction)
        if state.refusal is none { trail.push((state.index, state.current)) }
      }
      :enter(index) => {
        state.enter(index)
        trail.push((state.index, state.current))
      }
      :undo => {
        state.undo()
        if trail.size > 1 { _ = trail.pop() }
      }
    }

    expect trail.last() == (state.index, state.current)

    var replayed = Game.new(hollows.all[state.index])
    for move in state.moves() { replayed.act(move) }
    expect replayed == state.current
  }
}

test "a forecast comes true, at each point of each solution where a flake is handled" {
  at = each(0..hollows.all.size)
  var state = App.new()
  state.enter(at)
  state.cycle_forecast()
  state.cycle_forecast()
  for move in playing.solutions[at].bytes {
    if move == 'o' {
      var later = copy state
      later.play("o" + ".".repeat(60))
      expect state.forecast() == later.current.slime
    }

    state.act(playing.action_of(move))
  }
}

test "a forecast of the flakes as they lie comes true, at each point of each solution" {
  set_time_limit(120s)
  at = each(0..hollows.all.size)
  var state = App.new()
  state.enter(at)
  state.cycle_forecast()
  for move in playing.solutions[at].bytes {
    // She may be over a chasm, so the mold is run without her.
    current = state.current
    var later = copy current.slime
    for _ in 0..40 {
      later.adjust(flow.through(later, current.place.value, current.flakes))
    }

    expect state.forecast() == later
    state.act(playing.action_of(move))
  }

  expect state.forecast() is none
}
