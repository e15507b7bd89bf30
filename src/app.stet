// A sitting at the game: the hollow that's being played, which ones have been won, and the turns
// that can be taken back.
import ./game { Action, Game, Refusal, after }
import ./grid { Direction }
import ./hollow { Hollow }
import ./hollows
import ./mold { Mold }
import ./runs

// Each hollow is picked by a digit, and the title has room for this many.
pub const max_hollows = 8

pub type HollowIndex = Int where 0 <= it < max_hollows
pub type Places = List<Hollow> where 1 <= it.size <= max_hollows

// What the forecast supposes: that the flakes stay as they lie, or that she first handles one here.
pub type ForecastMode = off | as_they_lie | after_handling

// The actions are those that her next key took: one, or the steps of a run. There are none if she
// restarted or changed hollow.
type Snapshot { index: HollowIndex, current: Game, actions: List<Action> }

pub type App {
  pub readonly places: Frozen<Places>,
  pub readonly index: HollowIndex = 0,
  pub readonly current: Game,
  pub readonly refusal: Refusal? = none,
  pub readonly forecast_mode: ForecastMode = :off,

  // The fewest turns in which each hollow has been won.
  pub readonly best: Map<HollowIndex, Size> = Map(),

  // These are shared, since the whole App is copied at every key.
  past: List<Frozen<Snapshot>> = [],
}

pub fn App.new(take places: Places = hollows.all) -> App {
  App { current: Game.new(places[0]), places: Frozen.of(places) }
}

// A sitting with just the hollow of a game that has been set up already.
pub fn App.starting_at(start: Game) -> App {
  App { current: start, places: Frozen.of([start.place.value]) }
}

pub fn App.hollow_count(self) -> Int { @places.value.size }

fn App.snapshot(self, actions: [Action]) -> Frozen<Snapshot> {
  claim result.index == @index and result.current == @current and result.actions == actions

  Frozen.of(Snapshot { index: @index, current: @current, actions })
}

pub fn App.act(edit self, action: Action) {
  // An action is one turn of the game, or none if it's refused, so no turn can pass unseen.
  claim @current == (after(old @current, action) else old @current) and @index == old @index
  claim (@refusal is none) == (after(old @current, action) is not none)
  claim @past
    == if @refusal is none { old @past + [(old self).snapshot([action])] } else { old @past }

  earlier = @snapshot([action])
  @refusal = none
  @current.act(action) catch reason {
    @refusal = reason
    return
  }

  @past.push(earlier)
  @record_any_win()
}

pub fn App.run(edit self, direction: Direction) {
  // A run is its steps, taken one at a time, and it leaves one snapshot for undo to bring back.
  spec course = runs.course(old @current, direction)
  claim @current == course[course.size - 1] and @index == old @index
  claim (@refusal is none) == (after(old @current, :step(direction)) is not none)
  claim if @refusal is none {
    @past == old @past + [(old self).snapshot(List.filled(course.size - 1, Action.step(direction)))]
  } else {
    @past == old @past and @current == old @current
  }

  games = runs.course(@current, direction)
  steps = games.size - 1
  if steps == 0 { return @act(:step(direction)) }  // This gives the reason for the refusal.

  @past.push(@snapshot(List.filled(steps, Action.step(direction))))
  (@current, @refusal) = (games[steps], none)
  @record_any_win()
}

fn App.record_any_win(edit self) {
  if @current.stage() == :won {
    @best[@index] = min(@best.get(@index) else @current.turns, @current.turns)
  }
}

// Starts a hollow afresh. Any of them may be chosen, since nothing is saved between sittings.
pub fn App.enter(edit self, index: HollowIndex) {
  require index < @hollow_count()
  claim @index == index and @current == Game.new(@places.value[index]) and @refusal is none
  claim @past == old @past + [(old self).snapshot([])]

  @past.push(@snapshot([]))
  (@index, @current, @refusal) = (index, Game.new(@places.value[index]), none)
}

// Takes back the last turn, run, restart or change of hollow.
pub fn App.undo(edit self) {
  claim if (old @past).last() is some(latest) {
    @index == latest.index
      and @current == latest.current
      and @refusal is none
      and @past + [latest] == old @past
  } else {
    identical(self, old self)
  }

  earlier = @past.pop() else return
  (@index, @current, @refusal) = (earlier.index, earlier.current, none)
}

// The actions that lead from the start of this hollow to the game as it is.
pub fn App.moves(self) -> List<Action> {
  entered = @past.find_last_where(earlier => earlier.actions.is_empty()) else 0
  @past[entered..].flat_map(earlier => earlier.actions)
}

// The next hollow that hasn't been won, going round to the first after the last.
pub fn App.next_hollow(self) -> HollowIndex? {
  for step in 1..=@hollow_count() {
    index = (@index + step) % @hollow_count()
    if not @best.has(index) { return index }
  }

  none
}

// Goes on from a hollow that she has won.
pub fn App.move_on(edit self) {
  if @current.stage() == :won and @next_hollow() is some(index) { @enter(index) }
}

pub fn App.cycle_forecast(edit self) {
  @refusal = none
  @forecast_mode = match @forecast_mode {
    :off => :as_they_lie
    :as_they_lie => :after_handling
    :after_handling => :off
  }
}

// The mold that the forecast shows, or none if it's off or there's no flake to handle here.
pub fn App.forecast(self) -> Mold? {
  if @forecast_mode == :off or @current.is_over() { return none }

  if @forecast_mode == :as_they_lie { return @current.outlook() }
  (try after(@current, :handle_flake)).outlook()
}
