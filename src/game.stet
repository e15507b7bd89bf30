// The rules of play in one hollow. Each action takes a turn, after which the mold adjusts.
import ./flow
import ./grid { Direction, Link, Spot }
import ./hollow { Hollow }
import ./mold { Mold }
import ./tube

// Long enough for the mold to come to rest after a change.
const settling_turns = 40

// With `handle_flake` she lifts the flake that she's on, or else sets one down.
pub type Action = step(Direction) | wait | handle_flake

pub type Stage = outward | homeward | won | fallen

// Why an action can't be taken. It then costs no turn.
pub type Refusal = game_over | bark | no_bridge | no_flake | not_on_wood

pub type Game {
  pub readonly place: Frozen<Hollow>,
  pub readonly slime: Mold,
  pub readonly position: Spot,
  pub readonly flakes: List<Spot>,
  pub readonly carried: Size = 0,
  pub readonly has_found_moss: Bool = false,
  pub readonly turns: Size = 0,
}
  // No flake is lost or made, and the mold keeps the body that the hollow gave it.
  claim @flakes.size + @carried == @place.flakes.size
  claim @slime.body == @place.body

// The mold a turn later. The springtail isn't an argument, so where she is can't matter.
fn grown(slime: Mold, place: Hollow, flakes: [Spot]) -> Mold {
  claim result.body == slime.body
  claim every at in 0..grid.link_count { tube.may_follow(slime.tubes[at], result.tubes[at]) }
  claim mold.follows_flows(slime, result, flow.through(slime, place, flakes))

  var next = slime
  next.adjust(flow.through(slime, place, flakes))
  next
}

fn settled(slime: Mold, place: Hollow, flakes: [Spot]) -> Mold {
  claim result.body == slime.body

  var latest = slime
  for _ in 0..settling_turns {
    next = grown(latest, place, flakes)
    if next == latest { break }
    latest = next
  }

  latest
}

// The mold was here first, so it has already grown between the flakes.
pub fn Game.new(place: Hollow) -> Game {
  claim result.place.value == place and result.flakes == place.flakes
  claim result.position == place.home and not result.has_found_moss and result.turns == 0

  slime = settled(Mold.new(place.body), place, place.flakes)
  Game { place: Frozen.of(place), slime, position: place.home, flakes: place.flakes }
}

// The turns within which she has to be off the bridges at this spot, or 0 if it has none.
pub fn Game.turns_left_at(self, spot: Spot) -> Int {
  claim every direction: Direction {
    if spot.link(direction) is some(link) { @slime.tube(link).turns_left() <= result }
  }

  claim result == 0
    or Direction.all.any(
      direction => spot.link(direction) is some(link) and @slime.tube(link).turns_left() == result
    )

  max(
    max(@turns_left_toward(spot, :up), @turns_left_toward(spot, :down)),
    max(@turns_left_toward(spot, :left), @turns_left_toward(spot, :right)),
  )
}

fn Game.turns_left_toward(self, spot: Spot, direction: Direction) -> Int {
  if spot.link(direction) is some(link) { @slime.tube(link).turns_left() } else { 0 }
}

spec fn has_bridge(slime: Mold, spot: Spot, direction: Direction) -> Bool {
  spot.link(direction) is some(link) and slime.tube(link).is_bridge
}

spec fn has_sound_bridge(slime: Mold, spot: Spot, direction: Direction) -> Bool {
  spot.link(direction) is some(link)
    and slime.tube(link).is_bridge
    and not slime.tube(link).is_fading()
}

pub fn Game.stage(self) -> Stage {
  // She has fallen just when she's over a chasm with no bridge on any side.
  claim (result == :fallen)
    == (@place.at(@position) == :chasm
      and Direction.all.all(direction => not has_bridge(@slime, @position, direction)))

  claim if result != :fallen {
    (result == :won) == (@has_found_moss and @position == @place.home)
  }

  if @place.at(@position) == :chasm and @turns_left_at(@position) == 0 { return :fallen }
  if not @has_found_moss { :outward } else if @position == @place.home { :won } else { :homeward }
}

pub fn Game.is_over(self) -> Bool {
  claim result == (@stage() == :won or @stage() == :fallen)

  @stage() is :won | :fallen
}

// Whether she's over a chasm, with nothing under her but fading bridges.
pub fn Game.is_in_danger(self) -> Bool {
  claim result
    == (@place.at(@position) == :chasm
      and @stage() != :fallen
      and Direction.all.all(direction => not has_sound_bridge(@slime, @position, direction)))

  @place.at(@position) == :chasm and 0 < @turns_left_at(@position) <= tube.warning_turns
}

// Where a step in this direction would take her.
fn Game.destination(self, direction: Direction) -> Spot {
  (some(target), some(link)) =
    (@position.toward(direction), @position.link(direction)) else fail Refusal.bark

  if not @place.is_open(link) { fail Refusal.bark }
  if not @place.is_firm(link) and not @slime.tube(link).is_bridge { fail Refusal.no_bridge }
  target
}

spec fn can_step(game: Game, direction: Direction) -> Bool {
  target = game.position.toward(direction) else return false
  (here, there) = (game.place.at(game.position), game.place.at(target))
  if here == :bark or there == :bark { return false }
  (here == :wood and there == :wood) or has_bridge(game.slime, game.position, direction)
}

spec fn can_handle_flake(game: Game) -> Bool {
  game.flakes.has(game.position) or (game.carried > 0 and game.place.at(game.position) == :wood)
}

pub fn Game.act(edit self, action: Action) {
  claim if fails { identical(self, old self) }
  claim @place == old @place
  claim if succeeds { @turns == old @turns + 1 }
  claim if succeeds {
    @has_found_moss == (old @has_found_moss or @position == @place.moss)
  }

  claim if action is :wait { succeeds == not (old self).is_over() }
  claim if action is :handle_flake {
    succeeds == (not (old self).is_over() and can_handle_flake(old self))
  }

  // No flake moves but the one that she lifts or sets down, where she stands.
  claim if action is not :handle_flake { @flakes == old @flakes }
  claim every spot: Spot {
    if spot != @position { @flakes.count_of(spot) == (old @flakes).count_of(spot) }
  }

  claim if succeeds and action is :handle_flake {
    @carried == old @carried + if (old @flakes).has(@position) { 1 } else { -1 }
  }

  // She crosses a chasm only on a bridge, and any bridge will carry her.
  claim if action is :step(direction) {
    succeeds == (not (old self).is_over() and can_step(old self, direction))
  }

  claim if succeeds {
    if action is :step(direction) {
      (old @position).toward(direction) == @position
    } else {
      @position == old @position
    }
  }

  // The mold's turn depends on the flakes, and not on where she is or what she did.
  claim if succeeds { @slime == grown(old @slime, @place.value, @flakes) }

  // Each tube moves toward the share that its food has earned, with the flakes as she left them.
  claim if succeeds {
    mold.follows_flows(old @slime, @slime, flow.through(old @slime, @place.value, @flakes))
  }

  // A tube that carries nothing withers.
  claim if succeeds {
    spec flows = flow.through(old @slime, @place.value, @flakes)
    every at in 0..grid.link_count {
      if flows[at] == 0 { mold.has_withered((old @slime).tubes[at], @slime.tubes[at]) }
    }
  }

  // She can't keep a bridge by carrying off the flakes that fed it.
  claim if succeeds and @flakes.size < 2 {
    every at in 0..grid.link_count { mold.has_withered((old @slime).tubes[at], @slime.tubes[at]) }
  }

  // A turn does no more to a tube than its four turns of warning allow for.
  claim if succeeds {
    every at in 0..grid.link_count { tube.may_follow((old @slime).tubes[at], @slime.tubes[at]) }
  }

  // She never falls unless the bridges at that spot were on their last turn.
  claim if succeeds and @stage() == :fallen { (old self).turns_left_at(@position) == 1 }

  // If she stays where she is, the danger counts down a turn at a time.
  claim if succeeds and @position == old @position {
    @turns_left_at(@position) >= (old self).turns_left_at(@position) - 1
  }

  if @is_over() { fail Refusal.game_over }
  match action {
    :step(direction) => @position = @destination(direction)
    :wait => {}
    :handle_flake => if @flakes.find(@position) is some(at) {
      _ = @flakes.remove(at)
      @carried += 1
    } else {
      if @carried == 0 { fail Refusal.no_flake }
      if @place.at(@position) != :wood { fail Refusal.not_on_wood }
      @flakes.push(@position)
      @carried -= 1
    }
  }

  if @position == @place.moss { @has_found_moss = true }
  @slime = grown(@slime, @place.value, @flakes)
  @turns += 1
}

// The game after one action, or none if that's refused.
pub fn after(current: Game, action: Action) -> Game? {
  var next = current
  next.act(action) catch _ { return none }
  next
}

// With N turns left at her spot, she can wait one fewer than N without falling.
pub proof fn can_wait_until_the_last_turn(games: [Game], turns: Int) {
  require 0 <= turns < games.size and turns < games[0].turns_left_at(games[0].position)
  require every turn in 0..turns { after(games[turn], :wait) == games[turn + 1] }
  claim games[turns].stage() != :fallen
  claim games[turns].turns_left_at(games[turns].position)
    >= games[0].turns_left_at(games[0].position) - turns

  if turns > 0 { can_wait_until_the_last_turn(games, turns - 1) }
}

// What the mold will come to if no flake is moved.
pub fn Game.outlook(self) -> Mold { settled(@slime, @place.value, @flakes) }

// Whether the mold will stay just as it is until a flake is moved.
pub fn Game.is_at_rest(self) -> Bool { grown(@slime, @place.value, @flakes) == @slime }
