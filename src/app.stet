// A sitting at the game: the hollow that's being played, and what the player was last told.
import ./game { Action, Game, Refusal }
import ./hollows

pub type App { pub readonly current: Game, pub readonly refusal: Refusal? = none }

pub fn App.new() -> App { App { current: Game.new(hollows.all[0]) } }

pub fn App.act(edit self, action: Action) {
  @refusal = none
  @current.act(action) catch reason { @refusal = reason }
}
