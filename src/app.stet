// The state of the interface, and what the player can do to it.
import ./game { Game }
import ./grid { Direction }

pub data App {
  game: Game,
  // What came of the last key.
  message: Text = "",
}

pub fn App.new(seed: u32) -> App { App { game: Game.new(seed) } }

pub fn App.walk(edit self, direction: Direction) {
  @message.clear()
  @game.walk(direction) catch refusal { @message = refusal.message }
}
