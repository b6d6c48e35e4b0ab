// The state of the interface, and what the player can do to it.
import ./game { Game }

// Every `period`, the game runs this many ticks.
pub table Speed | period: Duration | ticks: Int {
  stroll        | 160ms            | 1
  walk          | 40ms             | 1
  hours         | 40ms             | 5
  days          | 40ms             | 24
  weeks         | 40ms             | 96
}

pub data App { game: Game, speed: Speed = :walk, is_paused: Bool = false }

pub fn App.new(seed: Int) -> App { App { game: Game.new(seed) } }

pub fn App.is_running(self) -> Bool { not @is_paused and not @game.is_over() }

pub fn App.run_period(edit self) {
  for _ in 0..@speed.ticks { @game.advance() }
}

// `change` is 1 for faster and -1 for slower. There's nothing past either end.
pub fn App.change_speed(edit self, change: Int) {
  if Speed.all.get(Int(@speed) + change) is some(speed) { @speed = speed }
}
