// The state of the interface, and what the player can do to it.
import ./house { House }

pub data App { house: House }

pub fn App.new() -> App { App { house: House.new() } }
