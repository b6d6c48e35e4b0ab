// How long a message stays on the status line.
import ../calendar
import ../view { Player, game_ticks }

test "a sale's message stays as the clock runs, until the next key or a week's stop" {
  var player = Player.new()
  player.skip_to(calendar.ticks_per_week - 10)
  player.press("wtx")
  player.wait(200ms)
  expect player.app.is_running() and player.status() == "Sold the hall tray for $4."
  player.wait(200ms)
  expect player.status().starts_with("Week 1: ")
  expect player.after("+") == ("The hall floor.", 48)
}

test "the key that closes the report clears a last-minute sale's message" {
  set_time_limit(120s)
  var player = Player.new()
  player.skip_to(game_ticks - 1)
  player.press("tx")
  player.wait(40ms)
  expect player.app.card == :report and player.status() == "Sold the hall tray for $4."
  expect player.after(" ") == ("The hall floor.", 168)
}
