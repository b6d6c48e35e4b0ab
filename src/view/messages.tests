// How long a message stays on the status line.
import ../calendar
import ../view { Player, first_week, game_ticks }

test "a sale's message stays as the clock runs, until the next key or a week's stop" {
  var player = Player.new()
  player.skip_to(calendar.ticks_per_week - 10)
  player.press("wtx")
  player.wait(200ms)
  expect player.app.is_running() and player.status() == "Sold the hall tray for $4."
  player.wait(200ms)
  expect player.status().starts_with("Week 1: ")
  expect player.after("+") == ("The hall floor.", 48)
}

test "the key that closes the report clears a last-minute sale's message" {
  set_time_limit(120s)
  var player = Player.new()
  player.skip_to(game_ticks - 1)
  player.press("tx")
  player.wait(40ms)
  expect player.app.card == :report and player.status() == "Sold the hall tray for $4."
  expect player.after(" ") == ("The hall floor.", 168)
}

test "the key that closes the report leaves a last-minute refusal, and the next one clears it" {
  set_time_limit(120s)
  var player = Player.new()
  refusal = "First press a number, to choose what to buy a spare of."
  player.skip_to(game_ticks - 1)
  player.press("b")
  player.wait(40ms)
  expect player.app.card == :report and player.status() == refusal
  expect player.after(" ").0 == refusal and player.app.card is none
  expect player.after("+").0 == "The hall floor."
}

test "no message comes back after the question or the help" {
  var player = Player.new()
  player.press("===")
  player.run_week()
  expect player.status() == "Week 1: 6h57m lost, against 6h57m left alone. Space goes on."

  opener = each("q", "?")
  for keys in ["", "b", "tx"] {
    player.press(keys)
    expect player.status() != "The hall floor."
    expect player.after(opener + "n").0 == "The hall floor."
  }

  expect player.app.speed is :weeks and player.app.pace is :stopped
  expect player.trouble() == first_week and player.app.game.money == 48
}
