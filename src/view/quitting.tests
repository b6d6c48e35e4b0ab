// Quitting, and the question that comes first.
import ../calendar
import ../testing
import ../view { Player, all_keys, first_week }

const question = "Quit this game? y quits, and any other key goes on."

// Running, paused, on the help, following a thing with the view open, or lifting.
fn games_in_progress() -> List<Text> { ["", " ", "?", "8w", "tm"] }

test "q asks at a stop, and any key but y leaves the stop, the view and the lifted table" {
  var player = Player.new()
  player.run_week()
  player.press_at(testing.kitchen_table, "m")
  for key in [" ", "q"] {
    player.press("q")
    expect not player.session.has_quit() and player.status() == question
    player.press(key)
    player.wait(200ms)
    expect player.app.pace is :stopped and player.app.game.world.tick == calendar.ticks_per_week
    expect player.trouble() == first_week
      and player.status().starts_with("Moving the kitchen table")
  }

  expect not player.session.has_quit()
  player.press("qy")
  expect player.session.has_quit()
}

test "the clock stops while q asks, and then runs on from where it was" {
  var player = Player.new()
  player.press("+++")
  player.wait(200ms)
  player.press(each("q", "?q"))
  player.wait(2s)
  expect not player.session.has_quit() and player.status() == question
  expect player.app.game.world.tick == 5 * 96 and not player.screen.contains("press any key")
  expect player.after("t") == ("The hall floor.", 30)
  player.wait(40ms)
  expect player.app.game.world.tick == 6 * 96
}

test "no one key ends a game in progress" {
  set_time_limit(120s)
  var player = Player.new()
  player.wait(40ms)
  player.press(each(games_in_progress()))
  for event in all_keys() {
    other = player.trying(event)
    expect not other.session.has_quit() and (other.app.seed, other.app.game.world.tick) == (1, 1)
  }
}

test "only y answers the question, and any other key leaves all as it was before q" {
  set_time_limit(120s)
  var player = Player.new()
  player.wait(40ms)
  player.press(each(games_in_progress()))
  before = copy player.app
  player.press("q")
  for event in all_keys() {
    other = player.trying(event)
    if event is :key(:char('y'), :plain) {
      expect other.session.has_quit()
    } else {
      other.expect_back_at(before)
    }
  }
}

test "q quits at once before the first tick, and once the game is over" {
  set_time_limit(120s)
  var player = Player.paused()
  player.press("t")
  if each(false, true) { player.finish() }

  // The first of these closes the report, if it's showing.
  for keys in ["", "w", "?"] {
    player.press(keys)
    expect player.trying(:key(:char('q'), :plain)).session.has_quit()
  }
}

test "q quits at once while the terminal is too small, even if it was asking" {
  var player = Player.new()
  player.wait(40ms)
  player.press(each("", "q"))
  player.session.resize((79, 24))
  player.press("y")
  expect not player.session.has_quit()
  player.press("q")
  expect player.session.has_quit()
}
