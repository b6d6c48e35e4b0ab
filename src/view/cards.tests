// The help and the report.
import ../app { App }
import ../calendar
import ../cards
import ../plan { Cell }
import ../testing { kitchen_table, landing_shelf }
import ../view { Player, all_keys, game_ticks, right, up }

// The report's lines that aren't blank, without its border.
fn Player.report(self) -> List<Text> {
  lines = cards.report(@app.game.world.score, @app.game.untouched.score).text().lines()
  expect lines.all(line => @screen.contains(line))
  lines[1..lines.size - 1]
    .map(line => "{line.replace("│", "").trim()}")
    .filter(line => not line.is_empty())
}

test "the game opens on its help, which stops the clock and swallows the key that closes it" {
  var player = Player.of(App.new(1))
  player.wait(1s)
  expect player.screen.contains("Where the Glasses Went") and player.app.game.world.tick == 0
  player.press("t")
  expect not player.screen.contains("two hands") and player.app.game.money == 30
  player.press("?")
  expect player.screen.contains("two hands")
  player.press("q")
  expect player.session.has_quit()
}

test "the game ends with a report, and then it can be looked over or played again" {
  var player = Player.new()
  player.skip_to(game_ticks - 5)
  player.wait(1s)
  total = calendar.duration_text(player.app.game.world.score.total)
  expect player.screen.contains("The family spent {total}")
    and player.screen.contains("You saved them 0m.")
  if each(false, true) {
    player.press("xt")
    expect not player.screen.contains("The family") and player.screen.contains("$170 to spend")
    player.press("\r")
    expect player.screen.contains("The family spent {total}")
  }

  player.press("r")
  expect player.screen.contains("Week 1/8  Mon 06:45") and player.app.seed == 2
}

test "the header and the report give the player's own score, and not the untouched house's" {
  var player = Player.paused()

  // Five trays save about a third, which is well clear of one game's luck.
  for keys in ["", right.repeat(5), right.repeat(4) + up.repeat(7), up.repeat(2), up.repeat(5)] {
    player.press(keys + "t")
  }

  player.finish()
  (mine, untouched) = (player.app.game.world.score.total, player.app.game.untouched.score.total)
  expect mine / 4 < untouched / 4
  expect player.screen.lines()[0].ends_with(" {calendar.duration_text(mine)}")
  for text in [
    "The family spent {calendar.duration_text(mine)} ",
    "they would have spent {calendar.duration_text(untouched)}.",
    "You saved them {calendar.duration_text((untouched / 4 - mine / 4) * 4)}.",
  ] {
    expect player.screen.contains(text)
  }
}

test "the report on a house with five trays" {
  set_time_limit(120s)
  var player = Player.new(seed: 2)
  cells: List<(plan.Coordinate, plan.Coordinate)> = [(8, 17), (13, 17), (17, 10), (17, 8), (17, 3)]
  for (x, y) in cells { player.press_at(Cell { x, y }, "t") }
  player.run_week()
  expect player.status() == "Week 1: 5h11m lost, against 8h07m left alone. Space goes on."

  player.finish()
  expect player.app.game.money == 140
  expect player.report() == [
    "The family spent 48h58m searching before they could go out.",
    "Left alone, they would have spent 68h48m.",
    "You saved them 19h50m.",
    "Hardest to find: Ada's phone, at 13h49m.",
    "Mornings are a little quieter than they were.",
  ]
}

test "the report on a house that's been made worse" {
  set_time_limit(120s)
  var player = Player.paused(seed: 5)
  player.press_at(landing_shelf, "x")
  player.press_at(kitchen_table, "m")
  player.press_at(Cell { x: 8, y: 15 }, "m3b")
  expect player.status() == "On the hall table: Ben's keys, a mug, Ben's keys."

  player.finish()
  expect player.app.game.money == 166
  expect player.report() == [
    "The family spent 90h28m searching before they could go out.",
    "Left alone, they would have spent 74h14m.",
    "You cost them 16h14m.",
    "Hardest to find: Ada's keys, at 17h44m.",
    "Has anyone looked down the back of the sofa?",
  ]
}

test "r only closes the help over a finished game, and plays again on the report" {
  set_time_limit(120s)
  var player = Player.paused()
  player.finish()
  report = copy player.screen
  player.press(" ?r")
  expect player.screen.starts_with("Week 8/8  The end") and player.app.card is none
  player.press("\r")
  expect player.screen == report
  player.press("r")
  expect player.screen.starts_with("Week 1/8") and player.screen.contains("$30 to spend")
}

test "a key on the help or the report only closes it, unless it's q or the report's r" {
  set_time_limit(120s)
  var player = Player.new()
  (tick, card) = each(
    (0, app.Card.help),
    (1, app.Card.help),
    (game_ticks, app.Card.help),
    (game_ticks, app.Card.report),
  )
  player.skip_to(tick)
  player.press("8w")
  player.app.card = card
  for event in all_keys() {
    :key(key, :plain) = event else continue
    if key == :char('q') or (key == :char('r') and card is :report) { continue }
    player.trying(event).expect_back_at(player.app)
  }
}
