// Speeds, pauses and the stop at the end of each week.
import ../app { App, Speed }
import ../calendar
import ../family { Who }
import ../game
import ../plan
import ../view { Player, escape, first_week, right, to_the_table, up }

test "time runs at the chosen speed, and stops for a pause" {
  var player = Player.new()
  player.wait(1s)
  expect player.app.game.world.tick == 25
  player.press(" ")
  player.wait(1s)
  expect player.app.game.world.tick == 25 and player.screen.contains("paused")
  player.press(" +++++")
  player.wait(200ms)
  expect player.app.game.world.tick == 25 + 5 * 96
  player.press("------")
  expect player.app.speed is :stroll
}

test "the game waits while the terminal is too small" {
  var player = Player.new(each((79, 24), (80, 23), (1, 1)))
  player.wait(1s)
  expect player.app.game.world.tick == 0 and not player.screen.contains("kitchen")
  player.session.resize((200, 60))
  player.wait(1s)
  expect player.app.game.world.tick > 0 and player.screen.contains("kitchen")
}

test "the game stops when a week ends, part way through an interval, and only Space goes on" {
  var player = Player.new()
  player.press("-")
  player.wait(160ms)
  expect player.app.game.world.tick == 1
  player.press("++++")
  player.wait(12s)
  expect player.screen.starts_with("Week 2/8  Mon 06:45") and player.screen.contains(" paused ")
  expect player.app.game.world.tick == calendar.ticks_per_week
  expect Who.all.all(who => player.app.game.world.house.body(who).presence is :asleep)
  expect player.screen.contains("$50 to spend") and player.trouble() == first_week
  expect player.status() == "Week 1: 6h57m lost, against 6h57m left alone. Space goes on."

  player.press("\t")
  expect player.status() == "40m lost from here. Worst: Dot's glasses, left to make tea."
  for keys in ["8", escape, escape, "+", "\r", "?", " "] {
    player.press(keys)
    player.wait(200ms)
  }

  expect player.trouble().is_empty() and player.screen.contains(" paused ")
  expect player.app.game.world.tick == calendar.ticks_per_week
  player.press("w")
  expect player.trouble() == first_week
  player.press(" ")
  player.wait(40ms)
  expect player.trouble().is_empty() and player.app.game.world.tick == calendar.ticks_per_week + 96
}

test "at every speed, the clock stops on the week's last tick" {
  var player = Player.new()
  player.skip_to(calendar.ticks_per_week - 7)
  player.app.speed = each(Speed.all)
  player.press("b")
  expect player.status().starts_with("First press a number")
  player.wait(2s)
  expect player.app.game.world.tick == calendar.ticks_per_week
  expect player.status() == "Week 1: 6h57m lost, against 6h57m left alone. Space goes on."
}

test "what's lifted or followed stays so at a stop, and Space only closes the view there" {
  var player = Player.new()
  player.press("t")
  player.skip_to(3 * calendar.ticks_per_week - 1)
  player.press("5" + to_the_table + "m")
  player.wait(40ms)

  (mine, untouched) = (player.app.game.world.score, player.app.game.untouched.score)
  (lost, alone) =
    (calendar.duration_text(mine.in_week(2)), calendar.duration_text(untouched.in_week(2)))
  expect lost != alone
  expect player.status() == "Week 3: {lost} lost, against {alone} left alone. Space goes on."
  shown = player.trouble()
  expect shown[..2] == ["Trouble spots Week 3", "Only Cal's bag"] and shown.last() != "Total {lost}"

  player.press(right.repeat(2))
  expect player.status().starts_with("Moving the kitchen table")
  player.press("m" + up.repeat(4) + "t")
  expect player.app.lifted is none and player.app.game.money == 30 + 3 * 20 - 2 * 6
  expect player.trouble() == shown
  player.press(" ")
  expect player.trouble().is_empty() and player.app.followed == :cals_bag

  player.wait(200ms)
  player.press("w ")
  expect player.screen.contains(" paused ") and not player.trouble().is_empty()
  player.press(" ")
  expect player.app.is_running() and not player.trouble().is_empty()
}

test "looking and stopping leave the game as it would be with the same purchases at the same ticks" {
  var player = Player.new(), plain = game.Game.new(1)
  player.press("+++")
  for cell in [plan.Cell { x: 13, y: 17 }, plan.Cell { x: 17, y: 10 }] {
    player.press("w\t8[]\t")
    player.wait(400ms)
    player.run_week()
    player.press("\t]w4w[")
    player.press_at(cell, "t ")

    for _ in 0..calendar.ticks_per_week { plain.advance() }
    plain.buy_surface(:tray, cell)
  }

  player.run_week()
  for _ in 0..calendar.ticks_per_week { plain.advance() }
  played = player.app.game.world
  expect played.score == plain.world.score and played.house.things == plain.world.house.things
  expect Who.all.all(who => played.person(who) == plain.world.person(who))
  expect played.tick == plain.world.tick and player.app.game.money == plain.money
}

test "the first game in README.md goes as it's shown there" {
  var player = Player.of(App.new(1))
  player.press(" +++")
  player.run_week()
  expect player.status() == "Week 1: 6h57m lost, against 6h57m left alone. Space goes on."
  expect player.after("\t").0 == "40m lost from here. Worst: Dot's glasses, left to make tea."
  expect player.after(right + "t").0 == "On the kitchen tray: nothing."
  player.press(" ")
  player.run_week()
  expect player.status() == "Week 2: 7h29m lost, against 8h21m left alone. Space goes on."
  player.press("qy")
  expect player.session.has_quit()
}
