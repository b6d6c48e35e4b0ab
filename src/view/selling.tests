// Selling hooks, trays and shelves.
import ../app { App }
import ../house
import ../testing { landing_shelf }
import ../view { Player, down, first_week, left, right, to_the_shelf, to_the_table, up }

const not_for_sale = "Put the cursor on a hook, tray or shelf to sell it."

test "a tray is sold once, and the game then goes as if it had never been bought" {
  set_time_limit(120s)
  var player = Player.paused()
  expect player.after("t").1 == 24
  expect player.after("x") == ("Sold the hall tray for $4.", 28)
  expect player.after("x") == (not_for_sale, 28)
  player.finish()
  expect player.screen.contains("The family spent 66h23m ")
  expect player.screen.contains("they would have spent 66h23m.")
}

test "a hook and a shelf are sold, and leave plain floor" {
  var player = Player.paused()
  expect player.after("h").1 == 27
  expect player.after("x") == ("Sold the hall hook for $2.", 29)
  expect player.after("s").1 == 20
  expect player.after("x") == ("Sold the hall shelf for $6.", 26)
  player.press(up)
  expect player.shown_on(App.new(1).cursor) == "   "
  expect player.after(down) == ("The hall floor.", 26)
}

test "the landing shelf is sold from the player's house alone, and is back in the next game" {
  set_time_limit(120s)
  var player = Player.paused()
  expect player.after(to_the_shelf + "x") == ("Sold the landing shelf for $6.", 36)
  player.finish()
  expect player.screen.contains("they would have spent 66h23m.")
  player.press(" w")
  expect player.trouble()[0] == "Trouble spots All weeks"
  expect player.trouble().has("In plain sight 0m")
  player.press("r")
  expect player.after(to_the_shelf) == ("On the landing shelf: nothing.", 30)
}

test "a table, the sofa, a wall and the doormat can't be sold" {
  var player = Player.paused()
  player.press(each(to_the_table, right.repeat(7), left, right))
  expect player.after("x") == (not_for_sale, 30)
}

test "a shelf with something on it is refused until the family has emptied it" {
  var player = Player.paused()
  shelf = house.Place.surface(testing.surface_id_at(player.app.game.world.house, landing_shelf))
  while player.app.game.world.house.count_at(shelf) == 0 { player.app.game.advance() }
  things = copy player.app.game.world.house.things
  expect player.after(to_the_shelf + "x") == ("That can't be sold until it's empty.", 30)
  expect player.app.game.world.house.things == things

  while player.app.game.world.house.count_at(shelf) > 0 { player.app.game.advance() }
  expect player.after("x") == ("Sold the landing shelf for $6.", 36)
}

test "nothing is sold while lifting, and a sale names the room where the piece last stood" {
  var player = Player.paused()
  player.press("tm")
  expect player.after("x") == ("Set that down first, or press Esc.", 24)
  expect player.after(to_the_shelf + "x") == ("Set that down first, or press Esc.", 24)
  expect player.after(right + "x") == ("Set that down first, or press Esc.", 24)
  expect player.after("mx") == ("Sold the landing tray for $4.", 28)
}

test "selling a tray opens the way, so that another can be bought" {
  var player = Player.paused()
  expect player.after(up.repeat(2) + "t" + right + "t").1 == 18
  expect player.after(right + "t") == ("That would wall off part of the house.", 18)
  expect player.after(left.repeat(2) + "x").1 == 22
  expect player.after(right.repeat(2) + "t") == ("On the hall tray: nothing.", 16)
}

test "a sale at a stop leaves the stop and the view, and once the game is over x does nothing" {
  set_time_limit(120s)
  var player = Player.new()
  player.run_week()
  expect player.after("tx") == ("Sold the hall tray for $4.", 48)
  player.wait(200ms)
  expect player.app.pace is :stopped and player.trouble() == first_week

  player.finish()
  player.press(" " + to_the_shelf)
  screen = copy player.screen
  expect player.status().starts_with("On the landing shelf: ")
  player.press("x")
  expect player.screen == screen
}
