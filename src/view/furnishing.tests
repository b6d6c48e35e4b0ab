// Buying furniture and spares, and moving furniture.
import ../family { Item }
import ../game
import ../look
import ../plan { Cell }
import ../view { Player, down, escape, right, to_the_table, up }

test "furniture is bought at the cursor, and a refusal says why until the next key" {
  var player = Player.new()
  player.press("h")
  expect player.screen.contains("$27 to spend")
    and player.screen.contains("On the hall hook: nothing.")
  player.press(right + "t")
  expect player.screen.contains("$27 to spend") and player.screen.contains("People need that spot.")
  player.press(right)
  expect player.screen.contains("The hall floor.")
  player.press("s" + up + "s" + up + "s" + up + "t")
  expect player.screen.contains("$0 to spend") and player.screen.contains("can't afford")
}

test "each key buys the furniture that it offers, at the price shown, and puts it at the cursor" {
  var player = Player.new()
  (key, name, price) = each(("h", "hook", 3), ("t", "tray", 6), ("s", "shelf", 9))
  expect player.screen.contains("{key} {name} ${price}")
  player.press(key)
  expect player.screen.contains("On the hall {name}: nothing.")
  expect player.screen.contains("${30 - price} to spend")
}

test "a spare of the followed item goes on the surface under the cursor" {
  var player = Player.new()
  player.press("tb")
  expect player.screen.contains("First press a number")
  player.press("8")
  expect player.screen.contains("b spare glasses $20")
  player.press("b")
  for text in ["$4 to spend", "8 ∞ glasses ×2", "On the hall tray: Dot's glasses."] {
    expect player.screen.contains(text)
  }

  player.press(each("8", escape))
  expect player.app.followed is none
}

test "whichever thing is followed, b buys a spare of it at the price shown" {
  var player = Player.new()
  item = each(Item.all)
  player.press(to_the_table + "{look.item_key(item)}")
  expect player.screen.contains("b spare {item.noun} ${game.spare_price(item)}")
  player.press("b")
  expect player.screen.contains("On the kitchen table: Ben's keys, a mug, {item.title()}.")
  expect player.app.game.money == 30 - game.spare_price(item)
}

test "a table is lifted, carried with what's on it, and set down" {
  var player = Player.new()
  player.press(to_the_table)
  expect player.screen.contains("On the kitchen table: Ben's keys, a mug.")
  player.press("m" + right.repeat(3) + "m")
  expect player.screen.contains("That's a wall.") and player.app.lifted is not none
  player.press(right + "m")
  expect player.screen.contains("On the hall table: Ben's keys, a mug.")
    and player.app.game.money == 30
}

test "Esc leaves lifted furniture where it was, and the sofa can't be lifted" {
  var player = Player.new()
  player.press("tm" + up)
  player.press(escape)
  expect player.app.lifted is none and player.screen.contains("The hall floor.")
  player.press(down + right.repeat(7) + "m")
  expect player.screen.contains("too heavy")
}

test "each refusal to furnish says why, and costs nothing" {
  var player = Player.paused()
  mid_hall = Cell { x: 9, y: 15 }
  for (cell, keys, refusal) in [
    (mid_hall, "m", "Put the cursor on a table, shelf, tray or hook to move it."),
    (mid_hall, "h", "That has to go against a wall."),
    (Cell { x: 8, y: 13 }, "t", "That would be in the way of a door."),
    (mid_hall, "0b", "Put the cursor on a surface, for the spare to go on."),
    (mid_hall, "tb", "It won't fit there."),
    (mid_hall, "t", "There's furniture there already."),
  ] {
    player.press_at(cell, keys)
    expect player.status() == refusal
  }

  expect player.app.game.money == 24
}
