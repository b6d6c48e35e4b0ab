// What the family makes of furniture that's moved, bought or removed.
import ../testing {
  carry, grab, id_of, kitchen_table, landing_shelf, living_room_table, sofa, surface_id_at, walk,
}
import ../view { Player, escape, left, right, to_the_table, up }

fn World.question_mark(self, item: Item) -> Cell? { @false_belief(id_of(@house, item)) }

fn World.remove_at(edit self, cell: Cell) { expect @remove_surface(surface_id_at(@house, cell)) }

// Where the kitchen table goes as Ben searches it, and the ticks that this adds. If it's the
// utility room, he looks where it stood, and tries the three counters before he gets back to it.
const detours: List<(Cell, Int)> = [
  (kitchen_corner, 5),
  (Cell { x: 3, y: 8 }, 1 + (5 + 11) + (1 + 11) + (1 + 12) + 3),
]

// Who watches a move.

test "someone who watches a table being moved goes straight to its new place" {
  var world = ben_without_his_keys()
  walk(edit world.house, :ben, plan.Spot.stove.cell())
  world.move_from(kitchen_table, kitchen_corner)
  expect world.question_mark(:bens_keys) is none

  // It's 9 steps from the doormat, and the table and its two things take 14 ticks.
  world.go_out(:ben)
  expect world.missing(:ben).is_empty() and world.score.total == 9 + 14
}

test "a wrong memory moves with the table, and what's hidden on it stays hidden" {
  var world = World.new(1)
  bed = Cell { x: 3, y: 3 }
  _ = world.perform(:ben, [:fetch([:bens_glasses]), :go(:bens_pillow), :free_hands(2)])
  carry(edit world.house, :cal, :bens_keys, sofa)
  carry(edit world.house, :cal, :bens_glasses, kitchen_table)
  _ = world.perform(:ben, [:go(:stove)])
  world.move_from(kitchen_table, kitchen_corner)
  expect world.question_mark(:bens_keys) == kitchen_corner
  expect world.question_mark(:bens_glasses) == bed
}

test "only those who are at home and awake in the room where it's set down watch a move" {
  var world = World.new(1)
  for who in Who.all { _ = world.perform(who, [:go(who.dinner_chair)]) }
  _ = world.perform(:dot, [:fetch([:dots_purse]), :go(:east_chair), :free_hands(2)])
  expect Who.all.all(who => world.belief(who, :dots_purse) == kitchen_table)

  // Cal is out, though he left from the hall.
  walk(edit world.house, :ada, plan.Spot.doormat.cell())
  _ = world.perform(:cal, [:go(:front_door), :stay_out])
  _ = world.perform(:dot, [:go(each(plan.Spot.dots_pillow, plan.Spot.doormat)), :sleep])
  in_the_hall = Cell { x: 8, y: 15 }
  world.move_from(kitchen_table, in_the_hall)
  expect Who.all.map(who => world.belief(who, :dots_purse))
    == [in_the_hall, kitchen_table, kitchen_table, kitchen_table]
}

test "someone who slept through a move searches first where the table stood" {
  var world = World.new(1)
  (stood, stands) = (Cell { x: 15, y: 4 }, Cell { x: 13, y: 1 })
  world.move_from(stood, stands)
  expect world.question_mark(:dots_purse) == stood

  path = world.perform(:dot, [:fetch([:dots_purse])])
  expect path[..2].all(cell => cell.gap(stood) <= 3) and path[2].can_reach(stood)
  expect world.is_holding(:dot, :dots_purse)
}

test "a memory of a thing in someone's hand doesn't move with a table" {
  var world = World.new(1)
  walk(edit world.house, :ben, plan.Spot.stove.cell())
  grab(edit world.house, :cal, :bens_keys)
  walk(edit world.house, :cal, kitchen_corner)
  world.everyone_looks(:glancing)
  walk(edit world.house, :cal, sofa)
  world.move_from(kitchen_table, kitchen_corner)
  world.move_from(kitchen_corner, kitchen_table)
  expect world.belief(:ben, :bens_keys) == kitchen_corner
}

test "the family at dinner sees its table set down, but not lifted, left or refused" {
  var player = Player.new()
  while calendar.clock_text(player.app.game.world.tick) != "Mon 19:15" { player.app.game.advance() }
  player.press(" 8" + to_the_table)
  expect player.status().contains("Dot's glasses")

  at_dinner = copy player.app.game.world
  player.press("m" + right.repeat(3) + "m")
  expect player.screen.contains("That's a wall.")
  player.press(escape)
  expect Who.all.all(who => player.app.game.world.person(who) == at_dinner.person(who))

  player.press(left.repeat(3) + "m" + right.repeat(2) + up.repeat(5) + "m")
  expect player.screen.contains("On the kitchen table: ")
  expect player.screen.lines()[1..20].all(line => not line.contains("?"))
}

// Who sees storage that has just been set down.

test "a searcher who's walking out sees a shelf that has just been moved into the room" {
  var player = Player.paused()
  player.skip_to(455)
  player.press_at(landing_shelf, "m")
  player.press_at(Cell { x: 12, y: 11 }, "m")
  expect player.diary_of(4).has("08:39 Ben finds his glasses on the living room shelf after 19m.")
}

test "a searcher who's walking out sees a spare on a tray that has just been bought" {
  var player = Player.paused()
  player.skip_to(6018)
  player.press_at(Cell { x: 9, y: 3 }, "t8b")
  expect player.diary_of(2).has("15:49 Dot finds her glasses on the small bedroom tray after 15m.")
}

test "a shelf that's set down and taken away within one pause shows nobody what's on it" {
  var player = Player.paused()
  player.skip_to(455)
  player.press_at(landing_shelf, "m")
  player.press_at(Cell { x: 12, y: 11 }, "mm")
  player.press_at(landing_shelf, "m")
  player.skip_to(456)
  (world, untouched) = (player.app.game.world, player.app.game.untouched)
  expect world.false_belief(id_of(world.house, :bens_glasses)) is not none
  expect Who.all.all(who => world.person(who) == untouched.person(who))
}

// How a search goes on when a table is moved.

test "a table is searched even if it's set down where they've already looked" {
  var world = ben_without_his_keys()
  table = surface_id_at(world.house, kitchen_table)
  world.move_surface(table, Cell { x: 13, y: 11 })

  // It's 10 steps to where the table stood, and a tick to see that it's gone.
  world.search_until(:ben, 10 + 1)
  world.move_surface(table, kitchen_table)
  _ = world.play_out(:ben)
  expect world.missing(:ben).is_empty() and world.score.total == 10 + 1 + 14
}

test "a table that they've been through isn't searched again because it's moved" {
  var world = ben_without_his_keys()
  carry(edit world.house, :cal, :bens_keys, Cell { x: 1, y: 13 })
  world.search_until(:ben, 10 + 13)
  world.move_from(kitchen_table, Cell { x: 6, y: 15 })
  _ = world.play_out(:ben)

  // The counter is 5 steps on, and takes 12 ticks.
  expect world.missing(:ben).is_empty() and world.score.total == 10 + 13 + 5 + 12
}

test "going through one table is no head start on another that takes its place" {
  var world = ben_without_his_keys()
  carry(edit world.house, :cal, :bens_keys, living_room_table)
  world.search_until(:ben, 10 + 12)
  world.move_from(kitchen_table, Cell { x: 13, y: 11 })
  world.move_from(living_room_table, kitchen_table)
  _ = world.play_out(:ben)
  expect world.missing(:ben).is_empty() and world.score.total == 10 + 12 + 13
}

test "a table is gone through again if it's set down where they remember something else" {
  var world = World.new(1)
  table = surface_id_at(world.house, kitchen_table)
  world.begin(:ben, :leave)

  // He has found his keys on the kitchen table, and taken a step toward the living room table.
  world.search_until(:ben, 10 + 14 + 1)
  expect world.missing(:ben) == [:bens_glasses]
  world.move_from(living_room_table, Cell { x: 13, y: 1 })
  world.move_surface(table, living_room_table)

  // It's 12 steps there, and he's a tick short of finishing the table and its mug.
  world.search_until(:ben, 10 + 14 + 12 + 12)
  expect world.person(:ben).search?.surface == table and world.person(:ben).search?.rummaged == 12
}

test "the time spent on a table still counts after it's moved, whether or not they saw where to" {
  var world = ben_without_his_keys()
  world.search_until(:ben, 10 + 6)
  (cell, detour) = each(detours)
  world.move_from(kitchen_table, cell)
  _ = world.play_out(:ben)
  expect world.missing(:ben).is_empty() and world.score.total == 10 + 14 + detour
}

test "the time spent on a table still counts if it's taken away and brought back" {
  var world = ben_without_his_keys()
  beside_him = Cell { x: 5, y: 16 }
  carry(edit world.house, :cal, :bens_keys, living_room_table)
  world.move_from(living_room_table, beside_him)
  world.search_until(:ben, 10 + 13 + 6)

  // He takes a step toward the counters, and then a step back.
  world.move_from(beside_him, living_room_table)
  _ = world.play_out(:ben, ticks: 1)
  world.move_from(living_room_table, beside_him)
  _ = world.play_out(:ben)
  expect world.missing(:ben).is_empty() and world.score.total == 10 + 13 + 13 + 2
}

// How people go on when storage is removed.

test "someone who's on the way to tidy a surface still tidies that one when a shelf is removed" {
  var world = World.new(1)
  (cell, item) = each((living_room_table, Item.bens_glasses), (sofa, Item.dots_glasses))
  world.assign(:ada, [:clear_off(surface_id_at(world.house, cell)), :put_away])
  _ = world.play_out(:ada, ticks: 3)
  world.remove_at(landing_shelf)
  _ = world.play_out(:ada)

  // There's nowhere left to put it away.
  expect world.held_by(:ada) == [item]
}

test "a search takes just as long if a shelf that's been checked is removed at any point in it" {
  var world = ben_without_his_keys()
  carry(edit world.house, :cal, :bens_keys, Cell { x: 1, y: 13 })
  world.search_until(:ben, each(1..40))
  world.remove_at(Cell { x: 8, y: 17 })
  _ = world.play_out(:ben)

  // He goes through the kitchen table once, and then the counter.
  expect world.missing(:ben).is_empty() and world.score.total == 10 + 13 + 5 + 12
}

test "the time spent on a table that was moved still counts after a shelf is removed" {
  var world = ben_without_his_keys()
  world.search_until(:ben, 10 + 6)
  (cell, detour) = each(detours)
  world.move_from(kitchen_table, cell)
  world.search_until(:ben, 10 + 6 + each(0..3))
  world.remove_at(Cell { x: 8, y: 17 })
  _ = world.play_out(:ben)
  expect world.missing(:ben).is_empty() and world.score.total == 10 + 14 + detour
}

test "the time spent on a shelf that's removed is no head start on the surface that takes its id" {
  unfinished = Map<SurfaceId, Int>.of_pairs([(4, 5), (8, 1), (13, 6)])
  var search = Search { checklist: Checklist.new(), surface: 8, rummaged: 1, unfinished }
  search.forget_surface(8)
  expect search.surface is none and search.rummaged == 0
  expect search.unfinished.keys() == [4, 12] and search.unfinished.values() == [5, 6]
}

test "someone who remembers a thing on a shelf that's gone looks first where it stood" {
  var world = World.new(1)
  carry(edit world.house, :ben, :bens_keys, landing_shelf)
  world.everyone_looks(:glancing)
  walk(edit world.house, :ben, plan.Spot.doormat.cell())
  carry(edit world.house, :cal, :bens_keys, kitchen_table)
  world.assign(:ben, [:fetch([:bens_keys])])
  start = world.play_out(:ben, ticks: each(0, 3))
  world.remove_at(landing_shelf)
  expect world.question_mark(:bens_keys) == landing_shelf

  // It's 10 steps to the shelf's side.
  expect (start + world.play_out(:ben))[9].can_reach(landing_shelf)
}

test "someone whose tray is removed as they walk to it uses the next nearest, for the same need" {
  var world = ben_in_the_armchair()
  tray = Cell { x: 14, y: 11 }
  world.add_surface(Surface { kind: :tray, cell: tray })
  expect world.answer_door() == :ben
  expect world.play_out(:ben, ticks: 1) == [Cell { x: 16, y: 11 }]
  world.remove_at(tray)
  _ = world.play_out(:ben)
  expect world.cell_of(:dots_purse) == living_room_table
  expect world.whereabouts(:dots_purse) == left_at(:armchair, :answer)
}
