// Which line of the trouble spots a search is put down to.
import ../testing {
  grab, kitchen_table, landing_shelf, living_room_table, sofa, surface_id_at, walk,
}

// Ben has left his glasses on his bed.
fn glasses_on_the_bed() -> World {
  var world = World.new(1)
  expect world.whereabouts(:bens_glasses) == :not_moved
  _ = world.perform(:ben, [:fetch([:bens_glasses]), :go(:bens_pillow), :free_hands(2)])
  expect world.whereabouts(:bens_glasses) == left_at(:bens_pillow, :sleep)
  world
}

// The ticks that a thing has cost in the first week, by where it was.
fn World.cost_of(self, item: Item) -> List<(Whereabouts, Int)> {
  @score.by_blame.filter_map((blame, ticks) => {
    if (blame.week, blame.item) == (0, item) { (blame.whereabouts, ticks) } else { none }
  })
}

test "two things that are left for one need share the cell where it arose, wherever they go next" {
  var world = ben_in_the_armchair()
  expect world.whereabouts(:dots_purse) == :in_hand
  expect world.answer_door() == :ben
  _ = world.play_out(:ben)
  if each(false, true) {
    world.move_from(living_room_table, kitchen_corner)
    expect world.cell_of(:dots_purse) == kitchen_corner
  } else {
    expect world.cell_of(:dots_purse) == living_room_table
  }

  expect world.whereabouts(each(Item.dots_purse, Item.cals_phone)) == left_at(:armchair, :answer)
}

test "leaving things behind to go out, or to fetch something, counts as needing a hand" {
  var world = ben_in_the_armchair()
  errand = each(Errand.leave, Errand.tea)
  world.begin(:ben, errand)
  while world.is_holding(:ben, :dots_purse) { _ = world.play_out(:ben, ticks: 1) }
  expect world.whereabouts(:dots_purse) == left_at(:armchair, errand)
}

test "a second need in one errand has a spot of its own" {
  var world = ben_in_the_armchair()
  world.begin(:ben, :tea)
  _ = world.play_out(:ben)
  expect world.whereabouts(:dots_purse) == left_at(:armchair, :tea)
  expect world.whereabouts(:cals_phone) == left_at(:kettle, :tea)
}

test "someone who's called away as they walk to a surface has a new need" {
  var world = ben_in_the_armchair()
  world.begin(:ben, :tea)
  path = world.play_out(:ben, ticks: 2)
  expect world.answer_door() == :ben
  _ = world.play_out(:ben)
  expect world.whereabouts(:dots_purse) == :left(Need { cell: path[1], errand: :answer })
}

test "a second ring on the way to a surface is no new need" {
  var world = ben_in_the_armchair()
  expect world.answer_door() == :ben
  _ = world.play_out(:ben, ticks: 2)
  expect world.answer_door() == :ben
  _ = world.play_out(:ben)
  expect world.whereabouts(:dots_purse) == left_at(:armchair, :answer)
}

test "with a spare, the one that's the shortest walk from the doormat counts" {
  var world = glasses_on_the_bed()
  (cell, expected) = each(
    (kitchen_table, Whereabouts.not_moved),
    (landing_shelf, Whereabouts.in_sight),
    (Cell { x: 1, y: 4 }, left_at(:bens_pillow, :sleep)),
  )
  expect world.add_thing(:bens_glasses, surface_id_at(world.house, cell))
  expect world.whereabouts(:bens_glasses) == expected
}

test "of two that are as near to the doormat, the older counts" {
  var world = glasses_on_the_bed()
  expect world.add_thing(:bens_glasses, surface_id_at(world.house, Cell { x: 3, y: 3 }))
  expect world.whereabouts(:bens_glasses) == left_at(:bens_pillow, :sleep)
}

test "a search counts for the spare that's nearer the door, though it's for the one on the bed" {
  var world = glasses_on_the_bed()
  (cell, expected) =
    each((kitchen_table, Whereabouts.not_moved), (landing_shelf, Whereabouts.in_sight))
  grab(edit world.house, :ben, :bens_keys)
  expect world.add_thing(:bens_glasses, surface_id_at(world.house, cell))
  world.go_out(:ben)
  expect world.cost_of(:bens_glasses) == [(expected, world.score.total)]
}

test "a search counts for the spot where the hand was needed, even after the table is moved" {
  var world = ben_in_the_armchair()
  expect world.answer_door() == :ben
  _ = world.play_out(:ben)
  if each(false, true) { world.move_from(living_room_table, kitchen_corner) }
  (who, item) = each((Who.dot, Item.dots_purse), (Who.cal, Item.cals_phone))
  world.go_out(who)
  expect world.cost_of(item) == [(left_at(:armchair, :answer), world.score.spent_on(item))]
}

test "each tick counts by where the thing was as it began, whoever moves it in that tick" {
  var world = World.new(1)
  tray = Cell { x: 13, y: 17 }
  grab(edit world.house, :dot, :dots_glasses)
  world.begin(:cal, :wash)
  _ = world.perform(:cal, [:fetch([:dots_purse]), :go(:sofa_left), :free_hands(2), :go(:bath)])
  world.add_surface(Surface { kind: :tray, cell: tray })
  walk(edit world.house, :ada, plan.Spot.sofa_left.cell())

  // Dot saw where Cal left it, and is now 23 steps from the tray's side.
  walk(edit world.house, :dot, Cell { x: 13, y: 1 })
  world.clear_the_evening_for(:dot)

  // Ada has her turn before Dot's. She picks the purse up in the 12th tick, and leaves it in the
  // 20th.
  world.begin(:dot, :leave)
  world.assign(:dot, [:gather, :stay(100)])
  world.assign(:ada, [:stay(10), :clear_off(surface_id_at(world.house, sofa))])
  for _ in 0..12 { world.advance() }
  expect world.is_holding(:ada, :dots_purse)
  world.assign(:ada, [:stay(6), :free_hands(2), :stay(100)])
  for _ in 0..8 { world.advance() }
  expect world.cell_of(:dots_purse) == tray
  for _ in 0..4 { world.advance() }
  expect world.missing(:dot).is_empty() and world.score.total == 24
  expect world.cost_of(:dots_purse)
    == [(left_at(:sofa_left, :wash), 12), (:in_hand, 8), (:in_sight, 4)]
}
