// What people put down to free a hand, and where.
import ../testing { grab, kitchen_table, sofa, surface_id_at, walk }

// Has someone pick up two things in this order, and then do an errand by the game's own routine, as
// far as the first time that they settle down to it.
fn World.start_holding(edit self, who: Who, older: Item, newer: Item, errand: Errand) {
  _ = @perform(who, [:fetch([older]), :fetch([newer])])
  expect @is_holding(who, older) and @is_holding(who, newer)
  @begin(who, errand)
  while @person(who).stages[0] is not :stay(_) { _ = @play_out(who, ticks: 1) }
}

test "needing a hand leaves the older thing on the nearest surface" {
  var world = World.new(1)
  _ = world.perform(:ada, [
    :fetch([:adas_phone]),
    :fetch([:adas_keys]),
    :go(:sofa_left),
    :free_hands(1),
  ])
  expect world.cell_of(:adas_phone) == sofa and world.is_holding(:ada, :adas_keys)
}

test "a nearer surface that's full or too small is passed over" {
  var world = World.new(1)
  hook = Cell { x: 13, y: 17 }
  world.house.add_surface(Surface { kind: :hook, cell: hook })
  for item in [Item.mug, Item.adas_keys, Item.bens_keys] {
    _ = world.perform(:ada, [:fetch([item]), :go(:sofa_left), :free_hands(2)])
  }

  expect world.cell_of(:adas_keys) == hook and world.cell_of(:bens_keys) == sofa
  expect world.house.things_at(:surface(surface_id_at(world.house, sofa))).size == 3
}

test "someone who frees a hand to read keeps the glasses, and to make tea keeps the mug" {
  var world = World.new(1)
  (who, needed, other, errand) = each(
    (Who.dot, Item.bens_glasses, Item.cals_phone, Errand.read),
    (Who.ada, Item.mug, Item.adas_keys, Errand.tea),
  )
  (older, newer) = each((needed, other), (other, needed))
  world.start_holding(who, older, newer, errand)
  expect world.held_by(who) == [needed]
}

test "of two pairs of glasses, a reader leaves the one held longer, whoever owns it" {
  var world = World.new(1)
  (older, newer) =
    each((Item.dots_glasses, Item.bens_glasses), (Item.bens_glasses, Item.dots_glasses))
  world.start_holding(:dot, older, newer, :read)
  expect world.held_by(:dot) == [newer]
}

test "of two mugs, someone who makes tea leaves the one held longer" {
  var world = World.new(1)
  mugs = world.house.things_like([:mug])
  (older, newer) = each((mugs[0], mugs[1]), (mugs[1], mugs[0]))
  walk(edit world.house, :ada, plan.Spot.kettle.cell())
  world.pick_up(:ada, older)
  world.pick_up(:ada, newer)
  world.begin(:ada, :tea)
  _ = world.play_out(:ada, ticks: 10)
  expect world.house.things_at(:hand(:ada)) == [newer]
}

test "a mug that was held longer is left to fetch glasses, and glasses are left to fetch a mug" {
  var world = World.new(1)
  (older, errand, fetched) =
    each((Item.mug, Errand.read, Item.bens_glasses), (Item.bens_glasses, Errand.tea, Item.mug))
  _ = world.perform(:ben, [:fetch([older]), :fetch([:bens_keys]), :go(:armchair)])
  world.begin(:ben, errand)
  while world.person(:ben).stages[0] is :fetch(_) { _ = world.play_out(:ben, ticks: 1) }
  expect not world.is_holding(:ben, older) and world.is_holding(:ben, :bens_keys)
  expect world.is_holding(:ben, fetched)
}

test "with seed 16, Dot doesn't leave Ben's glasses to read on the first Tuesday" {
  var world = World.new(16)
  for _ in 0..2 * calendar.ticks_per_day {
    world.advance()
    expect world.diary.entries.last()?.text()
      != "Dot leaves Ben's glasses on the back bedroom table to read."
  }
}

test "borrowed things and duplicates stay at home" {
  var world = World.new(1)
  expect world.house.add_thing(:bens_keys, surface_id_at(world.house, kitchen_table))
  grab(edit world.house, :ben, :bens_keys)
  expect world.house.pick_up(:ben, world.house.things.size - 1)
  grab(edit world.house, :ada, :dots_glasses)
  for who in [Who.ada, Who.ben] {
    world.go_out(who)
    expect world.missing(who).is_empty()
  }
}
