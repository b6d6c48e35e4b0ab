import ./furniture { Surface }
import ./testing {
  carry, grab, id_of, kitchen_table, landing_shelf, living_room_table, sofa, surface_id_at, walk,
}

const kitchen_corner = Cell { x: 6, y: 10 }

// From 20:00 until Dot's bedtime, nobody has an appointment and the doorbell doesn't ring.
const evening = (13 * 60 + 15) * calendar.ticks_per_minute
const evening_ticks = 90 * calendar.ticks_per_minute

// Skips to the next evening, and has everyone else stand still, so that nothing interrupts this
// person or moves their things.
fn World.clear_the_evening_for(edit self, who: Who) {
  @tick = (@tick / calendar.ticks_per_day + 1) * calendar.ticks_per_day + evening
  for other in Who.all.filter(other => other != who) {
    @people[Int(other)].steps = [:stay(Int.max_value())]
  }
}

// Runs a clear evening until this person has finished their steps or gone out, or for at most
// `ticks`. Returns the cells that they pass through.
fn World.play_out(edit self, who: Who, ticks: Int = evening_ticks) -> List<Cell> {
  @clear_the_evening_for(who)

  var path = List<Cell>()
  while path.size < ticks
      and not @person(who).steps.is_empty()
      and @house.body(who).presence is :awake {
    @advance()
    path.push(@house.body(who).cell)
  }

  expect path.size < evening_ticks
  path
}

// Wakes one person, and starts them on these steps as part of the errand that they're on.
fn World.assign(edit self, who: Who, steps: List<Step>) {
  @begin(who, @person(who).errand)
  @people[Int(who)].steps = steps
}

fn World.perform(edit self, who: Who, steps: List<Step>) -> List<Cell> {
  @assign(who, steps)
  @play_out(who)
}

// Sends one person out of the house, by the game's own routine.
fn World.go_out(edit self, who: Who) {
  @begin(who, :leave)
  _ = @play_out(who)
  expect @house.body(who) == house.Body { cell: plan.Spot.front_door.cell(), presence: :out }
}

// Plays on until the search has cost this many ticks.
fn World.search_until(edit self, who: Who, score: Int) {
  while @score.total < score { _ = @play_out(who, ticks: 1) }
}

fn World.move_from(edit self, from: Cell, to: Cell) {
  @move_surface(surface_id_at(@house, from), to)
}

fn World.remove_at(edit self, cell: Cell) { expect @remove_surface(surface_id_at(@house, cell)) }

fn World.belief(self, who: Who, item: Item) -> Cell? {
  @person(who).memory.sightings.get(id_of(@house, item))?.cell
}

fn World.question_mark(self, item: Item) -> Cell? { @false_belief(id_of(@house, item)) }

fn World.cell_of(self, item: Item) -> Cell {
  @house.cell_of(@house.things[id_of(@house, item)].place)
}

fn World.held_by(self, who: Who) -> List<Item> {
  @house.things_at(:hand(who)).map(id => @house.things[id].item)
}

fn left_at(spot: plan.Spot, errand: Errand) -> Whereabouts {
  :left(Need { cell: spot.cell(), errand })
}

// Ben is about to leave, and lacks only his keys. The only shelf is in the hall, where he can see
// it.
fn ben_without_his_keys() -> World {
  var world = World.new(1)
  grab(edit world.house, :ben, :bens_glasses)
  walk(edit world.house, :ben, plan.Spot.doormat.cell())
  world.move_from(landing_shelf, Cell { x: 8, y: 17 })
  world.begin(:ben, :leave)
  world
}

// Ben sits in the armchair, holding Dot's purse and Cal's phone.
fn ben_in_the_armchair() -> World {
  var world = World.new(1)
  world.begin(:ben, :rest)
  _ = world.perform(:ben, [:fetch([:dots_purse]), :fetch([:cals_phone]), :go(:armchair)])
  world
}

test "needing a hand leaves the older thing on the nearest surface" {
  var world = World.new(1)
  _ = world.perform(:ada, [
    :fetch([:adas_phone]),
    :fetch([:adas_keys]),
    :go(:sofa_left),
    :free_hands(1),
  ])
  expect world.cell_of(:adas_phone) == sofa and world.is_holding(:ada, :adas_keys)
}

// Has someone pick up two things in this order, and then do an errand by the game's own routine, as
// far as the first time that they settle down to it.
fn World.start_holding(edit self, who: Who, older: Item, newer: Item, errand: Errand) {
  _ = @perform(who, [:fetch([older]), :fetch([newer])])
  expect @is_holding(who, older) and @is_holding(who, newer)
  @begin(who, errand)
  while @person(who).steps[0] is not :stay(_) { _ = @play_out(who, ticks: 1) }
}

test "someone who frees a hand to read keeps the glasses, and to make tea keeps the mug" {
  var world = World.new(1)
  (who, needed, other, errand) = each(
    (Who.dot, Item.bens_glasses, Item.cals_phone, Errand.read),
    (Who.ada, Item.mug, Item.adas_keys, Errand.tea),
  )
  (older, newer) = each((needed, other), (other, needed))
  world.start_holding(who, older, newer, errand)
  expect world.held_by(who) == [needed]
}

test "of two pairs of glasses, a reader leaves the one held longer, whoever owns it" {
  var world = World.new(1)
  (older, newer) =
    each((Item.dots_glasses, Item.bens_glasses), (Item.bens_glasses, Item.dots_glasses))
  world.start_holding(:dot, older, newer, :read)
  expect world.held_by(:dot) == [newer]
}

test "of two mugs, someone who makes tea leaves the one held longer" {
  var world = World.new(1)
  mugs = world.house.things_like([:mug])
  (older, newer) = each((mugs[0], mugs[1]), (mugs[1], mugs[0]))
  walk(edit world.house, :ada, plan.Spot.kettle.cell())
  world.pick_up(:ada, older)
  world.pick_up(:ada, newer)
  world.begin(:ada, :tea)
  _ = world.play_out(:ada, ticks: 10)
  expect world.house.things_at(:hand(:ada)) == [newer]
}

test "a mug that was held longer is left to fetch glasses, and glasses are left to fetch a mug" {
  var world = World.new(1)
  (older, errand, fetched) =
    each((Item.mug, Errand.read, Item.bens_glasses), (Item.bens_glasses, Errand.tea, Item.mug))
  _ = world.perform(:ben, [:fetch([older]), :fetch([:bens_keys]), :go(:armchair)])
  world.begin(:ben, errand)
  while world.person(:ben).steps[0] is :fetch(_) { _ = world.play_out(:ben, ticks: 1) }
  expect not world.is_holding(:ben, older) and world.is_holding(:ben, :bens_keys)
  expect world.is_holding(:ben, fetched)
}

test "with seed 16, Dot doesn't leave Ben's glasses to read on the first Tuesday" {
  var world = World.new(16)
  for _ in 0..2 * calendar.ticks_per_day {
    world.advance()
    expect world.diary.entries.last()?.text()
      != "Dot leaves Ben's glasses on the back bedroom table to read."
  }
}

test "a nearer surface that's full or too small is passed over" {
  var world = World.new(1)
  hook = Cell { x: 13, y: 17 }
  world.house.add_surface(Surface { kind: :hook, cell: hook })
  for item in [Item.mug, Item.adas_keys, Item.bens_keys] {
    _ = world.perform(:ada, [:fetch([item]), :go(:sofa_left), :free_hands(2)])
  }

  expect world.cell_of(:adas_keys) == hook and world.cell_of(:bens_keys) == sofa
  expect world.house.things_at(:surface(surface_id_at(world.house, sofa))).size == 3
}

test "someone who didn't see a thing moved goes to its old place first" {
  var world = World.new(1)
  _ = world.perform(:ben, [:fetch([:bens_keys]), :go(:sofa_left), :free_hands(2)])
  path = world.perform(:cal, [:fetch([:bens_keys])])
  expect path.any(cell => cell.can_reach(kitchen_table))
  expect path.find_where(cell => cell.room() == :kitchen) is some(wrong)
    and path[..wrong].all(cell => cell.room() != :living_room)
}

test "someone who watched goes straight to the new place" {
  var world = World.new(1)
  walk(edit world.house, :cal, Cell { x: 12, y: 10 })
  _ = world.perform(:ben, [:fetch([:bens_keys]), :go(:sofa_left), :free_hands(2)])
  path = world.perform(:cal, [:fetch([:bens_keys])])
  expect path.all(cell => cell.room() == :living_room) and world.is_holding(:cal, :bens_keys)
}

test "sitting on the sofa doesn't tell anyone what's down it" {
  var world = World.new(1)
  _ = world.perform(:ben, [:fetch([:bens_keys]), :go(:sofa_left), :free_hands(2)])
  _ = world.perform(:cal, [:go(:sofa_right), :stay(10)])
  expect world.cell_of(:bens_keys) == sofa and world.belief(:cal, :bens_keys) == kitchen_table
}

test "a search that follows an interrupted one starts where its own thing was last seen" {
  var world = World.new(1)
  carry(edit world.house, :ada, :bens_glasses, kitchen_table)
  carry(edit world.house, :ada, :adas_keys, living_room_table)

  // Ben rules out the living room table for his glasses, sees Ada's keys on it, and tries the sofa.
  world.assign(:ben, [:fetch([:bens_glasses])])
  _ = world.play_out(:ben, ticks: 52)
  expect world.belief(:ben, :adas_keys) == living_room_table
  expect world.house.body(:ben).cell.can_reach(sofa)

  steps = world.house.body(:ben).cell.gap(living_room_table) - 1
  path = world.perform(:ben, [:fetch([:adas_keys])])
  expect path[steps - 1..].all(cell => cell.can_reach(living_room_table))
  expect world.is_holding(:ben, :adas_keys)
}

test "a thing that's put down just as they finish searching there is still followed up" {
  var world = World.new(1)
  _ = world.perform(:ada, [:fetch([:bens_keys]), :go(:sofa_left), :free_hands(2)])
  carry(edit world.house, :cal, :bens_keys, Cell { x: 8, y: 2 })
  _ = world.perform(:ben, [:fetch([:adas_keys]), :go(:sofa_right)])

  // Ada digs in the sofa for either set of keys, and at some tick Ben drops hers onto it.
  world.clear_the_evening_for(:ada)
  world.assign(:ada, [:fetch([:adas_keys, :bens_keys])])
  world.assign(:ben, [:stay(each(20..31)), :free_hands(2), :stay(100)])
  while not world.person(:ada).steps.is_empty() { world.advance() }
  expect world.is_holding(:ada, :adas_keys)
}

test "a spare that nobody has seen makes no difference to a search" {
  var bare = World.new(1), stocked = World.new(1)
  expect stocked.add_thing(:dots_glasses, surface_id_at(stocked.house, Cell { x: 8, y: 2 }))
  _ = bare.perform(:ben, [:fetch([:dots_glasses])])
  _ = stocked.perform(:ben, [:fetch([:dots_glasses])])
  walk(edit bare.house, :ada, sofa)
  walk(edit stocked.house, :ada, sofa)
  expect stocked.perform(:ada, [:fetch([:dots_glasses])])
    == bare.perform(:ada, [:fetch([:dots_glasses])])
}

test "going through one surface is no head start on the one beside it" {
  var world = World.new(1)
  table = Cell { x: 13, y: 17 }
  world.move_from(living_room_table, table)
  _ = world.perform(:dot, [:fetch([:dots_purse]), :go(:sofa_left), :free_hands(2)])
  expect world.cell_of(:dots_purse) == table
  world.begin(:dot, :leave)
  _ = world.perform(:dot, [:gather])

  // The table and its two things take 14 ticks, and the sofa and its one take 29.
  expect world.score.total == 14 + 29
}

test "only its owner takes a thing out of someone's hand" {
  var world = World.new(1)
  grab(edit world.house, :ben, :dots_glasses)
  _ = world.perform(:cal, [:fetch([:dots_glasses])])
  expect world.is_holding(:ben, :dots_glasses)
  _ = world.perform(:dot, [:fetch([:dots_glasses])])
  expect world.is_holding(:dot, :dots_glasses)
}

// Cal wants some glasses. He has just found Dot's in Ben's hand, and makes for the living room
// table, where he wrongly thinks that Ben's are.
fn glasses_in_use() -> World {
  var world = World.new(1)
  carry(edit world.house, :ada, :bens_glasses, Cell { x: 8, y: 2 })
  grab(edit world.house, :ben, :dots_glasses)
  walk(edit world.house, :cal, world.house.body(:ben).cell)
  world.assign(:cal, [:fetch([:bens_glasses, :dots_glasses])])
  _ = world.play_out(:cal, ticks: 2)
  world
}

test "a thing that was in use is followed up once they've watched it being put down" {
  var world = glasses_in_use()
  world.assign(:ben, [:free_hands(2)])
  world.advance()
  expect world.belief(:cal, :dots_glasses) == sofa

  path = world.play_out(:cal)
  expect path.all(cell => cell.room() == :living_room) and world.is_holding(:cal, :dots_glasses)
}

test "a thing that was in use is taken if they come across it on a surface" {
  var world = glasses_in_use()
  carry(edit world.house, :ben, :dots_glasses, living_room_table)
  path = world.play_out(:cal)
  expect path.all(cell => cell.room() == :living_room) and world.is_holding(:cal, :dots_glasses)
}

test "every day ends with everyone asleep and empty-handed" {
  var world = World.new(each(1..4))
  for _ in 0..7 {
    for _ in 0..calendar.ticks_per_day { world.advance() }
    expect Who.all.all(who => world.house.body(who).presence is :asleep)
    expect world.house.things.all(thing => thing.place is :surface(_))
  }
}

test "leaving with everything in hand costs nothing, and nor does a search at home" {
  var world = World.new(1)
  _ = world.perform(:dot, [:fetch([:dots_purse]), :fetch([:dots_glasses])])
  world.go_out(:dot)
  expect world.score.total == 0 and world.house.body(:dot).cell == plan.Spot.front_door.cell()
}

test "a search costs the walk from the doormat and the rummaging, but not the walk back" {
  var world = World.new(1)
  _ = world.perform(:dot, [:fetch([:dots_purse])])
  world.go_out(:dot)

  // It's 13 steps to the sofa's side, and the sofa and the one thing in it take 29 ticks to search.
  expect world.score.total == 42 and world.score.spent_on(:dots_glasses) == 42
  expect world.missing(:dot).is_empty()
}

test "a thing that someone else has moved is still found, but it takes longer" {
  var calm = World.new(1), muddled = World.new(1)
  carry(edit muddled.house, :cal, :bens_keys, Cell { x: 8, y: 2 })
  calm.go_out(:ben)
  muddled.go_out(:ben)

  // After the kitchen table he glances at the landing's shelf, and from there Cal's bed is nearest.
  expect muddled.missing(:ben).is_empty() and (calm.score.total, muddled.score.total) == (49, 87)
}

test "the surface where they found one thing isn't gone through again for the other" {
  var world = World.new(1)
  carry(edit world.house, :cal, :bens_glasses, Cell { x: 1, y: 13 })

  // With the only shelf in the hall, Ben has no reason to go up to the landing.
  world.move_from(landing_shelf, Cell { x: 8, y: 17 })
  world.go_out(:ben)

  // In steps and rummaging: the kitchen table, which has his keys, then the living room table, the
  // sofa and the counter.
  expect world.missing(:ben).is_empty()
  expect world.score.total == (10 + 14) + (12 + 12) + (3 + 29) + (16 + 12)
}

test "a table is searched even if it's set down where they've already looked" {
  var world = ben_without_his_keys()
  table = surface_id_at(world.house, kitchen_table)
  world.move_surface(table, Cell { x: 13, y: 11 })

  // It's 10 steps to where the table stood, and a tick to see that it's gone.
  world.search_until(:ben, 10 + 1)
  world.move_surface(table, kitchen_table)
  _ = world.play_out(:ben)
  expect world.missing(:ben).is_empty() and world.score.total == 10 + 1 + 14
}

test "a table that they've been through isn't searched again because it's moved" {
  var world = ben_without_his_keys()
  carry(edit world.house, :cal, :bens_keys, Cell { x: 1, y: 13 })
  world.search_until(:ben, 10 + 13)
  world.move_from(kitchen_table, Cell { x: 6, y: 15 })
  _ = world.play_out(:ben)

  // The counter is 5 steps on, and takes 12 ticks.
  expect world.missing(:ben).is_empty() and world.score.total == 10 + 13 + 5 + 12
}

test "going through one table is no head start on another that takes its place" {
  var world = ben_without_his_keys()
  carry(edit world.house, :cal, :bens_keys, living_room_table)
  world.search_until(:ben, 10 + 12)
  world.move_from(kitchen_table, Cell { x: 13, y: 11 })
  world.move_from(living_room_table, kitchen_table)
  _ = world.play_out(:ben)
  expect world.missing(:ben).is_empty() and world.score.total == 10 + 12 + 13
}

test "a table is gone through again if it's set down where they remember something else" {
  var world = World.new(1)
  table = surface_id_at(world.house, kitchen_table)
  world.begin(:ben, :leave)

  // He has found his keys on the kitchen table, and taken a step toward the living room table.
  world.search_until(:ben, 10 + 14 + 1)
  expect world.missing(:ben) == [:bens_glasses]
  world.move_from(living_room_table, Cell { x: 13, y: 1 })
  world.move_surface(table, living_room_table)

  // It's 12 steps there, and he's a tick short of finishing the table and its mug.
  world.search_until(:ben, 10 + 14 + 12 + 12)
  expect world.person(:ben).hunt?.surface == table and world.person(:ben).hunt?.rummaged == 12
}

test "someone who watches a table being moved goes straight to its new place" {
  var world = ben_without_his_keys()
  walk(edit world.house, :ben, plan.Spot.stove.cell())
  world.move_from(kitchen_table, kitchen_corner)
  expect world.question_mark(:bens_keys) is none

  // It's 9 steps from the doormat, and the table and its two things take 14 ticks.
  world.go_out(:ben)
  expect world.missing(:ben).is_empty() and world.score.total == 9 + 14
}

test "a wrong memory moves with the table, and what's hidden on it stays hidden" {
  var world = World.new(1)
  bed = Cell { x: 3, y: 3 }
  _ = world.perform(:ben, [:fetch([:bens_glasses]), :go(:bens_pillow), :free_hands(2)])
  carry(edit world.house, :cal, :bens_keys, sofa)
  carry(edit world.house, :cal, :bens_glasses, kitchen_table)
  _ = world.perform(:ben, [:go(:stove)])
  world.move_from(kitchen_table, kitchen_corner)
  expect world.question_mark(:bens_keys) == kitchen_corner
  expect world.question_mark(:bens_glasses) == bed
}

test "only those who are at home and awake in the room where it's set down watch a move" {
  var world = World.new(1)
  for who in Who.all { _ = world.perform(who, [:go(who.dinner_chair)]) }
  _ = world.perform(:dot, [:fetch([:dots_purse]), :go(:east_chair), :free_hands(2)])
  expect Who.all.all(who => world.belief(who, :dots_purse) == kitchen_table)

  // Cal is out, though he left from the hall.
  walk(edit world.house, :ada, plan.Spot.doormat.cell())
  _ = world.perform(:cal, [:go(:front_door), :stay_out])
  _ = world.perform(:dot, [:go(each(plan.Spot.dots_pillow, plan.Spot.doormat)), :sleep])
  in_the_hall = Cell { x: 8, y: 15 }
  world.move_from(kitchen_table, in_the_hall)
  expect Who.all.map(who => world.belief(who, :dots_purse))
    == [in_the_hall, kitchen_table, kitchen_table, kitchen_table]
}

test "someone who slept through a move searches first where the table stood" {
  var world = World.new(1)
  (stood, stands) = (Cell { x: 15, y: 4 }, Cell { x: 13, y: 1 })
  world.move_from(stood, stands)
  expect world.question_mark(:dots_purse) == stood

  path = world.perform(:dot, [:fetch([:dots_purse])])
  expect path[..2].all(cell => cell.gap(stood) <= 3) and path[2].can_reach(stood)
  expect world.is_holding(:dot, :dots_purse)
}

test "a memory of a thing in someone's hand doesn't move with a table" {
  var world = World.new(1)
  walk(edit world.house, :ben, plan.Spot.stove.cell())
  grab(edit world.house, :cal, :bens_keys)
  walk(edit world.house, :cal, kitchen_corner)
  world.everyone_looks(:glancing)
  walk(edit world.house, :cal, sofa)
  world.move_from(kitchen_table, kitchen_corner)
  world.move_from(kitchen_corner, kitchen_table)
  expect world.belief(:ben, :bens_keys) == kitchen_corner
}

test "the time spent on a table still counts after it's moved, whether or not they saw where to" {
  var world = ben_without_his_keys()
  world.search_until(:ben, 10 + 6)

  // If it goes to the utility room, he looks where it stood, and then tries the three counters.
  (cell, detour) =
    each((kitchen_corner, 5), (Cell { x: 3, y: 8 }, 1 + (5 + 11) + (1 + 11) + (1 + 12) + 3))
  world.move_from(kitchen_table, cell)
  _ = world.play_out(:ben)
  expect world.missing(:ben).is_empty() and world.score.total == 10 + 14 + detour
}

test "the time spent on a table still counts if it's taken away and brought back" {
  var world = ben_without_his_keys()
  beside_him = Cell { x: 5, y: 16 }
  carry(edit world.house, :cal, :bens_keys, living_room_table)
  world.move_from(living_room_table, beside_him)
  world.search_until(:ben, 10 + 13 + 6)

  // He takes a step toward the counters, and then a step back.
  world.move_from(beside_him, living_room_table)
  _ = world.play_out(:ben, ticks: 1)
  world.move_from(living_room_table, beside_him)
  _ = world.play_out(:ben)
  expect world.missing(:ben).is_empty() and world.score.total == 10 + 13 + 13 + 2
}

test "someone who's on the way to tidy a surface still tidies that one when a shelf is removed" {
  var world = World.new(1)
  (cell, item) = each((living_room_table, Item.bens_glasses), (sofa, Item.dots_glasses))
  world.assign(:ada, [:clear_off(surface_id_at(world.house, cell)), :put_away])
  _ = world.play_out(:ada, ticks: 3)
  world.remove_at(landing_shelf)
  _ = world.play_out(:ada)

  // There's nowhere left to put it away.
  expect world.held_by(:ada) == [item]
}

test "a search takes just as long if a shelf that's been checked is removed at any point in it" {
  var world = ben_without_his_keys()
  carry(edit world.house, :cal, :bens_keys, Cell { x: 1, y: 13 })
  world.search_until(:ben, each(1..40))
  world.remove_at(Cell { x: 8, y: 17 })
  _ = world.play_out(:ben)

  // He goes through the kitchen table once, and then the counter.
  expect world.missing(:ben).is_empty() and world.score.total == 10 + 13 + 5 + 12
}

test "the time spent on a table that was moved still counts after a shelf is removed" {
  var world = ben_without_his_keys()
  world.search_until(:ben, 10 + 6)

  // If it goes to the utility room, he searches the counters before he gets back to it.
  (cell, detour) =
    each((kitchen_corner, 5), (Cell { x: 3, y: 8 }, 1 + (5 + 11) + (1 + 11) + (1 + 12) + 3))
  world.move_from(kitchen_table, cell)
  world.search_until(:ben, 10 + 6 + each(0..3))
  world.remove_at(Cell { x: 8, y: 17 })
  _ = world.play_out(:ben)
  expect world.missing(:ben).is_empty() and world.score.total == 10 + 14 + detour
}

test "the time spent on a shelf that's removed is no head start on the surface that takes its id" {
  unfinished = Map<SurfaceId, Int>.of_pairs([(4, 5), (8, 1), (13, 6)])
  var hunt = Hunt { search: Search.new(), surface: 8, rummaged: 1, unfinished }
  hunt.forget_surface(8)
  expect hunt.surface is none and hunt.rummaged == 0
  expect hunt.unfinished.keys() == [4, 12] and hunt.unfinished.values() == [5, 6]
}

test "someone who remembers a thing on a shelf that's gone looks first where it stood" {
  var world = World.new(1)
  carry(edit world.house, :ben, :bens_keys, landing_shelf)
  world.everyone_looks(:glancing)
  walk(edit world.house, :ben, plan.Spot.doormat.cell())
  carry(edit world.house, :cal, :bens_keys, kitchen_table)
  world.assign(:ben, [:fetch([:bens_keys])])
  start = world.play_out(:ben, ticks: each(0, 3))
  world.remove_at(landing_shelf)
  expect world.question_mark(:bens_keys) == landing_shelf

  // It's 10 steps to the shelf's side.
  expect (start + world.play_out(:ben))[9].can_reach(landing_shelf)
}

test "someone whose tray is removed as they walk to it uses the next nearest, for the same need" {
  var world = ben_in_the_armchair()
  tray = Cell { x: 14, y: 11 }
  world.add_surface(Surface { kind: :tray, cell: tray })
  expect world.answer_door() == :ben
  expect world.play_out(:ben, ticks: 1) == [Cell { x: 16, y: 11 }]
  world.remove_at(tray)
  _ = world.play_out(:ben)
  expect world.cell_of(:dots_purse) == living_room_table
  expect world.whereabouts(:dots_purse) == left_at(:armchair, :answer)
}

test "someone leaves without a thing that isn't to be found, within the hour" {
  var world = World.new(1)
  grab(edit world.house, :cal, :bens_keys)
  world.house.set_presence(:cal, :out)
  world.go_out(:ben)
  expect world.missing(:ben) == [:bens_keys] and 120 < world.score.total <= 240
  expect world.diary.entries.last()?.event == :went_without(:bens_keys)
}

test "borrowed things and duplicates stay at home" {
  var world = World.new(1)
  expect world.house.add_thing(:bens_keys, surface_id_at(world.house, kitchen_table))
  grab(edit world.house, :ben, :bens_keys)
  expect world.house.pick_up(:ben, world.house.things.size - 1)
  grab(edit world.house, :ada, :dots_glasses)
  for who in [Who.ada, Who.ben] {
    world.go_out(who)
    expect world.missing(who).is_empty()
  }
}

test "the doorbell makes the nearest person leave what they hold, right where they are" {
  var world = World.new(1)
  for who in [Who.cal, Who.dot] { world.begin(who, :rest) }
  _ = world.perform(:dot, [:fetch([:dots_glasses]), :fetch([:mug]), :go(:north_chair)])
  expect world.answer_door() == :dot
  expect world.person(:dot).errand is :answer and world.person(:cal).errand is :rest

  _ = world.perform(:dot, copy world.person(:dot).steps)
  expect world.cell_of(:dots_glasses) == kitchen_table and world.house.count_at(:hand(:dot)) == 0
  expect world.house.body(:dot).cell == plan.Spot.doormat.cell()
}

test "nobody gets out of bed or turns back from leaving to answer the door" {
  var world = World.new(1)
  world.begin(:ada, :leave)
  expect world.answer_door() is none
  expect Who.all.all(who => world.person(who).errand is not :answer)
}

test "tidying takes other people's things to the storage nearest the door, and they aren't told" {
  var world = World.new(1)
  tray = Cell { x: 10, y: 15 }
  for cell in [Cell { x: 13, y: 17 }, tray] {
    world.house.add_surface(Surface { kind: :tray, cell })
  }

  _ = world.perform(:ada, [:clear_off(surface_id_at(world.house, sofa)), :put_away])
  expect world.cell_of(:dots_glasses) == tray
  expect world.belief(:dot, :dots_glasses) == sofa
}

test "trays by the door, seats and beds save the family a quarter of its searching" {
  var bare = World.new(7), furnished = World.new(7)
  cells: List<(plan.Coordinate, plan.Coordinate)> = [
    (8, 17),
    (10, 17),
    (10, 16),
    (13, 17),
    (17, 10),
    (17, 3),
    (17, 8),
    (7, 3),
    (2, 1),
    (3, 14),
  ]
  for (x, y) in cells {
    furnished.house.add_surface(Surface { kind: :tray, cell: Cell { x, y } })
  }

  for _ in 0..4 * calendar.ticks_per_week {
    bare.advance()
    furnished.advance()
  }

  expect furnished.score.total < bare.score.total * 3 / 4
}

test "the diary tells how a thing went astray, and how it was found" {
  var world = World.new(1)
  world.begin(:ben, :cook)
  _ = world.perform(:ben, [:fetch([:dots_glasses]), :go(:stove), :free_hands(2)])
  grab(edit world.house, :dot, :dots_purse)
  world.go_out(:dot)
  expect world.diary.entries.map(entry => entry.text()) == [
    "Ben borrows Dot's glasses.",
    "Ben leaves Dot's glasses on the kitchen counter to cook.",
    // She tried the sofa, and then the bedrooms.
    "Dot finds her glasses on the kitchen counter after 57m.",
  ]
}

test "two things that are left for one need share the cell where it arose, wherever they go next" {
  var world = ben_in_the_armchair()
  expect world.whereabouts(:dots_purse) == :in_hand
  expect world.answer_door() == :ben
  _ = world.play_out(:ben)
  if each(false, true) {
    world.move_from(living_room_table, kitchen_corner)
    expect world.cell_of(:dots_purse) == kitchen_corner
  } else {
    expect world.cell_of(:dots_purse) == living_room_table
  }

  expect world.whereabouts(each(Item.dots_purse, Item.cals_phone)) == left_at(:armchair, :answer)
}

test "leaving things behind to go out, or to fetch something, counts as needing a hand" {
  var world = ben_in_the_armchair()
  errand = each(Errand.leave, Errand.tea)
  world.begin(:ben, errand)
  while world.is_holding(:ben, :dots_purse) { _ = world.play_out(:ben, ticks: 1) }
  expect world.whereabouts(:dots_purse) == left_at(:armchair, errand)
}

test "a second need in one errand has a spot of its own" {
  var world = ben_in_the_armchair()
  world.begin(:ben, :tea)
  _ = world.play_out(:ben)
  expect world.whereabouts(:dots_purse) == left_at(:armchair, :tea)
  expect world.whereabouts(:cals_phone) == left_at(:kettle, :tea)
}

test "someone who's called away as they walk to a surface has a new need" {
  var world = ben_in_the_armchair()
  world.begin(:ben, :tea)
  path = world.play_out(:ben, ticks: 2)
  expect world.answer_door() == :ben
  _ = world.play_out(:ben)
  expect world.whereabouts(:dots_purse) == :left(Need { cell: path[1], errand: :answer })
}

test "a second ring on the way to a surface is no new need" {
  var world = ben_in_the_armchair()
  expect world.answer_door() == :ben
  _ = world.play_out(:ben, ticks: 2)
  expect world.answer_door() == :ben
  _ = world.play_out(:ben)
  expect world.whereabouts(:dots_purse) == left_at(:armchair, :answer)
}

// Ben has left his glasses on his bed.
fn glasses_on_the_bed() -> World {
  var world = World.new(1)
  expect world.whereabouts(:bens_glasses) == :not_moved
  _ = world.perform(:ben, [:fetch([:bens_glasses]), :go(:bens_pillow), :free_hands(2)])
  expect world.whereabouts(:bens_glasses) == left_at(:bens_pillow, :sleep)
  world
}

test "with a spare, the one that's the shortest walk from the doormat counts" {
  var world = glasses_on_the_bed()
  (cell, expected) = each(
    (kitchen_table, Whereabouts.not_moved),
    (landing_shelf, Whereabouts.in_sight),
    (Cell { x: 1, y: 4 }, left_at(:bens_pillow, :sleep)),
  )
  expect world.add_thing(:bens_glasses, surface_id_at(world.house, cell))
  expect world.whereabouts(:bens_glasses) == expected
}

test "of two that are as near to the doormat, the older counts" {
  var world = glasses_on_the_bed()
  expect world.add_thing(:bens_glasses, surface_id_at(world.house, Cell { x: 3, y: 3 }))
  expect world.whereabouts(:bens_glasses) == left_at(:bens_pillow, :sleep)
}

// The ticks that a thing has cost in the first week, by where it was.
fn World.cost_of(self, item: Item) -> List<(Whereabouts, Int)> {
  @score.by_blame.filter_map((blame, ticks) => {
    if (blame.week, blame.item) == (0, item) { (blame.whereabouts, ticks) } else { none }
  })
}

test "a search counts for the spot where the hand was needed, even after the table is moved" {
  var world = ben_in_the_armchair()
  expect world.answer_door() == :ben
  _ = world.play_out(:ben)
  if each(false, true) { world.move_from(living_room_table, kitchen_corner) }
  (who, item) = each((Who.dot, Item.dots_purse), (Who.cal, Item.cals_phone))
  world.go_out(who)
  expect world.cost_of(item) == [(left_at(:armchair, :answer), world.score.spent_on(item))]
}

test "each step counts by where the thing was as it began, whoever moves it in that step" {
  var world = World.new(1)
  tray = Cell { x: 13, y: 17 }
  grab(edit world.house, :dot, :dots_glasses)
  world.begin(:cal, :wash)
  _ = world.perform(:cal, [:fetch([:dots_purse]), :go(:sofa_left), :free_hands(2), :go(:bath)])
  world.add_surface(Surface { kind: :tray, cell: tray })
  walk(edit world.house, :ada, plan.Spot.sofa_left.cell())

  // Dot saw where Cal left it, and is now 23 steps from the tray's side.
  walk(edit world.house, :dot, Cell { x: 13, y: 1 })
  world.clear_the_evening_for(:dot)

  // Ada has her turn before Dot's. She picks the purse up in the 12th step, and leaves it in the
  // 20th.
  world.begin(:dot, :leave)
  world.assign(:dot, [:gather, :stay(100)])
  world.assign(:ada, [:stay(10), :clear_off(surface_id_at(world.house, sofa))])
  for _ in 0..12 { world.advance() }
  expect world.is_holding(:ada, :dots_purse)
  world.assign(:ada, [:stay(6), :free_hands(2), :stay(100)])
  for _ in 0..8 { world.advance() }
  expect world.cell_of(:dots_purse) == tray
  for _ in 0..4 { world.advance() }
  expect world.missing(:dot).is_empty() and world.score.total == 24
  expect world.cost_of(:dots_purse)
    == [(left_at(:sofa_left, :wash), 12), (:in_hand, 8), (:in_sight, 4)]
}

test "a search counts for the spare that's nearer the door, though it's for the one on the bed" {
  var world = glasses_on_the_bed()
  (cell, expected) =
    each((kitchen_table, Whereabouts.not_moved), (landing_shelf, Whereabouts.in_sight))
  grab(edit world.house, :ben, :bens_keys)
  expect world.add_thing(:bens_glasses, surface_id_at(world.house, cell))
  world.go_out(:ben)
  expect world.cost_of(:bens_glasses) == [(expected, world.score.total)]
}
