// Where people search, for how long, and what that adds to the score.
import ../testing {
  carry, grab, kitchen_table, landing_shelf, living_room_table, sofa, surface_id_at, walk,
}

// Cal wants some glasses. He has just found Dot's in Ben's hand, and makes for the living room
// table, where he wrongly thinks that Ben's are.
fn glasses_in_use() -> World {
  var world = World.new(1)
  carry(edit world.house, :ada, :bens_glasses, Cell { x: 8, y: 2 })
  grab(edit world.house, :ben, :dots_glasses)
  walk(edit world.house, :cal, world.house.body(:ben).cell)
  world.assign(:cal, [:fetch([:bens_glasses, :dots_glasses])])
  _ = world.play_out(:cal, ticks: 2)
  world
}

test "someone who didn't see a thing moved goes to its old place first" {
  var world = World.new(1)
  _ = world.perform(:ben, [:fetch([:bens_keys]), :go(:sofa_left), :free_hands(2)])
  path = world.perform(:cal, [:fetch([:bens_keys])])
  expect path.any(cell => cell.can_reach(kitchen_table))
  expect path.find_where(cell => cell.room() == :kitchen) is some(wrong)
    and path[..wrong].all(cell => cell.room() != :living_room)
}

test "someone who watched goes straight to the new place" {
  var world = World.new(1)
  walk(edit world.house, :cal, Cell { x: 12, y: 10 })
  _ = world.perform(:ben, [:fetch([:bens_keys]), :go(:sofa_left), :free_hands(2)])
  path = world.perform(:cal, [:fetch([:bens_keys])])
  expect path.all(cell => cell.room() == :living_room) and world.is_holding(:cal, :bens_keys)
}

test "sitting on the sofa doesn't tell anyone what's down it" {
  var world = World.new(1)
  _ = world.perform(:ben, [:fetch([:bens_keys]), :go(:sofa_left), :free_hands(2)])
  _ = world.perform(:cal, [:go(:sofa_right), :stay(10)])
  expect world.cell_of(:bens_keys) == sofa and world.belief(:cal, :bens_keys) == kitchen_table
}

test "a search that follows an interrupted one starts where its own thing was last seen" {
  var world = World.new(1)
  carry(edit world.house, :ada, :bens_glasses, kitchen_table)
  carry(edit world.house, :ada, :adas_keys, living_room_table)

  // Ben rules out the living room table for his glasses, sees Ada's keys on it, and tries the sofa.
  world.assign(:ben, [:fetch([:bens_glasses])])
  _ = world.play_out(:ben, ticks: 52)
  expect world.belief(:ben, :adas_keys) == living_room_table
  expect world.house.body(:ben).cell.can_reach(sofa)

  steps = world.house.body(:ben).cell.gap(living_room_table) - 1
  path = world.perform(:ben, [:fetch([:adas_keys])])
  expect path[steps - 1..].all(cell => cell.can_reach(living_room_table))
  expect world.is_holding(:ben, :adas_keys)
}

test "a thing that's put down just as they finish searching there is still followed up" {
  var world = World.new(1)
  _ = world.perform(:ada, [:fetch([:bens_keys]), :go(:sofa_left), :free_hands(2)])
  carry(edit world.house, :cal, :bens_keys, Cell { x: 8, y: 2 })
  _ = world.perform(:ben, [:fetch([:adas_keys]), :go(:sofa_right)])

  // Ada digs in the sofa for either set of keys, and at some tick Ben drops hers onto it.
  world.clear_the_evening_for(:ada)
  world.assign(:ada, [:fetch([:adas_keys, :bens_keys])])
  world.assign(:ben, [:stay(each(20..31)), :free_hands(2), :stay(100)])
  while not world.person(:ada).stages.is_empty() { world.advance() }
  expect world.is_holding(:ada, :adas_keys)
}

test "a spare that nobody has seen makes no difference to a search" {
  var bare = World.new(1), stocked = World.new(1)
  expect stocked.add_thing(:dots_glasses, surface_id_at(stocked.house, Cell { x: 8, y: 2 }))
  _ = bare.perform(:ben, [:fetch([:dots_glasses])])
  _ = stocked.perform(:ben, [:fetch([:dots_glasses])])
  walk(edit bare.house, :ada, sofa)
  walk(edit stocked.house, :ada, sofa)
  expect stocked.perform(:ada, [:fetch([:dots_glasses])])
    == bare.perform(:ada, [:fetch([:dots_glasses])])
}

test "going through one surface is no head start on the one beside it" {
  var world = World.new(1)
  table = Cell { x: 13, y: 17 }
  world.move_from(living_room_table, table)
  _ = world.perform(:dot, [:fetch([:dots_purse]), :go(:sofa_left), :free_hands(2)])
  expect world.cell_of(:dots_purse) == table
  world.begin(:dot, :leave)
  _ = world.perform(:dot, [:gather])

  // The table and its two things take 14 ticks, and the sofa and its one take 29.
  expect world.score.total == 14 + 29
}

test "the surface where they found one thing isn't gone through again for the other" {
  var world = World.new(1)
  carry(edit world.house, :cal, :bens_glasses, Cell { x: 1, y: 13 })

  // With the only shelf in the hall, Ben has no reason to go up to the landing.
  world.move_from(landing_shelf, Cell { x: 8, y: 17 })
  world.go_out(:ben)

  // In steps and rummaging: the kitchen table, which has his keys, then the living room table, the
  // sofa and the counter.
  expect world.missing(:ben).is_empty()
  expect world.score.total == (10 + 14) + (12 + 12) + (3 + 29) + (16 + 12)
}

test "only its owner takes a thing out of someone's hand" {
  var world = World.new(1)
  grab(edit world.house, :ben, :dots_glasses)
  _ = world.perform(:cal, [:fetch([:dots_glasses])])
  expect world.is_holding(:ben, :dots_glasses)
  _ = world.perform(:dot, [:fetch([:dots_glasses])])
  expect world.is_holding(:dot, :dots_glasses)
}

test "a thing that was in use is followed up once they've watched it being put down" {
  var world = glasses_in_use()
  world.assign(:ben, [:free_hands(2)])
  world.advance()
  expect world.belief(:cal, :dots_glasses) == sofa

  path = world.play_out(:cal)
  expect path.all(cell => cell.room() == :living_room) and world.is_holding(:cal, :dots_glasses)
}

test "a thing that was in use is taken if they come across it on a surface" {
  var world = glasses_in_use()
  carry(edit world.house, :ben, :dots_glasses, living_room_table)
  path = world.play_out(:cal)
  expect path.all(cell => cell.room() == :living_room) and world.is_holding(:cal, :dots_glasses)
}

test "leaving with everything in hand costs nothing, and nor does a search at home" {
  var world = World.new(1)
  _ = world.perform(:dot, [:fetch([:dots_purse]), :fetch([:dots_glasses])])
  world.go_out(:dot)
  expect world.score.total == 0 and world.house.body(:dot).cell == plan.Spot.front_door.cell()
}

test "a search costs the walk from the doormat and the rummaging, but not the walk back" {
  var world = World.new(1)
  _ = world.perform(:dot, [:fetch([:dots_purse])])
  world.go_out(:dot)

  // It's 13 steps to the sofa's side, and the sofa and the one thing in it take 29 ticks to search.
  expect world.score.total == 42 and world.score.spent_on(:dots_glasses) == 42
  expect world.missing(:dot).is_empty()
}

test "a thing that someone else has moved is still found, but it takes longer" {
  var calm = World.new(1), muddled = World.new(1)
  carry(edit muddled.house, :cal, :bens_keys, Cell { x: 8, y: 2 })
  calm.go_out(:ben)
  muddled.go_out(:ben)

  // After the kitchen table he glances at the landing's shelf, and from there Cal's bed is nearest.
  expect muddled.missing(:ben).is_empty() and (calm.score.total, muddled.score.total) == (49, 87)
}

test "someone leaves without a thing that isn't to be found, within the hour" {
  var world = World.new(1)
  grab(edit world.house, :cal, :bens_keys)
  world.house.set_presence(:cal, :out)
  world.go_out(:ben)
  expect world.missing(:ben) == [:bens_keys] and 120 < world.score.total <= 240
  expect world.diary.entries.last()?.event == :went_without(:bens_keys)
}
