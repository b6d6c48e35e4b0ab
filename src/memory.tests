import ./furniture { Surface }
import ./house { Presence }
import ./testing { carry, grab, id_of, kitchen_table, living_room_table, sofa, surface_id_at, walk }

const seat = Cell { x: 14, y: 17 }
const far_corner = Cell { x: 12, y: 10 }

// Where Ada believes that her keys are, after one look around the house as it is now.
fn belief_after(house: House, attention: Attention) -> Cell? {
  var memory = Memory.new(House.new())
  memory.look(house, :ada, attention, 1)
  memory.sightings.get(id_of(house, :adas_keys))?.cell
}

const where_they_were = Cell { x: 1, y: 12 }

test "a thing that's moved in another room is still believed to be where it was" {
  var house = House.new()
  walk(edit house, :ada, Cell { x: 10, y: 13 })
  carry(edit house, :ben, :adas_keys, living_room_table)
  attention = each(Attention.glancing, Attention.watching(id_of(house, :adas_keys)))
  expect belief_after(house, attention) == where_they_were
}

test "only someone who's awake and at home watches" {
  var house = House.new()
  walk(edit house, :ada, far_corner)
  carry(edit house, :ben, :adas_keys, sofa)
  presence = each(Presence.all)
  house.set_presence(:ada, presence)
  expected = if presence is :awake { sofa } else { where_they_were }
  expect belief_after(house, :watching(id_of(house, :adas_keys))) == expected
}

test "the sofa hides a thing from anyone who isn't rummaging in it" {
  var house = House.new()
  carry(edit house, :ben, :adas_keys, sofa)
  walk(edit house, :ada, far_corner)
  expect belief_after(house, :rummaging(surface_id_at(house, sofa))) == where_they_were
  walk(edit house, :ada, seat)
  expect belief_after(house, :glancing) == where_they_were
  expect belief_after(house, :rummaging(surface_id_at(house, sofa))) == sofa
}

test "a tray can be seen from across the room, but a table has to be searched" {
  var house = House.new()
  tray = Cell { x: 17, y: 16 }
  house.add_surface(Surface { kind: :tray, cell: tray })
  walk(edit house, :ada, far_corner)
  carry(edit house, :ben, :adas_keys, tray)
  expect belief_after(house, :glancing) == tray
  carry(edit house, :ben, :adas_keys, living_room_table)
  walk(edit house, :ada, living_room_table)
  expect belief_after(house, :glancing) == where_they_were
  expect belief_after(house, :rummaging(surface_id_at(house, living_room_table)))
    == living_room_table
}

test "a thing in someone's hand is seen, until they take it out of the house" {
  var house = House.new()
  door = Cell { x: 9, y: 18 }
  grab(edit house, :ben, :adas_keys)
  walk(edit house, :ben, door)
  walk(edit house, :ada, Cell { x: 9, y: 11 })
  expect belief_after(house, :glancing) == door
  house.set_presence(:ben, :out)
  expect belief_after(house, :glancing) == where_they_were
}

test "a table that's moved out of sight is remembered where it stood" {
  var house = House.new(), memory = Memory.new(house)
  walk(edit house, :ben, seat)
  house.move_surface(surface_id_at(house, kitchen_table), Cell { x: 9, y: 15 })
  memory.look(house, :ben, :glancing, 1)
  expect memory.sightings.get(id_of(house, :bens_keys))?.cell == kitchen_table
}
