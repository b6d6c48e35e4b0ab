import ./testing { carry, grab, id_of, kitchen_table, landing_shelf, sofa, surface_id_at, walk }

test "a third thing can't be picked up until a hand is free" {
  var house = House.new()
  grab(edit house, :ada, :adas_keys)
  grab(edit house, :ada, :adas_phone)
  walk(edit house, :ada, kitchen_table)
  expect not house.pick_up(:ada, id_of(house, :bens_keys))
  expect house.put_down(:ada, id_of(house, :adas_phone), surface_id_at(house, kitchen_table))
  expect house.pick_up(:ada, id_of(house, :bens_keys))
  expect house.things_at(:hand(:ada)) == [id_of(house, :adas_keys), id_of(house, :bens_keys)]
}

test "things can't be taken or left from a distance" {
  var house = House.new()
  grab(edit house, :ada, :adas_keys)
  expect not house.pick_up(:ada, id_of(house, :dots_glasses))
  expect not house.put_down(:ada, id_of(house, :adas_keys), surface_id_at(house, sofa))
}

test "a thing passes from hand to hand, unless its holder has gone out" {
  var house = House.new()
  keys = id_of(house, :adas_keys)
  grab(edit house, :ada, :adas_keys)
  grab(edit house, :ben, :adas_keys)
  expect house.things[keys].place == :hand(:ben) and house.count_at(:hand(:ada)) == 0
  house.set_presence(:ben, :out)
  expect not house.pick_up(:ada, keys)
}

test "a hook holds one thing that hangs, and a tray doesn't take laundry" {
  var house = House.new()
  house.add_surface(Surface { kind: :hook, cell: Cell { x: 8, y: 17 } })
  house.add_surface(Surface { kind: :tray, cell: Cell { x: 10, y: 17 } })
  (hook, tray) =
    (surface_id_at(house, Cell { x: 8, y: 17 }), surface_id_at(house, Cell { x: 10, y: 17 }))
  expect not house.add_thing(:mug, hook) and not house.add_thing(:laundry, tray)
  carry(edit house, :ada, :adas_keys, Cell { x: 8, y: 17 })
  expect not house.has_room(hook, :bens_keys)
  for _ in 0..3 { expect house.add_thing(:mug, tray) }
  expect not house.add_thing(:mug, tray)
}

test "what's on a table moves with it, and it can't be set down on a person" {
  var house = House.new()
  table = surface_id_at(house, kitchen_table)
  walk(edit house, :cal, Cell { x: 9, y: 11 })
  expect house.move_surface(table, Cell { x: 9, y: 11 }) fails :person
  house.move_surface(table, Cell { x: 9, y: 15 })
  expect house.cell_of(house.things[id_of(house, :bens_keys)].place) == Cell { x: 9, y: 15 }
}

test "nothing can be set down on someone who's at home, awake or asleep" {
  var house = House.new()
  cell = Cell { x: 8, y: 15 }
  walk(edit house, :cal, cell)
  house.set_presence(:cal, each(Presence.awake, Presence.asleep))
  expect house.add_surface(Surface { kind: :hook, cell }) fails :person
  expect house.move_surface(surface_id_at(house, kitchen_table), cell) fails :person
}

test "a shelf can't be removed while there's anything on it, and removing it moves nothing" {
  var house = House.new()
  shelf = surface_id_at(house, landing_shelf)
  carry(edit house, :ada, :adas_keys, landing_shelf)
  loaded = copy house
  expect not house.remove_surface(shelf)
  expect house.things == loaded.things and house.furniture.surfaces == loaded.furniture.surfaces

  grab(edit house, :ada, :adas_keys)
  cells = house.things.map(thing => house.cell_of(thing.place))
  expect house.remove_surface(shelf) and house.furniture.at(landing_shelf) is none
  expect house.things.map(thing => house.cell_of(thing.place)) == cells
}

test "everyone starts asleep on their own pillow" {
  who = each(Who.all)
  expect House.new().body(who) == Body { cell: who.pillow.cell(), presence: :asleep }
}
