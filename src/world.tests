import ./furniture { Surface }
import ./testing { grab, id_of, kitchen_table, sofa, walk }

// Gives one person these steps, and runs them with everyone else standing still. Returns the cells
// that they pass through.
fn World.perform(edit self, who: Who, steps: List<Step>) -> List<Cell> {
  @house.set_presence(who, :awake)
  @people[Int(who)].steps = steps
  var path = List<Cell>()
  while not @person(who).steps.is_empty() {
    @act(who)
    @everyone_looks(:glancing)
    @tick += 1
    path.push(@house.body(who).cell)
  }

  path
}

fn World.cell_of(self, item: Item) -> Cell {
  @house.cell_of(@house.things[id_of(@house, item)].place)
}

test "needing a hand leaves the older thing on the nearest surface" {
  var world = World.new(1)
  _ = world.perform(:ada, [
    :fetch([:adas_phone]),
    :fetch([:adas_keys]),
    :go(:sofa_left),
    :free_hands(1),
  ])
  expect world.cell_of(:adas_phone) == sofa and world.is_holding(:ada, :adas_keys)
}

test "a nearer surface that's full or too small is passed over" {
  var world = World.new(1)
  hook = Cell { x: 13, y: 17 }
  world.house.add_surface(Surface { kind: :hook, cell: hook })
  for item in [Item.mug, Item.adas_keys, Item.bens_keys] {
    _ = world.perform(:ada, [:fetch([item]), :go(:sofa_left), :free_hands(2)])
  }

  expect world.cell_of(:adas_keys) == hook and world.cell_of(:bens_keys) == sofa
  expect world.house.things_at(:surface(testing.surface_at(world.house, sofa))).size == 3
}

test "someone who didn't see a thing moved goes to its old place first" {
  var world = World.new(1)
  _ = world.perform(:ben, [:fetch([:bens_keys]), :go(:sofa_left), :free_hands(2)])
  path = world.perform(:cal, [:fetch([:bens_keys])])
  expect path.any(cell => cell.can_reach(kitchen_table))
  expect path.find_where(cell => cell.room() == :kitchen) is some(wrong)
    and path[..wrong].all(cell => cell.room() != :living_room)
}

test "someone who watched goes straight to the new place" {
  var world = World.new(1)
  walk(edit world.house, :cal, Cell { x: 12, y: 10 })
  _ = world.perform(:ben, [:fetch([:bens_keys]), :go(:sofa_left), :free_hands(2)])
  path = world.perform(:cal, [:fetch([:bens_keys])])
  expect path.all(cell => cell.room() == :living_room) and world.is_holding(:cal, :bens_keys)
}

test "only its owner takes a thing out of someone's hand" {
  var world = World.new(1)
  grab(edit world.house, :ben, :dots_glasses)
  _ = world.perform(:cal, [:fetch([:dots_glasses])])
  expect world.is_holding(:ben, :dots_glasses)
  _ = world.perform(:dot, [:fetch([:dots_glasses])])
  expect world.is_holding(:dot, :dots_glasses)
}

test "every day ends with everyone asleep and empty-handed" {
  var world = World.new(each(1..4))
  for _ in 0..7 {
    for _ in 0..calendar.ticks_per_day { world.advance() }
    expect Who.all.all(who => world.house.body(who).presence is :asleep)
    expect world.house.things.all(thing => thing.place is :surface(_))
  }
}
