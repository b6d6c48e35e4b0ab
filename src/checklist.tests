import ./house { House }
import ./testing { id_of, landing_shelf, living_room_table, sofa, walk }

const doormat = Cell { x: 9, y: 17 }

// The stops of a search that never finds anything.
fn stops(wanted: [ThingId], memory: Memory, furniture: Furniture) -> List<Cell> {
  var checklist = Checklist.new(), visited = List<Cell>()
  while checklist.next_stop(wanted, memory, furniture, doormat) is some(stop) {
    visited.push(stop)
    checklist.rule_out(stop, memory)
    if furniture.at(stop) is some(surface) { checklist.skip(surface) }
  }

  visited
}

test "the last known place comes first, however far, and then each other surface once" {
  house = House.new()
  visited = stops([id_of(house, :adas_phone)], Memory.new(house), house.furniture)
  expect visited[..2] == [Cell { x: 1, y: 4 }, landing_shelf]
  expect Set.of(visited) == Set.of(house.furniture.surfaces.map(surface => surface.cell))
  expect visited.size == house.furniture.surfaces.size
}

test "with two things missing, both last known places come first, the nearer one before the other" {
  house = House.new()
  wanted = [id_of(house, :dots_purse), id_of(house, :dots_glasses)]
  expect stops(wanted, Memory.new(house), house.furniture)[..2] == [sofa, Cell { x: 15, y: 4 }]
}

test "a thing that was never seen is looked for in storage, and then on the nearest surface" {
  house = House.new()
  expect stops([house.things.size], Memory.new(house), house.furniture)[..2]
    == [landing_shelf, testing.kitchen_table]
}

test "seeing a thing in a place that was ruled out sends them back there" {
  var house = House.new(), memory = Memory.new(house), checklist = Checklist.new()
  wanted = [id_of(house, :bens_glasses)]
  checklist.rule_out(living_room_table, memory)
  expect checklist.next_stop(wanted, memory, house.furniture, doormat) == landing_shelf

  walk(edit house, :ben, living_room_table)
  memory.look(house, :ben, :rummaging(testing.surface_id_at(house, living_room_table)), 9)
  expect checklist.next_stop(wanted, memory, house.furniture, doormat) == living_room_table
}
