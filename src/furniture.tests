import random
import ./testing { kitchen_table }

test "the starting furniture follows the rules for placing it" {
  for id, surface in starting_surfaces { expect obstacle(surface, starting_surfaces[..id]) is none }
}

test "each bad place is refused, with its reason" {
  var furniture = Furniture.new()
  expect furniture.add(new_surface(:tray, 0, 0)) fails :wall
  expect furniture.add(new_surface(:tray, 4, 15)) fails :furniture
  expect furniture.add(new_surface(:tray, 9, 17)) fails :spot
  expect furniture.add(new_surface(:tray, 7, 13)) fails :doorway
  expect furniture.add(new_surface(:tray, 8, 13)) fails :doorway
  expect furniture.add(new_surface(:hook, 9, 15)) fails :no_wall
  expect furniture.add(new_surface(:shelf, 9, 15)) fails :no_wall
  expect furniture.surfaces == starting_surfaces

  furniture.add(new_surface(:hook, 8, 15))
  furniture.add(new_surface(:shelf, 10, 15))
  expect furniture.add(new_surface(:tray, 9, 15)) fails :blocks_way
}

test "a table moves, and people walk around its new place, but a sofa stays put" {
  var furniture = Furniture.new()
  hall = Cell { x: 9, y: 15 }
  table = furniture.at(kitchen_table) else panic("there's a table in the kitchen")
  sofa = furniture.at(testing.sofa) else panic("there's a sofa")
  expect furniture.move(sofa, hall) fails :built_in

  furniture.move(table, kitchen_table)
  furniture.move(table, hall)
  expect furniture.at(hall) == table and furniture.at(kitchen_table) is none
  expect furniture.distance(Cell { x: 9, y: 16 }, Cell { x: 9, y: 14 }) == 4
}

test "people walk over the cell where a tray was, and the other surfaces keep their order" {
  var furniture = Furniture.new()
  (tray, hook) = (new_surface(:tray, 9, 15), new_surface(:hook, 8, 17))
  furniture.add(tray)
  furniture.add(hook)
  furniture.remove(furniture.at(tray.cell) else panic("the tray was added"))
  expect furniture.surfaces == starting_surfaces + [hook]
  expect furniture.distance(Cell { x: 9, y: 16 }, Cell { x: 9, y: 14 }) == 2
}

test "nearest means by walking, and not through a wall" {
  var furniture = Furniture.new()
  furniture.add(new_surface(:hook, 8, 17))
  expect furniture.nearest(Cell { x: 6, y: 17 }, _ => true) == furniture.at(kitchen_table)
  expect furniture.nearest(Cell { x: 6, y: 17 }, _ => false) is none
}

test "a tray beside a seat is used before the sofa that's just as near" {
  var furniture = Furniture.new()
  furniture.add(new_surface(:tray, 13, 17))
  expect furniture.nearest(plan.Spot.sofa_left.cell(), _ => true)
    == furniture.at(Cell { x: 13, y: 17 })
}

test "any tray can be removed from a crammed house, and its cell can then be walked to" (seed: u8) {
  var furniture = Furniture.new(), rng = random.new(seed)
  for _ in 0..20 {
    furniture.add(Surface { kind: :tray, cell: plan.cells[rng.below(plan.cells.size)] }) catch _ {}
  }

  while furniture.surfaces.size > starting_surfaces.size {
    id = starting_surfaces.size + rng.below(furniture.surfaces.size - starting_surfaces.size)
    cell = furniture.surfaces[id].cell
    furniture.remove(id)
    expect furniture.routes.distance(cell, plan.Spot.front_door.cell()) is not none
  }
}

test "however the house is crammed, every surface and spot can be walked to" (seed: u8) {
  var furniture = Furniture.new(), rng = random.new(seed)
  for _ in 0..40 {
    cell = plan.cells[rng.below(plan.cells.size)]
    if rng.chance(0.7) {
      furniture.add(Surface { kind: :tray, cell }) catch _ {}
    } else {
      furniture.move(rng.below(furniture.surfaces.size), cell) catch _ {}
    }
  }

  goals = cells_of(furniture.surfaces) + plan.Spot.all.map(spot => spot.cell())
  for from in plan.cells.filter(cell => not cell.is_wall() and furniture.at(cell) is none) {
    expect goals.all(goal => furniture.routes.distance(from, goal) is not none)
  }
}
