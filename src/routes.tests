const door = Cell { x: 9, y: 18 }

test "a walk goes through doorways and around furniture" {
  empty = Routes.new([])
  expect empty.distance(door, Cell { x: 9, y: 10 }) == 8
  expect empty.distance(Cell { x: 8, y: 17 }, Cell { x: 6, y: 17 }) == 10
  expect Routes.new([Cell { x: 9, y: 15 }]).distance(door, Cell { x: 9, y: 10 }) == 10
}

test "following the steps gets from any floor cell to the door, one cell at a time" {
  table = Cell { x: 9, y: 15 }
  routes = Routes.new([table])
  for start in plan.cells.filter(cell => not cell.is_wall() and cell != table) {
    var at = start, taken = 0
    while routes.next_step(at, door) is some(next) {
      expect at.gap(next) == 1 and not next.is_wall() and next != table
      (at, taken) = (next, taken + 1)
    }

    expect at == door and routes.distance(start, door) == taken
  }
}

test "a row of furniture across the hall cuts the house off" {
  row = [Cell { x: 8, y: 15 }, Cell { x: 9, y: 15 }, Cell { x: 10, y: 15 }]
  expect is_all_reachable(row[..2]) and not is_all_reachable(row)
  expect Routes.new(row).distance(door, Cell { x: 9, y: 10 }) is none
}

test "furniture that's hemmed into a corner is out of reach" {
  expect not is_all_reachable([Cell { x: 1, y: 17 }, Cell { x: 2, y: 17 }, Cell { x: 1, y: 16 }])
}
