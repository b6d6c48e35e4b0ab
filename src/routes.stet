// The shortest walks through the house, around walls and furniture.
part proofs/routes

import ./plan { Cell, Direction }

// `steps[goal][from]` is the length of the shortest walk, by each cell's index. The goal itself may
// be blocked, as a table is. Routes are worked out again whenever furniture moves, so nobody has a
// remembered path that could go stale.
pub type Routes { steps: Frozen<List<List<Int?>>> }
  claim @steps.size == plan.span * plan.span and every row in @steps { row.size == @steps.size }

// Someone can stand on this cell.
pub spec fn is_clear(cell: Cell, blocked: [Cell]) -> Bool {
  not cell.is_wall() and not blocked.has(cell)
}

// There's a walk of just this many steps, each from a clear cell to one beside it.
pub spec fn can_walk(from: Cell, goal: Cell, blocked: [Cell], length: Int) -> Bool {
  if length <= 0 { return length == 0 and from == goal }
  is_clear(from, blocked) and any next: Cell {
    from.gap(next) == 1 and can_walk(next, goal, blocked, length - 1)
  }
}

// It's the length of a walk, and no walk is shorter. It's none only if there's no walk at all.
pub spec fn is_shortest(distance: Int?, from: Cell, goal: Cell, blocked: [Cell]) -> Bool {
  (distance is not some(found) or can_walk(from, goal, blocked, found)) and every length: Int {
    if can_walk(from, goal, blocked, length) { distance is some(best) and best <= length }
  }
}

spec fn has_way_out(from: Cell, blocked: [Cell]) -> Bool {
  any length: Int { can_walk(from, plan.Spot.front_door.cell(), blocked, length) }
}

// There's a walk to the front door from every clear cell, and from beside every blocked one.
pub spec fn walls_nothing_in(blocked: [Cell]) -> Bool {
  every cell: Cell {
    (not is_clear(cell, blocked) or has_way_out(cell, blocked))
      and (not blocked.has(cell)
        or any next: Cell { cell.gap(next) == 1 and has_way_out(next, blocked) })
  }
}

// Every distance is right for a house with these cells blocked.
pub spec fn Routes.are_for(self, blocked: [Cell]) -> Bool {
  every goal: Cell {
    every from: Cell {
      goal.is_wall() or is_shortest(@steps[goal.index()][from.index()], from, goal, blocked)
    }
  }
}

pub fn Routes.new(blocked: [Cell]) -> Routes {
  claim result.are_for(blocked)

  is_open = open_cells(blocked)
  steps = plan.cells.map(goal => steps_to(goal, is_open))
  proof plan.lists_every_cell()
  prove every goal: Cell {
    if not goal.is_wall() {
      every from: Cell {
        is_shortest(steps[goal.index()][from.index()], from, goal, blocked)
      }
    }
  } by {
    numbers_are_shortest(steps[goal.index()], goal, is_open, blocked)
  }

  Routes { steps: Frozen.of(steps) }
}

// Returns none if there's no way there.
pub fn Routes.distance(self, from: Cell, goal: Cell) -> Int? { @steps[goal.index()][from.index()] }

// Returns the next cell on a shortest walk, or none if there's no way there or no way left to go.
pub fn Routes.next_step(self, from: Cell, goal: Cell) -> Cell? {
  remaining = try @distance(from, goal)
  from.neighbors().first_where(next => @distance(next, goal) == remaining - 1)
}

// Whether someone at the front door could walk onto every open cell, and up to every blocked one.
pub fn is_all_reachable(blocked: [Cell]) -> Bool {
  claim result == walls_nothing_in(blocked)

  is_open = open_cells(blocked)
  steps = steps_to(plan.Spot.front_door.cell(), is_open)
  proof numbers_are_shortest(steps, plan.Spot.front_door.cell(), is_open, blocked)
  prove every cell: Cell {
    has_way_out(cell, blocked) == (steps[cell.index()] is not none)
  }

  proof plan.lists_every_cell()
  prove every cell in blocked {
    has_numbered_neighbor(cell, steps)
      == any next: Cell { cell.gap(next) == 1 and has_way_out(next, blocked) }
  }

  plan.cells.all(cell => not is_open[cell.index()] or steps[cell.index()] is not none)
    and blocked.all(cell => has_numbered_neighbor(cell, steps))
}

fn has_numbered_neighbor(cell: Cell, steps: [Int?]) -> Bool {
  require steps.size == plan.span * plan.span
  claim result == any next: Cell { cell.gap(next) == 1 and steps[next.index()] is not none }

  cell.neighbors().any(next => steps[next.index()] is not none)
}

fn open_cells(blocked: [Cell]) -> List<Bool> {
  claim is_mask(result, blocked)

  plan.cells.map(cell => not cell.is_wall() and not blocked.has(cell))
}

// A breadth-first search outward from the goal.
fn steps_to(goal: Cell, is_open: [Bool]) -> List<Int?> {
  require is_open.size == plan.span * plan.span
  claim result.size == is_open.size
  claim if not goal.is_wall() {
    leads_to(result, goal, is_open) and every cell: Cell { has_spread(result, cell, is_open) }
  }

  var steps: List<Int?> = List.filled(plan.cells.size, none)
  if goal.is_wall() { return steps }

  var queue = Deque<(Cell, Int)>()
  steps[goal.index()] = 0
  queue.push_back((goal, 0))
  while queue.pop_front() is some((cell, distance)) {
    // Every number is a real walk, and each numbered cell has spread or is waiting its turn to.
    invariant leads_to(steps, goal, is_open) and is_frontier(queue.items(), steps)
    invariant every other: Cell {
      has_spread(steps, other, is_open) or queue.items().any(item => item.0 == other)
    }

    for tried, direction in Direction.all {
      invariant leads_to(steps, goal, is_open) and is_frontier(queue.items(), steps)
      invariant every other: Cell {
        other == cell
          or has_spread(steps, other, is_open)
          or queue.items().any(item => item.0 == other)
      }

      invariant steps[cell.index()] == distance and queue.items().all(item => item.1 >= distance)
      invariant every other: Cell {
        if steps[other.index()] is some(far) { far <= distance + 1 }
      }

      invariant every earlier: Direction {
        if Int(earlier) < tried and cell.toward(earlier) is some(next) and is_open[next.index()] {
          steps[next.index()] is not none
        }
      }

      next = cell.toward(direction) else continue
      if is_open[next.index()] and steps[next.index()] is none {
        steps[next.index()] = distance + 1
        queue.push_back((next, distance + 1))
      }
    }
  }

  steps
}
