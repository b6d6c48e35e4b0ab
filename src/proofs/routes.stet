// Why the breadth-first search in routes.stet finds the shortest walks.
part of routes

// The goal is at 0, and any other cell that has a number is open and beside one that's a step
// nearer.
spec fn leads_to(steps: [Int?], goal: Cell, is_open: [Bool]) -> Bool {
  steps.size == plan.span * plan.span
    and is_open.size == steps.size
    and steps[goal.index()] == 0
    and every cell: Cell {
      if cell != goal and steps[cell.index()] is some(distance) {
        distance > 0
          and is_open[cell.index()]
          and any next: Cell { cell.gap(next) == 1 and steps[next.index()] == distance - 1 }
      }
    }
}

// If this cell has a number, then each open cell beside it has one that's at most a step farther.
spec fn has_spread(steps: [Int?], cell: Cell, is_open: [Bool]) -> Bool {
  every next: Cell {
    if steps[cell.index()] is some(distance) and cell.gap(next) == 1 and is_open[next.index()] {
      steps[next.index()] is some(farther) and farther <= distance + 1
    }
  }
}

// The queue has numbered cells, nearest first, and no cell's number is more than a step beyond
// theirs.
spec fn is_frontier(queue: [(Cell, Int)], steps: [Int?]) -> Bool {
  every at, item in queue {
    steps[item.0.index()] == item.1
      and every earlier in 0..at { queue[earlier].1 <= item.1 }
      and every cell: Cell {
        if steps[cell.index()] is some(distance) { distance <= item.1 + 1 }
      }
  }
}

spec fn is_mask(is_open: [Bool], blocked: [Cell]) -> Bool {
  is_open.size == plan.span * plan.span
    and every cell: Cell { is_open[cell.index()] == is_clear(cell, blocked) }
}

// Following the numbers down is a walk to the goal.
proof fn numbers_are_walks(
  steps: [Int?],
  from: Cell,
  goal: Cell,
  is_open: [Bool],
  blocked: [Cell],
  distance: Int,
) {
  require is_mask(is_open, blocked), leads_to(steps, goal, is_open), steps[from.index()] == distance
  claim can_walk(from, goal, blocked, distance)
  decreases distance

  prove every next: Cell {
    if distance > 0 and steps[next.index()] == distance - 1 {
      can_walk(next, goal, blocked, distance - 1)
    }
  } by {
    numbers_are_walks(steps, next, goal, is_open, blocked, distance - 1)
  }
}

// No walk is shorter than the number at its start.
proof fn walks_are_numbered(
  steps: [Int?],
  from: Cell,
  goal: Cell,
  is_open: [Bool],
  blocked: [Cell],
  length: Int,
) {
  require is_mask(is_open, blocked),
    leads_to(steps, goal, is_open),
    can_walk(from, goal, blocked, length)
  require every cell: Cell { has_spread(steps, cell, is_open) }
  claim steps[from.index()] is some(distance) and distance <= length
  decreases length

  prove every next: Cell {
    if length > 0 and can_walk(next, goal, blocked, length - 1) {
      steps[next.index()] is some(distance) and distance < length
    }
  } by {
    walks_are_numbered(steps, next, goal, is_open, blocked, length - 1)
  }
}

proof fn numbers_are_shortest(steps: [Int?], goal: Cell, is_open: [Bool], blocked: [Cell]) {
  require is_mask(is_open, blocked), leads_to(steps, goal, is_open)
  require every cell: Cell { has_spread(steps, cell, is_open) }
  claim every from: Cell { is_shortest(steps[from.index()], from, goal, blocked) }

  prove every from: Cell {
    if steps[from.index()] is some(distance) { can_walk(from, goal, blocked, distance) }
  } by {
    numbers_are_walks(steps, from, goal, is_open, blocked, steps[from.index()] else 0)
  }

  prove every from: Cell {
    every length: Int {
      if can_walk(from, goal, blocked, length) {
        steps[from.index()] is some(distance) and distance <= length
      }
    }
  } by {
    walks_are_numbered(steps, from, goal, is_open, blocked, length)
  }
}

// Short of the goal there's always a next step, and only the last one can be onto a blocked cell.
pub proof fn has_nearer_neighbor(routes: Routes, from: Cell, goal: Cell, blocked: [Cell]) {
  require routes.are_for(blocked)
  claim if not goal.is_wall() and routes.distance(from, goal) is some(steps) and steps > 1 {
    any next: Cell {
      from.gap(next) == 1 and routes.distance(next, goal) == steps - 1
    }
      and every next: Cell {
        routes.distance(next, goal) != steps - 1 or is_clear(next, blocked)
      }
  }

  if not goal.is_wall() and routes.distance(from, goal) is some(steps) and steps > 1 {
    prove every next: Cell {
      if from.gap(next) == 1 and can_walk(next, goal, blocked, steps - 1) {
        routes.distance(next, goal) == steps - 1
      }
    } by {
      if routes.distance(next, goal) is some(rest) { prove can_walk(from, goal, blocked, rest + 1) }
    }
  }
}
