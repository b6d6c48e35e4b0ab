// The shortest walks through the house, around walls and furniture.
import ./plan { Cell, Direction }

// `steps[goal][from]` is the length of the shortest walk, by each cell's index. The goal itself may
// be blocked, as a table is. Routes are worked out again whenever furniture moves, so nobody has a
// remembered path that could go stale.
pub type Routes { steps: Frozen<List<List<Int?>>> }

pub fn Routes.new(blocked: [Cell]) -> Routes {
  is_open = open_cells(blocked)
  Routes { steps: Frozen.of(plan.cells.map(goal => steps_to(goal, is_open))) }
}

// Returns none if there's no way there.
pub fn Routes.distance(self, from: Cell, goal: Cell) -> Int? { @steps[goal.index()][from.index()] }

// Returns the next cell on a shortest walk, or none if there's no way there or no way left to go.
pub fn Routes.next_step(self, from: Cell, goal: Cell) -> Cell? {
  remaining = try @distance(from, goal)
  from.neighbors().first_where(next => @distance(next, goal) == remaining - 1)
}

// Whether someone at the front door could walk onto every open cell, and up to every blocked one.
pub fn is_all_reachable(blocked: [Cell]) -> Bool {
  is_open = open_cells(blocked)
  steps = steps_to(plan.Spot.front_door.cell(), is_open)
  plan.cells.all(cell => not is_open[cell.index()] or steps[cell.index()] is not none)
    and blocked.all(cell => cell.neighbors().any(next => steps[next.index()] is not none))
}

fn open_cells(blocked: [Cell]) -> List<Bool> {
  plan.cells.map(cell => not cell.is_wall() and not blocked.has(cell))
}

// A breadth-first search outward from the goal.
fn steps_to(goal: Cell, is_open: [Bool]) -> List<Int?> {
  var steps: List<Int?> = List.filled(plan.cells.size, none)
  if goal.is_wall() { return steps }

  var queue = Deque<(Cell, Int)>()
  steps[goal.index()] = 0
  queue.push_back((goal, 0))
  while queue.pop_front() is some((cell, distance)) {
    for direction in Direction.all {
      next = cell.toward(direction) else continue
      if is_open[next.index()] and steps[next.index()] is none {
        steps[next.index()] = distance + 1
        queue.push_back((next, distance + 1))
      }
    }
  }

  steps
}
