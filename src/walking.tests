// A slow, obvious model of walking distances, which shares nothing with routes.stet.
import ./plan { Cell }

// The number of steps to `goal` from each cell that has a way there.
pub fn distances_to(goal: Cell, blocked: [Cell]) -> Map<Cell, Int> {
  var distances = Map<Cell, Int>(), ring: List<Cell> = [goal], steps = 0
  open = plan.cells.filter(cell => not cell.is_wall() and not blocked.has(cell))
  while not ring.is_empty() {
    for cell in ring { distances[cell] = steps }
    ring = open.filter(cell => ring.any(inner => inner.gap(cell) == 1) and not distances.has(cell))
    steps += 1
  }

  distances
}

// Remembers the model's answers for as long as the furniture stays put.
pub type Walks { blocked: List<Cell>, by_goal: Map<Cell, Map<Cell, Int>> }

pub fn Walks.new() -> Walks { Walks { blocked: [], by_goal: Map() } }

pub fn Walks.furnish(edit self, blocked: [Cell]) {
  if blocked != @blocked { self = Walks { blocked: copy blocked, by_goal: Map() } }
}

pub fn Walks.distance(edit self, from: Cell, goal: Cell) -> Int {
  if not @by_goal.has(goal) { @by_goal[goal] = distances_to(goal, @blocked) }
  @by_goal[goal].get(from) else panic("there's no way there")
}
