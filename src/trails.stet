// The cells that each thing has passed through lately. They're for the player, and nobody in the
// house can see them.
import ./house { House, ThingId }
import ./plan { Cell }

// About a day's travel for a pair of glasses.
pub const longest = 160

pub type Trails { paths: List<List<Cell>> = [] }

pub fn Trails.new() -> Trails { Trails {} }

// A trail only grows when its thing moves, so one that's lying still keeps the story of how it got
// there.
pub fn Trails.record(edit self, house: House) {
  @paths.grow_to(house.things.size, [])
  for id, thing in house.things {
    cell = house.cell_of(thing.place)
    edit path = @paths[id]
    if path.last() == cell { continue }
    if path.size == longest { _ = path.remove(0) }
    path.push(cell)
  }
}

// From the oldest cell to the newest. A thing that was bought since the last tick has none.
pub fn Trails.path(self, id: ThingId) -> [Cell] {
  if id < @paths.size { @paths[id] } else { [] }
}
