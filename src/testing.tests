// Helpers for setting a scene in tests.
import ./family { Item, Who }
import ./furniture { SurfaceId }
import ./house { House, ThingId }
import ./plan { Cell }

// Where some of the furniture starts, by the names that the screen gives it.
pub const kitchen_table = Cell { x: 4, y: 15 }
pub const living_room_table = Cell { x: 15, y: 14 }
pub const sofa = Cell { x: 15, y: 17 }
pub const landing_shelf = Cell { x: 7, y: 8 }  // the only storage

pub fn id_of(house: House, item: Item) -> ThingId {
  house.things.find_where(thing => thing.item == item) else panic("there's one of each item")
}

pub fn surface_id_at(house: House, cell: Cell) -> SurfaceId {
  house.furniture.at(cell) else panic("there's no surface there")
}

// Wakes someone, and walks them onto a cell, or up to the furniture that's on it.
pub fn walk(edit house: House, who: Who, goal: Cell) {
  house.set_presence(who, :awake)
  for _ in 0..house.furniture.distance(house.body(who).cell, goal) { house.step_toward(who, goal) }
}

// Has someone walk straight to a thing and pick it up.
pub fn grab(edit house: House, who: Who, item: Item) {
  id = id_of(house, item)
  walk(edit house, who, house.cell_of(house.things[id].place))
  if not house.pick_up(who, id) { panic("they couldn't pick it up") }
}

// Has someone carry a thing to the surface on a cell.
pub fn carry(edit house: House, who: Who, item: Item, cell: Cell) {
  grab(edit house, who, item)
  walk(edit house, who, cell)
  if not house.put_down(who, id_of(house, item), surface_id_at(house, cell)) {
    panic("it didn't fit")
  }
}
