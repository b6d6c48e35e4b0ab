// The surfaces that things can be left on, and where they may stand.
import ./plan { Cell }
import ./routes { Routes }

// From the smallest to the largest. A surface that takes one size takes those before it.
pub type Bulk = hangs | small | large

// `capacity` is none if things just pile up. Searching one takes `rummage`
// ticks. If two are equally near, the earlier kind gets used.
pub table SurfaceKind | title: Str | takes: Bulk | capacity: Int? | rummage: Int {
  hook                | "hook"     | :hangs      | 1              | 0
  tray                | "tray"     | :small      | 3              | 1
  shelf               | "shelf"    | :large      | 5              | 2
  table               | "table"    | :large      | none           | 12
  counter             | "counter"  | :large      | none           | 10
  washer              | "washer"   | :large      | none           | 10
  basin               | "basin"    | :large      | none           | 8
  sofa                | "sofa"     | :large      | none           | 28
  bed                 | "bed"      | :large      | none           | 20
}

// Whatever is on one of these counts as put away, and can be seen from anywhere in the room.
// Anywhere else, it gets lost among the clutter.
pub fn SurfaceKind.is_storage(self) -> Bool { self is :hook | :tray | :shelf }

pub fn SurfaceKind.is_movable(self) -> Bool { @is_storage() or self is :table }

fn SurfaceKind.needs_wall(self) -> Bool { self is :hook | :shelf }

pub data Surface { kind: SurfaceKind, cell: Cell }

pub fn Surface.title(self) -> Text {
  room = @cell.room() else panic("furniture stands on the floor")
  if @kind is :washer | :basin | :sofa { @kind.title } else { "{room.title} {@kind.title}" }
}

pub fn Surface.is_in_view_from(self, cell: Cell) -> Bool {
  @kind.is_storage() and cell.room() == @cell.room()
}

// A position in `Furniture.surfaces`. Whatever keeps one has to renumber it when a surface is
// removed.
pub type SurfaceId = Size

// The id that another surface has, once `removed` has gone from the list.
pub fn renumber(id: SurfaceId, removed: SurfaceId) -> SurfaceId {
  if id > removed { id - 1 } else { id }
}

// Undoes `renumber`: the id that a surface had, before `removed` went from the list. It doesn't
// call `renumber`, so a claim that uses it checks that too.
pub spec fn former_id(id: SurfaceId, removed: SurfaceId) -> Int { id + Int(id >= removed) }

pub table Obstacle | message: Str {
  wall             | "That's a wall."
  doorway          | "That would be in the way of a door."
  furniture        | "There's furniture there already."
  spot             | "People need that spot."
  person           | "Someone is standing there."
  no_wall          | "That has to go against a wall."
  blocks_way       | "That would wall off part of the house."
  built_in         | "That's too heavy to move."
}

pub type Furniture { pub readonly surfaces: List<Surface>, pub readonly routes: Routes }
  // The routes are never out of date, and no part of the house is ever cut off.
  claim @routes.are_for(@surfaces.map(surface => surface.cell))
  claim routes.walls_nothing_in(@surfaces.map(surface => surface.cell))

fn new_surface(kind: SurfaceKind, x: plan.Coordinate, y: plan.Coordinate) -> Surface {
  Surface { kind, cell: Cell { x, y } }
}

const starting_surfaces: List<Surface> = [
  new_surface(:bed, 3, 2),
  new_surface(:bed, 3, 3),
  new_surface(:bed, 8, 2),
  new_surface(:bed, 16, 2),
  new_surface(:table, 1, 4),
  new_surface(:table, 11, 2),
  new_surface(:table, 15, 4),
  new_surface(:washer, 1, 6),
  new_surface(:shelf, 7, 8),
  new_surface(:basin, 17, 6),
  new_surface(:counter, 1, 11),
  new_surface(:counter, 1, 12),
  new_surface(:counter, 1, 13),
  new_surface(:table, 4, 15),
  new_surface(:table, 15, 14),
  new_surface(:sofa, 15, 17),
]

pub fn Furniture.new() -> Furniture {
  arrange(starting_surfaces) catch _ { panic("the starting furniture walls something in") }
}

fn arrange(take surfaces: List<Surface>) -> Furniture {
  claim succeeds == routes.walls_nothing_in((old surfaces).map(surface => surface.cell))
  claim if succeeds { result.surfaces == old surfaces }

  blocked = cells_of(surfaces)
  if not routes.is_all_reachable(blocked) { fail Obstacle.blocks_way }
  Furniture { surfaces, routes: Routes.new(blocked) }
}

fn cells_of(surfaces: [Surface]) -> List<Cell> { surfaces.map(surface => surface.cell) }

pub fn Furniture.at(self, cell: Cell) -> SurfaceId? {
  @surfaces.find_where(surface => surface.cell == cell)
}

// Says why `surface` can't stand there among `others`, leaving aside what it might wall in.
fn obstacle(surface: Surface, others: [Surface]) -> Obstacle? {
  cell = surface.cell
  if cell.is_wall() { return :wall }
  if others.any(other => other.cell == cell) { return :furniture }
  if cell.spot() is not none { return :spot }
  if cell.is_doorway() or cell.neighbors().any(next => next.is_doorway()) { return :doorway }
  if surface.kind.needs_wall() and not cell.neighbors().any(next => next.is_wall()) {
    return :no_wall
  }

  none
}

pub fn Furniture.add(edit self, surface: Surface) {
  claim if succeeds { @surfaces == old @surfaces + [surface] } else { identical(self, old self) }

  if obstacle(surface, @surfaces) is some(reason) { fail reason }
  self = arrange(copy @surfaces + [surface])
}

pub fn Furniture.move(edit self, id: SurfaceId, cell: Cell) {
  require id < @surfaces.size
  claim if succeeds {
    @surfaces == (old @surfaces).with_item_at(id, Surface { ..(old @surfaces)[id], cell })
  } else {
    identical(self, old self)
  }

  moved = Surface { ..@surfaces[id], cell }
  if not moved.kind.is_movable() { fail Obstacle.built_in }
  if obstacle(moved, @surfaces[..id] + @surfaces[id + 1..]) is some(reason) { fail reason }
  self = arrange(@surfaces[..id] + [moved] + @surfaces[id + 1..])
}

// The rest keep their order, since that settles ties.
pub fn Furniture.remove(edit self, id: SurfaceId) {
  require id < @surfaces.size and @surfaces[id].kind.is_storage()
  claim @surfaces == (old @surfaces)[..id] + (old @surfaces)[id + 1..]

  self = arrange(@surfaces[..id] + @surfaces[id + 1..]) catch _ {
    panic("clearing a cell walls nothing in")
  }
}

// Of the surfaces that `is_suitable` accepts, returns the one that's the shortest walk away.
pub fn Furniture.nearest(self, from: Cell, is_suitable: fn(SurfaceId) -> Bool) -> SurfaceId? {
  var best: SurfaceId? = none
  for id in 0..@surfaces.size {
    invariant every other in 0..id {
      if is_suitable(other) {
        best is some(chosen)
          and @distance(from, @surfaces[chosen].cell) <= @distance(from, @surfaces[other].cell)
      }
    }

    if not is_suitable(id) { continue }
    if best is some(other) and not @is_handier(from, id, other) { continue }
    best = id
  }

  best
}

fn Furniture.is_handier(self, from: Cell, one: SurfaceId, other: SurfaceId) -> Bool {
  rank = (@distance(from, @surfaces[one].cell), Int(@surfaces[one].kind))
  rank < (@distance(from, @surfaces[other].cell), Int(@surfaces[other].kind))
}

// The length of the walk from an open cell to any cell of the floor.
pub fn Furniture.distance(self, from: Cell, goal: Cell) -> Int {
  claim goal.is_wall()
    or routes.is_shortest(result, from, goal, @surfaces.map(surface => surface.cell))

  @routes.distance(from, goal) else panic("furniture never cuts off part of the house")
}
