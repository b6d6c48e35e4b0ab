// The physical facts: where each person is, and where each thing is. Things only move by the
// methods here.
import ./family { Item, Who }
import ./furniture { Furniture, Obstacle, Surface, SurfaceId }
import ./plan { Cell }
import ./routes

// A thing has one Place, so it can't be in two, or in none.
pub type Place = hand(Who) | surface(SurfaceId)
pub data Thing { item: Item, place: Place }

// A position in `House.things`. Things are never removed, so an id stays good.
pub type ThingId = Size

pub type Presence = awake | asleep | out
pub data Body { cell: Cell, presence: Presence }

pub const hands = 2

pub type House {
  pub readonly furniture: Furniture,
  pub readonly things: List<Thing>,
  bodies: [Body; 4],
}
  // Nobody carries more than two things.
  claim every who: Who { @things.count(thing => thing.place == :hand(who)) <= 2 }

  // A thing that isn't in a hand is on a surface that's really in the house.
  claim every thing in @things {
    if thing.place is :surface(id) { id < @furniture.surfaces.size }
  }

  // No surface holds more things than it has room for, or one that's too big for it.
  claim every id, surface in @furniture.surfaces {
    if surface.kind.capacity is some(capacity) {
      @things.count(thing => thing.place == :surface(id)) <= capacity
    }
  }
  claim every thing in @things {
    if thing.place is :surface(id) {
      Int(thing.item.bulk) <= Int(@furniture.surfaces[id].kind.takes)
    }
  }

// Each thing, and the cell of the surface that it starts on.
const starting_things: List<(Item, Cell)> = [
  (:adas_keys, Cell { x: 1, y: 12 }),
  (:adas_phone, Cell { x: 1, y: 4 }),
  (:bens_keys, Cell { x: 4, y: 15 }),
  (:bens_glasses, Cell { x: 15, y: 14 }),
  (:cals_bag, Cell { x: 11, y: 2 }),
  (:cals_phone, Cell { x: 8, y: 2 }),
  (:dots_purse, Cell { x: 15, y: 4 }),
  (:dots_glasses, Cell { x: 15, y: 17 }),
  (:mug, Cell { x: 1, y: 11 }),
  (:mug, Cell { x: 1, y: 11 }),
  (:mug, Cell { x: 1, y: 13 }),
  (:mug, Cell { x: 4, y: 15 }),
  (:laundry, Cell { x: 1, y: 6 }),
]

fn in_bed(who: Who) -> Body { Body { cell: who.pillow.cell(), presence: :asleep } }

pub fn House.new() -> House {
  bodies = [in_bed(:ada), in_bed(:ben), in_bed(:cal), in_bed(:dot)]
  var house = House { furniture: Furniture.new(), things: [], bodies }
  for (item, cell) in starting_things {
    surface = house.furniture.at(cell) else panic("a starting thing has no surface")
    if not house.add_thing(item, surface) { panic("a starting thing doesn't fit") }
  }

  house
}

pub fn House.body(self, who: Who) -> Body { @bodies[Int(who)] }

pub fn House.things_at(self, place: Place) -> List<ThingId> {
  claim every id in result { id < @things.size and @things[id].place == place }
  claim every at in 1..result.size { result[at - 1] < result[at] }

  @things_where(thing => thing.place == place)
}

pub fn House.things_like(self, items: [Item]) -> List<ThingId> {
  claim every id in result { id < @things.size }
  claim every id in 0..@things.size { result.has(id) == items.has(@things[id].item) }
  claim every later in 0..result.size {
    every at in 0..later { result[at] < result[later] }
  }

  @things_where(thing => items.has(thing.item))
}

fn House.things_where(self, is_wanted: fn(Thing) -> Bool) -> List<ThingId> {
  var found = List<ThingId>()
  for id, thing in @things {
    if is_wanted(thing) { found.push(id) }
  }

  found
}

pub fn House.count_at(self, place: Place) -> Size { @things.count(thing => thing.place == place) }

pub fn House.cell_of(self, place: Place) -> Cell {
  match place {
    :hand(who) => @body(who).cell
    :surface(id) => @furniture.surfaces[id].cell
  }
}

pub fn House.has_room(self, surface: SurfaceId, item: Item) -> Bool {
  kind = @furniture.surfaces[surface].kind
  is_full = kind.capacity is some(capacity) and @count_at(:surface(surface)) >= capacity
  Int(item.bulk) <= Int(kind.takes) and not is_full
}

// Where this person would leave a thing, if they needed the hand now.
pub fn House.nearest_surface(self, who: Who, item: Item) -> SurfaceId {
  claim is_nearest(self, who, item, result)

  nearest = @furniture.nearest(@body(who).cell, surface => @has_room(surface, item))
  nearest else panic("a bed always has room")
}

// The chosen surface has room, and no surface with room is a shorter walk away.
pub spec fn is_nearest(house: House, who: Who, item: Item, chosen: SurfaceId) -> Bool {
  (from, surfaces, walks) = (house.body(who).cell, house.furniture.surfaces, house.furniture.routes)
  chosen < surfaces.size and house.has_room(chosen, item) and every other in 0..surfaces.size {
    if house.has_room(other, item) and walks.distance(from, surfaces[other].cell) is some(steps) {
      walks.distance(from, surfaces[chosen].cell) is some(fewest) and fewest <= steps
    }
  }
}

pub fn House.can_reach(self, who: Who, place: Place) -> Bool {
  if place is :hand(holder) and @body(holder).presence is :out { return false }
  @body(who).presence is :awake and @body(who).cell.can_reach(@cell_of(place))
}

pub fn House.set_presence(edit self, who: Who, presence: Presence) {
  @bodies[Int(who)].presence = presence
}

// People squeeze past each other, so only walls and furniture are in the way.
pub fn House.step_toward(edit self, who: Who, goal: Cell) {
  claim gets_closer(old self, self, who, goal)

  spec from = @body(who).cell
  spec blocked = @furniture.surfaces.map(surface => surface.cell)
  proof routes.has_nearer_neighbor(@furniture.routes, from, goal, blocked)
  if @furniture.routes.next_step(@body(who).cell, goal) is some(next)
      and @furniture.at(next) is none {
    @bodies[Int(who)].cell = next
  }
}

// If this person had a walk of two or more steps to the goal, it's now one step shorter.
pub spec fn gets_closer(before: House, after: House, who: Who, goal: Cell) -> Bool {
  (from, to) = (before.body(who).cell, after.body(who).cell)
  if not goal.is_wall()
      and before.furniture.routes.distance(from, goal) is some(steps)
      and steps > 1 {
    from.gap(to) == 1 and before.furniture.routes.distance(to, goal) == steps - 1
  } else {
    true
  }
}

// Takes a thing from a surface or from someone's hand. Returns false if it's out of reach, or if
// both hands are full.
pub fn House.pick_up(edit self, who: Who, id: ThingId) -> Bool {
  require id < @things.size
  claim result
    == ((old self).count_at(:hand(who)) < 2 and (old self).can_reach(who, (old @things)[id].place))
  claim if result {
    is_one_move(old @things, @things, id, :hand(who))
  } else {
    @things == old @things
  }

  if @count_at(:hand(who)) >= hands or not @can_reach(who, @things[id].place) { return false }
  @things[id].place = :hand(who)
  true
}

// Returns false unless this person holds the thing, and the surface is in reach and has room.
pub fn House.put_down(edit self, who: Who, id: ThingId, surface: SurfaceId) -> Bool {
  require id < @things.size and surface < @furniture.surfaces.size
  claim result
    == ((old @things)[id].place == :hand(who)
      and (old self).can_reach(who, :surface(surface))
      and (old self).has_room(surface, (old @things)[id].item))
  claim if result {
    is_one_move(old @things, @things, id, :surface(surface))
  } else {
    @things == old @things
  }

  thing = @things[id]
  if thing.place != :hand(who) or not @can_reach(who, :surface(surface)) { return false }
  if not @has_room(surface, thing.item) { return false }
  @things[id].place = :surface(surface)
  true
}

// One thing has gone to `place`, and nothing else has moved, vanished, appeared or changed.
spec fn is_one_move(before: [Thing], after: [Thing], moved: Int, place: Place) -> Bool {
  after.size == before.size and every id in 0..before.size {
    after[id].item == before[id].item
      and after[id].place == if id == moved { place } else { before[id].place }
  }
}

// Returns false if the surface has no room.
pub fn House.add_thing(edit self, item: Item, surface: SurfaceId) -> Bool {
  require surface < @furniture.surfaces.size
  claim @things
    == if result { old @things + [Thing { item, place: :surface(surface) }] } else { old @things }

  if not @has_room(surface, item) { return false }
  @things.push(Thing { item, place: :surface(surface) })
  true
}

pub fn House.add_surface(edit self, surface: Surface) {
  claim @things == old @things
  claim if succeeds { is_vacant(self, surface.cell) }

  if @is_occupied(surface.cell) { fail Obstacle.person }
  @furniture.add(surface)
}

// Whatever is on the surface goes with it.
pub fn House.move_surface(edit self, id: SurfaceId, cell: Cell) {
  require id < @furniture.surfaces.size
  claim @things == old @things
  claim if succeeds { is_vacant(self, cell) }

  if @is_occupied(cell) { fail Obstacle.person }
  @furniture.move(id, cell)
}

// Returns false if there's anything on it, since that would have nowhere to be.
pub fn House.remove_surface(edit self, id: SurfaceId) -> Bool {
  require id < @furniture.surfaces.size
  claim result == every thing in old @things { thing.place != :surface(id) }
  claim if result { is_one_removal(old self, self, id) } else { identical(self, old self) }

  if @count_at(:surface(id)) > 0 { return false }
  @furniture.remove(id)
  @things = @things.map(thing => Thing { ..thing, place: thing.place.renumbered(id) })

  // Each surface that's left holds as many things as it did, so none is over its capacity.
  prove every other in 0..@furniture.surfaces.size {
    @things.count(thing => thing.place == :surface(other))
      == (old @things).count(thing => thing.place == :surface(furniture.former_id(other, id)))
  }

  true
}

// One surface has gone. Every thing is still in the same hand, or on the same one of the others.
pub spec fn is_one_removal(before: House, after: House, removed: SurfaceId) -> Bool {
  (stood, stands) = (before.furniture.surfaces, after.furniture.surfaces)
  removed < stood.size
    and stands == stood[..removed] + stood[removed + 1..]
    and after.things.size == before.things.size
    and every id, thing in before.things {
      after.things[id].item == thing.item and match (thing.place, after.things[id].place) {
        (:hand(was), :hand(now)) => now == was
        (:surface(was), :surface(now)) => was != removed and stands[now] == stood[was]
        else => false
      }
    }
}

fn Place.renumbered(self, removed: SurfaceId) -> Place {
  if self is :surface(id) { :surface(furniture.renumber(id, removed)) } else { self }
}

// Nobody who's at home is on this cell, so furniture there doesn't trap them.
spec fn is_vacant(house: House, cell: Cell) -> Bool {
  every who: Who {
    house.body(who).cell != cell or house.body(who).presence is :out
  }
}

fn House.is_occupied(self, cell: Cell) -> Bool {
  @bodies.any(body => body.cell == cell and body.presence is not :out)
}
