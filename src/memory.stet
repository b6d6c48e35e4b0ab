// What one person knows about where things are. Only what they see changes it.
import ./family { Who }
import ./furniture { SurfaceId }
import ./house { House, Place, ThingId }
import ./plan { Cell }

// A sighting is of a cell and not of a surface, so a table that's moved unseen leaves it behind.
pub data Sighting { cell: Cell, is_held: Bool, tick: Int }

// What this becomes for someone who watches a surface go from one cell to another.
pub fn Sighting.after_move(self, from: Cell, to: Cell) -> Sighting {
  if @cell == from and not @is_held { Sighting { ..self, cell: to } } else { self }
}

// What someone who sees this thing now would remember of it.
fn sighting(house: House, id: ThingId, tick: Int) -> Sighting {
  require id < house.things.size

  place = house.things[id].place
  Sighting { cell: house.cell_of(place), is_held: place is :hand(_), tick }
}

pub type Attention =
  | glancing
  | watching(ThingId)  // which someone has just picked up or put down
  | rummaging(SurfaceId)

pub type Memory { pub readonly sightings: Map<ThingId, Sighting> }

// On the first morning, everyone knows where everything is.
pub fn Memory.new(house: House) -> Memory {
  var sightings = Map<ThingId, Sighting>()
  for id in 0..house.things.size { sightings[id] = sighting(house, id, 0) }

  Memory { sightings }
}

pub fn can_see(house: House, who: Who, id: ThingId, attention: Attention) -> Bool {
  require id < house.things.size
  claim if result { is_present_for(house, who, id) }

  // Within the room, they see what's on show. Anything else on a surface has to be watched as it's
  // put there, or rummaged for at arm's length.
  spec lies = house.things[id].place
  claim if is_present_for(house, who, id) {
    result
      == (is_on_show(house, lies)
        or (lies is :surface(surface)
          and (attention == :watching(id)
            or (attention == :rummaging(surface) and house.can_reach(who, lies)))))
  }

  (body, place) = (house.body(who), house.things[id].place)
  cell = house.cell_of(place)
  if body.presence is not :awake or cell.room() != body.cell.room() { return false }

  match place {
    :hand(holder) => house.body(holder).presence is not :out
    :surface(surface) => house.furniture.surfaces[surface].is_in_view_from(body.cell)
      or attention == :watching(id)
      or (attention == :rummaging(surface) and body.cell.can_reach(cell))
  }
}

// This person is at home, awake and in the same room as the thing.
pub spec fn is_present_for(house: House, who: Who, id: ThingId) -> Bool {
  house.body(who).presence is :awake
    and house.cell_of(house.things[id].place).room() == house.body(who).cell.room()
}

// It's on a hook, a tray or a shelf, or in the hand of someone who's at home.
pub spec fn is_on_show(house: House, place: Place) -> Bool {
  match place {
    :hand(holder) => house.body(holder).presence is not :out
    :surface(id) => house.furniture.surfaces[id].kind is :hook | :tray | :shelf
  }
}

pub fn Memory.look(edit self, house: House, who: Who, attention: Attention, tick: Int) {
  // They remember what they can see, where it really is, and learn nothing about anything else.
  claim every id in 0..house.things.size {
    if can_see(house, who, id, attention) {
      place = house.things[id].place
      @sightings.get(id)
        == Sighting { cell: house.cell_of(place), is_held: place is :hand(_), tick }
    } else {
      @sightings.get(id) == (old @sightings).get(id)
    }
  }

  // Nobody learns anything through a wall, in their sleep or while they're out.
  claim every id in 0..house.things.size {
    if not is_present_for(house, who, id) { @sightings.get(id) == (old @sightings).get(id) }
  }

  for id in 0..house.things.size {
    // Stating this keeps the proof quick.
    invariant every other in 0..house.things.size {
      if other < id and can_see(house, who, other, attention) {
        @sightings.get(other) == sighting(house, other, tick)
      } else {
        @sightings.get(other) == (old @sightings).get(other)
      }
    }

    if can_see(house, who, id, attention) { @sightings[id] = sighting(house, id, tick) }
  }
}

// They've watched a surface being moved. This isn't given the House, so it can't show them what's
// really on it.
pub fn Memory.follow_move(edit self, from: Cell, to: Cell) {
  for _, edit seen in @sightings { seen = seen.after_move(from, to) }
}
