// What the player does to the house between ticks, and what the family makes of it.
part of world

pub fn World.add_surface(edit self, surface: Surface) { @house.add_surface(surface) }

pub fn World.add_thing(edit self, item: Item, surface: SurfaceId) -> Bool {
  @house.add_thing(item, surface)
}

// Everyone who's awake in the room where it's set down sees where it came from.
pub fn World.move_surface(edit self, id: SurfaceId, cell: Cell) {
  claim if succeeds {
    every who: Who {
      is_told_fairly(old self, self, who, (old @house).furniture.surfaces[id].cell, cell)
    }
  }

  from = @house.cell_of(:surface(id))
  @house.move_surface(id, cell)
  for turn, who in Who.all {
    invariant every other: Who {
      if Int(other) < turn {
        is_told_fairly(old self, self, other, from, cell)
      } else {
        identical(@person(other), (old self).person(other))
      }
    }

    body = @house.body(who)
    if body.presence is :awake and body.cell.room() == cell.room() {
      @people[Int(who)].follow_move(from, cell)
    }
  }
}

fn Person.follow_move(edit self, from: Cell, to: Cell) {
  claim follows_a_move(old self, self, from, to)

  @memory.follow_move(from, to)
  if edit @search is some(search) { search.checklist.follow_move(from, to) }
}

// Returns false if there's anything on it.
pub fn World.remove_surface(edit self, id: SurfaceId) -> Bool {
  claim if result {
    every who: Who { carries_on((old self).person(who), @person(who), id) }
  } else {
    identical(self, old self)
  }

  if not @house.remove_surface(id) { return false }
  for edit person in @people { person.forget_surface(id) }
  true
}

// Memories are of cells, so those stay as they are.
fn Person.forget_surface(edit self, removed: SurfaceId) {
  claim carries_on(old self, self, removed)

  @stages = @stages.map(stage => stage.renumbered(removed))
  if edit @search is some(search) { search.forget_surface(removed) }
}
