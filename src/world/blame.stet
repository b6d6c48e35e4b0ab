// What a search is put down to. This is for the player, and nobody in the house acts on it.
part of world

// What each person's search before leaving will be put down to in this tick, if they're making one.
fn World.blames(self) -> [Blame?; 4] { [@blame(:ada), @blame(:ben), @blame(:cal), @blame(:dot)] }

fn World.blame(self, who: Who) -> Blame? {
  claim if result is some(line) { line.item.owner == who and is_true_of(self, line) }

  if not @is_searching_to_leave(who) { return none }

  // Two missing things take turns to get the blame.
  missing = @missing(who)
  item = missing[@person(who).stage_ticks % missing.size]
  Blame { week: calendar.week(@tick), item, whereabouts: @whereabouts(item) }
}

// With spares, it goes by the one that's the shortest walk from the doormat, or else the oldest.
fn World.whereabouts(self, item: Item) -> Whereabouts {
  claim is_counted_as(self, item, result)

  nearest = @house.things_like([item]).min_by(id => {
    @house.furniture.distance(plan.Spot.doormat.cell(), @house.cell_of(@house.things[id].place))
  })

  id = nearest else panic("there's one of each item")
  prove is_the_one_counted(@house, item, id)
  :surface(surface) = @house.things[id].place else return :in_hand
  if @house.furniture.surfaces[surface].kind.is_storage() { return :in_sight }

  // Anything that's put down on another sort of surface is left there to free a hand.
  if @left_for.get(id) is some(need) { :left(need) } else { :not_moved }
}
