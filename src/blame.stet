// What a search is put down to. This is for the player, and nobody in the house acts on it.
part of world

// With spares, it goes by the one that's the shortest walk from the doormat, or else the oldest.
fn World.whereabouts(self, item: Item) -> Whereabouts {
  nearest = @house.things_like([item]).min_by(id => {
    @house.furniture.distance(plan.Spot.doormat.cell(), @house.cell_of(@house.things[id].place))
  })

  id = nearest else panic("there's one of each item")
  :surface(surface) = @house.things[id].place else return :in_hand
  if @house.furniture.surfaces[surface].kind.is_storage() { return :in_sight }

  // Anything that's put down on another sort of surface is left there to free a hand.
  if @left_for.get(id) is some(need) { :left(need) } else { :not_moved }
}
