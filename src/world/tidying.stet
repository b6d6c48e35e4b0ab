// Clearing things off a surface, and putting them away.
part of world

fn World.essentials_at(self, place: Place) -> List<ThingId> {
  @house.things_at(place).filter(id => @house.things[id].item.owner is not none)
}

// Tidying takes things whoever they belong to.
fn World.clear_off(edit self, who: Who, surface: SurfaceId) -> Progress {
  claim is_fair_turn(old self, self, who, may_rummage: true)
  claim drops_nothing(old @house, @house)

  if not @house.can_reach(who, :surface(surface)) {
    @house.step_toward(who, @house.cell_of(:surface(surface)))
    return :busy
  }

  @people[Int(who)].memory.look(@house, who, :rummaging(surface), @tick)
  clutter = @essentials_at(:surface(surface))
  if clutter.is_empty() or @house.count_at(:hand(who)) == house.hands { return :done }
  @pick_up(who, clutter[0])
  :busy
}

// If there's nowhere to put a thing away, they go on carrying it.
fn World.put_away(edit self, who: Who) -> Progress {
  claim is_fair_turn(old self, self, who, may_rummage: false)

  for id in @essentials_at(:hand(who)) {
    storage = @house.furniture.nearest(plan.Spot.doormat.cell(), surface => {
      @house.furniture.surfaces[surface].kind.is_storage()
        and @house.has_room(surface, @house.things[id].item)
    })

    if storage is some(surface) {
      @carry_to(who, id, surface)
      return :busy
    }
  }

  :done
}
