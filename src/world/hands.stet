// Picking things up, and putting them down to free a hand.
part of world

fn World.is_holding(self, who: Who, item: Item) -> Bool {
  @house.things.any(thing => thing.item == item and thing.place == :hand(who))
}

fn World.free_hands(edit self, who: Who, count: Int) -> Progress {
  // They're done once they have that many hands free, and until then they do nothing else.
  claim (result is :done) == (2 - (old @house).count_at(:hand(who)) >= count)
  claim result is :done or any id in 0..@house.things.size {
    (old @house).things[id].place == :hand(who) and is_setting_aside(old @house, @house, who, id)
  }

  claim count > 1 or stays_equipped(old self, @house, who)
  claim is_left_nearest(old @house, @house, who)
  claim is_fair_turn(old self, self, who, may_rummage: false)
  claim result is :busy or identical(self, old self)

  held = @house.things_at(:hand(who))
  if house.hands - held.size >= count { return :done }
  prove if count <= 1 {
    held[0] != held[1] and held.has(held[0]) and held.has(held[1])
  }

  @set_aside(who, @first_to_go(who, held))
  :busy
}

// They keep what their errand needs, and otherwise what they picked up last.
fn World.first_to_go(self, who: Who, held: [ThingId]) -> ThingId {
  spec errand = @person(who).errand
  claim held.has(result)
  claim if errand.needs(@house.things[result].item) {
    every id in held { errand.needs(@house.things[id].item) }
  }

  person = @person(who)
  first = held.min_by(id => (person.errand.needs(@house.things[id].item), id == person.newest))
  first else panic("someone who needs a hand is holding something")
}

// Nobody goes out with someone else's things, or with two of their own that are alike.
fn World.travel_light(edit self, who: Who) -> Progress {
  claim takes_nothing(old @house, @house, who)
  claim is_left_nearest(old @house, @house, who)
  claim is_fair_turn(old self, self, who, may_rummage: false)

  var kept = List<Item>()
  for id in @house.things_at(:hand(who)) {
    item = @house.things[id].item
    if item.owner != who or kept.has(item) {
      @set_aside(who, id)
      return :busy
    }

    kept.push(item)
  }

  :done
}

// Spends one tick on leaving a thing on the nearest surface that has room.
fn World.set_aside(edit self, who: Who, id: ThingId) {
  claim is_left_nearest(old @house, @house, who)
  claim if (old @house).things[id].place == :hand(who) {
    is_setting_aside(old @house, @house, who, id)
  }

  need = @person(who).need else Need { cell: @house.body(who).cell, errand: @person(who).errand }
  @people[Int(who)].need = need
  @carry_to(who, id, @house.nearest_surface(who, @house.things[id].item))
  if @house.things[id].place is :surface(_) { @left_for[id] = need }
}

fn World.carry_to(edit self, who: Who, id: ThingId, surface: SurfaceId) {
  claim is_fair_turn(old self, self, who, may_rummage: false)

  if @house.put_down(who, id, surface) {
    @everyone_looks(:watching(id))
    story = @story_of_leaving(who, @house.things[id].item, @house.furniture.surfaces[surface])
    if story is some(event) { @note(who, event) }
  } else {
    @house.step_toward(who, @house.cell_of(:surface(surface)))
  }
}

fn World.pick_up(edit self, who: Who, id: ThingId) {
  proved require id < @house.things.size
    and (@house.things[id].place is :surface(_) or @house.things[id].item.owner == who)
  claim is_fair_turn(old self, self, who, may_rummage: false)

  if @story_of_taking(who, @house.things[id]) is some(event) { @note(who, event) }
  if not @house.pick_up(who, id) { panic("they reached for a thing that they couldn't take") }
  @people[Int(who)].newest = id
  @everyone_looks(:watching(id))
}
