// The terms that the world's claims are stated in. None of this is built into the game.
part of world

pub spec fn has_same_things(one: House, other: House) -> Bool {
  one.things.size == other.things.size
    and every id in 0..one.things.size { one.things[id].item == other.things[id].item }
}

// Something that this person owns isn't in their hands.
spec fn lacks_something(things: [Thing], who: Who) -> Bool {
  any item: Item {
    item.owner == who and not things.has(Thing { item, place: :hand(who) })
  }
}

// They've got as far as the search before leaving, and there's something to search for.
spec fn is_held_up(world: World, who: Who) -> Bool {
  world.people[Int(who)].steps.first() == :gather and lacks_something(world.house.things, who)
}

// The ticks that one person adds to the score in the next tick. An appointment cuts a search short.
spec fn time_lost(world: World, who: Who) -> Int {
  if is_held_up(world, who) and routine.appointment(who, world.tick) is none { 1 } else { 0 }
}

// Each thing is where it was, unless this person has put it down or picked it up. Only its owner
// takes a thing out of someone's hand.
spec fn is_handled_by(who: Who, before: [Thing], after: [Thing]) -> Bool {
  after.size == before.size and every id in 0..before.size {
    after[id].item == before[id].item
      and (after[id].place == before[id].place
        or (before[id].place == :hand(who) and after[id].place is :surface(_))
        or (after[id].place == :hand(who)
          and (before[id].place is :surface(_) or before[id].item.owner == who)))
  }
}

proof fn nobody_is_robbed(who: Who, other: Who, before: [Thing], after: [Thing]) {
  require other != who, is_handled_by(who, before, after)
  claim lacks_something(after, other) == lacks_something(before, other)

  prove every item: Item {
    if item.owner == other {
      after.has(Thing { item, place: :hand(other) })
        == before.has(Thing { item, place: :hand(other) })
    }
  }
}
