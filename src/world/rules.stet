// The terms that the world's claims are stated in. None of this is built into the game.
part of world

pub spec fn has_same_things(one: House, other: House) -> Bool {
  one.things.size == other.things.size
    and every id in 0..one.things.size { one.things[id].item == other.things[id].item }
}

// Something that this person owns isn't in their hands.
spec fn lacks_something(things: [Thing], who: Who) -> Bool {
  any item: Item {
    item.owner == who and not things.has(Thing { item, place: :hand(who) })
  }
}

// They've got as far as the search before leaving, and there's something to search for.
spec fn is_held_up(world: World, who: Who) -> Bool {
  world.people[Int(who)].stages.first() == :gather and lacks_something(world.house.things, who)
}

// The ticks that one person adds to the score in the next tick. An appointment cuts a search short.
spec fn time_lost(world: World, who: Who) -> Int {
  if is_held_up(world, who) and routine.appointment(who, world.tick) is none { 1 } else { 0 }
}

// They aren't in bed or out, or on the way to either, and don't start to leave in this tick.
spec fn is_free_to_answer(world: World, who: Who) -> Bool {
  world.people[Int(who)].errand is not :sleep | :leave
    and routine.appointment(who, world.tick) != :leave
}

pub spec fn has_one_answerer_at_most(world: World) -> Bool {
  every one: Who {
    every other: Who {
      one == other
        or world.people[Int(one)].errand is not :answer
        or world.people[Int(other)].errand is not :answer
    }
  }
}

// Each thing is where it was, unless this person has put it down or picked it up. Only its owner
// takes a thing out of someone's hand.
spec fn is_handled_by(who: Who, before: [Thing], after: [Thing]) -> Bool {
  after.size == before.size and every id in 0..before.size {
    after[id].item == before[id].item
      and (after[id].place == before[id].place
        or (before[id].place == :hand(who) and after[id].place is :surface(_))
        or (after[id].place == :hand(who)
          and (before[id].place is :surface(_) or before[id].item.owner == who)))
  }
}

spec fn takes_nothing(before: House, after: House, who: Who) -> Bool {
  after.things.size == before.things.size and every id in 0..after.things.size {
    after.things[id].place != :hand(who) or before.things[id].place == :hand(who)
  }
}

spec fn drops_nothing(before: House, after: House) -> Bool {
  after.things.size == before.things.size and every id in 0..after.things.size {
    after.things[id].place is :hand(_) or after.things[id].place == before.things[id].place
  }
}

spec fn last_seen(world: World, who: Who, id: ThingId) -> Sighting? {
  world.people[Int(who)].memory.sightings.get(id)
}

// This person is there to see the thing, and remembers it where it is, as of `tick`.
spec fn has_seen(world: World, who: Who, id: ThingId, tick: Int) -> Bool {
  place = world.house.things[id].place
  memory.is_present_for(world.house, who, id)
    and last_seen(world, who, id)
      == Sighting { cell: world.house.cell_of(place), is_held: place is :hand(_), tick }
}

// Whatever anyone has learned in one turn, they've seen. The thing was on show, or it was being
// moved, or else it's in reach of the person whose turn it is, and they may rummage.
spec fn is_learned_fairly(before: World, after: World, actor: Who, may_rummage: Bool) -> Bool {
  every who: Who {
    every id in 0..after.house.things.size {
      place = after.house.things[id].place
      last_seen(after, who, id) == last_seen(before, who, id)
        or (has_seen(after, who, id, before.tick)
          and (memory.is_on_show(after.house, place)
            or place != before.house.things[id].place
            or (who == actor and may_rummage and after.house.can_reach(who, place))))
    }
  }
}

// Everyone who's there when a thing is picked up or put down knows where it has gone.
spec fn is_watched(before: World, after: World) -> Bool {
  every who: Who {
    every id in 0..after.house.things.size {
      if after.house.things[id].place != before.house.things[id].place
          and memory.is_present_for(after.house, who, id) {
        has_seen(after, who, id, before.tick)
      }
    }
  }
}

// If a thing is on a hook, tray or shelf in someone's room as a tick begins, they end the tick
// remembering it there, or wherever they've just seen it. That's so even if they leave the room.
spec fn has_noticed_storage(before: World, after: World) -> Bool {
  every who: Who {
    every id in 0..after.house.things.size {
      place = before.house.things[id].place
      place is :hand(_)
        or not memory.is_on_show(before.house, place)
        or not memory.is_present_for(before.house, who, id)
        or (last_seen(after, who, id) is some(seen)
          and (seen.tick == before.tick
            or (seen.cell == before.house.cell_of(place) and not seen.is_held)))
    }
  }
}

// Everyone has taken in what's on show in their room, as of `tick`.
spec fn has_seen_all_on_show(world: World, tick: Int) -> Bool {
  every who: Who {
    every id in 0..world.house.things.size {
      if memory.is_present_for(world.house, who, id)
          and memory.is_on_show(world.house, world.house.things[id].place) {
        has_seen(world, who, id, tick)
      }
    }
  }
}

// If a thing lies out of sight all through a tick, only someone beside it can learn of it.
spec fn stays_hidden(before: World, after: World) -> Bool {
  every who: Who {
    every id in 0..after.house.things.size {
      place = before.house.things[id].place
      place is :hand(_)
        or memory.is_on_show(before.house, place)
        or after.house.things[id].place != place
        or before.house.body(who).cell.can_reach(before.house.cell_of(place))
        or last_seen(after, who, id) == last_seen(before, who, id)
    }
  }
}

// A memory that's new in this tick is of a room that they were in as it began or ended.
spec fn is_local_news(before: World, after: World) -> Bool {
  every who: Who {
    every id in 0..after.house.things.size {
      last_seen(after, who, id) == last_seen(before, who, id)
        or (last_seen(after, who, id) is some(seen)
          and seen.tick == before.tick
          and (seen.cell.room() == before.house.body(who).cell.room()
            or seen.cell.room() == after.house.body(who).cell.room()))
    }
  }
}

spec fn nobody_moves_or_learns(before: World, after: World) -> Bool {
  every who: Who {
    after.house.body(who).cell == before.house.body(who).cell
      and every id in 0..after.house.things.size {
        last_seen(after, who, id) == last_seen(before, who, id)
      }
  }
}

// A turn moves nobody else, and shows nobody anything if it's spent walking.
spec fn is_fair_turn(before: World, after: World, actor: Who, may_rummage: Bool) -> Bool {
  is_handled_by(actor, before.house.things, after.house.things)
    and is_learned_fairly(before, after, actor, may_rummage)
    and is_watched(before, after)
    and every who: Who {
      who == actor or after.house.body(who) == before.house.body(who)
    }
    and (after.house.body(actor).cell == before.house.body(actor).cell or every who: Who {
      every id in 0..after.house.things.size {
        last_seen(after, who, id) == last_seen(before, who, id)
      }
    })
}

// If a thing has left this person's hand for a surface, no surface with room was nearer.
spec fn is_left_nearest(before: House, after: House, who: Who) -> Bool {
  every id in 0..before.things.size {
    if before.things[id].place == :hand(who) and after.things[id].place is :surface(surface) {
      house.is_nearest(before, who, before.things[id].item, surface)
    }
  }
}

// They're holding glasses to read with, or a mug for their tea.
spec fn is_equipped(things: [Thing], who: Who, errand: Errand) -> Bool {
  any thing in things {
    thing.place == :hand(who)
      and ((errand is :read and thing.item is :bens_glasses | :dots_glasses)
        or (errand is :tea and thing.item is :mug))
  }
}

// If they had what their errand is for, they still have.
spec fn stays_equipped(before: World, after: House, who: Who) -> Bool {
  errand = before.people[Int(who)].errand
  not is_equipped(before.house.things, who, errand) or is_equipped(after.things, who, errand)
}

// They leave this thing on the nearest surface that has room, or take a step toward that.
spec fn is_setting_aside(before: House, after: House, who: Who, id: ThingId) -> Bool {
  any surface in 0..before.furniture.surfaces.size {
    house.is_nearest(before, who, before.things[id].item, surface)
      and if before.can_reach(who, :surface(surface)) {
        after.things[id].place == :surface(surface)
      } else {
        house.gets_closer(before, after, who, before.furniture.surfaces[surface].cell)
      }
  }
}

// They remember where this thing was, and in this search they haven't yet looked for it there. One
// that they found in use only counts if they last saw it lying somewhere. With no search under way,
// any memory of it will do.
spec fn lead_for(world: World, who: Who, search: Search?, id: ThingId) -> Cell? {
  seen = try last_seen(world, who, id)
  is_spent = search is some(earlier)
    and ((seen.is_held and earlier.in_use.has(id))
      or earlier.checklist.tried.has(checklist.Lead { thing: id, seen }))
  if is_spent { none } else { seen.cell }
}

// They stay at this cell's side to search it, or take a step toward it.
spec fn makes_for(before: House, after: House, who: Who, cell: Cell) -> Bool {
  if before.body(who).cell.can_reach(cell) {
    after.body(who).cell == before.body(who).cell
  } else {
    house.gets_closer(before, after, who, cell)
  }
}

// While they have a lead for one of these items, they follow such a lead, unless they can already
// see one of the items at arm's length.
spec fn follows_a_lead(
  before: World,
  after: House,
  who: Who,
  search: Search?,
  items: [Item],
) -> Bool {
  things = before.house.things
  every id in 0..things.size {
    not items.has(things[id].item) or lead_for(before, who, search, id) is none
  }
    or any id in 0..things.size {
      items.has(things[id].item)
        and ((lead_for(before, who, search, id) is some(cell)
            and makes_for(before.house, after, who, cell))
          or (memory.is_on_show(before.house, things[id].place)
            and memory.is_present_for(before.house, who, id)
            and before.house.can_reach(who, things[id].place)))
    }
}

// They have none of these items, but have a hand for one, and haven't run out of patience.
spec fn is_ready_to_fetch(world: World, who: Who, items: [Item]) -> Bool {
  world.house.count_at(:hand(who)) < 2
    and world.people[Int(who)].stage_ticks < patience_at_home
    and every thing in world.house.things { thing.place != :hand(who) or not items.has(thing.item) }
}

// Each lead that's been written off was tried earlier in this same search, or is within reach.
spec fn is_tried_in_person(before: Search?, after: Search?, here: Cell) -> Bool {
  after is not some(search) or every lead in search.checklist.tried {
    here.can_reach(lead.seen.cell)
      or (before is some(earlier) and earlier.checklist.tried.has(lead))
  }
}

// A surface whose hidden things they've just seen has been searched, whatever they found on it.
spec fn counts_as_searched(before: World, after: World, who: Who, search: Search) -> Bool {
  every id, thing in before.house.things {
    memory.is_on_show(before.house, thing.place)
      or last_seen(after, who, id) == last_seen(before, who, id)
      or (thing.place is :surface(surface) and search.checklist.swept.has(surface))
  }
}

// What was remembered lying at `from` is now remembered lying at `to`, and all else is as it was.
spec fn is_carried_along(before: Sighting, after: Sighting, from: Cell, to: Cell) -> Bool {
  after.is_held == before.is_held
    and after.tick == before.tick
    and after.cell == if before.cell == from and not before.is_held { to } else { before.cell }
}

// This person's memories have gone along with a surface, and so have those that they've ruled out.
// Nothing else about them has changed. What's really on the surface doesn't come into it.
spec fn follows_a_move(before: Person, after: Person, from: Cell, to: Cell) -> Bool {
  identical(after, Person { ..before, memory: after.memory, search: after.search })
    and every id: ThingId {
      match (before.memory.sightings.get(id), after.memory.sightings.get(id)) {
        (some(was), some(now)) => is_carried_along(was, now, from, to)
        (none, none) => true
        else => false
      }
    }
    and match (before.search, after.search) {
      (some(was), some(now)) => identical(now, Search { ..was, checklist: now.checklist })
        and now.checklist.swept == was.checklist.swept
        and now.checklist.tried.size == was.checklist.tried.size
        and every at, lead in was.checklist.tried {
          now.checklist.tried[at].thing == lead.thing
            and is_carried_along(lead.seen, now.checklist.tried[at].seen, from, to)
        }
      (none, none) => true
      else => false
    }
}

// They follow a move if they're at home and awake in the room where it ends. If they aren't,
// they're just as they were.
pub spec fn is_told_fairly(before: World, after: World, who: Who, from: Cell, to: Cell) -> Bool {
  (body, was, now) = (before.house.body(who), before.people[Int(who)], after.people[Int(who)])
  if body.presence is :awake and body.cell.room() == to.room() {
    follows_a_move(was, now, from, to)
  } else {
    identical(now, was)
  }
}

// A search knows what it did about each surface that's left, under that surface's new number.
spec fn goes_on_searching(before: Search, after: Search, removed: SurfaceId) -> Bool {
  after.checklist.tried == before.checklist.tried
    and after.in_use == before.in_use
    and after.stop == before.stop
    and after.rummaged == (if before.surface == removed { 0 } else { before.rummaged })
    and every now: SurfaceId {
      every was: SurfaceId {
        if was == furniture.former_id(now, removed) {
          (after.surface == now) == (before.surface == was)
            and after.checklist.swept.has(now) == before.checklist.swept.has(was)
            and after.unfinished.get(now) == before.unfinished.get(was)
        }
      }
    }
}

// Apart from the numbers of surfaces, this person is just as they were. They have the same memories
// and the same stages ahead, and any search goes on. Nobody sets out to clear off the removed
// surface, which is storage, but such a stage would keep its number.
pub spec fn carries_on(before: Person, after: Person, removed: SurfaceId) -> Bool {
  identical(after, Person { ..before, stages: after.stages, search: after.search })
    and after.stages.size == before.stages.size
    and every at, stage in before.stages {
      match stage {
        :clear_off(was) => after.stages[at] is :clear_off(now)
          and if was == removed { now == was } else { was == furniture.former_id(now, removed) }
        else => after.stages[at] == stage
      }
    }
    and match (before.search, after.search) {
      (some(was), some(now)) => goes_on_searching(was, now, removed)
      (none, none) => true
      else => false
    }
}

// In the search that's under way, they've looked in vain where they remember this thing.
pub spec fn is_ruled_out(person: Person, id: ThingId) -> Bool {
  person.search is some(search)
    and person.memory.sightings.get(id) is some(seen)
    and search.checklist.tried.has(checklist.Lead { thing: id, seen })
}

spec fn walk_from_doormat(house: House, id: ThingId) -> Int? {
  house.furniture.routes.distance(plan.Spot.doormat.cell(), house.cell_of(house.things[id].place))
}

// No other of this item is a shorter walk from the doormat, and no older one is as short a walk.
spec fn is_the_one_counted(house: House, item: Item, id: ThingId) -> Bool {
  house.things[id].item == item and every other in 0..house.things.size {
    if house.things[other].item == item and walk_from_doormat(house, other) is some(steps) {
      walk_from_doormat(house, id) is some(fewest)
        and (fewest < steps or (fewest == steps and id <= other))
    }
  }
}

// That one is in a hand, or else on show, or else it goes by the need that it was last left for.
spec fn is_counted_as(world: World, item: Item, whereabouts: Whereabouts) -> Bool {
  any id in 0..world.house.things.size {
    place = world.house.things[id].place
    is_hidden = place is :surface(_) and not memory.is_on_show(world.house, place)
    is_the_one_counted(world.house, item, id) and match whereabouts {
      :in_hand => place is :hand(_)
      :in_sight => place is :surface(_) and not is_hidden
      :not_moved => is_hidden and not world.left_for.has(id)
      :left(need) => is_hidden and world.left_for.get(id) == need
    }
  }
}

spec fn is_true_of(world: World, line: Blame) -> Bool {
  line.week == world.tick / calendar.ticks_per_week
    and is_counted_as(world, line.item, line.whereabouts)
}

// No tick ever leaves its line. A line that has grown is of this week, and was true as the tick
// began.
spec fn is_charged_fairly(before: World, after: Score) -> Bool {
  every line: Blame {
    after.ticks_on(line) == before.score.ticks_on(line)
      or (after.ticks_on(line) > before.score.ticks_on(line) and is_true_of(before, line))
  }
}

// No line changes but this one, which doesn't shrink.
spec fn only_charges(before: Score, after: Score, blame: Blame?) -> Bool {
  every line: Blame {
    after.ticks_on(line) == before.ticks_on(line)
      or (blame == line and after.ticks_on(line) > before.ticks_on(line))
  }
}
