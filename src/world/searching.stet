// How people look for things: the legwork of going where a Checklist says.
part of world

// A search that's under way.
pub data Search {
  checklist: Checklist,
  stop: Cell? = none,          // where they're making for, or searching
  surface: SurfaceId? = none,  // the one that stood there
  rummaged: Int = 0,           // the ticks spent on that surface
  in_use: List<ThingId> = [],  // things that turned out to be in someone else's hand

  // The ticks spent on each surface that was moved before they had finished with it.
  unfinished: Map<SurfaceId, Int> = Map(),
}

// Someone who turns away from a surface has to start it again, unless it was moved from under them.
fn Search.make_for(edit self, stop: Cell, furniture: Furniture) {
  if @surface is some(id) and furniture.surfaces[id].cell != @stop { @unfinished[id] = @rummaged }
  surface = furniture.at(stop)
  if surface != @surface {
    @rummaged = if surface is some(id) and @unfinished.get(id) is some(ticks) { ticks } else { 0 }
  }

  (@stop, @surface) = (stop, surface)
}

// The time spent on a surface goes with it, and all that's known of the others is kept.
fn Search.forget_surface(edit self, removed: SurfaceId) {
  claim goes_on_searching(old self, self, removed)

  if @surface == removed { (@surface, @rummaged) = (none, 0) }
  @surface = @surface.map(id => furniture.renumber(id, removed))
  @checklist.forget_surface(removed)

  var unfinished = Map<SurfaceId, Int>()
  for id, ticks in @unfinished {
    invariant every now: SurfaceId {
      every was: SurfaceId {
        if was == furniture.former_id(now, removed) {
          unfinished.get(now) == if _rest.has(was) { none } else { @unfinished.get(was) }
        }
      }
    }

    if id != removed { unfinished[furniture.renumber(id, removed)] = ticks }
  }

  @unfinished = unfinished
}

// Nobody turns the house upside down for a cup of tea.
const patience_at_home = 20 * calendar.ticks_per_minute
const patience_at_door = 60 * calendar.ticks_per_minute

fn World.fetch(edit self, who: Who, items: [Item]) -> Progress {
  claim is_left_nearest(old @house, @house, who)
  claim if is_ready_to_fetch(old self, who, items) {
    follows_a_lead(old self, @house, who, (old self).person(who).search, items)
  }

  claim is_fair_turn(old self, self, who, may_rummage: true)

  if items.any(item => @is_holding(who, item)) { return :done }
  if @free_hands(who, 1) is :busy { return :busy }
  if @person(who).stage_ticks >= patience_at_home { return :abandoned }
  @look_for(who, items)
}

// Where a thing's owner last saw it, if it isn't there now.
pub fn World.false_belief(self, id: ThingId) -> Cell? {
  thing = @house.things[id]
  owner = try thing.item.owner
  seen = try @person(owner).memory.sightings.get(id)
  if seen.cell == @house.cell_of(thing.place) or thing.place == :hand(owner) {
    none
  } else {
    seen.cell
  }
}

// The essentials that this person isn't holding.
pub fn World.missing(self, who: Who) -> List<Item> {
  claim result.is_empty() == not lacks_something(@house.things, who)

  who.essentials().filter(item => not @is_holding(who, item))
}

pub fn World.is_searching_to_leave(self, who: Who) -> Bool {
  @person(who).stages.first() == :gather and not @missing(who).is_empty()
}

// The search before leaving, which is the only one that's scored. Someone who runs out of patience,
// or of places to look, leaves without.
fn World.gather(edit self, who: Who, blame: Blame?) -> Progress {
  claim if lacks_something(old @house.things, who) {
    @score.total == old @score.total + 1
  } else {
    identical(self, old self)
  }

  claim only_charges(old @score, @score, blame)
  claim drops_nothing(old @house, @house)
  claim follows_a_lead(
    old self,
    @house,
    who,
    (old self).person(who).search,
    (old self).missing(who),
  )
  claim is_fair_turn(old self, self, who, may_rummage: true)

  missing = @missing(who)
  ticks = @person(who).stage_ticks
  if missing.is_empty() { return :done }

  @score.charge(blame else panic("their search was under way as the tick began"))
  if @look_for(who, missing) is :busy and ticks + 1 < patience_at_door { return :busy }

  for item in @missing(who) { @note(who, :went_without(item)) }
  :done
}

// Spends one tick looking for any of these items, which needs a free hand. It's abandoned once
// there's nowhere left to look.
fn World.look_for(edit self, who: Who, items: [Item]) -> Progress {
  // They go first to where they last saw what they want, and only write that off by going there.
  spec so_far = (old self).person(who).search
  claim follows_a_lead(old self, @house, who, so_far, items)
  claim is_tried_in_person(so_far, @person(who).search, (old @house).body(who).cell)

  var search = @people[Int(who)].search.take() else Search { checklist: Checklist.new() }
  progress = @search_on(who, items, edit search)
  @people[Int(who)].search = search
  progress
}

fn World.search_on(edit self, who: Who, items: [Item], edit search: Search) -> Progress {
  claim drops_nothing(old @house, @house)
  claim follows_a_lead(old self, @house, who, old search, items)
  claim is_tried_in_person(old search, search, (old @house).body(who).cell)
  claim counts_as_searched(old self, self, who, search)
  claim is_fair_turn(old self, self, who, may_rummage: true)

  wanted = @wanted(who, items, search)
  if @reach_for(who, wanted, :glancing, edit search) { return :busy }

  // Nobody goes on looking for the sake of a spare that they've never seen.
  if not wanted.any(id => @person(who).memory.sightings.has(id)) { return :abandoned }

  here = @house.body(who).cell
  for id, surface in @house.furniture.surfaces {
    if surface.is_in_view_from(here) { search.checklist.skip(id) }
  }

  next = search.checklist.next_stop(wanted, @person(who).memory, @house.furniture, here)
  stop = next else return :abandoned
  search.make_for(stop, @house.furniture)
  if here.can_reach(stop) {
    @rummage(who, items, stop, edit search)
  } else {
    @house.step_toward(who, stop)
  }

  :busy
}

// The things that would do. One that was in use is left out until they see it lying somewhere.
fn World.wanted(self, who: Who, items: [Item], search: Search) -> List<ThingId> {
  sightings = @person(who).memory.sightings
  @house.things_like(items)
    .filter(id => not (search.in_use.has(id) and sightings.get(id)?.is_held == true))
}

// Each thing on a surface makes it a tick slower to go through.
fn World.rummage(edit self, who: Who, items: [Item], stop: Cell, edit search: Search) {
  claim counts_as_searched(old self, self, who, search)
  claim every lead in search.checklist.tried {
    lead.seen.cell == stop or (old search).checklist.tried.has(lead)
  }

  claim drops_nothing(old @house, @house)
  claim is_fair_turn(old self, self, who, may_rummage: true)

  if @house.furniture.at(stop) is some(surface) {
    effort = @house.furniture.surfaces[surface].kind.rummage + @house.count_at(:surface(surface))
    search.rummaged += 1
    if search.rummaged < effort { return }

    @people[Int(who)].memory.look(@house, who, :rummaging(surface), @tick)
    search.checklist.skip(surface)
    search.unfinished.swap_remove(surface)

    // Stating this halfway keeps the proof quick.
    prove is_learned_fairly(old self, self, who, true)
    if @reach_for(who, @wanted(who, items, search), :rummaging(surface), edit search) { return }
  }

  search.checklist.rule_out(stop, @person(who).memory)
  search.rummaged = 0
}

// Takes a wanted thing that's in sight and in reach, and returns false if there isn't one. Only its
// owner takes a thing out of someone's hand.
fn World.reach_for(
  edit self,
  who: Who,
  wanted: [ThingId],
  attention: Attention,
  edit search: Search,
) -> Bool {
  claim is_fair_turn(old self, self, who, may_rummage: false)
  claim drops_nothing(old @house, @house)
  claim result or identical(self, old self)

  found = wanted.first_where(id => {
    memory.can_see(@house, who, id, attention) and @house.can_reach(who, @house.things[id].place)
  })

  id = found else return false
  thing = @house.things[id]
  if thing.place is :hand(_) and thing.item.owner != who {
    search.in_use.push_unique(id)
  } else {
    @pick_up(who, id)
  }

  true
}
