// Watches the family a turn at a time, and holds them to the rules in NOTES.md. It works out who
// can see what, what's nearest and what has room for itself, so don't have it call the game's own
// versions of the rules.
import ./calendar
import ./family { Item, Who }
import ./furniture { SurfaceId, SurfaceKind }
import ./house { House, Place, ThingId }
import ./memory { Sighting }
import ./plan { Cell, Spot }
import ./routine { Errand, Stage }
import ./score { Blame, Need, Whereabouts }
import ./walking { Walks }
import ./world { World }

// Lengths of time, in ticks. They're the referee's own, so that a slip in the game's would show.
const a_minute = 4
const twenty_minutes = 20 * a_minute  // how long anyone searches at home
const an_hour = 60 * a_minute         // how long anyone searches before leaving
const a_week = 7 * 16 * an_hour       // The night is skipped.

// One person's action in one tick, and the world on either side of it.
pub data Turn { who: Who, was: World, now: World }

// How often each rule came up, so that a test can tell that the referee had something to judge.
pub data Tally {
  watched: Int = 0,
  unwatched: Int = 0,
  scored: Int = 0,
  hands_freed: Int = 0,
  put_away: Int = 0,
  told: Int = 0,  // lines of the diary
  searches: Int = 0,
  swept: Int = 0,     // turns spent on surfaces that no memory led to
  followed: Int = 0,  // memories that went along with a surface
  resumed: Int = 0,   // times that someone came back to a surface that was moved from under them
  removed: Int = 0,   // searches that were under way when a surface was taken out of the house
  blamed: Map<Blame, Int> = Map(),
  rings: Set<Ring> = Set(),
}

// The awkward moments for the doorbell to ring.
pub type Ring = while_answering | as_one_leaves | as_an_errand_starts | with_nobody_free

// What the referee keeps track of for each person.
type Notes {
  door_ticks: Int? = none,   // how long they've searched since they got to the doormat
  held: List<ThingId> = [],  // in the order that they were picked up
  search: SearchNotes = SearchNotes {},
  needed_at: Cell? = none,  // where they stood when this stage first had them free a hand
}

// Where someone last saw one thing.
type Recollection { thing: ThingId, seen: Sighting }

type SearchNotes {
  has_begun: Bool = false,
  still_ticks: Int = 0,              // since their last step
  checked: List<Recollection> = [],  // those that they've had time to rule out
  in_use: List<ThingId> = [],        // things that they've found in someone else's hand
  searched: List<SurfaceId> = [],
  target: SurfaceId? = none,
  effort: Int = 0,                      // the ticks spent on the target
  credit: Map<SurfaceId, Int> = Map(),  // the ticks spent on a surface before it was moved
}

// What the referee keeps track of for the things.
type Log {
  picked_up: Set<ThingId> = Set(),
  left: Map<ThingId, Need> = Map(),
  began: Map<Item, Whereabouts> = Map(),  // as this tick began
}

pub type Referee { notes: List<Notes>, log: Log = Log {}, walks: Walks, pub readonly tally: Tally }

pub fn Referee.new() -> Referee {
  Referee { notes: Who.all.map(_ => Notes {}), walks: Walks.new(), tally: Tally {} }
}

// Rule 8. Notes which line each item is on before anyone's turn, going by the one that's the
// shortest walk from the doormat, or the oldest on a tie.
pub fn Referee.begin_tick(edit self, world: World) {
  @log.began.clear()
  if Who.all.all(who => world.person(who).errand is not :leave) { return }

  house = world.house
  @walks.furnish(house.furniture.surfaces.map(surface => surface.cell))
  var shortest = Map<Item, Int>()
  for id, thing in house.things {
    walk = @walks.distance(Spot.doormat.cell(), position(house, thing.place))
    if shortest.get(thing.item) is some(best) and best <= walk { continue }
    shortest[thing.item] = walk
    @log.began[thing.item] = match thing.place {
      :hand(_) => :in_hand
      :surface(on) if house.furniture.surfaces[on].kind is :hook | :tray | :shelf => :in_sight
      :surface(_) if not @log.picked_up.has(id) => :not_moved
      :surface(_) => :left(@log.left[id])
    }
  }
}

pub fn Referee.judge(edit self, turn: Turn) {
  @walks.furnish(turn.was.house.furniture.surfaces.map(surface => surface.cell))
  edit notes = @notes[Int(turn.who)]
  judge_moves(turn)
  judge_memories(turn, edit @tally)
  judge_score(turn, edit notes, @log, edit @tally)
  judge_hands(turn, edit notes, edit @log, edit @walks, edit @tally)
  judge_search(turn, edit notes, edit @walks, edit @tally)
  judge_diary(turn, edit @tally)
}

// Rule 13. A ring is for whoever is answering, or else the nearest, of those who aren't leaving,
// about to leave, out or in bed. They alone hear it and set off, and all others keep to their
// timetables.
pub fn Referee.judge_door(edit self, was: World, now: World, has_rung: Bool) {
  hearers = now.diary.entries
    .filter(entry => entry.tick == was.tick and entry.event is :doorbell)
    .map(entry => entry.who)
  at_the_door = Who.all.filter(who => now.person(who).errand is :answer)
  for who in Who.all.filter(who => not hearers.has(who)) {
    if routine.appointment(who, was.tick) is some(errand) {
      expect now.person(who).errand == errand
    }
  }

  if not has_rung {
    expect hearers.is_empty() and at_the_door.all(who => was.person(who).errand is :answer)
    return
  }

  @walks.furnish(was.house.furniture.surfaces.map(surface => surface.cell))
  var ranks = Map<Who, (Bool, Int)>()
  for who in Who.all.filter(who => was.person(who).errand is not :sleep | :leave) {
    if routine.appointment(who, was.tick) == Errand.leave {
      @tally.rings.add(:as_one_leaves)
    } else {
      walk = @walks.distance(was.house.body(who).cell, Spot.front_door.cell())
      ranks[who] = (was.person(who).errand is not :answer, walk)
    }
  }

  expect at_the_door == hearers and hearers.size == min(ranks.size, 1)
  [who] = hearers else return @tally.rings.add(:with_nobody_free)
  expect ranks.get(who) == ranks.values().min()

  // However far they'd got with an earlier caller, this one's time at the door is still to come.
  expect now.person(who).stages is [.., :stay(_)]
  expect now.person(who).stages.size > 1 or now.person(who).stage_ticks == 0
  if was.person(who).errand is :answer { @tally.rings.add(:while_answering) }
  if routine.appointment(who, was.tick) is not none { @tally.rings.add(:as_an_errand_starts) }
}

// Rule 3. One action of the player's tells nobody anything, unless it moves a surface. Then those
// who are awake in its new room remember there whatever they remembered lying where it stood. What
// they've ruled out stays ruled out, and anyone's time on that surface still counts.
pub fn Referee.judge_player(edit self, was: World, now: World) {
  (stood, stands) = (was.house.furniture.surfaces, now.house.furniture.surfaces)
  if stands.size < stood.size { return @judge_removal(was, now) }

  var moved: SurfaceId? = none
  for id, surface in stood {
    if stands[id].cell != surface.cell { moved = id }
  }

  for who in Who.all {
    (before, after) = (was.person(who), now.person(who))
    edit search = @notes[Int(who)].search
    if moved is some(id) and search.target == id { search.credit[id] = search.effort }
    if moved is some(id) and is_in_room_with(now.house, who, :surface(id)) {
      (from, to) = (stood[id].cell, stands[id].cell)
      var expected = copy before.memory.sightings
      for _, edit seen in expected {
        if seen.cell == from and not seen.is_held {
          seen.cell = to
          @tally.followed += 1
        }
      }

      for edit lead in search.checked {
        if lead.seen.cell == from and not lead.seen.is_held { lead.seen.cell = to }
      }

      expect after.memory.sightings == expected
      expect after.errand == before.errand and after.stages == before.stages
      expect after.stage_ticks == before.stage_ticks
    } else {
      expect after == before
    }
  }
}

// Where each thing is, without going by a surface's id.
fn places(world: World) -> List<(Item, Who?, Cell)> {
  world.house.things.map(thing => {
    holder: Who? = if thing.place is :hand(who) { who } else { none }
    (thing.item, holder, position(world.house, thing.place))
  })
}

type Plan = clear_off(Cell) | other(Stage)

fn plans(world: World, who: Who) -> List<Plan> {
  world.person(who).stages.map(stage => match stage {
    :clear_off(id) => Plan.clear_off(position(world.house, :surface(id)))
    else => Plan.other(stage)
  })
}

// Rules 1 and 3. A hook, tray or shelf has gone. Every thing is where it was, nobody is told
// anything, and everyone means to do what they did. The referee finds the other surfaces again by
// their cells, so that the next turns are held to what each search had done so far.
fn Referee.judge_removal(edit self, was: World, now: World) {
  (stood, stands) = (was.house.furniture.surfaces, now.house.furniture.surfaces)
  gone = stood.filter(surface => not stands.has(surface))
  expect gone.size == 1 and gone[0].kind is :hook | :tray | :shelf
  expect stands == stood.filter(surface => surface != gone[0]) and places(now) == places(was)

  for who in Who.all {
    (before, after) = (was.person(who), now.person(who))
    expect after.memory == before.memory and plans(now, who) == plans(was, who)
    expect after.errand == before.errand and after.stage_ticks == before.stage_ticks
    if before.search is not none { @tally.removed += 1 }

    edit search = @notes[Int(who)].search
    search.searched = search.searched.filter_map(id => stands.find(stood[id]))
    search.credit =
      Map.of_pairs(search.credit.filter_map((id, ticks) => (try stands.find(stood[id]), ticks)))
    if search.target is some(id) { search.target = stands.find(stood[id]) }
  }
}

fn Turn.stage(self) -> read Stage { @was.person(@who).stages[0] }

fn Turn.from(self) -> Cell { @was.house.body(@who).cell }

fn Turn.to(self) -> Cell { @now.house.body(@who).cell }

// The thing that changed place, if one did.
fn Turn.moved(self) -> ThingId? {
  for id, thing in @now.house.things {
    if thing != @was.house.things[id] { return id }
  }

  none
}

fn Turn.taken(self) -> ThingId? {
  id = try @moved()
  if @now.house.things[id].place == :hand(@who) { id } else { none }
}

// The items of their own that they aren't holding.
fn Turn.lacking(self) -> List<Item> {
  held = @was.house.things.filter(thing => thing.place == :hand(@who)).map(thing => thing.item)
  Item.all.filter(item => item.owner == @who and not held.has(item))
}

fn position(house: House, place: Place) -> Cell {
  match place {
    :hand(who) => house.body(who).cell
    :surface(id) => house.furniture.surfaces[id].cell
  }
}

fn true_sighting(house: House, place: Place, tick: Int) -> Sighting {
  Sighting { cell: position(house, place), is_held: place is :hand(_), tick }
}

// A turn is at most one step, or one thing passing into or out of their own hand at arm's length.
fn judge_moves(turn: Turn) {
  (was, now) = (turn.was.house, turn.now.house)
  expect Who.all.all(other => other == turn.who or now.body(other) == was.body(other))
  expect now.things.size == was.things.size and turn.from().gap(turn.to()) <= 1

  id = turn.moved() else return
  expect now.things[id + 1..] == was.things[id + 1..] and turn.from() == turn.to()
  expect now.things[id].item == was.things[id].item
  match (was.things[id].place, now.things[id].place) {
    (:hand(_), :hand(taker)) => expect taker == turn.who and was.things[id].item.owner == taker
    (:surface(_), :hand(taker)) => expect taker == turn.who
    (from, :surface(_)) => expect from == :hand(turn.who)
  }

  expect turn.from().gap(position(was, was.things[id].place)) <= 1
  expect turn.from().gap(position(now, now.things[id].place)) <= 1
}

fn is_in_room_with(house: House, who: Who, place: Place) -> Bool {
  house.body(who).presence is :awake
    and house.body(who).cell.room() == position(house, place).room()
}

fn is_in_plain_view(house: House, who: Who, place: Place) -> Bool {
  is_in_room_with(house, who, place) and match place {
    :hand(holder) => house.body(holder).presence is not :out
    :surface(id) => house.furniture.surfaces[id].kind is :hook | :tray | :shelf
  }
}

// Rule 3. Those in the room see a thing being moved. Anything else that someone learns is true, and
// is either in plain view, or on a surface that they're going through with their own hands.
fn judge_memories(turn: Turn, edit tally: Tally) {
  (house, moved) = (turn.now.house, turn.moved())
  for who in Who.all {
    (was, now) = (turn.was.person(who).memory.sightings, turn.now.person(who).memory.sightings)
    if moved is none and now == was { continue }

    is_rummaging = who == turn.who and turn.stage() is :fetch(_) | :gather | :clear_off(_)
    for id, thing in house.things {
      truth = true_sighting(house, thing.place, turn.was.tick)
      if id == moved {
        is_watching = is_in_room_with(house, who, thing.place)
        expect now.get(id) == if is_watching { truth } else { was.get(id) }
        if is_watching { tally.watched += 1 } else { tally.unwatched += 1 }
      } else if now.get(id) != was.get(id) {
        expect now.get(id) == truth
        expect is_in_plain_view(house, who, thing.place)
          or (is_rummaging and turn.from() == turn.to() and turn.from().gap(truth.cell) == 1)
      }
    }
  }
}

// Rules 3 and 12. As a tick begins and ends, everyone takes in just what's in plain view.
pub fn judge_glance(was: World, now: World) {
  for who in Who.all {
    for id, thing in was.house.things {
      expected = if is_in_plain_view(was.house, who, thing.place) {
        true_sighting(was.house, thing.place, was.tick)
      } else {
        was.person(who).memory.sightings.get(id)
      }

      expect now.person(who).memory.sightings.get(id) == expected
    }
  }
}

// Rules 3 and 12. After a whole tick, people have seen what was on each hook, tray and shelf in the
// room where they were awake as it began, and on any that they've come to count as searched.
pub fn judge_storage(was: World, now: World) {
  for who in Who.all {
    (before, after) = (was.person(who), now.person(who))
    for id, thing in was.house.things {
      :surface(on) = thing.place else continue
      if was.house.furniture.surfaces[on].kind is not :hook | :tray | :shelf { continue }

      is_marked = after.search is some(search) and search.checklist.swept.has(on)
      was_marked =
        after.stage_ticks > 1 and before.search is some(earlier) and earlier.checklist.swept.has(on)
      if is_in_room_with(was.house, who, thing.place) or (is_marked and not was_marked) {
        expect after.memory.sightings.get(id) is some(seen)
          and (seen.tick == was.tick or seen == true_sighting(was.house, thing.place, seen.tick))
      }
    }
  }
}

// Rule 6. Each tick is scored from the doormat until both things are in hand or they give up, which
// takes at most an hour. Someone who's leaving does no searching outside that time.
fn judge_score(turn: Turn, edit notes: Notes, log: Log, edit tally: Tally) {
  is_leaving = turn.was.person(turn.who).errand is :leave
  if not is_leaving or turn.lacking().is_empty() { notes.door_ticks = none }

  charged = turn.now.score.total - turn.was.score.total
  if notes.door_ticks is some(ticks) {
    expect charged == 1 and ticks < an_hour

    // It's charged to this week, and the things that they lack take turns to get the blame.
    (was, now, week) = (turn.was.score, turn.now.score, turn.was.tick / a_week)
    blamed = turn.lacking()[ticks % turn.lacking().size]
    expect now.in_week(week) == was.in_week(week) + 1
    expect now.spent_on(blamed) == was.spent_on(blamed) + 1
    blame = Blame { week, item: blamed, whereabouts: log.began[blamed] }
    tally.blamed.increment(blame)
    expect now.by_blame.get(blame) == tally.blamed[blame]
    tally.scored += 1
    has_given_up = turn.now.diary.entries.last() is some(entry)
      and (entry.who, entry.tick) == (turn.who, turn.was.tick)
      and entry.event is :went_without(_)
    notes.door_ticks = if has_given_up { none } else { ticks + 1 }
  } else {
    expect charged == 0
    if is_leaving {
      expect turn.taken() is none and turn.now.person(turn.who).search is none
      if turn.stage() is :go(:doormat) and turn.to() == Spot.doormat.cell() { notes.door_ticks = 0 }
    }
  }
}

// What the help card says that each surface holds.
fn has_room(house: House, surface: SurfaceId, item: Item) -> Bool {
  load = house.things.count(thing => thing.place == :surface(surface))
  match house.furniture.surfaces[surface].kind {
    :hook => load < 1 and item is :adas_keys | :bens_keys | :cals_bag | :dots_purse
    :tray => load < 3 and item is not :laundry
    :shelf => load < 5
    else => true
  }
}

// Whether this turn leaves a thing on the nearest suitable surface to `origin`, or is a step on the
// way there. Of two that are as near, a hook comes first, then a tray, then a shelf.
fn Turn.delivers(self, id: ThingId, origin: Cell, only_storage: Bool, edit walks: Walks) -> Bool {
  house = @was.house
  var ranks = List<((Int, Int), SurfaceId)>()
  for surface_id, surface in house.furniture.surfaces {
    order = [SurfaceKind.hook, :tray, :shelf].find(surface.kind) else 3
    if has_room(house, surface_id, house.things[id].item) and (order < 3 or not only_storage) {
      ranks.push(((walks.distance(origin, surface.cell), order), surface_id))
    }
  }

  best = ranks.map(((rank, _)) => rank).min()
  for (rank, surface) in ranks {
    if rank != best { continue }
    if @now.house.things[id].place == :surface(surface) { return true }
    if @approaches(house.furniture.surfaces[surface].cell, edit walks) { return true }
  }

  false
}

fn Turn.approaches(self, goal: Cell, edit walks: Walks) -> Bool {
  walks.distance(@to(), goal) < walks.distance(@from(), goal)
}

// The things that this turn's stage calls on them to get rid of, of which any one will do. `held`
// starts with what they've held longer, which goes first unless it's their only glasses for reading
// or their only mug for tea.
fn Turn.unwanted(self, held: [ThingId]) -> List<ThingId> {
  items = held.map(id => @was.house.things[id].item)
  is_needed = items.map(item => {
    (@was.person(@who).errand, item.noun) is (:read, "glasses") | (:tea, "mug")
  })

  match @stage() {
    :free_hands(1) if is_needed == [true, false] => [held[1]]
    :free_hands(count) if held.size + count > 2 => [held[0]]
    :fetch(wanted) if held.size == 2 and not items.any(item => wanted.has(item)) => [held[0]]
    :travel_light if items.size == 2 and items[0] == items[1] => copy held
    :travel_light => held.filter(id => @was.house.things[id].item.owner != @who)
    else => []
  }
}

// Rule 5. Someone who needs a hand makes straight for the nearest surface that has room. The only
// other time that they let go of a thing is to put it away, as near to the front door as they can.
fn judge_hands(turn: Turn, edit notes: Notes, edit log: Log, edit walks: Walks, edit tally: Tally) {
  (person, place) = (turn.was.person(turn.who), Place.hand(turn.who))
  notes.held.retain(id => turn.was.house.things[id].place == place)
  expect notes.held.size <= 2
  if person.errand is :answer | :wash | :cook | :eat and turn.stage() is :stay(_) {
    expect notes.held.is_empty()
  }

  dropped = notes.held.first_where(id => turn.now.house.things[id].place != place)
  unwanted = turn.unwanted(notes.held)
  if person.stage_ticks == 0 { notes.needed_at = none }
  if not unwanted.is_empty() {
    cell = notes.needed_at else turn.from()
    notes.needed_at = cell
    candidates = unwanted.filter(id => dropped is none or dropped == id)
    expect candidates.any(id => turn.delivers(id, turn.from(), false, edit walks))
    if dropped is some(id) {
      log.left[id] = Need { cell, errand: person.errand }
      tally.hands_freed += 1
    }
  } else if dropped is some(id) {
    expect turn.stage() is :put_away and person.errand is :tidy | :read | :call | :bins
    expect turn.delivers(id, Spot.doormat.cell(), true, edit walks)
    tally.put_away += 1
  }

  if turn.taken() is some(id) {
    notes.held.push(id)
    log.picked_up.add(id)
    log.left.swap_remove(id)
  }
}

// The items that they're searching for in this turn.
fn Turn.sought(self) -> List<Item> {
  held = @was.house.things.filter(thing => thing.place == :hand(@who))
  match @stage() {
    :gather => @lacking()
    :fetch(items)
      if held.size < 2
        and not held.any(thing => items.has(thing.item))
        and @was.person(@who).stage_ticks < twenty_minutes => copy items
    else => []
  }
}

// Where they last saw each thing that's one of these items.
fn Turn.recollections(self, items: [Item]) -> List<Recollection> {
  @was.person(@who).memory.sightings
    .map((thing, seen) => Recollection { thing, seen })
    .filter(memory => items.has(@was.house.things[memory.thing].item))
}

// Whether they stand still in this turn, at arm's length from one of these remembered places.
fn Turn.stays_beside_any(self, memories: [Recollection]) -> Bool {
  @from() == @to() and memories.any(memory => @to().gap(memory.seen.cell) <= 1)
}

fn Turn.ends_the_hour(self) -> Bool { @was.person(@who).stage_ticks == an_hour - 1 }

// Rule 4. A searcher takes what they want if it's at hand, or else finds that it's in use. Failing
// that they follow a lead, and with no lead left they go through the other surfaces.
fn judge_search(turn: Turn, edit notes: Notes, edit walks: Walks, edit tally: Tally) {
  (house, sought) = (turn.was.house, turn.sought())
  if turn.was.person(turn.who).stage_ticks == 0 { notes.search = SearchNotes {} }
  if sought.is_empty() {
    // With nothing to look for, or after 20 minutes at home, they don't go on looking.
    expect turn.now.person(turn.who).search is none
    return
  }

  edit search = notes.search
  search.still_ticks = if turn.from() == turn.to() { search.still_ticks + 1 } else { 0 }

  // A thing that they found in use is passed over until they see it lying somewhere. Where they
  // last saw any other is a lead, until they've checked it in this search.
  remembered = turn.recollections(sought)
  passed_over = remembered
    .filter(memory => search.in_use.has(memory.thing) and memory.seen.is_held)
    .map(memory => memory.thing)
  still_wanted = remembered.filter(memory => not passed_over.has(memory.thing))
  leads = still_wanted.filter(memory => not search.checked.has(memory))

  found_in_use =
    house.things_like(sought).first_where(id => turn.finds_in_use(id) and not passed_over.has(id))
  if turn.turns_up_any(sought) { expect turn.taken() is not none or found_in_use is not none }
  if turn.taken() is some(id) {
    expect sought.has(house.things[id].item)
  } else if found_in_use is some(id) {
    expect turn.from() == turn.to()
    search.in_use.push(id)
  } else if not leads.is_empty() {
    search.judge_lead(turn, leads, remembered, edit walks, edit tally)
  }

  search.has_begun = true

  // A turn that goes on something in plain view isn't spent on any surface.
  if found_in_use is not none { return }
  if turn.taken() is some(id) and is_in_plain_view(house, turn.who, house.things[id].place) {
    return
  }

  // The referee checks off a lead as early as it could be done, so they may still be busy with one.
  is_following_a_lead = not leads.is_empty() or turn.stays_beside_any(still_wanted)
  search.glance_at_storage(turn)
  if not still_wanted.is_empty() and not is_following_a_lead {
    search.judge_sweep(turn, edit walks, edit tally)
  }

  search.judge_rummaging(turn, edit tally)
}

// While there's a lead, they walk toward one, or stay to search a place that they remember.
fn SearchNotes.judge_lead(
  edit self,
  turn: Turn,
  leads: [Recollection],
  remembered: [Recollection],
  edit walks: Walks,
  edit tally: Tally,
) {
  if not @has_begun { tally.searches += 1 }
  if turn.from() == turn.to() {
    expect turn.stays_beside_any(remembered)
    @check_within_reach(turn, leads)
  } else {
    expect leads.any(lead => turn.approaches(lead.seen.cell, edit walks))
  }

  // Nobody gives up with a lead left, unless their hour is up.
  expect turn.now.person(turn.who).stage_ticks > 0 or turn.ends_the_hour()
}

// A lead is spent once they've stood by it for as long as it takes to search, and the thing isn't
// there.
fn SearchNotes.check_within_reach(edit self, turn: Turn, leads: [Recollection]) {
  house = turn.was.house
  for lead in leads {
    cell = lead.seen.cell
    if turn.to().gap(cell) > 1 { continue }
    if house.furniture.surfaces.find_where(surface => surface.cell == cell) is some(surface) {
      load = house.things.count(thing => thing.place == :surface(surface))
      effort = house.furniture.surfaces[surface].kind.rummage + load
      spent = @still_ticks + (@credit.get(surface) else 0)
      if spent < effort or house.things[lead.thing].place == :surface(surface) { continue }
    }

    @checked.push(lead)
  }
}

// The surface that they've set about searching. The referee checks that it's the right one.
fn Turn.target(self) -> SurfaceId? { @now.person(@who).search?.surface }

fn SearchNotes.glance_at_storage(edit self, turn: Turn) {
  for id in 0..turn.was.house.furniture.surfaces.size {
    if is_in_plain_view(turn.was.house, turn.who, :surface(id)) { @searched.push_unique(id) }
  }
}

// With no lead left, they make for the nearest storage that they haven't searched, and after that
// the nearest other surface, wherever it stands now. They only give up when there's none, or their
// hour is up.
fn SearchNotes.judge_sweep(self, turn: Turn, edit walks: Walks, edit tally: Tally) {
  surfaces = turn.was.house.furniture.surfaces
  var ranks = Map<SurfaceId, (Bool, Int)>()
  for id, surface in surfaces {
    if @searched.has(id) { continue }
    ranks[id] =
      (surface.kind is not :hook | :tray | :shelf, walks.distance(turn.from(), surface.cell))
  }

  target = turn.target() else {
    expect ranks.is_empty() or turn.ends_the_hour()
    return
  }

  expect ranks.has(target) and ranks.get(target) == ranks.values().min()
  cell = surfaces[target].cell
  expect if turn.from().gap(cell) == 1 {
    turn.to() == turn.from()
  } else {
    turn.approaches(cell, edit walks)
  }

  tally.swept += 1
}

// What's hidden on a surface is seen in just the tick when they've spent long enough on that one.
fn SearchNotes.judge_rummaging(edit self, turn: Turn, edit tally: Tally) {
  if @target != turn.target() {
    (@target, @effort) = (turn.target(), 0)
    if @target is some(id) and @credit.get(id) is some(ticks) and ticks > 0 {
      @effort = ticks
      tally.resumed += 1
    }
  }

  (house, target) = (turn.was.house, turn.target() else return)
  surface = house.furniture.surfaces[target]
  if turn.from().gap(surface.cell) > 1 { return }

  @effort += 1
  load = house.things.count(thing => thing.place == :surface(target))
  is_through = @effort >= surface.kind.rummage + load
  (was, now) =
    (turn.was.person(turn.who).memory.sightings, turn.now.person(turn.who).memory.sightings)
  if not is_through {
    expect now == was
    return
  }

  for id, thing in house.things {
    if thing.place == :surface(target) { expect now.get(id)?.tick == turn.was.tick }
  }

  @searched.push_unique(target)
  @credit.swap_remove(target)
  if turn.taken() is none { @effort = 0 }
}

// Whether they came across one of these items in this turn, lying at arm's length.
fn Turn.turns_up_any(self, items: [Item]) -> Bool {
  (was, now) = (@was.person(@who).memory.sightings, @now.person(@who).memory.sightings)
  now.any((id, seen) => {
    was.get(id) != seen
      and items.has(@was.house.things[id].item)
      and not seen.is_held
      and @from().gap(seen.cell) <= 1
  })
}

// Whether they can see, at arm's length, that someone is using a thing which isn't theirs to take.
fn Turn.finds_in_use(self, id: ThingId) -> Bool {
  thing = @was.house.things[id]
  thing.place is :hand(_)
    and thing.item.owner != @who
    and is_in_plain_view(@was.house, @who, thing.place)
    and @from().gap(position(@was.house, thing.place)) <= 1
}

// The diary's lines about things tell what happened in this very turn, and leave nothing out.
fn judge_diary(turn: Turn, edit tally: Tally) {
  var lines = List<Text>()
  for entry in turn.now.diary.entries {
    if (entry.who, entry.tick) != (turn.who, turn.was.tick) { continue }
    match entry.event {
      :doorbell => {}
      :went_without(item) => expect turn.lacking().has(item)
      else => lines.push(entry.text())
    }
  }

  expect lines == if turn.story() is some(story) { ["{turn.who.title} {story}."] } else { [] }
  tally.told += lines.size
}

// What there is to tell of the thing that changed place. It's only tidied away when a tidier has
// carried it to a hook, tray or shelf for that purpose.
fn Turn.story(self) -> Text? {
  (id, person) = (try @moved(), @was.person(@who))
  (item, surfaces) = (@was.house.things[id].item, @was.house.furniture.surfaces)
  owner = try item.owner
  name: Text = if owner == @who { "{owner.possessive} {item.noun}" } else { item.title() }
  if @now.house.things[id].place is :surface(to) {
    place = surfaces[to].title()
    if @stage() is not :put_away {
      return "leaves {name} on the {place} {person.errand.purpose}"
    }

    expect surfaces[to].kind is :hook | :tray | :shelf
    return if person.errand is :tidy { "tidies {name} away on the {place}" } else { none }
  }

  if person.errand is :tidy { return "picks up {name} to tidy up" }
  if person.errand is :leave and @was.house.things[id].place is :surface(from) {
    (place, ticks) = (surfaces[from].title(), person.stage_ticks + 1)
    if ticks < a_minute { return "takes {name} straight from the {place}" }
    return "finds {name} on the {place} after {calendar.duration_text(ticks)}"
  }

  if owner == @who { none } else { "borrows {name}" }
}
