// Watches the family a turn at a time, and holds them to the rules in NOTES.md. It works out who
// can see what for itself, so don't have it call the game's own versions of the rules.
import ./family { Item, Who }
import ./house { House, Place, ThingId }
import ./memory { Sighting }
import ./plan { Cell, Spot }
import ./routine { Step }
import ./world { World }

// One person's action in one tick, and the world on either side of it.
pub data Turn { who: Who, was: World, now: World }

// How often each rule came up, so that a test can tell that the referee had something to judge.
pub data Tally { watched: Int = 0, unwatched: Int = 0, scored: Int = 0 }

// What the referee keeps track of for each person.
type Notes {
  door_ticks: Int? = none,  // how long they've searched since they got to the doormat
}

pub type Referee { notes: List<Notes>, pub readonly tally: Tally }

pub fn Referee.new() -> Referee {
  Referee { notes: Who.all.map(_ => Notes {}), tally: Tally {} }
}

pub fn Referee.judge(edit self, turn: Turn) {
  edit notes = @notes[Int(turn.who)]
  judge_moves(turn)
  judge_memories(turn, edit @tally)
  judge_score(turn, edit notes, edit @tally)
}

fn Turn.step(self) -> read Step { @was.person(@who).steps[0] }

fn Turn.from(self) -> Cell { @was.house.body(@who).cell }

fn Turn.to(self) -> Cell { @now.house.body(@who).cell }

// The thing that changed place, if one did.
fn Turn.moved(self) -> ThingId? {
  for id, thing in @now.house.things {
    if thing != @was.house.things[id] { return id }
  }

  none
}

fn Turn.taken(self) -> ThingId? {
  id = try @moved()
  if @now.house.things[id].place == :hand(@who) { id } else { none }
}

// The items of their own that they aren't holding.
fn Turn.lacking(self) -> List<Item> {
  held = @was.house.things.filter(thing => thing.place == :hand(@who)).map(thing => thing.item)
  Item.all.filter(item => item.owner == @who and not held.has(item))
}

fn position(house: House, place: Place) -> Cell {
  match place {
    :hand(who) => house.body(who).cell
    :surface(id) => house.furniture.surfaces[id].cell
  }
}

// A turn is at most one step, or one thing passing into or out of their own hand at arm's length.
fn judge_moves(turn: Turn) {
  (was, now) = (turn.was.house, turn.now.house)
  expect Who.all.all(other => other == turn.who or now.body(other) == was.body(other))
  expect now.things.size == was.things.size and turn.from().gap(turn.to()) <= 1

  id = turn.moved() else return
  expect now.things[id + 1..] == was.things[id + 1..] and turn.from() == turn.to()
  expect now.things[id].item == was.things[id].item
  match (was.things[id].place, now.things[id].place) {
    (:hand(_), :hand(taker)) => expect taker == turn.who and was.things[id].item.owner == taker
    (:surface(_), :hand(taker)) => expect taker == turn.who
    (from, :surface(_)) => expect from == :hand(turn.who)
  }

  expect turn.from().gap(position(was, was.things[id].place)) <= 1
  expect turn.from().gap(position(now, now.things[id].place)) <= 1
}

fn is_in_room_with(house: House, who: Who, place: Place) -> Bool {
  house.body(who).presence is :awake
    and house.body(who).cell.room() == position(house, place).room()
}

fn is_in_plain_view(house: House, who: Who, place: Place) -> Bool {
  is_in_room_with(house, who, place) and match place {
    :hand(holder) => house.body(holder).presence is not :out
    :surface(id) => house.furniture.surfaces[id].kind is :hook | :tray | :shelf
  }
}

// Rule 3. Those in the room see a thing being moved. Anything else that someone learns is true, and
// is either in plain view, or on a surface that they're going through with their own hands.
fn judge_memories(turn: Turn, edit tally: Tally) {
  (house, moved) = (turn.now.house, turn.moved())
  for who in Who.all {
    (was, now) = (turn.was.person(who).memory.sightings, turn.now.person(who).memory.sightings)
    if moved is none and now == was { continue }

    is_rummaging = who == turn.who and turn.step() is :fetch(_) | :gather | :clear_off(_)
    for id, thing in house.things {
      truth = Sighting { cell: position(house, thing.place), tick: turn.was.tick }
      if id == moved {
        is_watching = is_in_room_with(house, who, thing.place)
        expect now.get(id) == if is_watching { truth } else { was.get(id) }
        if is_watching { tally.watched += 1 } else { tally.unwatched += 1 }
      } else if now.get(id) != was.get(id) {
        expect now.get(id) == truth
        expect is_in_plain_view(house, who, thing.place)
          or (is_rummaging and turn.from() == turn.to() and turn.from().gap(truth.cell) == 1)
      }
    }
  }
}

// Rule 3. As a tick ends, everyone takes in what's in plain view, and nothing else.
pub fn judge_glance(was: World, now: World) {
  for who in Who.all {
    for id, thing in was.house.things {
      expected = if is_in_plain_view(was.house, who, thing.place) {
        Sighting { cell: position(was.house, thing.place), tick: was.tick }
      } else {
        was.person(who).memory.sightings.get(id)
      }

      expect now.person(who).memory.sightings.get(id) == expected
    }
  }
}

// Rule 6. Each tick is scored from the doormat until both things are in hand or they give up, which
// takes at most an hour. Someone who's leaving does no searching outside that time.
fn judge_score(turn: Turn, edit notes: Notes, edit tally: Tally) {
  is_leaving = turn.was.person(turn.who).errand is :leave
  if not is_leaving or turn.lacking().is_empty() { notes.door_ticks = none }

  charged = turn.now.score.total - turn.was.score.total
  if notes.door_ticks is some(ticks) {
    expect charged == 1 and ticks < 240
    expect turn.lacking().sum(item => turn.now.score.spent_on(item) - turn.was.score.spent_on(item))
      == 1
    tally.scored += 1
    has_given_up = turn.now.diary.entries.last() is some(entry)
      and (entry.who, entry.tick) == (turn.who, turn.was.tick)
      and entry.event is :went_without(_)
    notes.door_ticks = if has_given_up { none } else { ticks + 1 }
  } else {
    expect charged == 0
    if is_leaving {
      expect turn.taken() is none and turn.now.person(turn.who).hunt is none
      if turn.step() is :go(:doormat) and turn.to() == Spot.doormat.cell() { notes.door_ticks = 0 }
    }
  }
}
