// The family going about its day, one tick at a time.
part world/blame, world/changes, world/door, world/hands
part world/rules, world/searching, world/telling, world/tidying
part proofs/tick

import random { Rng }
import ./calendar
import ./checklist { Checklist }
import ./diary { Diary, Event }
import ./family { Item, Who }
import ./furniture { Furniture, Surface, SurfaceId }
import ./house { House, Place, Thing, ThingId }
import ./memory { Attention, Memory, Sighting }
import ./plan { Cell }
import ./routine { Errand, Stage }
import ./score { Blame, Need, Score, Whereabouts }

pub type Person {
  pub readonly memory: Memory,
  pub readonly errand: Errand = :sleep,
  pub readonly stages: List<Stage> = [:sleep],  // what's left of the errand
  pub readonly stage_ticks: Int = 0,            // how long the first of those has taken so far
  pub readonly search: Search? = none,
  newest: ThingId? = none,  // what they picked up last
  need: Need? = none,       // set while the first stage has them putting things down
}
  claim every stage in @stages { routine.belongs_in(stage, @errand) }

pub type World {
  pub readonly house: House,
  pub readonly tick: Size = 0,
  pub readonly score: Score,
  pub readonly diary: Diary,
  people: [Person; 4],
  left_for: Map<ThingId, Need> = Map(),  // the last time that each thing was left to free a hand
  rng: Rng,
}
  // No search outlasts the stage that it's for. In a whole tick, another may have begun. Removing a
  // surface renumbers stages, and has its own claim that it ends none.
  claim every method except [advance, remove_surface] {
    every someone: Who {
      @person(someone).stages == (old self).person(someone).stages
        or @person(someone).search is none
    }
  }

pub fn World.new(seed: Int) -> World {
  house = House.new()
  people = [Person { memory: Memory.new(house) }; 4]
  World { house, score: Score.new(), diary: Diary.new(), people, rng: random.new(seed) }
}

pub fn World.person(self, who: Who) -> read Person { @people[Int(who)] }

// Runs one tick, in which each person has a turn.
pub fn World.advance(edit self) {
  claim @tick == old @tick + 1

  // Nothing vanishes, appears or turns into something else as time passes.
  claim has_same_things(@house, old @house)

  // The score goes up by one for each person who's searching before leaving, and for nothing else.
  claim @score.total == old @score.total + Who.all.sum(who => time_lost(old self, who))
  claim is_charged_fairly(old self, @score)

  // Two people never answer the door at once.
  claim if has_one_answerer_at_most(old self) { has_one_answerer_at_most(self) }

  // People see what's on show in their room, and nothing that's out of their sight.
  claim has_noticed_storage(old self, self)
  claim has_seen_all_on_show(self, old @tick)
  claim stays_hidden(old self, self)
  claim is_local_news(old self, self)

  // The player may have changed a room, and a search counts the storage in its room as checked.
  @everyone_looks(:glancing)
  blames = @blames()  // This comes first, since a turn may move the thing that's blamed.
  var appointments = @appointments()
  @ring_doorbell(edit appointments)
  for turn, who in Who.all {
    invariant is_scored_so_far(old self, self, turn)
    invariant is_seen_so_far(old self, self, turn)
    invariant will_have_one_answerer_at_most(self, appointments, turn)
      or not has_one_answerer_at_most(old self)

    @choose_errand(who, appointments[turn])
    @act(who, blames[turn])
  }

  @everyone_looks(:glancing)
  @tick += 1
}

// What each person's timetable has them drop everything for in this tick, if anything.
fn World.appointments(self) -> [Errand?; 4] {
  claim every who: Who { result[Int(who)] == routine.appointment(who, @tick) }

  var appointments: [Errand?; 4] = [none; 4]
  for who in Who.all { appointments[Int(who)] = routine.appointment(who, @tick) }
  appointments
}

// People carry on with what they're doing, unless they have an appointment or have finished it.
fn World.choose_errand(edit self, who: Who, appointment: Errand?) {
  // Only the doorbell sends anyone to the door.
  proved require appointment != :answer
  claim if @person(who).errand is :answer {
    (old self).person(who).errand is :answer and appointment is none
  }

  // An appointment ends a search before leaving, and no errand starts with one.
  claim is_held_up(self, who) == (is_held_up(old self, who) and appointment is none)
  claim every other: Who {
    other == who or identical(@person(other), (old self).person(other))
  }

  claim nobody_moves_or_learns(old self, self)

  if appointment is some(errand) { @begin(who, errand) }
  if @person(who).stages.is_empty() { @begin(who, routine.pastime(who, edit @rng)) }
}

// Drops whatever this person was doing.
fn World.begin(edit self, who: Who, errand: Errand) {
  // The next search inherits nothing from one that's interrupted.
  claim @person(who).search is none

  stages = routine.stages(errand, who, @house.furniture, edit @rng)
  edit person = @people[Int(who)]
  (person.errand, person.stages, person.stage_ticks, person.search) = (errand, stages, 0, none)
  person.need = none
  @house.set_presence(who, :awake)
}

type Progress = busy | done | abandoned

// Spends one tick on the first stage of this person's errand.
fn World.act(edit self, who: Who, blame: Blame?) {
  // The score goes up by one if this is a search before leaving, and otherwise stays as it was.
  claim @score.total == old @score.total + if is_held_up(old self, who) { 1 } else { 0 }

  claim only_charges(old @score, @score, blame)

  // Someone who's leaving never gets hold of a thing in time that isn't scored.
  claim if (old self).person(who).errand is :leave and @score.total == old @score.total {
    takes_nothing(old @house, @house, who)
  }

  // They only move what they can, and nobody learns where a thing is but by seeing it.
  spec is_searching = (old self).person(who).stages[0] is :fetch(_) | :gather | :clear_off(_)
  claim is_fair_turn(old self, self, who, may_rummage: is_searching)

  // Unless they're putting it away, whatever they put down goes on the nearest surface with room.
  claim (old self).person(who).stages[0] is :put_away or is_left_nearest(old @house, @house, who)

  // Until they put it away, they never let go of the only glasses or mug that their errand needs.
  claim (old self).person(who).stages[0] is :put_away or stays_equipped(old self, @house, who)

  // Nobody else's stages change, nor whether they lack something, and nobody takes up another
  // errand.
  claim every other: Who {
    other == who or @person(other).stages == (old self).person(other).stages
  }

  claim every other: Who {
    other == who
      or lacks_something(@house.things, other) == lacks_something(old @house.things, other)
  }

  claim every anyone: Who { @person(anyone).errand == (old self).person(anyone).errand }

  stage = @person(who).stages[0]
  progress: Progress = match stage {
    :go(spot) => {
      @house.step_toward(who, spot.cell())
      done_if(@house.body(who).cell == spot.cell())
    }
    :stay(ticks) => done_if(@person(who).stage_ticks >= ticks)
    :free_hands(count) => @free_hands(who, count)
    :fetch(items) => @fetch(who, items)
    :clear_off(surface) => @clear_off(who, surface)
    :put_away => @put_away(who)
    :travel_light => @travel_light(who)
    :gather => @gather(who, blame)
    :stay_out => {
      @house.set_presence(who, :out)
      :busy
    }
    :sleep => {
      @house.set_presence(who, :asleep)
      :busy
    }
  }

  // Stating this before the bookkeeping keeps the proof quick.
  prove is_fair_turn(old self, self, who, may_rummage: is_searching)

  edit person = @people[Int(who)]
  match progress {
    :busy => person.stage_ticks += 1
    :done => _ = person.stages.remove(0)
    :abandoned => person.stages.clear()
  }

  if progress is not :busy {
    (person.stage_ticks, person.search, person.need) = (0, none, none)
  }
}

fn done_if(is_done: Bool) -> Progress {
  if is_done { :done } else { :busy }
}

// Memory decides who is really in a position to see anything.
fn World.everyone_looks(edit self, attention: Attention) {
  claim every who: Who {
    every id in 0..@house.things.size {
      if memory.can_see(@house, who, id, attention) {
        has_seen(self, who, id, @tick)
      } else {
        last_seen(self, who, id) == last_seen(old self, who, id)
      }
    }
  }

  for who in Who.all { @people[Int(who)].memory.look(@house, who, attention, @tick) }
}
