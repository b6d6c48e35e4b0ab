// Whole days of the family's life, with the referee judging every turn.
import ../referee { Referee }

// A house, its referee, and the random numbers for whatever the test does to it.
type Trial { world: World, judge: Referee, rng: Rng }

fn Trial.new(seed: Int) -> Trial {
  Trial { world: World.new(seed), judge: Referee.new(), rng: random.new(seed) }
}

fn Trial.run(edit self, days: Int, before_each_tick: fn(edit Trial)) {
  for _ in 0..days * calendar.ticks_per_day {
    before_each_tick(edit self)
    @world.advance_with(edit @judge)
  }

  expect @world.score.by_blame == @judge.tally.blamed
}

// Makes one change as the player, and has the referee judge that too.
fn Trial.change(edit self, action: fn(edit World, edit Rng)) {
  before = copy @world
  action(edit @world, edit @rng)
  @judge.judge_player(before, @world)
}

fn World.is_about_to_ring(self) -> Bool {
  var rng = copy @rng
  routine.doorbell_rings(@tick, edit rng)
}

// Runs a tick, and then plays it again a turn at a time for the referee. The replay has to end just
// as the real tick did.
fn World.advance_with(edit self, edit judge: Referee) {
  var replay = copy self
  @advance()
  referee.judge_storage(replay, self)
  judge.judge_door(replay, self, replay.is_about_to_ring())

  unseen = copy replay
  replay.everyone_looks(:glancing)
  referee.judge_glance(unseen, replay)

  judge.begin_tick(replay)
  blames = replay.blames()
  var appointments = replay.appointments()
  replay.ring_doorbell(edit appointments)
  for who in Who.all {
    earlier = copy replay
    replay.choose_errand(who, appointments[Int(who)])
    expect replay.house.things == earlier.house.things and replay.score == earlier.score
    expect replay.person(who).memory == earlier.person(who).memory

    was = copy replay
    replay.act(who, blames[Int(who)])
    judge.judge(referee.Turn { who, was, now: replay })
  }

  referee.judge_glance(replay, self)
  replay.everyone_looks(:glancing)
  expect @people == replay.people and @score == replay.score and @tick == replay.tick + 1
  expect @house.things == replay.house.things
  expect Who.all.all(who => @house.body(who) == replay.house.body(who))
}

fn World.storage(self) -> List<SurfaceId> {
  surfaces = @house.furniture.surfaces
  List.filled_by(surfaces.size, id => Size(id)).filter(id => surfaces[id].kind.is_storage())
}

// Adds or moves something at random, which is often refused.
fn World.meddle(edit self, edit rng: Rng) {
  cell = plan.cells[rng.below(plan.cells.size)]
  id = rng.below(@house.furniture.surfaces.size)
  kind = [furniture.SurfaceKind.hook, :tray, :shelf][rng.below(3)]
  match rng.below(16) {
    0 => _ = @add_thing(Item.all[rng.below(Item.all.size)], id)
    1..=4 => @add_surface(Surface { kind, cell }) catch _ {}
    else => @move_surface(id, cell) catch _ {}
  }
}

// Moves a surface that this person is searching or has searched, often within their own room.
fn World.pester(edit self, who: Who, edit rng: Rng) {
  search = @person(who).search else return
  id = (if search.rummaged > 0 { search.surface } else { rng.choice(search.checklist.swept) })
    else return
  (room, is_near) = (@house.body(who).cell.room(), rng.chance(0.6))
  cell = rng.choice(plan.cells.filter(cell => not is_near or cell.room() == room)) else return
  @move_surface(id, cell) catch _ {}
}

// Removes a hook, tray or shelf, unless there's something on it. It's often one that this person is
// making for, or the oldest, which changes the most ids.
fn World.remove_storage(edit self, who: Who, edit rng: Rng) {
  storage = @storage()
  target = storage.first_where(id => @person(who).search?.surface == id)
  id = (target else if rng.chance(0.5) { storage.first() } else { rng.choice(storage) }) else return
  is_empty = @house.things.all(thing => thing.place != :surface(id))
  expect @remove_surface(id) == is_empty
}

// Moves a hook, tray or shelf into this person's room, or adds a tray with a spare on it there.
fn World.furnish_around(edit self, who: Who, edit rng: Rng) {
  (room, surfaces) = (@house.body(who).cell.room(), copy @house.furniture.surfaces)
  cell = rng.choice(plan.cells.filter(cell => cell.room() == room)) else return
  if surfaces.size < 20 {
    @add_surface(Surface { kind: :tray, cell }) catch _ { return }
    _ = @add_thing(Item.all[rng.below(Item.all.size)], surfaces.size)
  } else {
    storage = @storage()
    @move_surface(storage[rng.below(storage.size)], cell) catch _ {}
  }
}

// Skips ahead in the world's random numbers, to where the next tick has a caller.
fn World.send_a_caller(edit self) {
  while not @is_about_to_ring() { _ = @rng.below(2) }
}

test "a referee agrees with every turn of eight days, in a bare house and in ones that keep changing" {
  set_time_limit(120s)
  seed = each(0..4)
  var trial = Trial.new(seed)
  trial.run(8, (edit now) => {
    if now.rng.below(600) < seed * seed {
      now.change((edit world, edit rng) => world.meddle(edit rng))
    }
  })

  tally = trial.judge.tally
  expect tally.watched > 500 and tally.unwatched > 500
  expect tally.scored == trial.world.score.total and trial.world.score.total > 200
  expect tally.hands_freed > 200 and tally.put_away > 20 and tally.searches > 200
  expect tally.swept > 200 and tally.told > 200
}

test "the referee agrees when the player keeps moving what people are searching" {
  set_time_limit(120s)
  var trial = Trial.new(each(0..3))
  trial.run(3, (edit now) => {
    if now.rng.chance(0.25) {
      now.change((edit world, edit rng) => world.pester(Who.all[rng.below(4)], edit rng))
    }
  })

  expect trial.judge.tally.followed > 20 and trial.judge.tally.resumed > 3
}

test "the referee agrees when storage comes and goes while all four are about" {
  set_time_limit(120s)
  var trial = Trial.new(each(0..3))
  trial.run(3, (edit now) => {
    if not now.rng.chance(0.2) { return }
    who = Who.all[now.rng.below(4)]
    now.change((edit world, edit rng) => match rng.below(12) {
      0 => world.remove_storage(who, edit rng)
      1..=6 => world.meddle(edit rng)
      else => world.pester(who, edit rng)
    })
  })

  expect trial.judge.tally.removed > 10
}

test "the referee agrees when storage is set down beside people as they wake or leave a room" {
  set_time_limit(120s)
  var trial = Trial.new(each(0..3)), searchers = 0
  trial.run(2, (edit now) => {
    for who in Who.all {
      body = now.world.house.body(who)
      is_waking = body.presence is :asleep and routine.appointment(who, now.world.tick) is not none
      is_in_doorway = body.presence is :awake and body.cell.is_doorway()
      if not is_waking and not (is_in_doorway and now.rng.chance(0.3)) { continue }

      now.change((edit world, edit rng) => world.furnish_around(who, edit rng))
      if now.world.person(who).search is not none { searchers += 1 }
    }
  })

  expect searchers > 20
}

test "the referee agrees when the doorbell keeps ringing, and does so at every appointment" {
  set_time_limit(120s)
  var trial = Trial.new(each(0..3))
  trial.world.tick = 4 * calendar.ticks_per_day  // Friday and Saturday have different timetables.
  trial.run(2, (edit now) => {
    is_due = Who.all.any(who => routine.appointment(who, now.world.tick) is not none)
    if 800 <= calendar.time_of_day(now.world.tick) < 2000 and (is_due or now.rng.chance(0.04)) {
      now.world.send_a_caller()
    }
  })

  expect trial.judge.tally.rings.has_all(Set.of(referee.Ring.all))
}
