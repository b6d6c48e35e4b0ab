import ./testing { grab, id_of, landing_shelf, surface_id_at, walk }

const kitchen_corner = Cell { x: 6, y: 10 }

// From 20:00 until Dot's bedtime, nobody has an appointment and the doorbell doesn't ring.
const evening = (13 * 60 + 15) * calendar.ticks_per_minute
const evening_ticks = 90 * calendar.ticks_per_minute

// Skips to the next evening, and has everyone else stand still, so that nothing interrupts this
// person or moves their things.
fn World.clear_the_evening_for(edit self, who: Who) {
  @tick = (@tick / calendar.ticks_per_day + 1) * calendar.ticks_per_day + evening
  for other in Who.all.filter(other => other != who) {
    @people[Int(other)].stages = [:stay(Int.max_value())]
  }
}

// Runs a clear evening until this person has finished their stages or gone out, or for at most
// `ticks`. Returns the cells that they pass through.
fn World.play_out(edit self, who: Who, ticks: Int = evening_ticks) -> List<Cell> {
  @clear_the_evening_for(who)

  var path = List<Cell>()
  while path.size < ticks
      and not @person(who).stages.is_empty()
      and @house.body(who).presence is :awake {
    @advance()
    path.push(@house.body(who).cell)
  }

  expect path.size < evening_ticks
  path
}

// Wakes one person, and starts them on these stages as part of the errand that they're on.
fn World.assign(edit self, who: Who, stages: List<Stage>) {
  @begin(who, @person(who).errand)
  @people[Int(who)].stages = stages
}

fn World.perform(edit self, who: Who, stages: List<Stage>) -> List<Cell> {
  @assign(who, stages)
  @play_out(who)
}

// Sends one person out of the house, by the game's own routine.
fn World.go_out(edit self, who: Who) {
  @begin(who, :leave)
  _ = @play_out(who)
  expect @house.body(who) == house.Body { cell: plan.Spot.front_door.cell(), presence: :out }
}

// Plays on until the search has cost this many ticks.
fn World.search_until(edit self, who: Who, score: Int) {
  while @score.total < score { _ = @play_out(who, ticks: 1) }
}

fn World.move_from(edit self, from: Cell, to: Cell) {
  @move_surface(surface_id_at(@house, from), to)
}

fn World.belief(self, who: Who, item: Item) -> Cell? {
  @person(who).memory.sightings.get(id_of(@house, item))?.cell
}

fn World.cell_of(self, item: Item) -> Cell {
  @house.cell_of(@house.things[id_of(@house, item)].place)
}

fn World.held_by(self, who: Who) -> List<Item> {
  @house.things_at(:hand(who)).map(id => @house.things[id].item)
}

fn left_at(spot: plan.Spot, errand: Errand) -> Whereabouts {
  :left(Need { cell: spot.cell(), errand })
}

// Ben is about to leave, and lacks only his keys. The only shelf is in the hall, where he can see
// it.
fn ben_without_his_keys() -> World {
  var world = World.new(1)
  grab(edit world.house, :ben, :bens_glasses)
  walk(edit world.house, :ben, plan.Spot.doormat.cell())
  world.move_from(landing_shelf, Cell { x: 8, y: 17 })
  world.begin(:ben, :leave)
  world
}

// Ben sits in the armchair, holding Dot's purse and Cal's phone.
fn ben_in_the_armchair() -> World {
  var world = World.new(1)
  world.begin(:ben, :rest)
  _ = world.perform(:ben, [:fetch([:dots_purse]), :fetch([:cals_phone]), :go(:armchair)])
  world
}

test "every day ends with everyone asleep and empty-handed" {
  var world = World.new(each(1..4))
  for _ in 0..7 {
    for _ in 0..calendar.ticks_per_day { world.advance() }
    expect Who.all.all(who => world.house.body(who).presence is :asleep)
    expect world.house.things.all(thing => thing.place is :surface(_))
  }
}

test "trays by the door, seats and beds save the family a quarter of its searching" {
  var bare = World.new(7), furnished = World.new(7)
  cells: List<(plan.Coordinate, plan.Coordinate)> = [
    (8, 17),
    (10, 17),
    (10, 16),
    (13, 17),
    (17, 10),
    (17, 3),
    (17, 8),
    (7, 3),
    (2, 1),
    (3, 14),
  ]
  for (x, y) in cells {
    furnished.house.add_surface(Surface { kind: :tray, cell: Cell { x, y } })
  }

  for _ in 0..4 * calendar.ticks_per_week {
    bare.advance()
    furnished.advance()
  }

  expect furnished.score.total < bare.score.total * 3 / 4
}
