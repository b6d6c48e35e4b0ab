import random
import ./family { Who }
import ./furniture { Obstacle }
import ./referee { Referee }
import ./testing { kitchen_table, landing_shelf }

const by_the_door = Cell { x: 8, y: 17 }

test "a purchase costs its price, and one that's refused costs nothing" {
  var game = Game.new(1)
  game.buy_surface(:hook, by_the_door)
  expect game.buy_surface(:tray, by_the_door) fails Obstacle.furniture
  expect game.buy_spare(:dots_glasses, by_the_door) fails Refusal.no_room
  expect game.buy_spare(:dots_glasses, Cell { x: 9, y: 15 }) fails Refusal.no_surface
  expect game.money == 27

  game.buy_spare(:dots_glasses, kitchen_table)
  expect game.buy_surface(:shelf, Cell { x: 10, y: 17 }) fails Refusal.too_dear
  expect game.buy_spare(:adas_keys, by_the_door) fails Refusal.too_dear
  expect game.money == 7 and game.world.house.things_like([:dots_glasses]).size == 2
}

test "a sale pays two thirds of the price, once, and nothing else can be sold" {
  var game = Game.new(1)
  (ware, price) = each((Ware.hook, 2), (Ware.tray, 4), (Ware.shelf, 6))
  game.buy_surface(ware, by_the_door)
  expect game.sell_surface(by_the_door)
    == Sale { surface: Surface { kind: ware.kind, cell: by_the_door }, price }
  for cell in plan.cells.filter(cell => cell != landing_shelf) {
    expect game.sell_surface(cell) fails Refusal.not_for_sale
  }

  expect game.money == 30 - ware.price + price
  expect game.world.house.furniture.surfaces == game.untouched.house.furniture.surfaces
}

test "a piece with a spare on it isn't sold, and keeps the spare" {
  var game = Game.new(1)
  game.buy_surface(each(Ware.all), by_the_door)
  game.buy_spare(:adas_keys, by_the_door)
  before = copy game
  expect game.sell_surface(by_the_door) fails Refusal.not_empty
  expect game.money == before.money and game.world.house.things == before.world.house.things
  expect game.world.house.furniture.surfaces == before.world.house.furniture.surfaces
}

test "buying a tray and selling it at once changes nothing that the family does, at any hour" {
  var game = Game { ..Game.new(each(1..3)), money: 1000 }
  for tick in 0..2 * calendar.ticks_per_day {
    if tick % 50 == 0 and Who.all.all(who => game.world.house.body(who).cell != by_the_door) {
      game.buy_surface(:tray, by_the_door)
      _ = game.sell_surface(by_the_door)
    }

    game.advance()
    expect Who.all.all(who => game.world.person(who) == game.untouched.person(who))
  }

  expect game.world.score == game.untouched.score and game.money < 900
}

test "a player who does nothing collects seven allowances, and ties with the untouched house" {
  var game = Game.new(3)
  while not game.is_over() { game.advance() }
  game.advance()
  expect game.world.tick == 8 * 7 * 16 * 60 * 4 and game.money == 30 + 7 * 20
  expect game.world.score == game.untouched.score and game.world.score.total > 0
}

// Buys or moves something at random, which is often refused.
fn meddle(edit game: Game, edit rng: random.Rng) {
  cell = plan.cells[rng.below(plan.cells.size)]
  surfaces = copy game.world.house.furniture.surfaces
  id = rng.below(surfaces.size)
  item = Item.all[rng.below(Item.all.size)]
  {
    match rng.below(8) {
      0 => game.buy_spare(item, surfaces[id].cell)
      1 | 2 => game.buy_surface(Ware.all[rng.below(3)], cell)
      else => game.move_surface(id, cell)
    }
  } catch _ {}
}

// The player's doings tell nobody anything but a move that they watch, and take nothing from where
// it was.
fn expect_undisturbed(before: World, after: World) {
  expect after.house.things[..before.house.things.size] == before.house.things
  expect after.score == before.score
  expect Who.all.all(who => after.house.body(who) == before.house.body(who))

  var judge = Referee.new()
  judge.judge_player(before, after)
}

// What a bystander could check, between one tick and the next.
fn expect_lawful(before: World, after: World) {
  (was, now) = (before.house, after.house)
  expect now.things.map(thing => thing.item) == was.things.map(thing => thing.item)
  for who in Who.all {
    body = now.body(who)
    expect now.count_at(:hand(who)) <= 2
    expect body.cell.gap(was.body(who).cell) <= 1
    expect not body.cell.is_wall() and now.furniture.at(body.cell) is none
    if body.presence is :out {
      expect now.things_at(:hand(who)).all(id => now.things[id].item.owner == who)
    }

    if after.is_searching_to_leave(who) { expect now.count_at(:hand(who)) < 2 }

    // A belief only changes in the room that it's about.
    for id, seen in after.person(who).memory.sightings {
      if before.person(who).memory.sightings.get(id) != seen {
        expect seen.cell.room() == body.cell.room() or seen.cell.room() == was.body(who).cell.room()
      }
    }
  }

  for id, surface in now.furniture.surfaces {
    if surface.kind.capacity is some(capacity) { expect now.count_at(:surface(id)) <= capacity }
  }

  leaving =
    Who.all.count(who => before.person(who).errand is :leave and was.body(who).presence is :awake)
  expect 0 <= after.score.total - before.score.total <= leaving
}

test "the rules hold at every tick of a week, while the player meddles and all four move at once" {
  set_time_limit(120s)
  seed = each(0..6)
  var game = Game { ..Game.new(seed), money: 300 }, rng = random.new(seed)
  for _ in 0..calendar.ticks_per_week {
    if rng.below(100) == 0 {
      unmeddled = copy game.world
      meddle(edit game, edit rng)
      expect_undisturbed(unmeddled, game.world)
    }

    before = copy game.world
    game.advance()
    expect_lawful(before, game.world)
  }

  expect game.world.house.furniture.surfaces.size > 20 and game.world.house.things.size > 15
}
