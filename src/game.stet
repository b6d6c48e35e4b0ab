// The player's side: eight weeks, an allowance, and what it buys.
import ./calendar
import ./family { Item, Who }
import ./furniture { Surface, SurfaceId, SurfaceKind }
import ./house { Thing, ThingId }
import ./plan { Cell }
import ./trails { Trails }
import ./world { World }

pub const weeks = 8
const starting_money = 30
pub const allowance = 20

pub table Ware | kind: SurfaceKind | price: Size {
  hook         | :hook             | 3
  tray         | :tray             | 6
  shelf        | :shelf            | 9
}

pub table spare_price(item: Item) -> Size {
  :adas_keys or :bens_keys       => 10
  :cals_bag or :dots_purse       => 12
  :bens_glasses or :dots_glasses => 20
  :adas_phone or :cals_phone     => 30
  :mug or :laundry               => 4
}

pub table Refusal | message: Str {
  too_dear        | "You can't afford that yet."
  no_surface      | "Put the cursor on a surface, for the spare to go on."
  no_room         | "It won't fit there."
  not_for_sale    | "Put the cursor on a hook, tray or shelf to sell it."
  not_empty       | "That can't be sold until it's empty."
}

pub data Sale { surface: Surface, price: Size }

// `untouched` is the same family in a house where the player did nothing, to measure them against.
pub type Game {
  pub readonly world: World,
  pub readonly untouched: World,
  pub readonly trails: Trails,
  pub readonly money: Int,
}
  // The player is never in debt.
  claim @money >= 0

  // Two people never answer the door at once.
  claim world.has_one_answerer_at_most(@world)

  // Nothing that the player does moves anyone or changes the score.
  claim every method except [advance] {
    @world.tick == old @world.tick
      and @world.score == old @world.score
      and identical(@untouched, old @untouched)
      and every who: Who { @world.house.body(who) == (old @world).house.body(who) }
  }

  // Apart from moving furniture, nothing that the player does tells anyone anything. A sale
  // renumbers surfaces, and has its own claim that it changes nothing else about anyone.
  claim every method except [advance, move_surface, sell_surface] {
    every who: Who { identical(@world.person(who), (old @world).person(who)) }
  }

pub fn Game.new(seed: Int) -> Game {
  world = World.new(seed)
  Game { world, untouched: world, trails: Trails.new(), money: starting_money }
}

pub fn Game.is_over(self) -> Bool { @world.tick >= weeks * calendar.ticks_per_week }

pub fn Game.is_in_progress(self) -> Bool { @world.tick > 0 and not @is_over() }

// The week that's being played, from 0, or the last one once it's over.
pub fn Game.week(self) -> Size { min(calendar.week(@world.tick), weeks - 1) }

// The latest week in which the clock has run, or the first before it has run at all.
pub fn Game.latest_week(self) -> Size { calendar.week(max(@world.tick - 1, 0)) }

// Runs one tick, unless the game is over.
pub fn Game.advance(edit self) {
  // Time alone adds or loses no thing, moves no furniture and costs no money.
  claim world.has_same_things(@world.house, old @world.house)
  claim identical(@world.house.furniture, old @world.house.furniture)
  claim @money == old @money or @money == old @money + allowance
  claim @world.tick == old @world.tick + if (old self).is_over() { 0 } else { 1 }

  if @is_over() { return }
  @world.advance()
  @untouched.advance()
  @trails.record(@world.house)
  if @world.tick % calendar.ticks_per_week == 0 and not @is_over() { @money += allowance }
}

pub fn Game.buy_surface(edit self, ware: Ware, cell: Cell) {
  // The player pays the price and gets the furniture, or else nothing changes.
  claim if succeeds {
    @money == old @money - ware.price
      and @world.house.furniture.surfaces
        == old @world.house.furniture.surfaces + [Surface { kind: ware.kind, cell }]
      and @world.house.things == old @world.house.things
  } else {
    identical(self, old self)
  }

  if @money < ware.price { fail Refusal.too_dear }
  @world.add_surface(Surface { kind: ware.kind, cell })
  @money -= ware.price
}

// A hook, tray or shelf sells for two thirds of what it costs to buy.
pub fn Game.sell_surface(edit self, cell: Cell) -> Sale {
  // It's sold just if there's a hook, tray or shelf on that cell, with nothing on it.
  spec before = old @world.house
  claim succeeds
    == (before.furniture.at(cell) is some(id)
      and before.furniture.surfaces[id].kind is :hook | :tray | :shelf
      and every thing in before.things { thing.place != :surface(id) })

  // The player is paid once, that piece is gone, no thing moves and nobody is told. Or else nothing
  // changes.
  claim if succeeds {
    @money == old @money + result.price
      and (result.surface.kind, result.price) is (:hook, 2) | (:tray, 4) | (:shelf, 6)
      and result.surface.cell == cell
      and before.furniture.at(cell) is some(id)
      and before.furniture.surfaces[id] == result.surface
      and house.is_one_removal(before, @world.house, id)
      and every who: Who {
        world.carries_on((old @world).person(who), @world.person(who), id)
      }
  } else {
    identical(self, old self)
  }

  id = @world.house.furniture.at(cell) else fail Refusal.not_for_sale
  surface = @world.house.furniture.surfaces[id]
  ware = Ware.all.first_where(each => each.kind == surface.kind) else fail Refusal.not_for_sale
  if not @world.remove_surface(id) { fail Refusal.not_empty }

  price = ware.price * 2 / 3
  @money += price
  Sale { surface, price }
}

// Nobody is told about a spare. They have to come across it.
pub fn Game.buy_spare(edit self, item: Item, cell: Cell) {
  // It's sold just if the player can afford it, and there's a surface on that cell with room.
  claim succeeds
    == (old @money >= spare_price(item)
      and (old @world).house.furniture.at(cell) is some(id)
      and (old @world).house.has_room(id, item))

  // The player pays the price, the spare is on that surface, and all else stays where it was. Or
  // else nothing changes.
  claim if succeeds {
    @money == old @money - spare_price(item)
      and identical(@world.house.furniture, old @world.house.furniture)
      and @world.house.things.last()?.place is some(:surface(id))
      and @world.house.furniture.surfaces[id].cell == cell
      and @world.house.things == old @world.house.things + [Thing { item, place: :surface(id) }]
  } else {
    identical(self, old self)
  }

  surface = @world.house.furniture.at(cell) else fail Refusal.no_surface
  if @money < spare_price(item) { fail Refusal.too_dear }
  if not @world.add_thing(item, surface) { fail Refusal.no_room }
  @money -= spare_price(item)
}

// Moving furniture is free.
pub fn Game.move_surface(edit self, id: SurfaceId, cell: Cell) {
  require id < @world.house.furniture.surfaces.size

  // That surface is on that cell with the same things on it, and all else stays where it was. Or
  // else nothing changes.
  spec surfaces = old @world.house.furniture.surfaces
  claim if succeeds {
    @money == old @money
      and @world.house.furniture.surfaces
        == surfaces.with_item_at(id, Surface { kind: surfaces[id].kind, cell })
      and @world.house.things == old @world.house.things
  } else {
    identical(self, old self)
  }

  // Those who are there to see it set down follow it, and nobody else is told anything.
  claim if succeeds {
    every who: Who {
      world.is_told_fairly(old @world, @world, who, surfaces[id].cell, cell)
    }
  }

  // It never sends anyone back after a memory that they've ruled out.
  claim every who: Who {
    every thing: ThingId {
      if world.is_ruled_out((old @world).person(who), thing) {
        world.is_ruled_out(@world.person(who), thing)
      }
    }
  }

  @world.move_surface(id, cell)
}
