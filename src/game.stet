// The player's side: eight weeks, an allowance, and what it buys.
import ./calendar
import ./family { Item }
import ./furniture { Surface, SurfaceId, SurfaceKind }
import ./plan { Cell }
import ./trails { Trails }
import ./world { World }

pub const weeks = 8
const starting_money = 30
pub const allowance = 20

pub table Ware | kind: SurfaceKind | price: Size {
  hook         | :hook             | 3
  tray         | :tray             | 6
  shelf        | :shelf            | 9
}

pub table spare_price(item: Item) -> Size {
  :adas_keys or :bens_keys       => 10
  :cals_bag or :dots_purse       => 12
  :bens_glasses or :dots_glasses => 20
  :adas_phone or :cals_phone     => 30
  :mug or :laundry               => 4
}

pub table Refusal | message: Str {
  too_dear        | "You can't afford that yet."
  no_surface      | "Put the cursor on a surface, for the spare to go on."
  no_room         | "It won't fit there."
}

// `untouched` is the same family in a house where the player did nothing, to measure them against.
pub type Game {
  pub readonly world: World,
  pub readonly untouched: World,
  pub readonly trails: Trails,
  pub readonly money: Int,
}
  // The player is never in debt.
  claim @money >= 0

pub fn Game.new(seed: Int) -> Game {
  world = World.new(seed)
  Game { world, untouched: world, trails: Trails.new(), money: starting_money }
}

pub fn Game.is_over(self) -> Bool { @world.tick >= weeks * calendar.ticks_per_week }

// The week that's being played, from 0, or the last one once it's over.
pub fn Game.week(self) -> Size { min(calendar.week(@world.tick), weeks - 1) }

// Runs one tick, unless the game is over.
pub fn Game.advance(edit self) {
  if @is_over() { return }
  @world.advance()
  @untouched.advance()
  @trails.record(@world.house)
  if @world.tick % calendar.ticks_per_week == 0 and not @is_over() { @money += allowance }
}

pub fn Game.buy_surface(edit self, ware: Ware, cell: Cell) {
  // The player pays the price and gets the furniture, or else nothing changes.
  claim if succeeds {
    @money == old @money - ware.price
      and @world.house.furniture.surfaces
        == old @world.house.furniture.surfaces + [Surface { kind: ware.kind, cell }]
  } else {
    identical(self, old self)
  }

  if @money < ware.price { fail Refusal.too_dear }
  @world.add_surface(Surface { kind: ware.kind, cell })
  @money -= ware.price
}

// Nobody is told about a spare. They have to come across it.
pub fn Game.buy_spare(edit self, item: Item, cell: Cell) {
  // The player pays the price and gets the spare, or else nothing changes.
  claim if succeeds {
    @money == old @money - spare_price(item)
      and @world.house.things.size == (old @world).house.things.size + 1
      and @world.house.things.last()?.item == item
  } else {
    identical(self, old self)
  }

  surface = @world.house.furniture.at(cell) else fail Refusal.no_surface
  if @money < spare_price(item) { fail Refusal.too_dear }
  if not @world.add_thing(item, surface) { fail Refusal.no_room }
  @money -= spare_price(item)
}

// Moving furniture is free.
pub fn Game.move_surface(edit self, id: SurfaceId, cell: Cell) { @world.move_surface(id, cell) }
