// Draws the house from above. A cell is three columns wide, which fits a person and both hands.
import extra/tui { Frame, Style }
import ./family { Item, Who }
import ./furniture { SurfaceKind }
import ./house { House, Thing, ThingId }
import ./look { Rgb }
import ./plan { Cell, Direction }
import ./trails { Trails }

// The outer walls only need the middle column of their cells.
pub const columns = plan.span * 3 - 2
pub const rows = plan.span

// The names that are written in the walls, each with its column and row.
const labels: List<(Text, Int, Int)> = [
  ("Ada & Ben", 2, 0),
  ("Cal", 20, 0),
  ("Dot", 38, 0),
  ("utility", 1, 5),
  ("bath", 44, 5),
  ("kitchen", 2, 18),
  ("living room", 35, 18),
]

// The line that joins a cell to its neighbors in these directions.
table junction(up: Bool, down: Bool, left: Bool, right: Bool) -> Str {
  true  | true  | true  | true  => "─┼─"
  true  | true  | true  | false => "─┤ "
  true  | true  | false | true  => " ├─"
  true  | false | true  | true  => "─┴─"
  false | true  | true  | true  => "─┬─"
  true  | false | true  | false => "─╯ "
  true  | false | false | true  => " ╰─"
  false | true  | true  | false => "─╮ "
  false | true  | false | true  => " ╭─"
  false | false | _     | _     => "───"
  _     | _     | false | false => " │ "
}

fn line_through(cell: Cell, is_joined: fn(Cell) -> Bool) -> Str {
  joins = Direction.all.filter(way => cell.toward(way) is some(next) and is_joined(next))
  junction(joins.has(:up), joins.has(:down), joins.has(:left), joins.has(:right))
}

// `offset` is 0, 1 or 2 for the left, middle or right of the cell.
fn put(edit frame: Frame, cell: Cell, offset: Int, text: Str, style: Style) {
  frame.put(cell.x * 3 - 1 + offset, cell.y, text, style)
}

fn floor_at(cell: Cell) -> Rgb {
  if cell.room() is some(room) { look.floor_color(room) } else { look.night }
}

// If an item is `followed`, only its trails are drawn, in full.
pub fn draw(house: House, paths: Trails, followed: Item?) -> Frame {
  var frame = Frame.new((columns, rows))
  draw_rooms(edit frame)
  if followed is some(item) {
    for id in house.things_like([item]) { draw_thread(edit frame, paths.path(id), item) }
  } else {
    draw_footprints(edit frame, house, paths)
  }

  draw_furniture(edit frame, house)
  for who in Who.all { draw_person(edit frame, house, who) }
  frame
}

// The cursor shows the shape of any furniture that's being moved.
pub fn draw_cursor(edit frame: Frame, cell: Cell, lifted: SurfaceKind?) {
  style = look.style(look.night, look.ink, bold: true)
  if lifted is some(kind) {
    return put(edit frame, cell, 0, look.surface_look(kind).0, style)
  }

  put(edit frame, cell, 0, "[", style)
  put(edit frame, cell, 2, "]", style)
}

// Lights up a thing, even if it's at the bottom of a pile.
pub fn highlight(edit frame: Frame, house: House, id: ThingId) {
  Thing { item, place } = house.things[id]
  offset = match place {
    :hand(who) if house.body(who).presence is :out => return
    :hand(_) => if house.things_at(place)[0] == id { 0 } else { 2 }
    :surface(_) => 1
  }

  (symbol, color) = look.item_look(item)
  put(edit frame, house.cell_of(place), offset, symbol, look.style(look.night, color, bold: true))
}

// Marks where a thing's owner wrongly believes it to be.
pub fn draw_belief(edit frame: Frame, cell: Cell, offset: Int = 1) {
  put(edit frame, cell, offset, "?", look.style(look.night, look.alarm, bold: true))
}

// A trouble spot's number covers whatever is there, but a belief moves aside for it.
pub fn draw_number(edit frame: Frame, cell: Cell, number: Int, has_belief: Bool) {
  put(edit frame, cell, 1, "{number}", look.spot_style())
  if has_belief { draw_belief(edit frame, cell, offset: 2) }
}

// Someone who's searching has a question mark in their right hand, which is always free.
pub fn draw_worry(edit frame: Frame, house: House, who: Who) {
  cell = house.body(who).cell
  put(edit frame, cell, 2, "?", look.style(look.alarm, floor_at(cell), bold: true))
}

fn draw_rooms(edit frame: Frame) {
  for cell in plan.cells {
    shape = if cell.is_wall() { line_through(cell, next => next.is_wall()) } else { "   " }
    put(edit frame, cell, 0, shape, look.style(look.plaster, floor_at(cell)))
  }

  for (name, column, row) in labels { frame.put(column, row, " {name} ", look.style(look.faint)) }
}

const footprints = 48

// A trail fades from its newest cell, whose `age` is 0, to the end of its `length`.
fn trail_style(item: Item, cell: Cell, age: Int, length: Int) -> Style {
  floor = floor_at(cell)
  look.style(look.fade(look.item_look(item).1, floor, 95 - 70 * age / length), floor)
}

// The end of every trail, as dots. Each item keeps to one of a cell's three columns, so that
// trails can run side by side, and newer dots cover older ones.
fn draw_footprints(edit frame: Frame, house: House, paths: Trails) {
  for age in reverse 0..footprints {
    for id, thing in house.things {
      path = paths.path(id)
      length = if thing.item.owner is none { footprints / 4 } else { footprints }
      if age >= min(length, path.size) { continue }

      cell = path[path.size - 1 - age]
      dot = if age < length / 2 { "•" } else { "·" }
      put(edit frame, cell, Int(thing.item) % 3, dot, trail_style(thing.item, cell, age, length))
    }
  }
}

// One whole trail, as a line that joins up wherever the thing went from cell to cell.
fn draw_thread(edit frame: Frame, path: [Cell], item: Item) {
  var links = Set<(Cell, Cell)>()
  for at in 1..max(path.size, 1) {
    links.extend([(path[at - 1], path[at]), (path[at], path[at - 1])])
  }

  for at, cell in path {
    shape = line_through(cell, next => links.has((cell, next)))
    put(edit frame, cell, 0, shape, trail_style(item, cell, path.size - 1 - at, trails.longest))
  }
}

fn draw_furniture(edit frame: Frame, house: House) {
  for spot in plan.Spot.all {
    floor = floor_at(spot.cell())
    put(
      edit frame,
      spot.cell(),
      0,
      look.spot_shape(spot),
      look.style(look.fade(look.plaster, floor, 45), floor),
    )
  }

  for id, surface in house.furniture.surfaces {
    (shape, color) = look.surface_look(surface.kind)
    outline = look.fade(look.ink, color, if surface.kind.is_storage() { 70 } else { 30 })
    put(edit frame, surface.cell, 0, shape, look.style(outline, color))

    pile = house.things_at(:surface(id))
    for slot, thing in pile.first_items(3) {
      draw_thing(edit frame, house, thing, surface.cell, [1, 0, 2][slot], color)
    }

    if pile.size > 3 {
      put(edit frame, surface.cell, 2, "+", look.style(look.ink, color))
    }
  }
}

fn draw_thing(
  edit frame: Frame,
  house: House,
  id: ThingId,
  cell: Cell,
  offset: Int,
  background: Rgb,
) {
  (symbol, color) = look.item_look(house.things[id].item)
  put(edit frame, cell, offset, symbol, look.style(color, background, bold: true))
}

fn draw_person(edit frame: Frame, house: House, who: Who) {
  body = house.body(who)
  (initial, color, floor) = (who.title.first_bytes(1), look.person_color(who), floor_at(body.cell))
  match body.presence {
    :out => {}
    :asleep => put(edit frame, body.cell, 1, initial.lower_ascii(), look.style(color, floor))
    :awake => {
      put(edit frame, body.cell, 1, initial, look.style(look.night, color, bold: true))
      for hand, thing in house.things_at(:hand(who)) {
        draw_thing(edit frame, house, thing, body.cell, hand * 2, floor)
      }
    }
  }
}
