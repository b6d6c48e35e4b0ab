// The parts of the house that never change: its walls, its rooms and the spots where people stop.

// The house is a square of this many cells each way.
pub const span = 19

pub type Coordinate = Int where 0 <= it < span
pub data Cell { x: Coordinate, y: Coordinate }

pub table Direction | dx: Int | dy: Int {
  up                | 0       | -1
  down              | 0       | 1
  left              | -1      | 0
  right             | 1       | 0
}

pub table Room | letter: u8 | title: Str {
  main_bedroom | 'a'        | "main bedroom"
  cals_room    | 'c'        | "small bedroom"
  dots_room    | 'd'        | "back bedroom"
  utility      | 'u'        | "utility room"
  landing      | 'p'        | "landing"
  bathroom     | 'b'        | "bathroom"
  kitchen      | 'k'        | "kitchen"
  hall         | 'h'        | "hall"
  living_room  | 'l'        | "living room"
}

// Each floor cell has its room's letter. A capital is a doorway.
const drawing = [
  "###################",
  "#aaaaa#ccccc#ddddd#",
  "#aaaaa#ccccc#ddddd#",
  "#aaaaa#ccccc#ddddd#",
  "#aaaaa#ccccc#ddddd#",
  "#####A###C###D#####",
  "#uuu#ppppppppp#bbb#",
  "#uuuUpppppppppBbbb#",
  "#uuu#ppppppppp#bbb#",
  "##U######H#########",
  "#kkkkkk#hhh#llllll#",
  "#kkkkkk#hhh#llllll#",
  "#kkkkkk#hhh#llllll#",
  "#kkkkkkKhhhLllllll#",
  "#kkkkkk#hhh#llllll#",
  "#kkkkkk#hhh#llllll#",
  "#kkkkkk#hhh#llllll#",
  "#kkkkkk#hhh#llllll#",
  "#########H#########",
]

// The places where people stand, sit or lie. Furniture can't go on them.
pub table Spot | x: Coordinate | y: Coordinate | title: Str {
  front_door   | 9             | 18            | "the front door"
  doormat      | 9             | 17            | "the doormat"
  adas_pillow  | 2             | 2             | "Ada's pillow"
  bens_pillow  | 2             | 3             | "Ben's pillow"
  cals_pillow  | 7             | 2             | "Cal's pillow"
  dots_pillow  | 17            | 2             | "Dot's pillow"
  desk_chair   | 11            | 3             | "Cal's chair"
  rocker       | 17            | 4             | "Dot's rocking chair"
  washing      | 2             | 6             | "the mat by the washer"
  bins         | 1             | 8             | "the bins"
  bath         | 17            | 7             | "the bath mat"
  kettle       | 2             | 11            | "the mat by the kettle"
  stove        | 2             | 13            | "the mat by the stove"
  north_chair  | 4             | 14            | "a kitchen chair"
  west_chair   | 3             | 15            | "a kitchen chair"
  east_chair   | 5             | 15            | "a kitchen chair"
  south_chair  | 4             | 16            | "a kitchen chair"
  sofa_left    | 14            | 17            | "a seat on the sofa"
  sofa_right   | 16            | 17            | "a seat on the sofa"
  armchair     | 17            | 11            | "the armchair"
}

pub const cells = List.filled_by(span * span, index => Cell { x: index % span, y: index / span })

// A proof can't work through a table this long, so the build does.
const are_cells_in_order: Bool = is_in_order(cells)

fn is_in_order(list: [Cell]) -> Bool {
  every at in 0..list.size { list[at].index() == at }
}

pub proof fn lists_every_cell() {
  claim every cell: Cell { cells[cell.index()] == cell }

  prove are_cells_in_order
  prove is_in_order(cells)
}

const rooms = cells.map(cell => room_with_letter(cell.letter().lower_ascii()))

fn room_with_letter(letter: u8) -> Room? { Room.all.first_where(room => room.letter == letter) }

fn Cell.letter(self) -> u8 { drawing[@y][@x] }

// This cell's position in `cells`.
pub fn Cell.index(self) -> Size { @y * span + @x }

// Returns none for a wall.
pub fn Cell.room(self) -> Room? { rooms[@index()] }

pub fn Cell.is_wall(self) -> Bool { @room() is none }

pub fn Cell.is_doorway(self) -> Bool { @letter() is 'A'..='Z' }

pub fn Cell.spot(self) -> Spot? { Spot.all.first_where(spot => spot.cell() == self) }

// Returns none at the edge of the plan.
pub fn Cell.toward(self, direction: Direction) -> Cell? {
  Cell { x: try Coordinate.of(@x + direction.dx), y: try Coordinate.of(@y + direction.dy) }
}

pub fn Cell.neighbors(self) -> List<Cell> {
  claim every cell: Cell { result.has(cell) == (@gap(cell) == 1) }

  Direction.all.filter_map(each => @toward(each))
}

// The number of steps to another cell if nothing were in the way.
pub fn Cell.gap(self, other: Cell) -> Int { (@x - other.x).abs() + (@y - other.y).abs() }

pub fn Cell.can_reach(self, other: Cell) -> Bool { @gap(other) <= 1 }

pub fn Spot.cell(self) -> Cell { Cell { x: @x, y: @y } }

test "every cell of the drawing is a wall or in a room" {
  expect drawing.size == span and drawing.all(row => row.size == span)
  expect cells.all(cell => cell.is_wall() == (cell.letter() == '#'))
}

test "each spot has a floor cell to itself" {
  spot = each(Spot.all)
  expect not spot.cell().is_wall() and spot.cell().spot() == spot
}

test "one room only leads to another through a doorway" {
  for cell in cells.filter(cell => not cell.is_wall() and not cell.is_doorway()) {
    expect cell.neighbors()
      .all(next => next.is_wall() or next.is_doorway() or next.room() == cell.room())
  }
}
