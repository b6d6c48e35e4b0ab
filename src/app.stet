// The state of the interface, and what the player can do to it.
import ./calendar
import ./family { Item }
import ./furniture { Obstacle, SurfaceId }
import ./game { Game, Refusal, Sale, Ware }
import ./plan { Cell, Direction }
import ./trouble { Period, Scope }

// Every `interval`, the game runs this many ticks.
pub table Speed | interval: Duration | ticks: Int {
  stroll        | 160ms              | 1
  walk          | 40ms               | 1
  hours         | 40ms               | 5
  days          | 40ms               | 24
  weeks         | 40ms               | 96
}

// A panel that's laid over the game, until a key closes it.
pub type Card = help | report

// What the status line says until the next key. A new message replaces the one that was showing.
pub type Message =
  | refusal(Text)  // why the last key didn't do its job
  | sale(Sale)
  | week_ended
  | quit_question

// At the end of a week, the game stops until the player lets it go on.
pub type Pace = running | paused | stopped

pub data App {
  seed: Int,
  game: Game,
  card: Card? = :help,
  message: Message? = none,
  speed: Speed = :walk,
  pace: Pace = :running,
  cursor: Cell = Cell { x: 8, y: 17 },
  followed: Item? = none,
  lifted: SurfaceId? = none,  // It stays where it is, and in use, until it's set down.
  viewed: Period? = none,     // whose trouble spots are showing
}

pub fn App.new(seed: Int) -> App { App { seed, game: Game.new(seed) } }

pub fn App.is_running(self) -> Bool {
  @pace is :running and @card is none and @message != :quit_question and not @game.is_over()
}

// Runs the ticks of one of the timer's intervals.
pub fn App.run_clock(edit self) {
  // The clock never passes the end of a week, and it's no longer running if it has got there.
  spec week_end = (calendar.week(old @game.world.tick) + 1) * calendar.ticks_per_week
  claim @game.world.tick <= week_end
  claim if @game.world.tick == week_end { @pace is :stopped or @game.is_over() }
  claim if old @pace is not :running or old @card is not none or old @message == :quit_question {
    identical(self, old self)
  }

  for _ in 0..@speed.ticks {
    invariant @game.world.tick < week_end or @pace is :stopped or @game.is_over()

    if not @is_running() { return }
    @game.advance()
    if @game.world.tick % calendar.ticks_per_week == 0 { @end_week() }
  }
}

fn App.end_week(edit self) {
  claim identical(@game, old @game)

  if @game.is_over() {
    (@card, @lifted) = (:report, none)
  } else {
    (@pace, @viewed, @message) = (:stopped, :week(@game.latest_week()), :week_ended)
  }
}

pub fn App.pause_or_go_on(edit self) {
  claim identical(@game, old @game)

  if @pace is :stopped { @viewed = none }
  @pace = if @pace is :running { :paused } else { :running }
}

// Only the report can have a message under it, from a key that was pressed just before the game
// ended. A sale goes with the report, but a refusal waits for one more key.
pub fn App.close_card(edit self) {
  @card = none
  if @message is some(:sale(_)) { @message = none }
}

pub fn App.ask_to_quit(edit self) { (@card, @message) = (none, :quit_question) }

fn App.refuse(edit self, reason: Str) { @message = :refusal(reason) }

pub fn App.play_again(edit self) { self = App { ..App.new(@seed + 1), card: none } }

// `change` is 1 for faster and -1 for slower. There's nothing past either end.
pub fn App.change_speed(edit self, change: Int) {
  if Speed.all.get(Int(@speed) + change) is some(speed) { @speed = speed }
}

pub fn App.move_cursor(edit self, direction: Direction) {
  if @cursor.toward(direction) is some(next) { @cursor = next }
}

pub fn App.buy_surface(edit self, ware: Ware) {
  @game.buy_surface(ware, @cursor) catch e {
    match e {
      Obstacle(obstacle) => @refuse(obstacle.message)
      Refusal(refusal) => @refuse(refusal.message)
    }
  }
}

// A sale renumbers the surfaces, so it mustn't happen while `lifted` holds an id.
pub fn App.sell_surface(edit self) {
  claim if old @lifted is not none { identical(@game, old @game) }
  claim identical(self, App { ..old self, game: @game, message: @message })
  claim @message is some(:sale(_) | :refusal(_))

  if @lifted is not none { return @refuse("Set that down first, or press Esc.") }

  sale = @game.sell_surface(@cursor) catch refusal { return @refuse(refusal.message) }
  @message = :sale(sale)
}

// Choosing the same item again goes back to showing every trail.
pub fn App.follow(edit self, item: Item) {
  @followed = if @followed == item { none } else { item }
}

pub fn App.buy_spare(edit self) {
  item = @followed else return @refuse("First press a number, to choose what to buy a spare of.")

  @game.buy_spare(item, @cursor) catch refusal { @refuse(refusal.message) }
}

// Esc undoes one thing at a time.
pub fn App.cancel(edit self) {
  claim identical(@game, old @game)

  if @lifted is not none {
    @lifted = none
  } else if @followed is not none {
    @followed = none
  } else {
    @viewed = none
  }
}

pub fn App.toggle_trouble(edit self) {
  claim identical(@game, old @game)

  if @viewed is not none {
    @viewed = none
  } else {
    @viewed = if @game.is_over() { :all_weeks } else { :week(@game.latest_week()) }
  }
}

// `change` is 1 for later and -1 for earlier. All weeks come after the latest, and there's nothing
// past either end.
pub fn App.change_viewed_week(edit self, change: Int) {
  claim identical(@game, old @game)

  periods = List.filled_by(@game.latest_week() + 1, week => Period.week(week)) + [Period.all_weeks]
  at = periods.find(@viewed else return) else panic("only a week that has begun is viewed")
  if periods.get(at + change) is some(period) { @viewed = period }
}

// What the trouble spots are counting, if they're showing.
pub fn App.scope(self) -> Scope? { Scope { period: try @viewed, item: @followed } }

// The cells of the trouble spots that are listed, with the worst first.
pub fn App.listed_cells(self) -> List<Cell> {
  scope = @scope() else return []
  trouble.summarize(@game.world.score, scope).listed.map(spot => spot.cell)
}

// From the last one, or from anywhere else, it goes to the first.
pub fn App.go_to_next_spot(edit self) {
  claim identical(@game, old @game)

  cells = @listed_cells()
  if cells.is_empty() { return }
  @cursor = cells[if cells.find(@cursor) is some(at) { (at + 1) % cells.size } else { 0 }]
}

// Lifts the furniture under the cursor, or sets down what was lifted.
pub fn App.lift_or_set_down(edit self) {
  if @lifted is some(id) {
    @game.move_surface(id, @cursor) catch obstacle { return @refuse(obstacle.message) }

    @lifted = none
  } else if @game.world.house.furniture.at(@cursor) is some(id) {
    if @game.world.house.furniture.surfaces[id].kind.is_movable() {
      @lifted = id
    } else {
      @refuse(Obstacle.built_in.message)
    }
  } else {
    @refuse("Put the cursor on a table, shelf, tray or hook to move it.")
  }
}
