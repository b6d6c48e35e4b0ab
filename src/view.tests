// Plays the game by its keys, and reads its screen. A Session runs the view with no terminal.
// The tests here are of the layout, and those in view/ have a file for each subject.

pub const up = "\x1b[A"
pub const down = "\x1b[B"
pub const right = "\x1b[C"
pub const left = "\x1b[D"
pub const escape = "\x1b"

// The keys that take the cursor from where it starts to the kitchen table, or the landing shelf.
pub const to_the_table = up.repeat(2) + left.repeat(4)
pub const to_the_shelf = up.repeat(9) + left

pub const game_ticks = game.weeks * calendar.ticks_per_week

// The trouble spots of week 1, with seed 1 and nothing bought.
pub const first_week: List<Text> = [
  "Trouble spots Week 1",
  "1 kitchen 40m",
  "2 back bedroom 23m",
  "3 hall 23m",
  "4 bathroom 18m",
  "5 kitchen 15m",
  "Other spots 47m",
  "In a hand 1h54m",
  "In plain sight 1h35m",
  "Not moved yet 39m",
  "Total 6h57m",
]

pub data Player { app: App, session: ui.Session, screen: Text = "" }

pub fn Player.of(app: App, size: (Int, Int) = (80, 24)) -> Player {
  var player = Player { app, session: ui.Session.new(size) }
  player.press("")
  player
}

// A game whose opening help has been closed.
pub fn Player.new(size: (Int, Int) = (80, 24), seed: Int = 1) -> Player {
  Player.of(App { ..App.new(seed), card: none }, size)
}

pub fn Player.paused(seed: Int = 1) -> Player {
  var player = Player.new(seed: seed)
  player.press(" ")
  player
}

pub fn Player.press(edit self, keys: Str) {
  @session.send_keys(keys)
  @screen =
    @session.render((edit provider) => with ui.View = edit provider { show(edit @app) }).text()
}

pub fn Player.press_at(edit self, cell: plan.Cell, keys: Str) {
  @app.cursor = cell
  @press(keys)
}

// Presses some keys, and returns the status line and the money.
pub fn Player.after(edit self, keys: Str) -> (Text, Int) {
  @press(keys)
  expect @screen.lines()[0].contains("${@app.game.money} to spend")
  (@status(), @app.game.money)
}

pub fn Player.wait(edit self, time: Duration) {
  for _ in 0..time.ms() / 40 {
    @session.advance(40ms)
    @press("")
  }
}

// Runs the clock until it stops, without drawing each frame on the way.
pub fn Player.run_week(edit self) {
  while @app.is_running() { @app.run_clock() }
  @press("")
}

// Goes on from a pause and from each stop, until the report.
pub fn Player.finish(edit self) {
  while not @app.game.is_over() {
    @press(" ")
    @run_week()
  }
}

// Runs the game behind the interface's back, so that it doesn't stop.
pub fn Player.skip_to(edit self, tick: Int) {
  while @app.game.world.tick < tick { @app.game.advance() }
  @press("")
}

// Runs this many ticks, and returns what they add to the diary.
pub fn Player.diary_of(edit self, ticks: Int) -> List<Text> {
  var lines = List<Text>()
  for _ in 0..ticks {
    tick = @app.game.world.tick
    @app.game.advance()
    for entry in @app.game.world.diary.entries {
      if entry.tick == tick { lines.push("{calendar.time_text(tick)} {entry.text()}") }
    }
  }

  @press("")
  lines
}

pub fn Player.status(self) -> Text { @screen.lines()[20].trim() }

// The three columns that a cell of the house takes up.
pub fn Player.shown_on(self, cell: plan.Cell) -> Text {
  chars = @screen.lines()[1 + cell.y].char_list()
  chars[cell.x * 3 - 1..cell.x * 3 + 2].map(char => "{char}").join("")
}

// The rows of the sidebar that aren't blank, with single spaces.
pub fn Player.sidebar(self) -> List<Text> {
  rows = @screen.lines()[1..20].map(line => {
    var row = ""
    for at, char in line.char_list() {
      if at > map.columns { row.push_char(char) }
    }

    row.words().list().join(" ")
  })

  rows.filter(row => not row.is_empty())
}

// The view's title and times, or nothing if it's closed.
pub fn Player.trouble(self) -> List<Text> {
  rows = @sidebar()
  total = rows.find_where(row => row.starts_with("Total ")) else return []
  copy rows[..total + 1]
}

// Every key, alone and with Shift, Alt or Ctrl, except for Ctrl-C.
pub fn all_keys() -> List<tui.Event> {
  var keys: List<tui.Key> = [
    :enter,
    :tab,
    :backspace,
    :escape,
    :up,
    :down,
    :left,
    :right,
    :home,
    :end,
    :page_up,
    :page_down,
    :insert,
    :delete,
    :function(1),
  ]
  for code in u8(32)..127 { keys.push(:char(Char(code))) }

  keys
    .flat_map(key => [tui.Mods.plain, :shift, :alt, :ctrl].map(mods => tui.Event.key(key, mods)))
    .filter(event => event is not :key(:char('c'), :ctrl))
}

// What one key would lead to.
pub fn Player.trying(self, event: tui.Event) -> Player {
  var other = Player.of(@app)
  other.session.send_event(event)
  other.press("")
  other
}

// The program is still running, with nothing over the game, and all else is as it was.
pub fn Player.expect_back_at(self, was: App) {
  expect not @session.has_quit() and @screen == draw(App { ..was, card: none }, 24).text()
  expect (@app.seed, @app.speed, @app.pace, @app.lifted)
    == (was.seed, was.speed, was.pace, was.lifted)

  (before, after) = (was.game.world, @app.game.world)
  expect after.tick == before.tick and after.house.things == before.house.things
  expect after.house.furniture.surfaces == before.house.furniture.surfaces
  expect Who.all.all(who => after.person(who) == before.person(who))
}

test "the first screen has the house, the clock, the money and the family" {
  screen = Player.new().screen
  for text in ["kitchen", "Week 1/8  Mon 06:45", "$30 to spend", "Dot asleep", "∞ glasses"] {
    expect screen.contains(text)
  }
}

test "on a larger terminal the game is centered, and shows more of the diary" {
  var player = Player.new((100, 40))
  lines = player.screen.lines()
  expect lines[..5].all(line => line.is_blank())
  expect lines[5].starts_with(" ".repeat(10) + "Week 1/8")

  player.run_week()
  below = player.screen.lines()[25..34].map(line => "{line.trim()}")
  expect below[0].starts_with("Week 1: ") and below[8].starts_with("←↑↓→ cursor")
  expect below[1] == "19:03 Ada leaves her phone on the kitchen table to eat."
  expect below[7] == "22:01 Cal leaves his phone on the small bedroom bed to go to bed."
}

test "a search shows in the sidebar, and in the score" {
  var player = Player.new()
  while player.app.game.world.score.total < 8 { player.wait(40ms) }
  expect player.screen.contains("Ada  SEARCHING 2m") and player.screen.contains("A?")
  expect player.screen.lines()[0].ends_with("Time lost             2m")
}

test "the help and the key lines teach the view and the stop, and fit 80 by 24" {
  var player = Player.new()
  expect player.screen.lines()[23].trim()
    == "0-9 follow a thing  w trouble spots  space pause  - + speed  ? help  q quit"
  player.run_week()
  expect player.screen.lines()[23].trim()
    == "0-9 follow  w close  [ ] week  tab spot  space go on  - + speed  ? help  q quit"
  player.press("8\t")
  player.press("?")
  for text in [
    "Where the Glasses Went",
    "w for the trouble spots",
    "Space goes on",
    "press any key",
    "Time lost",
  ] {
    expect player.screen.contains(text)
  }
}

test "the help and the key lines give x, and fit 80 by 24 with the longest spare" {
  var player = Player.new()
  expect player.screen.lines()[22].trim()
    == "←↑↓→ cursor  h hook $3  t tray $6  s shelf $9  m move  x sell  b buy a spare"
  player.press("8")
  expect player.screen.lines()[22].trim()
    == "←↑↓→   h hook $3  t tray $6  s shelf $9  m move  x sell  b spare glasses $20"
  player.press("?")
  for text in ["Time lost", "Press x to sell an empty one", "press any key"] {
    expect player.screen.contains(text)
  }
}

test "following a thing marks where its owner wrongly believes it to be" {
  var player = Player.new()
  player.press("3" + to_the_table)
  expect not player.screen.lines()[16].contains("?")
  player.press("m" + right.repeat(4) + "m")
  expect player.screen.lines()[16].contains("□  ?  □")
}

test "the view hides the trails, but for the trail and the ? of a thing that's followed" {
  var player = Player.new()
  player.press("3" + to_the_table + "m" + right.repeat(4) + "m")
  player.skip_to(200)
  followed = draw_house(player.app).text()
  expect followed.contains("□  ?  □")
  player.press("w")
  expect player.app.listed_cells().is_empty() and draw_house(player.app).text() == followed
  player.press("3")
  expect not player.screen.contains("•") and not player.screen.contains("·")
  player.press("w")
  expect player.screen.contains("•")
}

test "no keys at any size break the screen" (choices: List<u8>, width: u8, height: u8) {
  var player = Player.new((80 + width / 4, 24 + height / 8))
  for choice in choices.first_items(60) {
    events = player.session.active_events()
    player.session.send_event(events[choice % events.size])
    player.wait(40ms)
    expect player.screen.contains("Time lost")
  }
}
