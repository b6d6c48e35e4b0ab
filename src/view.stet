// What the screen shows, and what each key does.
import extra/term_ui as ui
import extra/tui { Frame }
import ./app { App, Speed }
import ./calendar
import ./cards
import ./family { Item, Who }
import ./game { Ware }
import ./house { ThingId }
import ./look
import ./map
import ./plan { Direction }
import ./sidebar
import ./status
import ./trails { Trails }
import ./trouble

const columns = map.columns + 1 + sidebar.columns
const min_rows = 24
const max_rows = 30

// This runs again after every key or timer, so change the state only inside a handler, such as
// `if ui.is_pressed(…)` or `if ui.every(…)`.
pub fn show(edit app: App) {
  ui.with_size((width, height) => {
    if width < columns or height < min_rows {
      ui.text(
        "The game waits until the terminal is at least {columns} by {min_rows}. Press q to quit."
      )
      if ui.is_pressed(:char('q')) { ui.quit() }
    } else {
      ui.canvas((edit frame) => draw_centered(edit frame, app))
      if app.card is not none {
        dismiss_card(edit app)
      } else if app.message == :quit_question {
        answer_question(edit app)
      } else {
        handle_keys(edit app)
      }

      if ui.is_pressed(:char('q')) { quit_or_ask(edit app) }
      if app.is_running() and ui.every("clock", app.speed.interval) { app.run_clock() }
    }
  })
}

table arrow(direction: Direction) -> tui.Key {
  :up    => :up
  :down  => :down
  :left  => :left
  :right => :right
}

table ware_key(ware: Ware) -> Char {
  :hook  => 'h'
  :tray  => 't'
  :shelf => 's'
}

// Any key closes a card, and does nothing else, apart from those that the card offers.
fn dismiss_card(edit app: App) {
  ui.intercept_keys(event => {
    if event is not :key(_, :plain) or event is :key(:char('q'), _) { return false }
    if app.card == :report and event is :key(:char('r'), _) { app.play_again() }
    app.close_card()
    true
  })
}

fn quit_or_ask(edit app: App) {
  if app.game.is_in_progress() { app.ask_to_quit() } else { ui.quit() }
}

// Any key but y only takes the question away, though Ctrl-C and Ctrl-Z keep their usual jobs.
fn answer_question(edit app: App) {
  ui.intercept_keys(event => {
    if event is not :key(_, _) { return false }
    if event is :key(:char('y'), :plain) { ui.quit() } else { app.message = none }
    event is not :key(:char('c' | 'z'), :ctrl)
  })
}

fn handle_keys(edit app: App) {
  // Any key takes the message away, and then goes on to do its own job.
  ui.intercept_keys(_ => {
    app.message = none
    false
  })

  for direction in Direction.all {
    if ui.is_pressed(arrow(direction)) { app.move_cursor(direction) }
  }

  for item in Item.all {
    if ui.is_pressed(:char(look.item_key(item))) { app.follow(item) }
  }

  if ui.is_pressed(:char('w')) { app.toggle_trouble() }
  if ui.is_pressed(:char('[')) { app.change_viewed_week(-1) }
  if ui.is_pressed(:char(']')) { app.change_viewed_week(1) }
  if ui.is_pressed(:tab) { app.go_to_next_spot() }
  if ui.is_pressed(:escape) { app.cancel() }
  if ui.is_pressed(:char('?')) { app.card = :help }
  if ui.is_pressed(:char(' ')) { app.pause_or_go_on() }
  if ui.is_pressed(:char('+')) or ui.is_pressed(:char('=')) { app.change_speed(1) }
  if ui.is_pressed(:char('-')) { app.change_speed(-1) }
  if not app.game.is_over() {
    handle_furnishing_keys(edit app)
  } else if ui.is_pressed(:enter) {
    app.card = :report
  } else if ui.is_pressed(:char('r')) {
    app.play_again()
  }
}

fn handle_furnishing_keys(edit app: App) {
  for ware in Ware.all {
    if ui.is_pressed(:char(ware_key(ware))) { app.buy_surface(ware) }
  }

  if ui.is_pressed(:char('x')) { app.sell_surface() }
  if ui.is_pressed(:char('b')) { app.buy_spare() }
  if ui.is_pressed(:char('m')) or ui.is_pressed(:enter) { app.lift_or_set_down() }
}

fn draw_centered(edit frame: Frame, app: App) {
  frame = look.blank_frame(frame.columns, frame.rows)
  screen = draw(app, frame.rows.clamp(min_rows, max_rows))
  frame.put_frame(max(frame.columns - columns, 0) / 2, max(frame.rows - screen.rows, 0) / 2, screen)
}

fn draw(app: App, rows: Int) -> Frame {
  var frame = look.blank_frame(columns, rows)
  draw_header(edit frame, app)
  frame.put_frame(0, 1, draw_house(app))
  frame.put_frame(map.columns + 1, 1, draw_sidebar(app))
  draw_status(edit frame, app, map.rows + 1)
  draw_diary(edit frame, app, map.rows + 2, rows - 2)
  draw_keys(edit frame, rows - 2, furnishing_help(app))
  draw_keys(edit frame, rows - 1, looking_help(app))
  card = match app.card {
    some(:help) => cards.help()
    some(:report) => cards.report(app.game.world.score, app.game.untouched.score)
    none => return frame
  }

  frame.put_frame((columns - card.columns) / 2, (rows - card.rows) / 2, card)
  frame
}

fn furnishing_help(app: App) -> List<(Text, Text)> {
  if app.game.is_over() {
    return [("←↑↓→", "cursor"), ("enter", "report"), ("r", "play again")]
  }

  wares = Ware.all.map(ware => ("{ware_key(ware)}", "{ware.kind.title} ${ware.price}"))

  // The arrows give up their label, to make room for the spare's name and price.
  (arrows, spare): (Text, Text) = if app.followed is some(item) {
    ("", "spare {item.noun} ${game.spare_price(item)}")
  } else {
    ("cursor", "buy a spare")
  }

  [("←↑↓→", arrows)] + wares + [("m", "move"), ("x", "sell"), ("b", spare)]
}

fn looking_help(app: App) -> List<(Text, Text)> {
  looking: List<(Text, Text)> = if app.viewed is none {
    [("0-9", "follow a thing"), ("w", "trouble spots")]
  } else {
    [("0-9", "follow"), ("w", "close"), ("[ ]", "week"), ("tab", "spot")]
  }

  space: Text = if app.pace is :stopped { "go on" } else { "pause" }
  looking + [("space", space), ("- +", "speed"), ("?", "help"), ("q", "quit")]
}

fn draw_sidebar(app: App) -> Frame {
  scope = app.scope() else return sidebar.draw(app.game, app.followed)
  sidebar.draw_trouble(trouble.summarize(app.game.world.score, scope), scope)
}

fn draw_house(app: App) -> Frame {
  house = app.game.world.house
  var frame = if app.viewed is none or app.followed is not none {
    map.draw(house, app.game.trails, app.followed)
  } else {
    map.draw(house, Trails.new(), none)
  }

  ids: List<ThingId> = if app.followed is some(item) { house.things_like([item]) } else { [] }
  beliefs = ids.filter_map(id => app.game.world.false_belief(id))
  for cell in beliefs { map.draw_belief(edit frame, cell) }
  for id in ids { map.highlight(edit frame, house, id) }

  for who in Who.all {
    if app.game.world.is_searching_to_leave(who) { map.draw_worry(edit frame, house, who) }
  }

  map.draw_cursor(edit frame, app.cursor, app.lifted.map(id => house.furniture.surfaces[id].kind))
  for at, cell in app.listed_cells() {
    map.draw_number(edit frame, cell, at + 1, beliefs.has(cell))
  }

  frame
}

fn draw_status(edit frame: Frame, app: App, row: Int) {
  match status.of(app) {
    :alert(text) => frame.put(0, row, " {text} ", look.style(look.night, look.alarm))
    :plain(text) => frame.put(0, row, tui.truncate(text, columns), look.style(look.ink))
  }
}

fn draw_header(edit frame: Frame, app: App) {
  clock = if app.game.is_over() { "The end" } else { calendar.clock_text(app.game.world.tick) }
  frame.put(
    0,
    0,
    "Week {app.game.week() + 1}/{game.weeks}  {clock}",
    look.style(look.ink, bold: true),
  )
  for speed in Speed.all {
    frame.put(
      21 + Int(speed),
      0,
      "▸",
      look.style(if Int(speed) <= Int(app.speed) { look.ink } else { look.shadow }),
    )
  }

  if app.pace is not :running {
    frame.put(27, 0, " paused ", look.style(look.night, look.ink))
  }

  frame.put(map.columns - 14, 0, "${app.game.money} to spend".pad_start(13), look.style(look.ink))
  time = calendar.duration_text(app.game.world.score.total)
  frame.put(
    map.columns + 1,
    0,
    "Time lost" + time.pad_start(sidebar.columns - 9),
    look.style(look.alarm, bold: true),
  )
}

// Fills the rows from `top` up to `end` with the latest entries.
fn draw_diary(edit frame: Frame, app: App, top: Int, end: Int) {
  for offset, entry in app.game.world.diary.entries.last_items(end - top) {
    frame.put(0, top + offset, calendar.time_text(entry.tick), look.style(look.shadow))
    frame.put(6, top + offset, entry.text(), look.style(look.person_color(entry.who)))
  }
}

fn draw_keys(edit frame: Frame, row: Int, keys: List<(Text, Text)>) {
  var column = 0
  for (key, meaning) in keys {
    frame.put(column, row, key, look.style(look.ink, bold: true))
    column += key.char_count() + 1
    frame.put(column, row, meaning, look.style(look.faint))
    column += meaning.char_count() + 2
  }
}
