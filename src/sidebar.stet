// The panel beside the house: what each person is doing, and what each thing has cost, or
// else the trouble spots.
import extra/tui { Frame }
import ./calendar
import ./family { Item, Who }
import ./game { Game, weeks }
import ./look
import ./map
import ./trouble { Scope, Summary }
import ./world { World }

pub const columns = 24

pub fn draw(game: Game, followed: Item?) -> Frame {
  var frame = look.blank_frame(columns, map.rows), row = 0
  for who in Who.all {
    draw_person(edit frame, row, game.world, who)
    for offset, item in who.essentials() {
      draw_item(edit frame, row + 1 + offset, game.world, item, followed)
    }

    row += 3
  }

  draw_key(edit frame, 1, row, :mug, followed)
  frame.put(5, row, "mugs", look.style(look.ink))
  draw_key(edit frame, 12, row, :laundry, followed)
  frame.put(16, row, "laundry", look.style(look.ink))
  draw_weeks(edit frame, row + 1, game)
  frame
}

pub fn draw_trouble(summary: Summary, scope: Scope) -> Frame {
  var frame = look.blank_frame(columns, map.rows)
  frame.put(0, 0, "Trouble spots", look.style(look.ink, bold: true))
  period: Text = if scope.period is :week(week) { "Week {week + 1}" } else { "All weeks" }
  put_right(edit frame, 0, period, look.style(look.ink, bold: true))
  if scope.item is some(item) {
    name: Text = if item is :mug { "mugs" } else { item.title() }
    frame.put(0, 1, "Only {name}", look.style(look.item_look(item).1, bold: true))
  }

  for at, spot in summary.listed {
    room = spot.cell.room() else panic("people stand on the floor")
    draw_time(edit frame, 3 + at, "  {room.title}", spot.ticks, look.style(look.ink))
    frame.put(0, 3 + at, "{at + 1}", look.spot_style())
  }

  draw_time(edit frame, 9, "Other spots", summary.other_spots, look.style(look.faint))
  draw_time(edit frame, 10, "In a hand", summary.in_hand, look.style(look.faint))
  draw_time(edit frame, 11, "In plain sight", summary.in_sight, look.style(look.faint))
  draw_time(edit frame, 12, "Not moved yet", summary.not_moved, look.style(look.faint))
  draw_time(edit frame, 13, "Total", summary.total, look.style(look.alarm, bold: true))
  for row, line in ["A spot is where someone", "needed a free hand. Try", "a tray beside it."] {
    frame.put(0, 15 + row, line, look.style(look.faint))
  }

  frame
}

fn draw_time(edit frame: Frame, row: Int, name: Str, ticks: Int, style: tui.Style) {
  frame.put(0, row, name, style)
  put_right(edit frame, row, calendar.duration_text(ticks), style)
}

fn put_right(edit frame: Frame, row: Int, text: Str, style: tui.Style) {
  frame.put(columns - text.char_count(), row, text, style)
}

fn draw_person(edit frame: Frame, row: Int, world: World, who: Who) {
  frame.put(0, row, who.title, look.style(look.person_color(who), bold: true))
  person = world.person(who)
  if world.is_searching_to_leave(who) {
    frame.put(
      4,
      row,
      " SEARCHING {calendar.duration_text(person.stage_ticks)} ",
      look.style(look.night, look.alarm, bold: true),
    )
    return
  }

  doing: Text = match world.house.body(who).presence {
    :asleep => "asleep"
    :out => "out"
    :awake => if person.stages.first() is some(:fetch(items)) {
      "fetching {items[0].noun}"
    } else {
      person.errand.doing
    }
  }

  frame.put(4, row, doing, look.style(look.faint))
}

// The key that follows an item, and its symbol.
fn draw_key(edit frame: Frame, column: Int, row: Int, item: Item, followed: Item?) {
  (symbol, color) = look.item_look(item)
  if followed == item {
    frame.put(
      column,
      row,
      "{look.item_key(item)} {symbol}",
      look.style(look.night, color, bold: true),
    )
  } else {
    frame.put(column, row, "{look.item_key(item)}", look.style(look.faint))
    frame.put(column + 2, row, symbol, look.style(color, bold: true))
  }
}

fn draw_item(edit frame: Frame, row: Int, world: World, item: Item, followed: Item?) {
  color = look.item_look(item).1
  count = world.house.things_like([item]).size
  draw_key(edit frame, 1, row, item, followed)
  frame.put(
    5,
    row,
    if count > 1 { "{item.noun} ×{count}" } else { item.noun },
    look.style(look.ink),
  )
  put_right(edit frame, row, calendar.duration_text(world.score.spent_on(item)), look.style(color))
}

const chart_rows = 4
const bar_tops = [" ", "▁", "▂", "▃", "▄", "▅", "▆", "▇", "█"]

// Two bars for each week: the player's house, and beside it the untouched one.
fn draw_weeks(edit frame: Frame, top: Int, game: Game) {
  frame.put(0, top, "█ yours", look.style(look.alarm))
  frame.put(9, top, "█ left alone", look.style(look.shadow))

  // The scale starts at four hours, so that the first search doesn't fill the chart.
  var tallest = 4 * 60 * calendar.ticks_per_minute
  for week in 0..weeks {
    tallest = max(tallest, max(game.world.score.in_week(week), game.untouched.score.in_week(week)))
  }

  bottom = top + chart_rows
  for week in 0..weeks {
    draw_bar(edit frame, week * 3, bottom, game.world.score.in_week(week), tallest, look.alarm)
    draw_bar(
      edit frame,
      week * 3 + 1,
      bottom,
      game.untouched.score.in_week(week),
      tallest,
      look.shadow,
    )
    frame.put(
      week * 3,
      bottom + 1,
      "w{week + 1}",
      look.style(if week == game.week() { look.ink } else { look.shadow }),
    )
  }
}

fn draw_bar(
  edit frame: Frame,
  column: Int,
  bottom: Int,
  value: Int,
  tallest: Int,
  color: look.Rgb,
) {
  eighths = (value * chart_rows * 8).ceil_div(tallest)
  for level in 0..chart_rows {
    frame.put(
      column,
      bottom - level,
      bar_tops[(eighths - level * 8).clamp(0, 8)],
      look.style(color),
    )
  }
}
