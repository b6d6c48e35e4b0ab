// The view of trouble spots.
import ../app { App }
import ../calendar
import ../plan
import ../testing
import ../trouble
import ../view { Player, escape, first_week, to_the_table }

const no_time: List<Text> = [
  "Other spots 0m", "In a hand 0m", "In plain sight 0m", "Not moved yet 0m", "Total 0m",
]

test "before the first tick, w shows week 1 with no time on any line, in place of the sidebar" {
  var player = Player.new()
  expect player.screen.contains("w trouble spots")
  player.press("w\t")
  expect player.trouble() == ["Trouble spots Week 1"] + no_time
  expect player.app.cursor == App.new(1).cursor
  expect not player.screen.contains("Dot asleep") and player.screen.contains("w close")
  player.press(each("w", escape))
  expect player.trouble().is_empty() and player.screen.contains("Dot asleep")
}

test "the view lists a week's worst spots, or one thing's, and Esc undoes one thing at a time" {
  var player = Player.new()
  player.skip_to(calendar.ticks_per_week)
  player.press("w")
  expect player.trouble() == first_week
  player.press("8")
  expect player.trouble() == [
    "Trouble spots Week 1",
    "Only Dot's glasses",
    "1 kitchen 40m",
    "2 kitchen 15m",
    "Other spots 0m",
    "In a hand 48m",
    "In plain sight 13m",
    "Not moved yet 5m",
    "Total 2h02m",
  ]

  player.press("9" + to_the_table + "m")
  player.press(escape)
  expect player.app.lifted is none
  expect player.trouble() == ["Trouble spots Week 1", "Only mugs"] + no_time
  player.press(escape)
  expect player.trouble() == first_week
  player.press(escape)
  expect player.trouble().is_empty()
}

test "[ and ] go through the weeks in which the clock has run, and then all weeks" {
  var player = Player.new()
  player.skip_to(calendar.ticks_per_week)
  player.press("[]")
  expect player.trouble().is_empty()
  player.press("w]")
  expect player.trouble()[0] == "Trouble spots All weeks"
  player.press("][")

  // The clock goes on, and the view stays on its week.
  player.wait(40ms)
  expect player.trouble() == first_week
  for (key, title) in [("[", "Week 1"), ("]", "Week 2"), ("]", "All weeks"), ("ww", "Week 2")] {
    player.press(key)
    expect player.trouble()[0] == "Trouble spots {title}"
  }
}

test "each listed spot has its number on its cell, and Tab goes round them" {
  var player = Player.new()
  player.skip_to(calendar.ticks_per_week)
  player.press("\t")
  expect player.app.cursor == App.new(1).cursor

  // Dot is asleep under the 2.
  player.press("w")
  spots = [plan.Spot.kettle, :dots_pillow, :doormat, :bath, :east_chair]
  expect spots.map(spot => player.shown_on(spot.cell())) == ["┄1┄", "(2)", "┄3┄", "┄4┄", " 5 "]
  for at, spot in spots {
    player.press("\t")
    expect player.app.cursor == spot.cell() and player.shown_on(spot.cell()) == "[{at + 1}]"
  }

  player.press("\t")
  expect player.status() == "40m lost from here. Worst: Dot's glasses, left to make tea."
  player.press("w")
  expect player.status() == "In the kitchen: the mat by the kettle."
  expect player.shown_on(plan.Spot.dots_pillow.cell()) == "(d)"
}

test "a spot that isn't listed has its status too, and lifting and refusals keep their messages" {
  var player = Player.new()
  player.skip_to(calendar.ticks_per_week)
  player.press("w")
  unlisted = plan.cells.first_where(cell => {
    not player.app.listed_cells().has(cell)
      and trouble.detail(player.app.game.world.score, trouble.Scope { period: :week(0) }, cell)
        is not none
  })

  player.press_at(unlisted else panic("week 1 has other spots"), "")
  expect player.status().contains(" lost from here. Worst: ")
  player.press("\tt")
  expect player.status() == "People need that spot."
  player.press("9")
  expect player.status() == "In the kitchen: the mat by the kettle."

  player.press_at(testing.kitchen_table, "9m\t")
  expect player.status().starts_with("Moving the kitchen table")
  expect player.shown_on(plan.Spot.kettle.cell()) == "┬1┬"
}

test "a ? shows beside a spot's number" {
  var player = Player.new()
  player.press("w]8")
  glasses = testing.id_of(player.app.game.world.house, :dots_glasses)
  loop {
    for _ in 0..20 { player.app.game.advance() }
    expect not player.app.game.is_over()
    cell = player.app.game.world.false_belief(glasses) else continue
    at = player.app.listed_cells().find(cell) else continue
    player.press("")
    expect player.shown_on(cell).ends_with("{at + 1}?")
    return
  }
}

test "a whole game has seven stops, and afterward each week is as it was" {
  set_time_limit(120s)
  var player = Player.new(), weeks = List<List<Text>>()
  player.run_week()
  while not player.app.game.is_over() {
    weeks.push(player.trouble())
    player.press(" ")
    player.run_week()
  }

  expect weeks.size == 7 and weeks[0] == first_week
  expect weeks[1][1] == "1 living room 3h07m" and weeks[1].last() == "Total 8h21m"
  expect player.screen.contains("8 weeks later") and player.trouble().is_empty()

  player.press("xw")
  all_weeks = player.trouble()
  expect all_weeks[..3] == ["Trouble spots All weeks", "1 living room 12h03m", "2 kitchen 6h26m"]
  expect all_weeks[9..] == ["Not moved yet 39m", "Total 66h23m"]
  expect player.shown_on(plan.Spot.sofa_left.cell()) == "▐1▄"
  expect player.shown_on(plan.Spot.kettle.cell()) == "┄2┄"
  player.press("]")
  expect player.trouble() == all_weeks
  player.press("[")
  expect player.trouble()[0] == "Trouble spots Week 8"
  for week in weeks.reversed() + [first_week] {
    player.press("[")
    expect player.trouble() == week
  }

  player.press("9")
  for _ in 0..9 {
    expect player.trouble()[1..] == ["Only mugs"] + no_time
    player.press("]")
  }

  player.press("rw\t")
  expect player.trouble() == ["Trouble spots Week 1"] + no_time
  expect player.app.cursor == App.new(2).cursor
}
