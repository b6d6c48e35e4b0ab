import ./testing { grab }

fn picture(house: House) -> Text { draw(house, Trails.new(), none).text() }

test "the walls join up, and have the rooms' names in them" {
  lines = picture(House.new()).lines()
  expect lines[0] == "╭─ Ada & Ben ─────┬─ Cal ───────────┬─ Dot ───────────╮"
  expect lines[18] == "╰─ kitchen ──────────┴────╌╌╌────┴─ living room ──────╯"
}

test "a person is drawn with what's in each hand" {
  var house = House.new()
  grab(edit house, :ada, :adas_keys)
  grab(edit house, :ada, :dots_glasses)
  expect picture(house).contains("FA∞")
}

test "a surface shows three things, or two and a sign that there are more" {
  var house = House.new()
  counter = testing.surface_id_at(house, Cell { x: 1, y: 11 })
  expect house.add_thing(:mug, counter) and picture(house).contains("uuu")
  expect house.add_thing(:mug, counter) and picture(house).contains("uu+")
}

test "trails are dots, or a line for the item that's followed" {
  var house = House.new(), paths = Trails.new()
  grab(edit house, :ada, :adas_keys)
  for _ in 0..20 {
    paths.record(house)
    house.step_toward(:ada, plan.Spot.doormat.cell())
  }

  expect draw(house, paths, none).text().lines()[13].contains("•  •  •  •")
  expect draw(house, paths, :adas_keys).text().lines()[13].contains("─────────────╮")
  expect draw(house, paths, :mug).text() == picture(house)
}
