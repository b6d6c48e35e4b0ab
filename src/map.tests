import ./testing { grab }

test "the walls join up, and have the rooms' names in them" {
  lines = draw(House.new()).text().lines()
  expect lines[0] == "╭─ Ada & Ben ─────┬─ Cal ───────────┬─ Dot ───────────╮"
  expect lines[18] == "╰─ kitchen ──────────┴────╌╌╌────┴─ living room ──────╯"
}

test "a person is drawn with what's in each hand" {
  var house = House.new()
  grab(edit house, :ada, :adas_keys)
  grab(edit house, :ada, :dots_glasses)
  expect draw(house).text().contains("FA∞")
}

test "a surface shows three things, or two and a sign that there are more" {
  var house = House.new()
  counter = testing.surface_at(house, Cell { x: 1, y: 11 })
  expect house.add_thing(:mug, counter) and draw(house).text().contains("uuu")
  expect house.add_thing(:mug, counter) and draw(house).text().contains("uu+")
}
