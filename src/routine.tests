fn appointments(who: Who, day: Int) -> List<Errand> {
  var found = List<Errand>()
  for tick in day * calendar.ticks_per_day..(day + 1) * calendar.ticks_per_day {
    if appointment(who, tick) is some(errand) { found.push(errand) }
  }

  found
}

test "every day, everyone gets up, eats dinner once and goes to bed" {
  day = appointments(each(Who.all), each(0..7))
  expect day.first() != :sleep and day.last() == :sleep
  expect day.count(errand => errand is :eat) == 1
}

test "someone who goes to sleep has emptied both hands first" {
  var rng = random.new(1)
  expect stages(:sleep, each(Who.all), Furniture.new(), edit rng)
    is [.., :free_hands(2), :go(_), :sleep]
}

test "everyone goes out every day, and comes home before doing anything else" {
  day = appointments(each(Who.all), each(0..7))
  expect day.has(:leave)
  for at in 1..day.size { expect (day[at - 1] is :leave) == (day[at] is :come_home) }
}
