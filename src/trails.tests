import ./testing { grab, id_of, sofa }

test "a trail follows a thing as it's carried, and forgets its oldest cells" {
  var house = House.new(), trails = Trails.new()
  glasses = id_of(house, :dots_glasses)
  trails.record(house)
  trails.record(house)
  expect trails.path(glasses) == [sofa]

  grab(edit house, :ben, :dots_glasses)
  for step in 0..300 {
    trails.record(house)
    house.step_toward(:ben, if step / 20 % 2 == 0 { Cell { x: 1, y: 1 } } else { sofa })
  }

  trails.record(house)
  path = trails.path(glasses)
  expect path.size == longest and path.last() == house.body(:ben).cell
  for at in 1..path.size { expect path[at - 1].gap(path[at]) == 1 }
  expect trails.path(id_of(house, :laundry)).size == 1
}
