import ./score { Need, Whereabouts }

const all_weeks = Scope { period: :all_weeks }
const armchair = plan.Spot.armchair.cell()

fn left_at(cell: Cell, errand: Errand = :tea) -> Whereabouts { :left(Need { cell, errand }) }

// Each row is a week, a thing, where it was, and a number of ticks.
fn score_of(rows: [(Size, Item, Whereabouts, Int)]) -> Score {
  var total = Score.new()
  for (week, item, whereabouts, ticks) in rows {
    for _ in 0..ticks { total.charge(Blame { week, item, whereabouts }) }
  }

  total
}

test "a summary counts just its own week and thing" {
  sample = score_of([
    (0, :dots_purse, left_at(armchair), 12),
    (0, :dots_purse, :in_hand, 8),
    (0, :cals_bag, :in_sight, 4),
    (1, :cals_bag, left_at(armchair, :read), 2),
    (1, :dots_purse, :not_moved, 1),
  ])
  expect summarize(sample, all_weeks) == Summary {
    listed: [TroubleSpot { cell: armchair, ticks: 14 }],
    in_hand: 8,
    in_sight: 4,
    not_moved: 1,
    total: 27,
  }

  expect summarize(sample, Scope { period: :week(0) }).total == 24
  expect summarize(sample, Scope { period: :all_weeks, item: :cals_bag }).total == 6
  expect summarize(sample, Scope { period: :week(1), item: :dots_purse })
    == Summary { not_moved: 1, total: 1 }
  expect summarize(sample, Scope { period: :week(2) }) == Summary {}
}

test "the five worst spots are listed, and on a tie the higher comes first, and then the left one" {
  ranked: List<(plan.Coordinate, plan.Coordinate, Int)> = [
    (9, 17, 7),
    (17, 2, 6),
    (2, 11, 6),
    (5, 11, 6),
    (17, 7, 5),
    (2, 13, 5),
    (1, 1, 1),
  ]
  spots = ranked.map(((x, y, ticks)) => TroubleSpot { cell: Cell { x, y }, ticks })
  var rows = List<(Size, Item, Whereabouts, Int)>()
  for spot in each(spots, spots.reversed()) {
    rows.push((0, :adas_keys, left_at(spot.cell), spot.ticks))
  }

  expect summarize(score_of(rows), all_weeks)
    == Summary { listed: copy spots[..5], other_spots: 6, total: 36 }
}

test "a spot's worst is the thing and reason that cost most together, over the weeks that count" {
  sample = score_of([
    (0, :adas_keys, left_at(armchair, :tea), 5),
    (0, :adas_keys, left_at(armchair, :call), 4),
    (0, :bens_keys, left_at(armchair, :tea), 4),
    (0, :dots_purse, left_at(armchair, :read), 3),
    (1, :dots_purse, left_at(armchair, :read), 3),
    (1, :cals_bag, left_at(plan.Spot.bath.cell()), 20),
  ])
  expect detail(sample, all_weeks, armchair)
    == Detail { ticks: 19, item: :dots_purse, errand: :read }
  expect detail(sample, Scope { period: :week(0) }, armchair)
    == Detail { ticks: 16, item: :adas_keys, errand: :tea }
  expect detail(sample, Scope { period: :all_weeks, item: :cals_bag }, armchair) is none
}

test "a tie for the worst goes to the lower number key, and then to the alphabet" {
  rows: List<(Size, Item, Whereabouts, Int)> = [
    (0, :bens_keys, left_at(armchair, :answer), 2),
    (0, :adas_phone, left_at(armchair, :sleep), 2),
    (0, :adas_phone, left_at(armchair, :leave), 2),  // "to go out" is before "to go to bed".
    (0, :adas_phone, left_at(armchair, :call), 2),
  ]
  expect detail(score_of(each(rows, rows.reversed())), all_weeks, armchair)
    == Detail { ticks: 8, item: :adas_phone, errand: :leave }
}
