// The time spent searching before leaving the house, in ticks. Lower is better.
import ./family { Item }
import ./plan { Cell }
import ./routine { Errand }

// Where someone stood when they came to need a hand, and what they needed it for.
pub data Need { cell: Cell, errand: Errand }

// Where a thing is, as far as the blame for a search goes. The first that fits applies.
pub type Whereabouts =
  | in_hand
  | in_sight    // on a hook, tray or shelf
  | not_moved   // nobody has ever picked it up
  | left(Need)  // a trouble spot

pub type Score {
  pub readonly total: Int = 0,
  by_week: List<Int> = [],
  by_item: [Int; 10] = [0; 10],
}
  // The weeks and the items each account for the whole score.
  claim @by_week.sum() == @total and @by_item.sum() == @total

pub fn Score.new() -> Score { Score {} }

pub fn Score.charge(edit self, week: Size, item: Item) {
  claim @total == old @total + 1

  while @by_week.size <= week { @by_week.push(0) }
  @by_week[week] += 1
  @by_item[Int(item)] += 1
  @total += 1
}

pub fn Score.in_week(self, week: Size) -> Int {
  if week < @by_week.size { @by_week[week] } else { 0 }
}

pub fn Score.spent_on(self, item: Item) -> Int { @by_item[Int(item)] }

test "a tick is charged to its week and to its item" {
  var score = Score.new()
  item = each(Item.all)
  score.charge(2, item)
  expect [0, 1, 2, 3].map(week => score.in_week(week)) == [0, 0, 1, 0]
  expect score.spent_on(item) == 1 and score.total == 1
}
