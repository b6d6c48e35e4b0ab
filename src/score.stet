// The time spent searching before leaving the house, in ticks. Lower is better.
import ./family { Item }
import ./plan { Cell }
import ./routine { Errand }

// Where someone stood when they came to need a hand, and what they needed it for.
pub data Need { cell: Cell, errand: Errand }

// Where a thing is, as far as the blame for a search goes. The first that fits applies.
pub type Whereabouts =
  | in_hand
  | in_sight    // on a hook, tray or shelf
  | not_moved   // nobody has ever picked it up
  | left(Need)  // a trouble spot

// What one tick of searching is put down to.
pub data Blame { week: Size, item: Item, whereabouts: Whereabouts }

// `by_blame` is the whole record. The other fields are running sums of its lines, of which there
// come to be hundreds, since every frame shows the total and the time for each week and each thing.
// The claims below keep them in agreement.
pub type Score {
  pub readonly total: Int = 0,
  pub readonly by_blame: Map<Blame, Int> = Map(),
  by_week: List<Int> = [],
  by_item: [Int; 10] = [0; 10],
}
  // The weeks and the items each account for the whole score.
  claim @by_week.sum() == @total and @by_item.sum() == @total

  // Every tick is on exactly one line, and no line is empty.
  claim @by_blame.values().sum() == @total
  claim every _, ticks in @by_blame { ticks > 0 }

  // Each is under the week and the item that it was charged to.
  claim every week: Size {
    @in_week(week)
      == @by_blame.entry_list().sum(line => if line.key.week == week { line.value } else { 0 })
  }
  claim every item: Item {
    @by_item[Int(item)]
      == @by_blame.entry_list().sum(line => if line.key.item == item { line.value } else { 0 })
  }

pub fn Score.new() -> Score { Score {} }

pub fn Score.charge(edit self, blame: Blame) {
  claim @total == old @total + 1
  claim every line: Blame {
    @ticks_on(line) == (old self).ticks_on(line) + if line == blame { 1 } else { 0 }
  }

  while @by_week.size <= blame.week { @by_week.push(0) }
  @by_week[blame.week] += 1
  @by_item[Int(blame.item)] += 1
  @by_blame.get_or_insert(blame, 0) += 1
  @total += 1
}

pub spec fn Score.ticks_on(self, line: Blame) -> Int { @by_blame.get(line) else 0 }

pub fn Score.in_week(self, week: Size) -> Int {
  if week < @by_week.size { @by_week[week] } else { 0 }
}

pub fn Score.spent_on(self, item: Item) -> Int { @by_item[Int(item)] }

test "a tick is charged to its week, its item and its whereabouts" {
  var score = Score.new()
  item = each(Item.all)
  blame = Blame { week: 2, item, whereabouts: :in_sight }
  score.charge(blame)
  expect score.by_blame == Map.of_pairs([(blame, 1)])
  expect [0, 1, 2, 3].map(week => score.in_week(week)) == [0, 0, 1, 0]
  expect score.spent_on(item) == 1 and score.total == 1
}
