// Adds up the score by where the things were, to show the player where a tray would help.
import ./family { Item }
import ./plan { Cell }
import ./routine { Errand }
import ./score { Blame, Score }

pub type Period = week(Size) | all_weeks

// The part of the score that's counted. With no item, that's every thing's time.
pub data Scope { period: Period, item: Item? = none }

fn Scope.covers(self, blame: Blame) -> Bool {
  (@period is :all_weeks or @period == :week(blame.week)) and (@item is none or @item == blame.item)
}

const most_listed = 5

pub data TroubleSpot { cell: Cell, ticks: Int }

// The lines of the view, in ticks.
pub data Summary {
  listed: List<TroubleSpot> = [],  // the worst first
  other_spots: Int = 0,
  in_hand: Int = 0,
  in_sight: Int = 0,
  not_moved: Int = 0,
  total: Int = 0,
}

pub fn summarize(score: Score, scope: Scope) -> Summary {
  // The lines add up to the total, which is all of the score that's in scope.
  claim result.listed.sum(spot => spot.ticks)
      + result.other_spots
      + result.in_hand
      + result.in_sight
      + result.not_moved
    == result.total
  claim if scope.period is :all_weeks and scope.item is none { result.total == score.total }
  claim if scope.period is :week(week) and scope.item is none {
    result.total == score.in_week(week)
  }

  claim if scope.period is :all_weeks and scope.item is some(item) {
    result.total == score.spent_on(item)
  }

  var summary = Summary {}, by_cell = Map<Cell, Int>()
  lines = score.by_blame.entry_list()
  for at, line in lines {
    invariant summary.total
      == lines[..at].sum(done => if scope.covers(done.key) { done.value } else { 0 })
    invariant summary.total
      == by_cell.values().sum() + summary.in_hand + summary.in_sight + summary.not_moved

    (blame, ticks) = (line.key, line.value)
    if not scope.covers(blame) { continue }
    summary.total += ticks
    match blame.whereabouts {
      :in_hand => summary.in_hand += ticks
      :in_sight => summary.in_sight += ticks
      :not_moved => summary.not_moved += ticks
      :left(need) => by_cell.get_or_insert(need.cell, 0) += ticks
    }
  }

  spots = by_cell
    .map((cell, ticks) => TroubleSpot { cell, ticks })
    .sorted_by(spot => (-spot.ticks, spot.cell.y, spot.cell.x))
  summary.listed = copy spots.first_items(most_listed)
  summary.other_spots = spots[summary.listed.size..].sum(spot => spot.ticks)
  summary
}

// What one spot has cost, and the thing and reason that together cost most of that.
pub data Detail { ticks: Int, item: Item, errand: Errand }

// Returns none if no time was lost from this cell.
pub fn detail(score: Score, scope: Scope, cell: Cell) -> Detail? {
  var by_cause = Map<(Item, Errand), Int>()
  for blame, ticks in score.by_blame {
    if scope.covers(blame) and blame.whereabouts is :left(need) and need.cell == cell {
      by_cause.get_or_insert((blame.item, need.errand), 0) += ticks
    }
  }

  // Items are in the order of their number keys.
  causes = by_cause.entry_list()
  worst = try causes.min_by(cause => (-cause.value, Int(cause.key.0), cause.key.1.purpose))
  Detail { ticks: by_cause.values().sum(), item: worst.key.0, errand: worst.key.1 }
}
