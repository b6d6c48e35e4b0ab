const luck = "A difference this small may be luck."

fn score_of(hours: Int, minutes: Int, ticks: Int) -> Score {
  var total = Score.new()
  blame = score.Blame { week: 0, item: :mug, whereabouts: :in_hand }
  for _ in 0..(hours * 60 + minutes) * 4 + ticks { total.charge(blame) }
  total
}

// What the report says after the two totals, without its border.
fn comparison(spent: Score, left_alone: Score) -> List<Text> {
  report(spent, left_alone).text().lines()[4..6].map(line => "{line.replace("│", "").trim()}")
}

test "a difference of at least a minute and less than a fifth may be luck" {
  (hours, minutes, difference, next_line) = each(
    (56, 0, "You saved them 14h00m.", ""),
    (56, 1, "You saved them 13h59m.", luck),
    (69, 59, "You saved them 1m.", luck),
    (70, 0, "You saved them 0m.", ""),
    (70, 1, "You cost them 1m.", luck),
    (83, 59, "You cost them 13h59m.", luck),
    (84, 0, "You cost them 14h00m.", ""),
  )

  // Ticks that don't make a whole minute make no difference.
  expect comparison(score_of(hours, minutes, each(0, 3)), score_of(70, 0, each(0, 3)))
    == [difference, next_line]
}

test "a fifth of the time left alone isn't rounded down" {
  expect comparison(score_of(56, 1, 0), score_of(70, 1, 0)) == ["You saved them 14h00m.", luck]
}

test "the verdict is the same when it may be luck" {
  text = report(score_of(57, 0, 0), score_of(70, 0, 0)).text()
  expect text.contains(luck) and text.contains("Mornings are a little quieter than they were.")
}
