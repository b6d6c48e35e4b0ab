// The cards that are laid over the game: how to play, and how it turned out.
import extra/tui { Frame }
import ./calendar
import ./family { Item }
import ./game { allowance, weeks }
import ./look
import ./score { Score }

const columns = 74

fn card(title: Str, lines: [Text], prompt: Str) -> Frame {
  rows = lines.size + 4
  var frame = look.blank_frame(columns, rows)
  border = look.style(look.alarm)
  frame.put(0, 0, "╭{"─".repeat(columns - 2)}╮", border)
  frame.put(0, rows - 1, "╰{"─".repeat(columns - 2)}╯", border)
  for row in 1..rows - 1 {
    frame.put(0, row, "│", border)
    frame.put(columns - 1, row, "│", border)
  }

  frame.put(2, 0, " {title} ", look.style(look.alarm, bold: true))
  for row, line in lines { frame.put(3, row + 2, line, look.style(look.ink)) }
  frame.put(columns - 4 - prompt.char_count(), rows - 1, " {prompt} ", border)
  frame
}

pub fn help() -> Frame {
  text = """
    Ada, Ben, Cal and Dot have two hands each. When they need one, they
    leave what's in it on the nearest surface. They borrow and tidy each
    other's things, too, and nobody is told. Each needs two things to go
    out. For {weeks} weeks, keep down the time that they spend searching for
    them. You get ${allowance} more every week.

    ╶J╴ hook   holds one set of keys, bag or purse
    └─┘ tray   holds three things, but not laundry
    ╘═╛ shelf  holds five things of any kind
    Press x to sell an empty one, for two thirds of its price.

    What's on these is in plain sight, while tables, beds and the sofa
    are slow to search. Press w for the trouble spots, where people
    needed a hand, and try a tray beside the worst. Tab visits each, and
    [ ] change the week. Each week ends with a stop, and Space goes on.

    Press a number to follow a thing. A ? marks where its owner wrongly
    thinks it is, and b buys a spare. Press + to make the weeks fly.
    """
  card("Where the Glasses Went", text.lines().map(line => "{line}"), "press any key")
}

table verdict(percent_saved: Int) -> Str {
  60..    => "A place for everything, and everything in its place."
  40..=59 => "They've started turning up early, and don't know why."
  15..=39 => "Mornings are a little quieter than they were."
  else    => "Has anyone looked down the back of the sofa?"
}

// A rule of thumb, since one game is compared with one game. Both times are in whole minutes.
fn may_be_luck(saved: Int, left_alone: Int) -> Bool { saved != 0 and saved.abs() * 5 < left_alone }

pub fn report(score: Score, untouched: Score) -> Frame {
  worst = Item.all.max_by(item => score.spent_on(item)) else panic("there are items")

  // In whole minutes, so that the three times on the card add up.
  minute = calendar.ticks_per_minute
  saved = (untouched.total / minute - score.total / minute) * minute
  difference = calendar.duration_text(saved.abs())
  var lines: List<Text> = [
    "The family spent {calendar.duration_text(score.total)} searching before they could go out.",
    "Left alone, they would have spent {calendar.duration_text(untouched.total)}.",
    if saved >= 0 { "You saved them {difference}." } else { "You cost them {difference}." },
  ]
  if may_be_luck(saved / minute, untouched.total / minute) {
    lines.push("A difference this small may be luck.")
  }

  lines += [
    "",
    "Hardest to find: {worst.title()}, at {calendar.duration_text(score.spent_on(worst))}.",
    "",
    verdict(saved * 100 / untouched.total),
  ]
  card("{weeks} weeks later", lines, "r play again · q quit · other keys look around")
}

test "every line of the help fits inside its card, and the card on the screen" {
  lines = help().text().lines()
  expect lines.size <= 24 and lines[1..lines.size - 1].all(line => line.ends_with(" │"))
}
