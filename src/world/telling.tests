import ../testing { grab, landing_shelf }
import ../view { Player, game_ticks }

// The diary's lines about Ben's glasses, from 07:16 on the first Monday until his wash at 08:14.
fn Player.tale_of_the_glasses(edit self) -> List<Text> {
  @skip_to(31 * calendar.ticks_per_minute)
  @diary_of(59 * calendar.ticks_per_minute)
    .filter(line => line.contains("his glasses") or line.contains("Ben's glasses"))
}

test "the diary tells how a thing went astray, and how it was found" {
  var world = World.new(1)
  world.begin(:ben, :cook)
  _ = world.perform(:ben, [:fetch([:dots_glasses]), :go(:stove), :free_hands(2)])
  grab(edit world.house, :dot, :dots_purse)
  world.go_out(:dot)
  expect world.diary.entries.map(entry => entry.text()) == [
    "Ben borrows Dot's glasses.",
    "Ben leaves Dot's glasses on the kitchen counter to cook.",
    // She tried the sofa, and then the bedrooms.
    "Dot finds her glasses on the kitchen counter after 57m.",
  ]
}

test "the diary says that a thing is picked up, and then where it's tidied away" {
  var player = Player.new(seed: 3)
  expect player.tale_of_the_glasses().first_items(2) == [
    "07:16 Ben picks up his glasses to tidy up.",
    "07:20 Ben tidies his glasses away on the landing shelf.",
  ]
}

test "with no storage, the diary never says that anything is tidied away" {
  set_time_limit(120s)
  var player = Player.new(seed: 3)
  player.press_at(landing_shelf, "x")
  expect player.tale_of_the_glasses() == [
    "07:16 Ben picks up his glasses to tidy up.",
    "08:14 Ben leaves his glasses on the basin to wash.",
  ]

  var again = Player.new(seed: 3)
  again.press_at(landing_shelf, "x")
  lines = again.diary_of(game_ticks)
  expect lines.all(line => not line.contains("tidies") and not line.contains("away"))
}
