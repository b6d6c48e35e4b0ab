import ../testing { kitchen_table }
import ../view { Player }

// The sidebar's line for each person.
fn Player.doings(self) -> List<Text> {
  @sidebar().filter(row => Who.all.any(who => row.starts_with("{who.title} ")))
}

test "the doorbell makes the nearest person leave what they hold, right where they are" {
  var world = World.new(1)
  for who in [Who.cal, Who.dot] { world.begin(who, :rest) }
  _ = world.perform(:dot, [:fetch([:dots_glasses]), :fetch([:mug]), :go(:north_chair)])
  expect world.answer_door() == :dot
  expect world.person(:dot).errand is :answer and world.person(:cal).errand is :rest

  _ = world.perform(:dot, copy world.person(:dot).stages)
  expect world.cell_of(:dots_glasses) == kitchen_table and world.house.count_at(:hand(:dot)) == 0
  expect world.house.body(:dot).cell == plan.Spot.doormat.cell()
}

test "nobody gets out of bed or turns back from leaving to answer the door" {
  var world = World.new(1)
  world.begin(:ada, :leave)
  expect world.answer_door() is none
  expect Who.all.all(who => world.person(who).errand is not :answer)
}

test "a second ring at the door is for whoever is already answering" {
  var player = Player.new(seed: 8)
  player.skip_to(2531)
  expect player.diary_of(1) == ["17:17 Ben hears the doorbell."]
  expect player.doings().filter(row => row.ends_with("at the door")) == ["Ben at the door"]
  expect player.doings().has("Cal on the phone")
}

test "a ring at the door passes over someone who starts to leave in that tick" {
  var player = Player.new(seed: 2429)
  player.skip_to(360)
  expect player.diary_of(1).filter(line => line.contains("doorbell"))
    == ["08:15 Dot hears the doorbell."]
  expect player.doings().has("Dot at the door") and player.doings().has("Ben leaving")
}

test "whoever hears a ring at the door sets off, and misses a dinner that starts in that tick" {
  var player = Player.new(seed: 615)
  player.skip_to(2940)
  expect player.diary_of(1).filter(line => line.starts_with("19:00 Ada")) == [
    "19:00 Ada hears the doorbell.",
    "19:00 Ada leaves her phone on the sofa to answer the door.",
  ]
  expect player.doings() == ["Ada at the door", "Ben at dinner", "Cal at dinner", "Dot at dinner"]

  while player.doings()[0] == "Ada at the door" { player.wait(40ms) }
  expect player.screen.starts_with("Week 1/8  Mon 19:07") and player.doings()[0] == "Ada tidying"
  while player.app.game.world.tick < calendar.ticks_per_day {
    expect player.app.game.world.person(:ada).errand is not :eat
    player.app.game.advance()
  }
}

test "nobody hears a ring at the door as the last one at home starts to leave" {
  var player = Player.new(seed: 1898)
  player.skip_to(900)
  expect player.diary_of(1).all(line => not line.contains("doorbell"))
  expect player.doings() == ["Ada out", "Ben out", "Cal out", "Dot leaving"]
}
