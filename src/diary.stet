// The latest things worth telling the player about.
import ./calendar
import ./family { Item, Who }
import ./furniture { Surface }
import ./plan
import ./routine { Errand }

pub type Event =
  | doorbell
  | borrowed(Item)
  | picked_up(Item)  // to tidy up
  | tidied(Item, Surface)
  | left(Item, Surface, Errand)
  | found(Item, Surface, Int)  // after this many ticks
  | went_without(Item)

pub data Entry { tick: Size, who: Who, event: Event }

// More than the tallest screen shows.
const entries_kept = 12

pub type Diary { pub readonly entries: List<Entry> = [] }

pub fn Diary.new() -> Diary { Diary {} }

pub fn Diary.write(edit self, entry: Entry) {
  if @entries.size >= entries_kept { _ = @entries.remove(0) }
  @entries.push(entry)
}

pub fn Entry.text(self) -> Text {
  story = match @event {
    :doorbell => "hears the doorbell"
    :borrowed(item) => "borrows {item.title()}"
    :picked_up(item) => "picks up {@name(item)} to tidy up"
    :tidied(item, surface) => "tidies {@name(item)} away on the {surface.title()}"
    :left(item, surface, errand) => "leaves {@name(item)} on the {surface.title()} {errand.purpose}"
    :found(item, surface, ticks) if ticks < calendar.ticks_per_minute =>
      "takes {@name(item)} straight from the {surface.title()}"
    :found(item, surface, ticks) =>
      "finds {@name(item)} on the {surface.title()} after {calendar.duration_text(ticks)}"
    :went_without(item) => "gives up, and goes out without {@name(item)}"
  }

  "{@who.title} {story}."
}

fn Entry.name(self, item: Item) -> Text {
  if item.owner == @who { "{@who.possessive} {item.noun}" } else { item.title() }
}

test "an entry reads as a sentence" {
  table = Surface { kind: :table, cell: plan.Cell { x: 4, y: 15 } }
  expect Entry { tick: 0, who: :ben, event: :left(:dots_glasses, table, :answer) }.text()
    == "Ben leaves Dot's glasses on the kitchen table to answer the door."
  expect Entry { tick: 0, who: :dot, event: :found(:dots_glasses, table, 48) }.text()
    == "Dot finds her glasses on the kitchen table after 12m."
  expect Entry { tick: 0, who: :dot, event: :found(:dots_glasses, table, 3) }.text()
    == "Dot takes her glasses straight from the kitchen table."
}

test "the oldest entries are dropped" {
  var diary = Diary.new()
  for tick in 0..20 { diary.write(Entry { tick, who: :ada, event: :doorbell }) }
  expect diary.entries.size == 12 and diary.entries[0].tick == 8 and diary.entries[11].tick == 19
}
