// What people do all day: their timetables, their pastimes, and the stages of each errand.
import random { Rng }
import ./calendar { Weekday }
import ./family { Item, Who }
import ./furniture { Furniture, SurfaceId }
import ./plan { Spot }

// `doing` says what someone is up to, and `purpose` why they needed a hand.
pub table Errand | doing: Str       | purpose: Str {
  sleep          | "going to bed"   | "to go to bed"
  wash           | "washing"        | "to wash"
  tea            | "having tea"     | "to make tea"
  read           | "reading"        | "to read"
  call           | "on the phone"   | "to make a call"
  cook           | "cooking"        | "to cook"
  eat            | "at dinner"      | "to eat"
  laundry        | "doing laundry"  | "to carry the laundry"
  bins           | "doing the bins" | "to take out the bins"
  rest           | "resting"        | "to rest"
  leave          | "leaving"        | "to go out"
  come_home      | "coming home"    | "to take off a coat"
  tidy           | "tidying"        | "to tidy up"
  answer         | "at the door"    | "to answer the door"
}

// One part of an errand, which may take many ticks.
pub type Stage =
  | go(Spot)
  | stay(Int)             // for this many ticks
  | free_hands(Int)       // put things down until this many hands are empty
  | fetch(List<Item>)     // get hold of any one of these, or else drop the errand
  | clear_off(SurfaceId)  // pick up what's lying there
  | put_away              // take any essentials in hand to the storage nearest the door
  | travel_light          // put down all but their own essentials
  | gather                // search for any essentials that they lack
  | stay_out              // until the next appointment
  | sleep                 // until the next appointment

// Only storage is ever removed, and nobody sets out to clear that off.
pub fn Stage.renumbered(self, removed: SurfaceId) -> Stage {
  if self is :clear_off(id) { :clear_off(furniture.renumber(id, removed)) } else { self }
}

fn minutes(count: Int) -> Stage { :stay(count * calendar.ticks_per_minute) }

const any_glasses: List<Item> = [:bens_glasses, :dots_glasses]
const any_phone: List<Item> = [:adas_phone, :cals_phone]
const any_keys: List<Item> = [:adas_keys, :bens_keys]
const seats: List<Spot> = [:sofa_left, :sofa_right, :armchair, :north_chair, :east_chair]

// Only someone who's leaving makes the search that's scored, and they make no other. Nobody puts a
// thing away when all that they need is a free hand, or empties both hands to read or make tea.
pub spec fn belongs_in(stage: Stage, errand: Errand) -> Bool {
  match stage {
    :travel_light | :gather | :stay_out => errand is :leave
    :fetch(_) | :clear_off(_) => errand is not :leave
    :free_hands(count) => errand is not :leave and (count == 1 or errand is not :read | :tea)
    :put_away => errand is :tidy | :read | :call | :bins
    :go(_) | :stay(_) | :sleep => true
  }
}

// People sometimes put a thing away when they've finished with it. Otherwise they carry it around
// until they need the hand.
pub fn stages(errand: Errand, who: Who, furniture: Furniture, edit rng: Rng) -> List<Stage> {
  claim every stage in result { belongs_in(stage, errand) }

  // Everyone who leaves makes the scored search first, and it starts on the doormat.
  claim result.size > 0 and result[0] is not :gather
  claim if errand is :leave {
    result is [.., :go(:doormat), :gather, :go(:front_door), :stay_out]
  }

  seat = if rng.chance(0.75) { who.favorite_seat } else { seats[rng.below(seats.size)] }
  a_while = minutes(rng.between(12, 35))
  afterward: List<Stage> = if rng.chance(0.6) { [:put_away] } else { [] }
  match errand {
    :sleep => [:go(who.pillow), :free_hands(2), :go(who.pillow), :sleep]
    :wash => [:go(:bath), :free_hands(2), :go(:bath), minutes(6)]
    :tea => [:fetch([:mug]), :go(:kettle), :free_hands(1), minutes(3), :go(seat), a_while]
    :read => [:fetch(any_glasses), :go(seat), :free_hands(1), :go(seat), a_while] + afterward
    :call => [:fetch(any_phone), :go(seat), a_while] + afterward
    :cook => [:go(:stove), :free_hands(2), :go(:stove), minutes(40)]
    :eat => [:go(who.dinner_chair), :free_hands(2), :go(who.dinner_chair), minutes(30)]
    :laundry => [
      :free_hands(2),
      :fetch([:laundry]),
      :go(:washing),
      minutes(10),
      :go(Who.all[rng.below(Who.all.size)].pillow),
      :free_hands(2),
    ]
    :bins => [:fetch(any_keys), :go(:bins), minutes(4), :put_away]  // The back door is kept locked.
    :rest => [:go(seat), a_while]
    :tidy => [
      :free_hands(2),
      :clear_off(untidy_surface(furniture, edit rng)),
      :put_away,
      minutes(5),
    ]
    :answer => [:free_hands(2), :go(:doormat), minutes(3)]
    :leave => [:travel_light, :go(:doormat), :gather, :go(:front_door), :stay_out]
    :come_home => [:go(:doormat), :free_hands(2), :go(seat), minutes(10)]
  }
}

fn untidy_surface(furniture: Furniture, edit rng: Rng) -> SurfaceId {
  loop {
    id = rng.below(furniture.surfaces.size)
    if not furniture.surfaces[id].kind.is_storage() { return id }
  }
}

// What each person does with free time. One that's listed twice is twice as likely.
table pastimes(who: Who) -> List<Errand> {
  :ada => [:tea, :tea, :call, :call, :laundry, :tidy, :tidy, :tidy, :wash, :rest]
  :ben => [:tea, :tea, :read, :read, :bins, :laundry, :tidy, :wash, :rest]
  :cal => [:call, :call, :call, :tea, :bins, :wash, :rest, :rest]
  :dot => [:read, :read, :read, :tea, :tea, :call, :tidy, :wash, :rest]
}

pub fn pastime(who: Who, edit rng: Rng) -> Errand {
  rng.choice(pastimes(who)) else panic("everyone has a pastime")
}

table timetable(who: Who, is_weekend: Bool, time: Int) -> Errand? {
  :ada         | false | 645  => :wash
  :ben         | false | 700  => :wash
  :cal         | false | 715  => :wash
  :dot         | _     | 650  => :tea
  :ada or :ben | true  | 800  => :tea
  :cal         | true  | 930  => :call
  :ada         | false | 730  => :leave
  :ada         | false | 1630 => :come_home
  :ben         | false | 815  => :leave
  :ben         | false | 1300 => :come_home
  :cal         | false | 750  => :leave
  :cal         | false | 1500 => :come_home
  :dot         | _     | 1030 => :leave
  :dot         | _     | 1230 => :come_home
  :dot         | false | 1530 => :leave
  :dot         | false | 1745 => :come_home
  :ada         | true  | 1000 => :leave
  :ada         | true  | 1300 => :come_home
  :ben         | true  | 1330 => :leave
  :ben         | true  | 1600 => :come_home
  :cal         | true  | 1400 => :leave
  :cal         | true  | 1730 => :come_home
  :ben         | _     | 1815 => :cook
  _            | _     | 1900 => :eat
  :dot         | _     | 2130 => :sleep
  :cal         | _     | 2200 => :sleep
  :ada or :ben | _     | 2220 => :sleep
  _            | _     | _    => none
}

// The errand that someone drops everything for at this tick, if there is one.
pub fn appointment(who: Who, tick: Size) -> Errand? {
  if tick % calendar.ticks_per_minute != 0 { return none }
  timetable(who, calendar.weekday(tick) is :saturday | :sunday, calendar.time_of_day(tick))
}

// Someone calls about five times a day, between 08:00 and 20:00.
pub fn doorbell_rings(tick: Size, edit rng: Rng) -> Bool {
  800 <= calendar.time_of_day(tick) < 2000 and rng.below(12 * 60 * calendar.ticks_per_minute) < 5
}

// Whether this is something to keep hold of, when freeing a hand for this errand.
pub fn Errand.needs(self, item: Item) -> Bool {
  (self is :read and any_glasses.has(item)) or (self is :tea and item is :mug)
}
