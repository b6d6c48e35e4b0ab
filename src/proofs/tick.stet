// What's true part way through World.advance, when the first `turns` people have had their turns.
// `start` is the world as the tick began.
part of world

// Those people have been scored, and the rest are held up just if they were at the start.
spec fn is_scored_so_far(start: World, now: World, turns: Int) -> Bool {
  now.score.total == start.score.total + Who.all[..turns].sum(who => time_lost(start, who))
    and is_charged_fairly(start, now.score)
    and every who: Who {
      Int(who) < turns or is_held_up(now, who) == is_held_up(start, who)
    }
}

// The rules about seeing hold already. They go on holding because the rest haven't moved yet, and
// because a thing can't be picked up and put back within one tick.
spec fn is_seen_so_far(start: World, now: World, turns: Int) -> Bool {
  has_noticed_storage(start, now)
    and stays_hidden(start, now)
    and is_local_news(start, now)
    and every who: Who {
      Int(who) < turns or now.house.body(who).cell == start.house.body(who).cell
    }
    and every id in 0..now.house.things.size {
      start.house.things[id].place is :hand(_)
        or now.house.things[id].place == start.house.things[id].place
        or (now.house.things[id].place is :hand(holder) and Int(holder) < turns)
    }
}

// Two may be answering for a moment, if a ring passed over one who's about to leave. That one stops
// as their turn comes.
spec fn will_have_one_answerer_at_most(now: World, appointments: [Errand?; 4], turns: Int) -> Bool {
  every one: Who {
    every other: Who {
      one == other
        or not stays_at_the_door(now, one, appointments, turns)
        or not stays_at_the_door(now, other, appointments, turns)
    }
  }
}

spec fn stays_at_the_door(now: World, who: Who, appointments: [Errand?; 4], turns: Int) -> Bool {
  now.people[Int(who)].errand is :answer and (Int(who) < turns or appointments[Int(who)] is none)
}
