// Who answers the doorbell.
part of world

// Rings if there's a caller in this tick. Whoever hears it misses any appointment that starts now.
fn World.ring_doorbell(edit self, edit appointments: [Errand?; 4]) {
  proved require every who: Who { appointments[Int(who)] == routine.appointment(who, @tick) }

  claim nobody_moves_or_learns(old self, self)

  // It never starts or ends a search before leaving, or keeps an appointment from ending one.
  claim every who: Who { is_held_up(self, who) == is_held_up(old self, who) }
  claim every who: Who {
    appointments[Int(who)] == routine.appointment(who, @tick)
      or (appointments[Int(who)] is none and not is_held_up(self, who))
  }

  claim if has_one_answerer_at_most(old self) {
    will_have_one_answerer_at_most(self, appointments, 0)
  }

  if not routine.doorbell_rings(@tick, edit @rng) { return }
  if @answer_door() is some(hearer) { appointments[Int(hearer)] = none }
}

// Nobody gets out of bed or turns back from leaving, even if they only start to leave in this tick.
fn World.can_answer(self, who: Who) -> Bool {
  @person(who).errand is not :sleep | :leave and routine.appointment(who, @tick) != :leave
}

// A ring is for whoever is answering already, or else for the nearest person who can be spared.
// Returns who hears it.
fn World.answer_door(edit self) -> Who? {
  // Whoever hears it was free, and is now answering. Nobody else is disturbed.
  claim every who: Who {
    if result == who {
      is_free_to_answer(old self, who) and @person(who).errand is :answer
    } else {
      identical(@person(who), (old self).person(who))
    }
  }

  // Someone hears it if anyone is free, and it's not taken from one who's answering.
  claim every other: Who {
    if is_free_to_answer(old self, other) {
      result is some(who)
        and ((old self).person(who).errand is :answer
          or (old self).person(other).errand is not :answer)
    }
  }

  free = Who.all.filter(who => @can_answer(who))
  door = plan.Spot.front_door.cell()
  who = try free.min_by(who => {
    (@person(who).errand is not :answer, @house.furniture.distance(@house.body(who).cell, door))
  })

  // Someone who's still on the way carries on, and someone who has got there starts over.
  is_on_the_way = @person(who).errand is :answer and @person(who).stages.has(:go(:doormat))
  if not is_on_the_way { @begin(who, :answer) }
  @note(who, :doorbell)
  who
}
