// What the diary is told.
part of world

fn World.note(edit self, who: Who, event: Event) {
  @diary.write(diary.Entry { tick: @tick, who, event })
}

fn World.story_of_taking(self, who: Who, thing: Thing) -> Event? {
  person = @person(who)
  if person.errand is :tidy { return :picked_up(thing.item) }
  if person.errand is :leave and thing.place is :surface(id) {
    return :found(thing.item, @house.furniture.surfaces[id], person.stage_ticks + 1)
  }

  if thing.item.owner is some(owner) and owner != who { :borrowed(thing.item) } else { none }
}

fn World.story_of_leaving(self, who: Who, item: Item, surface: Surface) -> Event? {
  person = @person(who)
  if item.owner is none { return none }
  if person.stages[0] is not :put_away { return :left(item, surface, person.errand) }
  if person.errand is :tidy { :tidied(item, surface) } else { none }
}
