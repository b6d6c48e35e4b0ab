// What the line under the house says.
import ./app { App }
import ./calendar
import ./trouble

// An alert is drawn so that it stands out.
pub type Status = alert(Text) | plain(Text)

pub fn of(app: App) -> Status {
  message = app.message else return :plain(at_cursor(app))
  match message {
    :refusal(reason) => :alert(reason)
    :sale(sale) => :plain("Sold the {sale.surface.title()} for ${sale.price}.")
    :week_ended => :plain(latest_week(app))
    :quit_question => :alert("Quit this game? y quits, and any other key goes on.")
  }
}

// How the latest week went, for the whole house.
fn latest_week(app: App) -> Text {
  week = app.game.latest_week()
  lost = calendar.duration_text(app.game.world.score.in_week(week))
  left_alone = calendar.duration_text(app.game.untouched.score.in_week(week))
  "Week {week + 1}: {lost} lost, against {left_alone} left alone. Space goes on."
}

// What the cursor is carrying, or else what's under it.
fn at_cursor(app: App) -> Text {
  house = app.game.world.house
  if app.lifted is some(id) {
    return "Moving the {house.furniture.surfaces[id].title()}: m sets it down, and Esc leaves it."
  }

  if app.scope() is some(scope)
      and trouble.detail(app.game.world.score, scope, app.cursor) is some(spot) {
    time = calendar.duration_text(spot.ticks)
    return "{time} lost from here. Worst: {spot.item.title()}, left {spot.errand.purpose}."
  }

  room = app.cursor.room() else return "A wall."
  if house.furniture.at(app.cursor) is some(id) {
    contents = house.things_at(:surface(id)).map(thing => house.things[thing].item.title())
    listed: Text = if contents.is_empty() { "nothing" } else { contents.join(", ") }
    return "On the {house.furniture.surfaces[id].title()}: {listed}."
  }

  if app.cursor.spot() is some(spot) {
    "In the {room.title}: {spot.title}."
  } else {
    "The {room.title} floor."
  }
}
