// What the screen shows, and what each key does.
import extra/term_ui as ui
import ./app { App }
import ./map

// This runs again after every key or timer, so change the state only inside a handler, such as
// `if ui.is_pressed(…)` or `if ui.every(…)`.
pub fn show(edit app: App) {
  ui.canvas((edit frame) => frame.put_frame(0, 0, map.draw(app.house)))
  if ui.is_pressed(:char('q')) { ui.quit() }
}
