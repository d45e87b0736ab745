// What the screen shows, and what each key does.
import extra/term_ui as ui
import extra/tui { Style }
import ./app { App }
import ./grid
import ./map_view

// This runs again after every key or timer, so it changes the state only inside a handler.
pub fn show(edit app: App) {
  ui.label("BALLOON CHASE CREW  map {app.map_number}", style: Style { bold: true })
  ui.canvas(width: :fixed(map_view.width), height: :fixed(grid.rows), (edit frame) => {
    map_view.draw_country(edit frame, app.country)
  })

  if ui.is_pressed(:char('q'), help: "quit") { ui.quit() }
  ui.key_help()
}
