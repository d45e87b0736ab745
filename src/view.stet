// What the screen shows, and what each key does.
import extra/term_ui as ui
import extra/tui { Key, Style }
import ./app { App }
import ./chatter
import ./game_time
import ./grid { Direction }
import ./instruments
import ./map_view
import ./result_view

// How long a tick of the game takes in real time.
const beat = 125ms

// This runs again after every key or timer, so it changes the state only inside a handler.
pub fn show(edit app: App) {
  if ui.every("tick", beat) { app.tick() }
  handle_driving_keys(edit app)
  if ui.is_pressed(:char('c')) { app.call(:climb) }
  if ui.is_pressed(:char('d')) { app.call(:descend) }
  if ui.is_pressed(:char('q')) { ui.quit() }

  ui.label(
    "BALLOON CHASE CREW  map {app.map_number}  {game_time.format(app.chase.now)}",
    style: Style { bold: true },
  )
  ui.row(height: :fixed(grid.rows), gap: 1, () => {
    ui.canvas(width: :fixed(map_view.width), (edit frame) => if app.chase.has_met() {
      map_view.draw_result(edit frame, app.chase)
    } else {
      map_view.draw_chase(edit frame, app.chase, app.forecast)
    })

    if app.chase.has_met() {
      result_view.show(app.chase)
    } else {
      instruments.show(app.chase, app.forecast)
    }
  })

  ui.label("Pilot: {chatter.latest(app.chase)}")
  ui.label("arrows drive  space stop  c climb  d descend  q quit")
}

table steering_keys(direction: Direction) -> [Key; 2] {
  :north => [:up, :char('k')]
  :east  => [:right, :char('l')]
  :south => [:down, :char('j')]
  :west  => [:left, :char('h')]
}

fn handle_driving_keys(edit app: App) {
  for direction in Direction.all {
    for key in steering_keys(direction) {
      if ui.is_pressed(key) { app.steer(direction) }
    }
  }

  if ui.is_pressed(:char(' ')) { app.brake() }
}
