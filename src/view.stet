// What the screen shows, and what each key does.
import extra/term_ui as ui
import extra/tui { Frame, Key, Run, Style }
import ./app { App, random_map_number }
import ./chatter
import ./game_time
import ./grid { Direction }
import ./help_view
import ./instruments
import ./map_view
import ./palette
import ./plan { Plan }
import ./plan_view
import ./result_view

const screen_width = 80
const screen_height = 24

// How long a tick of the game takes in real time.
const beat = 140ms
const fast_beat = beat / 5

// This runs again after every key or timer, so it changes the state only inside a handler.
pub fn show(edit app: App) {
  ui.with_size((columns, rows) => {
    if columns < screen_width or rows < screen_height {
      // The clock waits too, since the player can't see to drive.
      ui.text(
        "This game needs {screen_width} columns and {screen_height} rows. Enlarge the window, or press q to quit."
      )
      if ui.is_pressed(:char('q')) { ui.quit() }
    } else {
      margin = ((columns - screen_width) / 2, (rows - screen_height) / 2)
      ui.column(padding: margin, () => show_game(edit app))
    }
  })
}

fn show_game(edit app: App) {
  if app.is_clock_running() and ui.every("tick", if app.is_fast { fast_beat } else { beat }) {
    app.tick()
  }

  if app.chase.has_met() {
    show_result(app)
    handle_restart_keys(edit app)
  } else if app.plan is some(plan) {
    show_plan(app, plan)
    handle_plan_keys(edit app)
  } else {
    show_chase(app)
    handle_chase_keys(edit app)
  }

  if ui.is_pressed(:char('?')) { app.shows_help = true }
  if ui.is_pressed(:char('q')) { ui.quit() }
  if app.shows_help { help_dialog(edit app) }
}

fn show_chase(app: App) {
  status = match app.mode {
    :ready => "Drive off when you're ready"
    :paused => "PAUSED"
    :running => if app.is_fast { "FAST" } else { "" }
  }

  hints = if app.is_clock_running() {
    "arrows drive  space stop  c up  d down  v plan  p pause  f fast  ? help  q quit"
  } else {
    "arrows drive  c climb  d descend  v plan  p go  n new  r retry  ? help  q quit"
  }

  route = app.route()
  lay_out(app, status, hints, () => {
    show_map((edit frame) => map_view.draw_chase(edit frame, app.chase, app.forecast, route))
    instruments.show(app.chase, app.forecast, route)
  })
}

fn show_plan(app: App, plan: Plan) {
  hints = "↑↓ choice  ←→ field  Enter call and keep route  Esc close  ? help  q quit"
  lay_out(app, "PLANNING", hints, () => {
    show_map((edit frame) => plan_view.draw_plan(edit frame, app.chase, plan))
    plan_view.show(app.chase, plan)
  })
}

fn show_result(app: App) {
  lay_out(app, "FINISHED", "n new map  r retry this map  ? help  q quit", () => {
    show_map((edit frame) => result_view.draw_result(edit frame, app.chase))
    result_view.show(app.chase)
  })
}

// What every screen has around its map and its panel.
fn lay_out(app: App, status: Str, hints: Str, map_and_panel: fn()) {
  title_bar(app, status)
  ui.row(height: :fixed(grid.rows), gap: 1, map_and_panel)
  ui.styled_text(
    [
      Run { text: "Pilot: ", style: Style { color: palette.warning, bold: true } },
      Run { text: chatter.latest(app.chase) },
    ],
    wraps: false,
  )
  ui.label(hints, style: Style { dim: true })
}

fn title_bar(app: App, status: Str) {
  title = " BALLOON CHASE CREW  map {app.map_number}"
  clock = "{status}  {game_time.format(app.chase.now)} "
  ui.label(title + clock.pad_start(screen_width - title.size), style: Style {
    bold: true,
    reverse: true,
  })
}

fn show_map(draw: fn(edit Frame)) { ui.canvas(width: :fixed(map_view.width), draw) }

fn handle_chase_keys(edit app: App) {
  on_steering_key(direction => app.steer(direction))
  if ui.is_pressed(:char(' ')) { app.brake() }
  if ui.is_pressed(:char('c')) { app.call(:climb) }
  if ui.is_pressed(:char('d')) { app.call(:descend) }
  if ui.is_pressed(:char('p')) { app.toggle_pause() }
  if ui.is_pressed(:char('f')) { app.is_fast = not app.is_fast }
  if ui.is_pressed(:char('v')) { app.open_plan() }

  // A stray key mustn't throw away a chase that's under way.
  if not app.is_clock_running() { handle_restart_keys(edit app) }
}

fn handle_plan_keys(edit app: App) {
  on_steering_key(direction => app.select(direction))
  if ui.is_pressed(:enter) { app.follow_plan() }
  for key in [Key.escape, :char('v')] {
    if ui.is_pressed(key) { app.close_plan() }
  }
}

fn handle_restart_keys(edit app: App) {
  if ui.is_pressed(:char('n')) { app = App.new(random_map_number()) }
  if ui.is_pressed(:char('r')) { app = App.new(app.map_number) }
}

table steering_keys(direction: Direction) -> [Key; 2] {
  :north => [:up, :char('k')]
  :east  => [:right, :char('l')]
  :south => [:down, :char('j')]
  :west  => [:left, :char('h')]
}

fn on_steering_key(handle: fn(Direction)) {
  for direction in Direction.all {
    for key in steering_keys(direction) {
      if ui.is_pressed(key) { handle(direction) }
    }
  }
}

// It's as wide as the game, so that no scraps of the map or the panel show beside it.
fn help_dialog(edit app: App) {
  ui.dialog("help", "Balloon Chase Crew", width: :fixed(screen_width), gap: 1, () => {
    help_view.show()
    for key in [Key.enter, :escape, :char(' '), :char('?')] {
      if ui.is_pressed(key) { app.shows_help = false }
    }

    if ui.is_pressed(:char('q')) { ui.quit() }
  })
}
