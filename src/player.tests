// Plays the whole game by its keys and reads its screen, with no terminal.
import extra/term_ui as ui
import extra/tui
import ./app { App }
import ./crew { Order }
import ./game_time
import ./grid { Direction }
import ./picture { Picture, map_width }
import ./view

// How long a tick takes in real time.
pub const beat = 140ms

pub const up = "\x1b[A"
pub const down = "\x1b[B"
pub const right = "\x1b[C"
pub const left = "\x1b[D"

pub table arrow_key(direction: Direction) -> Str {
  :north => up
  :south => down
  :east  => right
  :west  => left
}

pub data Game { app: App, session: ui.Session }

pub fn Game.new(map_number: u32) -> Game { Game.of(App.new(map_number)) }

pub fn Game.of(take app: App) -> Game {
  var game = Game { app, session: ui.Session.new((80, 24)) }
  _ = game.render()
  game
}

pub fn Game.render(edit self) -> tui.Frame {
  @session.render((edit provider) => with ui.View = edit provider { view.show(edit @app) })
}

pub fn Game.screen(edit self) -> Text { @render().text() }

// The screen, colors and all.
pub fn Game.picture(edit self) -> Picture { Picture.of(@render()) }

pub fn Game.map(edit self) -> Picture { @picture().crop(0, 1, map_width, grid.rows) }

// The panel's lines, without the spaces that line them up.
pub fn Game.panel(edit self) -> List<Text> {
  lines = @picture().crop(map_width, 1, 80 - map_width, grid.rows).lines()
  lines.map(line => line.words().list().join(" "))
}

// Each arrow on the map, with its tile.
pub fn Game.marks(edit self) -> List<Text> {
  map = @map()
  map.places_with("↑↓").map(((column, y)) => "{map.rows[y][column].mark} {column / 2}, {y}")
}

pub fn Game.clock(self) -> Text { game_time.format(@app.chase.now) }

pub fn Game.expect_shown(edit self, texts: [Str]) {
  screen = @screen()
  for text in texts { expect screen.contains(text) }
}

pub fn Game.press(edit self, keys: Str) {
  @session.send_keys(keys)
  _ = @render()
}

pub fn Game.escape(edit self) {
  @session.send_event(:key(:escape, :plain))
  _ = @render()
}

pub fn Game.wait(edit self, beats: Int) {
  for _ in 0..beats {
    @session.advance(beat)
    _ = @render()
  }
}

// Leaves the van parked until the clock shows this time.
pub fn Game.wait_until(edit self, clock: Str) {
  @press(" ")
  while @clock() != clock {
    expect @app.is_clock_running() and @app.chase.now < 60 * game_time.ticks_per_minute
    @wait(1)
  }
}

// Presses the key for the order, if there is one, and lets a tick go by.
pub fn Game.drive(edit self, order: Order?) {
  if order is some(given) {
    @press(if given is :steer(way) { arrow_key(way) } else { " " })
  }

  @wait(1)
}

// Presses the key for the kept route's next tile, or stops at its end, and lets a tick go by.
pub fn Game.follow_route(edit self) {
  route = @app.route() else panic("no route is kept")
  @drive(crew.order_along(route.tiles))
}

// Drives to her gate by the keys, without setting off until `start`.
pub fn Game.play(edit self, start: Int) {
  @press(" ")
  @wait(start)
  var beats = start
  while not @app.chase.has_met() {
    beats += 1
    expect beats < 2000
    @drive(crew.order_toward(@app.chase, crew.likeliest_gate(@app.chase)))
  }
}

// Leaves the van parked until she's down, and then drives to her gate and reads the result.
pub fn Game.expect_result(edit self, landed_at: Str, calls: Int) {
  while @app.chase.balloon.stage is not :down(_) { @wait(1) }
  @play(start: 0)
  @expect_shown(["Landed at{landed_at.pad_start(12)}", "Radio calls         {calls}"])
}
