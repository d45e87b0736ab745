// The map and the panel, once the van has met her.
import extra/term_ui as ui
import extra/tui { Frame, Run, Style }
import ./chase { Chase }
import ./country { Country }
import ./game_time
import ./grid { Direction, Point, Tile, whole_map }
import ./looks
import ./map_view { paint, paint_second }
import ./palette
import ./routes
import ./score

// Both tracks, over a faded map. Each line is a layer, which covers those before it.
pub fn draw_result(edit frame: Frame, chase: Chase) {
  draw_faded_country(edit frame, chase.country)
  map_view.draw_meeting_place(edit frame, chase)
  draw_drive(edit frame, chase.drive)
  draw_flight(edit frame, chase.flight)
  paint(edit frame, chase.drive[0], looks.start)
  draw_calls(edit frame, chase)
  map_view.draw_balloon(edit frame, chase.balloon.at, chase.van)
  map_view.draw_van(edit frame, chase.van)
}

fn draw_faded_country(edit frame: Frame, country: Country) {
  for tile in whole_map.tiles() { paint(edit frame, tile, looks.faded_ground(country, tile)) }
}

fn draw_flight(edit frame: Frame, flight: [Point]) {
  for tile in Set.of(flight.map(point => point.tile())) {
    paint_second(edit frame, tile, looks.flown)
  }
}

// Marks her track where each call took effect. One that didn't has been given back by now.
fn draw_calls(edit frame: Frame, chase: Chase) {
  for call in chase.radio.calls {
    tile = chase.flight[call.due_at()].tile()
    paint_second(edit frame, tile, looks.call_mark(call.request))
  }
}

fn draw_drive(edit frame: Frame, drive: [Tile]) {
  var driven = Map<Tile, List<Direction>>()
  for step in 1..drive.size {
    (from, to) = (drive[step - 1], drive[step])
    driven.get_or_insert(from, []).push_unique(from.direction_to(to))
    driven.get_or_insert(to, []).push_unique(to.direction_to(from))
  }

  for tile, exits in driven { paint(edit frame, tile, looks.driven(exits)) }
}

pub fn show(chase: Chase) {
  ui.column(gap: 1, () => {
    ui.column(() => show_score(chase))
    ui.column(() => show_flight(chase))
    ui.column(() => show_drive(chase))
  })
}

fn show_score(chase: Chase) {
  points = score.points(chase.wait())
  stars = points / 20
  ui.label("SHE WAITED{game_time.format(chase.wait()).pad_start(11)}", style: Style { bold: true })
  ui.label("SCORE{"{points} / 100".pad_start(16)}", style: Style { bold: true })
  ui.label("★ ".repeat(stars) + "☆ ".repeat(5 - stars), style: Style { color: palette.van })
}

fn show_flight(chase: Chase) {
  track_heading("●●", palette.flight, "BALLOON")
  figure("Flew", kilometers(chase.flight))
  figure("Landed at", game_time.format(chase.now - chase.wait()))
  figure("Radio calls", "{chase.radio.calls.size}")
}

fn show_drive(chase: Chase) {
  track_heading("━━", palette.van, "VAN")
  figure("Drove", kilometers(middles(chase.drive)))
  figure("Arrived at", game_time.format(chase.van_arrived_at))
  figure("Fords", "{chase.drive.count(tile => chase.country.ground(tile) is :ford)}")
  best = routes.quickest(chase.country, chase.drive[0], chase.van.at) else panic("it drove here")
  figure("Best route", kilometers(middles(best)))
}

fn track_heading(mark: Str, color: tui.Color, title: Str) {
  ui.styled_text([
    Run { text: mark, style: Style { color } },
    Run { text: " {title}", style: Style { bold: true } },
  ])
}

fn figure(name: Str, value: Str) { ui.label(name.pad_end(12) + value.pad_start(9)) }

fn middles(tiles: [Tile]) -> List<Point> { tiles.map(tile => tile.middle()) }

fn kilometers(track: [Point]) -> Text {
  var length = 0
  for step in 1..track.size { length += track[step - 1].distance_to(track[step]) }
  "{(F64(length) / F64(grid.units_per_km)).to_fixed(1)} km"
}
