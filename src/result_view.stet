// The panel beside the map, once the van has met her.
import extra/term_ui as ui
import extra/tui { Run, Style }
import ./chase { Chase }
import ./game_time
import ./grid { Point, Tile }
import ./palette
import ./routes
import ./score

pub fn show(chase: Chase) {
  ui.column(gap: 1, () => {
    ui.column(() => show_score(chase))
    ui.column(() => show_flight(chase))
    ui.column(() => show_drive(chase))
  })
}

fn show_score(chase: Chase) {
  points = score.points(chase.wait())
  stars = points / 20
  ui.label("SHE WAITED{game_time.format(chase.wait()).pad_start(11)}", style: Style { bold: true })
  ui.label("SCORE{"{points} / 100".pad_start(16)}", style: Style { bold: true })
  ui.label("★ ".repeat(stars) + "☆ ".repeat(5 - stars), style: Style { color: palette.van })
}

fn show_flight(chase: Chase) {
  track_heading("●●", palette.flight, "BALLOON")
  figure("Flew", kilometers(chase.flight))
  figure("Landed at", game_time.format(chase.now - chase.wait()))
  figure("Radio calls", "{chase.radio.calls.size}")
}

fn show_drive(chase: Chase) {
  track_heading("━━", palette.van, "VAN")
  figure("Drove", kilometers(middles(chase.drive)))
  figure("Arrived at", game_time.format(chase.van_arrived_at))
  figure("Fords", "{chase.drive.count(tile => chase.country.ground(tile) is :ford)}")
  best = routes.quickest(chase.country, chase.drive[0], chase.van.at) else panic("it drove here")
  figure("Best route", kilometers(middles(best)))
}

fn track_heading(mark: Str, color: tui.Color, title: Str) {
  ui.styled_text([
    Run { text: mark, style: Style { color } },
    Run { text: " {title}", style: Style { bold: true } },
  ])
}

fn figure(name: Str, value: Str) { ui.label(name.pad_end(12) + value.pad_start(9)) }

fn middles(tiles: [Tile]) -> List<Point> { tiles.map(tile => tile.middle()) }

fn kilometers(track: [Point]) -> Text {
  var length = 0
  for step in 1..track.size { length += track[step - 1].distance_to(track[step]) }
  "{(F64(length) / F64(grid.units_per_km)).to_fixed(1)} km"
}
