// Draws the map of a chase.
import extra/tui { Frame }
import ./chase { Chase }
import ./country { Country, Field }
import ./forecast { CallMark, Forecast }
import ./grid { Point, Tile, whole_map }
import ./looks { Look }
import ./trip { Trip }
import ./van { Van }

// Two characters make a tile about square.
pub const tile_width = 2
pub const width = grid.columns * tile_width

pub fn paint_at(edit frame: Frame, column: Int, row: Int, look: Look) {
  frame.put(column, row, look.text, look.style)
}

pub fn paint(edit frame: Frame, tile: Tile, look: Look) {
  paint_at(edit frame, tile.x * tile_width, tile.y, look)
}

fn draw_country(edit frame: Frame, country: Country) {
  for tile in whole_map.tiles() { paint(edit frame, tile, looks.ground(country, tile)) }
  for gate in country.fields.filter_map(field => field.gate) {
    paint(edit frame, gate.inside, looks.gate(gate.facing()).whole)
  }
}

pub fn draw_van(edit frame: Frame, van: Van, shares_tile: Bool = false) {
  look = looks.van(van.pointing())
  paint(edit frame, van.at, if shares_tile { look.half } else { look.whole })
}

// The balloon is placed to the nearest character, which is finer than a tile.
fn balloon_column(at: Point) -> Int {
  (at.x * tile_width / grid.units_per_tile - 1).clamp(0, width - tile_width)
}

pub fn draw_balloon(edit frame: Frame, at: Point, route: Trip? = none) {
  column = balloon_column(at)

  // Where it hides a whole tile of the route it's lit too, or there'd be a gap without colors.
  hides_route = column % tile_width == 0 and route is some(trip) and trip.tiles.has(at.tile())
  look = if hides_route { looks.lit_balloon } else { looks.balloon }
  paint_at(edit frame, column, at.tile().y, look)
}

pub fn draw_meeting_place(edit frame: Frame, chase: Chase) {
  gate = chase.meeting_gate() else return
  for tile in chase.country.fields[chase.balloon.choice.field].area.tiles() {
    paint(edit frame, tile, looks.her_field)
  }

  paint(edit frame, gate.inside, looks.her_gate(gate.facing()))
  paint(edit frame, gate.lane, looks.her_lane(looks.ground(chase.country, gate.lane)))
}

// Marks the tiles under a flight, but leaves the roads and gates plain to see.
fn draw_flight(edit frame: Frame, country: Country, track: [Point], dots: Look) {
  gates = country.fields.filter_map(field => field.gate?.inside)
  for tile in Set.of(track.map(point => point.tile())) {
    if country.is_road(tile) or gates.has(tile) { continue }
    paint(edit frame, tile, dots.over(looks.ground(country, tile)))
  }
}

fn draw_shading(edit frame: Frame, field: Field, percent: Int) {
  gate = field.landing_gate()
  for tile in field.area.tiles() {
    if tile != gate.inside { paint(edit frame, tile, looks.shading(percent)) }
  }
}

// It's left out if the balloon would hide any of it, since the rest would read as another number.
fn draw_chance(edit frame: Frame, field: Field, percent: Int, balloon: Point) {
  area = field.area
  gate = field.landing_gate()
  (look, column) = (looks.chance(percent), area.left * tile_width)
  row = if gate.inside.y == area.top { area.top + 1 } else { area.top }
  is_under_balloon =
    balloon.tile().y == row and -tile_width < balloon_column(balloon) - column < look.text.size
  if percent >= 15 and not is_under_balloon { paint_at(edit frame, column, row, look) }
}

fn draw_route(edit frame: Frame, country: Country, trip: Trip) {
  for tile in trip.tiles {
    paint(edit frame, tile, looks.route(looks.ground(country, tile)))
  }
}

// A tile's first character shows every way that a road leads, so a small mark takes the second.
pub fn paint_second(edit frame: Frame, tile: Tile, look: Look) {
  paint_at(edit frame, tile.x * tile_width + 1, tile.y, look)
}

// It leaves a gate its pointer, and is lit where it's on the route, so that that has no gap.
fn draw_call_mark(edit frame: Frame, country: Country, mark: CallMark, route: Trip?) {
  if country.fields.first_where(field => field.gate?.inside == some(mark.tile))?.gate
      is some(gate) {
    paint(edit frame, mark.tile, looks.gate(gate.facing()).half)
  }

  is_on_route = route is some(trip) and trip.tiles.has(mark.tile)
  paint_second(edit frame, mark.tile, looks.call_mark(mark.request, is_on_route))
}

pub fn draw_chase(edit frame: Frame, chase: Chase, forecast: Forecast?, route: Trip? = none) {
  draw_country(edit frame, chase.country)
  draw_flight(edit frame, chase.country, chase.flight, looks.flight)
  if forecast is some(expected) {
    draw_flight(edit frame, chase.country, expected.track, looks.course)
    for chance in expected.chances {
      draw_shading(edit frame, chase.country.fields[chance.field], chance.percent)
    }
  }

  if route is some(trip) { draw_route(edit frame, chase.country, trip) }
  call_mark = chase.call_mark()
  if call_mark is some(mark) { draw_call_mark(edit frame, chase.country, mark, route) }
  if forecast is some(expected) {
    for chance in expected.chances {
      draw_chance(edit frame, chase.country.fields[chance.field], chance.percent, chase.balloon.at)
    }
  }

  draw_meeting_place(edit frame, chase)
  draw_balloon(edit frame, chase.balloon.at, route)
  if call_mark is some(mark) and mark.tile == chase.van.at {
    // The mark is drawn again, since the van's tile goes over the balloon.
    draw_van(edit frame, chase.van, shares_tile: true)
    draw_call_mark(edit frame, chase.country, mark, route)
  } else {
    draw_van(edit frame, chase.van)
  }
}
