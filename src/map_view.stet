// Draws the map of a chase. This says where things go and what covers what, and looks.stet has
// their characters and colors.
import extra/tui { Frame }
import ./chase { Chase }
import ./country { Country, Field }
import ./forecast { CallMark, Forecast }
import ./grid { Point, Tile, whole_map }
import ./looks { Look, Pointer }
import ./trip { Trip }
import ./van { Van }

// Two characters make a tile about square.
pub const tile_width = 2
pub const width = grid.columns * tile_width

// Each line that draws is a layer, which covers those before it. The one exception is that the
// balloon passes behind the van's tile, and so behind a call's mark that shares it.
pub fn draw_chase(edit frame: Frame, chase: Chase, forecast: Forecast?, route: Trip? = none) {
  country = chase.country
  (course, likely) = read_forecast(country, forecast)

  draw_country(edit frame, country)
  draw_track(edit frame, country, chase.flight, looks.flight)
  draw_track(edit frame, country, course, looks.course)
  draw_shading(edit frame, likely)
  draw_route(edit frame, country, route)
  draw_meeting_place(edit frame, chase)
  draw_van(edit frame, chase.van)
  draw_call_mark(edit frame, country, chase.van, chase.call_mark(), route)
  draw_chances(edit frame, likely, chase.balloon.at)
  draw_balloon(edit frame, chase.balloon.at, chase.van, route)
}

data LikelyField { field: Field, percent: Int }

// Her course, and the fields that she may land in. Both are empty if there's no forecast.
fn read_forecast(country: Country, forecast: Forecast?) -> ([Point], List<LikelyField>) {
  expected = forecast else return ([], [])
  likely = expected.chances.map(chance => LikelyField {
    field: country.fields[chance.field],
    percent: chance.percent,
  })

  (expected.track, likely)
}

fn draw_country(edit frame: Frame, country: Country) {
  for tile in whole_map.tiles() { paint(edit frame, tile, looks.ground(country, tile)) }
  for gate in country.fields.filter_map(field => field.gate) {
    paint(edit frame, gate.inside, looks.gate(gate.facing()).whole)
  }
}

// Marks the tiles under a flight, but leaves the roads and gates plain to see.
fn draw_track(edit frame: Frame, country: Country, track: [Point], dots: Look) {
  gates = country.fields.filter_map(field => field.gate?.inside)
  for tile in Set.of(track.map(point => point.tile())) {
    if country.is_road(tile) or gates.has(tile) { continue }
    paint(edit frame, tile, dots.over(looks.ground(country, tile)))
  }
}

fn draw_shading(edit frame: Frame, likely: [LikelyField]) {
  for LikelyField { field, percent } in likely {
    (gate, look) = (field.landing_gate(), looks.shading(percent))
    for tile in field.area.tiles() {
      if tile != gate.inside { paint(edit frame, tile, look) }
    }
  }
}

fn draw_route(edit frame: Frame, country: Country, route: Trip?) {
  trip = route else return
  for tile in trip.tiles {
    paint(edit frame, tile, looks.route(looks.ground(country, tile)))
  }
}

pub fn draw_meeting_place(edit frame: Frame, chase: Chase) {
  gate = chase.meeting_gate() else return
  for tile in chase.country.fields[chase.balloon.aim.field].area.tiles() {
    paint(edit frame, tile, looks.her_field)
  }

  paint(edit frame, gate.inside, looks.her_gate(gate.facing()))
  paint(edit frame, gate.lane, looks.her_lane(looks.ground(chase.country, gate.lane)))
}

pub fn draw_van(edit frame: Frame, van: Van) {
  paint(edit frame, van.at, looks.van(van.pointing()).whole)
}

// If the van or a gate is on its tile, that moves over into the other half.
fn draw_call_mark(
  edit frame: Frame,
  country: Country,
  van: Van,
  call_mark: CallMark?,
  route: Trip?,
) {
  mark = call_mark else return
  if pointer_on(mark.tile, country, van) is some(pointer) {
    paint(edit frame, mark.tile, pointer.half)
  }

  paint_second(edit frame, mark.tile, looks.call_mark(mark.request, is_on_route(mark.tile, route)))
}

fn pointer_on(tile: Tile, country: Country, van: Van) -> Pointer? {
  if tile == van.at { return looks.van(van.pointing()) }
  gate = try country.fields.first_where(field => field.gate?.inside == some(tile))?.gate
  looks.gate(gate.facing())
}

fn is_on_route(tile: Tile, route: Trip?) -> Bool { route is some(trip) and trip.tiles.has(tile) }

// One is left out if the balloon would hide any of it, since the rest would read as another number.
fn draw_chances(edit frame: Frame, likely: [LikelyField], balloon: Point) {
  for LikelyField { field, percent } in likely {
    if percent < 15 { continue }
    area = field.area
    (look, column) = (looks.chance(percent), area.left * tile_width)
    row = if field.landing_gate().inside.y == area.top { area.top + 1 } else { area.top }
    is_under_balloon =
      balloon.tile().y == row and -tile_width < balloon_column(balloon) - column < look.text.size
    if not is_under_balloon { paint_at(edit frame, column, row, look) }
  }
}

pub fn draw_balloon(edit frame: Frame, at: Point, van: Van, route: Trip? = none) {
  (first, row) = (balloon_column(at), at.tile().y)

  // Where it hides a whole tile of the route it's lit too, or there'd be a gap without colors.
  hides_route = first % tile_width == 0 and is_on_route(at.tile(), route)
  look = if hides_route { looks.lit_balloon } else { looks.balloon }
  for offset, mark in look.text.char_list() {
    column = first + offset
    if van.at == (Tile { x: column / tile_width, y: row }) { continue }
    paint_at(edit frame, column, row, Look { ..look, text: "{mark}" })
  }
}

// The balloon is placed to the nearest character, which is finer than a tile.
fn balloon_column(at: Point) -> Int {
  (at.x * tile_width / grid.units_per_tile - 1).clamp(0, width - tile_width)
}

pub fn paint(edit frame: Frame, tile: Tile, look: Look) {
  paint_at(edit frame, tile.x * tile_width, tile.y, look)
}

// A tile's first character shows every way that a road leads, so a small mark takes the second.
pub fn paint_second(edit frame: Frame, tile: Tile, look: Look) {
  paint_at(edit frame, tile.x * tile_width + 1, tile.y, look)
}

pub fn paint_at(edit frame: Frame, column: Int, row: Int, look: Look) {
  frame.put(column, row, look.text, look.style)
}
