// Draws the map.
import extra/tui { Frame }
import ./chase { Chase }
import ./country { Country, Field }
import ./forecast { CallMark, Forecast }
import ./grid { Direction, Point, Tile, whole_map }
import ./looks { Look }
import ./plan { Plan, letter }
import ./radio
import ./trip { Trip }
import ./van { Van }

// Two characters make a tile about square.
pub const tile_width = 2
pub const width = grid.columns * tile_width

fn paint(edit frame: Frame, tile: Tile, look: Look) {
  frame.put(tile.x * tile_width, tile.y, look.text, look.style)
}

fn draw_country(edit frame: Frame, country: Country) {
  for tile in whole_map.tiles() { paint(edit frame, tile, looks.ground(country, tile)) }
  for gate in country.fields.filter_map(field => field.gate) {
    paint(edit frame, gate.inside, looks.gate(gate.facing()).whole)
  }
}

fn draw_van(edit frame: Frame, van: Van, shares_tile: Bool = false) {
  look = looks.van(van.pointing())
  paint(edit frame, van.at, if shares_tile { look.half } else { look.whole })
}

// The balloon is placed to the nearest character, which is finer than a tile.
fn balloon_column(at: Point) -> Int {
  (at.x * tile_width / grid.units_per_tile - 1).clamp(0, width - tile_width)
}

fn draw_balloon(edit frame: Frame, at: Point, route: Trip? = none) {
  column = balloon_column(at)

  // Where it hides a whole tile of the route it's lit too, or there'd be a gap without colors.
  hides_route = column % tile_width == 0 and route is some(trip) and trip.tiles.has(at.tile())
  look = if hides_route { looks.lit_balloon } else { looks.balloon }
  frame.put(column, at.tile().y, look.text, look.style)
}

fn draw_meeting_place(edit frame: Frame, chase: Chase) {
  gate = chase.meeting_gate() else return
  for tile in chase.country.fields[chase.balloon.choice.field].area.tiles() {
    paint(edit frame, tile, looks.her_field)
  }

  paint(edit frame, gate.inside, looks.her_gate(gate.facing()))
  paint(edit frame, gate.lane, looks.her_lane(looks.ground(chase.country, gate.lane)))
}

// Marks the tiles under a flight, but leaves the roads and gates plain to see.
fn draw_flight(edit frame: Frame, country: Country, track: [Point], dots: Look) {
  gates = country.fields.filter_map(field => field.gate?.inside)
  for tile in Set.of(track.map(point => point.tile())) {
    if country.is_road(tile) or gates.has(tile) { continue }
    paint(edit frame, tile, dots.over(looks.ground(country, tile)))
  }
}

fn draw_shading(edit frame: Frame, field: Field, percent: Int) {
  gate = field.landing_gate()
  for tile in field.area.tiles() {
    if tile != gate.inside { paint(edit frame, tile, looks.shading(percent)) }
  }
}

// It's left out if the balloon would hide any of it, since the rest would read as another number.
fn draw_chance(edit frame: Frame, field: Field, percent: Int, balloon: Point) {
  area = field.area
  gate = field.landing_gate()
  (look, column) = (looks.chance(percent), area.left * tile_width)
  row = if gate.inside.y == area.top { area.top + 1 } else { area.top }
  is_under_balloon =
    balloon.tile().y == row and -tile_width < balloon_column(balloon) - column < look.text.size
  if percent >= 15 and not is_under_balloon { frame.put(column, row, look.text, look.style) }
}

fn draw_route(edit frame: Frame, country: Country, trip: Trip) {
  for tile in trip.tiles {
    paint(edit frame, tile, looks.route(looks.ground(country, tile)))
  }
}

// A tile's first character shows every way that a road leads, so a small mark takes the second.
fn paint_second(edit frame: Frame, tile: Tile, look: Look) {
  frame.put(tile.x * tile_width + 1, tile.y, look.text, look.style)
}

// It leaves a gate its pointer, and is lit where it's on the route, so that that has no gap.
fn draw_call_mark(edit frame: Frame, country: Country, mark: CallMark, route: Trip?) {
  if country.fields.first_where(field => field.gate?.inside == some(mark.tile))?.gate
      is some(gate) {
    paint(edit frame, mark.tile, looks.gate(gate.facing()).half)
  }

  is_on_route = route is some(trip) and trip.tiles.has(mark.tile)
  paint_second(edit frame, mark.tile, looks.call_mark(mark.request, is_on_route))
}

pub fn draw_chase(edit frame: Frame, chase: Chase, forecast: Forecast?, route: Trip? = none) {
  draw_country(edit frame, chase.country)
  draw_flight(edit frame, chase.country, chase.flight, looks.flight)
  if forecast is some(expected) {
    draw_flight(edit frame, chase.country, expected.track, looks.course)
    for chance in expected.chances {
      draw_shading(edit frame, chase.country.fields[chance.field], chance.percent)
    }
  }

  if route is some(trip) { draw_route(edit frame, chase.country, trip) }
  call_mark = chase.call_mark()
  if call_mark is some(mark) { draw_call_mark(edit frame, chase.country, mark, route) }
  if forecast is some(expected) {
    for chance in expected.chances {
      draw_chance(edit frame, chase.country.fields[chance.field], chance.percent, chase.balloon.at)
    }
  }

  draw_meeting_place(edit frame, chase)
  draw_balloon(edit frame, chase.balloon.at, route)
  if call_mark is some(mark) and mark.tile == chase.van.at {
    // The mark is drawn again, since the van's tile goes over the balloon.
    draw_van(edit frame, chase.van, shares_tile: true)
    draw_call_mark(edit frame, chase.country, mark, route)
  } else {
    draw_van(edit frame, chase.van)
  }
}

// The chase as it would look after the selected choice, with its fields lettered.
pub fn draw_plan(edit frame: Frame, chase: Chase, plan: Plan) {
  draw_chase(edit frame, plan.choice.made_in(chase), plan.forecast(), plan.trip())
  for position, row in plan.rows() {
    draw_letter(edit frame, chase.country.fields[row.field], letter(position))
  }
}

// It goes at an end of the gate's row, which is clear of the chance and of her landing place.
fn draw_letter(edit frame: Frame, field: Field, text: Str) {
  area = field.area
  gate = field.landing_gate()
  (first, last) = (area.left * tile_width, (area.left + area.width) * tile_width - 1)
  look = looks.letter(text)
  frame.put(
    if gate.inside.x == area.left { last } else { first },
    gate.inside.y,
    look.text,
    look.style,
  )
}

// Both tracks, over a map that's faded so that they stand out.
pub fn draw_result(edit frame: Frame, chase: Chase) {
  for tile in whole_map.tiles() {
    paint(edit frame, tile, looks.faded_ground(chase.country, tile))
  }

  draw_meeting_place(edit frame, chase)
  draw_drive(edit frame, chase.drive)
  for tile in Set.of(chase.flight.map(point => point.tile())) {
    paint_second(edit frame, tile, looks.flown)
  }

  paint(edit frame, chase.drive[0], looks.start)
  draw_calls(edit frame, chase)
  draw_balloon(edit frame, chase.balloon.at)
  draw_van(edit frame, chase.van)
}

// Marks her track where each call took effect. One that didn't has been given back by now.
fn draw_calls(edit frame: Frame, chase: Chase) {
  for call in chase.radio.calls {
    tile = chase.flight[call.made_at + radio.delay].tile()
    paint_second(edit frame, tile, looks.call_mark(call.request))
  }
}

fn draw_drive(edit frame: Frame, drive: [Tile]) {
  var driven = Map<Tile, List<Direction>>()
  for step in 1..drive.size {
    (from, to) = (drive[step - 1], drive[step])
    driven.get_or_insert(from, []).push_unique(from.direction_to(to))
    driven.get_or_insert(to, []).push_unique(to.direction_to(from))
  }

  for tile, exits in driven { paint(edit frame, tile, looks.driven(exits)) }
}
