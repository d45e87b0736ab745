// Draws the map.
import extra/term_ui as ui
import extra/tui { Frame, Run, Style }
import ./chase { Chase }
import ./country { Country, Cover, Field, Gate }
import ./forecast { CallMark, Forecast }
import ./grid { Direction, Point, Tile, whole_map }
import ./palette
import ./plan { Plan, letter }
import ./radio { Request }
import ./trip { Trip }
import ./van { Van }

// Two characters make a tile about square.
pub const tile_width = 2
pub const width = grid.columns * tile_width

// How one tile is drawn.
data Look { text: Text, style: Style }

fn look(text: Str, color: tui.Color, background: tui.Color) -> Look {
  Look { text, style: Style { color, background } }
}

table cover_look(cover: Cover) -> Look {
  :grass => look("  ", palette.hedge, palette.grass)
  :crops => look("≡≡", palette.stalks, palette.crops)
  :sheep => look("m ", palette.white, palette.pasture)
  :wood  => look("♣♠", palette.leaves, palette.wood)
  :marsh => look("\" ", palette.reeds, palette.marsh)
}

fn ground_look(country: Country, tile: Tile) -> Look {
  match country.ground(tile) {
    :hedge => look("::", palette.twigs, palette.hedge)
    :river => look("~~", palette.ripples, palette.water)
    :lane => look(road_text(country.exits(tile)), palette.lane, palette.hedge)
    :ford => look(ford_text(country.exits(tile)), palette.white, palette.water)
    :field(index) => cover_look(country.fields[index].cover)
  }
}

fn road_text(exits: [Direction]) -> Str {
  road_piece(exits.has(:north), exits.has(:east), exits.has(:south), exits.has(:west))
}

table road_piece(north: Bool, east: Bool, south: Bool, west: Bool) -> Str {
  true  | true  | true  | true  => "╋━"
  true  | true  | true  | false => "┣━"
  true  | true  | false | true  => "┻━"
  true  | true  | false | false => "┗━"
  true  | false | true  | true  => "┫ "
  true  | false | true  | false => "┃ "
  true  | false | false | true  => "┛ "
  true  | false | false | false => "╹ "
  false | true  | true  | true  => "┳━"
  false | true  | true  | false => "┏━"
  false | true  | false | true  => "━━"
  false | true  | false | false => "╺━"
  false | false | true  | true  => "┓ "
  false | false | true  | false => "╻ "
  false | false | false | true  => "╸ "
  false | false | false | false => "  "
}

fn ford_text(exits: [Direction]) -> Str {
  if exits.has(:east) { "╍╍" } else { "╏~" }
}

// The arrow points at the lane that the gate opens onto, since a corner may have two beside it.
fn gate_pointer(gate: Gate) -> Str {
  match (gate.lane.x - gate.inside.x, gate.lane.y - gate.inside.y) {
    (-1, _) => "◂"
    (1, _) => "▸"
    (_, -1) => "▴"
    else => "▾"
  }
}

fn gate_text(gate: Gate) -> Text {
  if gate.lane.x > gate.inside.x { "#{gate_pointer(gate)}" } else { "{gate_pointer(gate)}#" }
}

fn paint(edit frame: Frame, tile: Tile, tile_look: Look) {
  frame.put(tile.x * tile_width, tile.y, tile_look.text, tile_look.style)
}

fn draw_country(edit frame: Frame, country: Country) {
  for tile in whole_map.tiles() { paint(edit frame, tile, ground_look(country, tile)) }
  for gate in country.fields.filter_map(field => field.gate) {
    paint(edit frame, gate.inside, look(gate_text(gate), palette.black, palette.grass))
  }
}

// The van with a whole tile to itself, and with just the left-hand character. It has no direction
// while it's parked.
table van_texts(direction: Direction?) -> (Str, Str) {
  none         => ("[]", "[")
  some(:north) => ("▲▲", "▲")
  some(:east)  => ("[►", "►")
  some(:south) => ("▼▼", "▼")
  some(:west)  => ("◄]", "◄")
}

// The van points the way that it will turn, so that the player can see that their key was taken.
fn draw_van(edit frame: Frame, van: Van, shares_tile: Bool = false) {
  (whole, half) = van_texts(if van.is_moving { van.next_turn else van.heading } else { none })
  paint(
    edit frame,
    van.at,
    look(if shares_tile { half } else { whole }, palette.black, palette.van),
  )
}

const balloon_look = look("()", palette.white, palette.balloon)

// The balloon is placed to the nearest character, which is finer than a tile.
fn balloon_column(at: Point) -> Int {
  (at.x * tile_width / grid.units_per_tile - 1).clamp(0, width - tile_width)
}

fn draw_balloon(edit frame: Frame, at: Point, route: Trip? = none) {
  column = balloon_column(at)

  // Where it hides a whole tile of the route it's lit too, or there'd be a gap without colors.
  hides_route = column % tile_width == 0 and route is some(trip) and trip.tiles.has(at.tile())
  lit = Style { color: palette.balloon, background: palette.white, reverse: true }
  frame.put(
    column,
    at.tile().y,
    balloon_look.text,
    if hides_route { lit } else { balloon_look.style },
  )
}

pub table call_arrow(request: Request) -> Str {
  :climb   => "↑"
  :descend => "↓"
}

fn draw_meeting_place(edit frame: Frame, chase: Chase) {
  gate = chase.meeting_gate() else return
  for tile in chase.country.fields[chase.balloon.choice.field].area.tiles() {
    paint(edit frame, tile, look("╳╳", palette.crosses, palette.chosen_field))
  }

  paint(edit frame, gate.inside, look(gate_text(gate), palette.black, palette.white))

  // The balloon may hide the gate, so its lane is lit in reverse video, which needs no colors.
  lit = Style { color: palette.white, background: palette.black, reverse: true }
  paint(edit frame, gate.lane, Look { ..ground_look(chase.country, gate.lane), style: lit })
}

// Marks the tiles under a flight, but leaves the roads and gates plain to see.
fn draw_flight(edit frame: Frame, country: Country, track: [Point], mark: Str, color: tui.Color) {
  gates = country.fields.filter_map(field => field.gate?.inside)
  for tile in Set.of(track.map(point => point.tile())) {
    if country.is_road(tile) or gates.has(tile) { continue }
    paint(edit frame, tile, look(mark, color, ground_look(country, tile).style.background))
  }
}

fn shade(percent: Int) -> Look {
  text = if percent >= 40 { "▓▓" } else if percent >= 15 { "▒▒" } else { "░░" }
  look(text, palette.forecast, palette.forecast_ground)
}

fn draw_shading(edit frame: Frame, field: Field, percent: Int) {
  gate = field.landing_gate()
  for tile in field.area.tiles() {
    if tile != gate.inside { paint(edit frame, tile, shade(percent)) }
  }
}

// It's left out if the balloon would hide any of it, since the rest would read as another number.
fn draw_chance(edit frame: Frame, field: Field, percent: Int, balloon: Point) {
  area = field.area
  gate = field.landing_gate()
  (text, column) = ("{percent}%", area.left * tile_width)
  row = if gate.inside.y == area.top { area.top + 1 } else { area.top }
  is_under_balloon =
    balloon.tile().y == row and -tile_width < balloon_column(balloon) - column < text.size
  if percent >= 15 and not is_under_balloon {
    style = Style { color: palette.white, background: palette.forecast, bold: true }
    frame.put(column, row, text, style)
  }
}

// Reverse video needs no colors, and leaves the fords and the side roads plain to see.
const route_style = Style { color: palette.route, background: palette.black, reverse: true }

fn draw_route(edit frame: Frame, country: Country, trip: Trip) {
  for tile in trip.tiles {
    paint(edit frame, tile, Look { ..ground_look(country, tile), style: route_style })
  }
}

const arrow_style = Style { color: palette.white, background: palette.black, bold: true }

// It takes the tile's second character, since the first shows every way that a road leads.
fn draw_arrow(edit frame: Frame, tile: Tile, request: Request, style: Style = arrow_style) {
  frame.put(tile.x * tile_width + 1, tile.y, call_arrow(request), style)
}

// It leaves a gate its pointer, and is lit where it's on the route, so that that has no gap.
fn draw_call_mark(edit frame: Frame, country: Country, mark: CallMark, route: Trip?) {
  if country.fields.first_where(field => field.gate?.inside == some(mark.tile))?.gate
      is some(gate) {
    paint(edit frame, mark.tile, look(gate_pointer(gate), palette.black, palette.grass))
  }

  is_on_route = route is some(trip) and trip.tiles.has(mark.tile)
  style = if is_on_route { Style { ..route_style, bold: true } } else { arrow_style }
  draw_arrow(edit frame, mark.tile, mark.request, style)
}

pub fn draw_chase(edit frame: Frame, chase: Chase, forecast: Forecast?, route: Trip? = none) {
  draw_country(edit frame, chase.country)
  draw_flight(edit frame, chase.country, chase.flight, "• ", palette.flight)
  if forecast is some(expected) {
    draw_flight(edit frame, chase.country, expected.track, "∙∙", palette.white)
    for chance in expected.chances {
      draw_shading(edit frame, chase.country.fields[chance.field], chance.percent)
    }
  }

  if route is some(trip) { draw_route(edit frame, chase.country, trip) }
  call_mark = chase.call_mark()
  if call_mark is some(mark) { draw_call_mark(edit frame, chase.country, mark, route) }
  if forecast is some(expected) {
    for chance in expected.chances {
      draw_chance(edit frame, chase.country.fields[chance.field], chance.percent, chase.balloon.at)
    }
  }

  draw_meeting_place(edit frame, chase)
  draw_balloon(edit frame, chase.balloon.at, route)
  if call_mark is some(mark) and mark.tile == chase.van.at {
    // The mark is drawn again, since the van's tile goes over the balloon.
    draw_van(edit frame, chase.van, shares_tile: true)
    draw_call_mark(edit frame, chase.country, mark, route)
  } else {
    draw_van(edit frame, chase.van)
  }
}

// The chase as it would look after the selected choice, with its fields lettered.
pub fn draw_plan(edit frame: Frame, chase: Chase, plan: Plan) {
  draw_chase(edit frame, plan.choice.made_in(chase), plan.forecast(), plan.trip())
  for position, row in plan.rows() {
    draw_letter(edit frame, chase.country.fields[row.field], letter(position))
  }
}

// It goes at an end of the gate's row, which is clear of the chance and of her landing place.
fn draw_letter(edit frame: Frame, field: Field, text: Str) {
  area = field.area
  gate = field.landing_gate()
  (first, last) = (area.left * tile_width, (area.left + area.width) * tile_width - 1)
  style = Style { color: palette.black, background: palette.white, bold: true }
  frame.put(if gate.inside.x == area.left { last } else { first }, gate.inside.y, text, style)
}

fn faded_look(country: Country, tile: Tile) -> Look {
  text = ground_look(country, tile).text
  match country.ground(tile) {
    :hedge => look("  ", palette.faded, palette.black)
    :lane => look("· ", palette.faded, palette.black)
    :river | :ford => look(text, palette.water, palette.black)
    :field(_) => look(text, palette.faded, palette.faded_ground)
  }
}

// Both tracks, over a map that's faded so that they stand out.
pub fn draw_result(edit frame: Frame, chase: Chase) {
  for tile in whole_map.tiles() { paint(edit frame, tile, faded_look(chase.country, tile)) }
  draw_meeting_place(edit frame, chase)
  draw_drive(edit frame, chase.drive)
  for tile in Set.of(chase.flight.map(point => point.tile())) {
    frame.put(tile.x * tile_width + 1, tile.y, "●", Style {
      color: palette.flight,
      background: palette.black,
    })
  }

  paint(edit frame, chase.drive[0], look("GO", palette.black, palette.white))
  draw_calls(edit frame, chase)
  draw_balloon(edit frame, chase.balloon.at)
  draw_van(edit frame, chase.van)
}

// Marks her track where each call took effect. One that didn't has been given back by now.
fn draw_calls(edit frame: Frame, chase: Chase) {
  for call in chase.radio.calls {
    draw_arrow(edit frame, chase.flight[call.made_at + radio.delay].tile(), call.request)
  }
}

fn draw_drive(edit frame: Frame, drive: [Tile]) {
  var driven = Map<Tile, List<Direction>>()
  for step in 1..drive.size {
    (from, to) = (drive[step - 1], drive[step])
    for direction in Direction.all.filter(each => from.toward(each) == to) {
      driven.get_or_insert(from, []).push_unique(direction)
      driven.get_or_insert(to, []).push_unique(direction.opposite())
    }
  }

  for tile, exits in driven {
    paint(edit frame, tile, look(road_text(exits), palette.van, palette.black))
  }
}

pub fn show_legend() {
  legend_row(balloon_look, "balloon", look("[]", palette.black, palette.van), "van")
  legend_row(shade(20), "forecast", look("∙∙", palette.white, palette.grass), "course")
  legend_row(cover_look(:grass), "clear", look("#▸", palette.black, palette.grass), "gate")
  legend_row(cover_look(:crops), "crops", cover_look(:sheep), "sheep")
  legend_row(cover_look(:wood), "wood", cover_look(:marsh), "marsh")
  legend_row(
    look("━━", palette.lane, palette.hedge),
    "lane",
    look("╍╍", palette.white, palette.water),
    "ford",
  )
}

fn legend_row(left: Look, left_name: Str, right: Look, right_name: Str) {
  ui.styled_text(
    [
      Run { text: left.text, style: left.style },
      Run { text: " {left_name}".pad_end(10) },
      Run { text: right.text, style: right.style },
      Run { text: " {right_name}" },
    ],
    wraps: false,
  )
}
