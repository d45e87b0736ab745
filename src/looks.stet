// The characters and colors of each thing on the map, which the legend uses too.
import extra/tui { Color, Style }
import ./country { Country, Cover }
import ./grid { Direction, Tile }
import ./palette
import ./radio { Request }

pub data Look { text: Text, style: Style }

fn look(text: Str, color: Color, background: Color) -> Look {
  Look { text, style: Style { color, background } }
}

fn Look.bold(take self) -> Look { Look { text: @text, style: Style { ..@style, bold: true } } }

// Reverse video stands out even without colors.
fn lit(text: Str, color: Color, background: Color) -> Look {
  Look { text, style: Style { color, background, reverse: true } }
}

// The same, with the ground's color behind it.
pub fn Look.over(self, ground: Look) -> Look { look(@text, @style.color, ground.style.background) }

pub fn ground(country: Country, tile: Tile) -> Look {
  match country.ground(tile) {
    :hedge => look("::", palette.twigs, palette.hedge)
    :river => look("~~", palette.ripples, palette.water)
    :lane => lane(country.exits(tile))
    :ford => ford(country.exits(tile))
    :field(index) => field(country.fields[index].cover)
  }
}

pub table field(cover: Cover) -> Look {
  :grass => look("  ", palette.hedge, palette.grass)
  :crops => look("≡≡", palette.stalks, palette.crops)
  :sheep => look("m ", palette.white, palette.pasture)
  :wood  => look("♣♠", palette.leaves, palette.wood)
  :marsh => look("\" ", palette.reeds, palette.marsh)
}

pub fn lane(exits: [Direction]) -> Look { look(road_text(exits), palette.lane, palette.hedge) }

pub fn ford(exits: [Direction]) -> Look {
  look(if exits.has(:east) { "╍╍" } else { "╏~" }, palette.white, palette.water)
}

fn road_text(exits: [Direction]) -> Str {
  road_piece(exits.has(:north), exits.has(:east), exits.has(:south), exits.has(:west))
}

table road_piece(north: Bool, east: Bool, south: Bool, west: Bool) -> Str {
  true  | true  | true  | true  => "╋━"
  true  | true  | true  | false => "┣━"
  true  | true  | false | true  => "┻━"
  true  | true  | false | false => "┗━"
  true  | false | true  | true  => "┫ "
  true  | false | true  | false => "┃ "
  true  | false | false | true  => "┛ "
  true  | false | false | false => "╹ "
  false | true  | true  | true  => "┳━"
  false | true  | true  | false => "┏━"
  false | true  | false | true  => "━━"
  false | true  | false | false => "╺━"
  false | false | true  | true  => "┓ "
  false | false | true  | false => "╻ "
  false | false | false | true  => "╸ "
  false | false | false | false => "  "
}

// A gate or the van, with a whole tile to itself, and with just the half that a call's mark leaves.
pub data Pointer { whole: Look, half: Look }

fn pointer(whole: Str, half: Str, background: Color) -> Pointer {
  Pointer {
    whole: look(whole, palette.black, background),
    half: look(half, palette.black, background),
  }
}

// It points at the lane that it opens onto, since a corner may have two beside it.
pub table gate(facing: Direction) -> Pointer {
  :north => pointer("▴#", "▴", palette.grass)
  :east  => pointer("#▸", "▸", palette.grass)
  :south => pointer("▾#", "▾", palette.grass)
  :west  => pointer("◂#", "◂", palette.grass)
}

// It has no direction while it's parked.
pub table van(pointing: Direction?) -> Pointer {
  none         => pointer("[]", "[", palette.van)
  some(:north) => pointer("▲▲", "▲", palette.van)
  some(:east)  => pointer("[►", "►", palette.van)
  some(:south) => pointer("▼▼", "▼", palette.van)
  some(:west)  => pointer("◄]", "◄", palette.van)
}

pub const balloon = look("()", palette.white, palette.balloon)
pub const lit_balloon = lit(balloon.text, palette.balloon, palette.white)

// Where she has been, and where the forecast has her going.
pub const flight = look("• ", palette.flight, palette.grass)
pub const course = look("∙∙", palette.white, palette.grass)

pub fn shading(percent: Int) -> Look {
  text = if percent >= 40 { "▓▓" } else if percent >= 15 { "▒▒" } else { "░░" }
  look(text, palette.forecast, palette.forecast_ground)
}

pub fn chance(percent: Int) -> Look { look("{percent}%", palette.white, palette.forecast).bold() }

pub fn letter(text: Str) -> Look { look(text, palette.black, palette.white).bold() }

// It keeps the road's characters, so that the fords and the side roads are plain to see.
pub fn route(road: Look) -> Look { lit(road.text, palette.route, palette.black) }

pub table call_arrow(request: Request) -> Str {
  :climb   => "↑"
  :descend => "↓"
}

// It's lit where it's on the route, so that that has no gap.
pub fn call_mark(request: Request, is_on_route: Bool = false) -> Look {
  plain = look(call_arrow(request), palette.white, palette.black)
  if is_on_route { route(plain).bold() } else { plain.bold() }
}

pub const her_field = look("╳╳", palette.crosses, palette.chosen_field)

pub fn her_gate(facing: Direction) -> Look {
  look(gate(facing).whole.text, palette.black, palette.white)
}

// The balloon may hide her gate, so the lane outside it is lit.
pub fn her_lane(road: Look) -> Look { lit(road.text, palette.white, palette.black) }

// The rest are for the result, where the ground is faded so that both tracks stand out.
pub fn faded_ground(country: Country, tile: Tile) -> Look {
  text = ground(country, tile).text
  match country.ground(tile) {
    :hedge => look("  ", palette.faded, palette.black)
    :lane => look("· ", palette.faded, palette.black)
    :river | :ford => look(text, palette.water, palette.black)
    :field(_) => look(text, palette.faded, palette.faded_ground)
  }
}

pub const flown = look("●", palette.flight, palette.black)
pub const start = look("GO", palette.black, palette.white)

pub fn driven(exits: [Direction]) -> Look { look(road_text(exits), palette.van, palette.black) }
