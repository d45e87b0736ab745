// What can be seen on a terminal with few colors, or none.
import colors
import extra/tui { Frame }
import ./balloon { Balloon }
import ./chase { Chase }
import ./country { Field, Gate }
import ./crew { finished, landed }
import ./grid { Area, Point }
import ./map_view { draw_chase }
import ./picture { Picture, text_of, tiles_of }
import ./plan { Plan }
import ./plan_view { draw_plan }
import ./result_view { draw_result }
import ./setting { Setting }
import ./sketches { with_mark_on }
import ./trip { Trip }

// The tiles that have any style at all when there are no colors.
fn standing_out(chase: Chase, route: Trip? = none) -> Set<Tile> {
  drawn = Picture.of_map((edit frame) => draw_chase(edit frame, chase, none, route))
  tiles_of(drawn.on_terminal(:no_color).places_where(cell => cell.style != Style {}))
}

// The characters that can't be seen on such a terminal, since they're the color of what's behind.
fn invisible_marks(drawn: Picture, support: colors.ColorSupport) -> Set<Char> {
  cells = drawn.on_terminal(support).rows.flat_map(row => row)
  unseen = cells.filter(cell => cell.mark != ' ' and cell.style.color == cell.style.background)
  Set.of(unseen.map(cell => cell.mark))
}

test "without colors, her gate can be found though the balloon is on top of it" {
  chase = landed(Setting.new(343))
  gate = chase.meeting_gate() else panic("she's down")
  expect Picture.of_map((edit frame) => draw_chase(edit frame, chase, none)).at(gate.inside) == "()"
  expect standing_out(chase) == Set.of([gate.lane])
}

test "without colors, just the lane outside her gate stands out, wherever that gate is" {
  area = Area { left: 2, top: 2, width: each(2..5), height: each(2..5) }
  var setting = sketches.along_one_lane(8)
  setting.country = sketches.roads("++++++++\n".repeat(8))
  setting.country.add_field(Field { area, cover: :grass })
  for inside in area.tiles() {
    for lane in inside.neighbors().filter(tile => setting.country.is_road(tile)) {
      setting.country.fields[0].gate = Gate { inside, lane }
      start = Point { ..area.middle(), x: 0 }
      setting.balloon = Balloon.aloft(setting.country.fields, start, setting.balloon.aim.wind)
        else panic("no field")
      expect standing_out(landed(setting)) == Set.of([lane])
    }
  }
}

test "without colors, just the route stands out, and it hides no road" (map_number: u32, pick: u8) {
  chase = Chase.new(Setting.new(map_number))
  gates = chase.country.fields.filter_map(field => field.gate)
  trip = Trip.quickest(chase.country, chase.van, chase.now, gates[pick % gates.size].lane)
  drawn = Picture.of_map((edit frame) => draw_chase(edit frame, chase, none, trip))
  expect drawn.lines()
    == Picture.of_map((edit frame) => draw_chase(edit frame, chase, none)).lines()
  expect standing_out(chase, trip) == Set.of(trip.tiles[1..])

  // It never runs beside itself, so there's only one way to follow it.
  for tile in trip.tiles {
    expect tile.neighbors().count(next => trip.tiles.has(next)) <= 2
  }
}

test "without colors, the route has no gap wherever the balloon is over it" {
  var setting = sketches.along_one_lane(8)
  start = Point { x: 250 * each(0..30), y: 500 }
  setting.balloon =
    Balloon.aloft(setting.country.fields, start, setting.balloon.aim.wind) else panic("no field")
  chase = Chase.new(setting)
  trip = Trip.quickest(chase.country, chase.van, chase.now, Tile { x: 5, y: 0 })
  expect standing_out(chase, trip) == Set.of(trip.tiles[1..])
}

test "a call's mark on the route is lit with it, and can be seen with any colors" {
  chase = with_mark_on(sketches.along_one_lane(8), Tile { x: 3, y: 0 })
  trip = Trip.quickest(chase.country, chase.van, chase.now, Tile { x: 5, y: 0 })
  drawn = Picture.of_map((edit frame) => draw_chase(edit frame, chase, none, trip))
  row = drawn.on_terminal(:no_color).rows[0]
  expect text_of(row.filter(cell => cell.style.reverse)) == "━━━━━↑━━━━"
  support = each(colors.ColorSupport.ansi16, :ansi256)
  expect invisible_marks(drawn, support) == Set()
}

test "without colors, the plan's mark shows on the lit route, and the lane still runs north and south" {
  chase = Chase.new(Setting.new(12))
  var plan = Plan.new(chase)
  plan.move_choice(1)
  shown = Picture.of_map((edit frame) => draw_plan(edit frame, chase, plan)).on_terminal(:no_color)
  trip = plan.trip() else panic("she has a forecast")
  expect text_of(shown.cells_at(Tile { x: 23, y: 15 }).filter(cell => cell.style.reverse)) == "┃↑"
  expect shown.lit_tiles() == Set.of(trip.tiles[1..])
}

test "with 16 colors, a hedge doesn't look like clear grass" {
  expect invisible_marks(map_view.picture_of(Country.new()), :ansi16) == Set()
}

test "every mark on the map and the result can be seen, with 16 colors or 256" (map_number: u32) {
  at_launch = Chase.new(Setting.new(map_number))
  called = at_launch.after_call(:climb)
  met = finished(Setting.new(map_number))
  for drawn in [
    Picture.of_map((edit frame) => draw_chase(edit frame, at_launch, at_launch.forecast())),
    Picture.of_map((edit frame) => draw_chase(edit frame, called, called.forecast())),
    Picture.of_map((edit frame) => draw_chase(edit frame, met, none)),
    Picture.of_map((edit frame) => draw_plan(edit frame, at_launch, Plan.new(at_launch))),
    Picture.of_map((edit frame) => draw_result(edit frame, met)),
  ] {
    expect invisible_marks(drawn, :ansi16) == Set() and invisible_marks(drawn, :ansi256) == Set()
  }
}
