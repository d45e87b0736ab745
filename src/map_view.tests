// These read the map back from the characters that were drawn, as a player would.
import colors
import extra/tui { Style }
import ./balloon { Balloon }
import ./country { Cover, Gate }
import ./crew { finished, landed }
import ./forecast { Chance }
import ./grid { Area }
import ./picture { Picture, text_of, tiles_of }
import ./radio { Request }
import ./setting { Setting }
import ./sketches
import ./weather { Weather }
import ./wind { Wind }

test "a gate's arrow points at its lane" {
  (x, y, text) = each((5, 4, "▴#"), (6, 5, "#▸"), (5, 6, "▾#"), (4, 5, "◂#"))
  inside = Tile { x: 5, y: 5 }
  var country = Country.new()
  country.add_field(Field { ..sketches.plot(5, 5), gate: Gate { inside, lane: Tile { x, y } } })
  expect Picture.of_map((edit frame) => draw_country(edit frame, country)).at(inside) == text
}

test "a road is drawn leading just where it leads, and every gate is shown" (map_number: u32) {
  country = Setting.new(map_number).country
  drawn = Picture.of_map((edit frame) => draw_country(edit frame, country))
  for (direction, marks) in [
    (Direction.north, "╋┣┻┗┫┃┛╹╏"),
    (:east, "━╍"),
    (:south, "╋┣┫┃┳┏┓╻╏"),
    (:west, "╋┻┫┛┳┓╸╍"),
  ] {
    var marked = drawn.tiles_with(marks)
    if direction is :west {
      marked.extend(whole_map.tiles().filter(tile => drawn.at(tile) == "━━"))
    }

    leading = whole_map.tiles()
      .filter(tile => country.is_road(tile) and country.is_road(tile.toward(direction)))
    expect marked == Set.of(leading)
  }

  fords = whole_map.tiles().filter(tile => country.ground(tile) is :ford)
  expect drawn.tiles_with("╍╏") == Set.of(fords)
  expect drawn.tiles_with("#") == Set.of(country.fields.filter_map(field => field.gate?.inside))
}

test "a ford is drawn along its lane" {
  (sketch, text) = each(("...\n+=+", "╍╍"), (".+.\n.=.\n.+.", "╏~"))
  expect Picture
      .of_map((edit frame) => draw_country(edit frame, sketches.roads(sketch)))
      .at(Tile { x: 1, y: 1 })
    == text
}

test "each kind of field looks as the legend says" {
  (cover, text) =
    each((Cover.grass, "  "), (:crops, "≡≡"), (:sheep, "m "), (:wood, "♣♠"), (:marsh, "\" "))
  var country = Country.new()
  country.add_field(Field { ..sketches.plot(5, 5), cover, gate: none })
  expect Picture.of_map((edit frame) => draw_country(edit frame, country)).at(Tile { x: 5, y: 5 })
    == text
}

test "a likelier field is shaded darker, and shows its chance without hiding its gate" {
  (percent, text) = each(
    (3, "▴#░░░░░░"),
    (14, "▴#░░░░░░"),
    (15, "▴#▒▒15%▒"),
    (39, "▴#▒▒39%▒"),
    (40, "▴#▓▓40%▓"),
    (100, "▴#▓▓100%"),
  )
  field = Field { ..sketches.plot(5, 5), area: Area { left: 5, top: 5, width: 2, height: 2 } }
  var country = Country.new()
  country.add_field(field)
  drawn = Picture.of_map((edit frame) => {
    draw_country(edit frame, country)
    draw_shading(edit frame, field, percent)
    draw_chance(edit frame, field, percent, balloon: Point { x: 0, y: 0 })
  })

  expect drawn.over(field.area) == text
}

test "just the forecast's fields are shaded, each with its own chance" (map_number: u32) {
  chase = Chase.new(Setting.new(map_number))
  expected = chase.forecast() else panic("the reports at launch are right")
  drawn = Picture.of_map((edit frame) => draw_chase(edit frame, chase, expected))
  var shaded = Set<Tile>()
  for Chance { field, percent } in expected.chances {
    area = chase.country.fields[field].area
    shaded.extend(area.tiles().filter(tile => not drawn.at(tile).contains("#")))
    expect drawn.over(area).contains("{percent}%") == (percent >= 15)
  }

  expect drawn.tiles_with("░▒▓%0123456789") == shaded
  course = Set.of(expected.track.map(point => point.tile()))
  dotted = drawn.tiles_with("∙")
  expect dotted.size > 0 and course.has_all(dotted)
}

// The setting with the balloon moved. She needs some wind that leaves her a field.
fn with_balloon_at(setting: Setting, at: Point) -> Setting {
  balloons = Direction.all.filter_map(way => {
    Balloon.aloft(setting.country.fields, at, Wind { east: way.dx, south: way.dy })
  })

  Setting { ..setting, balloon: balloons[0] }
}

const chance_marks = "0123456789%"

// `text` with the balloon on it wherever `seen` has her. If she's on its chance, that's all shaded.
fn with_balloon_over(text: Str, seen: Str, shading: Char) -> List<Char> {
  var marks = text.char_list(), is_on_chance = false
  for at, mark in seen.char_list() {
    if mark is '(' | ')' {
      is_on_chance = is_on_chance or chance_marks.contains("{marks[at]}")
      marks[at] = mark
    }
  }

  marks.map(mark => if is_on_chance and chance_marks.contains("{mark}") { shading } else { mark })
}

test "wherever the balloon is, a chance is whole, or she's on it and just its shading shows" (
  map_number: u32,
  is_planning: Bool,
) {
  setting = Setting.new(map_number)
  plan = Plan.new(Chase.new(setting))
  row = plan.rows()[0]
  area = setting.country.fields[row.field].area
  var seen = List<Text>()

  // She starts at the launch, and then goes over each character of the field and beside it.
  var places: List<Point> = [setting.balloon.at]
  for y in area.top..area.top + area.height {
    for column in max(2 * area.left - 1, 0)..min(2 * (area.left + area.width) + 2, width) {
      places.push(Point { x: 500 * column, y: 1000 * y })
    }
  }

  for place in places {
    chase = Chase.new(with_balloon_at(setting, place))
    drawn = Picture.of_map((edit frame) => if is_planning {
      draw_plan(edit frame, chase, plan)
    } else {
      draw_chase(edit frame, chase, plan.forecast())
    })

    seen.push(drawn.over(area))
  }

  expect seen[0].contains("{row.percent}%") == (row.percent >= 15)
  shading = if row.percent >= 40 { '▓' } else { '▒' }
  for text in seen {
    expect text.char_list() == with_balloon_over(seen[0], text, shading)
  }
}

test "the plan letters each listed field, and hides no gate or chance" (
  map_number: u32,
  now: u8,
  choice: u8,
) {
  chase = crew.chase_at(map_number, now)
  var plan = Plan.new(chase)
  for _ in 0..choice % 3 { plan.move_choice(1) }
  drawn = Picture.of_map((edit frame) => draw_plan(edit frame, chase, plan))
  expect drawn.tiles_with("ABCDEFG").size == plan.rows().size
  for position, row in plan.rows() {
    expect drawn.over(chase.country.fields[row.field].area).contains("ABCDEF"[position..=position])
  }

  chosen = plan.choice.made_in(chase)
  plain = Picture.of_map((edit frame) => draw_chase(edit frame, chosen, plan.forecast()))
  for tile in plain.tiles_with("#%0123456789") { expect drawn.at(tile) == plain.at(tile) }
}

test "a call's mark takes one character, and leaves the way that a road leads" {
  (sketch, text) = each(
    (".+.\n.+.\n.+.", "┃↓"),
    ("...\n+++", "━↓"),
    (".+.\n.++", "┗↓"),
    (".+.\n+++\n.+.", "╋↓"),
    ("...\n+=+", "╍↓"),
    (".+.\n.=.\n.+.", "╏↓"),
    ("...", ":↓"),
  )
  country = sketches.roads(sketch)
  mark = CallMark { tile: Tile { x: 1, y: 1 }, request: :descend, may_be_too_late: false }
  drawn = Picture.of_map((edit frame) => {
    draw_country(edit frame, country)
    draw_call_mark(edit frame, country, mark, none)
  })

  expect drawn.at(mark.tile) == text
}

// The chase just after a climb is called, in a wind that puts its mark on this tile.
fn with_mark_on(setting: Setting, tile: Tile) -> Chase {
  (from, to) = (setting.balloon.at, tile.middle())
  wind = Wind { east: (to.x - from.x) / 24, south: (to.y - from.y) / 24 }
  var chase = Chase.new(Setting { ..setting, weather: Weather { spells: [[wind; 4]] } })
  chase.call(:climb)
  chase
}

test "on any tile, a call's mark shows unless a chance or the balloon covers it, and keeps a gate's pointer" {
  setting = Setting.new(each(4, 12))
  uncalled = Chase.new(setting)
  plan = Plan.new(uncalled)
  (expected, route) = (plan.forecast(), plan.trip())
  plain = Picture.of_map((edit frame) => draw_chase(edit frame, uncalled, expected, route))
  for tile in whole_map.tiles() {
    chase = with_mark_on(setting, tile)
    var marked = copy plain
    if plain.at(tile) == "#▸" { marked.rows[tile.y][2 * tile.x].mark = '▸' }
    edit place = marked.rows[tile.y][2 * tile.x + 1].mark
    if not "%0123456789()".contains("{place}") { place = '↑' }
    expect Picture.of_map((edit frame) => draw_chase(edit frame, chase, expected, route)).lines()
      == marked.lines()
  }
}

test "a call's mark shows from under a chance that's left out" {
  setting = Setting.new(12)
  expected = Chase.new(setting).forecast() else panic("the reports at launch are right")
  area = setting.country.fields[expected.chances[0].field].area
  marked = with_mark_on(setting, Tile { x: area.left, y: area.top })
  drawn = Picture.of_map((edit frame) => draw_chase(edit frame, marked, expected))
  expect drawn.over(area).starts_with("37%▒")
  beside = with_balloon_at(setting, Tile { x: area.left + 1, y: area.top }.middle())
  near = with_mark_on(beside, Tile { x: area.left, y: area.top })
  expect Picture
    .of_map((edit frame) => draw_chase(edit frame, near, expected))
    .over(area)
    .starts_with("▒↑()")
}

test "a call's mark is beside the way that the van or a gate points, which keeps its colors" (
  map_number: u32,
  is_planning: Bool,
) {
  setting = Setting.new(map_number)
  plan = Plan.new(Chase.new(setting))
  gates = setting.country.fields.filter_map(field => field.gate)
  for gate in gates.first_items(8) {
    // The van may share its tile with the balloon too.
    parked = Setting { ..setting, van_start: gate.lane }
    overhead = with_balloon_at(parked, gate.lane.middle())
    for (start, tile) in [(parked, gate.inside), (parked, gate.lane), (overhead, gate.lane)] {
      var plain = Chase.new(start), marked = with_mark_on(start, tile)
      for way in [none] + setting.country.exits(gate.lane).map(exit => some(exit)) {
        if way is some(direction) {
          plain.steer(direction)
          marked.steer(direction)
        }

        [before, after] = [plain, marked].map(
          chase => copy Picture
            .of_map((edit frame) => {
              if is_planning {
                draw_plan(edit frame, chase, plan)
              } else {
                draw_chase(edit frame, chase, plan.forecast())
              }
            })
            .cells_at(tile)
        ) else panic("there are two")

        if before.any(cell => cell.mark is '(' | ')') { continue }
        pointer = before.last_where(cell => cell.mark is not '#' | ']') else panic("it has one")
        expect after[0] == pointer and after[1].mark == '↑'
      }
    }
  }
}

test "the van points the way that it will go" {
  (direction, text) = each((Direction.north, "▲▲"), (:east, "[►"), (:south, "▼▼"), (:west, "◄]"))
  var van = Van.new(Tile { x: 1, y: 1 }, direction.opposite())
  expect Picture.of_map((edit frame) => draw_van(edit frame, van)).at(van.at) == "[]"
  van.steer(sketches.roads(".+.\n+++\n.+."), direction)
  expect Picture.of_map((edit frame) => draw_van(edit frame, van)).at(van.at) == text
}

test "the balloon is drawn where she is, even in a corner" {
  tile = each(Tile { x: 0, y: 0 }, Tile { x: 7, y: 3 }, Tile { x: 28, y: 20 })
  expect Picture.of_map((edit frame) => draw_balloon(edit frame, tile.middle())).at(tile) == "()"
}

test "her field is marked, and the result has both tracks from end to end" (map_number: u32) {
  var chase = Chase.new(Setting.new(map_number))
  var flown = Set.of([chase.balloon.at.tile()]), driven = Set.of([chase.van.at])
  start = chase.van.at
  while not chase.has_met() {
    crew.step(edit chase, goal: chase.meeting_gate()?.lane)
    flown.add(chase.balloon.at.tile())
    driven.add(chase.van.at)
  }

  field = Set.of(chase.country.fields[chase.balloon.choice.field].area.tiles())
  during = Picture.of_map((edit frame) => draw_chase(edit frame, chase, none))
  expect field.has_all(during.tiles_with("╳")) and during.tiles_with("╳#()").has_all(field)
  expect flown.has_all(during.tiles_with("•")) and during.tiles_with("•").size > 0

  // Nothing but the van and the balloon hides a road, or her gate.
  var bare = Picture.of_map((edit frame) => draw_country(edit frame, chase.country))
  gate = chase.meeting_gate() else panic("she's down")
  for tile in whole_map.tiles().filter(each => chase.country.is_road(each) or each == gate.inside) {
    expect during.at(tile) == bare.at(tile) or during.tiles_with("()[").has(tile)
  }

  // The start, the balloon and the van are drawn over the tracks.
  result = Picture.of_map((edit frame) => draw_result(edit frame, chase))
  covered = result.tiles_with("G()[")
  expect result.at(start) == "GO" and result.at(chase.van.at) == "[]"
  expect result.tiles_with("●").union(covered) == flown.union(covered)
  lines = result.tiles_with("╋┣┻┗┫┃┛╹┳┏━╺┓╻╸")
  expect lines.union(covered) == driven.union(covered)
}

fn result_of(chase: Chase) -> Picture {
  Picture.of_map((edit frame) => draw_result(edit frame, chase))
}

test "the result marks where a call took effect" {
  result = result_of(finished(Setting.new(4), [(0, :descend)]))
  expect result.tiles_with("↓") == Set.of([Tile { x: 25, y: 6 }])
  expect result.tiles_with("↑") == Set()
}

test "the result has no mark for a call that was given back" {
  expect result_of(finished(Setting.new(76), [(132, :climb)])).tiles_with("↑↓") == Set()
}

test "a call's mark shows over the van's start, and a later mark covers it" {
  // She crawls along above the lane, and is still over the van's start after four minutes.
  var setting = sketches.along_one_lane(8)
  setting.weather = Weather { spells: [[Wind { east: 5, south: 0 }; 4]] }
  setting.balloon = Balloon.aloft(
    setting.country.fields,
    setting.van_start.middle(),
    setting.balloon.choice.wind,
  ) else panic("no field")
  expect result_of(finished(setting, [(0, :climb)])).at(setting.van_start) == "G↑"
  expect result_of(finished(setting, [(0, :climb), (24, :descend)])).at(setting.van_start) == "G↓"
}

test "each change of height is marked where it happened, and nothing else is" (
  map_number: u32,
  calls: [(u8, Request); 4],
) {
  chase = finished(Setting.new(map_number), calls.map(call => (Int(call.0), call.1)))
  var marks = Map<Tile, Text>()
  for time in 1..chase.flight.size {
    change = chase.radio.level_at(time) - chase.radio.level_at(time - 1)
    if change != 0 {
      marks[chase.flight[time].tile()] = if change > 0 { "↑" } else { "↓" }
    }
  }

  result = result_of(chase)
  covered = result.tiles_with("()[")
  expect Set.of(marks.keys()).has_all(result.tiles_with("↑↓"))
  for tile, mark in marks { expect result.at(tile).contains(mark) or covered.has(tile) }
}

test "the van's track joins the tiles that it drove between, and no others" {
  drive = [(0, 0), (1, 0), (1, 1), (1, 0), (2, 0), (2, 1)].map(((x, y)) => Tile { x, y })
  drawn = Picture.of_map((edit frame) => draw_drive(edit frame, drive))
  expect drawn.over(Area { left: 0, top: 0, width: 3, height: 2 }) == "╺━┳━┓ " + "  ╹ ╹ "
}

// The tiles that have any style at all when there are no colors.
fn standing_out(chase: Chase, route: Trip? = none) -> Set<Tile> {
  drawn = Picture.of_map((edit frame) => draw_chase(edit frame, chase, none, route))
  tiles_of(drawn.on_terminal(:no_color).places_where(cell => cell.style != Style {}))
}

test "without colors, her gate can be found though the balloon is on top of it" {
  chase = landed(Setting.new(343))
  gate = chase.meeting_gate() else panic("she's down")
  expect Picture.of_map((edit frame) => draw_chase(edit frame, chase, none)).at(gate.inside) == "()"
  expect standing_out(chase) == Set.of([gate.lane])
}

test "without colors, just the lane outside her gate stands out, wherever that gate is" {
  area = Area { left: 2, top: 2, width: each(2..5), height: each(2..5) }
  var setting = sketches.along_one_lane(8)
  setting.country = sketches.roads("++++++++\n".repeat(8))
  setting.country.add_field(Field { area, cover: :grass })
  for inside in area.tiles() {
    for lane in inside.neighbors().filter(tile => setting.country.is_road(tile)) {
      setting.country.fields[0].gate = Gate { inside, lane }
      start = Point { ..area.middle(), x: 0 }
      setting.balloon = Balloon.aloft(setting.country.fields, start, setting.balloon.choice.wind)
        else panic("no field")
      expect standing_out(landed(setting)) == Set.of([lane])
    }
  }
}

test "without colors, just the route stands out, and it hides no road" (map_number: u32, pick: u8) {
  chase = Chase.new(Setting.new(map_number))
  gates = chase.country.fields.filter_map(field => field.gate)
  trip = Trip.quickest(chase.country, chase.van, chase.now, gates[pick % gates.size].lane)
  drawn = Picture.of_map((edit frame) => draw_chase(edit frame, chase, none, trip))
  expect drawn.lines()
    == Picture.of_map((edit frame) => draw_chase(edit frame, chase, none)).lines()
  expect standing_out(chase, trip) == Set.of(trip.tiles[1..])

  // It never runs beside itself, so there's only one way to follow it.
  for tile in trip.tiles {
    expect tile.neighbors().count(next => trip.tiles.has(next)) <= 2
  }
}

test "without colors, the route has no gap wherever the balloon is over it" {
  var setting = sketches.along_one_lane(8)
  start = Point { x: 250 * each(0..30), y: 500 }
  setting.balloon =
    Balloon.aloft(setting.country.fields, start, setting.balloon.choice.wind) else panic("no field")
  chase = Chase.new(setting)
  trip = Trip.quickest(chase.country, chase.van, chase.now, Tile { x: 5, y: 0 })
  expect standing_out(chase, trip) == Set.of(trip.tiles[1..])
}

// The characters that can't be seen on such a terminal, since they're the color of what's behind.
fn invisible_marks(support: colors.ColorSupport, draw: fn(edit Frame)) -> Set<Char> {
  cells = Picture.of_map(draw).on_terminal(support).rows.flat_map(row => row)
  unseen = cells.filter(cell => cell.mark != ' ' and cell.style.color == cell.style.background)
  Set.of(unseen.map(cell => cell.mark))
}

test "a call's mark on the route is lit with it, and can be seen with any colors" {
  chase = with_mark_on(sketches.along_one_lane(8), Tile { x: 3, y: 0 })
  trip = Trip.quickest(chase.country, chase.van, chase.now, Tile { x: 5, y: 0 })
  drawn = Picture.of_map((edit frame) => draw_chase(edit frame, chase, none, trip))
  row = drawn.on_terminal(:no_color).rows[0]
  expect text_of(row.filter(cell => cell.style.reverse)) == "━━━━━↑━━━━"
  support = each(colors.ColorSupport.ansi16, :ansi256)
  expect invisible_marks(support, (edit frame) => draw_chase(edit frame, chase, none, trip))
    == Set()
}

test "without colors, the plan's mark shows on the lit route, and the lane still runs north and south" {
  chase = Chase.new(Setting.new(12))
  var plan = Plan.new(chase)
  plan.move_choice(1)
  shown = Picture.of_map((edit frame) => draw_plan(edit frame, chase, plan)).on_terminal(:no_color)
  trip = plan.trip() else panic("she has a forecast")
  expect text_of(shown.cells_at(Tile { x: 23, y: 15 }).filter(cell => cell.style.reverse)) == "┃↑"
  expect shown.lit_tiles() == Set.of(trip.tiles[1..])
}

test "the plan marks a call that has no forecast" {
  var setting = sketches.along_one_lane(20)
  setting.weather = Weather { spells: [[Wind { east: 0, south: 100 }; 4]] }
  chase = Chase.new(setting)
  var plan = Plan.new(chase)
  plan.move_choice(1)
  drawn = Picture.of_map((edit frame) => draw_plan(edit frame, chase, plan))
  expect plan.outcome(:climb) is :no_forecast
  expect drawn.tiles_with("↑") == Set.of([Tile { x: 0, y: 3 }])
}

test "with 16 colors, a hedge doesn't look like clear grass" {
  expect invisible_marks(:ansi16, (edit frame) => draw_country(edit frame, Country.new())) == Set()
}

test "every mark on the map and the result can be seen, with 16 colors or 256" (map_number: u32) {
  at_launch = Chase.new(Setting.new(map_number))
  called = at_launch.after_call(:climb)
  met = finished(Setting.new(map_number))
  for support in [colors.ColorSupport.ansi16, :ansi256] {
    invisible = [
      invisible_marks(
        support,
        (edit frame) => draw_chase(edit frame, at_launch, at_launch.forecast()),
      ),
      invisible_marks(support, (edit frame) => draw_chase(edit frame, called, called.forecast())),
      invisible_marks(support, (edit frame) => draw_chase(edit frame, met, none)),
      invisible_marks(
        support,
        (edit frame) => draw_plan(edit frame, at_launch, Plan.new(at_launch)),
      ),
      invisible_marks(support, (edit frame) => draw_result(edit frame, met)),
    ]
    expect Set.of(invisible.flat_map(marks => marks.keys())) == Set()
  }
}
