// These read the map back from the characters that were drawn, as a player would.
import ./country { Cover, Gate }
import ./crew
import ./forecast { Chance }
import ./grid { Area, Direction }
import ./picture { Picture }
import ./plan { Plan }
import ./plan_view { draw_plan }
import ./result_view { draw_result }
import ./setting { Setting }
import ./sketches { with_balloon_at, with_mark_on }

// It's out of the way of what the tests look at.
const far_van = Van.new(Tile { x: 20, y: 10 }, :east)

pub fn picture_of(country: Country) -> Picture {
  Picture.of_map((edit frame) => draw_country(edit frame, country))
}

const chance_marks = "0123456789%"

// `text` with the balloon on it wherever `seen` has her. If she's on its chance, that's all shaded.
fn with_balloon_over(text: Str, seen: Str, shading: Char) -> List<Char> {
  var marks = text.char_list(), is_on_chance = false
  for at, mark in seen.char_list() {
    if mark is '(' | ')' {
      is_on_chance = is_on_chance or chance_marks.contains("{marks[at]}")
      marks[at] = mark
    }
  }

  marks.map(mark => if is_on_chance and chance_marks.contains("{mark}") { shading } else { mark })
}

test "a gate's arrow points at its lane" {
  (x, y, text) = each((5, 4, "▴#"), (6, 5, "#▸"), (5, 6, "▾#"), (4, 5, "◂#"))
  inside = Tile { x: 5, y: 5 }
  var country = Country.new()
  country.add_field(Field { ..sketches.plot(5, 5), gate: Gate { inside, lane: Tile { x, y } } })
  expect picture_of(country).at(inside) == text
}

test "a road is drawn leading just where it leads, and every gate is shown" (map_number: u32) {
  country = Setting.new(map_number).country
  drawn = picture_of(country)
  for (direction, marks) in [
    (Direction.north, "╋┣┻┗┫┃┛╹╏"),
    (:east, "━╍"),
    (:south, "╋┣┫┃┳┏┓╻╏"),
    (:west, "╋┻┫┛┳┓╸╍"),
  ] {
    var marked = drawn.tiles_with(marks)
    if direction is :west {
      marked.extend(whole_map.tiles().filter(tile => drawn.at(tile) == "━━"))
    }

    leading = whole_map.tiles()
      .filter(tile => country.is_road(tile) and country.is_road(tile.toward(direction)))
    expect marked == Set.of(leading)
  }

  fords = whole_map.tiles().filter(tile => country.ground(tile) is :ford)
  expect drawn.tiles_with("╍╏") == Set.of(fords)
  expect drawn.tiles_with("#") == Set.of(country.fields.filter_map(field => field.gate?.inside))
}

test "a ford is drawn along its lane" {
  (sketch, text) = each(("...\n+=+", "╍╍"), (".+.\n.=.\n.+.", "╏~"))
  expect picture_of(sketches.roads(sketch)).at(Tile { x: 1, y: 1 }) == text
}

test "each kind of field looks as the legend says" {
  (cover, text) =
    each((Cover.grass, "  "), (:crops, "≡≡"), (:sheep, "m "), (:wood, "♣♠"), (:marsh, "\" "))
  var country = Country.new()
  country.add_field(Field { ..sketches.plot(5, 5), cover, gate: none })
  expect picture_of(country).at(Tile { x: 5, y: 5 }) == text
}

test "a likelier field is shaded darker, and shows its chance without hiding its gate" {
  (percent, text) = each(
    (3, "▴#░░░░░░"),
    (14, "▴#░░░░░░"),
    (15, "▴#▒▒15%▒"),
    (39, "▴#▒▒39%▒"),
    (40, "▴#▓▓40%▓"),
    (100, "▴#▓▓100%"),
  )
  field = Field { ..sketches.plot(5, 5), area: Area { left: 5, top: 5, width: 2, height: 2 } }
  var country = Country.new()
  country.add_field(field)
  drawn = Picture.of_map((edit frame) => {
    draw_country(edit frame, country)
    draw_shading(edit frame, [LikelyField { field, percent }])
    draw_chances(edit frame, [LikelyField { field, percent }], balloon: Point { x: 0, y: 0 })
  })

  expect drawn.over(field.area) == text
}

test "just the forecast's fields are shaded, each with its own chance" (map_number: u32) {
  chase = Chase.new(Setting.new(map_number))
  expected = chase.forecast() else panic("the reports at launch are right")
  drawn = Picture.of_map((edit frame) => draw_chase(edit frame, chase, expected))
  var shaded = Set<Tile>()
  for Chance { field, percent } in expected.chances {
    area = chase.country.fields[field].area
    shaded.extend(area.tiles().filter(tile => not drawn.at(tile).contains("#")))
    expect drawn.over(area).contains("{percent}%") == (percent >= 15)
  }

  expect drawn.tiles_with("░▒▓%0123456789") == shaded
  course = Set.of(expected.track.map(point => point.tile()))
  dotted = drawn.tiles_with("∙")
  expect dotted.size > 0 and course.has_all(dotted)
}

test "wherever the balloon is, a chance is whole, or she's on it and just its shading shows" (
  map_number: u32,
  is_planning: Bool,
) {
  setting = Setting.new(map_number)
  plan = Plan.new(Chase.new(setting))
  row = plan.rows()[0]
  area = setting.country.fields[row.field].area
  var seen = List<Text>()

  // She starts at the launch, and then goes over each character of the field and beside it.
  var places: List<Point> = [setting.balloon.at]
  for y in area.top..area.top + area.height {
    for column in max(2 * area.left - 1, 0)..min(2 * (area.left + area.width) + 2, width) {
      places.push(Point { x: 500 * column, y: 1000 * y })
    }
  }

  for place in places {
    chase = Chase.new(with_balloon_at(setting, place))
    drawn = Picture.of_map((edit frame) => if is_planning {
      draw_plan(edit frame, chase, plan)
    } else {
      draw_chase(edit frame, chase, plan.forecast())
    })

    seen.push(drawn.over(area))
  }

  expect seen[0].contains("{row.percent}%") == (row.percent >= 15)
  shading = if row.percent >= 40 { '▓' } else { '▒' }
  for text in seen {
    expect text.char_list() == with_balloon_over(seen[0], text, shading)
  }
}

test "a call's mark takes one character, and leaves the way that a road leads" {
  (sketch, text) = each(
    (".+.\n.+.\n.+.", "┃↓"),
    ("...\n+++", "━↓"),
    (".+.\n.++", "┗↓"),
    (".+.\n+++\n.+.", "╋↓"),
    ("...\n+=+", "╍↓"),
    (".+.\n.=.\n.+.", "╏↓"),
    ("...", ":↓"),
  )
  country = sketches.roads(sketch)
  mark = CallMark { tile: Tile { x: 1, y: 1 }, request: :descend, may_be_too_late: false }
  drawn = Picture.of_map((edit frame) => {
    draw_country(edit frame, country)
    draw_call_mark(edit frame, country, far_van, mark, none)
  })

  expect drawn.at(mark.tile) == text
}

test "on any tile, a call's mark shows unless a chance or the balloon covers it, and keeps a gate's pointer" {
  setting = Setting.new(each(4, 12))
  uncalled = Chase.new(setting)
  plan = Plan.new(uncalled)
  (expected, route) = (plan.forecast(), plan.trip())
  plain = Picture.of_map((edit frame) => draw_chase(edit frame, uncalled, expected, route))
  for tile in whole_map.tiles() {
    chase = with_mark_on(setting, tile)
    var marked = copy plain
    if plain.at(tile) == "#▸" { marked.rows[tile.y][2 * tile.x].mark = '▸' }
    edit place = marked.rows[tile.y][2 * tile.x + 1].mark
    if not "%0123456789()".contains("{place}") { place = '↑' }
    expect Picture.of_map((edit frame) => draw_chase(edit frame, chase, expected, route)).lines()
      == marked.lines()
  }
}

test "a call's mark shows from under a chance that's left out" {
  setting = Setting.new(12)
  expected = Chase.new(setting).forecast() else panic("the reports at launch are right")
  area = setting.country.fields[expected.chances[0].field].area
  marked = with_mark_on(setting, Tile { x: area.left, y: area.top })
  drawn = Picture.of_map((edit frame) => draw_chase(edit frame, marked, expected))
  expect drawn.over(area).starts_with("37%▒")
  beside = with_balloon_at(setting, Tile { x: area.left + 1, y: area.top }.middle())
  near = with_mark_on(beside, Tile { x: area.left, y: area.top })
  expect Picture
    .of_map((edit frame) => draw_chase(edit frame, near, expected))
    .over(area)
    .starts_with("▒↑()")
}

test "a call's mark is beside the way that the van or a gate points, which keeps its colors" (
  map_number: u32,
  is_planning: Bool,
) {
  setting = Setting.new(map_number)
  plan = Plan.new(Chase.new(setting))
  gates = setting.country.fields.filter_map(field => field.gate)
  for gate in gates.first_items(8) {
    // The van may share its tile with the balloon too.
    parked = Setting { ..setting, van_start: gate.lane }
    overhead = with_balloon_at(parked, gate.lane.middle())
    for (start, tile) in [(parked, gate.inside), (parked, gate.lane), (overhead, gate.lane)] {
      var plain = Chase.new(start), marked = with_mark_on(start, tile)
      for way in [none] + setting.country.exits(gate.lane).map(exit => some(exit)) {
        if way is some(direction) {
          plain.steer(direction)
          marked.steer(direction)
        }

        [before, after] = [plain, marked].map(
          chase => copy Picture
            .of_map((edit frame) => {
              if is_planning {
                draw_plan(edit frame, chase, plan)
              } else {
                draw_chase(edit frame, chase, plan.forecast())
              }
            })
            .cells_at(tile)
        ) else panic("there are two")

        if before.any(cell => cell.mark is '(' | ')') { continue }
        pointer = before.last_where(cell => cell.mark is not '#' | ']') else panic("it has one")
        expect after[0] == pointer and after[1].mark == '↑'
      }
    }
  }
}

test "the van points the way that it will go" {
  (direction, text) = each((Direction.north, "▲▲"), (:east, "[►"), (:south, "▼▼"), (:west, "◄]"))
  var van = Van.new(Tile { x: 1, y: 1 }, direction.opposite())
  expect Picture.of_map((edit frame) => draw_van(edit frame, van)).at(van.at) == "[]"
  van.steer(sketches.roads(".+.\n+++\n.+."), direction)
  expect Picture.of_map((edit frame) => draw_van(edit frame, van)).at(van.at) == text
}

test "the balloon is drawn where she is, even in a corner" {
  tile = each(Tile { x: 0, y: 0 }, Tile { x: 7, y: 3 }, Tile { x: 28, y: 20 })
  expect Picture.of_map((edit frame) => draw_balloon(edit frame, tile.middle(), far_van)).at(tile)
    == "()"
}

test "the balloon passes behind the van's tile, and a call's mark on it" {
  (x, plain, marked) = each(
    (500, "()[]━━", "()[↑━━"),
    (1000, "╺([]━━", "╺([↑━━"),
    (1500, "╺━[]━━", "╺━[↑━━"),
    (2000, "╺━[])━", "╺━[↑)━"),
    (2500, "╺━[]()", "╺━[↑()"),
  )
  parked = Setting { ..sketches.along_one_lane(8), van_start: Tile { x: 1, y: 0 } }
  setting = with_balloon_at(parked, Point { x, y: 500 })
  for (chase, text) in [
    (Chase.new(setting), plain),
    (with_mark_on(setting, setting.van_start), marked),
  ] {
    drawn = Picture.of_map((edit frame) => draw_chase(edit frame, chase, none))
    expect drawn.over(Area { left: 0, top: 0, width: 3, height: 1 }) == text
  }
}

test "her field is marked, and the result has both tracks from end to end" (map_number: u32) {
  var chase = Chase.new(Setting.new(map_number))
  var flown = Set.of([chase.balloon.at.tile()]), driven = Set.of([chase.van.at])
  start = chase.van.at
  while not chase.has_met() {
    crew.step(edit chase, goal: chase.meeting_gate()?.lane)
    flown.add(chase.balloon.at.tile())
    driven.add(chase.van.at)
  }

  field = Set.of(chase.country.fields[chase.balloon.aim.field].area.tiles())
  during = Picture.of_map((edit frame) => draw_chase(edit frame, chase, none))
  expect field.has_all(during.tiles_with("╳")) and during.tiles_with("╳#()").has_all(field)
  expect flown.has_all(during.tiles_with("•")) and during.tiles_with("•").size > 0

  // Nothing but the van and the balloon hides a road, or her gate.
  bare = picture_of(chase.country)
  gate = chase.meeting_gate() else panic("she's down")
  for tile in whole_map.tiles().filter(each => chase.country.is_road(each) or each == gate.inside) {
    expect during.at(tile) == bare.at(tile) or during.tiles_with("()[").has(tile)
  }

  // The start, the balloon and the van are drawn over the tracks.
  result = Picture.of_map((edit frame) => draw_result(edit frame, chase))
  covered = result.tiles_with("G()[")
  expect result.at(start) == "GO" and result.at(chase.van.at) == "[]"
  expect result.tiles_with("●").union(covered) == flown.union(covered)
  lines = result.tiles_with("╋┣┻┗┫┃┛╹┳┏━╺┓╻╸")
  expect lines.union(covered) == driven.union(covered)
}
