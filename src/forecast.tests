import ./balloon { fuel_time }
import ./chase { Chase }
import ./crew { run_until }
import ./setting { Setting }
import ./sketches { plot }
import ./weather { Weather }

// A wall of fields in the east, one to each row.
const wall = List.filled_by(21, y => plot(25, y))

// The lowest wind blows a little north of east, and the higher ones a little south.
fn knowledge_at(now: Ticks, x: Int) -> Knowledge {
  winds = [70.0, 90.0, 105.0, 120.0].map(bearing => Wind.blowing(bearing, 10.0))
  weather = Weather { spells: [[winds[0], winds[1], winds[2], winds[3]]] }
  var reports = Reports.at_launch(weather)
  reports.listen(weather, now, 1, is_new_level: true)
  Knowledge { now, position: Tile { x, y: 10 }.middle(), radio: Radio.new(), reports }
}

fn forecast_from(known: Knowledge) -> Forecast { make(wall, known) else panic("no forecast") }

test "it's centered downwind, and narrows as the landing gets closer" {
  early = forecast_from(knowledge_at(0, 2))
  late = forecast_from(knowledge_at(fuel_time - 6, 22))
  expect early.chances.size >= 5 and early.track.last() == Tile { x: 25, y: 10 }.middle()
  expect late.chances == [Chance { field: 10, percent: 95 }]
}

test "the chances add up to a hundred but for rounding down, or to 95 if there's only one" {
  (now, total) = each((0, 100), (100, 100), (200, 95))
  chances = forecast_from(knowledge_at(now, 8)).chances
  expect total - chances.size < chances.sum(chance => chance.percent) <= total
}

test "each chance is that field's share of the landings, up to 95%" {
  made = forecast_from(knowledge_at(each(0, 100, 200), 8))
  expect made.landings.size == 27
  for chance in made.chances {
    share = 100 * made.landings.count(each => each.field == chance.field) / 27
    expect chance.percent == min(share, 95)
  }
}

test "all through a flight, a chance above 95% reads 95%, and any other is its share" (
  map_number: u32,
  call_at: u8,
  request: Request,
) {
  var chase = Chase.new(Setting.new(map_number))
  while chase.balloon.stage is :drifting {
    if chase.now == call_at { chase.call(request) }
    if chase.now % 12 == 11 and chase.forecast() is some(made) {
      for Chance { field, percent } in made.chances {
        share = 100 * made.landings.count(each => each.field == field) / made.landings.size
        expect percent == if share > 95 { 95 } else { share }
      }
    }

    chase.tick()
  }
}

test "it allows for a call that hasn't taken effect yet" {
  var known = knowledge_at(0, 2)
  before = forecast_from(known).track
  known.radio.call(:descend, 0, fuel_time)
  after = forecast_from(known).track
  expect after[..24] == before[..24] and after[24] != before[24]
  expect after[after.size - 1].tile().y < 8
}

test "there's no forecast if every field is upwind" {
  expect make(wall, knowledge_at(0, 27)) is none
}

// The only report of her wind was made at launch, and she's close to the wall.
fn stale_knowledge_at(now: Ticks) -> Knowledge {
  Knowledge { ..knowledge_at(now, 14), reports: knowledge_at(0, 14).reports }
}

test "an old report spreads the forecast wider than a fresh one of the same wind" {
  fresh = forecast_from(knowledge_at(90, 14))
  stale = forecast_from(stale_knowledge_at(90))
  expect stale.track == fresh.track
  expect stale.chances.size > fresh.chances.size
  expect stale.chances[0].percent < fresh.chances[0].percent
}

test "a report is doubted by how old it will be when she's in that wind" {
  (time, degrees) = each((48, 10.0), (108, 15.0), (192, 20.0))
  wind = guessed_wind(stale_knowledge_at(48), Guess { turn: 1.0, pace: 1.0 }, time)
  expect (wind.bearing() - 90.0 - degrees).abs() < 1.0
}

test "the likeliest field is first, and a wind is as likely to veer as to back" {
  chances = forecast_from(knowledge_at(each(0, 100, 200), 8)).chances
  expect chances.reversed().map(chance => chance.percent).is_sorted()
  for chance in chances {
    expect chances.has(Chance { ..chance, field: 20 - chance.field })
  }
}

test "it allows for a wind that's a little slower or faster than reported" {
  unturned = guesses.filter(guess => guess.turn == 0.0)
  winds = unturned.map(guess => guessed_wind(knowledge_at(0, 2), guess, 0))
  expect winds == [56, 52, 60].map(east => Wind { east, south: 0 })
}

test "if the winds hold, she flies just the course that was forecast" (
  map_number: u32,
  request: Request,
  now: u8,
) {
  var setting = Setting.new(map_number)
  setting.weather = Weather { spells: [setting.weather.spells[0]] }
  var chase = Chase.new(setting)
  run_until(edit chase, now % 48)
  chase.call(request)
  expected = chase.forecast() else panic("no forecast")
  var flown = List<Point>()
  while chase.balloon.stage is not :down(_) {
    chase.tick()
    flown.push(chase.balloon.at)
  }

  expect flown == expected.track and chase.now == expected.landings[0].touchdown
  expect expected.chances.any(chance => chance.field == chase.balloon.aim.field)
}

test "it still names her field as she reaches a wind that leads to none" {
  (east, west) = (Wind { east: 50, south: 0 }, Wind { east: -50, south: 0 })
  weather = Weather { spells: [[east, east, west, west]] }
  var chase = Chase.new(Setting { ..sketches.along_one_lane(20), weather })
  chase.call(:climb)
  run_until(edit chase, 24)
  expect chase.forecast()?.chances == some([Chance { field: 0, percent: 95 }])
}

// In steps of 15 degrees, all the way round.
type Bearing = Int where 0 <= it < 24

test "if the winds hold, the forecast at each tick around a change of level is her real course" (
  lower: Bearing,
  upper: Bearing,
  request: Request,
  wait: u8,
) {
  var setting = sketches.along_one_lane(12)
  for x in [3, 6, 9] { setting.country.add_field(plot(x, 1)) }
  setting.balloon = Balloon.aloft(
    setting.country.fields, setting.balloon.at, setting.balloon.aim.wind,
  ) else panic("no field")
  other = [lower, upper].map(bearing => Wind.blowing(F64(15 * bearing), 9.0))
  setting.weather = Weather { spells: [[other[0], setting.balloon.aim.wind, other[1], other[1]]] }

  var chase = Chase.new(setting), forecasts = List<(Int, Forecast?)>()
  call_at = wait % 100
  while chase.balloon.stage is not :down(_) {
    if chase.now == call_at { chase.call(request) }
    if chase.balloon.stage is :drifting and (chase.now - call_at - 24).abs() <= 2 {
      forecasts.push((chase.now, chase.forecast()))
    }

    chase.tick()
  }

  for (made_at, made) in forecasts { expect made?.track == some(copy chase.flight[made_at + 1..]) }
}

test "if the winds hold, each call's mark stays on the tile where it takes effect" (
  map_number: u32,
  calls: [(u8, Request); 6],
) {
  var setting = Setting.new(map_number)
  setting.weather = Weather { spells: [setting.weather.spells[0]] }
  var chase = Chase.new(setting), marks = List<CallMark?>()
  while chase.balloon.stage is :drifting {
    for call in calls.filter(each => each.0 == chase.now) { chase.call(call.1) }
    marks.push(chase.call_mark())
    chase.tick()
  }

  expect chase.call_mark() is none
  for call in chase.radio.calls {
    tile = chase.flight[call.made_at + 24].tile()
    expected = CallMark { tile, request: call.request, may_be_too_late: false }
    for time in call.made_at..call.made_at + 24 { expect marks[time] == expected }
  }
}

test "a call's mark goes by the report of her wind, until a newer one arrives" {
  // The wind turns at 3:00, and she reports that at 4:00.
  spells = [[Wind { east: 50, south: 0 }; 4], [Wind { east: 150, south: 0 }; 4]]
  var chase = Chase.new(Setting { ..sketches.along_one_lane(20), weather: Weather { spells } })
  run_until(edit chase, 36)
  chase.call(:climb)
  expect chase.call_mark()?.tile == Tile { x: 3, y: 1 }
  run_until(edit chase, 48)
  expect chase.call_mark()?.tile == Tile { x: 5, y: 1 }
  run_until(edit chase, 60)
  expect chase.balloon.at.tile() == Tile { x: 5, y: 1 } and chase.call_mark() is none
}

test "a call's mark stays at the edge if the reported wind would carry her off the map" {
  (east, south, x, y) =
    each((900, 0, 28, 10), (-900, 0, 0, 10), (50, 900, 15, 20), (0, -900, 14, 0))
  reports = Reports.at_launch(Weather { spells: [[Wind { east, south }; 4]] })
  var known = Knowledge { ..knowledge_at(0, 14), reports }
  known.radio.call(:descend, 0, fuel_time)
  expect call_mark(wall, known)
    == CallMark { tile: Tile { x, y }, request: :descend, may_be_too_late: true }
}

test "a call has its mark even if there's no forecast" {
  var known = knowledge_at(0, 26)
  known.radio.call(:climb, 0, fuel_time)
  expect make(wall, known) is none and call_mark(wall, known)?.tile == Tile { x: 27, y: 10 }
}

test "a call may be too late if the reported wind takes her past her last field by the time it's due" {
  // She's level with the wall after 24 ticks from 24,300, so it's no longer downwind.
  (x, may_be_too_late) = each((24_299, false), (24_300, true), (25_499, true), (26_000, true))
  reports = Reports.at_launch(Weather { spells: [[Wind { east: 50, south: 0 }; 4]] })
  var known = Knowledge { ..knowledge_at(0, 0), position: Point { x, y: 10_500 }, reports }
  known.radio.call(:climb, 0, fuel_time)
  expect call_mark(wall, known)?.may_be_too_late == may_be_too_late
}

test "a call may be too late if she'd leave the map, though there are still fields downwind" {
  (y, may_be_too_late) = each((240, false), (239, true))
  reports = Reports.at_launch(Weather { spells: [[Wind { east: 50, south: -10 }; 4]] })
  var known = Knowledge { ..knowledge_at(0, 0), position: Point { x: 2000, y }, reports }
  known.radio.call(:climb, 0, fuel_time)
  expect call_mark(wall, known)?.may_be_too_late == may_be_too_late
}

test "if the winds hold, a call has the warning all the while just if it's going to be given back" (
  map_number: u32,
  request: Request,
) {
  // At twice the speed, she nearly always runs out of map or fields before fuel.
  var setting = Setting.new(map_number)
  wind = setting.weather.spells[0][1]
  setting.weather = Weather { spells: [[Wind { east: 2 * wind.east, south: 2 * wind.south }; 4]] }
  var uncalled = Chase.new(setting)
  while uncalled.balloon.stage is :drifting and uncalled.now + radio.delay < fuel_time {
    var chase = uncalled.after_call(request), warnings = Set<Bool>()
    while chase.call_mark() is some(mark) {
      warnings.add(mark.may_be_too_late)
      chase.tick()
    }

    expect warnings == Set.of([chase.radio.calls.is_empty()])
    uncalled.tick()
  }
}
