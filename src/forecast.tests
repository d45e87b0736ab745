import ./balloon { fuel_time }
import ./grid { Tile }
import ./sketches { plot }
import ./weather { Weather }

// A wall of fields in the east, one to each row.
const wall = List.filled_by(21, y => plot(25, y))

// The lowest wind blows a little north of east, and the higher ones a little south.
fn knowledge_at(now: Ticks, x: Int) -> Knowledge {
  winds = [70.0, 90.0, 105.0, 120.0].map(bearing => Wind.blowing(bearing, 10.0))
  weather = Weather { spells: [[winds[0], winds[1], winds[2], winds[3]]] }
  var reports = Reports.at_launch(weather)
  reports.listen(weather, now, 1, is_new_level: true)
  Knowledge { now, position: Tile { x, y: 10 }.middle(), radio: Radio.new(), reports }
}

fn forecast_from(known: Knowledge) -> Forecast { make(wall, known) else panic("no forecast") }

test "it's centered downwind, and narrows as the landing gets closer" {
  early = forecast_from(knowledge_at(0, 2))
  late = forecast_from(knowledge_at(fuel_time - 6, 22))
  expect early.chances.size >= 5 and early.track.last() == Tile { x: 25, y: 10 }.middle()
  expect late.chances == [Chance { field: 10, percent: 100 }]
}

test "the chances add up to a hundred, but for rounding down" {
  chances = forecast_from(knowledge_at(each(0, 100, 200), 8)).chances
  expect 100 - chances.size < chances.sum(chance => chance.percent) <= 100
}

test "it allows for a call that hasn't taken effect yet" {
  var known = knowledge_at(0, 2)
  before = forecast_from(known).track
  known.radio.call(:descend, 0, fuel_time)
  after = forecast_from(known).track
  expect after[..24] == before[..24] and after[24] != before[24]
  expect after[after.size - 1].tile().y < 8
}

test "there's no forecast if every field is upwind" {
  expect make(wall, knowledge_at(0, 27)) is none
}
