// A wind, as how far it carries a balloon in one tick.
import ./game_time
import ./grid { Point }

pub data Wind { east: Int, south: Int }

// How far 1 km/h goes in a tick.
const one_kmh = F64(grid.units_per_km * game_time.seconds_per_tick) / 3600.0

// The bearing is the way that it blows *to*, in degrees clockwise from north.
pub fn Wind.blowing(bearing: F64, kmh: F64) -> Wind {
  angle = bearing.to_radians()
  Wind { east: whole(kmh * one_kmh * angle.sin()), south: whole(-kmh * one_kmh * angle.cos()) }
}

fn whole(number: F64) -> Int { number.round().to_int() else panic("a wind is finite") }

// From -180 to 180.
pub fn Wind.bearing(self) -> F64 { F64(@east).atan2(F64(-@south)).to_degrees() }

pub fn Wind.kmh(self) -> F64 { F64(@east * @east + @south * @south).sqrt() / one_kmh }

// Where this wind takes a balloon in one tick.
pub fn Wind.carry(self, from: Point) -> Point { Point { x: from.x + @east, y: from.y + @south } }

pub fn Wind.carry_for(self, ticks: Int, from: Point) -> Point {
  Point { x: from.x + ticks * @east, y: from.y + ticks * @south }
}

test "9 km/h to the east is 12.5 m a tick, and north is up" {
  expect Wind.blowing(90.0, 9.0) == Wind { east: 50, south: 0 }
  expect Wind.blowing(0.0, 9.0) == Wind { east: 0, south: -50 }
}

test "a wind gives back its bearing and speed" {
  bearing = F64(each(-17..18) * 10)
  wind = Wind.blowing(bearing, 8.0)
  expect (wind.bearing() - bearing).abs() < 1.0 and (wind.kmh() - 8.0).abs() < 0.2
}
