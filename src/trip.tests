import ./routes
import ./setting { Setting }
import ./sketches

const corner = Tile { x: 0, y: 0 }

fn trip_along(sketch: Str, x: Int) -> Trip {
  Trip.quickest(sketches.roads(sketch), Van.new(corner, :east), 100, Tile { x, y: 0 })
}

test "a parked van pulls away in a tick, and is there as it drives onto the last tile" {
  expect trip_along("++++", 0) == Trip { tiles: [corner], arrival: 100 }
  expect trip_along("++++", 1).arrival == 101
  expect trip_along("++++", 3).arrival == 113
  expect trip_along("+=++", 3).arrival == 131
}

test "it goes a little way round a ford, but not a long way" {
  expect trip_along("+=+\n+++", 2).tiles.size == 5
  expect trip_along("+=+\n+.+\n+++", 2).tiles.size == 3
}

test "it allows for the time that's left on the van's tile, even if it turns back" {
  country = sketches.roads("+=+")
  var van = Van.new(corner, :east)
  van.steer(country, :east)
  van.tick(country)
  van.stop()
  goal = Tile { x: each(0, 2), y: 0 }
  for now in 1..40 {
    expect Trip.quickest(country, van, now, goal).arrival == max(25, now + 1)
    van.tick(country)
  }
}

// Drives the real van along its trip, which has to stay the same all the way.
fn expect_on_time(country: Country, take van: Van, goal: Tile) {
  planned = Trip.quickest(country, van, 0, goal)
  var now = 0, done = 0
  while van.at != goal {
    expect Trip.quickest(country, van, now, goal)
      == Trip { ..planned, tiles: planned.tiles[done..] }
    next = planned.tiles[done + 1]
    van.steer(country, van.at.direction_to(next))
    van.tick(country)
    now += 1
    if van.at == next { done += 1 }
  }

  expect now == planned.arrival
}

test "of many ways that are equally quick, it keeps to the one that it began with" {
  country = sketches.roads("++++\n".repeat(4))
  goal = Tile { x: each(0..4), y: each(0..4) }
  expect_on_time(country, Van.new(Tile { x: 1, y: 2 }, :east), goal)
}

// The van after some aimless driving, and one of the map's gates.
fn van_and_gate(setting: Setting, keys: [Direction], gate: u8) -> (Van, Tile) {
  var van = Van.new(setting.van_start, :east)
  for key in keys {
    van.steer(setting.country, key)
    for _ in 0..17 { van.tick(setting.country) }
  }

  gates = setting.country.fields.filter_map(field => field.gate)
  (van, gates[gate % gates.size].lane)
}

test "the van that follows a trip is there exactly on time" (
  map_number: u32,
  keys: List<Direction>,
  gate: u8,
) {
  setting = Setting.new(map_number)
  (van, goal) = van_and_gate(setting, keys, gate)
  expect_on_time(setting.country, van, goal)
}

test "a search from the van's end finds no quicker way" (
  map_number: u32,
  keys: List<Direction>,
  gate: u8,
) {
  setting = Setting.new(map_number)
  (van, goal) = van_and_gate(setting, keys, gate)
  other = routes.quickest(setting.country, van.at, goal) else panic("no road leads there")
  trip = Trip.quickest(setting.country, van, 0, goal)
  expect Trip.along(setting.country, van, 0, other).arrival == trip.arrival
  expect trip.tiles.sum(tile => crossing_time(setting.country, tile))
    == other.sum(tile => crossing_time(setting.country, tile))
}
