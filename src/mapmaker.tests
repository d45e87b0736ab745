import random
import ./sketches

fn country_for(seed: Int) -> Country {
  var rng = random.new(seed)
  make(edit rng)
}

test "a seed always gives the same country, and the next gives another" (seed: u32) {
  expect country_for(seed) == country_for(seed)
  expect country_for(seed) != country_for(Int(seed) + 1)
}

test "a field is whole, unless it's a marsh that the river runs through" (seed: u32) {
  country = country_for(seed)
  for index, field in country.fields {
    is_whole = field.area.tiles().all(tile => country.ground(tile) == :field(index))
    expect is_whole == (field.cover != :marsh)
  }
}

test "the river crosses the whole map" (seed: u32) {
  country = country_for(seed)
  wet = whole_map.tiles().filter(tile => country.ground(tile) is :river | :ford)
  for y in 0..rows { expect wet.any(tile => tile.y == y) }
}

// Spreads along the roads a tile at a time until nothing changes. It shares no code with the maker.
fn tiles_joined_to(country: Country, start: Tile) -> List<Tile> {
  var joined: List<Tile> = [start], done = 0
  while done < joined.size {
    from = joined[done]
    for (dx, dy) in [(1, 0), (-1, 0), (0, 1), (0, -1)] {
      next = Tile { x: from.x + dx, y: from.y + dy }
      if country.ground(next) is :lane | :ford { joined.push_unique(next) }
    }

    done += 1
  }

  joined
}

test "every road and every gate can be driven to from every other" (seed: u32) {
  country = country_for(seed)
  roads = whole_map.tiles().filter(tile => country.ground(tile) is :lane | :ford)
  joined = tiles_joined_to(country, roads[0])
  expect joined.size == roads.size
  for index, field in country.fields {
    gate = field.gate else continue
    expect joined.has(gate.lane) and country.ground(gate.inside) == :field(index)
    expect (gate.lane.x - gate.inside.x).abs() + (gate.lane.y - gate.inside.y).abs() == 1
  }
}

test "a country has dead ends, and at least two fords that each lead across" (seed: u32) {
  country = country_for(seed)
  fords = whole_map.tiles().filter(tile => country.ground(tile) is :ford)
  expect fords.size >= 2
  for ford in fords {
    expect country.exits(ford) is [:north, :south] | [:east, :west]
  }

  expect whole_map.tiles().any(tile => country.is_road(tile) and country.exits(tile).size == 1)
}

test "no gate is hung on a lane that's cut off" {
  var country = sketches.roads("++.++"), rng = random.new(each(0..20))
  for x in [0, 4] { country.add_field(sketches.plot(x, 1)) }
  hang_gates(edit country, edit rng)
  expect country.fields[1].gate is none
}
