import random

fn country_for(seed: Int) -> Country {
  var rng = random.new(seed)
  make(edit rng)
}

test "a seed always gives the same country, and the next gives another" (seed: u32) {
  expect country_for(seed) == country_for(seed)
  expect country_for(seed) != country_for(Int(seed) + 1)
}

test "a field is whole, unless it's a marsh that the river runs through" (seed: u32) {
  country = country_for(seed)
  for index, field in country.fields {
    is_whole = field.area.tiles().all(tile => country.ground(tile) == :field(index))
    expect is_whole == (field.cover != :marsh)
  }
}

test "the river crosses the whole map" (seed: u32) {
  country = country_for(seed)
  wet = whole_map.tiles().filter(tile => country.ground(tile) is :river)
  for y in 0..rows { expect wet.any(tile => tile.y == y) }
}
