import ./grid { Tile }
import ./sketches { plot }

const start = Tile { x: 2, y: 10 }.middle()
const to_the_east = Wind { east: 50, south: 0 }

fn after_flying(fields: [Field], wind: Wind, time: Ticks) -> Balloon {
  var balloon = Balloon.aloft(fields, start, to_the_east) else panic("she has no field")
  for now in 1..=time { balloon.fly(fields, wind, now) }
  balloon
}

test "she drifts until her fuel is low, and then lands in the next field" {
  fields = [plot(8, 10), plot(18, 11), plot(25, 10)]
  expect after_flying(fields, to_the_east, fuel_time - 1).stage is :drifting

  deciding = after_flying(fields, to_the_east, fuel_time)
  expect deciding.stage is :landing and deciding.at == Point { x: 2500 + 50 * fuel_time, y: 10500 }

  landed = after_flying(fields, to_the_east, 2 * fuel_time)
  expect landed.stage is :down(_) and landed.at.tile() == Tile { x: 18, y: 11 }
}

test "she lands early rather than pass the last field" {
  balloon = after_flying([plot(5, 10), plot(8, 10)], to_the_east, 11 * ticks_per_minute)
  expect balloon.stage is :down(_) and balloon.at.tile() == Tile { x: 8, y: 10 }
}

test "she keeps the field in view if the wind turns away from every field, or drops" {
  wind = each(Wind { east: -50, south: 0 }, Wind { east: 0, south: 0 })
  expect after_flying([plot(5, 10)], wind, 100).at.tile() == Tile { x: 5, y: 10 }
}

test "she doesn't take off with nowhere to land" {
  expect Balloon.aloft([plot(0, 10)], start, to_the_east) is none
}

test "she doesn't drift off the map, even with a field still downwind" {
  // This wind would take her over the top edge after 175 ticks.
  balloon = after_flying([plot(28, 0)], Wind { east: 100, south: -60 }, 176)
  expect balloon.stage is :landing and balloon.at.y == 0
}

test "she flies straight down to her field at 16 km/h, whatever the wind" (wind: Wind) {
  fields = [plot(22, 16)]
  var balloon = after_flying(fields, to_the_east, fuel_time)

  // She has 9,200 to go east and 6,000 south, which is 2.75 km.
  for now in fuel_time + 1..=fuel_time + 130 {
    balloon.fly(fields, wind, now)
    off_the_line = ((balloon.at.x - 13300) * 6000 - (balloon.at.y - 10500) * 9200) / 10984
    expect off_the_line.abs() < 50
  }

  expect balloon.stage == :down(fuel_time + 123) and balloon.at == Tile { x: 22, y: 16 }.middle()
}
