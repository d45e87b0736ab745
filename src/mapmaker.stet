// Makes up a stretch of countryside.
import random { Rng }
import ./country { Country, Cover, Field, Gate, fields_change_no_route, gates_stay_in_reach }
import ./grid { Area, Direction, Tile, columns, rows, whole_map }
import ./lanes

// A field's sides, in tiles. The longest has to leave room for two of the shortest and a hedge.
const shortest_side = 2
const longest_side = 4

// Grass is listed more than once to make it the commonest.
const dry_covers: List<Cover> = [:grass, :grass, :grass, :grass, :grass, :crops, :sheep, :wood]

// Drafts countries until one is worth driving. That usually takes a few.
pub fn make(edit rng: Rng) -> Country {
  // Every gate can be driven to from every other.
  claim every field in result.fields {
    if field.gate is some(gate) { result.has_gates_in_reach_of(gate.lane) }
  }

  loop {
    var country = Country.new()
    enclose(edit country, whole_map, edit rng)
    run_river(edit country, edit rng)
    lanes.lay_network(edit country, edit rng)
    hang_gates(edit country, edit rng)
    if is_worth_driving(country) { return country }
  }
}

// It needs a choice of fords, dead ends to blunder into, and somewhere to land on each side.
fn is_worth_driving(country: Country) -> Bool {
  roads = whole_map.tiles().filter(tile => country.is_road(tile))
  gates = country.fields.filter_map(field => field.gate)
  2 <= roads.count(tile => country.ground(tile) is :ford) <= 3
    and roads.count(tile => country.exits(tile).size == 1) >= 6
    and gates.count(gate => gate.lane.x < columns / 3) >= 5
    and gates.count(gate => gate.lane.x >= columns - columns / 3) >= 5
}

// Splits an area across its longer side until the pieces are small enough to be fields. The strips
// that are left between them are the hedges.
fn enclose(edit country: Country, area: Area, edit rng: Rng) {
  side = max(area.width, area.height)
  if side <= longest_side {
    return country.add_field(Field { area, cover: dry_covers[rng.below(dry_covers.size)] })
  }

  near = rng.between(shortest_side, side - shortest_side - 1)
  far = side - near - 1
  if area.width >= area.height {
    enclose(edit country, Area { ..area, width: near }, edit rng)
    enclose(edit country, Area { ..area, left: area.left + near + 1, width: far }, edit rng)
  } else {
    enclose(edit country, Area { ..area, height: near }, edit rng)
    enclose(edit country, Area { ..area, top: area.top + near + 1, height: far }, edit rng)
  }
}

// The river winds from north to south, across the way that the balloon flies.
fn run_river(edit country: Country, edit rng: Rng) {
  course = river_course(edit rng)
  was_hedge = course.filter(tile => country.ground(tile) is :hedge)
  for tile in course {
    if country.ground(tile) is :field(index) { country.fields[index].cover = :marsh }
    country.lay(tile, :river)
  }

  for tile in was_hedge {
    if has_hedge_across(country, tile) { country.lay(tile, :ford) }
  }
}

// Whether a hedge comes down to both banks here, so that a lane along it could cross.
fn has_hedge_across(country: Country, tile: Tile) -> Bool {
  [Direction.north, :east].any(direction => {
    banks = [tile.toward(direction), tile.toward(direction.opposite())]
    banks.all(bank => bank.is_on_map() and country.ground(bank) is :hedge)
  })
}

fn river_course(edit rng: Rng) -> List<Tile> {
  var course = List<Tile>(), x = columns / 2 + rng.between(-4, 4)
  var lean = if rng.chance(0.5) { 1 } else { -1 }
  for y in 0..rows {
    course.push(Tile { x, y })
    if (x + lean - columns / 2).abs() > 6 or rng.chance(0.12) { lean = -lean }
    if rng.chance(0.55) {
      x += lean
      course.push(Tile { x, y })
    }
  }

  course
}

// Gives most clear fields a gate. Every lane that's left is part of the one network by now, but a
// gate only goes on a lane that a search finds, so that she can be reached however they were laid.
fn hang_gates(edit country: Country, edit rng: Rng) {
  claim every field in country.fields {
    if field.gate is some(gate) { country.has_gates_in_reach_of(gate.lane) }
  }

  start = whole_map.tiles().first_where(tile => country.is_road(tile)) else panic("it has lanes")
  network = country.roads_from(start)
  spec before = country
  for index in 0..country.fields.size {
    invariant every field in country.fields[..index] {
      if field.gate is some(gate) {
        before.is_gate_of(gate, field.area) and network.has(gate.lane)
      }
    }

    country.fields[index].gate = if country.fields[index].cover.is_clear and rng.chance(0.9) {
      rng.choice(places_for_gate(country, country.fields[index].area, network))
    } else {
      none
    }
  }

  prove every lane in network { country.joins(start, lane) } by {
    fields_change_no_route(before, country, start, lane)
  }

  prove every lane in network { country.has_gates_in_reach_of(lane) } by {
    gates_stay_in_reach(country, start, lane)
  }
}

fn places_for_gate(country: Country, area: Area, network: Set<Tile>) -> List<Gate> {
  claim every gate in result { country.is_gate_of(gate, area) and network.has(gate.lane) }

  area.tiles().flat_map(inside => {
    inside.neighbors()
      .filter(lane => country.ground(lane) is :lane and network.has(lane))
      .map(lane => Gate { inside, lane })
  })
}
