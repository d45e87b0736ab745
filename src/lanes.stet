// Lays a network of lanes along a country's hedges.
//
// Every hedge starts as a lane. Stretches are then closed at random, as long as the rest stays in
// one piece, which leaves a maze with a few loops in it.
import graph
import random { Rng }
import ./country { Country }
import ./grid { Tile, whole_map }

// How many of the stretches that could be closed are. The rest make loops.
const closed_share = 0.9

// How many of those are only blocked at one point, which leaves a dead end on either side.
const blocked_share = 0.45

pub fn lay_network(edit country: Country, edit rng: Rng) {
  for tile in whole_map.tiles() {
    if country.ground(tile) is :hedge { country.lay(tile, :lane) }
  }

  close_all_but_largest_network(edit country)
  var candidates = stretches(country)
  rng.shuffle(edit candidates)

  // The balloon flies east or west, so lanes that run that way are closed first, to make the van
  // zigzag.
  candidates.sort_by(stretch => stretch[0].x == stretch[stretch.size - 1].x)
  for stretch in candidates {
    has_ford = stretch.any(tile => country.ground(tile) is :ford)
    if has_ford or not rng.chance(closed_share) { continue }
    if stretch.size >= 3 and rng.chance(blocked_share) {
      close_if_spare(edit country, [stretch[rng.below(stretch.size)]])
    } else {
      close_if_spare(edit country, stretch)
    }
  }
}

fn roads(country: Country) -> List<Tile> { whole_map.tiles().filter(tile => country.is_road(tile)) }

// The river may have cut some lanes off from the rest.
fn close_all_but_largest_network(edit country: Country) {
  var seen = Set<Tile>(), largest = Set<Tile>()
  for tile in roads(country) {
    if seen.has(tile) { continue }
    network = country.roads_from(tile)
    seen.add_all(network)
    if network.size > largest.size { largest = network }
  }

  for tile in roads(country) {
    if not largest.has(tile) {
      country.lay(tile, if country.ground(tile) is :ford { :river } else { :hedge })
    }
  }
}

// The runs of road between one junction and the next, without the junctions.
fn stretches(country: Country) -> List<List<Tile>> {
  plain = Set.of(roads(country).filter(tile => country.exits(tile).size <= 2))
  var found = List<List<Tile>>(), seen = Set<Tile>()
  for start in plain {
    if seen.has(start) { continue }
    stretch = graph.reachable([start], tile => tile.neighbors().filter(next => plain.has(next)))
    seen.add_all(stretch)
    found.push(stretch.keys())
  }

  found
}

// Turns these lanes into hedge, unless that would cut the roads beside them off from each other.
fn close_if_spare(edit country: Country, closed: [Tile]) {
  for tile in closed { country.lay(tile, :hedge) }
  ends = closed.flat_map(tile => tile.neighbors()).filter(tile => country.is_road(tile))
  if ends.first() is some(first) and not country.roads_from(first).has_all(Set.of(ends)) {
    for tile in closed { country.lay(tile, :lane) }
  }
}
