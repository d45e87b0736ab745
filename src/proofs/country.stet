// Lemmas about which roads join which.
part of country

pub proof fn a_step_joins(country: Country, from: Tile, to: Tile) {
  require country.is_road(from) and (from == to or is_road_step(country, from, to))
  claim country.joins(from, to)

  if from == to {
    a_route_joins(country, Route { tiles: [from] }, from, to)
  } else {
    a_route_joins(country, Route { tiles: [from, to] }, from, to)
  }
}

pub proof fn roads_run_both_ways(country: Country, from: Tile, to: Tile) {
  require country.joins(from, to)
  claim country.joins(to, from)

  prove every route: Route {
    if country.is_route(route, from, to) { country.joins(to, from) }
  } by {
    a_route_joins(country, Route { tiles: route.tiles.reversed() }, to, from)
  }
}

pub proof fn routes_link_up(country: Country, from: Tile, via: Tile, to: Tile) {
  require country.joins(from, via) and country.joins(via, to)
  claim country.joins(from, to)

  prove every first: Route, second: Route {
    if country.is_route(first, from, via) and country.is_route(second, via, to) {
      country.joins(from, to)
    }
  } by {
    a_route_joins(country, Route { tiles: first.tiles + second.tiles[1..] }, from, to)
  }
}

proof fn a_route_joins(country: Country, route: Route, from: Tile, to: Tile) {
  require country.is_route(route, from, to)
  claim country.joins(from, to)
}

// Each tile that a search finds is a step on from one that it found earlier.
proof fn a_search_finds_joined_tiles(country: Country, start: Tile, found: [Tile], count: Int) {
  require country.is_road(start) and 0 <= count <= found.size
  require every at, tile in found {
    tile == start or any earlier in 0..at { is_road_step(country, found[earlier], tile) }
  }

  claim every at in 0..count { country.joins(start, found[at]) }

  if count == 0 { return }
  a_search_finds_joined_tiles(country, start, found, count - 1)
  a_step_joins(country, start, start)
  spec last = found[count - 1]
  prove every earlier in 0..count - 1 {
    if is_road_step(country, found[earlier], last) { country.joins(start, last) }
  } by {
    // The route to the earlier tile, and then one more step.
    a_step_joins(country, found[earlier], last)
    routes_link_up(country, start, found[earlier], last)
  }
}

pub proof fn gates_stay_in_reach(country: Country, from: Tile, to: Tile) {
  require country.has_gates_in_reach_of(from) and country.joins(from, to)
  claim country.has_gates_in_reach_of(to)

  roads_run_both_ways(country, from, to)
  prove every lane: Tile {
    if country.joins(from, lane) { country.joins(to, lane) }
  } by {
    routes_link_up(country, to, from, lane)
  }
}

pub proof fn fields_change_no_route(before: Country, after: Country, from: Tile, to: Tile) {
  require before.tiles == after.tiles and before.joins(from, to)
  claim after.joins(from, to)
}
