// The quickest way on for the van from wherever it is, and when that gets it there.
//
// Use this for any route or time that the player drives by. It's proved to be the quickest, and
// doesn't switch to an equally quick route as it's followed. routes.stet has the other search.
part proofs/trip

import ./country { Country, Route, is_road_step }
import ./game_time { Ticks }
import ./grid { Direction, Tile, are_side_by_side, columns, rows }
import ./van { Van, crossing_time }

// `tiles` begins with the van's own, and ends with its goal.
pub data Trip { tiles: List<Tile>, arrival: Ticks } where tiles.size > 0

pub fn Trip.quickest(country: Country, van: Van, now: Ticks, goal: Tile) -> Trip {
  require country.is_road(van.at)
  claim result.is_quickest(country, van, now, goal)

  signposts = Signposts.to(country, goal)
  var tiles: List<Tile> = [van.at], at = van.at
  while at != goal {
    invariant country.is_route(Route { tiles }, van.at, at)
    invariant if tiles.size > 1 {
      van.at != goal
        and signposts.best_way(van.at) is some(first)
        and signposts.time_from(at) is some(rest)
        and first.time == time_along(country, tiles[1..]) + rest
    }

    at = at.toward(signposts.way_from(at).direction)
    tiles.push(at)
  }

  prove every route: Route {
    if country.is_route(route, van.at, goal) and route.tiles.size > 1 {
      signposts.time_from(route.tiles[1]) is some(least)
        and least <= time_along(country, route.tiles[1..])
    }
  } by {
    no_route_beats_the_signposts(signposts, country, goal, route, 1)
  }

  time = if van.at == goal { 0 } else { time_to_leave(van) + signposts.way_from(van.at).time }
  Trip { tiles, arrival: now + time }
}

// The trip by a route that has been found some other way, timed by the same clock.
pub fn Trip.along(country: Country, van: Van, now: Ticks, tiles: [Tile]) -> Trip {
  require tiles.first() == some(van.at)
  claim result.tiles == tiles and result.arrival == now + driving_time(country, van, tiles)

  if tiles.size == 1 { return Trip { tiles, arrival: now } }
  crossing = tiles[1..tiles.size - 1].sum(tile => crossing_time(country, tile))
  Trip { tiles, arrival: now + time_to_leave(van) + crossing }
}

// Even a van that's ready to leave its tile takes a tick to do so.
fn time_to_leave(van: Van) -> Ticks { max(van.delay, 1) }

// It keeps to the roads, it arrives when it says, and no other route would arrive sooner.
pub spec fn Trip.is_quickest(self, country: Country, van: Van, now: Int, goal: Tile) -> Bool {
  country.is_route(Route { tiles: @tiles }, van.at, goal)
    and @arrival == now + driving_time(country, van, @tiles)
    and every route: Route {
      if country.is_route(route, van.at, goal) {
        @arrival <= now + driving_time(country, van, route.tiles)
      }
    }
}

// Over the tick that begins at `now`, the time for a quickest trip never gets earlier, whatever the
// van does. It stays the same if the van leaves by that trip's next tile as soon as it can.
pub spec fn times_hold(country: Country, van: Van, later_van: Van, now: Int) -> Bool {
  every goal: Tile, before: Trip, after: Trip {
    if van.at != goal
        and before.is_quickest(country, van, now, goal)
        and after.is_quickest(country, later_van, now + 1, goal) {
      after.arrival >= before.arrival
        and if van.delay > 1
            or (van.course(country) is some(way) and van.at.toward(way) == before.tiles[1]) {
              after.arrival == before.arrival
            }
    }
  }
}

// How long the van takes over these tiles if it never stops, starting with what's left of its own.
spec fn driving_time(country: Country, van: Van, tiles: [Tile]) -> Int {
  if tiles.size <= 1 { 0 } else { max(van.delay, 1) + time_along(country, tiles[1..]) }
}

// From driving onto the first of these tiles until driving onto the last.
spec fn time_along(country: Country, tiles: [Tile]) -> Int {
  claim result >= 0

  if tiles.size <= 1 { return 0 }
  tiles[..tiles.size - 1].sum(tile => if country.ground(tile) is :ford { 24 } else { 6 })
}

pub fn Trip.goal(self) -> Tile { @tiles[@tiles.size - 1] }

pub fn Trip.is_over(self) -> Bool { @tiles.size == 1 }

// For each tile, how long the van takes to reach one goal once it has driven onto that tile. They
// don't depend on where it set off, so its route never switches to another that's just as quick.
type Signposts { times: List<Ticks?> } where times.size == columns * rows

// A way to leave a tile, and how long it takes from then on.
data Way { direction: Direction, time: Ticks }

// Corrects each tile's time from its neighbors' until none is wrong.
fn Signposts.to(country: Country, goal: Tile) -> Signposts {
  claim result.lead_to(country, goal)

  var signposts = Signposts { times: List.filled(columns * rows, none) }
  loop {
    var is_settled = true
    for y in 0..rows {
      invariant if is_settled {
        every each: Tile {
          if each.is_on_map() and each.y < y { signposts.is_right_at(country, goal, each) }
        }
      }

      for x in 0..columns {
        invariant if is_settled {
          every each: Tile {
            if each.is_on_map() and (each.y < y or (each.y == y and each.x < x)) {
              signposts.is_right_at(country, goal, each)
            }
          }
        }

        tile = Tile { x, y }
        time = signposts.implied_time(country, goal, tile)
        if time != signposts.time_from(tile) {
          signposts.times[tile.index()] = time
          is_settled = false
        }
      }
    }

    if is_settled { return signposts }
  }
}

spec fn Signposts.lead_to(self, country: Country, goal: Tile) -> Bool {
  every tile: Tile {
    if tile.is_on_map() { @is_right_at(country, goal, tile) }
  }
}

spec fn Signposts.is_right_at(self, country: Country, goal: Tile, tile: Tile) -> Bool {
  if not country.is_road(tile) { return @time_from(tile) is none }
  if tile == goal { return @time_from(tile) == some(0) }
  way = @best_way(tile) else return @time_from(tile) is none
  @time_from(tile) is some(time) and time == crossing_time(country, tile) + way.time
}

fn Signposts.implied_time(self, country: Country, goal: Tile, tile: Tile) -> Ticks? {
  if not country.is_road(tile) { return none }
  if tile == goal { return 0 }
  crossing_time(country, tile) + (try @best_way(tile)).time
}

// Returns none if no road leads from there to the goal.
fn Signposts.time_from(self, tile: Tile) -> Ticks? {
  if tile.is_on_map() { @times[tile.index()] } else { none }
}

fn Signposts.best_way(self, tile: Tile) -> Way? {
  require tile.is_on_map()
  claim if result is some(way) { @time_from(tile.toward(way.direction)) == some(way.time) }
  claim every next: Tile {
    if are_side_by_side(tile, next) and @time_from(next) is some(time) {
      result is some(way) and way.time <= time
    }
  }

  var best: Way? = none
  for direction in Direction.all {
    time = @time_from(tile.toward(direction)) else continue
    if best is not some(way) or time < way.time { best = Way { direction, time } }
  }

  best
}

fn Signposts.way_from(self, tile: Tile) -> Way {
  @best_way(tile) else panic("the van can reach every gate")
}
