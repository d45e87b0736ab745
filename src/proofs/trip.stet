// Why a trip is the quickest.
part of trip

// The signposts give no more than the time that the rest of any route takes, from any point on it.
proof fn no_route_beats_the_signposts(
  signposts: Signposts,
  country: Country,
  goal: Tile,
  route: Route,
  at: Int,
) {
  require signposts.lead_to(country, goal) and 0 <= at < route.tiles.size
  require country.is_route(route, route.tiles[0], goal)
  decreases route.tiles.size - at
  claim signposts.time_from(route.tiles[at]) is some(least)
    and least <= time_along(country, route.tiles[at..])

  if at + 1 < route.tiles.size {
    no_route_beats_the_signposts(signposts, country, goal, route, at + 1)
  }
}

// The van has driven for one tick, by the rules that `Chase.tick` claims.
pub proof fn driving_keeps_to_the_times(country: Country, van: Van, later_van: Van, now: Int) {
  require if later_van.at == van.at {
    later_van.delay == max(van.delay - 1, 0)
  } else {
    van.delay <= 1
      and is_road_step(country, van.at, later_van.at)
      and later_van.delay == crossing_time(country, later_van.at)
  }

  require if van.delay <= 1 and van.course(country) is some(way) {
    later_van.at == van.at.toward(way)
  }

  require country.is_road(van.at)
  claim times_hold(country, van, later_van, now)

  prove every goal: Tile, before: Trip, after: Trip {
    if van.at != goal
        and before.is_quickest(country, van, now, goal)
        and after.is_quickest(country, later_van, now + 1, goal) {
      after.arrival >= before.arrival
        and if van.delay > 1 or later_van.at == before.tiles[1] { after.arrival == before.arrival }
    }
  } by {
    if later_van.at != van.at {
      // The later trip, with this step before it, was a route that the earlier one had to match.
      spec whole = [van.at] + after.tiles
      prove driving_time(country, van, whole) == 1 + driving_time(country, later_van, after.tiles)
      if later_van.at == before.tiles[1] {
        // And the rest of the earlier trip is a route that the later one has to match.
        spec rest = before.tiles[1..]
        prove driving_time(country, van, before.tiles) == 1 + driving_time(country, later_van, rest)
      }
    }
  }
}
