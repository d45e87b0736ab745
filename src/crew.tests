// A crew that plays the game, for tests.
import ./chase { Chase }
import ./grid { Direction, Tile }
import ./routes

// The gate to head for, going only by what the screen shows.
pub fn likeliest_gate(chase: Chase) -> Tile? {
  if chase.meeting_gate() is some(gate) { return gate.lane }
  forecast = try chase.forecast()
  chase.country.fields[forecast.chances[0].field].gate?.lane
}

// Which way to steer for the quickest route, or none if the van is there.
pub fn way_to(chase: Chase, target: Tile) -> Direction? {
  route = routes.quickest(chase.country, chase.van.at, target) else panic("no road leads there")
  next = try route.get(1)
  Direction.all.filter(direction => chase.van.at.toward(direction) == next)[0]
}
