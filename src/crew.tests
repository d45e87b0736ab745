// A crew that plays the game, for tests. It finds its way by `routes`, so that it can be used to
// check the plan's trips.
import ./chase { Chase }
import ./grid { Direction, Tile }
import ./radio { Request }
import ./routes
import ./setting { Setting }

pub type Order = steer(Direction) | brake

// The gate to head for, going only by what the screen shows.
pub fn likeliest_gate(chase: Chase) -> Tile? {
  if chase.meeting_gate() is some(gate) { return gate.lane }
  forecast = try chase.forecast()
  chase.country.fields[forecast.chances[0].field].gate?.lane
}

// The order that keeps the van to a route that begins on its own tile.
pub fn order_along(route: [Tile]) -> Order {
  next = route.get(1) else return :brake
  :steer(route[0].direction_to(next))
}

// The order for the quickest way to the goal, if there's a goal and the van can leave its tile.
pub fn order_toward(chase: Chase, goal: Tile?) -> Order? {
  if chase.van.delay > 1 { return none }
  route = routes.quickest(chase.country, chase.van.at, try goal) else panic("no road leads there")
  order_along(route)
}

// Makes any call that's listed for this time, steers toward any goal, and lets a tick go by.
pub fn step(edit chase: Chase, calls: [(Int, Request)] = [], goal: Tile? = none) {
  for (_, request) in calls.filter(call => call.0 == chase.now) { chase.call(request) }
  match order_toward(chase, goal) {
    some(:steer(direction)) => chase.steer(direction)
    some(:brake) => chase.brake()
    none => {}
  }

  chase.tick()
}

pub fn run_until(edit chase: Chase, time: Int) {
  for _ in chase.now..time { chase.tick() }
}

pub fn run_until_down(edit chase: Chase, calls: [(Int, Request)] = []) {
  while chase.balloon.stage is not :down(_) { step(edit chase, calls) }
}

// Drives the quickest way to the goal, and parks there.
pub fn drive_to(edit chase: Chase, goal: Tile, calls: [(Int, Request)] = []) {
  while chase.van.at != goal { step(edit chase, calls, goal) }
  chase.brake()
}

// The chase on this map at this time, with no orders given.
pub fn chase_at(map_number: u32, time: Int) -> Chase {
  var chase = Chase.new(Setting.new(map_number))
  run_until(edit chase, time)
  chase
}

// The chase as she touches down, with the van still parked at its start.
pub fn landed(setting: Setting, calls: [(Int, Request)] = []) -> Chase {
  var chase = Chase.new(setting)
  run_until_down(edit chase, calls)
  chase
}

// The chase once it's over, if the van doesn't set off until she's down.
pub fn finished(setting: Setting, calls: [(Int, Request)] = []) -> Chase {
  var chase = landed(setting, calls)
  gate = chase.meeting_gate() else panic("she's down")
  drive_to(edit chase, gate.lane, calls)
  chase
}
