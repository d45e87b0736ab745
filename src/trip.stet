// The quickest way on for the van from wherever it is, and when that gets it there.
import ./country { Country }
import ./game_time { Ticks }
import ./grid { Direction, Tile, columns, rows }
import ./van { Van, crossing_time }

// `tiles` begins with the van's own, and ends with its goal.
pub data Trip { tiles: List<Tile>, arrival: Ticks } where tiles.size > 0

pub fn Trip.quickest(country: Country, van: Van, now: Ticks, goal: Tile) -> Trip {
  signposts = Signposts.to(country, goal)
  var tiles: List<Tile> = [van.at], at = van.at
  while at != goal {
    at = at.toward(signposts.way_from(at).direction)
    tiles.push(at)
  }

  // Even a van that's ready to leave its tile takes a tick to do so.
  time = if van.at == goal { 0 } else { max(van.delay, 1) + signposts.way_from(van.at).time }
  Trip { tiles, arrival: now + time }
}

pub fn Trip.goal(self) -> Tile { @tiles[@tiles.size - 1] }

pub fn Trip.is_over(self) -> Bool { @tiles.size == 1 }

// For each tile, how long the van takes to reach one goal once it has driven onto that tile. They
// don't depend on where it set off, so its route never switches to another that's just as quick.
type Signposts { times: List<Ticks?> } where times.size == columns * rows

// A way to leave a tile, and how long it takes from then on.
data Way { direction: Direction, time: Ticks }

// Corrects each tile's time from its neighbors' until none is wrong.
fn Signposts.to(country: Country, goal: Tile) -> Signposts {
  var signposts = Signposts { times: List.filled(columns * rows, none) }
  loop {
    var is_settled = true
    for y in 0..rows {
      for x in 0..columns {
        tile = Tile { x, y }
        time = signposts.implied_time(country, goal, tile)
        if time != signposts.time_from(tile) {
          signposts.times[tile.index()] = time
          is_settled = false
        }
      }
    }

    if is_settled { return signposts }
  }
}

fn Signposts.implied_time(self, country: Country, goal: Tile, tile: Tile) -> Ticks? {
  if not country.is_road(tile) { return none }
  if tile == goal { return 0 }
  crossing_time(country, tile) + (try @best_way(tile)).time
}

// Returns none if no road leads from there to the goal.
fn Signposts.time_from(self, tile: Tile) -> Ticks? {
  if tile.is_on_map() { @times[tile.index()] } else { none }
}

fn Signposts.best_way(self, tile: Tile) -> Way? {
  var best: Way? = none
  for direction in Direction.all {
    time = @time_from(tile.toward(direction)) else continue
    if best is not some(way) or time < way.time { best = Way { direction, time } }
  }

  best
}

fn Signposts.way_from(self, tile: Tile) -> Way {
  @best_way(tile) else panic("the van can reach every gate")
}
