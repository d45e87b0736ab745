// The lit route, in the plan and once it's kept.
import /src/grid { Tile }
import /src/player { Game, down, right }

// The lit tiles, followed from the van as a player would. It doesn't include the van's own tile.
fn Game.lit_route(edit self) -> List<Tile> {
  lit = @map().lit_tiles()
  var route = List<Tile>(), at = @app.chase.van.at
  while at.neighbors().first_where(tile => lit.has(tile) and not route.has(tile)) is some(next) {
    route.push(next)
    at = next
  }

  expect route.size == lit.size
  route
}

test "the plan lights a route to the selected field's gate" {
  var game = Game.new(12)
  expect game.lit_route() == []
  game.press("v")
  expect game.lit_route().last() == Tile { x: 2, y: 17 }
  game.press(right)
  expect game.lit_route().last() == Tile { x: 9, y: 12 }
  game.escape()
  expect game.lit_route() == []
}

test "Enter makes the call and keeps the route, whose time slips while the van is parked" {
  var game = Game.new(4)
  game.expect_shown(["Lands in 14-33 min"])
  game.press("v")
  expect game.panel()[1..=3] == ["►No call 67", "Climb 65", "Descend 95"]
  game.press(down + down)
  expect game.panel()[6..=7] == ["►A 33% 20:05 20:25", "B 33% 21:05 19:35"]
  planned = game.lit_route()
  game.press("\r")
  game.expect_shown(["Will do. I'll be at 300 m in 2:00.", "CALLS ● ● ○", "Van there by 20:05"])
  expect game.lit_route() == planned and planned.last() == Tile { x: 12, y: 6 }
  game.wait(12)
  game.expect_shown([" 1:00", "Van there by 21:05"])
}

test "the kept route's time holds as it's followed, and it leads to her gate once she picks" {
  var game = Game.new(4)
  game.press("vjj\r")
  while game.clock() != "18:00" {
    game.expect_shown(["Van there by 20:05"])
    game.follow_route()
  }

  expect game.lit_route().last() == Tile { x: 13, y: 3 }
  while not game.app.chase.has_met() {
    game.expect_shown(["Van there by 21:05"])
    game.follow_route()
  }

  game.expect_shown(["Landed at       20:35", "Arrived at      21:05", " 96 / 100"])
  screen = game.screen()
  expect screen.count("↓") == 1 and game.map().places_with("↓") == [(2 * 25 + 1, 6)]
  expect game.lit_route() == [] and not screen.contains("Van there")
  game.press(each("r", "n"))
  expect game.lit_route() == [] and not game.screen().contains("Van there")
}

test "a van that has stopped on a ford loses no time until it could have left" {
  var game = Game.new(12)
  game.press("v\r")
  game.wait(3)
  game.expect_shown(["when you're ready  0:00", "Van there by 35:05"])
  while game.app.chase.van.at != (Tile { x: 12, y: 2 }) and game.app.chase.now < 300 {
    game.follow_route()
  }

  expect game.clock() == "21:05" and game.app.route()?.goal() == Tile { x: 7, y: 4 }
  for (clock, arrival) in [("21:05", "26:05"), ("23:00", "26:05"), ("23:05", "26:10")] {
    game.wait_until(clock)
    game.expect_shown(["Van there by {arrival}"])
  }
}

test "the route starts again from the van after a wrong turn, and keeps to its gate" {
  var game = Game.new(12)
  game.press("vl\r")
  game.press("c" + down)  // The forecast moves, and the van sets off the wrong way.
  game.wait(13)
  expect game.app.chase.van.at == Tile { x: 27, y: 17 }
  route = game.lit_route()
  expect route[0] == Tile { x: 26, y: 17 } and route.last() == Tile { x: 9, y: 12 }
}

test "the plan shows its own route, and only Enter replaces the one that was kept" {
  var game = Game.new(12)
  game.press("v\rvl")
  expect game.lit_route().last() == Tile { x: 9, y: 12 }
  (key, goal) = each(("v", Tile { x: 2, y: 17 }), ("\r", Tile { x: 9, y: 12 }))
  game.press(key)
  expect game.lit_route().last() == goal
}

test "the panel gives no time while the van is at the kept gate, and the van doesn't stop there" {
  var game = Game.new(4)
  game.press("vll\r")  // The van can be at this gate by 8:35.
  while game.app.route()?.is_over() == false { game.follow_route() }
  expect game.app.chase.balloon.stage is :drifting and game.app.chase.van.is_moving
  expect not game.screen().contains("Van there") and game.panel()[4].starts_with("WIND")
  game.wait(6)
  game.expect_shown(["Van there by"])
}
