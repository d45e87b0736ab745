// The mark of a call that's still to take effect.
import /src/grid { Tile }
import /src/player { Game, down, up }
import /src/radio { Request }

test "a call is marked on the map until it takes effect" {
  var game = Game.new(12)
  expect game.marks() == []
  game.press("c")
  for (clock, wait) in [("0:00", "2:00"), ("0:30", "1:30")] {
    game.wait_until(clock)
    expect game.marks() == ["↑ 23, 15"] and game.panel().has("↑ To 900 m in {wait}")
  }

  game.wait_until("2:00")
  expect game.marks() == [] and game.panel().has("Each takes 2:00")
}

test "a call that she refuses leaves the mark that's already there" {
  var game = Game.new(12)
  game.press("c")
  game.wait_until("0:30")
  game.press("d")
  expect game.marks() == ["↑ 23, 15"]
  game.press("v")
  expect game.panel()[1].starts_with("►No call") and game.marks() == ["↑ 23, 15"]
}

test "only the latest call is marked, and a retry has no mark" {
  var game = Game.new(12)
  game.press("c")
  game.wait_until("6:00")
  game.press("c")
  expect game.marks() == ["↑ 21, 10"] and game.panel().has("↑ To 1200 m in 2:00")
  game.press("pr")
  expect game.marks() == []
}

test "a call that's too late has no mark" {
  var game = Game.new(12)
  game.wait_until("16:00")
  game.press("c")
  expect game.screen().contains("Too late for that") and game.marks() == []
}

test "the mark goes when its call is given back, and isn't on the result" {
  var game = Game.new(76)
  game.wait_until("11:00")
  game.press("c")
  expect game.marks().size == 1
  game.wait_until("12:20")
  expect game.app.chase.call_mark() is not none
  game.wait_until("12:25")
  while game.app.chase.balloon.stage is not :down(_) {
    expect game.marks() == []
    game.wait(1)
  }

  expect game.marks() == []
  game.play(start: 0)
  expect game.screen().contains("FINISHED") and game.marks() == []
}

test "the plan marks the selected call, and only Enter keeps its mark" {
  var game = Game.new(4)
  before = game.picture()
  game.press("v")
  expect game.marks() == []
  game.press(down)
  expect game.marks() == ["↑ 25, 6"]
  game.press(down)
  expect game.marks() == ["↓ 25, 6"]
  game.escape()
  expect game.marks() == [] and game.picture() == before
  game.press("v" + down + down + "\r")
  expect game.marks() == ["↓ 25, 6"] and game.panel().has("↓ To 300 m in 2:00")
}

test "the plan's mark is the one that follows Enter, and there's never a second" (
  map_number: u32,
  earlier: [(u8, Request); 2],
  now: u8,
  steps_down: u8,
) {
  var game = Game.new(map_number)
  for time in 0..now {
    for call in earlier.filter(each => each.0 == time) { game.app.call(call.1) }
    if not game.app.chase.has_met() { game.app.tick() }
  }

  if game.app.chase.has_met() { return }
  game.press("v" + down.repeat(steps_down % 3))
  planned = game.marks()
  letters = game.map().places_with("ABCDEF")
  game.press("\r")
  expect game.marks().size <= if game.app.chase.balloon.stage is :drifting { 1 } else { 0 }

  // A field's letter may cover it in the plan.
  is_covered = game.map().places_with("↑↓").any(place => letters.has(place))
  expect planned == if is_covered { [] } else { game.marks() }
}

test "a call's mark shares the van's tile, whether it's parked or moving" {
  var game = Game.new(0)
  game.press("c")
  expect game.map().at(Tile { x: 3, y: 5 }) == "[↑" and game.panel().has("↑ To 900 m in 2:00")
  game.press(down)
  game.wait(2)
  game.press(up)
  game.wait(5)
  expect game.clock() == "0:35" and game.map().at(Tile { x: 3, y: 5 }) == "▲↑"
}

test "in the plan, a call's mark shares a gate's tile with its pointer" {
  var game = Game.new(15)
  for (key, text) in [("v", "#▸"), (down, "▸↑"), (down, "▸↓")] {
    game.press(key)
    expect game.map().at(Tile { x: 3, y: 10 }) == text
  }

  game.escape()
  expect game.map().at(Tile { x: 3, y: 10 }) == "#▸"
  game = Game.new(7)
  game.press("v" + down)
  expect game.map().at(Tile { x: 2, y: 2 }) == "▾↑"
}

test "without colors, a mark on the van's tile is lit just if there's a route, and the van isn't" {
  var game = Game.new(0)
  (keys, has_route) = each(("v" + down + "\r", true), ("c", false))
  game.press(keys)
  cells = copy game.map().on_terminal(:no_color).cells_at(Tile { x: 3, y: 5 })
  expect cells.map(cell => (cell.mark, cell.style.reverse)) == [('[', false), ('↑', has_route)]
  expect game.clock() == "0:00" and game.panel().has("Van there by 23:35") == has_route
}
