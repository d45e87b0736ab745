// The forecast's shading and chances.
import /src/grid { Area, Tile }
import /src/player { Game, left }

// What the map shows in the field that has this tile.
fn Game.field_at(edit self, x: Int, y: Int) -> Text {
  :field(index) = @app.chase.country.ground(Tile { x, y }) else panic("it's not a field")
  @map().over(@app.chase.country.fields[index].area)
}

test "the forecast is shaded, and moves as soon as a call is made" {
  var game = Game.new(7)
  before = game.app.forecast
  expect game.screen().contains("░") and game.screen().contains("%")
  game.press("c")
  expect game.app.forecast != before and game.app.forecast == game.app.chase.forecast()
  game.wait(30)
  expect game.app.forecast == game.app.chase.forecast()
}

test "the forecast's only field reads 95%, and the plan says 100% once she has picked another" {
  var game = Game.new(76)
  game.wait_until("10:00")
  expect game.field_at(21, 16).contains("95%")
  game.press("v")
  expect game.field_at(21, 16).contains("95%")
  expect game.panel()[1..=3] == ["►No call 47", "Climb 79", "Descend 45"]
  expect game.panel()[6..=7] == ["►A 95% 29:35 21:55", ""]
  game.escape()
  game.wait_until("12:25")
  game.press("v")
  panel = game.panel()
  expect panel[6].starts_with("►A 100% ") and panel[6].ends_with(" 13:00") and panel[7] == ""
}

test "a chance is left out of the chase and the plan while the balloon would hide part of it" {
  var game = Game.new(23)
  game.wait_until("16:40")
  expect game.map().over(Area { left: 16, top: 1, width: 4, height: 1 }) == "()70%▓▓▓"
  expect game.field_at(21, 0).contains("29%")
  game.wait_until("16:45")
  expect game.field_at(17, 0) == "▓▓▓▓#▸" + ")▓▓▓▓▓" + "▓▓▓▓▓▓"
  expect game.field_at(21, 0).contains("29%")
  game.press("v")
  expect game.panel()[6].starts_with("►A 70% ")
  expect game.field_at(17, 0) == "A▓▓▓#▸" + ")▓▓▓▓▓" + "▓▓▓▓▓▓"
}

test "a chance of 96% reads 95%, until the balloon would hide part of it" {
  var game = Game.new(35)
  game.wait_until("17:20")
  expect game.map().over(Area { left: 16, top: 14, width: 3, height: 1 }) == "()95%▓"
  game.press("v")
  expect game.panel()[6].starts_with("►A 95% ") and game.panel()[7].starts_with("B 3% ")
  game.escape()
  game.wait_until("17:25")
  expect game.field_at(17, 13) == "▓▓#▸" + ")▓▓▓"
}
