// The plan's panel and keys.
import /src/app { App }
import /src/picture { map_width }
import /src/player { Game, down, left, right, up }

test "the plan rates each choice and lists its fields, and Escape leaves all as it was" {
  var game = Game.new(12)
  game.expect_shown(["Lands in 18-23 min"])
  before = game.picture()
  game.press("v")
  expect game.panel()[..13] == [
    "PLAN rating",
    "►No call 17",
    "Climb 40",
    "Descend 26",
    "",
    "FIELD van lands",
    "►A 37% 35:05 19:55",
    "B 22% 29:05 18:00",
    "C 14% 32:05 20:25",
    "D 11% 26:05 19:10",
    "E 11% 27:35 18:55",
    "F 3% 35:05 19:15",
    "",
  ]

  game.press(right)
  expect game.panel()[7] == "►B 22% 29:05 18:00"
  game.press(down)
  expect game.panel()[2] == "►Climb 40" and game.panel()[6] == "►A 37% 23:35 17:10"
  game.press(down + down)
  panel = game.panel()
  expect panel[3] == "►Descend 26" and game.app.plan?.forecast()?.chances.size == 7
  expect panel[6] == "►A 48% 31:05 19:25" and panel[11..=12] == ["F 3% 18:05 20:00", ""]
  game.press("cnr")
  game.escape()
  game.wait(3)
  expect game.picture() == before and game.app == App.new(12)
}

test "in the plan, h j k and l act as the arrows" {
  var by_arrows = Game.new(12), by_letters = Game.new(12)
  by_arrows.press("v" + down + down + up + right + right + left)
  by_letters.press("vjjkllh")
  expect by_letters.app == by_arrows.app
  expect by_letters.panel()[2].starts_with("►Climb") and by_letters.panel()[7].starts_with("►B")
}

test "the plan stops the clock, ignores other keys, and leaves the clock as it found it" {
  var game = Game.new(12)
  game.press(each("", " ", "f ", " p"))
  game.wait(2)
  before = copy game.app
  game.press("vjl")
  planning = copy game.app
  for key in [" ", "c", "d", "p", "f", "n", "r", "x", "\t"] {
    game.press(key)
    game.wait(2)
    expect game.app == planning
  }

  if each(true, false) { game.press("v") } else { game.escape() }
  expect game.app == before
  game.wait(1)
  expect (game.app.chase.now > before.chase.now) == (before.mode is :running)
}

test "Enter makes the selected call just as its key would, and brings the forecast that was shown" (
  map_number: u32,
  now: u8,
  is_climb: Bool,
) {
  var game = Game.new(map_number)
  for _ in 0..now % 192 { game.app.tick() }
  if game.app.chase.balloon.stage is not :drifting { return }
  var by_key = Game.of(game.app)
  by_key.press(if is_climb { "c" } else { "d" })
  game.press(if is_climb { "vj" } else { "vjj" })
  expect game.app.plan?.forecast() == by_key.app.forecast
  game.press("\r")
  expect game.app.chase == by_key.app.chase and game.app.forecast == by_key.app.forecast
  expect game.app.is_clock_running()
}

test "Enter on No call leaves the clock as it was" {
  var game = Game.new(12)
  game.press(each("", " ", " p"))
  before = copy game.app
  game.press("v\r")
  expect game.app.plan is none and game.app.mode == before.mode and game.app.chase == before.chase
}

test "the plan can't select a call while another is still to take effect" {
  var game = Game.new(12)
  game.press("c")
  game.wait_until("1:00")
  game.press("v" + down)
  expect game.panel()[1..=3] == ["►No call 34", "Climb Can't call", "Descend Can't call"]
  expect game.panel()[6] == "►A 37% 24:35 17:10"
}

test "the plan offers both calls until it's too late for them" {
  var game = Game.new(12)
  (clock, can_call) = each(("15:55", true), ("16:00", false))
  game.wait_until(clock)
  game.press("v")
  for row in [2, 3] {
    game.press(down)
    expect game.panel()[row].starts_with("►") == can_call
    expect game.panel()[row].ends_with("Can't call") != can_call
  }
}

test "once she has picked a field, the plan lists only that" {
  var game = Game.new(199)
  game.wait_until("13:05")
  game.press("v")
  expect game.panel()[1..=3] == ["►No call 0", "Climb Can't call", "Descend Can't call"]
  expect game.panel()[6..=7] == ["►A 100% 42:10 28:50", ""]
  game.escape()
  game.wait(1)
  game.expect_shown([" 13:10"])

  // Only her gate is lit.
  expect game.map().lit_tiles().size == 1 and not game.screen().contains("Van there")
}

test "the first chase in README.md goes as it says" {
  var game = Game.new(12)
  game.press("?\rv" + down)
  expect game.picture().crop(map_width + 1, 1, 21, 8).text() == """
    PLAN           rating
     No call           17
    ►Climb             40
     Descend           26

    FIELD       van lands
    ►A  37%   23:35 17:10
     B  29%   28:05 18:20
    """

  route = game.map().lit_tiles()
  game.press("\r")
  game.expect_shown(["Will do. I'll be at 900 m in 2:00."])
  expect game.app.is_clock_running() and game.map().lit_tiles() == route and route.size > 0
}
