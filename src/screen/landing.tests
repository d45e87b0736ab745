// Her fuel, her landing and her wait.
import /src/balloon { fuel_time }
import /src/palette
import /src/player { Game }

test "her field is marked once she has picked it" {
  var game = Game.new(7)
  expect game.screen().contains("()") and not game.screen().contains("╳")
  game.press(" ")
  game.wait(fuel_time)
  expect game.screen().contains("╳")
}

test "the fuel gauge turns to the color of a warning when it's down to two bars" {
  (clock, line, color) = each(
    ("14:20", "FUEL ███·······  3:40", palette.van),
    ("14:25", "FUEL ██········  3:35", palette.warning),
  )
  var game = Game.new(12)
  game.wait_until(clock)
  shown = game.picture()
  gauge = shown.places_with("█·")
  expect shown.lines()[1].ends_with(line) and gauge.size == 10
  for (column, y) in gauge { expect shown.rows[y][column].style.color == color }
}

test "the panel counts down to her touchdown, and then counts her wait" {
  var game = Game.new(199)
  game.wait_until("13:05")
  game.expect_shown(["LANDING in 15:45"])
  game.wait_until("28:45")
  game.expect_shown(["LANDING in 0:05"])
  game.wait_until("28:50")
  game.expect_shown(["SHE'S WAITING 0:00"])
}

test "the countdown takes over from the fuel gauge" {
  var game = Game.new(12)
  game.wait_until("17:55")
  game.expect_shown(["FUEL █·········  0:05"])
  game.wait_until("18:00")
  game.expect_shown(["LANDING in 3:00"])
  game.expect_result(landed_at: "21:00", calls: 0)
}
