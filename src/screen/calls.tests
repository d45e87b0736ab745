// Her answers to calls, and the calls that she gives back.
import /src/player { Game }

test "she answers a call, and says when she has reached the new height" {
  var game = Game.new(7)
  game.press("c")
  expect game.screen().contains("I'll be at 900 m in 2:00.")
  game.press("d")
  expect game.screen().contains("One thing at a time")
  game.wait(23)
  expect not game.screen().contains("Level at")
  game.wait(1)
  expect game.screen().contains("Level at 900 m.")
}

test "the panel states the delay, and counts down the fuel and a call" {
  var game = Game.new(7)
  expect ["18:00", "► 600m", "● ● ●", "Each takes 2:00"].all(text => game.screen().contains(text))
  game.press("d")
  game.wait(6)
  expect ["17:30", "► 600m", "● ● ○", "To 300 m in 1:30"].all(text => game.screen().contains(text))
  game.wait(18)
  expect game.screen().contains("► 300m")
}

test "a call is given back if she picks her field before it's due" {
  var game = Game.new(76)
  game.wait_until("11:00")
  game.press("c")
  game.wait_until("12:20")
  game.expect_shown(["CALLS ● ● ○"])
  game.wait_until("12:25")
  game.expect_shown([
    "CALLS ● ● ●",
    "LANDING in 0:35",
    "Pilot: Forget that call! There's nowhere further on, so I'm taking this field.",
  ])
  game.expect_result(landed_at: "13:00", calls: 0)
}

test "a call that's given back can't be made again" {
  var game = Game.new(76)
  game.wait_until("11:00")
  game.press("c")
  game.wait_until("12:30")
  game.press("d")
  game.expect_shown(["CALLS ● ● ●", "Too late for that. I'm thinking about the landing."])
  game.expect_result(landed_at: "13:00", calls: 0)
}

test "only the call that she hasn't acted on is given back" {
  var game = Game.new(0)
  game.press("c")
  game.wait_until("11:00")
  game.press("d")
  game.wait_until("11:05")
  game.expect_shown(["CALLS ● ○ ○", "FUEL"])
  game.wait_until("11:10")
  game.expect_shown(["CALLS ● ● ○", "LANDING in 16:10"])
  game.expect_result(landed_at: "27:20", calls: 1)
}

test "a call is given back if she picks her field just as it's due" {
  var game = Game.new(58)
  game.wait_until("13:05")
  game.press("c")
  game.wait_until("15:00")
  game.expect_shown(["CALLS ● ● ○", "FUEL"])
  game.wait_until("15:05")
  game.expect_shown(["CALLS ● ● ●", "Forget that call!"])
  game.expect_result(landed_at: "25:30", calls: 0)
}

test "a call that's due a tick before she would have picked stays spent" {
  var game = Game.new(58)
  game.wait_until("13:00")
  game.press("c")
  game.wait_until("17:55")
  game.expect_shown(["FUEL"])
  game.wait_until("18:00")
  game.expect_shown(["CALLS ● ● ○", "That's my reserve."])
  game.expect_result(landed_at: "26:15", calls: 1)
}

test "a call stays spent if its new wind is what stops her" {
  var game = Game.new(4)
  game.wait_until("12:00")
  game.press("c")
  game.wait_until("14:00")
  game.expect_shown(["Level at 900 m."])
  game.wait_until("14:05")
  game.expect_shown([
    "CALLS ● ● ○",
    "LANDING in 11:50",
    "There's nowhere to land further on, so I'm taking this field now!",
  ])
  game.expect_result(landed_at: "25:55", calls: 1)
}
