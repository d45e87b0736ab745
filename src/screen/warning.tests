// The warning that a call may be too late.
import /src/player { Game, down, up }

const warning = "May be too late"

// Leaves the van parked, and checks the warning at each tick from now until just before `clock`.
fn Game.expect_warning_until(edit self, clock: Str, is_shown: Bool) {
  while @clock() != clock {
    expect @app.chase.call_mark() is not none and @panel().has(warning) == is_shown
    @wait(1)
  }
}

test "the warning comes with the report that shows the danger, and goes with the call" {
  var game = Game.new(76)
  game.wait_until("11:00")
  game.press("c")
  game.expect_warning_until("12:00", is_shown: false)
  expect game.panel()[10..=11] == ["↑ To 900 m in 1:00", warning]
  game.expect_warning_until("12:25", is_shown: true)
  expect game.screen().contains("Forget that call!") and not game.screen().contains(warning)
}

test "the warning goes with a better report, and the call takes effect" {
  var game = Game.new(191)
  game.wait_until("15:00")
  game.press("c")
  game.expect_warning_until("16:00", is_shown: true)
  game.expect_warning_until("17:00", is_shown: false)
  expect game.screen().contains("Level at 900 m.") and not game.screen().contains(warning)
}

test "there's no warning of a wind that hasn't been reported" {
  var game = Game.new(58)
  game.wait_until("13:05")
  game.press("c")
  game.expect_warning_until("15:05", is_shown: false)
  expect game.screen().contains("Forget that call!") and not game.screen().contains(warning)
}

test "the plan warns of the call whose mark it shows, and she still agrees to it" {
  var game = Game.new(1191)
  game.wait_until("10:25")
  for (key, line) in [("v", ""), (down, warning), (down, warning), (up, warning)] {
    game.press(key)
    expect game.panel()[3].contains("Descend") and game.panel()[4] == line
  }

  game.press("\r")
  expect game.marks() == ["↑ 17, 0"]
  expect game.panel()[11..=12] == ["↑ To 900 m in 2:00", warning]

  // Even with a route's line too, the whole legend fits.
  expect game.panel()[2].starts_with("Van there by") and game.panel()[19].ends_with("ford")
  game.press("v")
  expect game.panel()[1].starts_with("►No call") and game.panel()[4] == warning
  game.escape()
  game.expect_warning_until("12:10", is_shown: true)
  expect game.screen().contains("Forget that call!") and not game.screen().contains(warning)
  game.press("v")
  expect not game.screen().contains(warning)
}

test "the plan's warning is the one that follows Enter, and the rest of the plan still fits" (
  map_number: u32,
  ticks_left: u8,
  is_pending: Bool,
  steps_down: u8,
) {
  // Few calls have the warning, except in the last minutes of her drift.
  var game = Game.new(map_number), uncalled = copy game.app.chase
  while uncalled.balloon.stage is :drifting { uncalled.tick() }
  for _ in 0..min(uncalled.now, 192) - 2 - ticks_left % 30 { game.app.tick() }
  if is_pending { game.app.call(:descend) }
  game.app.tick()
  game.press("v" + down.repeat(steps_down % 3))
  planned = game.panel()
  expect planned.any(line => line.starts_with("FIELD"))
    == planned.join(" ").contains("touchdown there.")
  game.press("\r")
  expect (planned[4] == warning) == game.panel().has(warning)
}
