// The help.
import /src/app { app_with }
import /src/crew
import /src/player { Game }

// Opens the help, and checks that all of it shows, with nothing but blank screen on either side.
fn Game.expect_clean_help(edit self, size: (Int, Int)) {
  @session.resize(size)
  @press("?")
  shown = @picture()
  lines = shown.lines()
  top = lines.find_where(line => line.contains("╭")) else panic("the help has no top")
  bottom = lines.find_where(line => line.contains("╰")) else panic("the help has no bottom")
  expect lines[top + 1].contains("Your pilot is low on fuel") and not shown.text().contains("…")
  expect lines[bottom - 1].contains("Press Enter to see the map")

  for row in top..=bottom {
    marks = lines[row].trim().char_list()
    expect ["╭╮", "││", "╰╯"].has("{marks[0]}{marks[marks.size - 1]}")

    // Grass has no mark, only a color.
    expect shown.rows[row].all(cell => cell.style.background is :usual and not cell.style.reverse)
  }
}

test "the help states the score and the delay" {
  var game = Game.new(7)
  game.press("?")
  expect game.screen().contains("costs 8 points") and game.screen().contains("2:00 later")
}

test "the help says that she flies straight to her field" {
  var game = Game.new(7)
  game.press("?")
  game.expect_shown(["straight to it, whatever the wind does", "your time to reach the gate"])
}

test "a key that's pressed over the help doesn't spend a call" {
  var game = Game.new(7)
  game.press("?c")
  expect game.app.chase.radio.calls_left() == 3
}

test "the help opens over the plan, and closing it doesn't close the plan" {
  var game = Game.new(12)
  game.press("vj")
  planning = copy game.app
  game.press("?")
  game.expect_shown(["v       Plan.", "assumes that you head for the right gate"])
  if each(true, false) { game.press("vj\r") } else { game.escape() }
  expect game.app == planning
}

test "nothing of the map or the panel shows beside the help" {
  var game = Game.new(12)
  game.expect_clean_help(each((80, 24), (120, 40)))
}

test "nothing shows beside the help in any size of window, at any stage of a chase" (
  map_number: u32,
  spare_columns: u8,
  spare_rows: u8,
  time: u16,
) {
  var chase = crew.chase_at(map_number, 0)
  for _ in 0..time % 600 { crew.step(edit chase, goal: chase.meeting_gate()?.lane) }
  var game = Game.of(app_with(chase))
  game.expect_clean_help((80 + Int(spare_columns), 24 + Int(spare_rows)))
}

test "nothing shows beside the help, however the margins are rounded" {
  var game = Game.new(12)
  game.expect_clean_help((each(80..=85), each(24..=27)))
}
