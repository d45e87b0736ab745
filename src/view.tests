// The keys that drive, the clock and the window. screen/ tests the rest of the game, by subject.
import ./player { Game, arrow_key }

test "the screen shows the map and the keys" {
  var game = Game.new(7)
  screen = game.screen()
  expect screen.contains("map 7") and screen.contains("~~") and screen.contains("quit")
}

test "an arrow or a letter drives the van, and Space stops it" {
  var game = Game.new(each(1, 2, 3))
  start = game.app.chase.van.at
  (direction, letter) = each((Direction.north, "k"), (:east, "l"), (:south, "j"), (:west, "h"))
  is_open = game.app.chase.country.is_road(start.toward(direction))
  game.press(each(arrow_key(direction), letter))
  game.wait(1)
  game.press(" ")
  game.wait(8)
  expect game.app.chase.van.at == if is_open { start.toward(direction) } else { start }
}

test "the clock waits for the first order, and stops for a pause or the help" {
  var game = Game.new(7)
  game.wait(5)
  expect game.app.chase.now == 0 and game.screen().contains("when you're ready")
  game.press(" ")
  game.wait(5)
  (stop, shown, resume) = each(("p", "PAUSED", "p"), ("?", "You have 3 calls", "\r"))
  game.press(stop)
  game.wait(5)
  expect game.app.chase.now == 5 and game.screen().contains(shown)
  game.press(resume)
  game.wait(5)
  expect game.app.chase.now == 10
}

test "any order starts the clock, or ends a pause" {
  var game = Game.new(7)
  game.press(each("", " p"))
  game.press(each("h", " ", "c", "d"))
  game.wait(2)
  expect game.app.chase.now == 2
}

test "fast-forward runs five times as fast" {
  var game = Game.new(7)
  game.press("f ")
  for _ in 0..10 {
    game.session.advance(beat / 5)
    _ = game.render()
  }

  expect game.app.chase.now == 10
}

test "the title bar says what the clock is doing" {
  var game = Game.new(12)
  for (keys, status) in [
    ("f", "Drive off when you're ready"),
    (" ", "FAST"),
    ("p", "PAUSED"),
    ("v", "PLANNING"),
    ("vp", "FAST"),
    ("f", ""),
  ] {
    game.press(keys)
    title = game.picture().lines()[0]
    expect title.trim_prefix(" BALLOON CHASE CREW  map 12").trim_suffix("  0:00").trim() == status
  }
}

test "a chase can be restarted, but not while its clock is running" {
  var game = Game.new(200_000)
  game.press("c")
  game.wait(5)
  game.press("rn")
  expect game.app.chase.now == 5
  game.press("pr")
  expect game.app == App.new(200_000)
  game.press("n")
  expect game.app.map_number != 200_000
}

test "a window that's too small holds the clock, and a large one is fine" {
  var game = Game.new(7)
  game.press(" ")
  game.session.resize(each((79, 24), (80, 23), (1, 1), (0, 0)))
  _ = game.render()
  game.wait(5)
  expect game.app.chase.now == 0
  game.session.resize((201, 61))
  _ = game.render()
  game.wait(5)
  expect game.app.chase.now == 5 and game.screen().contains("q quit")
}

test "a window that's too small says only what the game needs" {
  var game = Game.new(12)
  game.session.resize((79, 24))
  expect game.screen().words().list().join(" ")
    == "This game needs 80 columns and 24 rows. Enlarge the window, or press q to quit."
}

test "q quits from the game, the help, the plan and a window that's too small" {
  var game = Game.new(7)
  game.press(each("", "?", "v", "v?"))
  game.session.resize(each((80, 24), (40, 10)))
  _ = game.render()
  expect not game.session.has_quit()
  game.press("q")
  expect game.session.has_quit()
}

test "no keys break the screen or cut its text off" (map_number: u32, choices: List<u8>) {
  var game = Game.new(map_number)
  for choice in choices.first_items(30) {
    events = game.session.active_events().filter(event => event is not :key(:char('q'), _))
    game.session.send_event(events[choice % events.size])
    game.wait(choice % 4)
    expect not game.screen().contains("…")
    expect game.app.forecast == game.app.chase.forecast()
  }
}

test "the key hints mention the plan, whether or not the clock runs" {
  var game = Game.new(12)
  game.press(each("", " "))
  game.expect_shown(["v plan", "q quit"])
}
