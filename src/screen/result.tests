// The result.
import /src/crew
import /src/game_time
import /src/grid { Tile }
import /src/player { Game }
import /src/score

test "the result shows both tracks, and scores her wait" {
  var game = Game.new(7)
  game.play(start: each(0, 200))
  chase = game.app.chase
  :down(touchdown) = chase.balloon.stage else panic("she's down")
  wait = max(chase.van_arrived_at - touchdown, 0)
  screen = game.screen()
  expect screen.contains("SHE WAITED{game_time.format(wait).pad_start(11)}")
  expect screen.contains(" {score.points(wait)} / 100")
  expect screen.contains("Landed at{game_time.format(touchdown).pad_start(12)}")
  expect screen.count("●") > 10 and screen.count("━") > 10 and screen.contains("GO")
  game.wait(20)
  expect game.screen() == screen
}

test "a van that's early waits at the gate while she comes down, for full marks" {
  var game = Game.new(2)  // On this map, following the forecast is enough.
  game.play(start: 0)
  chase = game.app.chase
  expect chase.van_arrived_at < chase.now and game.screen().contains("100 / 100")

  // The keys that drive and call do nothing once it's over.
  finished = copy game.app
  game.press("hjklcd pf")
  expect game.app == finished
}

test "the plan doesn't open on the result" {
  var game = Game.new(2)
  game.play(start: 0)
  game.press("v")
  expect game.app.plan is none
}

test "the result has all of its figures, and its own keys" {
  var game = Game.new(12)
  game.press("v\r")
  while not game.app.chase.has_met() { game.follow_route() }
  expect game.panel()[..14] == [
    "SHE WAITED 5:05",
    "SCORE 59 / 100",
    "★ ★ ☆ ☆ ☆",
    "",
    "●● BALLOON",
    "Flew 5.0 km",
    "Landed at 21:00",
    "Radio calls 0",
    "",
    "━━ VAN",
    "Drove 12.5 km",
    "Arrived at 26:05",
    "Fords 1",
    "Best route 12.5 km",
  ]

  expect game.picture().lines()[23] == "n new map  r retry this map  ? help  q quit"
}

test "her greeting changes after two, five and eleven minutes of waiting" {
  (start, wait, points, greeting) = each(
    ("8:55", "2:00", 84, "There you are! I'd barely climbed out of the basket."),
    ("9:00", "2:05", 83, "I've packed the envelope myself. You can do the lifting."),
    ("11:55", "5:00", 60, "I've packed the envelope myself. You can do the lifting."),
    ("12:00", "5:05", 59, "I've met the farmer, his dog and both of his brothers."),
    ("17:55", "11:00", 12, "I've met the farmer, his dog and both of his brothers."),
    ("18:00", "11:05", 11, "I was about to apply for planning permission."),
  )
  var game = Game.new(76)
  game.wait_until(start)
  while not game.app.chase.has_met() {
    game.drive(crew.order_toward(game.app.chase, Tile { x: 11, y: 15 }))
  }

  expect game.panel()[..2] == ["SHE WAITED {wait}", "SCORE {points} / 100"]
  expect game.picture().lines()[22] == "Pilot: {greeting}"
}
