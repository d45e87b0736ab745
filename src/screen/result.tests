// The result.
import /src/game_time
import /src/player { Game }
import /src/score

test "the result shows both tracks, and scores her wait" {
  var game = Game.new(7)
  game.play(start: each(0, 200))
  chase = game.app.chase
  :down(touchdown) = chase.balloon.stage else panic("she's down")
  wait = max(chase.van_arrived_at - touchdown, 0)
  screen = game.screen()
  expect screen.contains("SHE WAITED{game_time.format(wait).pad_start(11)}")
  expect screen.contains(" {score.points(wait)} / 100")
  expect screen.contains("Landed at{game_time.format(touchdown).pad_start(12)}")
  expect screen.count("●") > 10 and screen.count("━") > 10 and screen.contains("GO")
  game.wait(20)
  expect game.screen() == screen
}

test "a van that's early waits at the gate while she comes down, for full marks" {
  var game = Game.new(2)  // On this map, following the forecast is enough.
  game.play(start: 0)
  chase = game.app.chase
  expect chase.van_arrived_at < chase.now and game.screen().contains("100 / 100")

  // The keys that drive and call do nothing once it's over.
  finished = copy game.app
  game.press("hjklcd pf")
  expect game.app == finished
}

test "the plan doesn't open on the result" {
  var game = Game.new(2)
  game.play(start: 0)
  game.press("v")
  expect game.app.plan is none
}
