import ./app { app_with }
import ./balloon { Balloon, fuel_time }
import ./chase { Chase }
import ./crew
import ./grid { Area, Tile }
import ./picture { Picture }
import ./player { Game, arrow_key, down, left, right, up }
import ./radio { Request }
import ./score
import ./setting { Setting }
import ./weather { launch_level }
import ./wind { Wind }

test "the screen shows the map and the keys" {
  var game = Game.new(7)
  screen = game.screen()
  expect screen.contains("map 7") and screen.contains("~~") and screen.contains("quit")
}

test "an arrow or a letter drives the van, and Space stops it" {
  var game = Game.new(each(1, 2, 3))
  start = game.app.chase.van.at
  (direction, letter) = each((Direction.north, "k"), (:east, "l"), (:south, "j"), (:west, "h"))
  is_open = game.app.chase.country.is_road(start.toward(direction))
  game.press(each(arrow_key(direction), letter))
  game.wait(1)
  game.press(" ")
  game.wait(8)
  expect game.app.chase.van.at == if is_open { start.toward(direction) } else { start }
}

test "her field is marked once she has picked it" {
  var game = Game.new(7)
  expect game.screen().contains("()") and not game.screen().contains("╳")
  game.press(" ")
  game.wait(fuel_time)
  expect game.screen().contains("╳")
}

test "she answers a call, and says when she has reached the new height" {
  var game = Game.new(7)
  game.press("c")
  expect game.screen().contains("I'll be at 900 m in 2:00.")
  game.press("d")
  expect game.screen().contains("One thing at a time")
  game.wait(23)
  expect not game.screen().contains("Level at")
  game.wait(1)
  expect game.screen().contains("Level at 900 m.")
}

test "the panel states the delay, and counts down the fuel and a call" {
  var game = Game.new(7)
  expect ["18:00", "► 600m", "● ● ●", "Each takes 2:00"].all(text => game.screen().contains(text))
  game.press("d")
  game.wait(6)
  expect ["17:30", "► 600m", "● ● ○", "To 300 m in 1:30"].all(text => game.screen().contains(text))
  game.wait(18)
  expect game.screen().contains("► 300m")
}

test "the forecast is shaded, and moves as soon as a call is made" {
  var game = Game.new(7)
  before = game.app.forecast
  expect game.screen().contains("░") and game.screen().contains("%")
  game.press("c")
  expect game.app.forecast != before and game.app.forecast == game.app.chase.forecast()
  game.wait(30)
  expect game.app.forecast == game.app.chase.forecast()
}

test "the result shows both tracks, and scores her wait" {
  var game = Game.new(7)
  game.play(start: each(0, 200))
  chase = game.app.chase
  :down(touchdown) = chase.balloon.stage else panic("she's down")
  wait = max(chase.van_arrived_at - touchdown, 0)
  screen = game.screen()
  expect screen.contains("SHE WAITED{game_time.format(wait).pad_start(11)}")
  expect screen.contains(" {score.points(wait)} / 100")
  expect screen.contains("Landed at{game_time.format(touchdown).pad_start(12)}")
  expect screen.count("●") > 10 and screen.count("━") > 10 and screen.contains("GO")
  game.wait(20)
  expect game.screen() == screen
}

test "the clock waits for the first order, and stops for a pause or the help" {
  var game = Game.new(7)
  game.wait(5)
  expect game.app.chase.now == 0 and game.screen().contains("when you're ready")
  game.press(" ")
  game.wait(5)
  (stop, shown, resume) = each(("p", "PAUSED", "p"), ("?", "You have 3 calls", "\r"))
  game.press(stop)
  game.wait(5)
  expect game.app.chase.now == 5 and game.screen().contains(shown)
  game.press(resume)
  game.wait(5)
  expect game.app.chase.now == 10
}

test "any order starts the clock, or ends a pause" {
  var game = Game.new(7)
  game.press(each("", " p"))
  game.press(each("h", " ", "c", "d"))
  game.wait(2)
  expect game.app.chase.now == 2
}

test "the help states the score and the delay" {
  var game = Game.new(7)
  game.press("?")
  expect game.screen().contains("costs 8 points") and game.screen().contains("2:00 later")
}

test "the help says that she flies straight to her field" {
  var game = Game.new(7)
  game.press("?")
  game.expect_shown(["straight to it, whatever the wind does", "your time to reach the gate"])
}

test "a van that's early waits at the gate while she comes down, for full marks" {
  var game = Game.new(2)  // On this map, following the forecast is enough.
  game.play(start: 0)
  chase = game.app.chase
  expect chase.van_arrived_at < chase.now and game.screen().contains("100 / 100")

  // The keys that drive and call do nothing once it's over.
  finished = copy game.app
  game.press("hjklcd pf")
  expect game.app == finished
}

test "a key that's pressed over the help doesn't spend a call" {
  var game = Game.new(7)
  game.press("?c")
  expect game.app.chase.radio.calls_left() == 3
}

test "fast-forward runs five times as fast" {
  var game = Game.new(7)
  game.press("f ")
  for _ in 0..10 {
    game.session.advance(beat / 5)
    _ = game.render()
  }

  expect game.app.chase.now == 10
}

test "a chase can be restarted, but not while its clock is running" {
  var game = Game.new(200_000)
  game.press("c")
  game.wait(5)
  game.press("rn")
  expect game.app.chase.now == 5
  game.press("pr")
  expect game.app == App.new(200_000)
  game.press("n")
  expect game.app.map_number != 200_000
}

test "a window that's too small holds the clock, and a large one is fine" {
  var game = Game.new(7)
  game.press(" ")
  game.session.resize(each((79, 24), (80, 23), (1, 1), (0, 0)))
  _ = game.render()
  game.wait(5)
  expect game.app.chase.now == 0
  game.session.resize((201, 61))
  _ = game.render()
  game.wait(5)
  expect game.app.chase.now == 5 and game.screen().contains("q quit")
}

test "q quits from the game, the help, the plan and a window that's too small" {
  var game = Game.new(7)
  game.press(each("", "?", "v", "v?"))
  game.session.resize(each((80, 24), (40, 10)))
  _ = game.render()
  expect not game.session.has_quit()
  game.press("q")
  expect game.session.has_quit()
}

test "no keys break the screen or cut its text off" (map_number: u32, choices: List<u8>) {
  var game = Game.new(map_number)
  for choice in choices.first_items(30) {
    events = game.session.active_events().filter(event => event is not :key(:char('q'), _))
    game.session.send_event(events[choice % events.size])
    game.wait(choice % 4)
    expect not game.screen().contains("…")
    expect game.app.forecast == game.app.chase.forecast()
  }
}

test "she speaks of a change in the wind when she reports it, and not before" {
  var game = Game.new(7)
  game.press(" ")
  game.wait(47)
  expect not game.screen().contains("shifting")
  game.wait(1)
  expect game.screen().contains("The wind's shifting.")
}

fn picture_of(chase: Chase) -> Picture {
  var game = Game.of(app_with(chase))
  game.picture()
}

test "the screen doesn't give away the field that she has in view" (map_number: u32) {
  setting = Setting.new(map_number)
  wind = setting.weather.wind_at(launch_level, 0)
  turned = Wind.blowing(wind.bearing() + each(-60.0, 60.0), 10.0)
  balloon = Balloon.aloft(setting.country.fields, setting.balloon.at, turned) else return
  expect picture_of(Chase.new(Setting { ..setting, balloon })) == picture_of(Chase.new(setting))
}

test "the screen doesn't give away a wind that hasn't been reported" (map_number: u32) {
  setting = Setting.new(map_number)
  var altered = copy setting
  for spell in 1..altered.weather.spells.size {
    for level in [0, 2, 3] {
      altered.weather.spells[spell][level] = Wind { east: 0, south: 0 }
    }
  }

  // She stays at her own level, so nobody hears of the others until 8:00.
  var real = Chase.new(setting), other = Chase.new(altered)
  while real.now < 96 and real.balloon.stage is :drifting {
    if real.now % 19 == 0 { expect picture_of(real) == picture_of(other) }
    real.tick()
    other.tick()
  }

  expect real.balloon.stage is not :drifting or picture_of(real) != picture_of(other)
}

test "a call is given back if she picks her field before it's due" {
  var game = Game.new(76)
  game.wait_until("11:00")
  game.press("c")
  game.wait_until("12:20")
  game.expect_shown(["CALLS ● ● ○"])
  game.wait_until("12:25")
  game.expect_shown([
    "CALLS ● ● ●",
    "LANDING in 0:35",
    "Pilot: Forget that call! There's nowhere further on, so I'm taking this field.",
  ])
  game.expect_result(landed_at: "13:00", calls: 0)
}

test "a call that's given back can't be made again" {
  var game = Game.new(76)
  game.wait_until("11:00")
  game.press("c")
  game.wait_until("12:30")
  game.press("d")
  game.expect_shown(["CALLS ● ● ●", "Too late for that. I'm thinking about the landing."])
  game.expect_result(landed_at: "13:00", calls: 0)
}

test "only the call that she hasn't acted on is given back" {
  var game = Game.new(0)
  game.press("c")
  game.wait_until("11:00")
  game.press("d")
  game.wait_until("11:05")
  game.expect_shown(["CALLS ● ○ ○", "FUEL"])
  game.wait_until("11:10")
  game.expect_shown(["CALLS ● ● ○", "LANDING in 16:10"])
  game.expect_result(landed_at: "27:20", calls: 1)
}

test "a call is given back if she picks her field just as it's due" {
  var game = Game.new(58)
  game.wait_until("13:05")
  game.press("c")
  game.wait_until("15:00")
  game.expect_shown(["CALLS ● ● ○", "FUEL"])
  game.wait_until("15:05")
  game.expect_shown(["CALLS ● ● ●", "Forget that call!"])
  game.expect_result(landed_at: "25:30", calls: 0)
}

test "a call that's due a tick before she would have picked stays spent" {
  var game = Game.new(58)
  game.wait_until("13:00")
  game.press("c")
  game.wait_until("17:55")
  game.expect_shown(["FUEL"])
  game.wait_until("18:00")
  game.expect_shown(["CALLS ● ● ○", "That's my reserve."])
  game.expect_result(landed_at: "26:15", calls: 1)
}

test "a call stays spent if its new wind is what stops her" {
  var game = Game.new(4)
  game.wait_until("12:00")
  game.press("c")
  game.wait_until("14:00")
  game.expect_shown(["Level at 900 m."])
  game.wait_until("14:05")
  game.expect_shown([
    "CALLS ● ● ○",
    "LANDING in 11:50",
    "There's nowhere to land further on, so I'm taking this field now!",
  ])
  game.expect_result(landed_at: "25:55", calls: 1)
}

// Opens the help, and checks that all of it shows, with nothing but blank screen on either side.
fn Game.expect_clean_help(edit self, size: (Int, Int)) {
  @session.resize(size)
  @press("?")
  shown = @picture()
  lines = shown.lines()
  top = lines.find_where(line => line.contains("╭")) else panic("the help has no top")
  bottom = lines.find_where(line => line.contains("╰")) else panic("the help has no bottom")
  expect lines[top + 1].contains("Your pilot is low on fuel") and not shown.text().contains("…")
  expect lines[bottom - 1].contains("Press Enter to see the map")

  for row in top..=bottom {
    marks = lines[row].trim().char_list()
    expect ["╭╮", "││", "╰╯"].has("{marks[0]}{marks[marks.size - 1]}")

    // Grass has no mark, only a color.
    expect shown.rows[row].all(cell => cell.style.background is :usual and not cell.style.reverse)
  }
}

test "nothing of the map or the panel shows beside the help" {
  var game = Game.new(12)
  game.expect_clean_help(each((80, 24), (120, 40)))
}

test "nothing shows beside the help in any size of window, at any stage of a chase" (
  map_number: u32,
  spare_columns: u8,
  spare_rows: u8,
  time: u16,
) {
  var chase = crew.chase_at(map_number, 0)
  for _ in 0..time % 600 { crew.step(edit chase, goal: chase.meeting_gate()?.lane) }
  var game = Game.of(app_with(chase))
  game.expect_clean_help((80 + Int(spare_columns), 24 + Int(spare_rows)))
}

test "nothing shows beside the help, however the margins are rounded" {
  var game = Game.new(12)
  game.expect_clean_help((each(80..=85), each(24..=27)))
}

test "the panel counts down to her touchdown, and then counts her wait" {
  var game = Game.new(199)
  game.wait_until("13:05")
  game.expect_shown(["LANDING in 15:45"])
  game.wait_until("28:45")
  game.expect_shown(["LANDING in 0:05"])
  game.wait_until("28:50")
  game.expect_shown(["SHE'S WAITING 0:00"])
}

test "the countdown takes over from the fuel gauge" {
  var game = Game.new(12)
  game.wait_until("17:55")
  game.expect_shown(["FUEL █·········  0:05"])
  game.wait_until("18:00")
  game.expect_shown(["LANDING in 3:00"])
  game.expect_result(landed_at: "21:00", calls: 0)
}

test "the plan rates each choice and lists its fields, and Escape leaves all as it was" {
  var game = Game.new(12)
  game.expect_shown(["Lands in 18-23 min"])
  before = game.picture()
  game.press("v")
  expect game.panel()[..13] == [
    "PLAN rating",
    "►No call 17",
    "Climb 40",
    "Descend 26",
    "",
    "FIELD van lands",
    "►A 37% 35:05 19:55",
    "B 22% 29:05 18:00",
    "C 14% 32:05 20:25",
    "D 11% 26:05 19:10",
    "E 11% 27:35 18:55",
    "F 3% 35:05 19:15",
    "",
  ]

  game.press(right)
  expect game.panel()[7] == "►B 22% 29:05 18:00"
  game.press(down)
  expect game.panel()[2] == "►Climb 40" and game.panel()[6] == "►A 37% 23:35 17:10"
  game.press(down + down)
  panel = game.panel()
  expect panel[3] == "►Descend 26" and game.app.plan?.forecast()?.chances.size == 7
  expect panel[6] == "►A 48% 31:05 19:25" and panel[11..=12] == ["F 3% 18:05 20:00", ""]
  game.press("cnr")
  game.escape()
  game.wait(3)
  expect game.picture() == before and game.app == App.new(12)
}

// The lit tiles, followed from the van as a player would. It doesn't include the van's own tile.
fn Game.lit_route(edit self) -> List<Tile> {
  lit = @map().lit_tiles()
  var route = List<Tile>(), at = @app.chase.van.at
  while at.neighbors().first_where(tile => lit.has(tile) and not route.has(tile)) is some(next) {
    route.push(next)
    at = next
  }

  expect route.size == lit.size
  route
}

test "the plan lights a route to the selected field's gate" {
  var game = Game.new(12)
  expect game.lit_route() == []
  game.press("v")
  expect game.lit_route().last() == Tile { x: 2, y: 17 }
  game.press(right)
  expect game.lit_route().last() == Tile { x: 9, y: 12 }
  game.escape()
  expect game.lit_route() == []
}

test "in the plan, h j k and l act as the arrows" {
  var by_arrows = Game.new(12), by_letters = Game.new(12)
  by_arrows.press("v" + down + down + up + right + right + left)
  by_letters.press("vjjkllh")
  expect by_letters.app == by_arrows.app
  expect by_letters.panel()[2].starts_with("►Climb") and by_letters.panel()[7].starts_with("►B")
}

test "the plan stops the clock, ignores other keys, and leaves the clock as it found it" {
  var game = Game.new(12)
  game.press(each("", " ", "f ", " p"))
  game.wait(2)
  before = copy game.app
  game.press("vjl")
  planning = copy game.app
  for key in [" ", "c", "d", "p", "f", "n", "r", "x", "\t"] {
    game.press(key)
    game.wait(2)
    expect game.app == planning
  }

  if each(true, false) { game.press("v") } else { game.escape() }
  expect game.app == before
  game.wait(1)
  expect (game.app.chase.now > before.chase.now) == (before.mode is :running)
}

test "the help opens over the plan, and closing it doesn't close the plan" {
  var game = Game.new(12)
  game.press("vj")
  planning = copy game.app
  game.press("?")
  game.expect_shown(["v       Plan.", "assumes that you head for the right gate"])
  if each(true, false) { game.press("vj\r") } else { game.escape() }
  expect game.app == planning
}

test "the key hints mention the plan, whether or not the clock runs" {
  var game = Game.new(12)
  game.press(each("", " "))
  game.expect_shown(["v plan", "q quit"])
}

test "Enter makes the selected call just as its key would, and brings the forecast that was shown" (
  map_number: u32,
  now: u8,
  is_climb: Bool,
) {
  var game = Game.new(map_number)
  for _ in 0..now % 192 { game.app.tick() }
  if game.app.chase.balloon.stage is not :drifting { return }
  var by_key = Game.of(game.app)
  by_key.press(if is_climb { "c" } else { "d" })
  game.press(if is_climb { "vj" } else { "vjj" })
  expect game.app.plan?.forecast() == by_key.app.forecast
  game.press("\r")
  expect game.app.chase == by_key.app.chase and game.app.forecast == by_key.app.forecast
  expect game.app.is_clock_running()
}

test "Enter on No call leaves the clock as it was" {
  var game = Game.new(12)
  game.press(each("", " ", " p"))
  before = copy game.app
  game.press("v\r")
  expect game.app.plan is none and game.app.mode == before.mode and game.app.chase == before.chase
}

test "the plan can't select a call while another is still to take effect" {
  var game = Game.new(12)
  game.press("c")
  game.wait_until("1:00")
  game.press("v" + down)
  expect game.panel()[1..=3] == ["►No call 34", "Climb Can't call", "Descend Can't call"]
  expect game.panel()[6] == "►A 37% 24:35 17:10"
}

test "the plan offers both calls until it's too late for them" {
  var game = Game.new(12)
  (clock, can_call) = each(("15:55", true), ("16:00", false))
  game.wait_until(clock)
  game.press("v")
  for row in [2, 3] {
    game.press(down)
    expect game.panel()[row].starts_with("►") == can_call
    expect game.panel()[row].ends_with("Can't call") != can_call
  }
}

test "once she has picked a field, the plan lists only that" {
  var game = Game.new(199)
  game.wait_until("13:05")
  game.press("v")
  expect game.panel()[1..=3] == ["►No call 0", "Climb Can't call", "Descend Can't call"]
  expect game.panel()[6..=7] == ["►A 100% 42:10 28:50", ""]
  game.escape()
  game.wait(1)
  game.expect_shown([" 13:10"])

  // Only her gate is lit.
  expect game.map().lit_tiles().size == 1 and not game.screen().contains("Van there")
}

test "the plan doesn't open on the result" {
  var game = Game.new(2)
  game.play(start: 0)
  game.press("v")
  expect game.app.plan is none
}

// Presses the key for the kept route's next tile, or stops at its end, and lets a tick go by.
fn Game.follow_route(edit self) {
  route = @app.route() else panic("no route is kept")
  @drive(crew.order_along(route.tiles))
}

test "Enter makes the call and keeps the route, whose time slips while the van is parked" {
  var game = Game.new(4)
  game.expect_shown(["Lands in 14-33 min"])
  game.press("v")
  expect game.panel()[1..=3] == ["►No call 67", "Climb 65", "Descend 95"]
  game.press(down + down)
  expect game.panel()[6..=7] == ["►A 33% 20:05 20:25", "B 33% 21:05 19:35"]
  planned = game.lit_route()
  game.press("\r")
  game.expect_shown(["Will do. I'll be at 300 m in 2:00.", "CALLS ● ● ○", "Van there by 20:05"])
  expect game.lit_route() == planned and planned.last() == Tile { x: 12, y: 6 }
  game.wait(12)
  game.expect_shown([" 1:00", "Van there by 21:05"])
}

test "the kept route's time holds as it's followed, and it leads to her gate once she picks" {
  var game = Game.new(4)
  game.press("vjj\r")
  while game.clock() != "18:00" {
    game.expect_shown(["Van there by 20:05"])
    game.follow_route()
  }

  expect game.lit_route().last() == Tile { x: 13, y: 3 }
  while not game.app.chase.has_met() {
    game.expect_shown(["Van there by 21:05"])
    game.follow_route()
  }

  game.expect_shown(["Landed at       20:35", "Arrived at      21:05", " 96 / 100"])
  screen = game.screen()
  expect screen.count("↓") == 1 and game.map().places_with("↓") == [(2 * 25 + 1, 6)]
  expect game.lit_route() == [] and not screen.contains("Van there")
  game.press(each("r", "n"))
  expect game.lit_route() == [] and not game.screen().contains("Van there")
}

test "a van that has stopped on a ford loses no time until it could have left" {
  var game = Game.new(12)
  game.press("v\r")
  game.wait(3)
  game.expect_shown(["when you're ready  0:00", "Van there by 35:05"])
  while game.app.chase.van.at != (Tile { x: 12, y: 2 }) and game.app.chase.now < 300 {
    game.follow_route()
  }

  expect game.clock() == "21:05" and game.app.route()?.goal() == Tile { x: 7, y: 4 }
  for (clock, arrival) in [("21:05", "26:05"), ("23:00", "26:05"), ("23:05", "26:10")] {
    game.wait_until(clock)
    game.expect_shown(["Van there by {arrival}"])
  }
}

test "the route starts again from the van after a wrong turn, and keeps to its gate" {
  var game = Game.new(12)
  game.press("vl\r")
  game.press("c" + down)  // The forecast moves, and the van sets off the wrong way.
  game.wait(13)
  expect game.app.chase.van.at == Tile { x: 27, y: 17 }
  route = game.lit_route()
  expect route[0] == Tile { x: 26, y: 17 } and route.last() == Tile { x: 9, y: 12 }
}

test "the plan shows its own route, and only Enter replaces the one that was kept" {
  var game = Game.new(12)
  game.press("v\rvl")
  expect game.lit_route().last() == Tile { x: 9, y: 12 }
  (key, goal) = each(("v", Tile { x: 2, y: 17 }), ("\r", Tile { x: 9, y: 12 }))
  game.press(key)
  expect game.lit_route().last() == goal
}

test "the panel gives no time while the van is at the kept gate, and the van doesn't stop there" {
  var game = Game.new(4)
  game.press("vll\r")  // The van can be at this gate by 8:35.
  while game.app.route()?.is_over() == false { game.follow_route() }
  expect game.app.chase.balloon.stage is :drifting and game.app.chase.van.is_moving
  expect not game.screen().contains("Van there") and game.panel()[4].starts_with("WIND")
  game.wait(6)
  game.expect_shown(["Van there by"])
}

test "a call is marked on the map until it takes effect" {
  var game = Game.new(12)
  expect game.marks() == []
  game.press("c")
  for (clock, wait) in [("0:00", "2:00"), ("0:30", "1:30")] {
    game.wait_until(clock)
    expect game.marks() == ["↑ 23, 15"] and game.panel().has("↑ To 900 m in {wait}")
  }

  game.wait_until("2:00")
  expect game.marks() == [] and game.panel().has("Each takes 2:00")
}

test "a call that she refuses leaves the mark that's already there" {
  var game = Game.new(12)
  game.press("c")
  game.wait_until("0:30")
  game.press("d")
  expect game.marks() == ["↑ 23, 15"]
  game.press("v")
  expect game.panel()[1].starts_with("►No call") and game.marks() == ["↑ 23, 15"]
}

test "only the latest call is marked, and a retry has no mark" {
  var game = Game.new(12)
  game.press("c")
  game.wait_until("6:00")
  game.press("c")
  expect game.marks() == ["↑ 21, 10"] and game.panel().has("↑ To 1200 m in 2:00")
  game.press("pr")
  expect game.marks() == []
}

test "a call that's too late has no mark" {
  var game = Game.new(12)
  game.wait_until("16:00")
  game.press("c")
  expect game.screen().contains("Too late for that") and game.marks() == []
}

test "the mark goes when its call is given back, and isn't on the result" {
  var game = Game.new(76)
  game.wait_until("11:00")
  game.press("c")
  expect game.marks().size == 1
  game.wait_until("12:20")
  expect game.app.chase.call_mark() is not none
  game.wait_until("12:25")
  while game.app.chase.balloon.stage is not :down(_) {
    expect game.marks() == []
    game.wait(1)
  }

  expect game.marks() == []
  game.play(start: 0)
  expect game.screen().contains("FINISHED") and game.marks() == []
}

test "a call's mark doesn't give away a change of wind that's still to come" (map_number: u32) {
  setting = Setting.new(map_number)
  var altered = copy setting
  altered.weather.spells[1] = [Wind { east: 0, south: 0 }; 4]

  // The call is made at 2:55, and the two winds part at 3:00.
  var real = Chase.new(setting), other = Chase.new(altered)
  crew.run_until(edit real, 35)
  crew.run_until(edit other, 35)
  expect picture_of(real.after_call(:climb)) == picture_of(other.after_call(:climb))
}

test "the plan marks the selected call, and only Enter keeps its mark" {
  var game = Game.new(4)
  before = game.picture()
  game.press("v")
  expect game.marks() == []
  game.press(down)
  expect game.marks() == ["↑ 25, 6"]
  game.press(down)
  expect game.marks() == ["↓ 25, 6"]
  game.escape()
  expect game.marks() == [] and game.picture() == before
  game.press("v" + down + down + "\r")
  expect game.marks() == ["↓ 25, 6"] and game.panel().has("↓ To 300 m in 2:00")
}

test "the plan's mark is the one that follows Enter, and there's never a second" (
  map_number: u32,
  earlier: [(u8, Request); 2],
  now: u8,
  steps_down: u8,
) {
  var game = Game.new(map_number)
  for time in 0..now {
    for call in earlier.filter(each => each.0 == time) { game.app.call(call.1) }
    if not game.app.chase.has_met() { game.app.tick() }
  }

  if game.app.chase.has_met() { return }
  game.press("v" + down.repeat(steps_down % 3))
  planned = game.marks()
  letters = game.map().places_with("ABCDEF")
  game.press("\r")
  expect game.marks().size <= if game.app.chase.balloon.stage is :drifting { 1 } else { 0 }

  // A field's letter may cover it in the plan.
  is_covered = game.map().places_with("↑↓").any(place => letters.has(place))
  expect planned == if is_covered { [] } else { game.marks() }
}

// What the map shows in the field that has this tile.
fn Game.field_at(edit self, x: Int, y: Int) -> Text {
  :field(index) = @app.chase.country.ground(Tile { x, y }) else panic("it's not a field")
  @map().over(@app.chase.country.fields[index].area)
}

test "the forecast's only field reads 95%, and the plan says 100% once she has picked another" {
  var game = Game.new(76)
  game.wait_until("10:00")
  expect game.field_at(21, 16).contains("95%")
  game.press("v")
  expect game.field_at(21, 16).contains("95%")
  expect game.panel()[1..=3] == ["►No call 47", "Climb 79", "Descend 45"]
  expect game.panel()[6..=7] == ["►A 95% 29:35 21:55", ""]
  game.escape()
  game.wait_until("12:25")
  game.press("v")
  panel = game.panel()
  expect panel[6].starts_with("►A 100% ") and panel[6].ends_with(" 13:00") and panel[7] == ""
}

test "a chance is left out of the chase and the plan while the balloon would hide part of it" {
  var game = Game.new(23)
  game.wait_until("16:40")
  expect game.map().over(Area { left: 16, top: 1, width: 4, height: 1 }) == "()70%▓▓▓"
  expect game.field_at(21, 0).contains("29%")
  game.wait_until("16:45")
  expect game.field_at(17, 0) == "▓▓▓▓#▸" + ")▓▓▓▓▓" + "▓▓▓▓▓▓"
  expect game.field_at(21, 0).contains("29%")
  game.press("v")
  expect game.panel()[6].starts_with("►A 70% ")
  expect game.field_at(17, 0) == "A▓▓▓#▸" + ")▓▓▓▓▓" + "▓▓▓▓▓▓"
}

test "a chance of 96% reads 95%, until the balloon would hide part of it" {
  var game = Game.new(35)
  game.wait_until("17:20")
  expect game.map().over(Area { left: 16, top: 14, width: 3, height: 1 }) == "()95%▓"
  game.press("v")
  expect game.panel()[6].starts_with("►A 95% ") and game.panel()[7].starts_with("B 3% ")
  game.escape()
  game.wait_until("17:25")
  expect game.field_at(17, 13) == "▓▓#▸" + ")▓▓▓"
}

test "a call's mark shares the van's tile, whether it's parked or moving" {
  var game = Game.new(0)
  game.press("c")
  expect game.map().at(Tile { x: 3, y: 5 }) == "[↑" and game.panel().has("↑ To 900 m in 2:00")
  game.press(down)
  game.wait(2)
  game.press(up)
  game.wait(5)
  expect game.clock() == "0:35" and game.map().at(Tile { x: 3, y: 5 }) == "▲↑"
}

test "in the plan, a call's mark shares a gate's tile with its pointer" {
  var game = Game.new(15)
  for (key, text) in [("v", "#▸"), (down, "▸↑"), (down, "▸↓")] {
    game.press(key)
    expect game.map().at(Tile { x: 3, y: 10 }) == text
  }

  game.escape()
  expect game.map().at(Tile { x: 3, y: 10 }) == "#▸"
  game = Game.new(7)
  game.press("v" + down)
  expect game.map().at(Tile { x: 2, y: 2 }) == "▾↑"
}

const warning = "May be too late"

// Leaves the van parked, and checks the warning at each tick from now until just before `clock`.
fn Game.expect_warning_until(edit self, clock: Str, is_shown: Bool) {
  while @clock() != clock {
    expect @app.chase.call_mark() is not none and @panel().has(warning) == is_shown
    @wait(1)
  }
}

test "the warning comes with the report that shows the danger, and goes with the call" {
  var game = Game.new(76)
  game.wait_until("11:00")
  game.press("c")
  game.expect_warning_until("12:00", is_shown: false)
  expect game.panel()[10..=11] == ["↑ To 900 m in 1:00", warning]
  game.expect_warning_until("12:25", is_shown: true)
  expect game.screen().contains("Forget that call!") and not game.screen().contains(warning)
}

test "the warning goes with a better report, and the call takes effect" {
  var game = Game.new(191)
  game.wait_until("15:00")
  game.press("c")
  game.expect_warning_until("16:00", is_shown: true)
  game.expect_warning_until("17:00", is_shown: false)
  expect game.screen().contains("Level at 900 m.") and not game.screen().contains(warning)
}

test "there's no warning of a wind that hasn't been reported" {
  var game = Game.new(58)
  game.wait_until("13:05")
  game.press("c")
  game.expect_warning_until("15:05", is_shown: false)
  expect game.screen().contains("Forget that call!") and not game.screen().contains(warning)
}

test "the plan warns of the call whose mark it shows, and she still agrees to it" {
  var game = Game.new(1191)
  game.wait_until("10:25")
  for (key, line) in [("v", ""), (down, warning), (down, warning), (up, warning)] {
    game.press(key)
    expect game.panel()[3].contains("Descend") and game.panel()[4] == line
  }

  game.press("\r")
  expect game.marks() == ["↑ 17, 0"]
  expect game.panel()[11..=12] == ["↑ To 900 m in 2:00", warning]

  // Even with a route's line too, the whole legend fits.
  expect game.panel()[2].starts_with("Van there by") and game.panel()[19].ends_with("ford")
  game.press("v")
  expect game.panel()[1].starts_with("►No call") and game.panel()[4] == warning
  game.escape()
  game.expect_warning_until("12:10", is_shown: true)
  expect game.screen().contains("Forget that call!") and not game.screen().contains(warning)
  game.press("v")
  expect not game.screen().contains(warning)
}

test "the plan's warning is the one that follows Enter, and the rest of the plan still fits" (
  map_number: u32,
  ticks_left: u8,
  is_pending: Bool,
  steps_down: u8,
) {
  // Few calls have the warning, except in the last minutes of her drift.
  var game = Game.new(map_number), uncalled = copy game.app.chase
  while uncalled.balloon.stage is :drifting { uncalled.tick() }
  for _ in 0..min(uncalled.now, 192) - 2 - ticks_left % 30 { game.app.tick() }
  if is_pending { game.app.call(:descend) }
  game.app.tick()
  game.press("v" + down.repeat(steps_down % 3))
  planned = game.panel()
  expect planned.any(line => line.starts_with("FIELD"))
    == planned.join(" ").contains("touchdown there.")
  game.press("\r")
  expect (planned[4] == warning) == game.panel().has(warning)
}
