import ./radio { Request }
import ./setting { Setting }
import ./sketches
import ./weather { Weather }
import ./wind { Wind }

// What she says, and when, if these calls are made and the van stays where it is.
fn transcript(setting: Setting, calls: [(Int, Request)]) -> List<Text> {
  var chase = Chase.new(setting), lines = List<Text>(), last = latest(chase)
  for now in 0..400 {
    for (_, request) in calls.filter(call => call.0 == now) { chase.call(request) }
    if latest(chase) != last { lines.push("{game_time.format(now)} {latest(chase)}") }
    last = latest(chase)
    chase.tick()
  }

  lines
}

test "she answers each call, and says why she's landing" {
  calls = [
    (0, Request.descend),
    (1, :climb),
    (30, :descend),
    (36, :climb),
    (60, :climb),
    (90, :climb),
    (192, :climb),
  ]
  expect transcript(sketches.along_one_lane(20), calls) == [
    "0:00 Will do. I'll be at 300 m in 2:00.",
    "0:05 One thing at a time! I'm still changing height.",
    "2:00 Level at 300 m.",
    "2:30 Any lower and I'll be in the trees.",
    "3:00 Will do. I'll be at 600 m in 2:00.",
    "5:00 Will do. I'll be at 900 m in 2:00.",
    "7:00 Level at 900 m.",
    "7:30 That was your last call. I've no gas to spare for more.",
    "16:00 Too late for that. I'm thinking about the landing.",
    "18:00 That's my reserve. I've picked a field, so meet me at its gate.",
    "26:35 I'm down, and standing in a field. Where are you?",
  ]
}

test "she won't climb past the top, and says so if she runs out of fields" {
  calls = [(0, Request.climb), (24, :climb), (49, :climb)]
  expect transcript(sketches.along_one_lane(8), calls)[2..] == [
    "4:00 Level at 1200 m.",
    "4:05 I can't go any higher.",
    "13:20 There's nowhere to land further on, so I'm taking this field now!",
    "13:25 I'm down, and standing in a field. Where are you?",
  ]
}

test "she tells of a new wind, but doesn't talk over her answer to a call" {
  weather = Weather { spells: [[Wind.blowing(90.0, 9.0); 4], [Wind.blowing(110.0, 12.0); 4]] }
  setting = Setting { ..sketches.along_one_lane(20), weather }
  expect transcript(setting, [])[0] == "4:00 The wind's shifting. I'm making 12 km/h to the ESE."
  expect transcript(setting, [(40, :climb)])[..2]
    == ["3:20 Will do. I'll be at 900 m in 2:00.", "5:20 Level at 900 m."]
}

test "she only calls it perfect if she didn't wait at all" {
  (start, wait, words) = each((118, 0, "Perfect!"), (119, 1, "barely climbed out"))
  var chase = Chase.new(sketches.along_one_lane(8))
  while not chase.has_met() {
    if chase.now == start { chase.steer(:east) }
    chase.tick()
  }

  expect chase.wait() == wait and latest(chase).contains(words)
}

test "if she's called once she's down, she says that she's on the ground" {
  lines = transcript(sketches.along_one_lane(8), [(200, :climb)])
  expect lines.last() == "16:40 I'm on the ground already. Just come and get me!"
}

test "whenever she's called, she speaks from the ground just if that's where she is" {
  var chase = Chase.new(sketches.along_one_lane(each(8, 20)))
  request = each(Request.all)
  is_calling_always = each(false, true)
  for _ in 0..400 {
    var called = copy chase
    called.call(request)
    for line in [latest(chase), latest(called)] {
      is_from_ground = line.contains("I'm down") or line.contains("on the ground")
      expect is_from_ground == (chase.balloon.stage is :down(_))
    }

    if is_calling_always { chase = called }
    chase.tick()
  }
}

test "she says to forget a call that's given back, unless she can see the van at her gate" {
  (is_at_gate, words) = each((false, "Forget that call!"), (true, "I can see you at the gate."))
  var chase = Chase.new(sketches.along_one_lane(8))
  if is_at_gate { chase.steer(:east) }
  while chase.balloon.stage is :drifting {
    if chase.now == 45 { chase.brake() }
    if chase.now == 150 { chase.call(:climb) }
    chase.tick()
  }

  expect latest(chase).starts_with(words) and chase.radio.calls_left() == 3
}
