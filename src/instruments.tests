import ./crew { run_until }
import ./picture { Picture }
import ./setting { Setting }
import ./sketches
import ./weather { Weather }
import ./wind { Wind }

fn panel(chase: Chase) -> List<Text> {
  Picture
    .of_panel((edit provider) => with ui.View = edit provider { show(chase, chase.forecast()) })
    .lines()
}

test "each height shows its own latest report, and its age" {
  at_launch = [
    Wind.blowing(0.0, 5.0),
    Wind.blowing(90.0, 9.0),
    Wind.blowing(110.0, 14.0),
    Wind.blowing(225.0, 20.0),
  ]
  weather = Weather { spells: [at_launch, [Wind.blowing(70.0, 7.0); 4]] }
  var chase = Chase.new(Setting { ..sketches.along_one_lane(20), weather })
  run_until(edit chase, 6)
  chase.call(:climb)
  run_until(edit chase, 47)

  // Every wind changed at 3:00, but nobody has said so yet.
  expect panel(chase)[3..8] == [
    "WIND   to   km/h  age",
    " 1200m ↙ SW   20 3:55",
    "► 900m → ESE  14 1:25",
    "  600m → E     9 1:55",
    "  300m ↑ N     5 3:55",
  ]

  chase.tick()
  expect panel(chase)[4..8] == [
    " 1200m ↙ SW   20 4:00",
    "► 900m → ENE   7 0:00",
    "  600m → E     9 2:00",
    "  300m ↑ N     5 4:00",
  ]
}

test "the fuel runs down, and then the panel counts down to her landing, and counts her wait" {
  (time, status, advice) = each(
    (0, "FUEL ██████████ 18:00", "Lands in 22-28 min"),
    (108, "FUEL █████·····  9:00", "Lands in 17-19 min"),
    (215, "FUEL █·········  0:05", "Lands in 8-9 min"),
    (216, "LANDING in 8:35", "Drive to her gate"),
    (318, "LANDING in 0:05", "Drive to her gate"),
    (319, "SHE'S WAITING 0:00", "Drive to her gate"),
    (350, "SHE'S WAITING 2:35", "Drive to her gate"),
  )
  var chase = Chase.new(sketches.along_one_lane(20))
  run_until(edit chase, time)
  expect panel(chase)[..2] == [status, advice]
}

test "the time to her landing is rounded outward, and is one number if that's exact" {
  expect range_in_minutes([230, 227, 265]) == "18-23"
  expect range_in_minutes([216, 276]) == "18-23"
  expect range_in_minutes([217]) == "18-19"
  expect range_in_minutes([1, 2]) == "0-1"
  expect range_in_minutes([216, 216]) == "18"
}

test "the panel gives the earliest and the latest that she may land" {
  (map_number, line) = each((12, "Lands in 18-23 min"), (4, "Lands in 14-33 min"))
  expect panel(Chase.new(Setting.new(u32(map_number))))[1] == line
}

test "once she has picked a field, the panel offers no call and says when the van is there" {
  var chase = Chase.new(sketches.along_one_lane(20))
  run_until(edit chase, 120)
  chase.steer(:east)
  run_until(edit chase, 300)
  lines = panel(chase)
  expect lines[..2] == ["LANDING in 1:35", "You're at her gate"] and lines[10] == "No more changes"
  expect lines[4..8].all(line => line.starts_with(" ") and line.ends_with(" -"))
}

test "a call's line begins with its arrow, until the call takes effect" {
  (request, time, line) = each(
    (radio.Request.climb, 0, "↑ To 900 m in 2:00"),
    (:descend, 23, "↓ To 300 m in 0:05"),
    (:climb, 24, "Each takes 2:00"),
  )
  var chase = Chase.new(sketches.along_one_lane(20))
  chase.call(request)
  run_until(edit chase, time)
  expect panel(chase)[10] == line
}

test "the panel says so if no reported wind leads to a field" {
  weather = Weather { spells: [[Wind { east: -50, south: 0 }; 4]] }
  expect panel(Chase.new(Setting { ..sketches.along_one_lane(20), weather }))[1] == "No forecast"
}

test "at every tick of her way down, the panel gives the time until she really lands" (
  map_number: u32,
  call_at: u8,
  request: radio.Request,
) {
  var chase = Chase.new(Setting.new(map_number)), shown = List<(Int, Text)>()
  while chase.balloon.stage is not :down(_) {
    if chase.now == call_at { chase.call(request) }
    if chase.balloon.stage is not :drifting { shown.push((chase.now, panel(chase)[0])) }
    chase.tick()
  }

  expect not shown.is_empty()
  for (time, line) in shown {
    expect line == "LANDING in {game_time.format(chase.now - time)}"
  }
}

test "the legend names each mark" {
  shown = Picture.of_panel((edit provider) => with ui.View = edit provider { legend() })
  expect shown.text().lines() == [
    "() balloon  [] van",
    "▒▒ forecast ∙∙ course",
    "   clear    #▸ gate",
    "≡≡ crops    m  sheep",
    "♣♠ wood     \"  marsh",
    "━━ lane     ╍╍ ford",
  ]
}
