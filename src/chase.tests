import ./crew { chase_at, run_until }
import ./game_time { ticks_per_minute }
import ./sketches

test "she's down within the hour, in a field whose gate the van can reach" (map_number: u32) {
  var chase = chase_at(map_number, 0)
  for _ in 0..60 * ticks_per_minute {
    chase.tick()
    expect chase.balloon.at.tile().is_on_map()
  }

  gate = chase.meeting_gate() else panic("she has no field")
  expect chase.balloon.stage is :down(_)
  expect chase.country.ground(chase.balloon.at.tile()) == chase.country.ground(gate.inside)
  expect chase.country.roads_from(chase.van.at).has(gate.lane)
}

test "a call leaves her track alone for two minutes, and then bends it" {
  var called = chase_at(each(1, 2, 3), 0)
  var left_alone = copy called
  called.call(each(Request.all))
  for _ in 0..2 * ticks_per_minute {
    called.tick()
    left_alone.tick()
    expect called.balloon == left_alone.balloon
  }

  called.tick()
  left_alone.tick()
  expect called.balloon.at != left_alone.balloon.at
}

test "she takes no calls once she has picked a field" {
  var chase = chase_at(1, 0)
  while chase.balloon.stage is :drifting { chase.tick() }
  chase.call(:climb)
  expect chase.news == :refused(:too_late) and chase.radio.calls_left() == 3
}

test "she reports her own level every two minutes and on arrival, and the office all every eight" {
  var chase = chase_at(1, 30)
  expect chase.reports.latest.map(report => report.made_at) == [0, 24, 0, 0]
  chase.call(:climb)
  run_until(edit chase, 60)
  expect chase.reports.latest.map(report => report.made_at) == [0, 48, 54, 0]
  run_until(edit chase, 100)
  expect chase.reports.latest.all(report => report.made_at == 96)
}

// A call, made this many ticks after the one before.
data Order { after: u8, request: Request }

test "reports keep to their timetable for a whole chase, whatever the calls" (
  map_number: u32,
  orders: [Order; 5],
) {
  var chase = chase_at(map_number, 0), due = List<(Int, Request)>(), time = 0
  for order in orders {
    time += order.after % 64
    due.push((time, order.request))
  }

  var level = 1, changes = List<(Int, Int)>(), heard_at = [0; 4]
  for now in 0..300 {
    for (_, request) in due.filter(call => call.0 == now) {
      chase.call(request)
      if chase.news is :agreed(_) {
        changes.push((now + 24, if request is :climb { 1 } else { -1 }))
      }
    }

    chase.tick()
    if chase.balloon.stage is :drifting {
      if changes.first_where(change => change.0 == chase.now) is some((_, step)) {
        level += step
        heard_at[level] = chase.now
      }

      if chase.now % 24 == 0 { heard_at[level] = chase.now }
      if chase.now % 96 == 0 { heard_at = [chase.now; 4] }
    }

    expect chase.reports.latest.map(report => report.made_at) == heard_at
  }
}

test "a wind that nobody has reported yet doesn't change the forecast" (map_number: u32) {
  var real = chase_at(map_number, 0)
  var other = copy real
  for spell in 1..other.weather.spells.size { other.weather.spells[spell].reverse() }

  // The two agree until the first spell ends.
  for _ in 0..3 * ticks_per_minute {
    real.tick()
    other.tick()
  }

  expect real.forecast() == other.forecast()
  real.tick()
  other.tick()
  expect real.balloon != other.balloon
}

fn chase_along_one_lane(field_x: Int = 8) -> Chase { Chase.new(sketches.along_one_lane(field_x)) }

test "her wait runs from touchdown until the van reaches the gate, and then stops" {
  var chase = chase_along_one_lane()
  run_until(edit chase, 200)
  expect chase.balloon.stage == :down(161) and chase.wait() == 39 and not chase.has_met()
  chase.steer(:east)
  run_until(edit chase, 400)
  expect chase.has_met() and chase.now == 201 + 7 * 6 and chase.wait() == 82
}

test "a van that's parked at the gate means no wait, but only once she's down" {
  var chase = chase_along_one_lane()
  chase.steer(:east)
  run_until(edit chase, 45)
  chase.brake()
  run_until(edit chase, 160)
  expect chase.is_van_at_gate() and not chase.has_met()
  chase.tick()
  expect chase.has_met() and chase.wait() == 0
}

test "passing the gate before she has picked the field counts for nothing" {
  var chase = chase_along_one_lane()
  chase.steer(:east)
  run_until(edit chase, 200)
  expect chase.van.at.x == 11 and not chase.has_met()
}

test "the van stops at the gate that she has picked, even with a key held down" {
  var chase = chase_along_one_lane(field_x: 20)
  run_until(edit chase, 120)
  while chase.balloon.stage is not :down(_) {
    chase.steer(:east)
    chase.tick()
  }

  expect chase.has_met() and chase.van_arrived_at < chase.now - 6
}

test "a call is given back if she runs out of fields before it takes effect" {
  var chase = chase_along_one_lane()
  run_until(edit chase, 150)
  chase.call(:climb)
  run_until(edit chase, 160)
  expect chase.news == :call_given_back
  run_until(edit chase, 200)
  expect chase.news == :landed and chase.radio.calls_left() == 3
}

// Makes each call at its time, beside a second balloon that's flown with no radio to give any back.
fn expect_spent_calls_took_effect(setting: Setting, calls: [(Int, Request)]) {
  var chase = Chase.new(setting), model = copy setting.balloon, level = 1
  var agreed = List<(Int, Request)>(), acted_on = List<(Int, Request)>()
  while model.stage is not :down(_) {
    now = chase.now
    for call in calls.filter(call => call.0 == now) {
      chase.call(call.1)
      if chase.news is :agreed(_) { agreed.push(call) }
    }

    was_drifting = model.stage is :drifting
    if was_drifting and agreed.first_where(call => call.0 + 24 == now) is some(due) {
      level += if due.1 is :climb { 1 } else { -1 }
      acted_on.push(due)
    }

    model.fly(setting.country.fields, setting.weather.wind_at(level, now), now + 1)
    chase.tick()
    expect chase.balloon == model and agreed.size <= 3

    spent = chase.radio.calls.map(call => (Int(call.made_at), call.request))
    expect spent == if model.stage is :drifting { agreed } else { acted_on }
  }
}

test "the calls that stay spent are those that took effect, whenever the last is made" {
  // On these maps she can run out of fields, which few calls at random would meet.
  setting = Setting.new(each(0, 4, 58, 76))
  earlier = [(0, Request.climb), (24, :descend)][..each(0..=2)]
  request = each(Request.all)
  for time in 48..fuel_time {
    // The later calls would use one that had been given back.
    later = [time, time + 24, time + 48].map(at => (at, request))
    expect_spent_calls_took_effect(setting, earlier + later)
  }
}

test "the calls that stay spent are those that took effect, on any map" (
  map_number: u32,
  calls: [(u8, Request); 6],
) {
  expect_spent_calls_took_effect(Setting.new(map_number), calls.map(call => (Int(call.0), call.1)))
}
