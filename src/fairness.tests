import ./chase { Chase }
import ./crew
import ./grid { Tile }
import ./sketches

// Plays the real chase with these calls, and parks the van at `target` if there is one.
fn played(map_number: u32, plan: Radio, target: Tile?) -> Chase {
  var chase = Chase.new(Setting.new(map_number))
  while chase.balloon.stage is not :down(_) {
    for call in plan.calls.filter(each => each.made_at == chase.now) { chase.call(call.request) }
    if chase.van.delay <= 1 and target is some(tile) {
      if crew.way_to(chase, tile) is some(way) { chase.steer(way) } else { chase.brake() }
    }

    chase.tick()
  }

  chase
}

test "every map can be played for full marks" (map_number: u32) {
  plan = winning_calls(Setting.new(map_number)) else panic("it can't be won")
  rehearsal = played(map_number, plan, none)
  chase = played(map_number, plan, rehearsal.meeting_gate()?.lane)
  expect chase.has_met() and chase.wait() == 0
}

test "a chase is only fair if the van has a minute in hand" {
  // She's down after 161 ticks, and these drives take 144 and 150.
  (start, fords, is_fair) = each((0, 5, true), (2, 6, false))
  var setting = Setting { ..sketches.along_one_lane(8), van_start: Tile { x: start, y: 0 } }
  for x in 2..2 + fords { setting.country.lay(Tile { x, y: 0 }, :ford) }
  expect (winning_calls(setting) is not none) == is_fair
}

test "the van starts at the gate of the field that she takes off from" (map_number: u32) {
  setting = Setting.new(map_number)
  expect setting.country.fields.any(
    field => field.area.middle() == setting.balloon.at and field.gate?.lane == setting.van_start
  )
}
