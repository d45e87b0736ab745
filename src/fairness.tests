import ./chase { Chase }
import ./crew
import ./grid { Tile }

// Plays the real chase with these calls, and parks the van at `target` if there is one.
fn played(map_number: u32, plan: Radio, target: Tile?) -> Chase {
  var chase = Chase.new(Setting.new(map_number))
  while chase.balloon.stage is not :down(_) {
    for call in plan.calls.filter(each => each.made_at == chase.now) { chase.call(call.request) }
    if chase.van.delay <= 1 and target is some(tile) {
      if crew.way_to(chase, tile) is some(way) { chase.steer(way) } else { chase.brake() }
    }

    chase.tick()
  }

  chase
}

test "every map can be played for full marks" (map_number: u32) {
  plan = winning_calls(Setting.new(map_number)) else panic("it can't be won")
  rehearsal = played(map_number, plan, none)
  chase = played(map_number, plan, rehearsal.meeting_gate()?.lane)
  expect chase.has_met() and chase.wait() == 0
}
