import ./sketches
import ./weather { Weather }
import ./wind { Wind }

// The program in the middle of this chase, with its clock stopped.
pub fn app_with(take chase: Chase) -> App {
  App { map_number: 0, forecast: chase.forecast(), chase }
}

test "a call with no forecast can still be made from the plan, and leaves the kept route alone" {
  weather = Weather { spells: [[Wind { east: -50, south: 0 }; 4]] }
  chase = Chase.new(Setting { ..sketches.along_one_lane(20), weather })
  kept_gate = Tile { x: 20, y: 0 }
  var app = App { ..app_with(chase), kept_gate }
  app.open_plan()
  app.select(:south)
  expect app.plan?.trip() is none
  app.follow_plan()
  expect app.chase.radio.calls_left() == 2 and app.route()?.goal() == kept_gate
}
