import ./crew
import ./grid { Tile }
import ./picture { Picture }
import ./setting { Setting }
import ./sketches
import ./weather { Weather }
import ./wind { Wind }

fn panel(chase: Chase) -> Text {
  Picture
    .of_panel((edit provider) => with ui.View = edit provider { show(chase, Plan.new(chase)) })
    .text()
}

test "the plan letters each listed field, and hides no gate or chance" (
  map_number: u32,
  now: u8,
  choice: u8,
) {
  chase = crew.chase_at(map_number, now)
  var plan = Plan.new(chase)
  for _ in 0..choice % 3 { plan.move_choice(1) }
  drawn = Picture.of_map((edit frame) => draw_plan(edit frame, chase, plan))
  expect drawn.tiles_with("ABCDEFG").size == plan.rows().size
  for position, row in plan.rows() {
    expect drawn.over(chase.country.fields[row.field].area).contains("ABCDEF"[position..=position])
  }

  chosen = plan.choice.made_in(chase)
  plain = Picture.of_map((edit frame) => map_view.draw_chase(edit frame, chosen, plan.forecast()))
  for tile in plain.tiles_with("#%0123456789") { expect drawn.at(tile) == plain.at(tile) }
}

test "the plan marks a call that has no forecast" {
  var setting = sketches.along_one_lane(20)
  setting.weather = Weather { spells: [[Wind { east: 0, south: 100 }; 4]] }
  chase = Chase.new(setting)
  var plan = Plan.new(chase)
  plan.move_choice(1)
  drawn = Picture.of_map((edit frame) => draw_plan(edit frame, chase, plan))
  expect plan.outcome(:climb) is :no_forecast
  expect drawn.tiles_with("↑") == Set.of([Tile { x: 0, y: 3 }])
}

test "it says when the van is at a gate already" {
  setting = Setting { ..sketches.along_one_lane(8), van_start: Tile { x: 8, y: 0 } }
  expect panel(Chase.new(setting)).lines()[6].starts_with("►A  95%    here ")
}

test "a choice with no forecast says so, and has no rating or fields" {
  (east, west) = (Wind { east: 50, south: 0 }, Wind { east: -50, south: 0 })
  weather = Weather { spells: [[east, west, west, west]] }
  expect panel(Chase.new(Setting { ..sketches.along_one_lane(20), weather })) == """
    PLAN           rating
    ►No call  No forecast
     Climb    No forecast
     Descend  No forecast
    """
}

test "a row still fits after she has waited for hours" {
  var chase = Chase.new(sketches.along_one_lane(8))
  crew.run_until(edit chase, 1000 * game_time.ticks_per_minute)
  expect panel(chase).lines()[6] == "►A 100% 1003:35 13:25" and not panel(chase).contains("…")
}

test "a call with no forecast has its warning too" {
  weather = Weather { spells: [[Wind { east: -50, south: 0 }; 4]] }
  chase = Chase.new(Setting { ..sketches.along_one_lane(20), weather })
  expect panel(chase.after_call(:climb)) == """
    PLAN           rating
    ►No call  No forecast
     Climb     Can't call
     Descend   Can't call
    May be too late
    """
}
