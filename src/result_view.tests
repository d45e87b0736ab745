import ./balloon { Balloon }
import ./crew { finished }
import ./grid { Area }
import ./picture { Picture }
import ./radio { Request }
import ./setting { Setting }
import ./sketches
import ./weather { Weather }
import ./wind { Wind }

fn result_of(chase: Chase) -> Picture {
  Picture.of_map((edit frame) => draw_result(edit frame, chase))
}

test "the result marks where a call took effect" {
  result = result_of(finished(Setting.new(4), [(0, :descend)]))
  expect result.tiles_with("↓") == Set.of([Tile { x: 25, y: 6 }])
  expect result.tiles_with("↑") == Set()
}

test "the result has no mark for a call that was given back" {
  expect result_of(finished(Setting.new(76), [(132, :climb)])).tiles_with("↑↓") == Set()
}

test "a call's mark shows over the van's start, and a later mark covers it" {
  // She crawls along above the lane, and is still over the van's start after four minutes.
  var setting = sketches.along_one_lane(8)
  setting.weather = Weather { spells: [[Wind { east: 5, south: 0 }; 4]] }
  setting.balloon = Balloon.aloft(
    setting.country.fields,
    setting.van_start.middle(),
    setting.balloon.aim.wind,
  ) else panic("no field")
  expect result_of(finished(setting, [(0, :climb)])).at(setting.van_start) == "G↑"
  expect result_of(finished(setting, [(0, :climb), (24, :descend)])).at(setting.van_start) == "G↓"
}

test "each change of height is marked where it happened, and nothing else is" (
  map_number: u32,
  calls: [(u8, Request); 4],
) {
  chase = finished(Setting.new(map_number), calls.map(call => (Int(call.0), call.1)))
  var marks = Map<Tile, Text>()
  for time in 1..chase.flight.size {
    change = chase.radio.level_at(time) - chase.radio.level_at(time - 1)
    if change != 0 {
      marks[chase.flight[time].tile()] = if change > 0 { "↑" } else { "↓" }
    }
  }

  result = result_of(chase)
  covered = result.tiles_with("()[")
  expect Set.of(marks.keys()).has_all(result.tiles_with("↑↓"))
  for tile, mark in marks { expect result.at(tile).contains(mark) or covered.has(tile) }
}

test "the van's track joins the tiles that it drove between, and no others" {
  drive = [(0, 0), (1, 0), (1, 1), (1, 0), (2, 0), (2, 1)].map(((x, y)) => Tile { x, y })
  drawn = Picture.of_map((edit frame) => draw_drive(edit frame, drive))
  expect drawn.over(Area { left: 0, top: 0, width: 3, height: 2 }) == "╺━┳━┓ " + "  ╹ ╹ "
}

test "four tiles make a kilometer, and doubling back counts" {
  expect kilometers(middles([0, 2, 4, 2].map(x => Tile { x, y: 0 }))) == "1.5 km"
  expect kilometers([]) == "0.0 km"
}

test "the result gives the figures for both journeys" {
  var setting = sketches.along_one_lane(8)
  setting.country.lay(Tile { x: 5, y: 0 }, :ford)
  var chase = Chase.new(setting)

  // The van sets off late, and doubles back for one tile.
  while not chase.has_met() {
    match chase.now {
      0 => chase.call(:climb)
      120 | 138 => chase.steer(:east)
      132 => chase.steer(:west)
      else => {}
    }

    chase.tick()
  }

  panel = Picture.of_panel((edit provider) => with ui.View = edit provider { show(chase) })
  expect panel.text() == """
    SHE WAITED       2:40
    SCORE        78 / 100
    ★ ★ ★ ☆ ☆

    ●● BALLOON
    Flew           2.0 km
    Landed at       13:25
    Radio calls         1

    ━━ VAN
    Drove          2.5 km
    Arrived at      16:05
    Fords               1
    Best route     2.0 km
    """
}
