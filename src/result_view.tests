import ./picture { Picture }
import ./sketches

test "four tiles make a kilometer, and doubling back counts" {
  expect kilometers(middles([0, 2, 4, 2].map(x => Tile { x, y: 0 }))) == "1.5 km"
  expect kilometers([]) == "0.0 km"
}

test "the result gives the figures for both journeys" {
  var setting = sketches.along_one_lane(8)
  setting.country.lay(Tile { x: 5, y: 0 }, :ford)
  var chase = Chase.new(setting)

  // The van sets off late, and doubles back for one tile.
  while not chase.has_met() {
    match chase.now {
      0 => chase.call(:climb)
      120 | 138 => chase.steer(:east)
      132 => chase.steer(:west)
      else => {}
    }

    chase.tick()
  }

  panel = Picture.of_panel((edit provider) => with ui.View = edit provider { show(chase) })
  expect panel.text() == """
    SHE WAITED       2:40
    SCORE        78 / 100
    ★ ★ ★ ☆ ☆

    ●● BALLOON
    Flew           2.0 km
    Landed at       13:25
    Radio calls         1

    ━━ VAN
    Drove          2.5 km
    Arrived at      16:05
    Fords               1
    Best route     2.0 km
    """
}
