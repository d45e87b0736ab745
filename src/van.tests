import ./sketches

// Starts in the top left corner, steers each way in turn a tile apart, and drives until it stops.
fn parking_place(sketch: Str, turns: [Direction]) -> (Int, Int) {
  country = sketches.roads(sketch)
  var van = Van.new(Tile { x: 0, y: 0 }, :east)
  for turn in turns {
    van.steer(country, turn)
    for _ in 0..6 { van.tick(country) }
  }

  for _ in 0..500 { van.tick(country) }
  expect not van.is_moving
  (van.at.x, van.at.y)
}

const side_road = """
  +++++++
  ....+..
  ....+..
  """

test "it follows bends, and stops at a dead end" {
  expect parking_place("+++.+\n..+.+\n..+++", [:east]) == (4, 0)
}

test "it goes straight past a side road" { expect parking_place(side_road, [:east]) == (6, 0) }

test "a turn that's asked for early is taken when it comes" {
  expect parking_place(side_road, [:east, :south]) == (4, 2)
}

test "it waits at a T-junction" { expect parking_place("++.\n.+.\n+++", [:east]) == (1, 2) }

test "it can turn round" {
  expect parking_place(side_road, [:east, :east, :west]) == (0, 0)
}

test "a turn that the lane bends away from doesn't turn it round" {
  expect parking_place("++++\n...+\n...+", [:east, :north]) == (3, 2)
}

test "a parked van that's steered at a hedge stays parked" {
  expect parking_place(side_road, [:south]) == (0, 0)
}

test "a lane takes 30 seconds a tile, and a ford two minutes" {
  country = sketches.roads("++=++")
  var van = Van.new(Tile { x: 0, y: 0 }, :east), arrivals = List<Int>()
  van.steer(country, :east)
  for now in 0..100 {
    van.tick(country)
    if van.at.x > arrivals.size { arrivals.push(now * game_time.seconds_per_tick) }
  }

  expect arrivals == [0, 30, 150, 180]
}

// Starts on this tile facing east, takes all these keys before it can move, and drives until it
// stops.
fn parking_place_after_burst(sketch: Str, x: Int, keys: [Direction]) -> (Int, Int) {
  country = sketches.roads(sketch)
  var van = Van.new(Tile { x, y: 0 }, :east)
  for key in keys { van.steer(country, key) }
  for _ in 0..500 { van.tick(country) }
  (van.at.x, van.at.y)
}

test "a quick second key for a turn further on doesn't lose the first" {
  // It starts just past the side road, or at the dead end.
  expect parking_place_after_burst(side_road, each(5, 6), [:west, :south]) == (4, 2)
}

test "a quick second key for a road beside it changes the driver's mind" {
  expect parking_place_after_burst(side_road, 5, [:west, :east]) == (6, 0)
}
