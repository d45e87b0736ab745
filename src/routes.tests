import ./sketches

fn length_to(sketch: Str, x: Int) -> Size? {
  quickest(sketches.roads(sketch), Tile { x: 0, y: 0 }, Tile { x, y: 0 })?.size
}

test "it goes a little way round a ford, but not a long way" {
  expect length_to("+=+\n+++", 2) == 5
  expect length_to("+=+\n+.+\n+++", 2) == 3
}

test "it copes with no road, and with no distance" {
  expect length_to("+.+", 2) is none
  expect length_to("+", 0) == 1
}
