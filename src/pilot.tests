import ./grid { Tile }
import ./sketches { plot }

const here = Tile { x: 10, y: 10 }.middle()
const to_the_east = Wind { east: 40, south: 0 }

test "she takes the nearest field, wherever it's listed" {
  expect choose_field([plot(18, 10), plot(13, 11), plot(15, 10)], here, to_the_east) == 1
}

test "she passes over a field that isn't clear, or has no gate" {
  near = each(
    Field { ..plot(12, 10), cover: :crops },
    Field { ..plot(12, 10), cover: :sheep },
    Field { ..plot(12, 10), cover: :wood },
    Field { ..plot(12, 10), cover: :marsh },
    Field { ..plot(12, 10), gate: none },
  )
  expect choose_field([near, plot(20, 10)], here, to_the_east) == 1
}

test "she can't reach a field that's behind her, beside her or right below her" {
  near = each(plot(9, 10), plot(10, 11), plot(11, 8), plot(10, 10))
  expect choose_field([near, plot(20, 10)], here, to_the_east) == 1
}

test "45 degrees off the wind counts as downwind, and a tie goes to the first" {
  expect choose_field([plot(13, 13), plot(13, 7)], here, to_the_east) == 0
}

test "downwind turns with the wind" {
  fields = [plot(10, 5), plot(15, 10), plot(10, 15), plot(5, 10)]
  quarter = each(0..4)
  expect choose_field(fields, here, Wind.blowing(F64(quarter * 90), 8.0)) == quarter
}

test "there's no choice without fields, or without wind" {
  expect choose_field([], here, to_the_east) is none
  expect choose_field([plot(12, 10)], here, Wind { east: 0, south: 0 }) is none
}
