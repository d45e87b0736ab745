// How the pilot chooses a field.
import ./country { Field }
import ./grid { Point }
import ./wind { Wind }

// Returns the position in `fields` of the nearest clear field downwind that has a gate. Of two that
// are equally near, she takes the one that's listed first.
pub fn choose_field(fields: [Field], from: Point, wind: Wind) -> Size? {
  claim if result is some(chosen) { is_best_field(fields, chosen, from, wind) }
  claim if result is none {
    every field in fields { not is_suitable(field, from, wind) }
  }

  var best: Size? = none, best_distance = 0
  for index, field in fields {
    invariant if best is some(chosen) {
      chosen < index
        and is_suitable(fields[chosen], from, wind)
        and best_distance == distance_squared(fields[chosen], from)
    }

    invariant every i in 0..index {
      if is_suitable(fields[i], from, wind) {
        best is some(chosen)
          and best_distance <= distance_squared(fields[i], from)
          and (i >= chosen or best_distance < distance_squared(fields[i], from))
      }
    }

    if not field.cover.is_clear or field.gate is none { continue }
    middle = field.area.middle()
    (dx, dy) = (middle.x - from.x, middle.y - from.y)
    ahead = dx * wind.east + dy * wind.south
    aside = dx * wind.south - dy * wind.east
    distance = dx * dx + dy * dy
    if ahead > 0 and aside.abs() <= ahead and (best is none or distance < best_distance) {
      (best, best_distance) = (index, distance)
    }
  }

  best
}

// The spec's rule: this field is clear, gated and downwind, and no other such field is nearer. Nor
// is one that's listed before it just as near.
pub spec fn is_best_field(fields: [Field], chosen: Int, from: Point, wind: Wind) -> Bool {
  0 <= chosen < fields.size
    and is_suitable(fields[chosen], from, wind)
    and every index, field in fields {
      if is_suitable(field, from, wind) {
        distance_squared(fields[chosen], from) <= distance_squared(field, from)
          and (index >= chosen
            or distance_squared(fields[chosen], from) < distance_squared(field, from))
      }
    }
}

pub spec fn is_suitable(field: Field, from: Point, wind: Wind) -> Bool {
  field.cover is :grass and field.gate is not none and is_downwind(field, from, wind)
}

// Within 45° of the wind, which is to say at least as far along it as to either side of it.
spec fn is_downwind(field: Field, from: Point, wind: Wind) -> Bool {
  (dx, dy) = (field.area.middle().x - from.x, field.area.middle().y - from.y)
  ahead = dx * wind.east + dy * wind.south
  ahead > 0 and -ahead <= dx * wind.south - dy * wind.east <= ahead
}

spec fn distance_squared(field: Field, from: Point) -> Int {
  (dx, dy) = (field.area.middle().x - from.x, field.area.middle().y - from.y)
  dx * dx + dy * dy
}
