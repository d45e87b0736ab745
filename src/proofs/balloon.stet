// Why rounding never spoils a step of her way down, and why a steady drift can be judged by its
// end.
part of balloon

// She has (dx, dy) to go, which rounds down to `distance`, and steps by (sx, sy).
proof fn a_rounded_step_is_nearly_exact(dx: Int, dy: Int, distance: Int) {
  require distance > 90
  require distance * distance <= square(dx) + square(dy) < (distance + 1) * (distance + 1)

  spec sx = dx * 90 / distance
  spec sy = dy * 90 / distance
  claim square(sx) + square(sy) < 91 * 91
  claim square(dx - sx) + square(dy - sy) < square(distance - 87)

  // Multiplying through by the distance squared gets rid of the divisions.
  spec whole = square(dx) + square(dy)
  spec scale = square(distance)
  along_one_axis(dx, distance, sx)
  along_one_axis(dy, distance, sy)

  spec rest = distance - 90
  prove whole * square(rest) <= square(rest + 1) * scale
  prove (square(dx - sx) + square(dy - sy)) * scale <= (square(rest + 1) + 4 * rest + 2) * scale
}

proof fn along_one_axis(gap: Int, distance: Int, step: Int) {
  require distance > 90 and gap.abs() <= distance and step == gap * 90 / distance
  claim square(step) * square(distance) <= 8100 * square(gap)
  claim square(gap - step) * square(distance)
    <= square(gap) * square(distance - 90) + (2 * (distance - 90) + 1) * square(distance)

  spec a = gap.abs()
  spec s = step.abs()
  prove s * distance <= 90 * a < (s + 1) * distance
  prove s <= a and (gap - step).abs() == a - s
  squares_keep_order((a - s) * distance, a * (distance - 90) + distance)
  products_keep_order(a, distance, distance * (distance - 90))
}

spec fn square(n: Int) -> Int { n * n }

proof fn squares_keep_order(a: Int, b: Int) {
  claim if 0 <= a <= b { square(a) <= square(b) }
}

proof fn products_keep_order(a: Int, b: Int, factor: Int) {
  claim if a <= b and factor >= 0 { a * factor <= b * factor }
}

// If she could still be drifting after some ticks of one wind, she doesn't stop in the first.
pub proof fn drift_has_no_gaps(fields: [Field], from: Point, wind: Wind, ticks: Int) {
  require from.tile().is_on_map() and ticks >= 1

  spec (next, end) = (wind.carry(from), wind.carry_for(ticks, from))
  claim if can_drift_at(fields, end, wind) { can_drift_at(fields, next, wind) }
}
