// The balloon's flight. She drifts with the wind until she's down to her reserve of fuel, and then
// works her way down to the field that she has picked.
part proofs/balloon

import ./country { Field, Gate }
import ./game_time { Ticks, ticks_per_minute }
import ./grid { Point }
import ./pilot
import ./wind { Wind }

// When she gets down to her reserve.
pub const fuel_time = 18 * ticks_per_minute

// How far she goes in a tick on her way down, which is about 16 km/h.
const approach_step = 90

// `down` holds the time when she touched down.
pub type Stage = drifting | landing | down(Ticks)

// A field, with where she was and the wind that she was in when she judged it the best.
pub data Aim { field: Size, from: Point, wind: Wind }

pub type Balloon {
  pub readonly at: Point,
  // She always has a field in view while she drifts, and keeps to it once she's landing.
  pub readonly aim: Aim,
  pub readonly stage: Stage = :drifting,
}
  claim if @stage is :drifting { @aim.from == @at }
  claim if @stage is :drifting { @at.tile().is_on_map() }

pub spec fn Balloon.obeys_pilot(self, fields: [Field]) -> Bool {
  pilot.is_best_field(fields, @aim.field, @aim.from, @aim.wind)
    and (@stage is not :down(_) or @at == fields[@aim.field].area.middle())
}

// She's over the map there, with a field downwind that she could land in.
pub spec fn can_drift_at(fields: [Field], at: Point, wind: Wind) -> Bool {
  0 <= at.x < grid.columns * grid.units_per_tile
    and 0 <= at.y < grid.rows * grid.units_per_tile
    and any field in fields { pilot.is_suitable(field, at, wind) }
}

// Returns none if this is off the map, or there's nowhere to land downwind of it.
pub fn Balloon.aloft(fields: [Field], at: Point, wind: Wind) -> Balloon? {
  claim (result is not none) == can_drift_at(fields, at, wind)
  claim if result is some(balloon) {
    balloon.obeys_pilot(fields)
      and balloon.at == at
      and balloon.aim.wind == wind
      and balloon.stage is :drifting
  }

  if not at.tile().is_on_map() { return none }
  field = try pilot.choose_field(fields, at, wind)
  Balloon { at, aim: Aim { field, from: at, wind } }
}

// The gate of her field, once she has picked one.
pub fn Balloon.gate(self, fields: [Field]) -> Gate? {
  if @stage is :drifting { none } else { fields[@aim.field].gate }
}

// Flies for the tick that ends at `now`.
pub fn Balloon.fly(edit self, fields: [Field], wind: Wind, now: Ticks) {
  claim if (old self).obeys_pilot(fields) { @obeys_pilot(fields) }

  // While she drifts she goes with the wind, and judges the fields by it.
  claim if old @stage is :drifting and @at != old @at {
    @at == wind.carry(old @at) and @aim.from == @at and @aim.wind == wind
  }

  // She picks her field from where she is. If she goes no further, it's the one that she had in
  // view.
  claim if old @stage is :drifting { @aim.from == @at and (@at != old @at or @aim == old @aim) }

  // She stops drifting only when her fuel is gone, or to stay over the map with a field downwind.
  claim if old @stage is :drifting {
    if can_drift_at(fields, wind.carry(old @at), wind) {
      @at == wind.carry(old @at)
        and @stage == if now < 18 * ticks_per_minute { :drifting } else { :landing }
    } else {
      @at == old @at and @stage is :landing
    }
  }

  // On her way down she never jumps, and all but a little of each step takes her toward her field.
  // A step of 90 is 22.5 m, and the rest is rounding. She's down once she's within a step.
  claim if old @stage is :landing and fields.get(@aim.field) is some(field) {
    is_step_toward(field.area.middle(), old @at, @at, is_last: @stage is :down(_))
  }

  // Each tick uses up one of the steps that are left, and she touches down on the last.
  claim if old @stage is :landing and fields.get(@aim.field) is some(field) {
    steps_down(old @at, field.area.middle())
      == 1 + if @stage is :down(_) { 0 } else { steps_down(@at, field.area.middle()) }
  }

  // She never drifts on without fuel, changes her mind about a field or takes off again.
  claim if now >= fuel_time { @stage is not :drifting }
  claim if old @stage is not :drifting { @aim == old @aim and @stage is not :drifting }
  claim if old @stage is :down(_) { self == old self }
  claim if old @stage is not :down(_) and @stage is :down(time) { time == now }

  match @stage {
    :drifting => @drift(fields, wind, now)
    :landing => @approach(fields[@aim.field].area.middle(), now)
    :down(_) => {}
  }
}

// The balloon after `fly`, for callers' claims to name.
pub fn Balloon.flown(self, fields: [Field], wind: Wind, now: Ticks) -> Balloon {
  var balloon = copy self
  balloon.fly(fields, wind, now)
  balloon
}

spec fn is_step_toward(target: Point, from: Point, to: Point, is_last: Bool) -> Bool {
  if from.distance_to(target) <= 90 {
    is_last and to == target
  } else {
    not is_last
      and from.distance_to(to) <= 90
      and to.distance_to(target) <= from.distance_to(target) - 88
  }
}

// If the wind would carry her past her last field, she takes that field while she can.
fn Balloon.drift(edit self, fields: [Field], wind: Wind, now: Ticks) {
  if Balloon.aloft(fields, wind.carry(@at), wind) is some(onward) {
    self = onward
    if now >= fuel_time { @stage = :landing }
  } else {
    @stage = :landing
  }
}

fn Balloon.approach(edit self, target: Point, now: Ticks) {
  require @stage is :landing
  claim is_step_toward(target, old @at, @at, is_last: @stage is :down(_))
  claim steps_down(old @at, target)
    == 1 + if @stage is :down(_) { 0 } else { steps_down(@at, target) }
  claim @aim == old @aim and (@stage is :landing or @stage == :down(now))

  if next_in_the_air(@at, target) is some(next) {
    @at = next
  } else {
    @at = target
    @stage = :down(now)
  }
}

// Where a tick of her way down takes her, or none if she touches down in it.
fn next_in_the_air(from: Point, target: Point) -> Point? {
  claim is_step_toward(target, from, result else target, is_last: result is none)

  distance = from.distance_to(target)
  if distance <= approach_step { return none }
  proof a_rounded_step_is_nearly_exact(target.x - from.x, target.y - from.y, distance)
  Point {
    x: from.x + (target.x - from.x) * approach_step / distance,
    y: from.y + (target.y - from.y) * approach_step / distance,
  }
}

// How long until she touches down. Each step is rounded, so dividing the distance isn't exact.
pub fn Balloon.time_to_land(self, fields: [Field]) -> Ticks {
  require @stage is :landing
  claim terminates
  claim result == steps_down(@at, fields[@aim.field].area.middle())

  target = fields[@aim.field].area.middle()
  var at = @at, time: Ticks = 1
  while next_in_the_air(at, target) is some(next) {
    invariant time - 1 + steps_down(at, target) == steps_down(@at, target)
    decreases at.distance_to(target)

    at = next
    time += 1
  }

  time
}

// How many ticks her way down takes from here, counting the one in which she touches down.
pub spec fn steps_down(from: Point, target: Point) -> Int {
  decreases if next_in_the_air(from, target) is none { 0 } else { from.distance_to(target) }
  claim result >= 1

  if next_in_the_air(from, target) is some(next) { 1 + steps_down(next, target) } else { 1 }
}
