// The landing forecast. It flies a fan of imaginary balloons on the reported winds, each with its
// own guess at how those are wrong, and counts where they come down.
//
// Nothing that it's given holds the real weather. That's why it takes her position and not the
// Balloon, whose field in view was chosen by a wind that may not have been reported.
import ./balloon { Balloon, fuel_time }
import ./country { Field }
import ./game_time { Ticks, ticks_per_minute }
import ./grid { Point, Tile }
import ./radio { Radio, Request }
import ./reports { Report, Reports }
import ./wind { Wind }

// What the crew knows.
pub data Knowledge { now: Ticks, position: Point, radio: Radio, reports: Reports }

pub data Chance { field: Size, percent: Int }

pub data Landing { field: Size, touchdown: Ticks }

pub data Forecast {
  // The fields that she may land in, the likeliest first.
  chances: List<Chance>,
  // Where she goes if the reports are exactly right, up to her touchdown.
  track: List<Point>,
  // How each tried flight ends, if it reaches a field. The first is the one that flies `track`.
  landings: List<Landing>,
}

// How wrong one balloon takes the reports to be. `turn` is in standard deviations, and `pace`
// multiplies the speed.
data Guess { turn: F64, pace: F64 }

// These turns cut a bell curve into equally likely parts. The first guess trusts the reports.
const turns: List<F64> = [0.0, -0.28, 0.28, -0.59, 0.59, -0.97, 0.97, -1.59, 1.59]
const paces: List<F64> = [1.0, 0.92, 1.08]
const guesses = turns.flat_map(turn => paces.map(pace => Guess { turn, pace }))

// Even if every trial agrees, the wind may change, so 100% is kept for a field that she has picked.
const highest_percent = 95

data Trial { field: Size, track: List<Point> }

// Returns none if no guess leaves her a field to land in.
pub fn make(fields: [Field], known: Knowledge) -> Forecast? {
  // It never sends the crew to a field that she couldn't land in.
  claim if result is some(made) {
    every chance in made.chances { is_fit_to_land_in(fields, chance.field) }
  }

  claim if result is some(made) {
    every chance in made.chances { chance.percent <= highest_percent }
  }

  trials = guesses.filter_map(guess => fly_trial(fields, known, guess))
  best_guess = try trials.first()
  var counts = Map<Size, Int>()
  for trial in trials {
    invariant every field, _ in counts { is_fit_to_land_in(fields, field) }

    counts.increment(trial.field)
  }

  var chances = counts.map((field, count) => Chance {
    field,
    percent: min(100 * count / trials.size, highest_percent),
  })

  prove every chance in chances { is_fit_to_land_in(fields, chance.field) }
  chances.sort_by(chance => -chance.percent)
  landings =
    trials.map(trial => Landing { field: trial.field, touchdown: known.now + trial.track.size })
  Forecast { chances, track: best_guess.track, landings }
}

pub spec fn is_fit_to_land_in(fields: [Field], index: Int) -> Bool {
  fields.get(index) is some(field) and field.cover is :grass and field.gate is not none
}

fn fly_trial(fields: [Field], known: Knowledge, guess: Guess) -> Trial? {
  // She always gets down, whatever the wind. If she didn't, the game would hang here.
  claim terminates
  claim if result is some(trial) { is_fit_to_land_in(fields, trial.field) }

  var time = known.now, track = List<Point>()
  var balloon = try guessed_balloon(fields, known, guess)
  while balloon.stage is not :down(_) {
    // This is why the field that she ends up in is fit to land in.
    invariant balloon.obeys_pilot(fields)
    decreases (
      if balloon.stage is :drifting { 1 + max(fuel_time - time, 0) } else { 0 },
      if balloon.stage is :landing {
        1 + balloon.at.distance_to(fields[balloon.aim.field].area.middle())
      } else {
        0
      },
    )

    balloon.fly(fields, guessed_wind(known, guess, time), time + 1)
    track.push(balloon.at)
    time += 1
  }

  Trial { field: balloon.aim.field, track }
}

// Her field in view goes by the wind that last carried her, so it's still the old level's as she
// reaches a new one. If that report leads to no field, the new level's will have to do.
fn guessed_balloon(fields: [Field], known: Knowledge, guess: Guess) -> Balloon? {
  claim if result is some(balloon) { balloon.obeys_pilot(fields) }

  last_report = known.reports.latest[known.radio.level_at(max(known.now - 1, 0))]
  Balloon.aloft(fields, known.position, guess.wind(last_report, known.now))
    else Balloon.aloft(fields, known.position, guessed_wind(known, guess, known.now))
}

fn guessed_wind(known: Knowledge, guess: Guess, time: Ticks) -> Wind {
  guess.wind(known.reports.latest[known.radio.level_at(time)], time)
}

fn Guess.wind(self, report: Report, time: Ticks) -> Wind {
  turn = @turn * doubt(time - report.made_at)
  Wind.blowing(report.wind.bearing() + turn, report.wind.kmh() * @pace)
}

// How many degrees a report of this age is typically out by.
fn doubt(age: Int) -> F64 { 5.0 * (F64(age) / F64(ticks_per_minute)).sqrt() }

pub data CallMark { tile: Tile, request: Request, may_be_too_late: Bool }

// Where she'll be when the pending call takes effect, if the report of her wind holds, and whether
// she'd have to pick a field by then. No trial's track is used, since the call stands even if they
// all pick a field first, or find none.
pub fn call_mark(fields: [Field], known: Knowledge) -> CallMark? {
  call = try known.radio.pending(known.now)
  wait = call.due_at() - known.now
  wind = known.reports.latest[known.radio.level_at(known.now)].wind
  place = wind.carry_for(wait, known.position)

  // A steady wind never brings her back over the map, or puts a field downwind again, so it's
  // enough to look at the end. Her fuel doesn't come into it, since she'd have refused the call.
  may_be_too_late = Balloon.aloft(fields, place, wind) is none
  CallMark { tile: place.tile().nearest_on_map(), request: call.request, may_be_too_late }
}
