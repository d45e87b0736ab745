// Judges whether a chase can be won, knowing the weather in advance.
import ./balloon { fuel_time }
import ./game_time { Ticks }
import ./radio { Radio, Request }
import ./routes
import ./setting { Setting }
import ./van

// Time in hand, since a player doesn't take every turn perfectly.
const spare_time = game_time.ticks_per_minute

// Returns calls that let the van reach her gate before she lands, if it finds any. It tries no
// call, one call, and the same call twice running.
pub fn winning_calls(setting: Setting) -> Radio? {
  var plans: List<Radio> = [Radio.new()]
  for start in 0..fuel_time by radio.delay {
    for request in Request.all {
      var plan = Radio.new()
      for time in [start, start + radio.delay] {
        plan.call(request, time, fuel_time) catch _ { break }  // She'd refuse this one.
        plans.push(plan)
      }
    }
  }

  plans.first_where(plan => is_van_in_time(setting, plan))
}

fn is_van_in_time(setting: Setting, plan: Radio) -> Bool {
  country = setting.country
  var balloon = copy setting.balloon, now: Ticks = 0
  while balloon.stage is not :down(_) {
    balloon.fly(country.fields, setting.weather.wind_at(plan.level_at(now), now), now + 1)
    now += 1
  }

  gate = country.fields[balloon.aim.field].landing_gate()
  route = routes.quickest(country, setting.van_start, gate.lane)
    else panic("every gate is on the network")
  route.sum(tile => van.crossing_time(country, tile)) + spare_time <= now
}
