// Judges whether a chase can be won, knowing the weather in advance.
import ./balloon { fuel_time }
import ./game_time { Ticks }
import ./radio { Radio, Request }
import ./routes
import ./setting { Setting }
import ./trip { Trip }
import ./van { Van }

// Time in hand, since a player doesn't take every turn perfectly. It's 1:55. Even a tick more or
// less would change the map that some numbers deal.
const spare_time = 115 / game_time.seconds_per_tick

// Returns calls that let the van reach her gate before she lands, if it finds any. It tries no
// call, one call, and the same call twice running.
pub fn winning_calls(setting: Setting) -> Radio? {
  var candidates: List<Radio> = [Radio.new()]
  for start in 0..fuel_time by radio.delay {
    for request in Request.all {
      var called = Radio.new()
      for time in [start, start + radio.delay] {
        called.call(request, time, fuel_time) catch _ { break }  // She'd refuse this one.
        candidates.push(called)
      }
    }
  }

  candidates.first_where(called => is_van_in_time(setting, called))
}

fn is_van_in_time(setting: Setting, called: Radio) -> Bool {
  country = setting.country
  var balloon = copy setting.balloon, now: Ticks = 0
  while balloon.stage is not :down(_) {
    balloon.fly(country.fields, setting.weather.wind_at(called.level_at(now), now), now + 1)
    now += 1
  }

  gate = country.fields[balloon.aim.field].landing_gate()
  route = routes.quickest(country, setting.van_start, gate.lane)
    else panic("every gate is on the network")
  Trip.along(country, Van.new(setting.van_start, :east), 0, route).arrival + spare_time <= now
}
