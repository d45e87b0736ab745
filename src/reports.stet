// What the crew has been told about the winds.
import ./game_time { Ticks, ticks_per_minute }
import ./radio { Radio }
import ./weather { Level, Weather, level_count }
import ./wind { Wind }

// She reports the wind at her own height, and the weather office reports every height.
const pilot_interval = 2 * ticks_per_minute
const office_interval = 8 * ticks_per_minute

pub data Report { wind: Wind, made_at: Ticks }

// The latest report for each level.
pub type Reports { pub readonly latest: [Report; level_count] }

// Each report is a wind that really blew at its level, at a time that has already come.
pub spec fn Reports.are_history(self, weather: Weather, now: Ticks) -> Bool {
  every level in 0..level_count {
    @latest[level].made_at <= now
      and @latest[level].wind == weather.wind_at(level, @latest[level].made_at)
  }
}

// Whether the crew hears about this level at this time, if she's still drifting.
pub spec fn is_due(radio: Radio, level: Int, time: Ticks) -> Bool {
  is_multiple_of_minutes(time, 8)
    or (radio.level_at(time) == level
      and (is_multiple_of_minutes(time, 2) or radio.level_at(time - 1) != level))
}

spec fn is_multiple_of_minutes(time: Int, minutes: Int) -> Bool {
  time * game_time.seconds_per_tick % (60 * minutes) == 0
}

pub fn Reports.at_launch(weather: Weather) -> Reports {
  claim result.are_history(weather, 0)

  Reports { latest: measure_all(weather, 0) }
}

fn measure(weather: Weather, level: Level, now: Ticks) -> Report {
  Report { wind: weather.wind_at(level, now), made_at: now }
}

fn measure_all(weather: Weather, now: Ticks) -> [Report; level_count] {
  var reports = [measure(weather, 0, now); level_count]
  for level in 1..level_count { reports[level] = measure(weather, level, now) }
  reports
}

// Takes the reports that are due. She also gives one as soon as she gets to a new level.
pub fn Reports.listen(
  edit self,
  weather: Weather,
  now: Ticks,
  her_level: Level,
  is_new_level: Bool,
) {
  claim if (old self).are_history(weather, now) { @are_history(weather, now) }
  claim every level in 0..level_count {
    if is_multiple_of_minutes(now, 8)
        or (level == her_level and (is_new_level or is_multiple_of_minutes(now, 2))) {
      @latest[level].made_at == now and @latest[level].wind == weather.wind_at(level, now)
    } else {
      @latest[level] == (old @latest)[level]
    }
  }

  if now % office_interval == 0 {
    @latest = measure_all(weather, now)
  } else if is_new_level or now % pilot_interval == 0 {
    @latest[her_level] = measure(weather, her_level, now)
  }
}
