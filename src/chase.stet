// One chase, from start to finish. It knows nothing about the screen or the real clock.
import ./balloon { Balloon }
import ./country { Country, Gate }
import ./game_time { Ticks }
import ./grid { Direction }
import ./setting { Setting }
import ./van { Van }
import ./weather { Weather, launch_level }

pub type Chase {
  pub readonly country: Country,
  // This is private, so that neither the screen nor the forecast can look ahead.
  weather: Weather,
  pub readonly now: Ticks = 0,
  pub readonly balloon: Balloon,
  pub readonly van: Van,
}
  // She only ever makes for the nearest clear field downwind that has a gate.
  claim @balloon.obeys_pilot(@country.fields)
  // She never comes down among crops, sheep, trees or reeds, or where the van can't get in.
  claim if @balloon.stage is :down(_) {
    any field in @country.fields {
      @balloon.at == field.area.middle() and field.cover is :grass and field.gate is not none
    }
  }

pub fn Chase.new(take setting: Setting) -> Chase {
  proved require setting.balloon.obeys_pilot(setting.country.fields)
  proved require setting.balloon.stage is :drifting

  Setting { country, weather, balloon, van_start } = take setting
  Chase { country, weather, balloon, van: Van.new(van_start, :east) }
}

pub fn Chase.steer(edit self, direction: Direction) { @van.steer(@country, direction) }

pub fn Chase.brake(edit self) { @van.stop() }

pub fn Chase.tick(edit self) {
  wind = @weather.wind_at(launch_level, @now)
  @now += 1
  @balloon.fly(@country.fields, wind, @now)
  @van.tick(@country)
}

// The gate of her field, once she has picked one.
pub fn Chase.meeting_gate(self) -> Gate? {
  if @balloon.stage is :drifting { none } else { @country.fields[@balloon.choice.field].gate }
}
