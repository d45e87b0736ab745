// Everything that's settled before a chase begins.
import random { Rng }
import ./balloon { Balloon, fuel_time }
import ./country { Country, Field }
import ./fairness
import ./grid { Tile, columns }
import ./mapmaker
import ./weather { Weather, launch_level }

pub data Setting { country: Country, weather: Weather, balloon: Balloon, van_start: Tile }

// A map's number decides all of it, so that a chase can be played again or shared. It's always
// possible to be there when she lands.
pub fn Setting.new(map_number: u32) -> Setting {
  claim result.balloon.obeys_pilot(result.country.fields) and result.balloon.stage is :drifting
  claim result.balloon.aim.wind == result.weather.wind_at(launch_level, 0)
  claim result.country.has_gates_in_reach_of(result.van_start)

  var rng = random.new(map_number)
  loop {
    if draft(edit rng) is some(setting) and fairness.winning_calls(setting) is not none {
      return setting
    }
  }
}

// She takes off from a field at one side of the map, with the van at its gate, in a wind that blows
// toward the middle. Returns none if that doesn't work out in this country.
fn draft(edit rng: Rng) -> Setting? {
  country = mapmaker.make(edit rng)
  field = try rng.choice(country.fields.filter(field => is_launch_site(field)))
  gate = try field.gate
  launch = field.area.middle()
  weather = Weather.new(launch.bearing_to(grid.whole_map.middle()), fuel_time, edit rng)
  balloon = try Balloon.aloft(country.fields, launch, weather.wind_at(launch_level, 0))
  Setting { country, weather, balloon, van_start: gate.lane }
}

fn is_launch_site(field: Field) -> Bool {
  x = field.area.middle().tile().x
  field.gate is not none and (x < 5 or x >= columns - 5)
}
