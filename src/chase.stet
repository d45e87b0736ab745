// One chase, from start to finish. It knows nothing about the screen or the real clock.
import random
import ./country { Country }
import ./game_time { Ticks }
import ./grid { Direction, Tile }
import ./mapmaker
import ./van { Van }

pub type Chase { pub readonly country: Country, pub readonly now: Ticks = 0, pub readonly van: Van }

// A map's number decides everything about it, so that it can be played again or shared.
pub fn Chase.new(map_number: u32) -> Chase {
  var rng = random.new(map_number)
  country = mapmaker.make(edit rng)
  gates = country.fields.filter_map(field => field.gate)
  gate = gates.min_by(each => each.lane.x) else panic("a country has gates")
  Chase { country, van: Van.new(gate.lane, :east) }
}

pub fn Chase.steer(edit self, direction: Direction) { @van.steer(@country, direction) }

pub fn Chase.brake(edit self) { @van.stop() }

pub fn Chase.tick(edit self) {
  @now += 1
  @van.tick(@country)
}
