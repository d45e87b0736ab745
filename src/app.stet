// The state of the program. This module knows nothing about the screen.
import random
import ./country { Country }
import ./mapmaker

// A map's number decides everything about it, so that it can be played again or shared.
pub type App { pub readonly map_number: u32, pub readonly country: Country }

pub fn App.new(map_number: u32) -> App {
  var rng = random.new(map_number)
  App { map_number, country: mapmaker.make(edit rng) }
}
