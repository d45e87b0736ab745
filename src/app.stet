// The state of the program around the chase. This module knows nothing about the screen.
import ./chase { Chase }
import ./setting { Setting }

pub type App { pub readonly map_number: u32, pub chase: Chase }

pub fn App.new(map_number: u32) -> App {
  App { map_number, chase: Chase.new(Setting.new(map_number)) }
}
