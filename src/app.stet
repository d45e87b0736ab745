// The state of the program around the chase. This module knows nothing about the screen.
import ./chase { Chase }
import ./forecast { Forecast }
import ./grid { Direction }
import ./radio { Request }
import ./setting { Setting }

pub type App {
  pub readonly map_number: u32,
  pub readonly chase: Chase,
  // The chase's forecast. It's kept here because the view runs several times for each tick.
  pub readonly forecast: Forecast?,
}

pub fn App.new(map_number: u32) -> App {
  chase = Chase.new(Setting.new(map_number))
  App { map_number, forecast: chase.forecast(), chase }
}

pub fn App.steer(edit self, direction: Direction) { @chase.steer(direction) }

pub fn App.brake(edit self) { @chase.brake() }

pub fn App.call(edit self, request: Request) {
  @chase.call(request)
  @forecast = @chase.forecast()
}

pub fn App.tick(edit self) {
  @chase.tick()
  @forecast = @chase.forecast()
}
