// The state of the program around the chase. This module knows nothing about the screen.
import ./chase { Chase }
import ./forecast { Forecast }
import ./grid { Direction, Tile }
import ./plan { Plan }
import ./radio { Request }
import ./setting { Setting }
import ./trip { Trip, driving_keeps_to_the_times, times_hold }

// In `ready` the player can study the map, and the clock starts with their first order.
pub type Mode = ready | running | paused

pub type App {
  pub readonly map_number: u32,
  pub readonly chase: Chase,
  // The chase's forecast. It's kept here because the view runs several times for each tick.
  pub readonly forecast: Forecast?,
  pub readonly mode: Mode = :ready,
  // It's none unless the plan is open.
  pub readonly plan: Plan? = none,
  // The lane outside the gate whose route the player last kept.
  kept_gate: Tile? = none,
  pub is_fast: Bool = false,
  pub shows_help: Bool = false,
}
  // The forecast on the screen is never out of date.
  claim @forecast == @chase.forecast()
  // Nor is the plan, since nothing happens to the chase while it's open.
  claim if @plan is some(plan) { plan.previews(@chase) }

pub fn App.new(map_number: u32) -> App {
  chase = Chase.new(Setting.new(map_number))
  App { map_number, forecast: chase.forecast(), chase }
}

// The number is short enough to pass on.
pub fn random_map_number() -> u32 { u32(Random.below(100_000)) }

pub fn App.is_clock_running(self) -> Bool {
  claim if @plan is not none { not result }

  @mode is :running and not @shows_help and @plan is none and not @chase.has_met()
}

pub fn App.toggle_pause(edit self) {
  @mode = if @mode is :running { :paused } else { :running }
}

// Any order starts the clock, if it was stopped.
pub fn App.steer(edit self, direction: Direction) {
  require @plan is none

  @mode = :running
  @chase.steer(direction)
}

pub fn App.brake(edit self) {
  require @plan is none

  @mode = :running
  @chase.brake()
}

pub fn App.call(edit self, request: Request) {
  require @plan is none
  claim @chase == (old @chase).after_call(request) and @mode is :running

  @mode = :running
  @chase.call(request)
  @forecast = @chase.forecast()
}

pub fn App.tick(edit self) {
  require @plan is none

  // Following a route gets the van there just when it said, and no drive is quicker.
  claim if not (old @chase).has_met() {
    times_hold(@chase.country, old @chase.van, @chase.van, old @chase.now)
  }

  @chase.tick()
  prove if not (old @chase).has_met() {
    times_hold(@chase.country, old @chase.van, @chase.van, old @chase.now)
  } by {
    driving_keeps_to_the_times(@chase.country, old @chase.van, @chase.van, old @chase.now)
  }

  @forecast = @chase.forecast()
}

pub fn App.open_plan(edit self) {
  claim @only_plan_differs(old self) and @plan?.choice == some(:no_call)

  @plan = Plan.new(@chase)
}

pub fn App.close_plan(edit self) {
  claim @only_plan_differs(old self) and @plan is none

  @plan = none
}

spec fn App.only_plan_differs(self, before: App) -> Bool { self == App { ..before, plan: @plan } }

// In the plan, up and down select a choice, and left and right select a field.
pub fn App.select(edit self, direction: Direction) {
  claim @only_plan_differs(old self)

  edit plan = @plan else panic("the plan is open")
  match direction {
    :north | :south => plan.move_choice(direction.dy)
    :east | :west => plan.move_row(direction.dx)
  }
}

// Closes the plan, keeps its route, and makes the call that was selected, if any.
pub fn App.follow_plan(edit self) {
  // The forecast that follows is the one that the plan showed.
  claim old @plan is some(shown) and @plan is none and @forecast == shown.forecast()

  // So is the mark.
  claim old @plan is some(shown)
    and @chase.call_mark() == shown.choice.made_in(old @chase).call_mark()
  claim if old @plan?.choice.request is some(request) {
    @chase == (old @chase).after_call(request) and @mode is :running
  } else {
    @chase == old @chase and @mode == old @mode
  }

  plan = @plan.take() else panic("the plan is open")
  if plan.trip() is some(trip) { @kept_gate = trip.goal() }
  if plan.choice.request is some(request) { @call(request) }
}

// The kept route, from where the van is now. Once she has picked a field, it leads to her gate.
pub fn App.route(self) -> Trip? {
  claim (result is none) == (@kept_gate is none)
  claim if result is some(trip) and @kept_gate is some(kept) {
    trip.is_quickest(
      @chase.country,
      @chase.van,
      @chase.now,
      if @chase.meeting_gate() is some(gate) { gate.lane } else { kept },
    )
  }

  kept = try @kept_gate
  Trip.quickest(@chase.country, @chase.van, @chase.now, @chase.meeting_gate()?.lane else kept)
}
