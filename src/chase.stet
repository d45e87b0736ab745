// One chase, from start to finish. It knows nothing about the screen or the real clock.
part proofs/chase

import ./balloon { Balloon, Stage, can_drift_at, drift_has_no_gaps, fuel_time, steps_down }
import ./country { Country, Gate, a_step_joins, gates_stay_in_reach, is_road_step }
import ./forecast { CallMark, Forecast, Knowledge, Landing }
import ./game_time { Ticks, ticks_per_minute }
import ./grid { Direction, Point, Tile }
import ./radio { Call, Radio, Refusal, Request }
import ./reports { Reports }
import ./setting { Setting }
import ./van { Van }
import ./weather { Level, Weather, level_count }
import ./wind { Wind }

// The last thing that she had to tell the crew.
pub type News =
  | launched
  | agreed(Call)
  | refused(Refusal)
  | leveled(Level)
  | wind_shifted(Wind)
  | low_on_fuel
  | out_of_fields
  | call_given_back
  | landed

pub type Chase {
  pub readonly country: Country,
  // This is private, so that neither the screen nor the forecast can look ahead.
  weather: Weather,
  pub readonly now: Ticks = 0,
  pub readonly balloon: Balloon,
  pub readonly van: Van,
  pub readonly radio: Radio = Radio.new(),
  // How many calls she has agreed to, including any that was given back.
  calls_agreed: Size = 0,
  pub readonly reports: Reports,
  pub readonly news: News = :launched,
  // Where the balloon has been at each tick of its flight, and each tile that the van has been on.
  pub readonly flight: List<Point>,
  pub readonly drive: List<Tile>,
  // When the van got to the tile that it's on.
  pub readonly van_arrived_at: Ticks = 0,
}
  // No report gives away a wind that's still to come.
  claim @reports.are_history(@weather, @now)
  // Nor is one made out of turn, which would give away the wind that's blowing now.
  claim every level in 0..level_count {
    reports.is_due(@radio, level, @reports.latest[level].made_at)
  }
  // Nor is one missed. Each is from the office's last round or later, and hers is from her last.
  claim if @balloon.stage is :drifting {
    every level in 0..level_count {
      @now - @reports.latest[level].made_at <= @now % (8 * ticks_per_minute)
    }
  }
  claim if @balloon.stage is :drifting {
    @now - @reports.latest[@radio.level_at(@now)].made_at <= @now % (2 * ticks_per_minute)
  }
  // She only agrees to a call that's due before her fuel runs low.
  claim every call in @radio.calls { call.due_at() < fuel_time }
  // A call that's given back never buys a fourth.
  claim @calls_agreed <= 3
  claim if @balloon.stage is :drifting { @calls_agreed == @radio.calls.size }
  claim if @balloon.stage is :down(touchdown) { touchdown <= @now }
  // She has picked a field by the time that the fuel gauge is empty.
  claim if @balloon.stage is :drifting { @now < 18 * ticks_per_minute }
  // She only ever makes for the nearest clear field downwind that has a gate.
  claim @balloon.obeys_pilot(@country.fields)
  // She never comes down among crops, sheep, trees or reeds, or where the van can't get in.
  claim if @balloon.stage is :down(_) {
    any field in @country.fields {
      @balloon.at == field.area.middle() and field.cover is :grass and field.gate is not none
    }
  }
  // Wherever the van has got to, it can still be driven to every gate.
  claim @country.has_gates_in_reach_of(@van.at)
  // So she's never left standing where no road leads.
  claim if @balloon.stage is not :drifting {
    @country.fields[@balloon.aim.field].gate is some(gate) and @country.joins(@van.at, gate.lane)
  }
  // Each track ends where its traveler is now, and hers has a place for every tick in the air.
  claim @flight.last() == some(@balloon.at) and @drive.last() == some(@van.at)
  claim @flight.size == 1 + if @balloon.stage is :down(touchdown) { touchdown } else { @now }
  // Once she has picked a field, the van can't overshoot its gate.
  claim if @balloon.stage is not :drifting and @is_van_outside_her_field() { not @van.is_moving }
  // The clock stops as soon as she's down and the van is at her gate, whichever comes last.
  claim @van_arrived_at <= @now
  claim if @balloon.stage is :down(touchdown) and @is_van_outside_her_field() {
    @now == max(touchdown, @van_arrived_at)
  }

spec fn Chase.is_van_outside_her_field(self) -> Bool {
  @country.fields.get(@balloon.aim.field)?.gate is some(gate) and gate.lane == @van.at
}

pub fn Chase.new(take setting: Setting) -> Chase {
  proved require setting.balloon.obeys_pilot(setting.country.fields)
  proved require setting.balloon.stage is :drifting
  proved require setting.country.has_gates_in_reach_of(setting.van_start)
  claim result.now == 0 and result.radio.calls.is_empty() and result.country == setting.country
  claim result.weather == setting.weather and result.balloon == setting.balloon
  claim result.radio == Radio.new() and not result.van.is_moving and result.van.delay == 0
  claim result.flight == [setting.balloon.at] and result.drive == [setting.van_start]

  Setting { country, weather, balloon, van_start } = take setting
  reports = Reports.at_launch(weather)
  Chase {
    flight: [balloon.at],
    drive: [van_start],
    country,
    weather,
    balloon,
    reports,
    van: Van.new(van_start, :east),
  }
}

// Once it's at her gate the van stays there, so that a key that's held down can't overshoot it.
pub fn Chase.steer(edit self, direction: Direction) {
  claim @only_orders_differ(old self) and @radio == old @radio
  claim if not @is_van_at_gate() and is_road_step(@country, @van.at, @van.at.toward(direction)) {
    @van.course(@country) == some(direction)
  } else {
    @van.course(@country) == (old @van).course(@country) and @van.is_moving == old @van.is_moving
  }

  // A key for a turn further on is kept for later.
  claim if @van.is_moving { @van.next_turn == some(direction) }

  if not @is_van_at_gate() { @van.steer(@country, direction) }
}

pub fn Chase.brake(edit self) {
  claim @only_orders_differ(old self) and @radio == old @radio and not @van.is_moving

  @van.stop()
}

// A key moves nothing by itself, and doesn't touch the clock, the reports or the tracks.
spec fn Chase.only_orders_differ(self, before: Chase) -> Bool {
  @now == before.now
    and @balloon == before.balloon
    and @reports == before.reports
    and @van.at == before.van.at
    and @van.delay == before.van.delay
    and @van_arrived_at == before.van_arrived_at
    and @flight == before.flight
    and @drive == before.drive
    and @country == before.country
    and @weather == before.weather
}

// Asks her to change height. Her answer is in `news`.
pub fn Chase.call(edit self, request: Request) {
  spec is_allowed = (old self).allows_call(request)
  claim if is_allowed {
    @radio.calls.size == old @radio.calls.size + 1
  } else {
    @radio == old @radio
  }

  claim if is_allowed {
    every time: Ticks {
      @radio.level_at(time)
        == (old @radio).level_at(time)
          + if radio.has_two_minutes_passed(@now, time) { request.step } else { 0 }
    }
  }

  claim @only_orders_differ(old self) and @van == old @van

  @radio = @radio_after(request) catch refusal {
    @news = :refused(refusal)
    return
  }

  @calls_agreed += 1
  @news = :agreed(@radio.calls[@radio.calls.size - 1])
}

pub fn Chase.would_refuse(self, request: Request) -> Bool {
  claim result == not @allows_call(request)

  _ = @radio_after(request) catch _ { return true }
  false
}

// The radio with this call made. It fails with her reason if she refuses.
fn Chase.radio_after(self, request: Request) -> Radio {
  // She may have picked a field well before her fuel ran low, and she holds no level after that.
  if @balloon.stage is not :drifting { fail Refusal.too_late }
  var called = copy @radio
  called.call(request, @now, deadline: fuel_time)
  called
}

pub spec fn Chase.allows_call(self, request: Request) -> Bool {
  @balloon.stage is :drifting and @radio.allows(request, @now, fuel_time)
}

// The chase as it would be after `call`.
pub fn Chase.after_call(self, request: Request) -> Chase {
  var chase = copy self
  chase.call(request)
  chase
}

pub fn Chase.tick(edit self) {
  // She flies in the real wind at the height that the calls have put her at. Nothing else moves her
  // or holds her up, so all that `fly` claims is true of the chase.
  spec real_wind = (old @weather).wind_at((old @radio).level_at(old @now), old @now)
  claim @balloon == (old @balloon).flown(@country.fields, real_wind, @now)

  // As she picks her field, the calls that stay spent are just those that she has acted on. This
  // last tick was flown at the height that she was at when it began.
  claim if old @balloon.stage is :drifting and @balloon.stage is not :drifting {
    @radio.calls
      == (old @radio).calls.filter(call => radio.has_two_minutes_passed(call.made_at, old @now))
  } else {
    @radio == old @radio
  }

  claim @country == old @country and @weather == old @weather

  // The clock runs until they meet, and her touchdown is on that clock.
  claim if (old self).has_met() { self == old self } else { @now == old @now + 1 }
  claim if @balloon.stage is :down(touchdown) {
    if old @balloon.stage is :down(before) { touchdown == before } else { touchdown == @now }
  }

  // The countdown always points to the same moment, and that's when she touches down.
  claim if old @balloon.stage is :landing {
    (old self).countdown_ends_at()
      == if @balloon.stage is :down(touchdown) { touchdown } else { @countdown_ends_at() }
  }

  // The van only moves by driving.
  claim @van.at == old @van.at
    or (old @van.delay <= 1 and is_road_step(@country, old @van.at, @van.at))
  claim if not old @van.is_moving { @van.at == old @van.at }
  claim if old @van.delay <= 1 and (old @van).course(@country) is some(way) {
    @van.at == (old @van.at).toward(way)
  }

  // Each tile takes its full time, and no longer.
  claim if @van.at != old @van.at { @van.delay == van.crossing_time(@country, @van.at) }
  claim if @van.at == old @van.at and @now != old @now { @van.delay == max(old @van.delay - 1, 0) }

  // An order isn't forgotten while the van is still crossing its tile.
  claim if old @van.delay > 1 and not @is_van_at_gate() {
    @van.course(@country) == (old @van).course(@country)
      and @van.next_turn == old @van.next_turn
      and @van.is_moving == old @van.is_moving
  }

  // The reports that are due arrive, and no others.
  claim every level in 0..level_count {
    if @balloon.stage is :drifting and reports.is_due(@radio, level, @now) {
      @reports.latest[level].made_at == @now
    } else {
      @reports.latest[level] == (old @reports).latest[level]
    }
  }

  // The tracks record every move, and nothing else.
  claim @flight
    == if old @balloon.stage is :down(_) { old @flight } else { old @flight + [@balloon.at] }
  claim if @van.at == old @van.at {
    @drive == old @drive and @van_arrived_at == old @van_arrived_at
  } else {
    @drive == old @drive + [@van.at] and @van_arrived_at == @now
  }

  // Her wait only grows while she's standing in the field without the van.
  claim @wait()
    == (old self).wait()
      + if old @balloon.stage is :down(_) and not (old self).has_met() { 1 } else { 0 }

  if @has_met() { return }
  (stage, level) = (@balloon.stage, @radio.level_at(@now))
  reported = @reports.latest[level].wind
  wind = @weather.wind_at(level, @now)
  @now += 1
  @balloon.fly(@country.fields, wind, @now)
  @van.tick(@country)
  proof a_step_joins(@country, old @van.at, @van.at)
  proof gates_stay_in_reach(@country, old @van.at, @van.at)
  if @balloon.gate(@country.fields)?.lane == some(@van.at) { @van.stop() }
  if @balloon.stage is :drifting {
    her_level = @radio.level_at(@now)
    @reports.listen(@weather, @now, her_level, is_new_level: her_level != level)
  } else if stage is :drifting {
    @radio.give_back_unused(@now)
  }

  if stage is not :down(_) { @flight.push(@balloon.at) }
  if @drive.last() != some(@van.at) {
    @drive.push(@van.at)
    @van_arrived_at = @now
  }

  if @news_since(stage, level, reported) is some(news) { @news = news }
}

// What there is to tell, given her stage, her level and its reported wind a tick ago.
fn Chase.news_since(self, stage: Stage, level: Level, reported: Wind) -> News? {
  (new_level, latest) = (@radio.level_at(@now), @reports.latest[level].wind)
  is_answering = @radio.pending(@now) is not none
  match (stage, @balloon.stage) {
    (:drifting, :drifting) if new_level != level => :leveled(new_level)
    (:drifting, :drifting) if latest != reported and not is_answering => :wind_shifted(latest)
    (:drifting, :landing) if @radio.calls.size < @calls_agreed => :call_given_back
    (:drifting, :landing) => if @now >= fuel_time { :low_on_fuel } else { :out_of_fields }
    (:landing, :down(_)) => :landed
    else => none
  }
}

// The gate of her field, once she has picked one.
pub fn Chase.meeting_gate(self) -> Gate? { @balloon.gate(@country.fields) }

pub fn Chase.is_van_at_gate(self) -> Bool { @meeting_gate()?.lane == some(@van.at) }

// The chase is over once she's down and the van is at her gate, whichever comes last.
pub fn Chase.has_met(self) -> Bool {
  claim result
    == (@balloon.stage is :down(_)
      and @country.fields[@balloon.aim.field].gate is some(gate)
      and gate.lane == @van.at)

  @balloon.stage is :down(_) and @is_van_at_gate()
}

// How long until she touches down, while she's on her way to the field that she has picked.
pub fn Chase.countdown(self) -> Ticks {
  require @balloon.stage is :landing
  claim result >= 1 and @now + result == @countdown_ends_at()

  @balloon.time_to_land(@country.fields)
}

spec fn Chase.countdown_ends_at(self) -> Int {
  @now + steps_down(@balloon.at, @country.fields[@balloon.aim.field].area.middle())
}

// Where and when she touches down, once she has picked a field.
pub fn Chase.certain_landing(self) -> Landing? {
  touchdown = match @balloon.stage {
    :drifting => return none
    :landing => @now + @countdown()
    :down(time) => time
  }

  Landing { field: @balloon.aim.field, touchdown }
}

// How long she has stood in her field.
pub fn Chase.wait(self) -> Ticks {
  claim if @balloon.stage is not :down(_) { result == 0 }

  // What's scored is the time from her touchdown until the van arrived, or nothing if it was early.
  claim if @balloon.stage is :down(touchdown) {
    result == if @has_met() { max(@van_arrived_at - touchdown, 0) } else { @now - touchdown }
  }

  if @balloon.stage is :down(touchdown) { @now - touchdown } else { 0 }
}

// There's nothing to forecast once she has picked a field.
pub fn Chase.forecast(self) -> Forecast? {
  claim if result is some(made) {
    every chance in made.chances { forecast.is_fit_to_land_in(@country.fields, chance.field) }
  }

  // A guess never passes for a fact.
  claim if result is some(made) {
    every chance in made.chances { chance.percent <= 95 }
  }

  if @balloon.stage is not :drifting { return none }
  forecast.make(@country.fields, @knowledge())
}

// Where the call that's still to take effect will do so, and whether it may be too late, as far as
// the crew can tell.
pub fn Chase.call_mark(self) -> CallMark? {
  claim (result is not none)
    == (@balloon.stage is :drifting
      and any call in @radio.calls { not radio.has_two_minutes_passed(call.made_at, @now) })
  claim if result is some(mark) {
    0 <= mark.tile.x < grid.columns and 0 <= mark.tile.y < grid.rows
  }

  if @balloon.stage is :drifting { forecast.call_mark(@country.fields, @knowledge()) } else { none }
}

fn Chase.knowledge(self) -> Knowledge {
  Knowledge { now: @now, position: @balloon.at, radio: @radio, reports: @reports }
}
