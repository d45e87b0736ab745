// Lemmas about the forecast, and about a call's mark and its warning.
part of chase

// Whatever the real winds are, or are going to be, the same reports give the same forecast, mark
// and warning.
pub proof fn forecast_uses_only_reports(a: Chase, b: Chase) {
  require a.reports == b.reports and a.radio == b.radio and a.now == b.now
  require a.country == b.country and a.balloon.at == b.balloon.at
  require a.balloon.stage == b.balloon.stage

  claim a.forecast() == b.forecast()
  claim a.call_mark() == b.call_mark()
}

// A call that she agrees to is marked at once, with its own arrow, and any other changes no mark.
pub proof fn only_an_agreed_call_is_marked(chase: Chase, request: Request) {
  claim if chase.allows_call(request) {
    chase.after_call(request).call_mark()?.request == some(request)
  } else {
    chase.after_call(request).call_mark() == chase.call_mark()
  }
}

// A tick that begins with a call still to take effect, `wait` ticks later.
data TickWithCall { mark: CallMark, wait: Int, wind: Wind, after: Chase }

// Returns none unless a call is marked, and she's really in the wind that was reported.
fn tick_in_reported_wind(before: Chase) -> TickWithCall? {
  claim (result is not none)
    == (before.call_mark() is not none
      and reported_wind(before)
        == before.weather.wind_at(before.radio.level_at(before.now), before.now))

  mark = try before.call_mark()
  call = try before.radio.pending(before.now)
  wind = before.weather.wind_at(before.radio.level_at(before.now), before.now)
  if reported_wind(before) != wind { return none }
  var after = copy before
  after.tick()
  TickWithCall { mark, wait: call.due_at() - before.now, wind, after }
}

fn reported_wind(chase: Chase) -> Wind {
  chase.reports.latest[chase.radio.level_at(chase.now)].wind
}

// The next two are lemmas too, so nothing calls them. They're ordinary functions because they have
// to run `tick`, and a proof can't make a call that edits. Each returns whether its rule held, and
// `claim result` says that it always does.

// While she drifts in the wind that was reported, the mark stays on its tile until the call takes
// effect, and then that's where she is. Its warning doesn't change either.
pub fn mark_is_right_while_the_report_holds(before: Chase) -> Bool {
  claim result

  TickWithCall { mark, wait, wind, after } = tick_in_reported_wind(before) else return true
  if after.balloon.stage is not :drifting { return true }
  if wait == 1 { return after.balloon.at.tile() == mark.tile }
  reported_wind(after) != wind or after.call_mark() == mark
}

// In the wind that was reported, she never gives a call back without the warning, and never acts on
// one that has it.
pub fn warning_is_right_while_the_report_holds(before: Chase) -> Bool {
  claim result

  TickWithCall { mark, wait, wind, after } = tick_in_reported_wind(before) else return true
  prove mark.may_be_too_late
    == not can_drift_at(before.country.fields, wind.carry_for(wait, before.balloon.at), wind)
  prove (after.balloon.stage is :drifting)
    == can_drift_at(before.country.fields, wind.carry(before.balloon.at), wind)
  proof drift_has_no_gaps(before.country.fields, before.balloon.at, wind, wait)
  if after.balloon.stage is not :drifting { return mark.may_be_too_late }
  wait > 1 or not mark.may_be_too_late
}
