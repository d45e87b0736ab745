// Lemmas about the forecast, and about a call's mark and its warning.
part of chase

// Whatever the real winds are, or are going to be, the same reports give the same forecast, mark
// and warning.
pub proof fn forecast_uses_only_reports(a: Chase, b: Chase) {
  require a.reports == b.reports and a.radio == b.radio and a.now == b.now
  require a.country == b.country and a.balloon.at == b.balloon.at
  require a.balloon.stage == b.balloon.stage

  claim a.forecast() == b.forecast()
  claim a.call_mark() == b.call_mark()
}

// A call that she agrees to is marked at once, with its own arrow, and any other changes no mark.
pub proof fn only_an_agreed_call_is_marked(chase: Chase, request: Request) {
  claim if chase.allows_call(request) {
    chase.after_call(request).call_mark()?.request == some(request)
  } else {
    chase.after_call(request).call_mark() == chase.call_mark()
  }
}

// While she drifts in the wind that was reported, the mark stays on its tile until the call takes
// effect, and then that's where she is. Its warning doesn't change either.
pub fn mark_is_right_while_the_report_holds(before: Chase) -> Bool {
  claim result

  var after = copy before
  after.tick()
  mark = before.call_mark() else return true
  call = before.radio.pending(before.now) else return false
  level = before.radio.level_at(before.now)
  wind = before.weather.wind_at(level, before.now)
  if after.balloon.stage is not :drifting or before.reports.latest[level].wind != wind {
    return true
  }

  if after.now == call.due_at() { return after.balloon.at.tile() == mark.tile }
  after.reports.latest[after.radio.level_at(after.now)].wind != wind or after.call_mark() == mark
}

// In the wind that was reported, she never gives a call back without the warning, and never acts on
// one that has it.
pub fn warning_is_right_while_the_report_holds(before: Chase) -> Bool {
  claim result

  var after = copy before
  after.tick()
  mark = before.call_mark() else return true
  call = before.radio.pending(before.now) else return false
  level = before.radio.level_at(before.now)
  wind = before.weather.wind_at(level, before.now)
  if before.reports.latest[level].wind != wind { return true }
  wait = call.due_at() - before.now
  prove mark.may_be_too_late
    == not can_drift_at(before.country.fields, wind.carry_for(wait, before.balloon.at), wind)
  prove (after.balloon.stage is :drifting)
    == can_drift_at(before.country.fields, wind.carry(before.balloon.at), wind)
  proof drift_has_no_gaps(before.country.fields, before.balloon.at, wind, wait)
  if after.balloon.stage is not :drifting { return mark.may_be_too_late }
  wait > 1 or not mark.may_be_too_late
}
