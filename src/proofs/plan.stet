// Why the plan gives nothing away.
part of plan

// Whatever the real winds are, and whichever field she has in view, the plan is the same.
pub proof fn plan_uses_only_what_the_crew_knows(a: Chase, b: Chase, choice: Choice) {
  require a.reports == b.reports and a.radio == b.radio and a.now == b.now
  require a.country == b.country and a.van == b.van
  require a.balloon.at == b.balloon.at and a.balloon.stage == b.balloon.stage
  require a.balloon.stage is :drifting or a.balloon.aim.field == b.balloon.aim.field

  claim if outcome_of(a, choice) returns first {
    if outcome_of(b, choice) returns second { first == second }
  }

  claim choice.made_in(a).call_mark() == choice.made_in(b).call_mark()
}
