// The calls that ask her to change height. Her height follows from the calls alone, so there's no
// count or flag that could fall out of step with them.
import ./game_time { Ticks, ticks_per_minute }
import ./weather { Level, launch_level }

pub const call_allowance = 3
pub const delay = 2 * ticks_per_minute

pub table Request | step: Int {
  climb           | 1
  descend         | -1
}

pub data Call { made_at: Ticks, request: Request, level: Level }

// When a call that's made at this time takes effect.
fn due_time(made_at: Ticks) -> Int {
  claim (result - made_at) * game_time.seconds_per_tick == 120

  made_at + delay
}

pub fn Call.due_at(self) -> Int { due_time(@made_at) }

pub type Refusal = no_calls_left | still_answering | too_high | too_low | too_late

pub type Radio { pub readonly calls: List<Call> = [] }
  // Nobody gets a fourth call.
  claim @calls.size <= 3

pub fn Radio.new() -> Radio {
  // Until she's called she stays at 600 m.
  claim result.calls.is_empty()
  claim every time: Ticks { weather.height(result.level_at(time)) == 600 }

  Radio {}
}

pub fn Radio.calls_left(self) -> Size { call_allowance - @calls.size }

// Her height at any time, past or to come, going by the calls so far.
pub fn Radio.level_at(self, time: Ticks) -> Level {
  var level = launch_level
  for call in @calls {
    if call.due_at() <= time { level = call.level }
  }

  level
}

// The call that she has heard, but that hasn't taken effect yet.
pub fn Radio.pending(self, now: Ticks) -> Call? { @calls.first_where(call => now < call.due_at()) }

// Makes a call, or says why it can't be made. It has to be due before `deadline`. Only one call is
// open at a time, so that a key that's held down doesn't spend them all at once.
pub fn Radio.call(edit self, request: Request, now: Ticks, deadline: Ticks) {
  claim succeeds == (old self).allows(request, now, deadline)
  claim if fails { self == old self }
  claim if succeeds { @calls.size == old @calls.size + 1 }

  // It moves her one level, from two minutes on, and changes nothing before that.
  claim if succeeds {
    every time: Ticks {
      @level_at(time)
        == (old self).level_at(time)
          + if has_two_minutes_passed(now, time) { request.step } else { 0 }
    }
  }

  if due_time(now) >= deadline { fail Refusal.too_late }
  if @calls_left() == 0 { fail Refusal.no_calls_left }
  if @pending(now) is not none { fail Refusal.still_answering }
  level = Level.of(@level_at(now) + request.step) else {
    fail if request is :climb { Refusal.too_high } else { Refusal.too_low }
  }

  @calls.push(Call { made_at: now, request, level })
}

// She picks her field at `now`, so she'll never act on a call that's due then or later.
pub fn Radio.give_back_unused(edit self, now: Ticks) {
  // That doesn't change any height that she has flown at.
  claim every time in 0..now { @level_at(time) == (old self).level_at(time) }

  @calls.retain(call => call.due_at() < now)
}

pub spec fn Radio.allows(self, request: Request, now: Ticks, deadline: Ticks) -> Bool {
  @calls.size < 3
    and @calls.all(call => has_two_minutes_passed(call.made_at, now))
    and has_two_minutes_passed(now, deadline - 1)
    and @level_at(now) != if request is :climb { 3 } else { 0 }
}

pub spec fn has_two_minutes_passed(from: Int, to: Int) -> Bool {
  (to - from) * game_time.seconds_per_tick >= 120
}
