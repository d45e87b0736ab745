// What the pilot says over the radio.
import ./chase { Chase }
import ./compass
import ./game_time
import ./radio { Refusal }
import ./weather

pub fn latest(chase: Chase) -> Text {
  if chase.has_met() {
    return greeting(chase.wait().ceil_div(game_time.ticks_per_minute))
  }

  if chase.is_van_at_gate() {
    return "I can see you at the gate. Stay there, I'm coming in!"
  }

  match chase.news {
    :launched => "I'm low on fuel already. Be at the gate when I land, won't you?"
    :agreed(call) =>
      "Will do. I'll be at {weather.height(call.level)} m in {game_time.format(radio.delay)}."
    :refused(_) if chase.balloon.stage is :down(_) =>
      "I'm on the ground already. Just come and get me!"
    :refused(refusal) => excuse(refusal)
    :leveled(level) => "Level at {weather.height(level)} m."
    :wind_shifted(wind) =>
      "The wind's shifting. I'm making {wind.kmh().to_fixed(0)} km/h to the {compass.point(wind)}."
    :low_on_fuel => "That's my reserve. I've picked a field, so meet me at its gate."
    :out_of_fields => "There's nowhere to land further on, so I'm taking this field now!"
    :call_given_back => "Forget that call! There's nowhere further on, so I'm taking this field."
    :landed => "I'm down, and standing in a field. Where are you?"
  }
}

table excuse(refusal: Refusal) -> Str {
  :no_calls_left   => "That was your last call. I've no gas to spare for more."
  :still_answering => "One thing at a time! I'm still changing height."
  :too_high        => "I can't go any higher."
  :too_low         => "Any lower and I'll be in the trees."
  :too_late        => "Too late for that. I'm thinking about the landing."
}

table greeting(minutes_waited: Int) -> Str {
  0      => "Gate open and kettle on before I touched the grass. Perfect!"
  1..=2  => "There you are! I'd barely climbed out of the basket."
  3..=5  => "I've packed the envelope myself. You can do the lifting."
  6..=11 => "I've met the farmer, his dog and both of his brothers."
  else   => "I was about to apply for planning permission."
}

test "her excuses and greetings fit on the screen after her name" {
  expect excuse(each(Refusal.all)).size <= 73 and greeting(each(0..15)).size <= 73
}
