// What the pilot says over the radio.
import ./chase { Chase, News }
import ./game_time
import ./radio { Refusal }
import ./weather

pub fn latest(chase: Chase) -> Text {
  match chase.news {
    :launched => "I'm low on fuel already. Be at the gate when I land, won't you?"
    :agreed(call) =>
      "Will do. I'll be at {weather.height(call.level)} m in {game_time.format(radio.delay)}."
    :refused(refusal) => excuse(refusal)
    :leveled(level) => "Level at {weather.height(level)} m."
    :low_on_fuel => "That's my reserve. I've picked a field, so meet me at its gate."
    :out_of_fields => "There's nowhere to land further on, so I'm taking this field now!"
    :landed => "I'm down, and standing in a field. Where are you?"
  }
}

table excuse(refusal: Refusal) -> Str {
  :no_calls_left   => "That was your last call. I've no gas to spare for more."
  :still_answering => "One thing at a time! I'm still changing height."
  :too_high        => "I can't go any higher."
  :too_low         => "Any lower and I'll be in the trees."
  :too_late        => "Too late for that. I'm thinking about the landing."
}
