// The screen knows no more than the crew does.
import /src/app { app_with }
import /src/balloon { Balloon }
import /src/chase { Chase }
import /src/crew
import /src/picture { Picture }
import /src/player { Game }
import /src/setting { Setting }
import /src/weather { launch_level }
import /src/wind { Wind }

fn picture_of(chase: Chase) -> Picture {
  var game = Game.of(app_with(chase))
  game.picture()
}

test "she speaks of a change in the wind when she reports it, and not before" {
  var game = Game.new(7)
  game.press(" ")
  game.wait(47)
  expect not game.screen().contains("shifting")
  game.wait(1)
  expect game.screen().contains("The wind's shifting.")
}

test "the screen doesn't give away the field that she has in view" (map_number: u32) {
  setting = Setting.new(map_number)
  wind = setting.weather.wind_at(launch_level, 0)
  turned = Wind.blowing(wind.bearing() + each(-60.0, 60.0), 10.0)
  balloon = Balloon.aloft(setting.country.fields, setting.balloon.at, turned) else return
  expect picture_of(Chase.new(Setting { ..setting, balloon })) == picture_of(Chase.new(setting))
}

test "the screen doesn't give away a wind that hasn't been reported" (map_number: u32) {
  setting = Setting.new(map_number)
  var altered = copy setting
  for spell in 1..altered.weather.spells.size {
    for level in [0, 2, 3] {
      altered.weather.spells[spell][level] = Wind { east: 0, south: 0 }
    }
  }

  // She stays at her own level, so nobody hears of the others until 8:00.
  var real = Chase.new(setting), other = Chase.new(altered)
  while real.now < 96 and real.balloon.stage is :drifting {
    if real.now % 19 == 0 { expect picture_of(real) == picture_of(other) }
    real.tick()
    other.tick()
  }

  expect real.balloon.stage is not :drifting or picture_of(real) != picture_of(other)
}

test "a call's mark doesn't give away a change of wind that's still to come" (map_number: u32) {
  setting = Setting.new(map_number)
  var altered = copy setting
  altered.weather.spells[1] = [Wind { east: 0, south: 0 }; 4]

  // The call is made at 2:55, and the two winds part at 3:00.
  var real = Chase.new(setting), other = Chase.new(altered)
  crew.run_until(edit real, 35)
  crew.run_until(edit other, 35)
  expect picture_of(real.after_call(:climb)) == picture_of(other.after_call(:climb))
}
