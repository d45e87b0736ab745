import ./chase { Chase }
import ./crew
import ./grid { Tile }
import ./plan { Plan, ratings_in }
import ./sketches

test "every map can be played for full marks" (map_number: u32) {
  setting = Setting.new(map_number)
  winning = winning_calls(setting) else panic("it can't be won")
  calls = winning.calls.map(call => (Int(call.made_at), call.request))
  gate = crew.landed(setting, calls).meeting_gate() else panic("she's down")
  var chase = Chase.new(setting)
  crew.drive_to(edit chase, gate.lane, calls)
  crew.run_until_down(edit chase, calls)
  expect chase.has_met() and chase.wait() == 0
}

test "a chase is only fair if the van has 1:55 in hand" {
  // She's down after 161 ticks, and the van can be at her gate after 133 or 139.
  (start, first_ford, is_fair) = each((0, 2, true), (17, 10, false))
  var setting = Setting { ..sketches.along_one_lane(8), van_start: Tile { x: start, y: 0 } }
  for x in 0..=17 {
    setting.country.lay(
      Tile { x, y: 0 },
      if first_ford <= x < first_ford + 5 { :ford } else { :lane },
    )
  }

  expect (winning_calls(setting) is not none) == is_fair
}

test "the van starts at the gate of the field that she takes off from" (map_number: u32) {
  setting = Setting.new(map_number)
  expect setting.country.fields.any(
    field => field.area.middle() == setting.balloon.at and field.gate?.lane == setting.van_start
  )
}

test "each number still deals the map that it always has" {
  // Five seconds more in hand would deal another map for 308, and five seconds less for 450.
  (map_number, x, y, ratings) = each(
    (308, 26, 15, [26, 39, 54]),
    (450, 22, 7, [89, 100, 92]),
    (4294967295, 3, 5, [87, 80, 100]),
  )
  chase = crew.chase_at(u32(map_number), 0)
  expect chase.van.at == Tile { x, y }
    and ratings_in(Plan.new(chase)) == ratings.map(each => some(each))
}
