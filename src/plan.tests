import ./crew { chase_at }
import ./grid { Tile }
import ./setting { Setting }
import ./sketches
import ./weather { Weather }
import ./wind { Wind }

pub fn ratings_in(plan: Plan) -> List<Int?> {
  Choice.all.map(choice => if plan.outcome(choice) is :rated(found) { found.rating } else { none })
}

fn Plan.figures(self) -> List<Text> {
  @rows().map(row => {
    "{row.percent}% {game_time.format(row.trip.arrival)} {game_time.format(row.touchdown)}"
  })
}

test "it rates each choice, and lists the likeliest fields" {
  plan = Plan.new(chase_at(12, 0))
  expect ratings_in(plan) == [17, 40, 26]
  expect plan.figures() == [
    "37% 35:05 19:55",
    "22% 29:05 18:00",
    "14% 32:05 20:25",
    "11% 26:05 19:10",
    "11% 27:35 18:55",
    "3% 35:05 19:15",
  ]
}

test "equal chances go by the van's time, and then by the map's order" {
  rows = [(5, 10, 7), (4, 10, 7), (6, 10, 3), (9, 20, 8)].map(((field, percent, arrival)) => Row {
    field,
    percent,
    trip: Trip { tiles: [Tile { x: 0, y: 0 }], arrival },
    touchdown: 0,
  })

  expect likeliest(rows).map(row => row.field) == [9, 6, 4, 5]
}

test "neither selection wraps round, and each change of choice starts from the first field" {
  var plan = Plan.new(chase_at(12, 0))
  plan.move_row(-1)
  expect plan.row == 0
  for _ in 0..9 { plan.move_row(1) }
  plan.move_choice(-1)
  expect plan.choice is :no_call and plan.row == 5
  for _ in 0..3 { plan.move_choice(1) }
  expect plan.choice is :descend and plan.row == 0
}

test "a call that she'd refuse is skipped" {
  var chase = chase_at(12, 0)
  for _ in 0..2 {
    chase.call(:climb)
    crew.run_until(edit chase, chase.now + 24)
  }

  var plan = Plan.new(chase)
  expect plan.outcome(:climb) is :refused
  plan.move_choice(1)
  expect plan.choice is :descend
  plan.move_choice(-1)
  expect plan.choice is :no_call
}

test "a choice with no forecast has no rating, fields or route" {
  weather = Weather { spells: [[Wind { east: -50, south: 0 }; 4]] }
  var plan = Plan.new(Chase.new(Setting { ..sketches.along_one_lane(20), weather }))
  plan.move_choice(1)
  plan.move_row(1)
  expect plan.choice is :climb and plan.outcome(:climb) is :no_forecast
  expect plan.rows() == [] and plan.trip() is none
}

test "once she has picked, the only row is what really happens, and the rating is the score" (
  map_number: u32,
  later: u8,
) {
  var chase = chase_at(map_number, 216 + Int(later))
  plan = Plan.new(chase)
  [row] = plan.rows() else panic("there should be one row")
  gate = chase.meeting_gate() else panic("she has picked")
  crew.drive_to(edit chase, gate.lane)
  expect row.percent == 100 and row.trip.arrival == chase.now
  crew.run_until_down(edit chase)
  expect chase.balloon.stage == :down(row.touchdown) and chase.balloon.aim.field == row.field
  expect ratings_in(plan) == [score.points(chase.wait()), none, none]
}

test "the rating counts every tried flight, whether or not its field is listed" (
  map_number: u32,
  now: u8,
) {
  chase = chase_at(map_number, now % 100)
  expected = chase.forecast() else return
  var total = 0
  for landing in expected.landings {
    gate = chase.country.fields[landing.field].gate else panic("it has a gate")
    arrival = Trip.quickest(chase.country, chase.van, chase.now, gate.lane).arrival
    total += if arrival <= landing.touchdown {
      100
    } else {
      score.points(arrival - landing.touchdown)
    }
  }

  plan = Plan.new(chase)
  expect ratings_in(plan)[0] == total / expected.landings.size
  expect plan.rows().size == min(expected.chances.size, 6)
}
