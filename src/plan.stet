// What each choice of call would lead to, as far as the crew can tell, and which one is selected.
import ./chase { Chase }
import ./country { Country }
import ./forecast { Chance, Forecast, Landing }
import ./game_time { Ticks }
import ./radio { Request }
import ./score
import ./trip { Trip }
import ./van { Van }

// The fields that are listed go by these names, so there's no room for more.
const letters: List<Text> = ["A", "B", "C", "D", "E", "F"]

pub fn letter(row: Size) -> Text { letters[row] }

pub table Choice | title: Str | request: Request? {
  no_call        | "No call"  | none
  climb          | "Climb"    | :climb
  descend        | "Descend"  | :descend
}

// A field that she may land in, with the van's trip to its gate and her earliest touchdown there.
pub data Row { field: Size, percent: Int, trip: Trip, touchdown: Ticks }

// `forecast` is none once she has picked a field.
pub data Prospect { forecast: Forecast?, rating: Int, rows: List<Row> }

pub type Outcome = refused | no_forecast | rated(Prospect)

pub type Plan {
  // There's one for each choice, in order.
  pub readonly outcomes: [Outcome; 3],
  pub readonly choice: Choice = :no_call,
  // The selected field's position among that choice's rows.
  pub readonly row: Size = 0,
}

pub fn Plan.new(chase: Chase) -> Plan {
  Plan {
    outcomes: [outcome_of(chase, :no_call), outcome_of(chase, :climb), outcome_of(chase, :descend)],
  }
}

pub fn Plan.outcome(self, choice: Choice) -> Outcome { @outcomes[Int(choice)] }

// The shading and the dots for the selected choice.
pub fn Plan.forecast(self) -> Forecast? {
  if @outcome(@choice) is :rated(prospect) { prospect.forecast } else { none }
}

pub fn Plan.rows(self) -> List<Row> {
  if @outcome(@choice) is :rated(prospect) { prospect.rows } else { [] }
}

// The trip to the selected field's gate.
pub fn Plan.trip(self) -> Trip? { @rows().get(@row)?.trip }

// Selects the next choice up (-1) or down (1) that she wouldn't refuse, if there is one.
pub fn Plan.move_choice(edit self, step: Int) {
  var position = Int(@choice) + step
  while Choice.all.get(position) is some(choice) {
    if @outcome(choice) is not :refused {
      (@choice, @row) = (choice, 0)
      return
    }

    position += step
  }
}

// Selects the field before (-1) or after (1), if there is one.
pub fn Plan.move_row(edit self, step: Int) {
  if 0 <= @row + step < @rows().size { @row += step }
}

// A call is really made, on a copy of the chase, so that the plan can't disagree with the radio.
fn outcome_of(chase: Chase, choice: Choice) -> Outcome {
  request = choice.request else return outcome_as_it_stands(chase)
  called = chase.after_call(request)
  if called.news is :refused(_) { :refused } else { outcome_as_it_stands(called) }
}

fn outcome_as_it_stands(chase: Chase) -> Outcome {
  forecast = chase.forecast()
  expected = chase.certain_landing().map(landing => certainty(landing))
    else forecast
    else return :no_forecast
  rows = expected.chances.map(
    chance => row_for(chase.country, chase.van, chase.now, chance, expected.landings)
  )
  :rated(Prospect { forecast, rating: rating(rows, expected.landings), rows: likeliest(rows) })
}

// Once she has picked a field, the plan goes by that one flight.
fn certainty(landing: Landing) -> Forecast {
  Forecast {
    chances: [Chance { field: landing.field, percent: 100 }],
    track: [],
    landings: [landing],
  }
}

fn row_for(country: Country, van: Van, now: Ticks, chance: Chance, landings: [Landing]) -> Row {
  gate = country.fields[chance.field].gate else panic("she only lands where there's a gate")
  touchdowns = landings.filter(each => each.field == chance.field).map(each => each.touchdown)
  Row {
    field: chance.field,
    percent: chance.percent,
    trip: Trip.quickest(country, van, now, gate.lane),
    touchdown: touchdowns.min() else panic("a field only has a chance if a flight lands in it"),
  }
}

// The mean score, if the van always made for the right gate. Every landing has to have its row.
fn rating(rows: [Row], landings: [Landing]) -> Int {
  total = landings.sum(landing => {
    row = rows.first_where(each => each.field == landing.field) else panic("it has a row")
    score.points(max(row.trip.arrival - landing.touchdown, 0))
  })

  total / landings.size
}

fn likeliest(rows: [Row]) -> List<Row> {
  rows.sorted_by(row => (-row.percent, row.trip.arrival, row.field)).first_items(letters.size)
}
