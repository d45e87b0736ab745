// What each choice of call would lead to, as far as the crew can tell, and which one is selected.
part proofs/plan

import ./chase { Chase }
import ./country { Country }
import ./forecast { Chance, Forecast, Landing }
import ./game_time { Ticks }
import ./radio { Request }
import ./score
import ./trip { Trip }
import ./van { Van }

// The fields that are listed go by these names, so there's no room for more.
const letters: List<Text> = ["A", "B", "C", "D", "E", "F"]

pub fn letter(row: Size) -> Text { letters[row] }

pub table Choice | title: Str | request: Request? {
  no_call        | "No call"  | none
  climb          | "Climb"    | :climb
  descend        | "Descend"  | :descend
}

// The chase as it would be after this choice.
pub fn Choice.made_in(self, chase: Chase) -> Chase {
  if @request is some(request) { chase.after_call(request) } else { chase }
}

// A field that she may land in, with the van's trip to its gate and her earliest touchdown there.
pub data Row { field: Size, percent: Int, trip: Trip, touchdown: Ticks }

// The score for making this trip, if she touches down in the field at this time.
fn Row.points(self, touchdown: Ticks) -> Int { score.points(max(@trip.arrival - touchdown, 0)) }

spec fn Row.has_quickest_trip(self, country: Country, van: Van, now: Ticks) -> Bool {
  country.fields.get(@field)?.gate is some(gate) and @trip.is_quickest(country, van, now, gate.lane)
}

// `forecast` is none once she has picked a field.
pub data Prospect { forecast: Forecast?, rating: Int, rows: List<Row> }

pub type Outcome = refused | no_forecast | rated(Prospect)

fn Outcome.forecast(self) -> Forecast? {
  if self is :rated(prospect) { prospect.forecast } else { none }
}

pub type Plan {
  // There's one for each choice, in order.
  pub readonly outcomes: [Outcome; 3],
  pub readonly choice: Choice = :no_call,
  // The selected field's position among that choice's rows.
  pub readonly row: Size = 0,
}
  // A call that she'd refuse is never selected.
  claim @outcomes[Int(@choice)] is not :refused

pub fn Plan.new(chase: Chase) -> Plan {
  claim result.previews(chase) and result.choice is :no_call and result.row == 0
  claim every outcome in result.outcomes {
    if outcome is :rated(prospect) {
      every row in prospect.rows { row.has_quickest_trip(chase.country, chase.van, chase.now) }
    }
  }

  // A row says 100% just when she has picked that field, and no guess comes close to it.
  claim every outcome in result.outcomes {
    if outcome is :rated(prospect) {
      every row in prospect.rows {
        if chase.balloon.stage is :drifting {
          row.percent <= 95
        } else {
          row.percent == 100 and row.field == chase.balloon.aim.field
        }
      }
    }
  }

  Plan {
    outcomes: [outcome_of(chase, :no_call), outcome_of(chase, :climb), outcome_of(chase, :descend)],
  }
}

pub spec fn Plan.previews(self, chase: Chase) -> Bool {
  @outcome(:no_call) is not :refused
    and @outcome(:no_call).forecast() == chase.forecast()
    and previews_call(@outcome(:climb), chase, :climb)
    and previews_call(@outcome(:descend), chase, :descend)
}

// It has the forecast that this call would bring, unless the radio's rules don't allow the call.
spec fn previews_call(outcome: Outcome, chase: Chase, request: Request) -> Bool {
  if chase.allows_call(request) {
    outcome is not :refused and outcome.forecast() == chase.after_call(request).forecast()
  } else {
    outcome is :refused
  }
}

pub fn Plan.outcome(self, choice: Choice) -> Outcome { @outcomes[Int(choice)] }

// The shading and the dots for the selected choice.
pub fn Plan.forecast(self) -> Forecast? { @outcome(@choice).forecast() }

pub fn Plan.rows(self) -> List<Row> {
  if @outcome(@choice) is :rated(prospect) { prospect.rows } else { [] }
}

// The trip to the selected field's gate.
pub fn Plan.trip(self) -> Trip? { @rows().get(@row)?.trip }

// Selects the next choice up (-1) or down (1) that she wouldn't refuse, if there is one.
pub fn Plan.move_choice(edit self, step: Int) {
  var position = Int(@choice) + step
  while Choice.all.get(position) is some(choice) {
    if @outcome(choice) is not :refused {
      (@choice, @row) = (choice, 0)
      return
    }

    position += step
  }
}

// Selects the field before (-1) or after (1), if there is one.
pub fn Plan.move_row(edit self, step: Int) {
  if 0 <= @row + step < @rows().size { @row += step }
}

// A call is really made, on a copy of the chase, so that the plan can't disagree with the radio.
fn outcome_of(chase: Chase, choice: Choice) -> Outcome {
  request = choice.request else return outcome_as_it_stands(chase)
  if chase.would_refuse(request) { return :refused }
  outcome_as_it_stands(chase.after_call(request))
}

// It passes on nothing that holds the real weather, or the field that she has in view.
fn outcome_as_it_stands(chase: Chase) -> Outcome {
  if chase.certain_landing() is some(landing) {
    return :rated(assess_landing(chase.country, chase.van, chase.now, landing))
  }

  forecast = chase.forecast() else return :no_forecast
  :rated(assess_forecast(chase.country, chase.van, chase.now, forecast))
}

fn assess_forecast(country: Country, van: Van, now: Ticks, forecast: Forecast) -> Prospect {
  claim result.forecast == some(forecast)
  claim every row in result.rows {
    any chance in forecast.chances { row.percent == chance.percent }
  }

  claim every row in result.rows { row.has_quickest_trip(country, van, now) }

  rows = forecast.chances.map(chance => row_for(country, van, now, chance, forecast.landings))
  Prospect { forecast, rating: rating(rows, forecast.landings), rows: likeliest(rows) }
}

// Once she has picked a field, the plan goes by that one flight.
fn assess_landing(country: Country, van: Van, now: Ticks, landing: Landing) -> Prospect {
  claim result.forecast is none
  claim every row in result.rows { row.percent == 100 and row.field == landing.field }
  claim every row in result.rows { row.has_quickest_trip(country, van, now) }

  trip = trip_to_field(country, van, now, landing.field)
  row = Row { field: landing.field, percent: 100, trip, touchdown: landing.touchdown }
  Prospect { forecast: none, rating: row.points(landing.touchdown), rows: [row] }
}

fn row_for(country: Country, van: Van, now: Ticks, chance: Chance, landings: [Landing]) -> Row {
  claim result.has_quickest_trip(country, van, now)

  touchdowns = landings.filter(each => each.field == chance.field).map(each => each.touchdown)
  Row {
    field: chance.field,
    percent: chance.percent,
    trip: trip_to_field(country, van, now, chance.field),
    touchdown: touchdowns.min() else panic("a field only has a chance if a flight lands in it"),
  }
}

fn trip_to_field(country: Country, van: Van, now: Ticks, field: Size) -> Trip {
  Trip.quickest(country, van, now, country.fields[field].landing_gate().lane)
}

// The mean score, if the van always made for the right gate. Every landing has to have its row.
fn rating(rows: [Row], landings: [Landing]) -> Int {
  total = landings.sum(landing => {
    row = rows.first_where(each => each.field == landing.field) else panic("it has a row")
    row.points(landing.touchdown)
  })

  total / landings.size
}

fn likeliest(rows: [Row]) -> List<Row> {
  rows.sorted_by(row => (-row.percent, row.trip.arrival, row.field)).first_items(letters.size)
}
