// The panel beside the map, while a chase is on.
import extra/term_ui as ui
import extra/tui { Run, Style }
import ./balloon { fuel_time }
import ./chase { Chase }
import ./compass
import ./forecast { Forecast }
import ./game_time { ticks_per_minute }
import ./looks { Look }
import ./palette
import ./radio
import ./trip { Trip }
import ./weather { level_count }

const heading = Style { bold: true }
const gauge_width = 10

pub fn show(chase: Chase, forecast: Forecast?, route: Trip? = none) {
  ui.column(gap: 1, () => {
    ui.column(() => {
      fuel_gauge(chase)
      ui.label(outlook(chase, forecast))
      if route is some(trip) {
        ui.label(van_outlook(trip), style: Style { color: palette.route })
      }
    })

    ui.column(() => wind_table(chase))
    ui.column(() => radio_status(chase))
    ui.column(() => legend())
  })
}

fn fuel_gauge(chase: Chase) {
  match chase.balloon.stage {
    :drifting => {
      left = fuel_time - chase.now
      full = (left * gauge_width).ceil_div(fuel_time)
      color = if full <= 2 { palette.warning } else { palette.van }
      ui.styled_text(
        [
          Run { text: "FUEL ", style: heading },
          Run { text: "█".repeat(full) + "·".repeat(gauge_width - full), style: Style { color } },
          Run { text: game_time.format(left).pad_start(6) },
        ],
        wraps: false,
      )
    }
    :landing => ui.label("LANDING in {game_time.format(chase.countdown())}", style: Style {
      color: palette.van,
      bold: true,
    })
    :down(_) => ui.label("SHE'S WAITING {game_time.format(chase.wait())}", style: Style {
      color: palette.warning,
      bold: true,
    })
  }
}

fn outlook(chase: Chase, forecast: Forecast?) -> Text {
  if chase.is_van_at_gate() { return "You're at her gate" }
  if chase.balloon.stage is not :drifting { return "Drive to her gate" }
  expected = forecast else return "No forecast"
  "Lands in {range_in_minutes(expected.landings.map(each => each.touchdown - chase.now))} min"
}

// It's rounded outward, so that it covers every one of these times.
fn range_in_minutes(times: [Int]) -> Text {
  (some(earliest), some(latest)) = (times.min(), times.max()) else panic("a forecast has a landing")
  (low, high) = (earliest / ticks_per_minute, latest.ceil_div(ticks_per_minute))
  if low == high { "{low}" } else { "{low}-{high}" }
}

// The line stays, blank, at the gate, so that the panel doesn't jump as the van drives past.
fn van_outlook(trip: Trip) -> Text {
  if trip.is_over() { "" } else { "Van there by {game_time.format(trip.arrival)}" }
}

fn wind_table(chase: Chase) {
  is_drifting = chase.balloon.stage is :drifting
  ui.label("WIND   to   km/h  age", style: heading)
  for level in reverse 0..level_count {
    report = chase.reports.latest[level]
    is_hers = is_drifting and chase.radio.level_at(chase.now) == level
    marker = if is_hers { "►" } else { " " }
    height = marker + "{weather.height(level)}m".pad_start(5)
    speed = report.wind.kmh().to_fixed(0)
    age = if is_drifting { game_time.format(chase.now - report.made_at) } else { "-" }
    ui.label(
      height.pad_end(7)
        + "{compass.arrow(report.wind)} {compass.point(report.wind)}".pad_end(6)
        + speed.pad_start(3)
        + age.pad_start(5),
      style: Style { reverse: is_hers },
    )
  }
}

fn radio_status(chase: Chase) {
  left = chase.radio.calls_left()
  ui.label("CALLS {"● ".repeat(left)}{"○ ".repeat(radio.call_allowance - left)}", style: heading)
  if chase.balloon.stage is not :drifting {
    ui.label("No more changes")
  } else if chase.radio.pending(chase.now) is some(call) {
    wait = game_time.format(call.due_at() - chase.now)
    line = "{looks.call_arrow(call.request)} To {weather.height(call.level)} m in {wait}"
    ui.label(line, style: Style { color: palette.van })
    show_call_warning(chase)
  } else {
    ui.label("Each takes {game_time.format(radio.delay)}")
  }
}

pub fn show_call_warning(chase: Chase) {
  if chase.call_mark() is some(mark) and mark.may_be_too_late {
    ui.label("May be too late", style: Style { color: palette.warning })
  }
}

fn legend() {
  legend_row(looks.balloon, "balloon", looks.van(none).whole, "van")
  legend_row(looks.shading(20), "forecast", looks.course, "course")
  legend_row(looks.field(:grass), "clear", looks.gate(:east).whole, "gate")
  legend_row(looks.field(:crops), "crops", looks.field(:sheep), "sheep")
  legend_row(looks.field(:wood), "wood", looks.field(:marsh), "marsh")
  legend_row(looks.lane([:east, :west]), "lane", looks.ford([:east, :west]), "ford")
}

fn legend_row(left: Look, left_name: Str, right: Look, right_name: Str) {
  ui.styled_text(
    [
      Run { text: left.text, style: left.style },
      Run { text: " {left_name}".pad_end(10) },
      Run { text: right.text, style: right.style },
      Run { text: " {right_name}" },
    ],
    wraps: false,
  )
}
