// The map and the panel, while the plan is open.
import extra/term_ui as ui
import extra/tui { Frame, Style }
import ./chase { Chase }
import ./country { Field }
import ./game_time
import ./instruments
import ./looks
import ./map_view { tile_width }
import ./plan { Choice, Outcome, Plan, Row, letter }

const heading = Style { bold: true }

// The chase as it would look after the selected choice, with its fields' letters over everything.
pub fn draw_plan(edit frame: Frame, chase: Chase, plan: Plan) {
  map_view.draw_chase(edit frame, plan.choice.made_in(chase), plan.forecast(), plan.trip())
  for position, row in plan.rows() {
    draw_letter(edit frame, chase.country.fields[row.field], letter(position))
  }
}

// It goes at an end of the gate's row, which is clear of the chance and of her landing place.
fn draw_letter(edit frame: Frame, field: Field, text: Str) {
  area = field.area
  gate = field.landing_gate()
  (first, last) = (area.left * tile_width, (area.left + area.width) * tile_width - 1)
  column = if gate.inside.x == area.left { last } else { first }
  map_view.paint_at(edit frame, column, gate.inside.y, looks.letter(text))
}

pub fn show(chase: Chase, plan: Plan) {
  ui.column(gap: 1, () => {
    ui.column(() => {
      show_choices(plan)
      instruments.show_call_warning(plan.choice.made_in(chase))
    })

    if not plan.rows().is_empty() {
      ui.column(() => show_fields(plan))
      ui.text(
        "Van: the soonest that you can be at the gate. Lands: her earliest touchdown there.",
        style: Style { dim: true },
      )
    }
  })
}

fn show_choices(plan: Plan) {
  ui.label("PLAN           rating", style: heading)
  for choice in Choice.all {
    text = choice.title.pad_end(8) + verdict(plan.outcome(choice)).pad_start(12)
    option(text, is_selected: choice == plan.choice)
  }
}

fn verdict(outcome: Outcome) -> Text {
  match outcome {
    :refused => "Can't call"
    :no_forecast => "No forecast"
    :rated(prospect) => "{prospect.rating}"
  }
}

fn show_fields(plan: Plan) {
  ui.label("FIELD       van lands", style: heading)
  for position, row in plan.rows() {
    option(letter(position) + figures(row), is_selected: position == plan.row)
  }
}

fn figures(row: Row) -> Text {
  van_time = if row.trip.is_over() { "here" } else { game_time.format(row.trip.arrival) }
  "{row.percent}%".pad_start(5)
    + van_time.pad_start(8)
    + game_time.format(row.touchdown).pad_start(6)
}

fn option(text: Str, is_selected: Bool) {
  ui.label("{if is_selected { "►" } else { " " }}{text}", style: Style { reverse: is_selected })
}
