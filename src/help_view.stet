// The briefing, which is shown at the start and whenever the player asks.
import extra/term_ui as ui
import extra/tui { Run, Style }
import ./game_time
import ./palette
import ./radio
import ./score

pub fn show() {
  ui.text(
    "Your pilot is low on fuel, and expects the van to be there when she lands. She'll pick the "
      + "nearest clear field downwind that has a gate, and then fly straight to it, whatever the "
      + "wind does. That's your time to reach the gate: each minute that she waits costs "
      + "{score.points_per_minute} points."
  )
  ui.text(
    "The shading shows where she may land. It goes only by the winds reported so far, and the "
      + "winds keep changing. Fords are slow, and not every lane goes through."
  )
  ui.column(() => {
    key("arrows", "Drive (or h j k l). Press early, and the van takes the next turn.")
    key("space", "Stop. The van stops by itself at the gate that she picks.")
    key(
      "c  d",
      "Ask her to climb or descend into another wind. You have {radio.call_allowance} calls,",
    )
    key("", "and each takes effect {game_time.format(radio.delay)} later.")
    key("v", "Plan. Stop the clock, and compare the calls before you spend one.")
    key("", "A rating is the score that you can expect from that choice. It")
    key("", "assumes that you head for the right gate. Enter makes the call,")
    key("", "and keeps the route to the selected field lit as you drive.")
    key("p  f", "Pause, or fast-forward.")
  })

  ui.label("Press Enter to see the map", style: Style { bold: true }, align: :center)
}

fn key(name: Str, meaning: Str) {
  ui.styled_text([
    Run { text: name.pad_end(8), style: Style { color: palette.van, bold: true } },
    Run { text: meaning },
  ])
}
