// Shows the race: the clock, the road in fog with the cards over it, and the dashboard.
import extra/term_ui as ui
import extra/tui { Run, Style }
import ./car { Car }
import ./cards
import ./ghost { Ghost }
import ./picture { Ink }
import ./race { Race }
import ./road { Road }
import ./scene
import ./widgets { bold, dim }
import ./words

pub fn show(ink: Ink, road: Road, run: Race, ghost: Ghost?) {
  ui.row(gap: 2, () => {
    ui.label(" {words.stopwatch(run.time)}", style: bold)
    if ghost is some(best) { widgets.gap_label(run.time - best.time_at(run.car.distance)) }
    ui.progress_bar(min(run.car.at(), road.length()), road.length())
    ui.label("{words.kilometers(max(road.length() - run.car.at(), 0))} to go ")
  })

  ui.canvas((edit frame) => {
    scene.draw(edit frame, ink, road, :fog, run.car.pose(), ghost?.pose_at(run.time))
    below_cards = cards.draw(edit frame, run)
    if race_banner(road, run) is some(message) {
      widgets.banner(edit frame, message, row: max(frame.rows / 2 - 3, below_cards))
    }
  })

  dashboard(run.car)
}

// `ui.key_help` has an entry for each key, and these controls have several keys each.
pub fn car_controls() {
  ui.styled_text([
    Run { text: "left/right " },
    Run { text: "steer", style: dim },
    Run { text: "  up/down or 1 to 6 " },
    Run { text: "gear", style: dim },
  ])
}

fn race_banner(road: Road, run: Race) -> Text? {
  if run.countdown > 0s { return "Ready… {run.countdown.ms().ceil_div(1000)}" }
  if run.time < 1s { return "GO!" }
  if run.is_finished(road) {
    return "Finished in {words.stopwatch(run.time)}. Press Enter for the results."
  }

  if run.car.footing is :in_ditch(_) { return "In the ditch!" }
  none
}

fn dashboard(car: Car) {
  var runs: List<Run> = [Run { text: "{car.kmh()} km/h    ".pad_start(12), style: bold }]
  runs.push(Run { text: "◀◀  ", style: if car.wheel == :left { bold } else { dim } })
  for gear in 1..=6 {
    style = Style { color: words.severity_color(gear), reverse: gear == car.gear, bold: true }
    runs.push(Run { text: " {gear} ", style })
  }

  runs.push(Run { text: "  ▶▶", style: if car.wheel == :right { bold } else { dim } })
  runs.push(Run { text: "    {car_state(car)}", style: Style { color: :red, bold: true } })

  ui.row(() => {
    ui.spacer()
    ui.styled_text(runs, wraps: false, width: :fixed(50))
    ui.spacer()
  })
}

fn car_state(car: Car) -> Str {
  if car.footing is :airborne(_) { return "AIRBORNE" }
  if car.is_on_verge() { return "OFF ROAD" }
  if car.is_skidding { "SKIDDING" } else { "" }
}
