// What each screen shows. Nothing here changes the game.
import extra/term_ui as ui
import extra/tui { Frame, Run, Style }
import ./car { Car }
import ./cards
import ./ghost { Ghost }
import ./notes { Notebook }
import ./picture { Ink }
import ./plan
import ./race { Race }
import ./recce { Recce }
import ./road { Feature, Kind, Pose, Road }
import ./scene
import ./words

pub const bold = Style { bold: true }
pub const dim = Style { dim: true }
pub const warning = Style { color: :red, bold: true }

// This goes at the end of the key line, where there's never a card.
pub fn not_saved_corner() {
  ui.overlay(:bottom_right, () => ui.label("Not saved", style: warning))
}

pub fn recce(ink: Ink, road: Road, drive: Recce, book: Notebook) {
  ui.row(gap: 2, () => {
    ui.label(" DAYLIGHT DRIVE", style: bold)
    ui.label("{drive.pace.title}, {drive.pace.kmh.abs()} km/h")
    ui.spacer()
    ui.label("{words.kilometers(drive.at())} of {words.kilometers(road.length())} ")
  })

  ui.row(height: :fill, () => {
    car = Pose { distance: drive.distance }
    ui.canvas((edit frame) => {
      scene.draw(edit frame, ink, road, :daylight, car)
      if drive.is_at_finish(road) {
        banner(edit frame, "The fog is coming. Press Enter to race.", row: 1)
      }
    })

    plan_panel(road, drive.distance, drive.target(road, :bend), width: :percent(36), full_rows: 17)
  })

  prompt_line(road, drive, book)
  notebook_line(drive, book)
  severity_key()
}

// `full_rows` is the height inside the panel on a terminal of 24 rows.
pub fn plan_panel(road: Road, distance: F64, marked: Feature?, width: ui.Length, full_rows: Size) {
  ui.panel("From above", width: width, () => {
    ui.canvas((edit frame) => plan.draw(edit frame, road, distance, marked, full_rows))
  })
}

// Says what each key would note. The three prompts together only just fit in 80 columns.
fn prompt_line(road: Road, drive: Recce, book: Notebook) {
  var runs = List<Run>()
  for (kind, name) in [(Kind.crest, "Crest"), (Kind.gravel, "Gravel")] {
    feature = drive.target(road, kind) else continue
    place = if feature.at > drive.at() { "in {feature.at - drive.at()} m" } else { "reached" }
    style = Style { color: words.hazard_color(feature.hazard), bold: true }
    runs.push(Run { text: " {name} {place}.", style })
  }

  if drive.target(road, :bend) is some(bend) {
    runs.push(Run { text: " {bend_prompt(bend, drive, book)}", style: bold })
  } else if runs.is_empty() {
    runs.push(Run { text: " Watch for bends, crests and loose gravel.", style: bold })
  }

  ui.styled_text(runs, wraps: false)
}

fn bend_prompt(bend: Feature, drive: Recce, book: Notebook) -> Text {
  place = if bend.at > drive.at() { "The bend in {bend.at - drive.at()} m" } else { "This bend" }
  note = book.find(bend.at, :bend) else return "{place}: how tight is it? Tap 1 to 6."
  "{place} is noted as {words.hazard_name(note.hazard)}."
}

// Shows the last few notes up to the stretch that the car is on.
fn notebook_line(drive: Recce, book: Notebook) {
  var runs: List<Run> = [Run { text: " Notes:", style: dim }]
  for note in book.notes.filter(note => note.at <= drive.at() + 100).last_items(7) {
    style = Style { color: words.hazard_color(note.hazard), bold: true }
    runs.push(Run { text: "  {words.hazard_name(note.hazard)}", style })
  }

  ui.styled_text(runs, wraps: false)
}

pub fn severity_key() {
  var runs = List<Run>()
  for severity in 1..=6 {
    style = Style { color: words.severity_color(severity), bold: true }
    runs.push(Run { text: " {severity}", style })
    runs.push(Run { text: " {words.nickname(severity)}  " })
  }

  ui.styled_text(runs, wraps: false)
}

pub fn race(ink: Ink, road: Road, run: Race, ghost: Ghost?) {
  ui.row(gap: 2, () => {
    ui.label(" {words.stopwatch(run.time)}", style: bold)
    if ghost is some(best) { gap_label(run.time - best.time_at(run.car.distance)) }
    ui.progress_bar(min(run.car.at(), road.length()), road.length())
    ui.label("{words.kilometers(max(road.length() - run.car.at(), 0))} to go ")
  })

  ui.canvas((edit frame) => {
    scene.draw(edit frame, ink, road, :fog, run.car.pose(), ghost?.pose_at(run.time))
    below_cards = cards.draw(edit frame, run)
    if race_banner(road, run) is some(message) {
      banner(edit frame, message, row: max(frame.rows / 2 - 3, below_cards))
    }
  })

  dashboard(run.car)
}

// `ui.key_help` has an entry for each key, and these controls have several keys each.
pub fn car_controls() {
  ui.styled_text([
    Run { text: "left/right " },
    Run { text: "steer", style: dim },
    Run { text: "  up/down or 1 to 6 " },
    Run { text: "gear", style: dim },
  ])
}

pub fn gap_label(gap: Duration) {
  style = Style { color: if gap > 0s { :red } else { :green }, bold: true }
  ui.label(words.gap_to_ghost(gap), style: style, width: :fixed(28))
}

fn race_banner(road: Road, run: Race) -> Text? {
  if run.countdown > 0s { return "Ready… {run.countdown.ms().ceil_div(1000)}" }
  if run.time < 1s { return "GO!" }
  if run.is_finished(road) {
    return "Finished in {words.stopwatch(run.time)}. Press Enter for the results."
  }

  if run.car.footing is :in_ditch(_) { return "In the ditch!" }
  none
}

pub fn banner(edit frame: Frame, message: Str, row: Int) {
  style = Style { color: :numbered(231), background: :numbered(16), bold: true }
  width = message.char_count() + 6
  column = (frame.columns - width) / 2
  for offset, line in ["", message, ""] {
    frame.put(column, row + offset, "   {line}".pad_end(width), style)
  }
}

fn dashboard(car: Car) {
  var runs: List<Run> = [Run { text: "{car.kmh()} km/h    ".pad_start(12), style: bold }]
  runs.push(Run { text: "◀◀  ", style: if car.wheel == :left { bold } else { dim } })
  for gear in 1..=6 {
    style = Style { color: words.severity_color(gear), reverse: gear == car.gear, bold: true }
    runs.push(Run { text: " {gear} ", style })
  }

  runs.push(Run { text: "  ▶▶", style: if car.wheel == :right { bold } else { dim } })
  runs.push(Run { text: "    {car_state(car)}", style: Style { color: :red, bold: true } })

  ui.row(() => {
    ui.spacer()
    ui.styled_text(runs, wraps: false, width: :fixed(50))
    ui.spacer()
  })
}

fn car_state(car: Car) -> Str {
  if car.footing is :airborne(_) { return "AIRBORNE" }
  if car.is_on_verge() { return "OFF ROAD" }
  if car.is_skidding { "SKIDDING" } else { "" }
}
