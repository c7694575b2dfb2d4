// Shows the results, with bad notes in one column and driving mistakes in another.
import extra/term_ui as ui
import extra/tui { Run, Style }
import ./blame { Blame }
import ./car { Mishap }
import ./notes { Note, Notebook }
import ./results { Results }
import ./review { Finding, Verdict }
import ./road { Road }
import ./widgets { bold, dim }
import ./words

const notes_style = Style { color: :yellow, bold: true }
const driving_style = Style { color: :magenta, bold: true }

const columns = [
  ui.TableColumn { title: "km", width: :fixed(4) },
  ui.TableColumn { title: "Your note", width: :fixed(17) },
  ui.TableColumn { title: "Bad notes", width: :fixed(19) },
  ui.TableColumn { title: "Driving", width: :fill },
]

// Returns the line that's selected, which the list's keys may have changed.
pub fn show(road: Road, results: Results, book: Notebook) -> Size {
  ui.row(gap: 2, () => {
    ui.label(" RESULTS  Road {road.number}  {words.stopwatch(results.time)}", style: bold)
    if results.ghost_time is some(best) {
      widgets.gap_label(results.time - best)
    } else {
      ui.label("This run is now the ghost to beat.")
    }
  })

  summary(results)
  ui.separator()

  var selected = results.selected
  finding = results.current()
  ui.row(height: :fill, padding: (1, 0), () => {
    selected = ui.table_list(
      "findings",
      columns,
      results.findings.size,
      selected,
      (row, column) => {
        // The selection reverses each cell's colors, so only plain cells make one even bar.
        run = cell(results.findings[row], column, book)
        ui.label(run.text, style: if row == results.selected { Style {} } else { run.style })
      },
    )
    widgets.plan_panel(road, F64(finding.at), finding.feature, width: :percent(30), full_rows: 15)
  })

  ui.label(" {advice(finding)}", style: notes_style)
  ui.label(" {if finding.fault is some(fault) { explanation(fault.blame) } else { "" }}")
  widgets.severity_key()
  selected
}

fn summary(results: Results) {
  bad_notes = results.bad_notes().with_noun("bad note", "bad notes")
  mishaps = results.mishaps_from_notes().with_noun("mishap", "mishaps")
  mistakes = results.driving_mistakes().with_noun("driving mistake", "driving mistakes")
  ui.styled_text(
    [
      Run { text: " {bad_notes}, causing {mishaps}", style: notes_style },
      Run { text: "    {mistakes}", style: driving_style },
    ],
    wraps: false,
  )
}

fn cell(finding: Finding, column: Size, book: Notebook) -> Run {
  match column {
    0 => Run { text: words.kilometers(finding.at).trim_suffix(" km"), style: dim }
    1 => note_cell(finding, book)
    2 => Run { text: bad_note_text(finding), style: notes_style }
    else => if finding.fault is some(fault) and fault.blame.is_driving {
      Run { text: mishap_name(fault.mishap), style: driving_style }
    } else {
      Run { text: "" }
    }
  }
}

// Shows the note that was raced on, and what it has been corrected to.
fn note_cell(finding: Finding, book: Notebook) -> Run {
  hazard = finding.hazard() else return Run { text: "(straight)", style: dim }
  now = book.find(finding.at, hazard.kind())
  raced = if finding.note is some(note) {
    words.hazard_name(note.hazard)
  } else {
    "({hazard.kind()})"
  }

  text = if now == finding.note { raced } else { "{raced} → {correction(now)}" }
  style = if now is some(note) { Style { color: words.hazard_color(note.hazard) } } else { dim }
  Run { text, style }
}

fn correction(note: Note?) -> Text {
  if note is some(written) { words.hazard_name(written.hazard) } else { "none" }
}

fn bad_note_text(finding: Finding) -> Text {
  verdict = finding.verdict() else return ""
  fault = finding.fault else return verdict_name(verdict)
  if not fault.blame.is_notes { return verdict_name(verdict) }

  cause = match verdict {
    :good | :too_slow => "on gravel"  // The bend's note was safe, so it's the gravel that had none.
    :nothing_there => "no bend"
    :too_fast | :missing => verdict_name(verdict)
  }

  "{cause}, {mishap_name(fault.mishap)}"
}

table verdict_name(verdict: Verdict) -> Str {
  :good          => ""
  :too_fast      => "too fast"
  :too_slow      => "too slow"
  :missing       => "missing"
  :nothing_there => "nothing there"
}

table mishap_name(mishap: Mishap) -> Str {
  :ran_wide => "ran wide"
  :spun     => "spun"
  :crashed  => "crashed"
}

// This never gives a bend's severity away, since judging that is the game.
fn advice(finding: Finding) -> Str {
  match (finding.verdict(), finding.hazard()) {
    (none, _) => "There was nothing to note here."
    (some(:good), _) if finding.fault?.blame.is_notes == true =>
      "This note was right, but the gravel before it had none."
    (some(:good), _) => "This note was right."
    (some(:too_fast), _) => "The bend is tighter than you wrote. Tap a lower number."
    (some(:too_slow), _) =>
      "The bend is easier than you wrote, which costs time. Tap a higher number."
    (some(:nothing_there), _) => "The road has no such thing here. Tap x to erase the note."
    (some(:missing), some(:crest)) => "This crest had no note. Tap c to add one."
    (some(:missing), some(:gravel)) => "This gravel had no note. Tap g to add one."
    (some(:missing), _) => "This bend had no note. Tap 1 to 6 to add one."
  }
}

table explanation(blame: Blame) -> Str {
  :no_warning => "The notes' fault: you had no warning."
  :misled     => "The notes' fault: you did as they said, and it was too fast for the road."
  :false_bend => "The notes' fault: you turned for a bend that isn't there."
  :both       => "The notes allowed too much speed, and you went faster still."
  :no_turn    => "The notes allowed too much speed, and you didn't turn for the bend either."
  :too_fast   => "Your mistake: the notes were safe, but you were too fast. Change down sooner."
  :steering   => "Your mistake: your speed was fine, but you didn't steer along the road."
}
