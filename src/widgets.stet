// The styles and the pieces that several screens share.
import extra/term_ui as ui
import extra/tui { Frame, Run, Style }
import ./not_saved
import ./plan
import ./road { Feature, Road }
import ./words

pub const bold = Style { bold: true }
pub const dim = Style { dim: true }
pub const alert = Style { color: :red, bold: true }

// This goes at the end of the key line, where there's never a card.
pub fn not_saved_corner() {
  ui.overlay(:bottom_right, () => ui.label(not_saved.heading, style: alert))
}

// `full_rows` is the height inside the panel on a terminal of 24 rows.
pub fn plan_panel(road: Road, distance: F64, marked: Feature?, width: ui.Length, full_rows: Size) {
  ui.panel("From above", width: width, () => {
    ui.canvas((edit frame) => plan.draw(edit frame, road, distance, marked, full_rows))
  })
}

pub fn severity_key() {
  var runs = List<Run>()
  for severity in 1..=6 {
    style = Style { color: words.severity_color(severity), bold: true }
    runs.push(Run { text: " {severity}", style })
    runs.push(Run { text: " {words.nickname(severity)}  " })
  }

  ui.styled_text(runs, wraps: false)
}

pub fn gap_label(gap: Duration) {
  style = Style { color: if gap > 0s { :red } else { :green }, bold: true }
  ui.label(words.gap_to_ghost(gap), style: style, width: :fixed(28))
}

pub fn banner(edit frame: Frame, message: Str, row: Int) {
  style = Style { color: :numbered(231), background: :numbered(16), bold: true }
  width = message.char_count() + 6
  column = (frame.columns - width) / 2
  for offset, line in ["", message, ""] {
    frame.put(column, row + offset, "   {line}".pad_end(width), style)
  }
}
