// Shows the title, with the road that the player is on and how to play.
import extra/term_ui as ui
import extra/tui { Style }
import ./codriver { Timing }
import ./logbook { Progress }
import ./picture { Ink }
import ./road { Pose, Road }
import ./scene
import ./widgets { bold }
import ./words

pub fn show(ink: Ink, road: Road, progress: Progress, timing: Timing, warning: Text?) {
  ui.canvas((edit frame) => {
    scene.draw(edit frame, ink, road, :fog, Pose {})
    widgets.banner(edit frame, "T R U S T   Y O U R   O W N   N O T E S", row: 0)
  })

  ui.column(gap: 1, padding: (1, 0), () => {
    ui.column(() => {
      ui.label(road_summary(road, progress), style: bold, align: :center)
      ui.label("Calls: {timing.name} (press t to change)", align: :center)
    })

    if warning is some(line) { ui.label(line, style: widgets.alert, align: :center) }

    step(
      "By daylight",
      "Tap 1 to 6 for each bend, from a hairpin to a kink. Tap c for a crest, and g for loose gravel.",
    )
    step(
      "In the fog",
      "Your notes are called back. LEFT 3 means be in gear 3 by then, and tap ← as you get there. Take gravel one gear lower, and a crest in 4. Braking from 6 to 1 takes about 75 m.",
    )
    step(
      "Afterward",
      "See whether the notes or the driving let you down. Correct the notes, and race your ghost.",
    )
  })

  ui.separator()
}

fn road_summary(road: Road, progress: Progress) -> Text {
  notes = words.note_count(progress.book.notes.size)
  best = if progress.ghost is some(ghost) {
    ", best time {words.stopwatch(ghost.time())}"
  } else {
    ""
  }

  "Road {road.number}, {words.kilometers(road.length())}, {notes}{best}"
}

fn step(name: Str, text: Str) {
  ui.row(gap: 1, () => {
    ui.label(name, style: Style { color: :cyan, bold: true }, width: :fixed(12))
    ui.text(text, width: :fill)
  })
}
