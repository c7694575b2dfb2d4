// Shows the lines of the menu, over a game that's paused.
import extra/term_ui as ui
import ./codriver { Timing }
import ./widgets

// With over six rows it would cover the large cards at 80 by 20. So the reason for not saving gets
// only one, and two keys share another to make room for it.
pub fn show(timing: Timing, warning: Text?) {
  restart = " r    Race from the start line now"
  calls = " t    Calls in the next race: {timing.name}"
  ui.label(" Esc  Carry on")
  if warning is none {
    ui.label(restart)
    ui.label(calls)
  } else {
    ui.label("{restart}   {calls}")
  }

  ui.label(" n    Go to the next road")
  ui.label(" l    List my roads")
  ui.label(" q    Quit")
  if warning is some(line) { ui.label(" {line}", style: widgets.alert) }
}
