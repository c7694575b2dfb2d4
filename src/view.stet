// What each key does, and which screen is shown.
import extra/term_ui as ui
import ./app { App }
import ./menu_screen
import ./not_saved
import ./picture { Ink }
import ./race_screen
import ./recce_screen
import ./results_screen
import ./roads_screen
import ./title_screen
import ./widgets

pub const frame_time = 40ms

// The least that has room for every card, and for both columns of the results.
const min_columns = 80
const min_rows = 20

// This runs again after every key or timer, so change the state only inside a handler, such as
// `if ui.is_pressed(…)` or `if ui.every(…)`.
pub fn show(edit app: App, ink: Ink, size: (Int, Int)) {
  // On a small terminal, the cars, the clocks, the notes, the timing, the list and its roads stay
  // as they were. A drive or a race is left paused, and any other screen as it was.
  claim if size.0 < 80 or size.1 < 20 {
    identical(app.phase, old app.phase)
      and app.book == old app.book
      and app.timing == old app.timing
      and identical(app.road, old app.road)
      and identical(app.ghost, old app.ghost)
      and identical(app.logbook, old app.logbook)
      and identical(app.list, old app.list)
      and app.is_paused == (old app.is_paused or app.phase is :recce(_) | :race(_))
  }

  (columns, rows) = size
  is_too_small = columns < min_columns or rows < min_rows

  // A resize has no handler, but pausing again does no harm. It must come before the frame's move.
  if is_too_small and app.phase is :recce(_) | :race(_) { app.is_paused = true }
  if ui.every("frame", frame_time) { app.catch_up(ui.elapsed()) }
  if is_too_small { return show_notice(columns, rows) }

  if not_saved.on_screen(app) is not none and (app.list is not none or app.phase is not :title) {
    widgets.not_saved_corner()  // The title has a line of its own for this.
  }

  if app.list is not none {
    show_list(edit app)
    show_question(edit app)
  } else {
    show_game(edit app, ink)
  }
}

fn show_notice(columns: Int, rows: Int) {
  ui.text("Needs {min_columns} by {min_rows}. This is {columns} by {rows}.")

  // Even with no shortcuts, Ctrl-Z would suspend the game.
  ui.intercept_keys(event => event is not :key(:char('c'), :ctrl))
}

fn show_game(edit app: App, ink: Ink) {
  match app.phase {
    :title => show_title(edit app, ink)
    :recce(_) => show_recce(edit app, ink)
    :race(_) => show_race(edit app, ink)
    :results(_) => show_results(edit app)
  }

  // A drive or a race isn't kept, so one stray key mustn't end it.
  if app.phase is :title {
    if is_typed('n', help: "next road") { app.next_road() }
    if is_typed('l', help: "my roads") { app.open_list() }
    if is_typed('q', help: "quit") { ui.quit() }
  } else {
    if ui.is_pressed(:escape) { app.is_paused = true }
    if is_typed('q', help: "menu") { app.is_paused = true }
  }

  ui.row(gap: 2, () => {
    if app.phase is :race(_) and not app.is_paused { race_screen.car_controls() }
    ui.key_help()
  })

  if app.is_paused { show_menu(edit app) }
}

fn show_menu(edit app: App) {
  warning = not_saved.on_screen(app)
  ui.dialog("menu", "Paused", width: :fixed(if warning is none { 46 } else { 76 }), () => {
    menu_screen.show(app.timing, warning)
    if ui.is_pressed(:escape) { app.is_paused = false }
    if ui.is_pressed(:enter) { app.is_paused = false }
    if is_typed('r') { app.start_race() }
    if is_typed('t') { app.next_timing() }
    if is_typed('n') { app.next_road() }
    if is_typed('l') { app.open_list() }
    if is_typed('q') { ui.quit() }
  })
}

fn show_list(edit app: App) {
  edit list = app.list else return
  listed = app.logbook.listed()
  list.selected = roads_screen.show(app.logbook, listed, list)
  for digit in "0123456789".chars {
    if is_typed(digit) { list.type_digit(digit) }
  }

  if ui.is_pressed(:backspace) { list.take_back_digit() }
  selected = listed.get(list.selected)
  if selected is not none and is_typed('x', help: "forget") { list.to_forget = selected }
  chosen = list.typed() else selected
  if chosen is some(number) and ui.is_pressed(:enter, help: "go to road") { app.go_to(number) }
  if ui.is_pressed(:escape, help: "back") { app.list = none }
  ui.key_help()
}

fn show_question(edit app: App) {
  number = app.list?.to_forget else return
  roads_screen.ask_to_forget(number)
  ui.intercept_keys(event => {
    if edit app.list is some(list) { list.to_forget = none }
    if event is :key(:char('y'), :plain) { app.forget(number) }
    event is not :key(:char('c'), :ctrl)
  })
}

fn show_title(edit app: App, ink: Ink) {
  title_screen.show(ink, app.road, app.progress(), app.timing, not_saved.on_screen(app))
  if ui.is_pressed(:enter, help: "start the daylight drive") { app.start_recce() }
  if is_typed('r', help: "race") { app.start_race() }
  if is_typed('t') { app.next_timing() }  // The key line is full, so the title itself names this.
}

fn show_recce(edit app: App, ink: Ink) {
  :recce(recce) = edit app.phase else return
  recce_screen.show(ink, app.road, recce, app.book)
  if ui.is_pressed(:up, help: "faster") { recce.speed_up() }
  if ui.is_pressed(:down, help: "slower") { recce.slow_down() }
  is_at_finish = recce.is_at_finish(app.road)
  handle_note_keys(edit app)
  if is_at_finish and ui.is_pressed(:enter, help: "race") { app.start_race() }
}

fn show_race(edit app: App, ink: Ink) {
  :race(race) = edit app.phase else return
  race_screen.show(ink, app.road, race, app.ghost)
  if ui.is_pressed(:left) { race.car.steer(:left) }
  if ui.is_pressed(:right) { race.car.steer(:right) }
  if ui.is_pressed(:up) { race.car.shift_up() }
  if ui.is_pressed(:down) { race.car.shift_down() }
  if typed_one_to_six() is some(gear) { race.car.gear = gear }

  // The results wait for Enter, so that a last gear change can't rewrite a note.
  if race.is_finished(app.road) and ui.is_pressed(:enter, help: "results") { app.show_results() }
}

fn show_results(edit app: App) {
  :results(results) = edit app.phase else return
  results.selected = results_screen.show(app.road, results, app.book)
  handle_note_keys(edit app)
  if ui.is_pressed(:enter, help: "race again") { app.start_race() }
  if is_typed('d', help: "daylight") { app.start_recce() }
}

fn handle_note_keys(edit app: App) {
  if typed_one_to_six() is some(severity) { app.tap(:severity(severity)) }
  if is_typed('c', help: "crest") { app.tap(:crest) }
  if is_typed('g', help: "gravel") { app.tap(:gravel) }
  if is_typed('x', help: "erase") { app.erase() }
}

fn is_typed(char: Char, help: Str = "") -> Bool { ui.is_pressed(:char(char), help: help) }

// The same keys give a bend's severity for a note, and a gear in a race.
type OneToSix = Int where 1 <= it <= 6

fn typed_one_to_six() -> OneToSix? {
  var typed: OneToSix? = none
  for index, char in "123456".char_list() {
    if is_typed(char) { typed = index + 1 }
  }

  typed
}
