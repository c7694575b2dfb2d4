// A player for the screens' tests, who works the game by its keys. It runs in a Session, which
// draws the view with no terminal. Each screen's tests are in that screen's own .tests file.
import extra/term_ui as ui
import extra/tui { Color, Frame, Run, Style }
import ./app { App, with_book }
import ./car { Gear }
import ./cards
import ./codriver { Timing }
import ./keys { enter, home, left, right }
import ./notes { Note, Notebook }
import ./pilot
import ./race { Race }
import ./road { Hazard, RoadNumber, Severity }
import ./screen_text { listed_roads }
import ./view
import ./words

pub data Player { app: App, session: ui.Session, size: (Int, Int) }

pub fn Player.new(
  size: (Int, Int) = (80, 24),
  road: RoadNumber = 7,
  timing: Timing = :usual,
) -> Player {
  var player = Player { app: App(road, timing), session: ui.Session.new(size), size }
  _ = player.screen()
  player
}

pub fn Player.frame(edit self) -> Frame {
  @session.render((edit provider) => with ui.View = edit provider {
    view.show(edit @app, :color, @size)
  })
}

pub fn Player.screen(edit self) -> Text { @frame().text() }

pub fn Player.use_book(edit self, take book: Notebook) { @app = with_book(@app, book) }

pub fn Player.use_true_notes(edit self) { @use_book(pilot.true_notes(@app.road)) }

pub fn Player.press(edit self, keys: Str) {
  @session.send_keys(keys)
  _ = @screen()
}

pub fn Player.resize(edit self, size: (Int, Int)) {
  @size = size
  @session.resize(size)
  _ = @screen()
}

pub fn Player.wait(edit self, time: Duration) {
  for _ in 0..time.ms() / 200 {
    @session.advance(200ms)
    _ = @screen()
  }
}

// Driving

// Goes on with the daylight drive until the car has come this far.
pub fn Player.drive_to(edit self, at: Int) {
  while edit @app.phase is :recce(recce) and recce.at() < at { recce.advance(@app.road, 20ms) }
}

pub fn Player.wait_for_a_card(edit self) {
  while cards.read_cards(@screen()).is_empty() { @wait(200ms) }
}

// Lets the race run on, with no keys.
pub fn Player.race_until(edit self, is_done: fn(Race) -> Bool) {
  while edit @app.phase is :race(race) and not is_done(race) { race.advance(@app.road) }
}

// Lets the pilot drive a whole race, and returns it. A swerve at the line costs no time.
pub fn Player.race_as_pilot(edit self, daring: Int, swerves: Bool) -> Race {
  @press("qr")
  :race(race) = edit @app.phase else panic("no race")
  while not race.is_finished(@app.road) {
    pilot.work_controls(edit race, @app.road, daring)
    if swerves and race.car.at() + 5 > @app.road.length() { race.car.steer(:left) }
    race.advance(@app.road)
  }

  copy race
}

// Goes straight to the end of a race that the pilot has driven with these notes.
pub fn Player.skip_to_finish(edit self, take book: Notebook, daring: Int = 0) {
  @app.phase = :race(pilot.drive(@app.road, book, daring))
}

// Drives the race that has started by pressing keys, and goes on to the results. To save time, it
// tells the view that there's room, and draws on a tiny screen.
pub fn Player.finish_race(edit self) {
  @session.resize((4, 4))
  while @app.phase is :race(race) and not race.is_finished(@app.road) {
    var keys = "{pilot.chosen_gear(race, @app.road)}"
    if pilot.chosen_side(race, @app.road) is some(side) and race.car.wheel != side {
      keys.add(if side is :left { left } else { right })
    }

    @session.send_keys(keys)
    @session.advance(80ms)
    _ = @screen()
  }

  @session.resize(@size)
  @press(enter)
}

// Games that are under way

// Starts the daylight drive, and goes this far.
pub fn by_daylight(number: RoadNumber, at: Int, size: (Int, Int) = (80, 20)) -> Player {
  var player = Player(size, road: number)
  player.press(enter)
  player.drive_to(at)
  player
}

// Has one note on road 7 and two on road 8, and is driving road 8 by daylight.
pub fn on_two_roads() -> Player {
  var player = Player((80, 20))
  player.press("{enter}cqn{enter}cg")
  player
}

// Starts a race with true notes, and waits for its first call.
pub fn at_first_call() -> Player {
  var player = Player()
  player.use_true_notes()
  player.app.start_race()
  player.wait_for_a_card()
  player
}

// Starts a race on road 31, with a note only for its first bend, which is a LEFT 4 at 145 m.
pub fn racing_first_bend(noted: Severity, gear: Gear, timing: Timing = :usual) -> Player {
  var player = Player(road: 31, timing: timing), book = Notebook()
  book.write(Note { at: 145, hazard: :bend(:left, noted) })
  player.use_book(book)
  player.app.start_race()
  player.press("{gear}")
  player
}

pub fn after_race(take book: Notebook) -> Player {
  var player = Player()
  player.use_book(book)
  player.app.start_race()
  player.finish_race()
  player
}

// The results of a race with true notes, in which every bend was taken too fast.
pub fn after_wild_race() -> Player {
  var player = Player()
  book = pilot.true_notes(player.app.road)
  player.use_book(book)
  player.skip_to_finish(book, daring: 2)
  player.press(enter)
  player
}

// Reading the screen and the notebook

pub fn Player.key_line(edit self) -> Text { @screen().split_text("\n").get(@size.1 - 1) else "" }

// The line of the title that's about the road.
pub fn Player.road_line(edit self) -> Text {
  (@screen().lines().first_where(line => line.contains(" km, ")) else panic("no title")).trim()
}

pub fn Player.listed(edit self) -> List<Text> {
  expect @screen().starts_with(" MY ROADS")
  listed_roads(@screen())
}

// Lets the race run on to its first call, and reads the cards.
pub fn Player.first_cards(edit self) -> List<Text> {
  @race_until(race => race.codriver.called > 0)
  cards.read_cards(@screen()).map(card => "{words.hazard_name(card.hazard)} at {card.at} m")
}

// The rows of the view from above, between its top and bottom borders.
pub fn plan_rows(frame: Frame) -> List<List<Run>> {
  text = frame.text()
  top = text.lines().find_where(line => line.contains("╭")) else panic("no view from above")
  bottom = text.lines().find_where(line => line.contains("╰")) else panic("no view from above")
  copy frame.runs()[top + 1..bottom]
}

pub fn has_dots(runs: [Run], color: Color) -> Bool {
  runs.any(run => run.style.color == color and run.text.char_list().any(char => char is '⠁'..='⣿'))
}

pub data Line { km: Text, bad_note: Text, driving: Text }

// Reads the highlighted line of the results, by what's under each heading.
pub fn Player.selected_line(edit self) -> Line {
  frame = @frame()
  headings = frame.text().lines()[3]
  cells = " {ui.highlighted_text(frame)}".pad_end(frame.columns).char_list()
  starts = ["km", "Your note", "Bad notes", "Driving"].map(title => {
    headings.find_bytes(title) else panic("{title} isn't in {headings}")
  })

  Line {
    km: trimmed(cells[starts[0]..starts[1]]),
    bad_note: trimmed(cells[starts[2]..starts[3]]),
    driving: trimmed(cells[starts[3]..]),
  }
}

fn trimmed(chars: [Char]) -> Text { chars.map(char => "{char}").join("").trim() }

// Once the car has crashed or got round, finishes the race and selects that first bend's line.
pub fn Player.first_bend_line(edit self) -> Line {
  end = @app.road.features[0].end
  @race_until(race => race.car.footing is :in_ditch(_) or race.car.at() >= end)
  @finish_race()
  @press(home)
  @selected_line()
}

// Whether all that's highlighted is one plain run, across the whole table at 80 columns.
pub fn has_even_bar(frame: Frame) -> Bool {
  [bar] = frame.runs().flat_map(row => row.filter(run => run.style.reverse)) else return false
  bar.style == Style { reverse: true } and bar.text.char_count() >= 54
}

// The sizes of terminal that tests generate.
pub type Columns = Int where 1 <= it <= 160
pub type Rows = Int where 1 <= it <= 40

pub fn is_too_small(size: (Int, Int)) -> Bool { size.0 < 80 or size.1 < 20 }

// Whether the screen has the notice and nothing else. A tiny one may have only the start of it.
pub fn is_notice(screen: Str, size: (Int, Int)) -> Bool {
  whole = "Needs80by20.Thisis{size.0}by{size.1}."
  shown = screen.replace("\n", "").replace(" ", "")
  has_room = size.0 >= 40 or (size.0 >= 5 and size.1 >= 9)
  shown == whole or (not has_room and whole.starts_with(shown.trim_suffix("…")))
}

// A plain notebook, which has what's written for each kind of hazard at each place.
pub type Model = Map<(Int, Int), Hazard>

pub fn model_of(book: Notebook) -> Model {
  Map.of(book.notes, note => ((note.at, Int(note.hazard.kind())), note.hazard))
}
