import ./keys { down, enter, up }
import ./player { Model, Player, by_daylight, has_dots, model_of, plan_rows }
import ./recce { Tap }
import ./road { Hazard, RoadNumber }
import ./screen_text { squeezed }

type NoteKey = tap(Tap) | erase

table key_text(key: NoteKey) -> Text {
  :tap(:severity(severity)) => "{severity}"
  :tap(:crest)              => "c"
  :tap(:gravel)             => "g"
  :erase                    => "x"
}

// What README.md says that a key does by daylight. Of two things that are as near, it's the first.
fn press_in_model(edit model: Model, road: Road, at: Int, key: NoteKey) {
  nearest_first = road.features.sorted_by(feature => (feature.at - at).abs())
  in_reach = nearest_first.filter(feature => feature.at - 70 <= at <= feature.end + 20)
  var starts = Map<Int, Int>()
  for feature in reverse in_reach { starts[Int(feature.hazard.kind())] = feature.at }

  :tap(tap) = key else {
    lines =
      model.keys().filter(((place, kind)) => (place - at).abs() <= 70 or starts.get(kind) == place)
    if lines.min_by(((place, kind)) => ((place - at).abs(), place, kind)) is some(line) {
      _ = model.swap_remove(line)
    }

    return
  }

  bend = (in_reach + nearest_first).first_where(feature => feature.hazard is :bend(_, _))
  some(:bend(side, _)) = bend?.hazard else panic("no bend")
  hazard: Hazard = match tap {
    :severity(severity) => :bend(side, severity)
    :crest => :crest
    :gravel => :gravel
  }

  kind = Int(hazard.kind())
  model[(starts.get(kind) else at, kind)] = hazard
}

data Press { meters_on: u8, key: NoteKey }
type Presses = List<Press> where it.size <= 30

// The line above the notes.
fn Player.prompt_line(edit self) -> Text { @screen().lines()[16].trim() }

// How far ahead the line says that a feature starts, which is 0 once it has been reached.
fn prompted_meters(line: Str, kind: Kind) -> Int? {
  (ahead, reached) = match kind {
    :crest => ("Crest in ", "Crest reached.")
    :gravel => ("Gravel in ", "Gravel reached.")
    :bend => ("The bend in ", "This bend")
  }

  if line.contains(reached) { return 0 }
  rest = try line.cut_text(ahead).1
  meters = rest.cut_text(" m").0.to_int() else panic("no distance in {line}")
  expect meters > 0
  meters
}

// How many cells of the view from above are highlighted.
fn Player.highlighted_cells(edit self) -> Size {
  runs = plan_rows(@frame()).flat_map(row => row.filter(run => run.style.color is :yellow))
  runs.sum(run => run.text.char_count())
}

test "the arrows set the pace" {
  var player = Player()
  player.press("{enter}{up}")
  expect player.screen().contains("Brisk, 60 km/h")
  player.press(down.repeat(3))
  player.wait(2s)
  expect player.screen().contains("Stopped") and player.screen().contains("0.00 km of")
}

test "the car doesn't drive on while the program is stalled" {
  var player = Player()
  player.press(enter)
  player.session.advance(1m)
  expect player.screen().contains("0.00 km of")
}

test "a bend is noted, changed and erased on the daylight drive" {
  var player = Player()
  player.press(enter)
  player.wait(10s)
  expect player.screen().contains("how tight is it?")
  player.press("2")
  player.press("5")
  expect player.app.book.notes.size == 1 and player.screen().contains("T 5.")
  player.press("x")
  expect player.app.book.notes.is_empty()
}

test "crests and gravel are flagged" {
  var player = Player()
  player.press("{enter}cg")
  expect player.screen().contains("Notes:  GRAVEL  CREST")
}

test "each key on the daylight drive writes or erases the note that a plain model does" (
  number: RoadNumber,
  presses: Presses,
) {
  var player = by_daylight(number, 0), model = Model(), at = 0
  player.session.resize((4, 4))  // as in `finish_race`
  for press in presses {
    at = min(at + Int(press.meters_on) % 100, player.app.road.length())
    player.drive_to(at)
    player.press(key_text(press.key))
    press_in_model(edit model, player.app.road, at, press.key)
    expect model_of(player.app.book) == model
  }
}

test "by daylight, a prompt says where c or g will go, and there's none with nothing in reach" {
  (at, key, prompt, noted_at): (Int, Str, Str?, Int) = each(
    (600, "c", none, 600),
    (660, "c", none, 660),
    (680, "c", "Crest in 54 m.", 734),
    (740, "c", "Crest reached.", 734),
    (790, "c", none, 790),
    (140, "g", "Gravel reached.", 110),
    (180, "g", "Gravel in 48 m.", 228),
  )

  var player = by_daylight(7, at)
  line = player.prompt_line()
  expect if prompt is some(text) { line.contains(text) } else { not line.contains("Crest") }
  player.press(key)
  expect player.app.book.notes.map(note => note.at) == [noted_at]
}

test "each key has a prompt just when it would note a real feature, and notes the one that's named" (
  number: RoadNumber,
  which: u8,
  offset: i8,
) {
  features = Road(number).features
  near = features[Int(which) % features.size]
  places = [
    near.at + Int(offset),
    near.at - 71,
    near.at - 70,
    near.at,
    near.end + 20,
    near.end + 21,
  ]
  var player = by_daylight(number, 0)
  for at in places.map(place => place.clamp(0, player.app.road.length())).sorted() {
    player.drive_to(at)
    line = player.prompt_line()
    expect line.ends_with(".")  // It isn't cut off.
    for key in ["c", "g", "3"] {
      player.press(key)
      [note] = copy player.app.book.notes else panic("not one note")
      player.use_book(Notebook())
      is_real = features.any(
        feature => feature.at == note.at and feature.hazard.kind() == note.hazard.kind()
      )
      expect prompted_meters(line, note.hazard.kind())
        == if is_real { some(max(note.at - at, 0)) } else { none }
    }
  }
}

test "all three prompts fit at 80 by 20, with my notes and the keys" {
  var player = by_daylight(31, 935)
  player.press("cg")
  expect player.screen().lines()[16..].map(squeezed) == [
    "Crest reached. Gravel in 50 m. The bend in 60 m: how tight is it? Tap 1 to 6.",
    "Notes: CREST GRAVEL",
    "1 hairpin 2 tight 3 square 4 medium 5 fast 6 kink",
    "up faster down slower c crest g gravel x erase q menu",
  ]
}

test "by daylight, the view from above names the gravel or the crest ahead, noted or not" {
  (at, shown, absent) = each((80, "▒ gravel", "∩"), (700, "∩ crest", "▒"))
  var player = by_daylight(7, at)
  if each(false, true) { player.use_true_notes() }
  ahead = player.screen().cut_text("▲").0
  expect ahead.contains(shown) and not ahead.contains(absent)
}

test "only a bend that's in reach is highlighted from above" {
  var player = by_daylight(7, 0)
  expect player.highlighted_cells() == 0
  player.drive_to(45)
  expect player.prompt_line() == "Gravel in 65 m." and player.highlighted_cells() == 0
  player.drive_to(80)
  expect player.prompt_line().contains("The bend in 40 m") and player.highlighted_cells() > 0

  // That bend starts 10 m into the gravel, so nothing nearer than the gravel is highlighted.
  rows = plan_rows(player.frame())
  gravel = rows.find_where(row => row.any(run => run.text.contains("▒"))) else panic("no gravel")
  expect not rows[gravel + 1..].any(row => has_dots(row, :yellow))
}

test "the race starts from the end of the daylight drive, and calls what was tapped there" {
  var player = Player()
  player.press("{enter}{up}")
  player.wait(7s)
  player.press("1{enter}")
  expect player.app.phase is :recce(_)
  player.wait(130s)
  expect player.screen().contains("Press Enter to race")
  player.press(enter)
  expect player.screen().contains("Ready… 3")
  player.wait(7s)
  expect player.screen().contains("LEFT 1")
}
