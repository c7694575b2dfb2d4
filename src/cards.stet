// The co-driver's calls, as a row of cards that can be read at a glance.
import extra/tui { Frame, Style }
import ./codriver { is_linked }
import ./race { Race }
import ./road { Hazard }
import ./words

const card_width = 15
const gap_width = 3

// A card stays up until the car is this many meters past its note.
const linger = 30

// A new call flashes white for this long.
const flash_time = 300ms

const ink = Style { color: :numbered(16), bold: true }

table large_digit(digit: Int) -> [Str; 3] {
  1    => ["▄█ ", " █ ", "▄█▄"]
  2    => ["▀▀█", "█▀▀", "█▄▄"]
  3    => ["▀▀█", " ▀█", "▄▄█"]
  4    => ["█ █", "█▄█", "  █"]
  5    => ["█▀▀", "▀▀█", "▄▄█"]
  else => ["█▀▀", "█▀█", "█▄█"]
}

const left_arrow = [" ▄█  ", "█████", " ▀█  "]
const right_arrow = ["  █▄ ", "█████", "  █▀ "]
const crest_sign = ["   ▄▄▄   ", " ▄█████▄ ", "█████████"]
const gravel_sign = [" ▄  ▀ ▄ ▀", "▄ ▀ ▄  ▀ ", " ▀ ▄ ▀▄ ▄"]

fn sign(hazard: Hazard, row: Size) -> Text {
  match hazard {
    :gravel => gravel_sign[row]
    :crest => crest_sign[row]
    :bend(:left, severity) => "{left_arrow[row]} {large_digit(severity)[row]}"
    :bend(:right, severity) => "{large_digit(severity)[row]} {right_arrow[row]}"
  }
}

pub fn draw(edit frame: Frame, race: Race) {
  (notes, called, at) = (race.codriver.book.notes, race.codriver.called, race.car.at())
  room = max((frame.columns - gap_width) / (card_width + gap_width), 1)

  // If there's no room for them all, those that the car has passed go first.
  var first = notes[..called].partition_point(note => note.at + linger < at)
  while called - first > room and notes[first].at < at { first += 1 }
  end = min(called, first + room)

  var column = (frame.columns - (end - first) * (card_width + gap_width) + gap_width) / 2
  for index in first..end {
    note = notes[index]
    is_new = index >= race.latest_call.first and race.time < race.latest_call.time + flash_time
    style = Style {
      ..ink,
      background: if is_new { :numbered(231) } else { words.hazard_color(note.hazard) },
    }

    for row in 0..3 {
      frame.put(column, row + 1, "   {sign(note.hazard, row)}   ", style)
    }

    distance = if note.at > at { "{note.at - at}m" } else { "now" }
    frame.put(column, 0, " ".repeat(card_width), style)
    frame.put(
      column,
      4,
      " {words.hazard_name(note.hazard).pad_end(7)}{distance.pad_start(6)} ",
      style,
    )
    column += card_width

    if index + 1 < called and (index + 1 == end or is_linked(notes, index + 1)) {
      frame.put(column, 2, " » ", Style { ..ink, background: :numbered(231) })
    }

    column += gap_width
  }
}
