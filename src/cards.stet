// The co-driver's calls, as a row of large cards that can be read at a glance. Any that don't fit
// there get a small card underneath, since a call that's out of sight leaves no room to brake.
import extra/tui { Frame, Style }
import ./codriver { CoDriver, is_linked, linger }
import ./notes { Note }
import ./race { Race }
import ./road { Hazard }
import ./words

const card_width = 15
const gap_width = 3
const large_pitch = card_width + gap_width
const large_card_height = 5

// Small cards are set apart, so that none reads as the end of the large one above it. They come
// after a clear row, and are closer together to leave room for a label.
const first_small_row = large_card_height + 1
const small_pitch = card_width + 2
const then_label = " then "

// After this many rows, notes that say the same thing share a card.
const unshared_rows = 3

// A new call flashes white for this long.
const flash_time = 300ms

const lettering = Style { color: :numbered(16), bold: true }
const white = Style { ..lettering, background: :numbered(231) }
const on_black = Style { color: :numbered(231), background: :numbered(16), bold: true }

// Which note in the notebook a card shows, and whether it also stands for later ones like it.
data Card { index: Size, is_shared: Bool = false }

type CardsPerRow = Size where it >= 1

table large_digit(digit: Int) -> [Str; 3] {
  1    => ["▄█ ", " █ ", "▄█▄"]
  2    => ["▀▀█", "█▀▀", "█▄▄"]
  3    => ["▀▀█", " ▀█", "▄▄█"]
  4    => ["█ █", "█▄█", "  █"]
  5    => ["█▀▀", "▀▀█", "▄▄█"]
  else => ["█▀▀", "█▀█", "█▄█"]
}

const left_arrow = [" ▄█  ", "█████", " ▀█  "]
const right_arrow = ["  █▄ ", "█████", "  █▀ "]
const crest_sign = ["   ▄▄▄   ", " ▄█████▄ ", "█████████"]
const gravel_sign = [" ▄  ▀ ▄ ▀", "▄ ▀ ▄  ▀ ", " ▀ ▄ ▀▄ ▄"]

fn sign(hazard: Hazard, row: Size) -> Text {
  match hazard {
    :gravel => gravel_sign[row]
    :crest => crest_sign[row]
    :bend(:left, severity) => "{left_arrow[row]} {large_digit(severity)[row]}"
    :bend(:right, severity) => "{large_digit(severity)[row]} {right_arrow[row]}"
  }
}

// The cards to show when the car is `at` meters along the road.
fn deal(codriver: CoDriver, at: Size, per_row: CardsPerRow) -> List<Card> {
  spec book = codriver.book.notes

  // The cards are for notes that have been called, in road order, and none has two.
  claim every card in result { card.index < codriver.called }
  claim every i in 1..result.size { result[i - 1].index < result[i].index }

  // Each call that's still ahead is on a card, which doesn't put it further off than it is.
  claim every i in 0..codriver.called {
    if book[i].at >= at {
      any card in result {
        book[card.index].hazard == book[i].hazard and at <= book[card.index].at <= book[i].at
      }
    }
  }

  // That card is its own, unless three rows' worth of notes come before it.
  claim every i in 0..codriver.called {
    if book[i].at >= at and (i < 3 * per_row or book[i - 3 * per_row].at < at) {
      any card in result { card.index == i }
    }
  }

  heard = codriver.book.notes[..codriver.called]
  first = first_to_show(heard, at, per_row)
  unshared = min(heard.size - first, per_row * unshared_rows)
  List.filled_by(unshared, i => Card { index: first + i }) + share_cards(heard, first + unshared)
}

// If there's no room for them all in the top row, those that the car has passed go first.
fn first_to_show(heard: [Note], at: Size, per_row: CardsPerRow) -> Size {
  claim result <= heard.size and every note in heard[..result] { note.at < at }
  claim heard.size - result <= per_row or heard[result].at >= at

  var first = heard.find_where(note => note.at + linger >= at) else heard.size
  while heard.size - first > per_row and heard[first].at < at { first += 1 }
  first
}

// A held key writes a note at every meter, but there are only 14 things that a note can say. This
// makes one card for each that's said from `first` on.
fn share_cards(heard: [Note], first: Size) -> List<Card> {
  require first <= heard.size

  claim every card in result { first <= card.index < heard.size }
  claim every i in 1..result.size { result[i - 1].index < result[i].index }
  claim every i in first..heard.size { is_on_card(heard, i, result) }

  var cards = List<Card>()
  for index in first..heard.size {
    invariant every card in cards { first <= card.index < index }

    if cards.find_where(card => heard[card.index].hazard == heard[index].hazard) is some(found) {
      cards[found].is_shared = true
    } else {
      cards.push(Card { index })
    }
  }

  cards
}

// Whether there's a card for this note, or for an earlier one that says the same.
spec fn is_on_card(heard: [Note], index: Int, cards: [Card]) -> Bool {
  any card in cards {
    card.index <= index < heard.size and heard[card.index].hazard == heard[index].hazard
  }
}

// Returns how many rows the cards take.
pub fn draw(edit frame: Frame, race: Race) -> Int {
  per_row = max((frame.columns - gap_width) / large_pitch, 1)
  cards = deal(race.codriver, race.car.at(), per_row)
  if cards.is_empty() { return 0 }

  draw_large_row(edit frame, race, cards.first_items(per_row), has_more: cards.size > per_row)
  if cards.size <= per_row { return large_card_height }

  small = cards[per_row..]
  draw_small_rows(edit frame, race, small, per_row)
  first_small_row + small.size.ceil_div(per_row)
}

// A » joins the cards of one call, and ends the row if small cards follow.
fn draw_large_row(edit frame: Frame, race: Race, cards: [Card], has_more: Bool) {
  margin = (frame.columns - cards.size * large_pitch + gap_width) / 2
  for place, card in cards {
    column = margin + place * large_pitch
    draw_large_card(edit frame, race, card, column)

    is_last = place + 1 == cards.size
    is_joined = if is_last { has_more } else { is_linked(race.codriver.book.notes, card.index + 1) }
    if is_joined { frame.put(column + card_width, 2, " » ", white) }
  }
}

fn draw_large_card(edit frame: Frame, race: Race, card: Card, column: Int) {
  (note, style) = (race.codriver.book.notes[card.index], card_style(race, card))
  frame.put(column, 0, " ".repeat(card_width), style)
  for line in 0..3 {
    frame.put(column, line + 1, "   {sign(note.hazard, line)}   ", style)
  }

  frame.put(column, large_card_height - 1, caption(note, race.car.at()), style)
}

// The first row is centered, with its label, and the others line up under it.
fn draw_small_rows(edit frame: Frame, race: Race, cards: [Card], per_row: CardsPerRow) {
  width = min(cards.size, per_row) * small_pitch - 1
  margin = (frame.columns - width + then_label.size) / 2
  for place, card in cards {
    (column, row) = (margin + place % per_row * small_pitch, first_small_row + place / per_row)
    if column == margin {
      frame.put(margin - then_label.size, row, then_label, on_black)
    }

    draw_small_card(edit frame, race, card, column, row)
  }
}

fn draw_small_card(edit frame: Frame, race: Race, card: Card, column: Int, row: Int) {
  note = race.codriver.book.notes[card.index]
  frame.put(column, row, caption(note, race.car.at()), card_style(race, card))
  if card.is_shared { frame.put(column + card_width, row, "+", white) }
}

fn card_style(race: Race, card: Card) -> Style {
  is_new = card.index >= race.latest_call.first and race.time < race.latest_call.time + flash_time
  if is_new { return white }
  Style { ..lettering, background: words.hazard_color(race.codriver.book.notes[card.index].hazard) }
}

// The bottom line of a large card, and all of a small one.
fn caption(note: Note, at: Size) -> Text {
  distance = if note.at > at { "{note.at - at}m" } else { "now" }
  " {words.hazard_name(note.hazard).pad_end(7)}{distance.pad_start(6)} "
}
