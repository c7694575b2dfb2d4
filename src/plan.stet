// The road near one spot, from above. The scale is the same for every bend, so they can be
// compared.
import extra/tui { Frame, Style }
import ./road { Feature, Hazard, Point, Road, RoadNumber }
import ./words

const meters_per_dot = 2.5
const meters_shown_behind = 120
const meters_shown_ahead = 220

// A Braille character has two columns of four dots, each of which is a bit of its code.
const blank_braille = 0x2800
const dot_bits = [[0x01, 0x02, 0x04, 0x40], [0x08, 0x10, 0x20, 0x80]]

data Cell { dots: Int = 0, is_marked: Bool = false }

// A bend has no sign, since its shape shows it.
table sign(hazard: Hazard) -> Str? {
  :crest      => "∩"
  :gravel     => "▒"
  :bend(_, _) => none
}

// The spot that the view is from, the cell that it's drawn in, and the meters to a dot.
data Lens { eye: Point, column: Int, row: Int, scale: F64 }

fn Lens.dot_at(self, point: Point) -> (Int, Int) {
  (right, ahead) = point.seen_from(@eye)
  x = @column * 2 + (right / @scale).round().to_int_clamped()
  y = @row * 4 - (ahead / @scale).round().to_int_clamped()
  (x, y)
}

// Draws the road pointing up at `distance`, with the marked feature in a thicker, brighter line.
// A frame with fewer than `full_rows` is zoomed out, so that it shows as much of the road.
pub fn draw(edit frame: Frame, road: Road, distance: F64, marked: Feature?, full_rows: Size) {
  lens = Lens {
    eye: road.point_at(distance),
    column: frame.columns / 2,
    row: rows_ahead(frame.rows),
    scale: meters_per_dot * zoom(frame.rows, full_rows),
  }

  here = distance.to_int_clamped(0, road.length())
  first = max(here - meters_shown_behind, 0)
  last = min(here + meters_shown_ahead, road.length())

  var cells = Map<(Int, Int), Cell>()
  for at in first..=last {
    is_marked = marked is some(feature) and feature.at <= at < feature.end
    for offset in [0.0, -2.0, 2.0].first_items(if is_marked { 3 } else { 1 }) {
      (x, y) = lens.dot_at(road.point_at(F64(at)).beside(offset))
      edit cell = cells.get_or_insert((x.floor_div(2), y.floor_div(4)), Cell {})
      cell.dots |= dot_bits[x.floor_mod(2)][y.floor_mod(4)]
      cell.is_marked = cell.is_marked or is_marked
    }
  }

  for (column, row), cell in cells {
    char = Char.of(u32(blank_braille + cell.dots)) else panic("all Braille patterns are characters")
    style = if cell.is_marked { Style { color: :yellow, bold: true } } else { Style {} }
    frame.put(column, row, "{char}", style)
  }

  var taken = Set.of(cells.keys())
  for feature in road.features.filter(each => first <= each.at <= last) {
    (x, y) = lens.dot_at(road.point_at(F64(feature.at)))
    draw_sign(edit frame, edit taken, feature.hazard, x.floor_div(2), y.floor_div(4))
  }

  frame.put(lens.column, lens.row, "▲", Style { color: :cyan, bold: true })
}

// Puts a sign on the road, and the hazard's name on either side of it where that hides nothing.
fn draw_sign(
  edit frame: Frame,
  edit taken: Set<(Int, Int)>,
  hazard: Hazard,
  column: Int,
  row: Int,
) {
  symbol = sign(hazard) else return
  style = Style { color: words.hazard_color(hazard), bold: true }
  frame.put(column, row, symbol, style)

  name = hazard.kind().name
  for start in [column + 2, column - 1 - name.size] {
    span = List.filled_by(name.size, i => (start + i, row))
    if span.all(cell => 0 <= cell.0 < frame.columns and not taken.has(cell)) {
      frame.put(start, row, name, style)
      taken.extend(span)
      return
    }
  }
}

fn rows_ahead(rows: Size) -> Size { rows * 3 / 4 }

fn zoom(rows: Size, full_rows: Size) -> F64 {
  ahead = F64(rows_ahead(full_rows)) / F64(rows_ahead(rows))
  behind = F64(full_rows - rows_ahead(full_rows)) / F64(rows - rows_ahead(rows))
  max(1.0, max(ahead, behind))
}

expect zoom(17, full_rows: 17) == 1.0 and zoom(40, full_rows: 17) == 1.0

test "a bend is drawn on the side that it turns to" {
  road = Road(7)
  for feature in road.features {
    :bend(side, _) = feature.hazard else continue
    var frame = Frame.new((25, 20))
    draw(edit frame, road, F64(feature.at), feature, full_rows: 20)

    // How far to the right of the car each marked cell is.
    var lean = 0
    for runs in frame.runs() {
      var column = 0
      for run in runs {
        if run.style.color is :yellow { lean += column - 12 }
        column += run.text.char_count()
      }
    }

    expect F64(lean) * side.sign > 0.0
  }
}

test "each crest and patch of gravel has its sign on the way there, in the smallest view" (
  number: RoadNumber,
  meters: u8,
) {
  road = Road(number)
  for feature in road.features {
    symbol = sign(feature.hazard) else continue
    var frame = Frame.new((26, 13))
    draw(edit frame, road, F64(feature.at - 20 - Int(meters) % 51), none, full_rows: 17)
    expect frame.text().contains(symbol)
  }
}
