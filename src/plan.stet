// The road near one spot, from above. The scale is the same for every bend, so they can be
// compared.
import extra/tui { Frame, Style }
import ./road { Feature, Road }

const meters_per_dot = 2.5
const meters_shown_behind = 120
const meters_shown_ahead = 220

// A Braille character has two columns of four dots, each of which is a bit of its code.
const blank_braille = 0x2800
const dot_bits = [[0x01, 0x02, 0x04, 0x40], [0x08, 0x10, 0x20, 0x80]]

data Cell { dots: Int = 0, is_marked: Bool = false }

// Draws the road pointing up at `distance`, with the marked feature in a thicker, brighter line.
// A frame with fewer than `full_rows` is zoomed out, so that it shows as much of the road.
pub fn draw(edit frame: Frame, road: Road, distance: F64, marked: Feature?, full_rows: Size) {
  eye = road.point_at(distance)
  (eye_column, eye_row) = (frame.columns / 2, rows_ahead(frame.rows))
  scale = meters_per_dot * zoom(frame.rows, full_rows)
  here = distance.to_int_clamped(0, road.length())

  var cells = Map<(Int, Int), Cell>()
  for at in max(here - meters_shown_behind, 0)..=min(here + meters_shown_ahead, road.length()) {
    is_marked = marked is some(feature) and feature.at <= at < feature.end
    for offset in [0.0, -2.0, 2.0].first_items(if is_marked { 3 } else { 1 }) {
      (right, ahead) = road.point_at(F64(at)).beside(offset).seen_from(eye)
      x = eye_column * 2 + (right / scale).round().to_int_clamped()
      y = eye_row * 4 - (ahead / scale).round().to_int_clamped()
      edit cell = cells.get_or_insert((x.floor_div(2), y.floor_div(4)), Cell {})
      cell.dots |= dot_bits[x.floor_mod(2)][y.floor_mod(4)]
      cell.is_marked = cell.is_marked or is_marked
    }
  }

  for (column, row), cell in cells {
    char = Char.of(u32(blank_braille + cell.dots)) else panic("all Braille patterns are characters")
    style = if cell.is_marked { Style { color: :yellow, bold: true } } else { Style {} }
    frame.put(column, row, "{char}", style)
  }

  frame.put(eye_column, eye_row, "▲", Style { color: :cyan, bold: true })
}

fn rows_ahead(rows: Size) -> Size { rows * 3 / 4 }

fn zoom(rows: Size, full_rows: Size) -> F64 {
  ahead = F64(rows_ahead(full_rows)) / F64(rows_ahead(rows))
  behind = F64(full_rows - rows_ahead(full_rows)) / F64(rows - rows_ahead(rows))
  max(1.0, max(ahead, behind))
}

expect zoom(17, full_rows: 17) == 1.0 and zoom(40, full_rows: 17) == 1.0

test "a bend is drawn on the side that it turns to" {
  road = Road(7)
  for feature in road.features {
    :bend(side, _) = feature.hazard else continue
    var frame = Frame.new((25, 20))
    draw(edit frame, road, F64(feature.at), feature, full_rows: 20)

    // How far to the right of the car each marked cell is.
    var lean = 0
    for runs in frame.runs() {
      var column = 0
      for run in runs {
        if run.style.color is :yellow { lean += column - 12 }
        column += run.text.char_count()
      }
    }

    expect F64(lean) * side.sign > 0.0
  }
}
