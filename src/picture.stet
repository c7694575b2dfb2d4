// A grid of colored pixels, two to a terminal cell, in which nearer things hide further ones.
import extra/tui { Color, Frame, Style }

pub data Rgb { red: u8, green: u8, blue: u8 }

pub fn rgb(red: u8, green: u8, blue: u8) -> Rgb { Rgb { red, green, blue } }

// An amount of 0 gives this color, and 1 gives the other.
pub fn Rgb.blend(self, other: Rgb, amount: F64) -> Rgb {
  rgb(
    mix(@red, other.red, amount),
    mix(@green, other.green, amount),
    mix(@blue, other.blue, amount),
  )
}

fn mix(from: u8, to: u8, amount: F64) -> u8 {
  u8((F64(from) + (F64(to) - F64(from)) * amount).round().to_int_clamped(0, 255))
}

fn Rgb.color(self) -> Color { :rgb(@red, @green, @blue) }

// A place in the picture, in pixels from the top left.
pub data Vertex { x: F64, y: F64 }

// A terminal that shows no colors gets characters that are denser where the picture is brighter.
pub type Ink = color | shading

data Pixel { color: Rgb, depth: F64 }

pub type Picture { pub readonly width: Size, pub readonly height: Size, pixels: List<Pixel> }

pub fn Picture.new(frame: Frame, background: Rgb) -> Picture {
  blank = Pixel { color: background, depth: F64.infinity() }
  (width, height) = (frame.columns, frame.rows * 2)
  Picture { width, height, pixels: List.filled(width * height, blank) }
}

pub fn Picture.color_at(self, x: Size, y: Size) -> Rgb { @pixels[y * @width + x].color }

// Does nothing if the pixel is outside the picture, or shows something nearer.
pub fn Picture.plot(edit self, x: Int, y: Int, depth: F64, color: Rgb, opacity: F64 = 1.0) {
  if not (0 <= x < @width and 0 <= y < @height) { return }
  edit pixel = @pixels[y * @width + x]
  if depth <= pixel.depth {
    pixel = Pixel { color: pixel.color.blend(color, opacity), depth }
  }
}

// The pixels whose centers are between two coordinates, as the first one and the one after the
// last.
fn covered(low: F64, high: F64, size: Size) -> (Int, Int) {
  (low.round().to_int_clamped(0, size), high.round().to_int_clamped(0, size))
}

// Fills a convex shape.
pub fn Picture.fill(edit self, corners: [Vertex], depth: F64, color: Rgb) {
  var high = F64.infinity(), low = -F64.infinity()
  for corner in corners { (high, low) = (min(high, corner.y), max(low, corner.y)) }

  (top, bottom) = covered(high, low, @height)
  for y in top..bottom {
    center = F64(y) + 0.5
    var left = F64.infinity(), right = -F64.infinity()
    for index, from in corners {
      to = corners[(index + 1) % corners.size]
      if (from.y < center) == (to.y < center) { continue }
      x = from.x + (to.x - from.x) * (center - from.y) / (to.y - from.y)
      (left, right) = (min(left, x), max(right, x))
    }

    (first, end) = covered(left, right, @width)
    for x in first..end { @plot(x, y, depth, color) }
  }
}

pub fn Picture.show(self, edit frame: Frame, ink: Ink) {
  for row in 0..@height / 2 {
    for x in 0..@width {
      (upper, lower) = (@color_at(x, row * 2), @color_at(x, row * 2 + 1))
      if ink is :shading {
        frame.put(x, row, shade(upper.blend(lower, 0.5)), Style {})
      } else if upper == lower {
        frame.put(x, row, " ", Style { background: lower.color() })
      } else {
        frame.put(x, row, "▄", Style { color: lower.color(), background: upper.color() })
      }
    }
  }
}

fn shade(color: Rgb) -> Str {
  shades = [" ", " ", " ", ".", ":", "-", "=", "+", "#", "@"]
  brightness = Int(max(color.red, max(color.green, color.blue)))
  shades[brightness * shades.size / 256]
}
