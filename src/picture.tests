const black = rgb(0, 0, 0)
const white = rgb(255, 255, 255)

fn square(from: F64, to: F64) -> [Vertex; 4] {
  [
    Vertex { x: from, y: from },
    Vertex { x: to, y: from },
    Vertex { x: to, y: to },
    Vertex { x: from, y: to },
  ]
}

test "a shape covers the pixels inside it, two to a cell" {
  var frame = Frame.new((4, 2)), picture = Picture(frame, black)
  picture.fill(square(1.0, 3.0), 1.0, white)
  expect picture.pixels.count(pixel => pixel.color == white) == 4
  picture.show(edit frame, :color)
  expect frame.text().lines().map(line => line.trim_end().char_count()) == [3, 3]
}

test "a nearer shape hides a further one, even if it's drawn first" {
  var picture = Picture(Frame.new((4, 2)), black)
  picture.fill(square(0.0, 2.0), 1.0, white)
  picture.fill(square(-1e9, 1e9), 2.0, rgb(9, 9, 9))
  expect picture.color_at(1, 1) == white and picture.color_at(3, 3) == rgb(9, 9, 9)
}

test "without color, brighter pixels are denser characters" {
  var frame = Frame.new((3, 1)), picture = Picture(frame, rgb(128, 128, 128))
  picture.fill(square(0.0, 2.0), 2.0, white)
  picture.fill(square(0.0, 1.0), 1.0, rgb(160, 160, 160))
  picture.show(edit frame, :shading)
  expect frame.text().trim() == "#@-"
}
