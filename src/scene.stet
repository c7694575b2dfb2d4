// The view from behind the car, in daylight or in fog.
import extra/tui { Frame }
import ./picture { Ink, Picture, Rgb, Vertex, rgb }
import ./road { Point, Pose, Road, ditch_offset, half_width }

// Things start to fade at `clear_for` meters from the camera, and are gone at `visibility`.
pub table Weather | clear_for: F64 | visibility: F64 | camera_height: F64 | haze: Rgb          | sky: Rgb {
  daylight        | 40.0           | 300.0           | 5.2                | rgb(196, 222, 236) | rgb(84, 150, 226)
  fog             | 7.0            | 42.0            | 3.9                | rgb(168, 174, 180) | rgb(136, 142, 152)
}

const camera_behind = 9.0
const nearest_depth = 1.0

// The road is drawn in strips of this many meters.
const strip_length = 2

const grass = [rgb(74, 146, 40), rgb(66, 134, 34)]
const tarmac = [rgb(62, 62, 68), rgb(58, 58, 64)]
const gravel = [rgb(186, 152, 104), rgb(164, 130, 86)]
const verge = [rgb(112, 126, 70), rgb(102, 116, 64)]
const white = rgb(238, 238, 232)
const yellow = rgb(250, 210, 60)
const red = rgb(208, 48, 44)
const ghost_tint = rgb(150, 255, 250)
const smoke = rgb(206, 204, 200)
const black = rgb(22, 22, 26)

const car_width = 2.1

const car_sprite = [
  "   bbbbbb   ",
  "  bggggggb  ",
  " wwwwwwwwww ",
  "bbbbbbbbbbbb",
  "bllbbyybbllb",
  "bbbbbbbbbbbb",
  "kkk      kkk",
]

type Scene { picture: Picture, weather: Weather, camera: Point, focal_length: F64, horizon: F64 }

// Where something in the world appears, and how many pixels a meter takes there.
data Projected { x: F64, y: F64, depth: F64, scale: F64 }

pub fn draw(
  edit frame: Frame,
  ink: Ink,
  road: Road,
  weather: Weather,
  car: Pose,
  ghost: Pose? = none,
) {
  var scene = Scene(Picture(frame, weather.haze), road, weather, car)
  scene.draw_sky_and_ground()

  // The road can bend back toward the camera, so this looks further along it than the eye can see.
  here = (car.distance / F64(strip_length)).to_int_clamped()
  for strip in here - 20..here + (weather.visibility * 0.6).to_int_clamped() + 20 {
    scene.draw_strip(road, strip)
    scene.draw_roadside(road, strip)
  }

  for crest in road.features.filter(each => each.hazard is :crest) {
    scene.draw_crest_signs(road.point_at(F64(crest.at + crest.end) / 2.0))
  }

  scene.draw_gate(road.point_at(F64(road.length())))
  if ghost is some(pose) { scene.draw_car(road, pose, is_ghost: true) }
  scene.draw_car(road, car)
  scene.picture.show(edit frame, ink)
}

fn Scene.new(take picture: Picture, road: Road, weather: Weather, car: Pose) -> Scene {
  // The camera trails the car's heading and its offset, so that the car is seen to move.
  heading = road.point_at(car.distance - 2.0).heading
  anchor = road.point_at(car.distance).beside(car.offset * 0.6)
  camera = Point {
    east: anchor.east - heading.sin() * camera_behind,
    north: anchor.north - heading.cos() * camera_behind,
    height: anchor.height * 0.6 + weather.camera_height,
    heading,
  }

  height = F64(picture.height)
  focal_length = min(F64(picture.width) * 0.7, height * 1.3)
  horizon = height * 0.93 - focal_length * weather.camera_height / camera_behind
  Scene { picture, weather, camera, focal_length, horizon }
}

// Returns none for what's behind the camera or lost in the haze.
fn Scene.project(self, point: Point) -> Projected? {
  (right, depth) = point.seen_from(@camera)
  if not (nearest_depth <= depth <= @weather.visibility) { return none }
  scale = @focal_length / depth
  Projected {
    x: F64(@picture.width) / 2.0 + right * scale,
    y: @horizon + (@camera.height - point.height) * scale,
    depth,
    scale,
  }
}

// The fade comes in steps, which leaves fewer cells to send to the terminal for each frame.
fn Scene.faded(self, color: Rgb, depth: F64) -> Rgb {
  fraction = (depth - @weather.clear_for) / (@weather.visibility - @weather.clear_for)
  color.blend(@weather.haze, (fraction.clamp(0.0, 1.0).pow(0.8) * 16.0).round() / 16.0)
}

fn Scene.draw_sky_and_ground(edit self) {
  for y in 0..@picture.height {
    below = F64(y) + 0.5 - @horizon
    color = if below > 0.0 {
      @faded(grass[0], @focal_length * @camera.height / below)
    } else {
      @weather.haze.blend(@weather.sky, -below / @horizon)
    }

    for x in 0..@picture.width { @picture.plot(x, y, F64.infinity(), color) }
  }
}

// Fills a flat shape in the world. `lift` puts it in front of others that are in the same place.
fn Scene.fill(edit self, corners: [Point; 4], color: Rgb, lift: F64 = 0.0) {
  var vertices = [Vertex { x: 0.0, y: 0.0 }; 4], depth = 0.0
  for index, corner in corners {
    seen = @project(corner) else return
    vertices[index] = Vertex { x: seen.x, y: seen.y }
    depth += seen.depth / 4.0
  }

  @picture.fill(vertices, depth - lift, @faded(color, depth))
}

// Fills the part of a strip that's between two offsets from the center line.
fn Scene.band(edit self, near: Point, far: Point, from: F64, to: F64, color: Rgb, lift: F64) {
  @fill([near.beside(from), near.beside(to), far.beside(to), far.beside(from)], color, lift)
}

fn Scene.draw_strip(edit self, road: Road, strip: Int) {
  near = road.point_at(F64(strip * strip_length))
  far = road.point_at(F64((strip + 1) * strip_length))
  stripe = strip.floor_div(2).floor_mod(2)
  for side in [-1.0, 1.0] {
    (edge, ditch, foot) = (side * half_width, side * ditch_offset, side * 15.0)
    @fill(
      [
        near.beside(ditch),
        Point { ..near.beside(foot), height: 0.0 },
        Point { ..far.beside(foot), height: 0.0 },
        far.beside(ditch),
      ],
      grass[stripe],
    )
    @band(near, far, edge, ditch, verge[stripe], 0.2)

    is_red = near.curvature != 0.0 and stripe == 0
    @band(near, far, edge - side * 0.2, edge + side * 0.3, if is_red { red } else { white }, 0.8)
  }

  if near.is_gravel {
    for lane in 0..6 {
      from = half_width * (F64(lane) / 3.0 - 1.0)
      @band(near, far, from, from + half_width / 3.0, gravel[scatter(strip * 6 + lane, 2)], 0.4)
    }
  } else {
    // A slope catches the light, which is what shows a crest from a distance.
    light = ((far.height - near.height) * 0.9).clamp(0.0, 0.3)
    @band(near, far, -half_width, half_width, tarmac[stripe].blend(white, light), 0.4)
    if strip.floor_mod(6) < 2 { @band(near, far, -0.15, 0.15, white, 0.8) }
  }
}

// A number below `count` that looks random, and is the same in every frame.
fn scatter(key: Int, count: Int) -> Int {
  mixed = u64.wrap(key) *% 0x9e3779b97f4a7c15
  Int(((mixed ^ (mixed >> 29)) *% 0xbf58476d1ce4e5b9) >> 40) % count
}

// Trees keep off the inside of a bend, where they would hide it.
fn Scene.draw_roadside(edit self, road: Road, strip: Int) {
  if scatter(strip, 4) != 0 { return }
  point = road.point_at(F64(strip * strip_length))
  is_left = if point.curvature == 0.0 {
    scatter(strip + 1000, 2) == 0
  } else {
    point.curvature > 0.0
  }

  offset = (9.5 + F64(scatter(strip + 2000, 8))) * if is_left { -1.0 } else { 1.0 }
  foot = @project(Point { ..point.beside(offset), height: 0.0 }) else return

  height = 5.0 + F64(scatter(strip + 3000, 4))
  leaves = rgb(4, 84, 30).blend(rgb(24, 104, 16), F64(scatter(strip + 4000, 3)) / 2.0)
  @upright(foot, 0.0, 1.5, 0.3, 0.3, rgb(84, 58, 38))
  @upright(foot, 1.2, height * 0.7, 2.0, 0.6, leaves)
  @upright(foot, height * 0.5, height, 1.4, 0.0, leaves)
}

// Fills a shape that faces the camera, given its heights and its half widths in meters.
fn Scene.upright(edit self, foot: Projected, low: F64, high: F64, base: F64, tip: F64, color: Rgb) {
  corners = [(-base, low), (base, low), (tip, high), (-tip, high)].map(((right, up)) => {
    Vertex { x: foot.x + right * foot.scale, y: foot.y - up * foot.scale }
  })

  @picture.fill(corners, foot.depth - 2.0, @faded(color, foot.depth))
}

fn Scene.draw_crest_signs(edit self, top: Point) {
  for side in [-1.0, 1.0] {
    foot = @project(top.beside(side * 6.0)) else continue
    @upright(foot, 0.0, 1.5, 0.2, 0.2, black)
    @upright(foot, 1.5, 4.0, 1.6, 0.0, yellow)
  }
}

// A checkered banner over the finish line.
fn Scene.draw_gate(edit self, line: Point) {
  for side in [-1.0, 1.0] {
    if @project(line.beside(side * 6.0)) is some(foot) { @upright(foot, 0.0, 6.0, 0.2, 0.2, red) }
  }

  for square in 0..24 {
    (column, row) = (square / 2, square % 2)
    foot = @project(line.beside(F64(column) - 5.5)) else continue
    color = if (column + row) % 2 == 0 { white } else { black }
    @upright(foot, 4.0 + F64(row), 5.0 + F64(row), 0.5, 0.5, color)
  }
}

fn Scene.draw_car(edit self, road: Road, car: Pose, is_ghost: Bool = false) {
  foot = @project(road.point_at(car.distance).beside(car.offset)) else return
  if is_ghost and foot.depth < camera_behind - 2.5 { return }  // It would fill the screen.
  if car.is_skidding and not is_ghost { @draw_smoke(foot, car) }

  (columns, rows) = (car_sprite[0].size, car_sprite.size)
  pixel_size = car_width * foot.scale / F64(columns)
  width = (F64(columns) * pixel_size).round().to_int_clamped()
  height = (F64(rows) * pixel_size).round().to_int_clamped()
  top = (foot.y - car.lift * foot.scale).round().to_int_clamped() - height
  for y in 0..height {
    // The higher rows are further forward on the car, so they swing round with its nose.
    swing = car.yaw * F64(height - y) * 0.6
    left = (foot.x - F64(width) / 2.0).round().to_int_clamped() + swing.round().to_int_clamped()
    for x in 0..width {
      part = car_sprite[(y * 2 + 1) * rows / (height * 2)][(x * 2 + 1) * columns / (width * 2)]
      color = car_color(part, car.is_braking) else continue
      if is_ghost {
        pale = @faded(color.blend(ghost_tint, 0.7), foot.depth)
        @picture.plot(left + x, top + y, foot.depth - 2.9, pale, opacity: 0.7)
      } else {
        @picture.plot(left + x, top + y, foot.depth - 3.0, color)
      }
    }
  }
}

fn Scene.draw_smoke(edit self, foot: Projected, car: Pose) {
  meter = car.distance.to_int_clamped()
  for puff in 0..14 {
    right = F64(scatter(meter * 40 + puff, 30)) / 10.0 - 1.5 - car.yaw * 0.7
    up = F64(scatter(meter * 40 + puff + 20, 8)) / 10.0 - 0.5
    @upright(Projected { ..foot, x: foot.x + right * foot.scale }, up, up + 0.3, 0.2, 0.2, smoke)
  }
}

table car_color(part: u8, is_braking: Bool) -> Rgb? {
  'b' | _     => rgb(28, 84, 208)
  'g' | _     => rgb(18, 28, 48)
  'w' | _     => white
  'y' | _     => yellow
  'l' | true  => rgb(255, 70, 50)
  'l' | false => rgb(110, 20, 26)
  'k' | _     => black
  _   | _     => none
}
