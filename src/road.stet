// The road: its bends, crests and gravel, and how a number generates them. Lengths are in meters.
import random

// A bend's severity is the highest gear that it can be taken in, so 1 is the tightest.
pub type Severity = Int where 1 <= it <= 6
pub type RoadNumber = Int where it >= 0

pub fn parse_number(text: Str) -> RoadNumber? { RoadNumber.of(try text.to_int()) }

// Offsets, headings and curvatures are all positive to the right.
pub table Side | sign: F64 {
  left         | -1.0
  right        | 1.0
}

// Something that a driver would want a warning of.
pub type Hazard = gravel | crest | bend(Side, Severity)
pub type Kind = gravel | crest | bend

pub fn Hazard.kind(self) -> Kind {
  match self {
    :gravel => :gravel
    :crest => :crest
    :bend(_, _) => :bend
  }
}

// A hazard, from where it starts to where it ends.
pub data Feature { at: Size, end: Size, hazard: Hazard }

// A spot on the center line. The heading is in radians, clockwise from north.
pub data Point {
  east: F64 = 0.0,
  north: F64 = 0.0,
  height: F64 = 0.0,
  heading: F64 = 0.0,
  curvature: F64 = 0.0,
  is_gravel: Bool = false,
}

// Where a car is and how it looks, which is all that's needed to draw it.
pub data Pose {
  distance: F64 = 0.0,  // along the road
  offset: F64 = 0.0,    // from the center line
  lift: F64 = 0.0,      // above the road
  yaw: F64 = 0.0,       // how far its nose is swung round, from -1 to 1
  is_braking: Bool = false,
  is_skidding: Bool = false,
}

pub type Road {
  pub readonly number: RoadNumber,
  pub readonly features: List<Feature>,  // in road order
  points: List<Point>,                   // one for each meter, including the finish
}

pub const half_width = 4.5

// How far from the center line the verge ends, and the ditch begins.
pub const ditch_offset = half_width + 2.5

data Shape { radius: F64, degrees: Int }

// Tighter bends also turn further, so that a player can judge one by its shape.
table shape(severity: Severity) -> Shape {
  1    => Shape { radius: 17.0, degrees: 155 }
  2    => Shape { radius: 35.0, degrees: 120 }
  3    => Shape { radius: 60.0, degrees: 90 }
  4    => Shape { radius: 92.0, degrees: 62 }
  5    => Shape { radius: 130.0, degrees: 42 }
  else => Shape { radius: 187.0, degrees: 25 }
}

const crest_length = 30
pub const crest_height = 2.6
const gravel_before_bend = 10

// The road keeps within this many degrees of north where it can, so that it seldom doubles back.
const max_bearing = 115

// How near two separate stretches of road may come to each other.
const clearance = 30.0

// What leads up to a bend.
type Approach = short_link | straight | straight_with_crest

// The same number always gives the same road.
pub fn Road.new(number: RoadNumber) -> Road {
  var rng = random.new(number)
  loop {
    features = lay_out(edit rng)
    finish = features[features.size - 1].end + 120
    points = center_line(features, finish)
    if keeps_clear_of_itself(points) { return Road { number, features, points } }
  }
}

// Every road is dealt from the same cards, so that each has some of everything.
fn lay_out(edit rng: random.Rng) -> List<Feature> {
  var severities: List<Severity> = [1, 2, 2, 3, 3, 4, 4, 5, 6, rng.between(1, 5)]
  var approaches = List.filled(3, Approach.short_link)
    + List.filled(4, Approach.straight)
    + List.filled(2, Approach.straight_with_crest)
  rng.shuffle(edit severities)
  rng.shuffle(edit approaches)
  approaches.insert(0, :straight)

  // Gravel costs a gear. A hairpin has none to spare, and a kink is too short for it to matter.
  middling = List.filled_by(severities.size, i => i).filter(i => 1 < severities[i] < 6)
  with_gravel = rng.sample(middling, 2)

  var features = List<Feature>(), at = 0, bearing = 0
  for i, severity in severities {
    match approaches[i] {
      :short_link => at += rng.between(14, 22)
      :straight => at += rng.between(110, 170)
      :straight_with_crest => {
        at += rng.between(90, 120)
        features.push(Feature { at, end: at + crest_length, hazard: :crest })
        at += crest_length + rng.between(50, 70)
      }
    }

    degrees = shape(severity).degrees + rng.between(-6, 6)
    side = choose_side(edit rng, bearing, degrees)
    bearing += if side is :right { degrees } else { -degrees }
    end = at + (shape(severity).radius * F64(degrees).to_radians()).to_int_clamped()
    if with_gravel.has(i) {
      features.push(Feature { at: at - gravel_before_bend, end, hazard: :gravel })
    }

    features.push(Feature { at, end, hazard: :bend(side, severity) })
    at = end
  }

  features
}

fn choose_side(edit rng: random.Rng, bearing: Int, degrees: Int) -> Side {
  turns_right = if bearing.abs() + degrees <= max_bearing { rng.chance(0.5) } else { bearing < 0 }
  if turns_right { :right } else { :left }
}

// Works out the center line, a meter at a time.
fn center_line(features: [Feature], finish: Size) -> List<Point> {
  var points = List<Point>(), point = Point {}
  for at in 0..=finish {
    point = Point { east: point.east, north: point.north, heading: point.heading }
    for feature in features.filter(each => each.at <= at < each.end) {
      match feature.hazard {
        :gravel => point.is_gravel = true
        :crest => point.height = hump(F64(at - feature.at) / F64(crest_length))
        :bend(side, severity) => point.curvature = side.sign / shape(severity).radius
      }
    }

    points.push(point)
    point = point.ahead(1.0)
  }

  points
}

fn hump(fraction: F64) -> F64 { crest_height * (fraction * 180.0).to_radians().sin().powi(2) }

fn keeps_clear_of_itself(points: [Point]) -> Bool {
  for i in 0..points.size by 5 {
    for j in i + 80..points.size by 5 {
      gap = (points[i].east - points[j].east).hypot(points[i].north - points[j].north)
      if gap < clearance { return false }
    }
  }

  true
}

fn Point.ahead(self, distance: F64) -> Point {
  chord = @heading + @curvature * distance / 2.0
  Point {
    ..self,
    east: @east + chord.sin() * distance,
    north: @north + chord.cos() * distance,
    heading: @heading + @curvature * distance,
  }
}

// Which way the road bends here, or none on a straight.
pub fn Point.turn(self) -> Side? {
  if @curvature < 0.0 { :left } else if @curvature > 0.0 { :right } else { none }
}

pub fn Point.beside(self, offset: F64) -> Point {
  Point { ..self, east: @east + @heading.cos() * offset, north: @north - @heading.sin() * offset }
}

// How far this point is to the right of an eye, and how far in front of it.
pub fn Point.seen_from(self, eye: Point) -> (F64, F64) {
  (east, north) = (@east - eye.east, @north - eye.north)
  (sine, cosine) = (eye.heading.sin(), eye.heading.cos())
  (east * cosine - north * sine, east * sine + north * cosine)
}

pub fn Road.length(self) -> Size { @points.size - 1 }

// The road runs straight on before the start and after the finish.
pub fn Road.point_at(self, distance: F64) -> Point {
  index = distance.floor().to_int_clamped(0, @length())
  rest = distance - F64(index)
  var point = @points[index].ahead(rest)
  if @points.get(index + 1) is some(next) { point.height += (next.height - point.height) * rest }
  point
}
