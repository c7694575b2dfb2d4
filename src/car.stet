// The rally car. It moves relative to the road, in meters and seconds.
//
// A terminal doesn't say when a key is released, so no control needs a key held down. A gear sets
// the speed that the car accelerates or brakes to, and the wheel stays turned through a bend.
import ./road { Point, Pose, Road, Side, crest_height, ditch_offset, half_width }

pub type Gear = Int where 1 <= it <= 6

// A speed in km/h, up to more than the car can do.
pub type Kmh = Int where 0 <= it <= 200

// The game moves on in ticks of one length, however often the screen is drawn.
pub const tick = 20ms
const tick_seconds = 0.02

pub table gear_speed(gear: Gear) -> Kmh {
  1    => 45
  2    => 65
  3    => 85
  4    => 105
  5    => 125
  else => 150
}

// The highest gear for a crest.
pub const crest_gear = 4

// The most that a gear's speed can be exceeded by and still count as that gear. Any more would
// skid in a hairpin.
pub const speed_margin = 2

// What the tires can give, in m/s². A bend takes about 9.2 in its own gear, and 6.5 or less in the
// gear below.
table Surface | grip: F64 | braking: F64 {
  tarmac      | 10.4      | 11.0
  gravel      | 7.1       | 9.0
  verge       | 8.5       | 11.0
}

const edge_width = 1.5
const verge_speed = 10.0
const speed_after_spin = 4.0
const skid_drag = 1.0

// On a straight, steering moves the car across the road at this speed. In a bend, it makes for a
// line this far inside the center.
const nudge_speed = 2.5
const inside_line = 0.8

// How quickly the tires bring the car to the drift that's wanted, per second.
const pull_rate = 5.0

// The first press lasts until a held key would start to repeat.
const first_press = 600ms
const repeated_press = 300ms

const time_in_air = 700ms
const time_in_ditch = 2s

// In order of how much time they cost.
pub type Mishap = ran_wide | spun | crashed

pub type Footing = rolling | airborne(Duration) | in_ditch(Duration)

pub type Car {
  pub readonly distance: F64 = 0.0,
  pub readonly offset: F64 = 0.0,
  pub readonly speed: F64 = 0.0,
  pub readonly drift: F64 = 0.0,  // the speed across the road
  pub gear: Gear = 6,
  pub readonly wheel: Side? = none,
  pub readonly turned_at: Size? = none,  // where a steering key was pressed, while it counts
  pub readonly footing: Footing = :rolling,
  pub readonly is_skidding: Bool = false,
  press_left: Duration = 0s,  // how long the last steering key still counts for
}

pub fn Car.new() -> Car { Car {} }

// The last whole meter that the car has passed.
pub fn Car.at(self) -> Size { @distance.to_int_clamped(0, Size.largest()) }

pub fn Car.kmh(self) -> Kmh {
  (@speed * 3.6).round().to_int(0, 200) else panic("no gear is so fast")
}

pub fn Car.is_on_verge(self) -> Bool { @offset.abs() > half_width }

// Whether the car is where a turn that's slightly early or late could take it off the road.
pub fn Car.is_near_edge(self) -> Bool { @offset.abs() > half_width - edge_width }

fn Car.is_gripping(self) -> Bool { @footing is :rolling and not @is_skidding }

// Whether the car is gripping, and what's left of its drift won't take it off the road. On the
// verge, it must have slowed to the speed there, and be going to keep out of the ditch.
pub fn Car.is_settled(self) -> Bool {
  is_slowed = @is_on_verge() and @speed.round() <= verge_speed
  room = if is_slowed { ditch_offset } else { half_width }
  @is_gripping() and @drift.abs() < 0.5 and (@offset + @drift / pull_rate).abs() <= room
}

// Whether the car is turned into a bend to this side, and will get round if it's left alone.
pub fn Car.is_holding_bend(self, side: Side) -> Bool {
  is_running_wide = @offset * side.sign < 0.0 and @drift * side.sign < 0.0
  @wheel == side and @is_gripping() and not (@is_on_verge() or is_running_wide)
}

pub fn Car.pose(self) -> Pose {
  flight = if @footing is :airborne(time) {
    time.float_seconds() / time_in_air.float_seconds()
  } else {
    0.0
  }

  Pose {
    distance: @distance,
    offset: @offset,
    lift: 8.0 * flight * (1.0 - flight),
    yaw: (@wheel?.sign else 0.0) * if @is_skidding { 1.0 } else { 0.45 },
    is_braking: @kmh() > gear_speed(@gear),
    is_skidding: @is_skidding,
  }
}

pub fn Car.shift_up(edit self) { @gear = Gear.of(@gear + 1) else @gear }

pub fn Car.shift_down(edit self) { @gear = Gear.of(@gear - 1) else @gear }

pub fn Car.steer(edit self, side: Side) {
  @press_left = if @wheel == side and @press_left > 0s {
    max(@press_left, repeated_press)
  } else {
    first_press
  }

  (@wheel, @turned_at) = (side, @at())
}

// Moves the car on by one tick, and returns what has just gone wrong for it.
pub fn Car.advance(edit self, road: Road) -> Mishap? {
  point = road.point_at(@distance)
  @press_left = max(@press_left - tick, 0s)
  if @press_left == 0s {
    @turned_at = none
    if @wheel != point.turn() { @wheel = none }
  }

  match @footing {
    :in_ditch(time) if time > tick => @footing = :in_ditch(time - tick)
    :in_ditch(_) => (@footing, @offset, @wheel, @turned_at) = (:rolling, 0.0, point.turn(), none)
    :airborne(time) if time > tick => {
      @footing = :airborne(time - tick)
      @distance += @speed * tick_seconds
    }
    :airborne(_) => {
      (@footing, @speed, @drift) = (:rolling, speed_after_spin, 0.0)
      return :spun
    }
    :rolling => return @roll(point)
  }

  none
}

fn Car.roll(edit self, point: Point) -> Mishap? {
  surface: Surface = if @is_on_verge() {
    :verge
  } else if point.is_gravel {
    :gravel
  } else {
    :tarmac
  }

  @corner(point, surface)
  @change_speed(surface)
  @offset += @drift * tick_seconds

  // The inside of a bend is the shorter way round.
  @distance += @speed * tick_seconds / (1.0 - point.curvature * @offset)

  if @offset.abs() > ditch_offset {
    (@footing, @speed, @drift, @is_skidding) = (:in_ditch(time_in_ditch), 0.0, 0.0, false)
    return :crashed
  }

  if point.height > crest_height * 0.95 and @kmh() > gear_speed(crest_gear) + speed_margin {
    @footing = :airborne(time_in_air)
  }

  if @is_on_verge() and surface is not :verge { :ran_wide } else { none }
}

// Whatever the bend demands and the tires don't give becomes drift toward its outside.
fn Car.corner(edit self, point: Point, surface: Surface) {
  demand = @speed * @speed * point.curvature
  steering = @wheel?.sign else 0.0
  is_turned_in = @wheel is not none and @wheel == point.turn()
  wanted = if is_turned_in {
    demand + @pull_toward((steering * inside_line - @offset).clamp(-nudge_speed, nudge_speed))
  } else if point.turn() is none {
    @pull_toward(steering * min(nudge_speed, @speed / 3.0))
  } else {
    // The camber does a little of the work, which forgives a slightly late turn.
    demand * 0.45 + steering * 2.0
  }

  @drift += (wanted.clamp(-surface.grip, surface.grip) - demand) * tick_seconds
  @is_skidding = (is_turned_in and demand.abs() > surface.grip) or @drift.abs() > nudge_speed + 1.0
}

fn Car.pull_toward(self, drift: F64) -> F64 { (drift - @drift) * pull_rate }

// A skidding car can't accelerate, and brakes half as well.
fn Car.change_speed(edit self, surface: Surface) {
  var target = F64(gear_speed(@gear)) / 3.6
  if surface is :verge { target = min(target, verge_speed) }

  (least, most) = if @is_skidding {
    (-surface.braking / 2.0, -skid_drag)
  } else {
    (-surface.braking, 9.0 - @speed * 0.12)
  }

  change = (target - @speed).clamp(least * tick_seconds, most * tick_seconds)
  @speed = max(@speed + change, 0.0)
}
