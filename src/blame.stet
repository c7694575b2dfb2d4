// Decides whether a mishap was the fault of the notes or of the driving.
import ./car { Gear, Kmh, gear_speed, speed_margin }

pub table Blame | is_notes: Bool | is_driving: Bool {
  no_warning    | true           | false
  misled        | true           | false
  false_bend    | true           | false
  both          | true           | true
  no_turn       | true           | true
  too_fast      | false          | true
  steering      | false          | true
}

// The blame for a mishap that a bend or a crest caused.
// `safe` is the highest gear that the road allows, and `told` is the highest that the notes did,
// or none if they didn't mention the place.
pub fn blame(safe: Gear, told: Gear?, speed: Kmh) -> Blame {
  // Notes that allowed no more than the road does are never blamed.
  claim if told is some(gear) and gear <= safe { not result.is_notes }

  // A driver who had no warning isn't blamed. Nor is one who kept to what the notes allowed, when
  // that was too fast for the road.
  claim if told is none { not result.is_driving }
  claim if told is some(gear) and gear_speed(safe) + 2 < speed <= gear_speed(gear) {
    not result.is_driving
  }

  // A bad note doesn't excuse a driver who went faster still, or who went off at a safe speed.
  claim if told is some(gear) and (speed > gear_speed(gear) + 2 or speed <= gear_speed(safe)) {
    result.is_driving
  }

  // Notes that allowed too much are blamed whenever the car did go too fast.
  claim if told is some(gear) and gear > safe and speed > gear_speed(safe) + 2 { result.is_notes }

  allowed = told else return :no_warning
  if not is_above(speed, safe) { return :steering }
  if allowed <= safe { return :too_fast }
  if is_above(speed, allowed) { :both } else { :misled }
}

fn is_above(speed: Kmh, gear: Gear) -> Bool { speed > gear_speed(gear) + speed_margin }

expect blame(safe: 2, told: 4, speed: 105) == :misled
expect blame(safe: 2, told: 4, speed: 150) == :both
expect blame(safe: 2, told: 4, speed: 65) == :steering
expect blame(safe: 2, told: 2, speed: 105) == :too_fast
