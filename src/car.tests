import ./road { Feature, RoadNumber }

// Drives through a feature in one gear, and returns the worst that happens.
fn drive_through(road: Road, feature: Feature, gear: Gear, turns_at: Int? = none) -> Mishap? {
  var car = Car { distance: F64(feature.at - 10), speed: F64(gear_speed(gear)) / 3.6, gear }
  var worst: Mishap? = none, has_turned = false
  while car.at() < feature.end + 14 and worst != :crashed {
    if feature.hazard is :bend(side, _) and not has_turned {
      has_turned = car.at() >= (turns_at else feature.at)
      if has_turned { car.steer(side) }
    }

    worst = car.advance(road) else worst
  }

  worst
}

// Each bend, with its highest safe gear.
fn bends(road: Road) -> List<(Feature, Gear)> {
  road.features.filter_map(feature => {
    :bend(_, severity) = feature.hazard else return none
    (feature, Gear(severity - if road.point_at(F64(feature.at)).is_gravel { 1 } else { 0 }))
  })
}

test "a bend holds in its own gear, or one less on gravel, and no higher" (number: RoadNumber) {
  road = Road(number)
  for (bend, gear) in bends(road) {
    expect drive_through(road, bend, gear) is none
    if gear < 6 { expect drive_through(road, bend, gear + 1) is not none }
    if gear < 4 { expect drive_through(road, bend, gear + 3) == :crashed }
  }
}

test "turning in can be a quarter of a second early or late" (number: RoadNumber) {
  road = Road(number)
  for (bend, gear) in bends(road) {
    meters = gear_speed(gear) * 10 / 144
    expect drive_through(road, bend, gear, bend.at - meters) is none
    expect drive_through(road, bend, gear, bend.at + meters) is none
  }
}

test "a car that isn't steered goes off at a bend" {
  road = Road(7)
  for (bend, gear) in bends(road) { expect drive_through(road, bend, gear, 99_999) == :crashed }
}

test "a crest above fourth gear ends in a spin" {
  road = Road(7)
  crest = road.features.first_where(each => each.hazard is :crest) else panic("no crest")
  expect drive_through(road, crest, 4) is none
  expect drive_through(road, crest, each(5, 6)) == :spun
}

test "on a straight, a tap moves the car over and the wheel centers itself" {
  road = Road(7)
  var car = Car { speed: 20.0, gear: 2 }
  car.steer(:left)
  for _ in 0..100 { _ = car.advance(road) }
  expect -2.0 < car.offset < -1.0 and car.wheel is none and car.drift.abs() < 0.01
}

test "a crash holds the car for two seconds, and then it's back on the road" {
  road = Road(7)
  var car = Car { offset: ditch_offset, drift: 3.0, speed: 20.0 }
  expect car.advance(road) == :crashed
  for _ in 0..99 { _ = car.advance(road) }
  expect car.footing is :in_ditch(_) and car.speed == 0.0
  _ = car.advance(road)
  expect car.footing is :rolling and car.offset == 0.0
}

test "the brakes stop the car at 9 m/s² or better, as the co-driver's timing assumes" {
  expect Surface.all.all(surface => surface.braking >= 9.0)
}

// A slide is over once the car is settled, so whatever follows is taken for a new mishap.
test "a settled car that's left alone on a straight has no mishap" {
  road = Road(7)
  edge = each(-ditch_offset, -half_width, half_width, ditch_offset)
  speed = each(verge_speed, 40.0)
  for centimeters in -30..=30 {
    for drift in -20..=20 {
      var car = Car { offset: edge + F64(centimeters) / 100.0, drift: F64(drift) / 20.0, speed }
      if not car.is_settled() or car.offset.abs() > ditch_offset { continue }
      for _ in 0..50 { expect car.advance(road) is none }
    }
  }
}
