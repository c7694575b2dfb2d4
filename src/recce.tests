import ./road { RoadNumber }

pub fn parked_at(at: Int) -> Recce { Recce { distance: F64(at) } }

fn true_tap(hazard: Hazard) -> Tap {
  match hazard {
    :bend(_, severity) => :severity(severity)
    :crest => :crest
    :gravel => :gravel
  }
}

test "a tap near the start of a feature is noted at its start" (number: RoadNumber) {
  road = Road(number)
  for feature in road.features {
    for offset in [-25, 0, 25] {
      expect parked_at(feature.at + offset).note_for(road, true_tap(feature.hazard))
        == Note { at: feature.at, hazard: feature.hazard }
    }
  }
}

test "a wrong severity is noted as it was tapped" {
  road = Road(7)
  bend = road.features.first_where(each => each.hazard is :bend(_, 1)) else panic("no hairpin")
  expect parked_at(bend.at).note_for(road, :severity(6)).hazard is :bend(_, 6)
}

test "a tap with nothing in reach is noted where the car is" {
  expect parked_at(12).note_for(Road(7), :crest) == Note { at: 12, hazard: :crest }
  expect parked_at(12).note_for(Road(7), :severity(2)) is Note { at: 12, hazard: :bend(_, 2) }
}

test "only a note that's in reach can be erased" {
  notes = [Note { at: 5, hazard: :crest }, Note { at: 20, hazard: :gravel }]
  expect parked_at(15).nearest_note(Road(7), notes) == notes[1]
  expect parked_at(500).nearest_note(Road(7), notes) is none
}

test "the car stops at both ends of the road" {
  road = Road(7)
  var recce = Recce()
  recce.advance(road, 9s)
  expect recce.at() == 100
  recce.advance(road, 10m)
  expect recce.is_at_finish(road) and recce.pace is :stopped

  for _ in 0..9 { recce.slow_down() }
  recce.advance(road, 10m)
  expect recce.at() == 0 and recce.pace is :stopped

  for _ in 0..9 { recce.speed_up() }
  expect recce.pace is :brisk
}
