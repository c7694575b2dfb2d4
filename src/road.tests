fn count(road: Road, kind: Kind) -> Int { road.features.count(each => each.hazard.kind() == kind) }

test "a number always gives the same road" (number: RoadNumber) {
  expect Road(number) == Road(number)
}

test "different numbers give different roads" { expect Road(1).features != Road(2).features }

test "every road has ten bends of all severities, two crests and two patches of gravel" (
  number: RoadNumber,
) {
  road = Road(number)
  expect (count(road, :bend), count(road, :crest), count(road, :gravel)) == (10, 2, 2)
  for severity in 1..=6 {
    expect road.features.any(each => each.hazard is :bend(_, found) and found == severity)
  }
}

test "features are in road order, between the start and the finish" (number: RoadNumber) {
  road = Road(number)
  expect road.features.map(each => each.at).is_sorted()
  expect road.features.all(each => 100 <= each.at < each.end <= road.length() - 100)
}

test "the center line has the features that are listed" (number: RoadNumber) {
  road = Road(number)
  for feature in road.features {
    middle = road.point_at(F64(feature.at + feature.end) / 2.0)
    turn = road.point_at(F64(feature.end)).heading - road.point_at(F64(feature.at)).heading
    expect match feature.hazard {
      :gravel => middle.is_gravel
      :crest => middle.height > 1.0
      :bend(side, _) => turn * side.sign > 0.3
    }
  }
}

test "the road runs straight on past both ends" {
  road = Road(1)
  expect road.point_at(-10.0) == Point { north: -10.0 }
  finish = F64(road.length())
  expect road.point_at(finish + 50.0).heading == road.point_at(finish).heading
}
