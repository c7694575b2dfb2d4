import ./notes { Notebook }
import ./pilot
import ./race { Race }
import ./road { Road, RoadNumber }

test "the ghost is wherever the car was, crashes and all" (number: RoadNumber) {
  road = Road(number)
  ghost = pilot.drive(road, Notebook()).trail
  var race = Race(Notebook())
  while not race.is_finished(road) {
    pilot.work_controls(edit race, road)
    race.advance(road)
    if race.time > 0s { expect ghost.pose_at(race.time) == race.car.pose() }
    expect ghost.time_at(race.car.distance) <= race.time
  }

  expect ghost.time() == race.time and ghost.time_at(race.car.distance) == race.time
  expect ghost.pose_at(race.time + 1m) == race.car.pose()
}

test "only a faster run replaces the ghost" {
  road = Road(7)
  quick = pilot.drive(road, pilot.true_notes(road)).trail
  slow = pilot.drive(road, Notebook()).trail
  expect faster(none, slow) == slow
  expect faster(slow, quick) == quick and faster(quick, slow) == quick
}

test "a tie keeps the old ghost" {
  var earlier = Ghost(), latest = Ghost()
  earlier.record(Pose { offset: -1.0 })
  latest.record(Pose { offset: 1.0 })
  expect faster(earlier, latest) == earlier
}
