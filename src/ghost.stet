// A record of where a car was at each tick of a race, to be played back beside a later one.
import ./car { tick }
import ./road { Pose }

pub type Ghost { pub readonly poses: List<Pose> }
  claim @poses.size >= 1

// Starts on the line.
pub fn Ghost.new() -> Ghost { Ghost { poses: [Pose {}] } }

pub fn Ghost.record(edit self, pose: Pose) { @poses.push(pose) }

pub fn Ghost.time(self) -> Duration { tick * (@poses.size - 1) }

// The ghost waits at the finish once it's there.
pub fn Ghost.pose_at(self, time: Duration) -> Pose {
  // Each pose is shown at the tick that it was recorded at.
  claim every ticks in 0..@poses.size {
    if time.ms() == ticks * 20 { identical(result, @poses[ticks]) }
  }

  @poses[(time.ms() / tick.ms()).clamp(0, @poses.size - 1)]
}

// When the ghost first got this far. A car never moves backward in a race.
pub fn Ghost.time_at(self, distance: F64) -> Duration {
  tick * min(@poses.partition_point(pose => pose.distance < distance), @poses.size - 1)
}

// The ghost to race next. A tie leaves it as it was.
pub fn faster(take best: Ghost?, take latest: Ghost) -> Ghost {
  claim result.time() <= latest.time()
  claim if best is some(earlier) { result.time() <= earlier.time() }
  claim identical(result, latest) or (best is some(earlier) and identical(result, earlier))
  claim if best is some(earlier) and earlier.time() == latest.time() { identical(result, earlier) }

  if best is some(earlier) and earlier.time() <= latest.time() { earlier } else { latest }
}

// A ghost is saved as a list for each part of a pose, which is much quicker to read than a list of
// records. That matters because every road's ghost is read at the start.
pub data Columns {
  distances: List<F64>,
  offsets: List<F64>,
  lifts: List<F64>,
  yaws: List<F64>,
  braking: List<Bool>,
  skidding: List<Bool>,
}

pub fn Ghost.columns(self) -> Columns {
  Columns {
    distances: @poses.map(pose => pose.distance),
    offsets: @poses.map(pose => pose.offset),
    lifts: @poses.map(pose => pose.lift),
    yaws: @poses.map(pose => pose.yaw),
    braking: @poses.map(pose => pose.is_braking),
    skidding: @poses.map(pose => pose.is_skidding),
  }
}

// Returns none unless the columns have a size in common, and at least one pose.
pub fn Ghost.from_columns(columns: Columns) -> Ghost? {
  Columns { distances, offsets, lifts, yaws, braking, skidding } = columns
  size = distances.size
  sizes = [offsets.size, lifts.size, yaws.size, braking.size, skidding.size]
  if size == 0 or sizes.any(other => other != size) { return none }

  poses = List.filled_by(size, i => Pose {
    distance: distances[i],
    offset: offsets[i],
    lift: lifts[i],
    yaw: yaws[i],
    is_braking: braking[i],
    is_skidding: skidding[i],
  })

  Ghost { poses }
}

pub proof fn columns_read_back(ghost: Ghost) {
  claim Ghost.from_columns(ghost.columns()) is some(back) and identical(back, ghost)
}
