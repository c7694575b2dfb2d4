// A record of where a car was at each tick of a race, to be played back beside a later one.
import bytes { Bytes }
import ./car { tick }
import ./road { Pose }

pub type Ghost { pub readonly poses: List<Pose> }
  claim @poses.size >= 1

pub Ghost is Bytes

// Starts on the line.
pub fn Ghost.new() -> Ghost { Ghost { poses: [Pose {}] } }

pub fn Ghost.record(edit self, pose: Pose) { @poses.push(pose) }

pub fn Ghost.time(self) -> Duration { tick * (@poses.size - 1) }

// The ghost waits at the finish once it's there.
pub fn Ghost.pose_at(self, time: Duration) -> Pose {
  // Each pose is shown at the tick that it was recorded at.
  claim every ticks in 0..@poses.size {
    if time.ms() == ticks * 20 { identical(result, @poses[ticks]) }
  }

  @poses[(time.ms() / tick.ms()).clamp(0, @poses.size - 1)]
}

// When the ghost first got this far. A car never moves backward in a race.
pub fn Ghost.time_at(self, distance: F64) -> Duration {
  tick * min(@poses.partition_point(pose => pose.distance < distance), @poses.size - 1)
}

// The ghost to race next. A tie leaves it as it was.
pub fn faster(take best: Ghost?, take latest: Ghost) -> Ghost {
  claim result.time() <= latest.time()
  claim if best is some(earlier) { result.time() <= earlier.time() }
  claim identical(result, latest) or (best is some(earlier) and identical(result, earlier))
  claim if best is some(earlier) and earlier.time() == latest.time() { identical(result, earlier) }

  if best is some(earlier) and earlier.time() <= latest.time() { earlier } else { latest }
}
